// Whom the steps under a heading or a comment are for.
import server/scenarios
import ./command { all_devices, expect_report }
import ./menu_file
import ./readings { Gadgets, extracted, problems, readers, verdict }

test "front matter and headings choose the readers" {
  expect readers("Tap B.\n## TV\nTap C.\n### More\nTap D.\n## Tips\nTap E.")
    == "B:TPW C:T D:T E:TPW"
  expect readers(
    "---\ndevices: television, Web\n---\nTap B.\n# TV\nTap C.\n# Other devices\nTap D."
  ) == "B:TW C:T D:W"
  expect extracted("---\nplans: [Premium]\n---\nTap B.").steps[0].audience.plans == ["Premium"]
}

test "a comment overrules its heading" {
  expect readers(
    "# Cast to your TV\n<!-- for: Phone -->\nTap B.\n# On TV <!-- for: all -->\nTap C."
  ) == "B:P C:TPW"
  skipped = extracted("# Router\n<!-- for: none -->\nTap B.")
  expect skipped.steps.is_empty() and skipped.unchecked == [Note { line: 3, text: "Tap B." }]
}

test "a note or a step in bold doesn't end a device's heading in bold" {
  expect readers("**TV**\n\n**Note:**\n\n**Step 1**\n\nTap B.\n\n**Web**\n\nTap C.") == "B:T C:W"
}

test "a heading's doubt is settled once only one device is left" {
  expect problems("# Cast to your TV\nTap B.").size == 1
  expect readers("# Cast to your TV\n## On your phone\nTap B.") == "B:P"
}

test "a heading's steps are tried on the devices that it names, and not those that it rules out" {
  heading = each("All devices excluding TV", "Unless you're on a TV", "Phone + web")
  expect verdict("# {heading}\nOpen Settings.").outcome is :fails_somewhere
  expect verdict("# {each("TV-only steps", "Your TV's settings")}\nOpen Settings.").outcome
    is :passes
}

test "steps whose readers are unknown are a problem, and are tried on nobody" {
  expect problems("# Xbox\nTap B.\nTap C.") == [`1: the menus have no device or plan called "Xbox"`]
  expect readers("# Xbox\nTap B.") == "" and problems("# Xbox\nIt's coming.").is_empty()
  expect problems("---\ndevices: Fridge\nplans:\n---")
    == [`2: the menus have no device called "Fridge"`, "3: no plan is listed"]
  expect problems("# TV\n## Phone\nTap B.")
    == ["3: the front matter and headings leave no device and plan for this step"]
}

test "a heading for a well-known device that the menus lack fails its steps" {
  name = each("Fire Stick", "Firestick", "Chromebooks", "Vision Pro", "Xbox One", "Set-top box")
  heading = each("$", "Stop trailers on your $", "Amazon $", "TV and $", "Sound ($)")
  text = "# {each("Sound", "On your TV")}\n## {heading.replace("$", name)}\nTap B."
  expect readers(text) == ""
  expect problems(text) == ["2: the menus have no device or plan called \"{name}\""]
}

test "such a device is tried once the menus name it" {
  menus = menu_file.parse("plan A\ndevice TV | also: Fire Stick\ndevice Web")
  expect Extractor(menus).extract("## Fire Stick\nTap B.").steps.last()?.audience.devices == ["TV"]
}

test "a heading for one model of a device isn't tried on the device above it" {
  text = "# TV\n## {each("iPhone 15", "iPad Pro", "Xbox 360", "Xbox Series X")}\nTap B."
  expect readers(text) == "" and problems(text).size == 1
}

expect readers("## iPhone 15\nTap B.\n## Roku Ultra\nTap C.") == "B:P C:T"

// README.md gives this limit.
expect readers("## Zappo Box\nTap B.") == "B:TPW" and readers("## On Zappo Box\nTap B.") == ""

expect readers("## Xbox Series X\nTap B.") == "" and readers("## TV series\nTap B.") == "B:TPW"

test "TV that's only a heading's topic excuses no device" with scenarios {
  articles = [
    """
      ## Watch live TV

      1. Open **Settings**.
      2. Select **Viewing**.
      3. Turn off **Autoplay previews**.
      """,
    """
      ## Watch TV 24 hours a day

      1. Open **Settings**.
      2. Select **Viewing**.
      3. Turn off **Autoplay previews**.
      """,
    """
      ## Watch live TV on the web

      1. Open **Settings**.
      2. Select **Playback**.
      3. Turn off **Autoplay previews**.
      """,
    """
      ## Watch on TV

      1. Open **Settings**.
      2. Select **Viewing**.
      3. Turn off **Autoplay previews**.
      """,
  ]
  printed = """
    a.md: FAILS
      a.md:4: stuck at "Viewing" in: Select Viewing.
        Web (all plans): not found in Settings
          only in the menus of: TV
    b.md: FAILS
      b.md:4: stuck at "Viewing" in: Select Viewing.
        Web (all plans): not found in Settings
          only in the menus of: TV
    c.md: passes
    d.md: passes
    2 passed, 2 failed
    """
  expect_report(articles, 1, printed)
}

test "a heading about watching TV reads as one about TV shows does" {
  topic =
    each("Watch TV", "Watching TV", "Watch live TV", "LIVE TV", "Movies and TV", "Movies & tv")
  for rest in ["", " 24 hours a day", " abroad", " on the web", " on your TV", " (Premium only)"] {
    for form in ["## $", "**$**", "## [$](a)", "## Phone and web\n### $", "## Step 2: $"] {
      (text, plain) = (form.replace("$", topic + rest), form.replace("$", "TV shows{rest}"))
      expect (text, extracted("Tap B.\n{text}\nTap C.").steps)
        == (text, extracted("Tap B.\n{plain}\nTap C.").steps)
    }
  }
}

test "TV names readers after any other word, and in a lead-in" {
  start = each(
    "## Watch on TV",
    "## Watching on your TV",
    "## Live on TV",
    "If you're watching TV,",
    "If you're watching TV\n",
  )
  expect readers("{start}\nTap B.") == "B:T"
}

expect readers("## Live TV iPhone app\nTap B.\n## Live TV\n## Other devices\nTap C.") == "B:P C:TW"

test "a heading's anchor isn't part of it" with scenarios {
  printed = "a.md: passes\n1 passed, 0 failed"
  expect_report(["## Phone \{#phone}\nTap Profile.\n"], 0, printed, all_devices)
}

test "a heading reads the same with an anchor, whatever that's called" {
  title = each("Phone", "Sound", "Other devices", "Premium", "Step 2: Tap C", "Cast to your TV")
  anchor = each(` {#phone}`, `{#tv}`, ` { #on-xbox }`, ` {: #web .wide}`, ` {.basic #a}`)
  for form in ["## @$", "## @$ ##", "## @ ##$", "@$\n---", "## @$ <!-- a -->"] {
    text = "# TV and phone\nTap A.\n\n{form.replace("@", title)}\nTap B."
    expect (text, extracted(text.replace("$", anchor))) == (text, extracted(text.replace("$", "")))
  }
}

type Level = Int where 1 <= it <= 4  // The last is a line in bold.

type Line = heading(Level, Gadgets) | comment(Gadgets) | step(Gadgets) | list(Gadgets)

fn Line.text(self) -> Text {
  match self {
    :heading(level, gadgets) => {
      title = "Sound ({gadgets.written})"
      if level == 4 { "**{title}**" } else { "{"#".repeat(level)} {title}" }
    }
    :comment(gadgets) => "<!-- for: {gadgets.written} -->"
    :step(gadgets) => "Tap **B** ({gadgets.written} only)."
    :list(gadgets) => "On {gadgets.written} devices:\n1. Tap B."
  }
}

// Returns the initials of the devices that the headings and comments in force allow.
fn allowed_after(lines: [Line]) -> List<Char> {
  var allowed = "TPW".char_list(), below_level = 5, comment: Gadgets? = none
  for line in reverse lines {
    if line is :comment(gadgets) and comment is none { comment = gadgets }
    :heading(level, gadgets) = line else continue
    named = comment.take() else gadgets
    if level < below_level {
      allowed.retain(initial => named.initials.char_list().has(initial))
    }

    below_level = min(below_level, level)
  }

  allowed.filter(initial => (comment else Gadgets.everyone).initials.char_list().has(initial))
}

test "a step is for exactly the readers that all above it allow" (lines: List<Line>) {
  var expected = List<Text>(), for_nobody = 0
  for at, line in lines {
    if line is :step(gadgets) | :list(gadgets) {
      allowed =
        allowed_after(lines[..at]).filter(initial => gadgets.initials.char_list().has(initial))
      if allowed.is_empty() {
        for_nobody += 1
      } else {
        expected.push("B:{allowed.map(initial => "{initial}").join("")}")
      }
    }
  }

  text = lines.map(line => line.text()).join("\n\n")
  expect readers(text) == expected.join(" ")
  expect problems(text).size == for_nobody
}

test "readers who are unclear fail an article, until a comment names them" with scenarios {
  articles = [
    "## Cast to your TV\nTap Profile.\n",
    """
      ## Cast to your TV
      <!-- for: Phone -->
      Tap Profile.

      ## Your router
      <!-- for: none -->
      Open Advanced.
      """,
    "## Basic or higher\nOpen Search.\n",
    "## TV (Premium only) and web\nOpen Search.\n",
    "---\ndevices: TV, Fridge\n---\nOpen Search.\n",
  ]
  printed = """
    a.md: FAILS
      a.md:1: is this only for "TV"? Name its readers with <!-- for: ... -->
    b.md: passes
      b.md:7: not checked: Open Advanced.
    c.md: FAILS
      c.md:1: which plans besides "Basic"? Name them with <!-- for: ... -->
    d.md: FAILS
      d.md:1: which plans go with which devices? Give each its own heading or lead-in
    e.md: FAILS
      e.md:2: the menus have no device called "Fridge"
    1 passed, 4 failed
    """
  expect_report(articles, 1, printed, all_devices)
}

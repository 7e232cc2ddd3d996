// A step or a marked name is either tried or listed as not checked.
import server/scenarios
import ./command { expect_report, tv_and_web }
import ./fixtures
import ./readings { extracted, no_readers, problems, readers, unchecked }
import ./verdicts { judge }

test "a name in bold with no step is listed" with scenarios {
  articles = [
    """
      ## On your TV

      Open **Settings**.

      The answer lies with **Picture**.

      This is **very** quick.
      """,
  ]
  printed = """
    a.md: passes
      a.md:5: not checked: The answer lies with Picture.
    1 passed, 0 failed
    """
  menu_text = tv_and_web.replace("Video quality", "Video quality | was: Picture")
  expect_report(articles, 0, printed, menu_text)
}

test "a numbered step that names no item is owned up to" {
  expect extracted("1. Sit down.\n2. Tap B.\n\nChoose a title. Enjoy.").unchecked
      .map(note => note.line)
    == [1, 4]
}

const small_talk =
  "The ~answer ~is ~under ~you can ~you'll find ~don't ~open ~choose ~set ~to ~and ~"
    + "or ~by tapping ~make sure ~off ~press ~highlight ~on your TV ~**very** ~Settings ~> ~, ~(~) ~"
    + "if prompted ~. It ~.\n\n~.\n1. ~.\n- "

fn jumble(picks: [u8]) -> Text {
  parts = small_talk.split('~').list()
  picks.map(pick => parts[Int(pick) % parts.size]).join("")
}

test "a marked name is tried or listed, whatever is around it" (before: List<u8>, after: List<u8>) {
  for name in ["**Picture**", "“picture.”", "**Sound > Picture**", `**"Picture" too**`] {
    start = "{jumble(before)}the "
    line = start.count("\n") + 1
    found = extracted("{start}{name} {jumble(after)}")
    is_tried = found.steps.any(step => step.action is :seek(target) and target.key == "picture")
    is_listed = found.unchecked.any(note => note.line == line and note.text.contains("icture"))
    expect is_tried or is_listed or found.problems.has(Note { line, text: no_readers })
  }
}

expect problems("the **Sound > Picture** on your TV don't on your TV") == ["1: {no_readers}"]

test "a sentence is listed once, and only for an item that has no step" {
  text = each("Open **Settings** to see **Picture** or **Viewing**.", "Don't tap “Sign out”!")
  expect unchecked("{each("", "1. ")}{text}").size == 1
  expect unchecked(
    each(
      "Open **Settings > Playback.**",
      "It's **very** quick.",
      "# **Picture**",
      "# Step 1: **Picture**",
    )
  ).is_empty()
}

test "every name in a command is tried or listed, wherever the command stands" {
  place = each(
    "$.",
    "- $.",
    "**$**",
    "## Step 2: $",
    "## 2. $",
    "**2. $**",
    "<h2>Step 2: $</h2>",
    "## 2) $",
  )
  below = each("", "It's quick.", "Go back.", "Tap C.")
  var commands: List<Text> = ["Choose Sound", "Turn off Sound", "Set Picture to high"]
  for sign in [">", "»", "=>", "-->", "⇒", "➔", "➡\u{fe0f}", "/", "-", "—"] {
    commands.push(`Open "A" $ "Sound"`.replace("$", sign))
  }

  for command in commands {
    text = "Tap B.\n\n{place.replace("$", command)}\n\n{below}"
    key = if command.ends_with("high") { "high" } else { "sound" }
    found = extracted(text)
    is_tried = found.steps.any(step => step.action is :seek(target) and target.key == key)
    expect (text, is_tried or found.unchecked.any(note => note.line == 3)) == (text, true)
  }
}

expect unchecked("## Step 1: Tap B\nSit down, and tap B.\n## 2. Tap C\nTap C.\n## Turn off D")
  .is_empty()

expect unchecked("## 1. Tap B\nPick a show.") == ["1. Tap B", "Pick a show."]

test "a step in a heading, a value or a path isn't passed over in silence" {
  menus = fixtures.streamly()
  step = each(
    "## Step 2: Choose Account\nGo back.",
    "## 2. Choose Account",
    "**Turn off Autoplay previews**",
    "Choose Playback. Set Video quality to ultra hd.",
    "Choose **Playback** ⇒ **Sound**.",
  )
  found = Extractor(menus).extract("# TV\nOpen Settings.\n\n{step}")
  expect judge(menus, found).outcome is :fails_somewhere or not found.unchecked.is_empty()
}

expect readers("**A » B**") == "A:TPW B:TPW"

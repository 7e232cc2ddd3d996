import ./menu_file
import ./readings { extracted, flow, no_readers, problems, readers, unchecked }

test "a heading starts over, unless the text says that it carries on" {
  expect flow("Tap B.\n# Next topic\nTap C.") == "B!C"
  expect flow("Tap B.\n# On TV\nTap C.\n# Sound on TV\nTap D.") == "B?C!D"
  expect flow("1. Tap B.\n# More\n2. Tap C.\n# End\nThen tap D.") == "?BC?D"
  expect flow("# Step 1: Tap B\n# Step 2: Open it\nTap C.\n# Step 3: Tap D") == "!BCD"
  expect flow("Tap B.\n# Next topic\n1. Sit down.\n2. Tap C.") == "B!C"
}

test "only words that mean then carry directions on past a heading" {
  for first in ["If", "Note", "Ensure", "Given", "For", "To fix", "Should"] {
    for second in ["that", "there", "this", "it"] {
      text = "Tap B.\n# More\n{first} {second} is so, tap C."
      expect (text, flow(text)) == (text, "B!C")
    }
  }

  expect flow("Tap B.\n# More\nNext to C, tap D.") == "B!CD"
  opening = each("Then", "Next,", "Now", "Finally,", "From there,", "After that,", "Once there,")
  expect flow("Tap B.\n# More\n{opening} tap C.") == "B?C"
}

test "a new list or purpose may start over, but not the next step of one" {
  expect flow("1. Open B.\n1. Open C.\n\nTo undo it:\n1. Open D.") == "?BC?D"
  expect flow("Open B, then:\n1. Tap C.") == "?BC"
  expect flow("Tap B.\n\nTap C. To undo it, tap D.") == "BC?D"
}

test "a numbered step that names no item is owned up to" {
  expect extracted("1. Sit down.\n2. Tap B.\n\nChoose a title. Enjoy.").unchecked
      .map(note => note.line)
    == [1, 4]
}

test "a list starts over for all of its readers, whoever its first step is for" {
  first = extracted("1. On TV, tap B. On phones, tap C.").steps[0]
  expect first.action is :pause and first.audience.devices.size == 3
}

expect flow("Sit down. Tap **Play on TV**.") == "Play on TV"

expect problems("Hi.\n\n<h2>TV</h2><ol><li>Tap B</li></ol>")
  == ["3: HTML lists and paragraphs aren't read. Use Markdown"]

const small_talk =
  "The ~answer ~is ~under ~you can ~you'll find ~don't ~open ~choose ~set ~to ~and ~"
    + "or ~by tapping ~make sure ~off ~press ~highlight ~on your TV ~**very** ~Settings ~> ~, ~(~) ~"
    + "if prompted ~. It ~.\n\n~.\n1. ~.\n- "

fn jumble(picks: [u8]) -> Text {
  parts = small_talk.split('~').list()
  picks.map(pick => parts[Int(pick) % parts.size]).join("")
}

test "a marked name is tried or listed, whatever is around it" (before: List<u8>, after: List<u8>) {
  for name in ["**Picture**", "“picture.”", "**Sound > Picture**", `**"Picture" too**`] {
    start = "{jumble(before)}the "
    line = start.count("\n") + 1
    found = extracted("{start}{name} {jumble(after)}")
    is_tried = found.steps.any(step => step.action is :seek(target) and target.key == "picture")
    is_listed = found.unchecked.any(note => note.line == line and note.text.contains("icture"))
    expect is_tried or is_listed or found.problems.has(Note { line, text: no_readers })
  }
}

expect problems("the **Sound > Picture** on your TV don't on your TV") == ["1: {no_readers}"]

test "a sentence is listed once, and only for an item that has no step" {
  text = each("Open **Settings** to see **Picture** or **Viewing**.", "Don't tap “Sign out”!")
  expect unchecked("{each("", "1. ")}{text}").size == 1
  expect unchecked(
    each(
      "Open **Settings > Playback.**",
      "It's **very** quick.",
      "# **Picture**",
      "# Step 1: **Picture**",
    )
  ).is_empty()
}

test "every name in a command is tried or listed, wherever the command stands" {
  place = each(
    "$.",
    "- $.",
    "**$**",
    "## Step 2: $",
    "## 2. $",
    "**2. $**",
    "<h2>Step 2: $</h2>",
    "## 2) $",
  )
  below = each("", "It's quick.", "Go back.", "Tap C.")
  var commands: List<Text> = ["Choose Sound", "Turn off Sound", "Set Picture to high"]
  for sign in [">", "»", "=>", "-->", "⇒", "➔", "➡\u{fe0f}", "/", "-", "—"] {
    commands.push(`Open "A" $ "Sound"`.replace("$", sign))
  }

  for command in commands {
    text = "Tap B.\n\n{place.replace("$", command)}\n\n{below}"
    key = if command.ends_with("high") { "high" } else { "sound" }
    found = extracted(text)
    is_tried = found.steps.any(step => step.action is :seek(target) and target.key == key)
    expect (text, is_tried or found.unchecked.any(note => note.line == 3)) == (text, true)
  }
}

expect unchecked("## Step 1: Tap B\nSit down, and tap B.\n## 2. Tap C\nTap C.\n## Turn off D")
  .is_empty()

expect unchecked("## 1. Tap B\nPick a show.") == ["1. Tap B", "Pick a show."]
expect readers("**A » B**") == "A:TPW B:TPW"

test "a choice is listed once, and only if one of its own readers' steps carries on from it" {
  choice = "Choose A, B or C."
  carried_on = each(
    "$ Go back.",
    "$ Pick a show. Tap D.",
    "On TV, tap E. $\n\nOn the web, tap Search.\n\nTap D.",
    "$\n\nTo stop it, tap Downloads.",
  )
  expect unchecked(carried_on.replace("$", choice)).count(text => text == choice) == 1
  expect unchecked(
    each(
      choice,
      "{choice} It's blue.\n# More\nTap D.",
      "{choice} Restart the app.",
      "{choice}\n\nTo undo it:\n1. Open Search.",
      "# TV\n{choice}\n# Web\n2. Tap D.",
      "Turn on A or B. Tap D.",
      "Set A to B or C. Tap D.",
      "Highlight A or B. Press OK.",
    )
  ).is_empty()
}

test "a choice is listed if its own sentence carries on from it" {
  text = each("Open A or B > C.", "Under **A** or **B**, tap C.", "Set A or B to C.")
  expect unchecked(text) == [text.replace("*", "")]
}

expect unchecked("Pick a show. Tap A or B. Pick a film. Tap C or D, and pick a row. Tap E or F.")
  == ["Pick a show.", "Tap A or B.", "Pick a film.", "Tap C or D, and pick a row."]

test "OK chooses the item that the step before highlighted" {
  text = each(
    "1. Highlight B. It turns blue.\n2. On your remote, press the **OK** button.",
    "Scroll down to B.\n\nTo open it, press Select.",
    "1. Highlight B.\n# More\n2. Press **OK** or **Enter**.",
    "# Step 1: Highlight B\n# Step 2: Press OK",
    "Highlight B. Confirm by pressing OK.",
  )
  expect flow(text).ends_with("B+") and unchecked(text).is_empty()
}

test "OK chooses nothing once another step has come between" {
  between =
    each("Press Down.", "Move down a row.", "Tap C.", "Go back.", "\n2. Wait.\n3.", "\n# Sound\n")
  text = "Highlight B. {between} Press OK."
  expect not flow(text).has('+') and unchecked(text).has("Press OK.")
}

// Lists the devices of each step that chooses the highlighted item.
fn confirmers(text: Str) -> List<Text> {
  extracted(text).steps
    .filter(step => step.action is :choose_last)
    .map(step => step.audience.devices.join(" "))
}

test "OK is for the readers who are told both to highlight and to press it" {
  expect confirmers("Highlight B. On TV, press OK. On the web, press Enter.") == ["TV", "Web"]
  text = "1. On TV, highlight B. On the web, find C.\n2. Press OK."
  expect confirmers(text) == ["TV"] and unchecked(text) == ["Press OK."]
}

expect flow("Highlight B\nPress OK\nMake sure Subtitles is on") == "B+Subtitles"

test "the home screen reads the same whatever the menus have, unless it's marked as a name" {
  plain = "app Streamly\nplan A\ndevice TV\n  Settings\ndevice Web"
  (few, many) = (
    menu_file.parse(plain),
    menu_file.parse(
      "{plain}\n  {each("Home", "Home screen", "Start | also: home", "Top | was: Home")}"
    ),
  )
  for name in ["the home screen", "the Home screen", "your Home Screen", "home screen"] {
    for form in [
      "From $, open Settings.",
      "Go back to $.",
      "Open Settings on $.",
      "Go to $ > Settings.",
      "Select $.",
      "Settings is in $.",
    ] {
      text = form.replace("$", name)
      expect (text, Extractor(many).extract(text)) == (text, Extractor(few).extract(text))
    }
  }
}

test "an item called Home is still found by its name" {
  menus = menu_file.parse("plan A\ndevice Web\n  Home")
  text = each("Go to the **Home** screen.", `From the "home" screen, wait.`, "Open the Home tab.")
  expect Extractor(menus).extract(text).steps.last()?.action is some(:seek(target))
    and target.key == "home"
}

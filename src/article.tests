import ./fixtures
import ./menu_file
import ./readings { directions, extracted, flow, no_readers, problems, readers, unchecked }

test "naming a device as one of many excuses no other" {
  name = each("TV", "phone", "browser")
  for phrase in [
    "your $ or any other device",
    "your $ or another device",
    "$s and all other devices",
    "$s and more",
    "all devices, including your $",
    "any device, such as a $",
    "all devices ($ and others)",
  ] {
    for form in ["# Sound on @\nTap B.", "# On @\nTap B.", "On @, tap B.", "Tap **B** on @."] {
      text = form.replace("@", phrase.replace("$", name))
      expect (text, readers(text)) == (text, "B:TPW")
    }
  }
}

expect readers("# Sign out of all devices (TV)\nTap B.\n# All devices, except TV\nTap C.")
  == "B:T C:PW"

test "a range of plans is asked about, or else tried on every plan" {
  range = each("Standard or higher", "Standard plan and up", "Standard and below")
  text = each("## $\nTap B.", "On $, tap B.", "If you have $, tap B.", "Tap **B** ($).")
  found = extracted("{each("", "# TV\n")}{text.replace("$", range)}")
  expect not found.problems.is_empty() or found.steps.last()?.audience.plans.size == 3
}

expect problems("# Standard or higher\nOn your phone, open Downloads.")
  == [`1: which plans besides "Standard"? Name them with <!-- for: ... -->`]

test "a heading starts over, unless the text says that it carries on" {
  expect flow("Tap B.\n# Next topic\nTap C.") == "B!C"
  expect flow("Tap B.\n# On TV\nTap C.\n# Sound on TV\nTap D.") == "B?C!D"
  expect flow("1. Tap B.\n# More\n2. Tap C.\n# End\nThen tap D.") == "?BC?D"
  expect flow("# Step 1: Tap B\n# Step 2: Open it\nTap C.\n# Step 3: Tap D") == "!BCD"
  expect flow("Tap B.\n# Next topic\n1. Sit down.\n2. Tap C.") == "B!C"
}

test "only words that mean then carry directions on past a heading" {
  for first in ["If", "Note", "Ensure", "Given", "For", "To fix", "Should"] {
    for second in ["that", "there", "this", "it"] {
      text = "Tap B.\n# More\n{first} {second} is so, tap C."
      expect (text, flow(text)) == (text, "B!C")
    }
  }

  expect flow("Tap B.\n# More\nNext to C, tap D.") == "B!CD"
  opening = each("Then", "Next,", "Now", "Finally,", "From there,", "After that,", "Once there,")
  expect flow("Tap B.\n# More\n{opening} tap C.") == "B?C"
}

test "a new list or purpose may start over, but not the next step of one" {
  expect flow("1. Open B.\n1. Open C.\n\nTo undo it:\n1. Open D.") == "?BC?D"
  expect flow("Open B, then:\n1. Tap C.") == "?BC"
  expect flow("Tap B.\n\nTap C. To undo it, tap D.") == "BC?D"
}

test "a numbered step that names no item is owned up to" {
  expect extracted("1. Sit down.\n2. Tap B.\n\nChoose a title. Enjoy.").unchecked
      .map(note => note.line)
    == [1, 4]
}

test "a list starts over for all of its readers, whoever its first step is for" {
  first = extracted("1. On TV, tap B. On phones, tap C.").steps[0]
  expect first.action is :pause and first.audience.devices.size == 3
}

expect flow("Sit down. Tap **Play on TV**.") == "Play on TV"

expect problems("Hi.\n\n<h2>TV</h2><ol><li>Tap B</li></ol>")
  == ["3: HTML lists and paragraphs aren't read. Use Markdown"]

const small_talk =
  "The ~answer ~is ~under ~you can ~you'll find ~don't ~open ~choose ~set ~to ~and ~"
    + "or ~by tapping ~make sure ~off ~press ~highlight ~on your TV ~**very** ~Settings ~> ~, ~(~) ~"
    + "if prompted ~. It ~.\n\n~.\n1. ~.\n- "

fn jumble(picks: [u8]) -> Text {
  parts = small_talk.split('~').list()
  picks.map(pick => parts[Int(pick) % parts.size]).join("")
}

test "a marked name is tried or listed, whatever is around it" (before: List<u8>, after: List<u8>) {
  for name in ["**Picture**", "“picture.”", "**Sound > Picture**", `**"Picture" too**`] {
    start = "{jumble(before)}the "
    line = start.count("\n") + 1
    found = extracted("{start}{name} {jumble(after)}")
    is_tried = found.steps.any(step => step.action is :seek(target) and target.key == "picture")
    is_listed = found.unchecked.any(note => note.line == line and note.text.contains("icture"))
    expect is_tried or is_listed or found.problems.has(Note { line, text: no_readers })
  }
}

expect problems("the **Sound > Picture** on your TV don't on your TV") == ["1: {no_readers}"]

test "a sentence is listed once, and only for an item that has no step" {
  text = each("Open **Settings** to see **Picture** or **Viewing**.", "Don't tap “Sign out”!")
  expect unchecked("{each("", "1. ")}{text}").size == 1
  expect unchecked(
    each(
      "Open **Settings > Playback.**",
      "It's **very** quick.",
      "# **Picture**",
      "# Step 1: **Picture**",
    )
  ).is_empty()
}

test "every name in a command is tried or listed, wherever the command stands" {
  place = each(
    "$.",
    "- $.",
    "**$**",
    "## Step 2: $",
    "## 2. $",
    "**2. $**",
    "<h2>Step 2: $</h2>",
    "## 2) $",
  )
  below = each("", "It's quick.", "Go back.", "Tap C.")
  var commands: List<Text> = ["Choose Sound", "Turn off Sound", "Set Picture to high"]
  for sign in [">", "»", "=>", "-->", "⇒", "➔", "➡\u{fe0f}", "/", "-", "—"] {
    commands.push(`Open "A" $ "Sound"`.replace("$", sign))
  }

  for command in commands {
    text = "Tap B.\n\n{place.replace("$", command)}\n\n{below}"
    key = if command.ends_with("high") { "high" } else { "sound" }
    found = extracted(text)
    is_tried = found.steps.any(step => step.action is :seek(target) and target.key == key)
    expect (text, is_tried or found.unchecked.any(note => note.line == 3)) == (text, true)
  }
}

expect unchecked("## Step 1: Tap B\nSit down, and tap B.\n## 2. Tap C\nTap C.\n## Turn off D")
  .is_empty()

expect unchecked("## 1. Tap B\nPick a show.") == ["1. Tap B", "Pick a show."]
expect readers("**A » B**") == "A:TPW B:TPW"

test "a choice is listed once, and only if one of its own readers' steps carries on from it" {
  choice = "Choose A, B or C."
  carried_on = each(
    "$ Go back.",
    "$ Pick a show. Tap D.",
    "On TV, tap E. $\n\nOn the web, tap Search.\n\nTap D.",
    "$\n\nTo stop it, tap Downloads.",
  )
  expect unchecked(carried_on.replace("$", choice)).count(text => text == choice) == 1
  expect unchecked(
    each(
      choice,
      "{choice} It's blue.\n# More\nTap D.",
      "{choice} Restart the app.",
      "{choice}\n\nTo undo it:\n1. Open Search.",
      "# TV\n{choice}\n# Web\n2. Tap D.",
      "Turn on A or B. Tap D.",
      "Set A to B or C. Tap D.",
      "Highlight A or B. Press OK.",
    )
  ).is_empty()
}

test "a choice is listed if its own sentence carries on from it" {
  text = each("Open A or B > C.", "Under **A** or **B**, tap C.", "Set A or B to C.")
  expect unchecked(text) == [text.replace("*", "")]
}

expect unchecked("Pick a show. Tap A or B. Pick a film. Tap C or D, and pick a row. Tap E or F.")
  == ["Pick a show.", "Tap A or B.", "Pick a film.", "Tap C or D, and pick a row."]

test "OK chooses the item that the step before highlighted" {
  text = each(
    "1. Highlight B. It turns blue.\n2. On your remote, press the **OK** button.",
    "Scroll down to B.\n\nTo open it, press Select.",
    "1. Highlight B.\n# More\n2. Press **OK** or **Enter**.",
    "# Step 1: Highlight B\n# Step 2: Press OK",
    "Highlight B. Confirm by pressing OK.",
  )
  expect flow(text).ends_with("B+") and unchecked(text).is_empty()
}

test "OK chooses nothing once another step has come between" {
  between =
    each("Press Down.", "Move down a row.", "Tap C.", "Go back.", "\n2. Wait.\n3.", "\n# Sound\n")
  text = "Highlight B. {between} Press OK."
  expect not flow(text).has('+') and unchecked(text).has("Press OK.")
}

// Lists the devices of each step that chooses the highlighted item.
fn confirmers(text: Str) -> List<Text> {
  extracted(text).steps
    .filter(step => step.action is :choose_last)
    .map(step => step.audience.devices.join(" "))
}

test "OK is for the readers who are told both to highlight and to press it" {
  expect confirmers("Highlight B. On TV, press OK. On the web, press Enter.") == ["TV", "Web"]
  text = "1. On TV, highlight B. On the web, find C.\n2. Press OK."
  expect confirmers(text) == ["TV"] and unchecked(text) == ["Press OK."]
}

expect flow("Highlight B\nPress OK\nMake sure Subtitles is on") == "B+Subtitles"

// These draw lists of readers, with words around each name. In a wording, $ stands for the name.
table DeviceWording | text: Str {
  bare              | "$"
  yours             | "your $"
  supported         | "a supported $"
  described         | "a big-screen $"
  latest            | "the latest version of the $"
  model             | "$ 4"
  player            | "the $ player"
  help              | "$ help"
  dated             | "$ (2019 or later)"
  made              | "$s made after 2019"
  based             | "$-based devices"
}

table PlanWording | text: Str {
  bare            | "$"
  plan            | "the $ plan"
  accounts        | "$ accounts"
  yearly          | "yearly $ plans"
  priced          | "$ (monthly or yearly)"
  customers       | "$ customers"
}

table Joiner | text: Str {
  and_word   | " and "
  or_word    | " or "
  comma_or   | ", or "
  slash      | " / "
  or_on      | " or on "
  as_well    | " as well as "
  and_also   | " and also "
  and_others | ", projectors and "
}

// A lead-in before it would take the steps, if it weren't seen to be one.
const reader_forms: List<Text> = [
  "## $\nTap B.",
  "## Sound on $\nTap B.",
  "On $:\n1. Tap B.",
  "On $, tap B.",
  "For $:\n1. Tap B.",
  "If you use $, tap B.",
  "On phones, Standard plan:\n\nIt's quick.\n\nOn $:\n\nTap B.",
  "| Device | Steps |\n|-|-|\n| $ | Tap B |",
]

fn expect_covered(list: Str, listed: Audience) {
  menus = fixtures.streamly()
  extractor = Extractor(menus)
  for form in reader_forms {
    text = form.replace("$", list)
    found = extractor.extract(text)
    is_covered = found.steps.last() is some(step)
      and step.audience.shared_with(listed).devices.size == listed.devices.size
      and step.audience.shared_with(listed).plans.size == listed.plans.size
    expect (if is_covered or not found.problems.is_empty() { "" } else { text }) == ""
  }
}

test "no device in a list of readers is excused in silence" {
  (first, second) = (each(DeviceWording.all), each(DeviceWording.all))
  for joiner in Joiner.all {
    list = first.text.replace("$", "TV") + joiner.text + second.text.replace("$", "browser")
    expect_covered(list, Audience { devices: ["TV", "Web"], plans: ["Basic", "Premium"] })
  }
}

test "no plan in a list of readers is excused in silence" {
  (first, second) = (each(PlanWording.all), each(PlanWording.all))
  for joiner in Joiner.all {
    list = first.text.replace("$", "Premium") + joiner.text + second.text.replace("$", "Basic")
    expect_covered(list, Audience { devices: ["TV", "Web"], plans: ["Basic", "Premium"] })
  }
}

test "nor is one excused by what's said of another" {
  list = each(
    "TV (Premium only) and web",
    "TV with Premium or the web",
    "Premium (TV only) and Basic",
    "TV or Premium plans",
    "TV (not Roku) and web",
    "TV, not phones, and web",
    "TV (Roku) or web",
    "web or TV (Roku)",
    "TV (or the web player)",
    "TV (2019 or later) and other supported devices",
    "TV, supported browsers, and phones",
    "TV - web",
    "TV along with the web player",
    "TV or an up to date browser",
    "TVs that you can set up or the web",
  )
  expect_covered(list, Audience { devices: ["TV", "Web"], plans: ["Basic", "Premium"] })
}

test "an everyday list is for just the readers that it names" {
  list = each("your TV or a supported browser", "Roku 4 or the web", "TV (2019) and the web player")
  form = each("## $\nTap B.", "On $, tap B.", "For $:\n1. Tap B.", "Tap **B** on $.")
  expect readers(form.replace("$", list)) == "B:TW"
}

expect readers("On phones:\n\nTap A.\n\nFor big TVs or the web:\n\nTap B.") == "A:P B:TPW"

expect directions("For Premium and Basic accounts:\n1. Tap B.").last()?.1.plans
  == ["Basic", "Premium"]

test "a device that's only mentioned after the readers isn't one of them" {
  text = each(
    "On your TV, sign in and scan the code with your phone, then tap B.",
    "On your TV, finish phone setup and tap B.",
    "On your TV (on the web, it's a gear), tap B.",
    "On TV, trailers and mobile downloads are off, so do this:\n1. Tap B.",
    "Tap **B** on your TV and scan the code with your phone.",
    "## Open it on your TV and cast to your phone\nTap B.",
    "## TV and phone number\nTap B.",
    "## TV (phone pairing)\nTap B.",
  )
  expect readers(text) == "B:T"
}

// A purpose may begin new directions, so this leaves out the pauses.
fn seeks(text: Str) -> List<(Action, Audience)> {
  directions(text).filter(((action, _)) => action is :seek(_))
}

test "a purpose that ends by naming readers covers what a plain lead-in does" {
  purpose = each(
    "To do this",
    "To turn it on",
    "To turn off **Trailers**",
    "To change audio, subtitles or quality",
  )
  named = each(
    "on your phone",
    "in the TV app",
    "on your TV, phone or a supported browser",
    "on TV (2019 or later) and web",
    "on a supported browser",
    "on other devices",
    "on any device",
    "on your Xbox",
    "for Premium members",
    "if you have Premium",
    "on your TV with Premium",
    "if you're not on a TV",
  )
  for form in [
    "$, tap B. Tap C.\n\nTap D.",
    "$:\n1. Tap B.\n\nTap D.",
    "$\n\nTap B.\n\nTap C.",
    "$ [More help](a)\n1. Tap B.",
    "On the web:\n\nTap A.\n\n$, follow these steps.\n\nTap B.",
    "On the web:\n1. Tap A.\n$:\n1. Tap B.",
    "$, you need a PIN.\n\nTap B.",
    "$, tap B.\n\nOn other devices, tap C.",
  ] {
    text = form.replace("$", "{purpose} {named}")
    plain = form.replace("$", named[..1].upper_ascii() + named[1..])
    expect (text, seeks(text), problems(text)) == (text, seeks(plain), problems(plain))
  }
}

expect readers("To stop it (TV only):\n1. Tap B.") == "B:T"
expect readers("To do this when you're not on a TV, tap B.") == "B:PW"
expect readers("To do this on your iPhone 15, tap B.") == "B:P"
expect readers("To do this on your TV or projector, tap B.") == "B:T"
expect readers("To stop it, sit or wait on your TV.\n\nTap B.") == "B:TPW"
expect readers("To stop it open C on your TV. Tap B.") == "B:TPW"
expect readers("To do this on your phone instead:\n1. Tap B.") == "B:P"

test "any other purpose names no readers" {
  purpose = each(
    "To watch on your TV",
    "To play a film on your TV",
    "To stream in HD on your TV",
    "To cast from your phone",
    "To activate your TV",
    "To move it from your phone to your TV",
    "To turn on subtitles for TV shows",
    "To sign in with your Roku account",
    "To sign up for Premium",
    "To sign out from other devices",
    "To stop it on your device",
    "To sign in, use your phone",
    "To stop it, swipe left on your TV",
  )
  for form in ["$, tap B.", "On the web:\n\nTap A.\n\n$:\n1. Tap B."] {
    expect seeks(form.replace("$", purpose)) == seeks(form.replace("$", "To stop it"))
  }
}

test "the home screen reads the same whatever the menus have, unless it's marked as a name" {
  plain = "app Streamly\nplan A\ndevice TV\n  Settings\ndevice Web"
  (few, many) = (
    menu_file.parse(plain),
    menu_file.parse(
      "{plain}\n  {each("Home", "Home screen", "Start | also: home", "Top | was: Home")}"
    ),
  )
  for name in ["the home screen", "the Home screen", "your Home Screen", "home screen"] {
    for form in [
      "From $, open Settings.",
      "Go back to $.",
      "Open Settings on $.",
      "Go to $ > Settings.",
      "Select $.",
      "Settings is in $.",
    ] {
      text = form.replace("$", name)
      expect (text, Extractor(many).extract(text)) == (text, Extractor(few).extract(text))
    }
  }
}

test "an item called Home is still found by its name" {
  menus = menu_file.parse("plan A\ndevice Web\n  Home")
  text = each("Go to the **Home** screen.", `From the "home" screen, wait.`, "Open the Home tab.")
  expect Extractor(menus).extract(text).steps.last()?.action is some(:seek(target))
    and target.key == "home"
}

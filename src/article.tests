import ./menu_file
import ./readings { extracted, flow, problems, readers, unchecked }

expect flow("Sit down. Tap **Play on TV**.") == "Play on TV"

expect problems("Hi.\n\n<h2>TV</h2><ol><li>Tap B</li></ol>")
  == ["3: HTML lists and paragraphs aren't read. Use Markdown"]

expect readers("**A » B**") == "A:TPW B:TPW"

test "OK chooses the item that the step before highlighted" {
  text = each(
    "1. Highlight B. It turns blue.\n2. On your remote, press the **OK** button.",
    "Scroll down to B.\n\nTo open it, press Select.",
    "1. Highlight B.\n# More\n2. Press **OK** or **Enter**.",
    "# Step 1: Highlight B\n# Step 2: Press OK",
    "Highlight B. Confirm by pressing OK.",
  )
  expect flow(text).ends_with("B+") and unchecked(text).is_empty()
}

test "OK chooses nothing once another step has come between" {
  between =
    each("Press Down.", "Move down a row.", "Tap C.", "Go back.", "\n2. Wait.\n3.", "\n# Sound\n")
  text = "Highlight B. {between} Press OK."
  expect not flow(text).has('+') and unchecked(text).has("Press OK.")
}

// Lists the devices of each step that chooses the highlighted item.
fn confirmers(text: Str) -> List<Text> {
  extracted(text).steps
    .filter(step => step.action is :choose_last)
    .map(step => step.audience.devices.join(" "))
}

test "OK is for the readers who are told both to highlight and to press it" {
  expect confirmers("Highlight B. On TV, press OK. On the web, press Enter.") == ["TV", "Web"]
  text = "1. On TV, highlight B. On the web, find C.\n2. Press OK."
  expect confirmers(text) == ["TV"] and unchecked(text) == ["Press OK."]
}

expect flow("Highlight B\nPress OK\nMake sure Subtitles is on") == "B+Subtitles"

test "the home screen reads the same whatever the menus have, unless it's marked as a name" {
  plain = "app Streamly\nplan A\ndevice TV\n  Settings\ndevice Web"
  (few, many) = (
    menu_file.parse(plain),
    menu_file.parse(
      "{plain}\n  {each("Home", "Home screen", "Start | also: home", "Top | was: Home")}"
    ),
  )
  for name in ["the home screen", "the Home screen", "your Home Screen", "home screen"] {
    for form in [
      "From $, open Settings.",
      "Go back to $.",
      "Open Settings on $.",
      "Go to $ > Settings.",
      "Select $.",
      "Settings is in $.",
    ] {
      text = form.replace("$", name)
      expect (text, Extractor(many).extract(text)) == (text, Extractor(few).extract(text))
    }
  }
}

test "an item called Home is still found by its name" {
  menus = menu_file.parse("plan A\ndevice Web\n  Home")
  text = each("Go to the **Home** screen.", `From the "home" screen, wait.`, "Open the Home tab.")
  expect Extractor(menus).extract(text).steps.last()?.action is some(:seek(target))
    and target.key == "home"
}

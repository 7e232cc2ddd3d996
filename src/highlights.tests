// What "Press OK" chooses, and for whom.
import ./readings { extracted, flow, unchecked }

test "OK chooses the item that the step before highlighted" {
  text = each(
    "1. Highlight B. It turns blue.\n2. On your remote, press the **OK** button.",
    "Scroll down to B.\n\nTo open it, press Select.",
    "1. Highlight B.\n# More\n2. Press **OK** or **Enter**.",
    "# Step 1: Highlight B\n# Step 2: Press OK",
    "Highlight B. Confirm by pressing OK.",
  )
  expect flow(text).ends_with("B+") and unchecked(text).is_empty()
}

test "OK chooses nothing once another step has come between" {
  between =
    each("Press Down.", "Move down a row.", "Tap C.", "Go back.", "\n2. Wait.\n3.", "\n# Sound\n")
  text = "Highlight B. {between} Press OK."
  expect not flow(text).has('+') and unchecked(text).has("Press OK.")
}

// Lists the devices of each step that chooses the highlighted item.
fn confirmers(text: Str) -> List<Text> {
  extracted(text).steps
    .filter(step => step.action is :choose_last)
    .map(step => step.audience.devices.join(" "))
}

test "OK is for the readers who are told both to highlight and to press it" {
  expect confirmers("Highlight B. On TV, press OK. On the web, press Enter.") == ["TV", "Web"]
  text = "1. On TV, highlight B. On the web, find C.\n2. Press OK."
  expect confirmers(text) == ["TV"] and unchecked(text) == ["Press OK."]
}

expect flow("Highlight B\nPress OK\nMake sure Subtitles is on") == "B+Subtitles"

// Going back, and going to the home screen.
import ./article { Extractor }
import ./menu_file
import ./readings { verdict }

test "going back, and starting over" {
  expect says(each("Go back.", "Press the Back button on your remote.")) == "go back"
  expect says(
    each(
      "Open the app.",
      "Launch Streamly.",
      "Return to the home screen.",
      "Go to streamly.example.",
    )
  ) == "start over"
  expect says("From the main menu, choose Reset app.") == "start over; choose Reset app"
}

test "each way to go back goes as far as it says" {
  (count, times) = each(
    ("", 1),
    (" once", 1),
    (" twice", 2),
    (" two times", 2),
    (" 3 times", 3),
    (" four times", 4),
  )
  for command in [
    "Go back$",
    "Press Back$",
    "Tap **Back**$",
    "Press the Back button on your remote$",
    "Select Back$ to leave",
    "Return to the previous screen$",
  ] {
    text = "{command.replace("$", count)}, then tap **A** twice."
    expect (text, says(text)) == (text, "{"go back; ".repeat(times)}choose A")
  }
}

expect says("Go back two screens.") == "go back; go back"

test "going back an unknown way is owned up to, and may end on the first screen" {
  text = each("Press Back until you see Search.", "Go back several times.", "Go back 500 times.")
  expect says(text) == "go back; carry on or start over" and reading(text).is_vague
}

test "going back twice goes back two screens" {
  start = "# TV\nOpen Settings > Playback."
  expect verdict("{start} Press Back twice. Choose Viewing.").outcome is :fails_somewhere
  expect verdict("{start} Go back twice. Choose Search.").outcome is :passes
  expect verdict("{start} Go back to the previous screen. Choose Viewing.").outcome is :passes
}

test "the home screen reads the same whatever the menus have, unless it's marked as a name" {
  plain = "app Streamly\nplan A\ndevice TV\n  Settings\ndevice Web"
  (few, many) = (
    menu_file.parse(plain),
    menu_file.parse(
      "{plain}\n  {each("Home", "Home screen", "Start | also: home", "Top | was: Home")}"
    ),
  )
  for name in ["the home screen", "the Home screen", "your Home Screen", "home screen"] {
    for form in [
      "From $, open Settings.",
      "Go back to $.",
      "Open Settings on $.",
      "Go to $ > Settings.",
      "Select $.",
      "Settings is in $.",
    ] {
      text = form.replace("$", name)
      expect (text, Extractor(many).extract(text)) == (text, Extractor(few).extract(text))
    }
  }
}

test "an item called Home is still found by its name" {
  menus = menu_file.parse("plan A\ndevice Web\n  Home")
  text = each("Go to the **Home** screen.", `From the "home" screen, wait.`, "Open the Home tab.")
  expect Extractor(menus).extract(text).steps.last()?.action is some(:seek(target))
    and target.key == "home"
}

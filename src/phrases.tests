import ./fixtures

fn reading(text: Str) -> Reading {
  read(Vocabulary(fixtures.streamly()), sentences.tokenize(text, 1))
}

fn says(text: Str) -> Text {
  reading(text).instructions.map(each => each.action.describe()).join("; ")
}

test "commands, with names that are marked or plain" {
  expect says("Open Settings, choose Playback and then turn off Autoplay.")
    == "go to Settings; choose Playback; find Autoplay"
  expect says("Next, tap on **Profile**, then “Account”.") == "choose Profile; choose Account"
  expect says("**Open Settings and choose Sound.**") == "go to Settings; choose Sound"
  expect says("open settings and choose picture options")
    == "go to settings; choose picture options"
  expect says("Tap your profile icon at the top.") == "choose profile"
  expect says("Scroll down to Viewing and select it.") == "choose Viewing"
  expect says("Use your remote to select Settings.") == "choose Settings"
}

test "paths" {
  expect says("Go to **Settings > Playback** → Auto.")
    == "go to Settings; in it, choose Playback; in it, choose Auto"
  expect says("See Options > Sound.")
    == "carry on or start over; go to Options; in it, choose Sound; carry on or start over"
}

test "a place comes first, wherever it's written" {
  expect says("Under Playback, choose Auto.") == "go to Playback; choose Auto"
  expect says("Turn **Autoplay** off under Playback in Settings.")
    == "go to Settings; go to Playback; find Autoplay"
  expect says("Select Settings from the top menu on your Samsung TV.") == "choose Settings"
}

test "every alternative has to be there" {
  expect says("Choose **Low**, **Auto**, or **High**.") == "find Low; find Auto; choose High"
}

test "setting a value leaves the reader where they were" {
  expect says("Set Video quality to High.") == "find Video quality; in it, find High"
  expect says("Set Subtitles to Off.") == "find Subtitles"
}

test "a purpose, a warning or a description isn't a step" {
  expect says("To turn off Autoplay and choose Subtitles, open Settings.") == "go to Settings"
  expect says("Tap Off to turn off **Autoplay**.") == "choose Off"
  expect says("Choose **Playback**, and **Auto** will appear.") == "choose Playback"
  expect reading(each("Do **not** select Sign out.", "You can turn off Autoplay at any time."))
    == Reading {}
  expect says("You can turn off Autoplay in Settings.")
    == "carry on or start over; go to Settings; find Autoplay"
}

test "what can't be followed is owned up to" {
  (text, navigates) = each(
    ("Choose a title.", true),
    ("Select your language.", true),
    ("Press OK.", true),
    ("If prompted, tap Allow.", true),
    ("When you open Settings it loads.", false),
  )
  expect reading(text) == Reading { is_vague: true, navigates }
}

const pieces: List<Text> = [
  "open", "set", "to", "Settings", "**", "A", ">", ",", "or", "and", "in", "on", "the", "you can",
  "tab", ".",
]

test "any jumble of words is read to its end" (picks: List<u8>) {
  _ = says(picks.map(pick => copy pieces[Int(pick) % pieces.size]).join(" "))
}

test "switches and rows are worded in many ways" {
  start =
    each("Check or uncheck", "Turn on or off", "Uncheck the box next to", "Tap the toggle next to")
  expect says("{start} Autoplay next film.") == "find Autoplay next film"
  expect says("Next to **Video quality**, choose High.") == "go to Video quality; choose High"
}

test "more ways to get around" {
  expect says("Hover over Account and expand Help >> FAQ.")
    == "choose Account; choose Help; in it, choose FAQ"
  expect says("On TV go to Settings and then to Sound.") == "go to Settings; go to Sound"
  expect says(
    each(
      "Go to https://www.streamly.example.",
      "From the Streamly home screen, open it.",
      "Restart the mobile app.",
    )
  ) == "start over"
  expect says("Open **Reset app**.") == "go to Reset app"
}

test "prose that only sounds like a place isn't a step" {
  expect reading(each("In Canada, prices differ.", "You can turn off Subtitles in the app."))
    == Reading {}
}

test "a fallback or an unknown verb is owned up to" {
  expect reading(each("Note: If you don't see it, select Help.", "Swipe to **Downloads**."))
    == Reading { is_vague: true, navigates: true }
}

test "a second verb isn't taken for part of the name after it" {
  expect says(each("Open **A** and set **B** to **C**.", "Under **A**, set **B** to **C**."))
    == "go to A; find B; in it, find C"
  expect says("Open **A**, then enable **B**.") == "go to A; find B"
}

test "a switch or a value with no place doesn't navigate" {
  text = each(
    "To stop it, turn **A** off or uncheck **B**.",
    "Turn off trailers by disabling A.",
    "Stop **trailers** by setting A to B.",
    "Make sure Picture is on.",
    "Tap the switch next to A.",
    "Press Right to turn on A.",
    "Turn off A in the Streamly app on your TV.",
    "Turn off A, and turn it on later.",
    "Turn off A, and if asked, turn off B.",
  )
  expect says(text).contains("find ") and not reading(text).navigates
}

test "a place or any other command navigates" {
  text = each(
    "Turn off A in Settings.",
    "From the home screen, set A to B.",
    "Turn off **B > A**.",
    "Turn off A (Settings > B).",
    "Turn off A by selecting A.",
    "Turn off A and go back.",
    "Pick a show and turn off A.",
    "Find A.",
  )
  expect reading(text).navigates
}

fn says_in_all(text: Str) -> List<Text> {
  sentences.split(sentences.tokenize(text, 1)).map(tokens => says(sentences.spell(tokens)))
}

fn capitalized(text: Str) -> Text { text[..1].upper_ascii() + text[1..] }

test "a line with a command reads as it does after a full stop" {
  opening = each("", "then ", "next, ", "finally, ", "under Sound, ", "from there ", "to stop it, ")
  for verb in Verb.all {
    for phrase in verb.phrases.split(',') {
      line = capitalized("{opening}{phrase} Picture{if verb is :ensure { " is on" } else { "" }}")
      for before in ["Select Viewing", "Turn Subtitles on", "Press select", "Wait for it to open"] {
        for line_break in ["\n", "<br>"] {
          text = "{before}{line_break}{line}"
          expect (text, says_in_all(text)) == (text, [says(before), says(line)])
        }
      }
    }
  }
}

test "a name that's wrapped onto a new line stays in its command" {
  start = each("Choose", "Open Account and tap", "Go to", "Open Account >", "Tap the", "Under")
  name = each("Change plan", "Check network", "Select all", "Next episode")
  expect says_in_all("{start}\n{name}, then tap B.") == [says("{start} {name}, then tap B.")]
}

expect says_in_all("Turn off Autoplay\nNext Episode\nGo back")
  == ["find Autoplay Next Episode", "go back"]

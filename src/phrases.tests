import ./fixtures

fn reading(text: Str) -> Reading {
  read(Vocabulary(fixtures.streamly()), sentences.tokenize(text, 1))
}

fn says(text: Str) -> Text {
  reading(text).instructions.map(each => each.action.describe()).join("; ")
}

test "commands, with names that are marked or plain" {
  expect says("Open Settings, choose Playback and then turn off Autoplay.")
    == "go to Settings; choose Playback; find Autoplay"
  expect says("Next, tap on **Profile**, then “Account”.") == "choose Profile; choose Account"
  expect says("**Open Settings and choose Sound.**") == "go to Settings; choose Sound"
  expect says("open settings and choose picture options")
    == "go to settings; choose picture options"
  expect says("Tap your profile icon at the top.") == "choose profile"
  expect says("Scroll down to Viewing and select it.") == "choose Viewing"
  expect says("Use your remote to select Settings.") == "choose Settings"
}

test "paths" {
  expect says("Go to **Settings > Playback** → Auto.")
    == "go to Settings; in it, choose Playback; in it, choose Auto"
  expect says("See Options > Sound.")
    == "carry on or start over; go to Options; in it, choose Sound; carry on or start over"
}

test "a place comes first, wherever it's written" {
  expect says("Under Playback, choose Auto.") == "go to Playback; choose Auto"
  expect says("Turn **Autoplay** off under Playback in Settings.")
    == "go to Settings; go to Playback; find Autoplay"
  expect says("Select Settings from the top menu on your Samsung TV.") == "choose Settings"
}

test "every alternative has to be there" {
  expect says("Choose **Low**, **Auto**, or **High**.") == "find Low; find Auto; choose High"
}

test "setting a value leaves the reader where they were" {
  expect says("Set Video quality to High.") == "find Video quality; in it, find High"
  expect says("Set Subtitles to Off.") == "find Subtitles"
}

test "a purpose, a warning or a description isn't a step" {
  expect says("To turn off Autoplay and choose Subtitles, open Settings.") == "go to Settings"
  expect says("Tap Off to turn off **Autoplay**.") == "choose Off"
  expect says("Choose **Playback**, and **Auto** will appear.") == "choose Playback"
  expect reading(each("Do **not** select Sign out.", "You can turn off Autoplay at any time."))
    == Reading {}
  expect says("You can turn off Autoplay in Settings.")
    == "carry on or start over; go to Settings; find Autoplay"
}

test "what can't be followed is owned up to" {
  (text, navigates) = each(
    ("Choose a title.", true),
    ("Select your language.", true),
    ("Press OK.", true),
    ("If prompted, tap Allow.", true),
    ("When you open Settings it loads.", false),
  )
  expect reading(text) == Reading { is_vague: true, navigates }
}

const pieces: List<Text> = [
  "open", "set", "to", "Settings", "**", "A", ">", ",", "or", "and", "in", "on", "the", "you can",
  "tab", ".",
]

test "any jumble of words is read to its end" (picks: List<u8>) {
  _ = says(picks.map(pick => copy pieces[Int(pick) % pieces.size]).join(" "))
}

test "switches and rows are worded in many ways" {
  start =
    each("Check or uncheck", "Turn on or off", "Uncheck the box next to", "Tap the toggle next to")
  expect says("{start} Autoplay next film.") == "find Autoplay next film"
  expect says("Next to **Video quality**, choose High.") == "go to Video quality; choose High"
}

test "more ways to get around" {
  expect says("Hover over Account and expand Help >> FAQ.")
    == "choose Account; choose Help; in it, choose FAQ"
  expect says("On TV go to Settings and then to Sound.") == "go to Settings; go to Sound"
  expect says(
    each(
      "Go to https://www.streamly.example.",
      "From the Streamly home screen, open it.",
      "Restart the mobile app.",
    )
  ) == "start over"
  expect says("Open **Reset app**.") == "go to Reset app"
}

test "prose that only sounds like a place isn't a step" {
  expect reading(each("In Canada, prices differ.", "You can turn off Subtitles in the app."))
    == Reading {}
}

test "a fallback or an unknown verb is owned up to" {
  expect reading(each("Note: If you don't see it, select Help.", "Swipe to **Downloads**."))
    == Reading { is_vague: true, navigates: true }
}

test "a second verb isn't taken for part of the name after it" {
  expect says(each("Open **A** and set **B** to **C**.", "Under **A**, set **B** to **C**."))
    == "go to A; find B; in it, find C"
  expect says("Open **A**, then enable **B**.") == "go to A; find B"
}

test "saying where an item is reads as you can find does" {
  name = each("**Next episode**", "**Your list**", "**Change plan**", "Data saver", "Picture")
  wording = each("{name} is", "The {name} setting is", "You'll find {name}")
  expect says("{wording} {each("in", "under")} Settings > Playback.")
    == says("You can find {name} in Settings > Playback.")
}

test "prose with is in or is under names no item" {
  expect reading(
    each(
      "Playback is in HD.",
      "Audio is in English.",
      "If **A** is in **B**, wait.",
      "It is in **B**.",
    )
  ) == Reading {}
  subject = each(
    "It",
    "This option",
    "The switch",
    "Everything",
    "Changing your password",
    "Usually Playback",
    "Quite often Autoplay previews",
  )
  expect says("{subject} is under **Settings > Playback**.") == says("See Settings > Playback.")
}

test "making sure of an item's switch reads as turning it on does" {
  start = each("", "Under Options, ", "On your TV ", "Open **A** and ")
  expect says("{start}make sure **Picture** is {each("on", "**Off**", "off before you go")}.")
    == says("{start}turn on **Picture**.")
}

test "making sure of anything else is no step" {
  rest =
    each("your TV is on", "**Bluetooth** is on", "**Search** is on the list", "Picture is on High")
  expect says("Make sure {rest}.") == ""
}

test "every verb has an -ing form, which is a step after by" {
  for verb in Verb.all {
    for phrase in verb.phrases.split(',') {
      (word, rest) = phrase.cut(' ')
      stem: Text = if word is "tap" | "hit" | "set" {
        word + word[2..]
      } else {
        word.trim_suffix("e")
      }

      ending = "{rest else ""} **Picture**{if verb is :ensure { " is on" } else { "" }}"
      expect says("You can fix it by first {stem}ing {ending}.")
        == "carry on or start over; {says("{word} {ending}.")}"
    }
  }
}

test "a command before by is a purpose if the means name an item" {
  followed = "{each("Turn off **B**", "Turn it off", "Stop it", "Get to it")} by opening **A** and choosing **B**."
  expect says(followed) == "carry on or start over; go to A; choose B"
  expect not reading(followed).is_vague
  expect reading("Turn off Subtitles by opening Settings.").is_vague
  expect says("Go back by pressing Back.") == "go back"
  expect says("Open Settings by pressing Left, then choose B.") == "go to Settings; choose B"
  expect says("Choose **A** to stop it by turning off B.")
    == "choose A; carry on or start over; find B"
}

test "other uses of by are no steps" {
  expect says("It's sold by Select Partners.") == ""
  expect reading(
    each(
      "You can pay by check.",
      "Save data by downloading Films.",
      "You can't stop it by opening Settings, choosing Playback or tapping Search.",
      "It isn't stopped by opening Settings.",
    )
  ) == Reading {}
}

test "a switch or a value with no place doesn't navigate" {
  text = each(
    "To stop it, turn **A** off or uncheck **B**.",
    "Turn off trailers by disabling A.",
    "Stop **trailers** by setting A to B.",
    "Make sure Picture is on.",
    "Tap the switch next to A.",
    "Press Right to turn on A.",
    "Turn off A in the Streamly app on your TV.",
    "Turn off A, and turn it on later.",
    "Turn off A, and if asked, turn off B.",
  )
  expect says(text).contains("find ") and not reading(text).navigates
}

test "a place or any other command navigates" {
  text = each(
    "Turn off A in Settings.",
    "From the home screen, set A to B.",
    "Turn off **B > A**.",
    "Turn off A (Settings > B).",
    "Turn off A by selecting A.",
    "Turn off A and go back.",
    "Pick a show and turn off A.",
    "Find A.",
  )
  expect reading(text).navigates
}

fn says_in_all(text: Str) -> List<Text> {
  sentences.split(sentences.tokenize(text, 1)).map(tokens => says(sentences.spell(tokens)))
}

fn capitalized(text: Str) -> Text { text[..1].upper_ascii() + text[1..] }

test "a line with a command reads as it does after a full stop" {
  opening = each("", "then ", "next, ", "finally, ", "under Sound, ", "from there ", "to stop it, ")
  for verb in Verb.all {
    for phrase in verb.phrases.split(',') {
      line = capitalized("{opening}{phrase} Picture{if verb is :ensure { " is on" } else { "" }}")
      for before in ["Select Viewing", "Turn Subtitles on", "Press select", "Wait for it to open"] {
        for line_break in ["\n", "<br>"] {
          text = "{before}{line_break}{line}"
          expect (text, says_in_all(text)) == (text, [says(before), says(line)])
        }
      }
    }
  }
}

test "a name that's wrapped onto a new line stays in its command" {
  start = each("Choose", "Open Account and tap", "Go to", "Open Account >", "Tap the", "Under")
  name = each("Change plan", "Check network", "Select all", "Next episode")
  expect says_in_all("{start}\n{name}, then tap B.") == [says("{start} {name}, then tap B.")]
}

expect says_in_all("Turn off Autoplay\nNext Episode\nGo back")
  == ["find Autoplay Next Episode", "go back"]

// In a command, $ stands for words that say where the item before it is.
fn expect_unhidden(command: Str, whereabouts: Str) {
  for (first, second) in [("Picture", "Sound"), ("**Picture**", "**Sound**")] {
    form = command.replace("A$", "{first}$").replace("B", second)
    (text, plain) = (form.replace("$", whereabouts), form.replace("$", ""))
    expect (text, says(text), reading(text).is_vague) == (text, says(plain), false)
  }
}

const positions: List<Text> = [
  " at the bottom",
  " in the top-right corner of the screen",
  " on the left",
  " from the menu",
  " near the top or the bottom",
  " to the left of the search bar",
  " (bottom right)",
  ", at the top,",
  " – in the sidebar –",
  ", which is at the top,",
]

test "a command reads the same with words that say where on the screen its item is" {
  whereabouts = positions[each(0..positions.size)]
  for command in [
    "Tap A$ then B.",
    "Tap A$ and then B at the top, then C.",
    "Open A$ and **C**.",
    "Open A$ > B.",
    "Choose A$ or B.",
    "Turn off A$ and **C**.",
    "Turn off A$ under **B**.",
    "Set A$ to B.",
    "Set C to A$ or B.",
    "Scroll to A$ and select it.",
    "Make sure A$ is off.",
    "You'll find A$ under **B**.",
    "You can open **A**$ followed by B.",
    "Stop it by tapping A$ then B.",
  ] {
    expect_unhidden(command, whereabouts)
  }
}

test "a command goes on after words that say anywhere else that its item is" {
  whereabouts = each(
    " on your TV",
    " on your Mac or PC",
    " on your TV, phone or browser",
    " at the bottom of your phone",
    " beside your name",
    " by the clock",
    " on your TV (the gear)",
  )
  for command in ["Tap A$, then B.", "Open A$ and then B.", "Set A$ to B.", "Make sure A$ is on."] {
    expect_unhidden(command, whereabouts)
  }
}

test "a place in the middle of a command reads as it does at the start" {
  place = each("under Playback", "in **Options > Audio**", "on the home screen", "in the app")
  for command in [
    "set Picture$ to High",
    "set **A**$ to **B** or **C**",
    "tap Picture$, then Sound",
    "open **A**$ and then **B**, then **C**",
    "make sure Picture$ is off",
  ] {
    for form in [" @", " at the top @", " (@)", ", @,"] {
      text = "{command.replace("$", form.replace("@", place))}.".replace(",,", ",")
      expect (text, says(text)) == (text, says("{place}, {command.replace("$", "")}."))
    }
  }
}

expect says("Tap Profile at the bottom, then Playback under Settings.")
  == "choose Profile; go to Settings; choose Playback"

expect says("Tap A, then{each("", ",")} at the top, B.") == "choose A; choose B"
expect says("Turn off A under Settings, then Playback.") == "go to Settings; go to Playback; find A"

test "what follows such words isn't always an item" {
  rest = each(
    "on your TV or Roku",
    "on your Mac or PC",
    "on your TV in Canada",
    "at the top, and **B** appears",
    "at the top to see B, C and D",
    "at the top, then wait",
  )
  expect says("Open **A** {rest}.") == "go to A" and not reading("Open **A** {rest}.").is_vague
}

expect says("Press Back on your remote, then OK.") == "go back"
expect says("Turn off A at Settings > Sound.").contains("go to Settings; in it, choose Sound")

test "a name that may be for other readers is owned up to" {
  text = "Tap **A** on your TV{each(" and", " or", ",")} **B**{each("", " on the web")}."
  expect says(text) == "choose A" and reading(text).is_vague
}

import ./fixtures

fn label(text: Str) -> Text? {
  (try Vocabulary(fixtures.streamly()).label_at(sentences.tokenize(text, 1), 0)).text
}

test "a marked name is taken whole" {
  expect label("**Play on TV.** Then") == "Play on TV"
  expect label("the blue “Save and exit” button") == "Save and exit"
  expect label("**Settings > Playback**") == "Settings"
}

test "a plain name ends where the sentence goes on" {
  expect label("Playback and wait") == "Playback"
  expect label("on the Video quality tab at the top") == "Video quality"
  expect label("Sign in, then") == "Sign in"
  expect label("Off to stop it") == "Off"
}

test "a known name may have small words in it" {
  expect label("Sign out of all devices and confirm") == "Sign out of all devices"
  expect label("Autoplay next episode") == "Autoplay next episode"
}

test "a longer name isn't mistaken for a known one that it begins with" {
  name = each("Playback speed", "Playback and Sound", "Playback and captions", "Playback & sound")
  expect label(name) == name
}

test "what can't be a name" {
  expect label(each("", "the", "a title", "it", ", then")) is none
}

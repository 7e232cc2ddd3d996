import server/scenarios
import ./command { all_devices, expect_report }
import ./fixtures

fn label(text: Str) -> Text? {
  (try Vocabulary(fixtures.streamly()).label_at(sentences.tokenize(text, 1), 0)).text
}

test "a marked name is taken whole" {
  expect label("**Play on TV.** Then") == "Play on TV"
  expect label("the blue “Save and exit” button") == "Save and exit"
  expect label("**Settings > Playback**") == "Settings"
}

test "a plain name ends where the sentence goes on" {
  expect label("Playback and wait") == "Playback"
  expect label("on the Video quality tab at the top") == "Video quality"
  expect label("Sign in, then") == "Sign in"
  expect label("Off to stop it") == "Off"
}

test "a known name may have small words in it" {
  expect label("Sign out of all devices and confirm") == "Sign out of all devices"
  expect label("Autoplay next episode") == "Autoplay next episode"
}

test "a longer name isn't mistaken for a known one that it begins with" {
  name = each("Playback speed", "Playback and Sound", "Playback and captions", "Playback & sound")
  expect label(name) == name
}

test "what can't be a name" {
  expect label(each("", "the", "a title", "it", ", then")) is none
}

test "a name may be spelled otherwise, but not be a former or a similar one" with scenarios {
  articles = [
    "## Roku\nOpen Streamly. Select the gear icon. Choose **AUDIO & SUBTITLES...**\n",
    "## Phone\nOpen Profile > Settings > Playback. Turn on **wi fi only**.\n",
    "## TV\nOpen Settings > Playback. Choose Picture.\n",
    "## TV\nOpen Settings > Viewing. Turn off **Autoplay preview**.\n",
  ]
  printed = """
    a.md: passes
    b.md: passes
    c.md: FAILS
      c.md:2: stuck at "Picture" in: Choose Picture.
        TV (all plans): not found in Settings > Playback
          probably renamed to: Settings > Playback > Video quality
    d.md: FAILS
      d.md:2: stuck at "Autoplay preview" in: Turn off Autoplay preview.
        TV (all plans): not found in Settings > Viewing
          probably renamed to: Settings > Viewing > Autoplay previews
    2 passed, 2 failed
    """
  menu_text = all_devices
    .replace("Video quality", "Video quality | was: Picture")
    .replace("      Subtitles", "    Audio and subtitles\n      Subtitles")
  expect_report(articles, 1, printed, menu_text)
}

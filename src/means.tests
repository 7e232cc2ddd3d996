// Directions that follow "by".
import server/scenarios
import ./command { expect_report }

test "every verb has an -ing form, which is a step after by" {
  for verb in Verb.all {
    for phrase in verb.phrases.split(',') {
      (word, rest) = phrase.cut(' ')
      stem: Text = if word is "tap" | "hit" | "set" {
        word + word[2..]
      } else {
        word.trim_suffix("e")
      }

      ending = "{rest else ""} **Picture**{if verb is :ensure { " is on" } else { "" }}"
      expect says("You can fix it by first {stem}ing {ending}.")
        == "carry on or start over; {says("{word} {ending}.")}"
    }
  }
}

test "a command before by is a purpose if the means name an item" {
  followed = "{each("Turn off **B**", "Turn it off", "Stop it", "Get to it")} by opening **A** and choosing **B**."
  expect says(followed) == "carry on or start over; go to A; choose B"
  expect not reading(followed).is_vague
  expect reading("Turn off Subtitles by opening Settings.").is_vague
  expect says("Go back by pressing Back.") == "go back"
  expect says("Open Settings by pressing Left, then choose B.") == "go to Settings; choose B"
  expect says("Choose **A** to stop it by turning off B.")
    == "choose A; carry on or start over; find B"
}

test "other uses of by are no steps" {
  expect says("It's sold by Select Partners.") == ""
  expect reading(
    each(
      "You can pay by check.",
      "Save data by downloading Films.",
      "You can't stop it by opening Settings, choosing Playback or tapping Search.",
      "It isn't stopped by opening Settings.",
    )
  ) == Reading {}
}

test "what follows by gives directions" with scenarios {
  articles = [
    """
      ## On your TV

      You can stop them by opening **Settings** and choosing **Autoplay previews**.
      """,
    "## On the web\n\nYou can update it by going to **Account** and selecting **Phone number**.\n",
  ]
  printed = """
    a.md: FAILS
      a.md:3: stuck at "Autoplay previews" in: You can stop them by opening Settings and choosing Autoplay previews.
        TV (all plans): not found in Settings
          probably moved to: Settings > Viewing > Autoplay previews
    b.md: passes
    1 passed, 1 failed
    """
  expect_report(articles, 1, printed)
}

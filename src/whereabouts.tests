// Words that say where an item is.
import server/scenarios
import ./command { all_devices, expect_report }

// In a command, $ stands for words that say where the item before it is.
fn expect_unhidden(command: Str, whereabouts: Str) {
  for (first, second) in [("Picture", "Sound"), ("**Picture**", "**Sound**")] {
    form = command.replace("A$", "{first}$").replace("B", second)
    (text, plain) = (form.replace("$", whereabouts), form.replace("$", ""))
    expect (text, says(text), reading(text).is_vague) == (text, says(plain), false)
  }
}

const positions: List<Text> = [
  " at the bottom",
  " in the top-right corner of the screen",
  " on the left",
  " from the menu",
  " near the top or the bottom",
  " to the left of the search bar",
  " (bottom right)",
  ", at the top,",
  " – in the sidebar –",
  ", which is at the top,",
]

test "a command reads the same with words that say where on the screen its item is" {
  whereabouts = positions[each(0..positions.size)]
  for command in [
    "Tap A$ then B.",
    "Tap A$ and then B at the top, then C.",
    "Open A$ and **C**.",
    "Open A$ > B.",
    "Choose A$ or B.",
    "Turn off A$ and **C**.",
    "Turn off A$ under **B**.",
    "Set A$ to B.",
    "Set C to A$ or B.",
    "Scroll to A$ and select it.",
    "Make sure A$ is off.",
    "You'll find A$ under **B**.",
    "You can open **A**$ followed by B.",
    "Stop it by tapping A$ then B.",
  ] {
    expect_unhidden(command, whereabouts)
  }
}

test "a command goes on after words that say anywhere else that its item is" {
  whereabouts = each(
    " on your TV",
    " on your Mac or PC",
    " on your TV, phone or browser",
    " at the bottom of your phone",
    " beside your name",
    " by the clock",
    " on your TV (the gear)",
  )
  for command in ["Tap A$, then B.", "Open A$ and then B.", "Set A$ to B.", "Make sure A$ is on."] {
    expect_unhidden(command, whereabouts)
  }
}

test "a place in the middle of a command reads as it does at the start" {
  place = each("under Playback", "in **Options > Audio**", "on the home screen", "in the app")
  for command in [
    "set Picture$ to High",
    "set **A**$ to **B** or **C**",
    "tap Picture$, then Sound",
    "open **A**$ and then **B**, then **C**",
    "make sure Picture$ is off",
  ] {
    for form in [" @", " at the top @", " (@)", ", @,"] {
      text = "{command.replace("$", form.replace("@", place))}.".replace(",,", ",")
      expect (text, says(text)) == (text, says("{place}, {command.replace("$", "")}."))
    }
  }
}

expect says("Tap Profile at the bottom, then Playback under Settings.")
  == "choose Profile; go to Settings; choose Playback"

expect says("Tap A, then{each("", ",")} at the top, B.") == "choose A; choose B"

expect says("Turn off A under Settings, then Playback.") == "go to Settings; go to Playback; find A"

test "what follows such words isn't always an item" {
  rest = each(
    "on your TV or Roku",
    "on your Mac or PC",
    "on your TV in Canada",
    "at the top, and **B** appears",
    "at the top to see B, C and D",
    "at the top, then wait",
  )
  expect says("Open **A** {rest}.") == "go to A" and not reading("Open **A** {rest}.").is_vague
}

expect says("Press Back on your remote, then OK.") == "go back"

expect says("Turn off A at Settings > Sound.").contains("go to Settings; in it, choose Sound")

test "a name that may be for other readers is owned up to" {
  text = "Tap **A** on your TV{each(" and", " or", ",")} **B**{each("", " on the web")}."
  expect says(text) == "choose A" and reading(text).is_vague
}

test "words that say where an item is don't hide the rest of its command" with scenarios {
  articles = [
    "## Phone\nTap **Profile** at the bottom, then **Preferences**.\n",
    "## Phone\n1. Tap Profile at the bottom, then Settings.\n2. Tap Playback.\n",
    "## TV\nOpen Settings. Set Video quality under Playback to Ultra HD.\n",
    "## TV\nOpen Settings > Playback. Set **Video quality** on your TV to **Medium**.\n",
  ]
  printed = """
    a.md: FAILS
      a.md:2: stuck at "Preferences" in: Tap Profile at the bottom, then Preferences.
        Phone (all plans): not found in Profile
          nothing like it is in their menus
    b.md: passes
    c.md: FAILS
      c.md:2: stuck at "Ultra HD" in: Set Video quality under Playback to Ultra HD.
        TV (Basic): not found in Settings > Playback > Video quality
          only offered on: Premium
    d.md: FAILS
      d.md:2: stuck at "Medium" in: Set Video quality on your TV to Medium.
        TV (all plans): not found in Settings > Playback > Video quality
          nothing like it is in their menus
    1 passed, 3 failed
    """
  expect_report(articles, 1, printed, all_devices)
}

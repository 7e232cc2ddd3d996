// Directions that are worded as statements.
import server/scenarios
import ./checker_model { Branch, menus_with }
import ./command { expect_report }
import ./comparisons { Directions, gist }

test "saying where an item is reads as you can find does" {
  name = each("**Next episode**", "**Your list**", "**Change plan**", "Data saver", "Picture")
  wording = each("{name} is", "The {name} setting is", "You'll find {name}")
  expect says("{wording} {each("in", "under")} Settings > Playback.")
    == says("You can find {name} in Settings > Playback.")
}

test "prose with is in or is under names no item" {
  expect reading(
    each(
      "Playback is in HD.",
      "Audio is in English.",
      "If **A** is in **B**, wait.",
      "It is in **B**.",
    )
  ) == Reading {}
  subject = each(
    "It",
    "This option",
    "The switch",
    "Everything",
    "Changing your password",
    "Usually Playback",
    "Quite often Autoplay previews",
  )
  expect says("{subject} is under **Settings > Playback**.") == says("See Settings > Playback.")
}

test "making sure of an item's switch reads as turning it on does" {
  start = each("", "Under Options, ", "On your TV ", "Open **A** and ")
  expect says("{start}make sure **Picture** is {each("on", "**Off**", "off before you go")}.")
    == says("{start}turn on **Picture**.")
}

test "making sure of anything else is no step" {
  rest =
    each("your TV is on", "**Bluetooth** is on", "**Search** is on the list", "Picture is on High")
  expect says("Make sure {rest}.") == ""
}

test "saying where an item is gives directions" with scenarios {
  articles = [
    "You'll find **Autoplay previews** under **Settings > Playback**.\n",
    "**Autoplay previews** is under **Settings > Playback**.\n",
    "## On your TV\n\nYou'll find **Viewing** in **Settings**.\n",
  ]
  printed = """
    a.md: FAILS
      a.md:1: stuck at "Autoplay previews" in: You'll find Autoplay previews under Settings > Playback.
        TV (all plans): not found in Settings > Playback
          probably moved to: Settings > Viewing > Autoplay previews
    b.md: FAILS
      b.md:1: stuck at "Autoplay previews" in: Autoplay previews is under Settings > Playback.
        TV (all plans): not found in Settings > Playback
          probably moved to: Settings > Viewing > Autoplay previews
    c.md: passes
    1 passed, 2 failed
    """
  expect_report(articles, 1, printed)
}

test "making sure of a switch is a step" with scenarios {
  articles = [
    "1. Open **Settings**.\n2. Select **Playback**.\n3. Make sure **Autoplay previews** is off.\n",
  ]
  printed = """
    a.md: FAILS
      a.md:3: stuck at "Autoplay previews" in: Make sure Autoplay previews is off.
        TV (all plans): not found in Settings > Playback
          probably moved to: Settings > Viewing > Autoplay previews
    0 passed, 1 failed
    """
  expect_report(articles, 1, printed)
}

test "everyday wording gets the verdict of plain wording" (
  branches: List<Branch>,
  directions: Directions,
) {
  menus = menus_with(branches)
  for (everyday, plain) in [
    ("You'll find $2 under $1$on.", "You can find $2 in $1$on."),
    ("You will find $1 in $1 > $2$on.", "You can find $1 in $1 > $2$on."),
    ("$2 is in $1$on. Select $2.", "You can find $2 in $1$on. Select $2."),
    ("The $1 option is under $1 > $2$on.", "You can find $1 in $1 > $2$on."),
    ("Tap $1 and you'll find $1 in $2$on.", "Tap $1 and you can find $1 in $2$on."),
    ("You can stop it by opening $1 and choosing $2$on.", "You can open $1 and choose $2$on."),
    ("Stop it by going to $1, then turning off $2$on.", "You can go to $1, then turn off $2$on."),
    ("Make sure $1 is off$on. Select $2.", "Turn off $1$on. Select $2."),
    ("Open $1 and make sure that $2 is on$on.", "Open $1 and turn on $2$on."),
    ("Make sure $2 is on under $1$on.", "Turn on $2 under $1$on."),
    ("Highlight $1 and press OK$on. Tap $2.", "Choose $1$on. Tap $2."),
    ("Scroll to $1$on, then press **Select**. Tap $2.", "Choose $1$on. Tap $2."),
    ("Scroll to $1$on.\n\nPress Enter. Tap $2.", "Choose $1$on.\n\nTap $2."),
    ("Highlight $1 > $2$on. Press OK. Tap $1.", "Choose $1 > $2$on. Tap $1."),
    ("Start by highlighting $1 and pressing OK$on. Tap $2.", "Start by choosing $1$on. Tap $2."),
    ("Use the arrow keys to go to $1$on. Tap $2.", "Go to $1$on. Tap $2."),
    ("Press Left to open $1$on. Tap $2.", "Open $1$on. Tap $2."),
  ] {
    expect (everyday, gist(menus, directions.text(everyday)))
      == (everyday, gist(menus, directions.text(plain)))
  }
}

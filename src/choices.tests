// What follows "choose A or B".
import server/scenarios
import ./command { expect_report }
import ./comparisons { gist }
import ./menu_file
import ./readings { unchecked }
import ./verdicts { judge }

test "a choice is listed if a step carries on from it" with scenarios {
  articles = [
    """
      ## On your TV

      1. Open **Settings**.
      2. Choose **Playback** or **Viewing**.
      3. Turn off **Autoplay previews**.
      """,
    """
      ## On your TV

      1. Go to **Settings > Playback > Video quality**.
      2. Choose **Auto** or **High**.
      """,
  ]
  printed = """
    a.md: passes
      a.md:4: not checked: Choose Playback or Viewing.
    b.md: passes
    2 passed, 0 failed
    """
  expect_report(articles, 0, printed)
}

test "a choice is listed once, and only if one of its own readers' steps carries on from it" {
  choice = "Choose A, B or C."
  carried_on = each(
    "$ Go back.",
    "$ Pick a show. Tap D.",
    "On TV, tap E. $\n\nOn the web, tap Search.\n\nTap D.",
    "$\n\nTo stop it, tap Downloads.",
  )
  expect unchecked(carried_on.replace("$", choice)).count(text => text == choice) == 1
  expect unchecked(
    each(
      choice,
      "{choice} It's blue.\n# More\nTap D.",
      "{choice} Restart the app.",
      "{choice}\n\nTo undo it:\n1. Open Search.",
      "# TV\n{choice}\n# Web\n2. Tap D.",
      "Turn on A or B. Tap D.",
      "Set A to B or C. Tap D.",
      "Highlight A or B. Press OK.",
    )
  ).is_empty()
}

test "a choice is listed if its own sentence carries on from it" {
  text = each("Open A or B > C.", "Under **A** or **B**, tap C.", "Set A or B to C.")
  expect unchecked(text) == [text.replace("*", "")]
}

expect unchecked("Pick a show. Tap A or B. Pick a film. Tap C or D, and pick a row. Tap E or F.")
  == ["Pick a show.", "Tap A or B.", "Pick a film.", "Tap C or D, and pick a row."]

const forked_menus = """
  plan A
  device TV
    Alpha
      Inner
        Alpha
      Bravo
    Bravo
      Spare
    Charlie | screen
  """

test "an article that passes in silence works whichever alternative a reader takes" {
  menus = menu_file.parse(forked_menus)
  extractor = Extractor(menus)
  choice = each("Choose $", "Open $", "Highlight $ and press OK", "Highlight $. Press OK")
  for between in [". ", ", then ", ".\n\nIt's blue.\n\nTo stop it, ", ".\n## On TV\n", ".\n1. "] {
    for name in ["Inner", "Spare", "Bravo", "Charlie"] {
      for (first, last) in [("Alpha", "Bravo"), ("Bravo", "Alpha"), ("Charlie", "Alpha")] {
        text = "{choice}{between}turn off **{name}**."
        found = extractor.extract(text.replace("$", "{first} or {last}"))
        outcome = judge(menus, found).outcome
        expect (text, outcome) == (text, gist(menus, text.replace("$", last)).0)
        if outcome is :passes and found.unchecked.is_empty() {
          expect (text, gist(menus, text.replace("$", first)).0) == (text, :passes)
        }
      }
    }
  }
}

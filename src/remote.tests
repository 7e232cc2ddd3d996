// The buttons of a remote control, within one sentence and in a report.
import server/scenarios
import ./article { Extractor }
import ./command { expect_report }
import ./menu_file
import ./verdicts { judge }

test "a remote's buttons are followed in full" {
  text = each(
    "Highlight **A** on your TV and press **OK** on your remote.",
    "Press the Up or Down arrow to highlight A, then press select.",
    "Use the **arrow keys** on your remote to scroll to A (the gear) and press the Enter key.",
    "Highlight A and confirm by pressing OK.",
  )
  expect says(text) == "choose A" and not reading(text).is_vague
}

test "any other press is owned up to" {
  text = each(
    "Find A and press OK.",
    "Highlight A, press Down and press OK.",
    "Highlight A and press **Select all**.",
    "Highlight A and press Left to see more.",
  )
  expect says(text) == "find A" and reading(text).is_vague
}

test "a remote's button isn't taken for an item of the same name" {
  menus = menu_file.parse("plan A\ndevice TV\n  Settings\n    OK\n    Menu")
  extractor = Extractor(menus)
  followed =
    extractor.extract("Press **Menu** to highlight **Settings**. Press **OK**. Press **OK**.")
  expect followed.steps.map(step => step.action.describe())
    == ["find Settings", "choose it", "choose OK"]
  expect followed.unchecked.is_empty() and judge(menus, followed).outcome is :passes
}

test "right directions for a remote pass" with scenarios {
  articles = [
    """
      ## On your TV

      1. Highlight **Settings** and press **OK** on your remote.
      2. Select **Viewing**.
      """,
    "## On your TV\n\n1. Use the arrow keys to go to **Settings**.\n2. Select **Viewing**.\n",
    "## On your TV\n\n1. Press Left to open **Settings**.\n2. Select **Viewing**.\n",
    "## On your TV\n\n1. Scroll to **Settings**.\n2. Press **OK**.\n3. Select **Viewing**.\n",
  ]
  printed = """
    a.md: passes
    b.md: passes
    c.md: passes
    d.md: passes
    4 passed, 0 failed
    """
  expect_report(articles, 0, printed)
}

test "wrong directions for a remote fail" with scenarios {
  articles = [
    """
      ## On your TV

      1. Highlight **Settings** and press **OK**.
      2. Scroll to **Playback** and press Enter.
      3. Turn off **Autoplay previews**.
      """,
    "## On your TV\n\n1. Highlight **Settings**.\n2. Select **Viewing**.\n",
  ]
  printed = """
    a.md: FAILS
      a.md:5: stuck at "Autoplay previews" in: Turn off Autoplay previews.
        TV (all plans): not found in Settings > Playback
          probably moved to: Settings > Viewing > Autoplay previews
    b.md: FAILS
      b.md:4: stuck at "Viewing" in: Select Viewing.
        TV (all plans): not found on the first screen
          probably moved to: Settings > Viewing
    0 passed, 2 failed
    """
  expect_report(articles, 1, printed)
}

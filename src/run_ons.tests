// Plain lines, which may be a lead-in, a step of their own or the rest of the line above.
import server/scenarios
import ./command { all_devices, expect_report }
import ./comparisons { all_directions, gist_in_article, nested_menus, numbered }
import ./menu_file
import ./readings { directions, problems, readers }

test "a lead-in straight after a list covers the next one" with scenarios {
  articles = [
    "On your TV:\n1. Open Settings.\n2. Choose Viewing.\nOn the web:\n1. Open Settings.\n2. Choose Viewing.\n",
    "On your TV:\n- Open Settings.\n- Choose Viewing.\nOn your phone:\n- Open Profile.\n- Choose Settings.\n",
  ]
  printed = """
    a.txt: FAILS
      a.txt:6: stuck at "Viewing" in: Choose Viewing.
        Web (all plans): not found in Settings
          only in the menus of: TV
    b.txt: passes
    1 passed, 1 failed
    """
  expect_report(articles, 1, printed, all_devices, extension: "txt")
}

test "a line that's only a lead-in reads as it does after a blank line" {
  above = each(
    "1. Tap A.",
    "1. Tap A",
    "- Turn A on",
    "- Sign in",
    "- Tap A.\n  - Tap E\n    and wait",
    "1. Tap A.\n<!-- a -->\n\n   It's blue.",
    "Tap A",
    "\nOn your phone, tap A.",
  )
  below = each("1. Tap B.\n2. Tap C.", "- Tap B.", "\nTap B.\n\nTap C.", "Tap B\nTap C")
  for lead_in in [
    "On the web:",
    "On the web",
    "Web:",
    "iPhone:",
    "**On the web:**",
    "For Premium members:",
    "Other devices:",
    "On your Xbox:",
    "If you use a browser, follow these steps.",
    "On the web or\nyour phone, do this:",
    "On the web: [More help][more]",
  ] {
    form = "On your TV:\n{above}\n${lead_in}\n{below}\n\nTap D.\n\n[more]: a.md"
    (tight, spaced) = (form.replace("$", ""), form.replace("$", "\n"))
    expect (tight, directions(tight), problems(tight).size)
      == (tight, directions(spaced), problems(spaced).size)
  }
}

expect readers("> On TV:\n> 1. Tap B.\n> On the web:\n> 1. Tap C.") == "B:T C:W"

expect readers("On TV:\n1. Tap B.\nOn the web, it's quick. Like so:\n1. Tap C.") == "B:T C:W"

test "any other line stays in its item or paragraph, whoever it names" {
  start = each(
    "1. Tap A.\n   On the web:",
    "1. Tap A.\nOn the web, it's blue.",
    "1. Tap A.\nOn the web,\ntap C.",
    "1. Tap **A**\non the web:",
    "1. Tap Play on\nTV",
    "1. Tap Upgrade to\nPremium",
    "1. Tap Get\nPremium.",
    "1. Pick a device:\nTV\nWeb",
    "Trailers play.\nOn the web, they are muted. To turn them off:",
  )
  expect directions("{start}\n2. Tap B.") == directions("{start.replace("\n", " ")}\n2. Tap B.")
}

expect readers("On your TV or\nWeb:\n1. Tap B.") == "B:TW"

test "a plain line that begins with any verb is a step of its own" with scenarios {
  articles = [
    "On your TV\n\nOpen Settings\nPick Viewing\nDisable Autoplay previews\n",
    "On your TV\n\nOpen Settings\nNavigate to Playback\nSet Video quality to Auto\n",
    "On your TV\n\nOpen Settings\nSelect Playback\nEnable Autoplay previews\n",
  ]
  printed = """
    a.txt: passes
    b.txt: passes
    c.txt: FAILS
      c.txt:5: stuck at "Autoplay previews" in: Enable Autoplay previews
        TV (all plans): not found in Settings > Playback
          probably moved to: Settings > Viewing > Autoplay previews
    2 passed, 1 failed
    """
  expect_report(articles, 1, printed, extension: "txt")
}

test "plain lines get the verdict of a numbered list" {
  menus = menu_file.parse(nested_menus)
  (choose, turn_off) = each(("Pick", "Disable"), ("Navigate to", "Enable"), ("Expand", "Uncheck"))
  for plain in all_directions() {
    steps = plain.map(step => step.replace("Select", choose).replace("Turn off", turn_off))
    text = steps.join("\n")
    expect (text, gist_in_article(menus, text))
      == (text, gist_in_article(menus, numbered(steps).join("")))
  }
}

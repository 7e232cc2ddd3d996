// Whom "other devices" means.
import server/scenarios
import ./command { all_devices, expect_report }
import ./readings { Gadgets, no_readers, problems, readers }

test "a heading that a comment overrules leaves its device among the others" {
  expect readers("# Watch on TV <!-- for: Phone -->\nTap B.\n# Other devices\nTap C.") == "B:P C:TW"
  expect readers("# TV\nTap B.\n# Watch on TV <!-- for: Phone -->\n# Other devices\nTap C.")
    == "B:T C:W"
}

test "other devices that are only the topic rule nobody out" {
  topic = each("Sign out of other devices", "Manage your other devices", "Add another device")
  expect readers("# TV\nTap B.\n# {topic}\nTap C.") == "B:T C:TPW"
  rest = each("Sound on any other device", "Sound (other devices)", "On another device")
  expect readers("# TV\nTap B.\n# {rest}\nTap C.") == "B:T C:PW"
}

expect readers("# TV\nTap B.\n# Phone and other devices\nTap C.") == "B:T C:PW"

expect readers("# TV\nTap B.\n# TV and other devices\nTap C.") == "B:T C:TPW"

test "other devices are never the device of the heading above" with scenarios {
  articles = [
    "## TV\n\nOpen **Settings > Viewing**.\n\nOn other devices, open **Settings > Viewing**.\n",
    """
      ## TV and web

      On your TV, open **Settings > Viewing**.

      On other devices, open **Settings > Playback > Autoplay previews**.
      """,
  ]
  printed = """
    a.md: FAILS
      a.md:5: the front matter and headings leave no device and plan for this step
    b.md: passes
    1 passed, 1 failed
    """
  expect_report(articles, 1, printed)
}

test "steps for other devices are reported as a left-out device's are, if none has been named" {
  start = each(
    "## TV",
    "## TV and web\n### Sound",
    "## All devices except phones",
    "## Sound <!-- for: TV, Premium -->",
    "---\ndevices: TV\n---\n## TV",
    "## TV and web\n### Sound\nOn TV, tap B.\n### Picture",
    "## TV\n- On your TV, tap B.",
  )
  for before in ["", "Tap B.", "If you have Premium, tap B."] {
    for form in ["On $, tap C.", "For $:\n1. Tap C.", "Tap **C** on $.", "#### On $\nTap C."] {
      text = "{start}\n\n{before}\n\n{form}"
      (for_others, for_phones) = (text.replace("$", "other devices"), text.replace("$", "phones"))
      expect (text, readers(for_others), problems(for_others))
        == (text, readers(for_phones), problems(for_phones))
      expect problems(for_others).size == 1
    }
  }
}

expect problems("On your TV:\n- Tap B.\n- On other devices, tap C.") == ["3: {no_readers}"]

test "other devices are still the rest of a heading's own, once one has been named" {
  (text, last) = each(
    ("# TV and web\nOn TV, it's blue.\n\nOn other devices, tap C.", "C:W"),
    ("# TV and web\nTap **B** on TV. Tap **C** on other devices.", "C:W"),
    ("# TV and web\n## TV\nTap B.\n## Other devices\nTap C.", "C:W"),
    ("# TV and web\nOn TV, A. On other devices, B.\n\nOn web, A. On other devices, tap C.", "C:T"),
    ("# TV and web\nOn TV and other devices, tap C.", "C:TW"),
    ("# TV and web\nOn Xbox, it's blue. On other devices, tap C.", "C:TW"),
    ("# TV\nOn the web, it's blue. On other devices, tap C.", "C:T"),
  )
  expect readers(text).ends_with(last) and problems(text).is_empty()
}

test "other devices leave nobody out under a heading that names none to leave out" {
  heading = each("Sound", "Premium", "TV, phone and web")
  expect readers("# {heading}\nOn other devices, tap C.") == "C:TPW"
  expect readers("# TV\n# Other devices\nOn other devices, tap C.") == "C:PW"
}

test "steps for everyone else are for exactly those whom the lead-ins left out" {
  (first, second) = (each(Gadgets.tv, Gadgets.tv_and_web), each(Gadgets.tv, Gadgets.tv_and_web))
  named = "On {first.written}, tap B. On {second.written}, tap C."
  rest = "TPW".char_list()
    .filter(initial => not "{first.initials}{second.initials}".char_list().has(initial))
    .map(initial => "{initial}")
    .join("")
  for opening in [
    "Otherwise,",
    "If not,",
    "For everyone else,",
    "Elsewhere,",
    "For other devices,",
    "Other devices:",
    "If you're using another device,",
  ] {
    text = "{named} {opening} tap D."
    expect (text, readers(text)) == (text, "B:{first.initials} C:{second.initials} D:{rest}")
  }

  for opening in ["For all devices,", "From any device,", "All devices:"] {
    expect (opening, readers("On {first.written}, tap B. {opening} tap D."))
      == (opening, "B:{first.initials} D:TPW")
  }
}

test "steps are for the readers who are left, however those are worded" with scenarios {
  articles = [
    "## All devices except phone\nOpen Settings > Viewing.\n",
    "On your phone, tap Profile. Otherwise, open Settings.\n",
    "Tap Profile on your phone, or open Settings on your TV.\n",
    "## Phone\nTap Profile.\n## TV and other devices\nOpen Settings > Viewing.\n",
    "On your TV or any other supported device, open Settings.\n",
  ]
  printed = """
    a.md: FAILS
      a.md:2: stuck at "Viewing" in: Open Settings > Viewing.
        Web (all plans): not found in Settings
          only in the menus of: TV
    b.md: passes
    c.md: passes
    d.md: FAILS
      d.md:4: stuck at "Viewing" in: Open Settings > Viewing.
        Web (all plans): not found in Settings
          only in the menus of: TV
    e.md: FAILS
      e.md:1: stuck at "Settings" in: On your TV or any other supported device, open Settings.
        Phone (all plans): not found on the first screen
          probably moved to: Profile > Settings
    2 passed, 3 failed
    """
  expect_report(articles, 1, printed, all_devices)
}

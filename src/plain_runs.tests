// With --since, an article that plain runs show to have stopped passing is broken.
import server/scenarios { run_command, write_file }
import ./command { all_devices, expect_report }
import ./main

test "an article that a release makes fail is broken, even at a step with a new name"
    with scenarios {
  printed = """
    a.md: BROKEN
      a.md:2: stuck at "Trailers" in: Make sure Trailers is off.
        TV (all plans): not found in Settings > Playback
          only in the menus of: Web
    By item:
      TV, "Trailers": only in the menus of: Web
        1 article: a.md
    1 broken, 0 mended, 0 already failing, 0 unaffected
    """
  article = "## TV\nOpen Settings > Playback. Make sure Trailers is off.\n"
  expect_report([article], 1, printed, all_devices + "  Trailers", earlier: all_devices)
}

// Each of these is read differently once some device has, or no longer has, an item of that name.
const fickle_sentences: List<Text> = [
  "Make sure Trailers is off.",
  "Select [Trailers](/a). Choose Auto.",
  "Press the Back button. Choose Viewing.",
  "From the main menu, open Search.",
  "On your Xbox, make sure Trailers is off.",
  "Choose Video quality.",
]

// Each adds an item to the web, or renames one everywhere.
const small_changes: List<(Text, Text)> = [
  ("", ""),
  ("also: browser", "also: browser\n  Trailers"),
  ("also: browser", "also: browser\n  Back"),
  ("also: browser", "also: browser\n  Main"),
  ("Video quality", "Picture"),
  ("Video quality", "Trailers"),
]

fn changed_menus(change: (Text, Text)) -> Text {
  if change.0.is_empty() { all_devices } else { all_devices.replace(change.0, change.1) }
}

test "--since calls an article broken, with its faults, whenever plain runs show that it is"
    with scenarios {
  set_time_limit(120s)
  (before, after) = (small_changes[each(0..6)], small_changes[each(0..6)])
  scenarios.run(main.main, autostart: false, () => {
    write_file("old.txt", changed_menus(before))
    write_file("menus.txt", changed_menus(after))
    var files = List<Text>()
    for first in fickle_sentences {
      for second in fickle_sentences {
        files.push("help/{files.size}.md")
        sections = [first, second].map(step => "# Sound on TV\nOpen Settings > Playback.\n{step}\n")
        write_file(files[files.size - 1], sections.join(""))
      }
    }

    was = run_command("old.txt help").stdout
    now = run_command("menus.txt help").stdout
    release = run_command("--since old.txt menus.txt help")
    for file in files {
      if not was.contains("{file}: passes") or not now.contains("{file}: FAILS") { continue }
      expect release.stdout.contains("{file}: BROKEN") and release.exit_code == 1

      // A reader may be stuck earlier in the same sentences, at a name that a plain run has lost.
      for line in now.lines() {
        if not line.starts_with("  {file}:") or line.contains("not checked") { continue }
        expect release.stdout.contains(line.cut_text(": ").0 + ": ")
      }
    }
  })
}

test "an article that stops passing is broken with its problems too" {
  text = "Open Audio.\n# Xbox\nMake sure Bass is on."
  expect on_tv(" Audio", " Audio; Bass", text) == "broken, 2 problem"
}

test "a fault that only a plain run sees is a break" {
  // Only a name in the menus is read in a link, and without this step the switch isn't a summary.
  text = "Turn off **Bass**.\n\nOpen Audio. Choose [Bass](/a)."
  expect on_tv(" Audio;  Bass", " Audio", text) == "broken, 3 TV P, 1 TV P"
}

test "a plain run's finding isn't added after an earlier one in the same directions" {
  text = "1. Select [Audio](/a).\n2. Choose **Bass**."
  expect on_tv(" Audio;  Bass", " Sound;  Bass", text) == "broken, 1 TV P"
}

test "a failing step with a new name is no break in an article that didn't pass" with scenarios {
  articles = [
    "## TV\nOpen Settings > Viewing. Make sure Trailers is off.\n",
    "## TV\nOpen Settings > Viewing. Make sure Trailers is off.\n## Phone\nOpen Settings.\n",
    "## TV\nMake sure Trailers is off.\n",
  ]
  printed = """
    a.md: BROKEN
      a.md:2: stuck at "Trailers" in: Make sure Trailers is off.
        TV (all plans): not found in Settings > Viewing
          only in the menus of: Web
    By item:
      TV, "Trailers": only in the menus of: Web
        1 article: a.md
    1 broken, 0 mended, 2 already failing, 0 unaffected
    """
  expect_report(articles, 1, printed, all_devices + "  Trailers", earlier: all_devices)
}

test "a plain run's findings are printed after the others, and listed by item" with scenarios {
  articles = [
    "## TV\nOpen Settings > Playback. Select [Video quality](/a). Choose Auto.\n",
    """
      ## TV
      Turn off **Autoplay previews**.

      Open Settings > Viewing. Choose [Autoplay previews](/a).
      """,
  ]
  printed = """
    a.md: BROKEN
      a.md:2: stuck at "Video quality" in: Select Video quality.
        TV (all plans): not found in Settings > Playback
          probably renamed to: Settings > Playback > Sharpness
    b.md: BROKEN
      b.md:4: stuck at "Autoplay previews" in: Choose Autoplay previews.
        TV (all plans): not found in Settings > Viewing
          nothing like it is in their menus
      b.md:2: stuck at "Autoplay previews" in: Turn off Autoplay previews.
        TV (all plans): not found on the first screen
          nothing like it is in their menus
    By item:
      TV, "Video quality": probably renamed to: Settings > Playback > Sharpness
        1 article: a.md
      TV, "Autoplay previews": nothing like it is in their menus
        1 article: b.md
    2 broken, 0 mended, 0 already failing, 0 unaffected
    """
  menu_text = all_devices
    .replace("Video quality", "Sharpness")
    .replace("        Autoplay previews\n", "")
    .replace("      Autoplay previews\n", "")
  expect_report(articles, 1, printed, menu_text, earlier: all_devices)
}

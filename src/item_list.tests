// The list by item at the end of a report with --since.
import server/scenarios { CommandResult, run_command, write_file }
import ./command { in_settings, previews_moved, tv_and_web, with_tool }
import ./main

test "the list by item puts the most articles first, and then goes by device" with scenarios {
  printed = """
    help/a.md: BROKEN
      help/a.md:5: stuck at "Language" in: Select Language.
        Web (all plans): not found in Settings > Playback
          probably moved to: Settings > Language
      help/a.md:11: stuck at "Autoplay previews" in: Turn off Autoplay previews.
        TV (all plans): not found in Settings > Viewing
          probably moved to: Settings > Playback > Autoplay previews
    help/b.md: BROKEN
      help/b.md:4: stuck at "subtitles" in: Turn on subtitles.
        TV (all plans): not found in Settings > Viewing
          probably moved to: Settings > Subtitles
      help/b.md:9: stuck at "Subtitles" in: Turn off Subtitles.
        TV (all plans): not found in Settings > Viewing
          probably moved to: Settings > Subtitles
    help/c.md: BROKEN
      help/c.md:4: stuck at "Subtitles" in: Turn on Subtitles.
        TV (all plans): not found in Settings > Viewing
          probably moved to: Settings > Subtitles
    By item:
      TV, "subtitles": probably moved to: Settings > Subtitles
        2 articles: help/b.md, help/c.md
      TV, "Autoplay previews": probably moved to: Settings > Playback > Autoplay previews
        1 article: help/a.md
      Web, "Language": probably moved to: Settings > Language
        1 article: help/a.md
    3 broken, 0 mended, 0 already failing, 0 unaffected, 1 couldn't be read
    """
  menu_text = previews_moved
    .replace("Viewing\n      Subtitles", "Viewing | screen\n    Subtitles")
    .replace("      Language", "    Language")
  language = in_settings("the web", "Playback", "Select **Language**.")
  viewing = "## On your TV\n\n1. Go to **Settings > Viewing**.\n"
  scenarios.run(main.main, autostart: false, () => {
    write_file("help/old.txt", tv_and_web)
    write_file("help/menus.txt", menu_text)
    write_file("help/a.md", "{language}\n{in_settings("your TV", "Viewing")}")
    write_file(
      "help/b.md",
      "{viewing}2. Turn on **subtitles**.\n\n{viewing}2. Turn off **Subtitles**.\n",
    )
    write_file("help/c.md", "{viewing}2. Turn on **Subtitles**.\n")
    expect run_command("--since help/old.txt help/menus.txt help missing.md") == CommandResult {
      exit_code: 2,
      stdout: "{printed}\n",
      stderr: "nowhere: missing.md: no such file or folder\n",
    }
  })
}

test "entries that tie are in the report's order, and list an article once" with scenarios {
  plans = "plan Basic\nplan Premium\n"
  with_tool(() => {
    write_file("old.txt", "{plans}device TV\n  Help\ndevice Web\n  Help")
    write_file(
      "menus.txt",
      """
        {plans}device TV
          Info
            Help
        device Web
          More | plans: Basic
            Help
          Info | plans: Premium
            Help
        """,
    )
    write_file("a.md", "Open Help.")
    expect run_command("--since old.txt menus.txt a.md a.md").stdout.cut_text("By item:\n").1 == """
        TV, "Help": probably moved to: Info > Help
          1 article: a.md
        Web, "Help": probably moved to: Info > Help
          1 article: a.md
        Web, "Help": probably moved to: More > Help
          1 article: a.md
      2 broken, 0 mended, 0 already failing, 0 unaffected

      """
  })
}

// Runs the real main on a simulated machine, for the tests of each rule.
import server/scenarios { CommandResult, run_command, write_file }
import ./main

const plans = "app Streamly\nplan Basic\nplan Premium\n"

const tv = """
  device TV | also: smart TV, Roku
    Search | screen
    Settings | also: gear
      Playback
        Video quality
          Auto
          High
          Ultra HD | plans: Premium
      Viewing
        Autoplay previews
        Subtitles

  """

const phone = """
  device Phone | also: mobile
    Search | screen | pinned
    Downloads | plans: Premium
      Smart downloads
    Profile
      Settings
        Playback
          Autoplay previews
          Wi-Fi only

  """

const web = """
  device Web | also: browser
    Search | screen
    Account
      Phone number | screen
    Settings
      Playback
        Autoplay previews
        Language

  """

// The web comes last in both, so a test can give it an item by adding a line.
pub const all_devices = plans + tv + phone + web

// Directions that begin with "Open Settings" work for everyone in these.
pub const tv_and_web = plans + tv + web

// Writes the articles as a.md, b.md and so on, and expects this from a run on them. With `earlier`,
// that's a run with --since. `named` takes the place of the articles on the command line.
pub fn expect_report(
  articles: [Str],
  exit_code: u8,
  printed: Str,
  menu_text: Str = tv_and_web,
  earlier: Str? = none,
  flags: Str = "",
  extension: Str = "md",
  named: Str? = none,
  stderr: Str = "",
) {
  scenarios.run(main.main, autostart: false, () => {
    write_file("menus.txt", menu_text)
    if earlier is some(text) { write_file("old.txt", text) }
    files = List.filled_by(articles.size, at => "{"abcde"[at..at + 1]}.{extension}")
    for at, text in articles { write_file(files[at], text) }
    since = if earlier is none { "" } else { "--since old.txt" }
    stdout: Text = if printed.is_empty() { "" } else { "{printed}\n" }
    operands: Text = if named is some(text) { text } else { files.join(" ") }
    expect run_command("{flags} {since} menus.txt {operands}")
      == CommandResult { exit_code, stdout, stderr }
  })
}

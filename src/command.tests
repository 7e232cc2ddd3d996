// Runs the real main on a simulated machine, for the tests of each rule.
import server/scenarios { CommandResult, run_command, write_file }
import ./fixtures
import ./main

const plans = "app Streamly\nplan Basic\nplan Premium\n"

const tv = """
  device TV | also: smart TV, Roku
    Search | screen
    Settings | also: gear
      Playback
        Video quality
          Auto
          High
          Ultra HD | plans: Premium
      Viewing
        Autoplay previews
        Subtitles

  """

const phone = """
  device Phone | also: mobile
    Search | screen | pinned
    Downloads | plans: Premium
      Smart downloads
    Profile
      Settings
        Playback
          Autoplay previews
          Wi-Fi only

  """

const web = """
  device Web | also: browser
    Search | screen
    Account
      Phone number | screen
    Settings
      Playback
        Autoplay previews
        Language

  """

// The web comes last in both, so a test can give it an item by adding a line.
pub const all_devices = plans + tv + phone + web

// Directions that begin with "Open Settings" work for everyone in these.
pub const tv_and_web = plans + tv + web

// Writes the articles as a.md, b.md and so on, and expects this from a run on them. With `earlier`,
// that's a run with --since. `named` takes the place of the articles on the command line.
pub fn expect_report(
  articles: [Str],
  exit_code: u8,
  printed: Str,
  menu_text: Str = tv_and_web,
  earlier: Str? = none,
  flags: Str = "",
  extension: Str = "md",
  named: Str? = none,
  stderr: Str = "",
) {
  scenarios.run(main.main, autostart: false, () => {
    write_file("menus.txt", menu_text)
    if earlier is some(text) { write_file("old.txt", text) }
    files = List.filled_by(articles.size, at => "{"abcde"[at..at + 1]}.{extension}")
    for at, text in articles { write_file(files[at], text) }
    since = if earlier is none { "" } else { "--since old.txt" }
    stdout: Text = if printed.is_empty() { "" } else { "{printed}\n" }
    operands: Text = if named is some(text) { text } else { files.join(" ") }
    expect run_command("{flags} {since} menus.txt {operands}")
      == CommandResult { exit_code, stdout, stderr }
  })
}

// The TV's Autoplay previews goes from Viewing to Playback.
pub const previews_moved = tv_and_web.replace(
  "    Viewing\n      Autoplay previews\n",
  "      Autoplay previews\n    Viewing\n",
)

// Directions that open Settings, select a screen and end with this step.
pub fn in_settings(
  readers: Str,
  screen: Str,
  last: Str = "Turn off **Autoplay previews**.",
) -> Text {
  "## On {readers}\n\n1. Open **Settings**.\n2. Select **{screen}**.\n3. {last}\n"
}

pub const billing = "## On the web\n\n1. Open **Settings**.\n2. Select **Billing**.\n"

// Runs a scene on a machine that has the example menus, and an article that passes.
pub fn with_tool(scene: fn()) {
  scenarios.run(main.main, autostart: false, () => {
    write_file("menus.txt", fixtures.example_menus)
    write_file("help/good.md", "# TV\nOpen Settings.")
    scene()
  })
}

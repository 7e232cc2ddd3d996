import server/scenarios { CommandResult, run_command, write_file }
import ./command {
  all_devices, billing, expect_report, in_settings, previews_moved, tv_and_web, with_tool,
}
import ./fixtures
import ./menu_file

// Gives the effect, and then the line of each break with its reader. The menus are written on one
// line, with a semicolon for each line break.
fn summary(old_outline: Str, new_outline: Str, text: Str) -> Text {
  earlier = menu_file.parse(old_outline.replace(";", "\n"))
  later = menu_file.parse(new_outline.replace(";", "\n"))
  release = Release(earlier, later, guessed: later)
  assessment = release.assess(text)
  var parts: List<Text> = [assessment.effect.name]
  for problem in assessment.problems { parts.push("{problem.line} problem") }
  for route in assessment.routes {
    for finding in route.findings {
      line = route.steps[finding.step].line
      parts.push("{line} {later.devices[finding.device].name.text} {finding.plan}")
    }
  }

  parts.join(", ")
}

// The same for a release that only changes the items of one device.
fn on_tv(old_items: Str, new_items: Str, text: Str) -> Text {
  summary("plan P;device TV;{old_items}", "plan P;device TV;{new_items}", text)
}

test "an article is broken, mended, already failing or unaffected" {
  expect on_tv(" Audio", " Video", "Open Audio.") == "broken, 1 TV P"
  expect on_tv(" Audio", " Video", "Open Video.") == "mended"
  expect on_tv(" Audio", " Video", "Open Help.") == "already_failing"
  expect on_tv(" Audio", " Video; Audio", "Open Audio.") == "unaffected"
  expect on_tv(" Audio", " Video", "We bill monthly.") == "unaffected"
}

test "an article that's left with no directions isn't mended" {
  expect summary("plan P;device TV", "app Streamly;plan P;device TV", "Open Streamly.")
    == "unaffected"
}

test "a reader who's now stuck at an earlier or a later step is a break" {
  text = "1. Open Audio.\n2. Choose Bass."
  expect on_tv(" Audio;  Treble", " Video", text) == "broken, 1 TV P"
  expect on_tv(" Video", " Audio;  Treble", text) == "broken, 2 TV P"
}

test "being stuck at a name doesn't hide a break at that name on the same line" {
  text = "Open Audio. Tap **Mode**. Go to the home screen. Open Video. Tap **Mode**."
  expect on_tv(" Audio;  Bass; Video;  Mode", " Audio;  Mode; Video;  Size", text)
    == "broken, 1 TV P"
}

test "only the readers who are newly stuck are breaks" {
  expect on_tv(" Audio", " Video", "Open Audio.\n# Help\nOpen Help.") == "broken, 1 TV P"
  before = "plan P;plan Q;device TV; Audio | plans: Q;device Web"
  expect summary(before, "plan P;plan Q;device TV;device Web", "Open Audio.") == "broken, 1 TV Q"
}

test "devices and plans are matched by their own names, in any order" {
  before = "plan P;plan Q;device TV;device Web; Audio"
  expect summary(before, "plan q;plan p;device WEB; Audio;device Tv", "Open Audio.")
    == "already_failing"
  expect summary("plan P;device TV", "plan P;device Box | also: TV", "Open Audio.")
    == "broken, 1 Box P"
  expect summary("plan P;device TV", "plan Q | also: P;device TV", "Open Audio.")
    == "broken, 1 TV Q"
}

test "a plan that gains a device has new readers" {
  expect summary("plan P;plan Q;device TV | plans: P", "plan P;plan Q;device TV", "Open Audio.")
    == "broken, 1 TV Q"
}

test "a step is the same though the steps before it are read differently" {
  text = each("# Xbox\nOpen Audio.\n# TV\nOpen Help.", "On Xbox, open Audio. On TV, open Help.")
  expect summary("plan P;device TV", "plan P;device Xbox; Audio;device TV", text)
    == "already_failing"
}

test "a problem is a break unless its line already had it" {
  (both, tv) = ("plan P;device TV;device Web; Audio", "plan P;device TV")
  expect summary(both, tv, "# Xbox\nOpen Audio.\n# Web\nOpen Audio.") == "broken, 3 problem"
  expect summary(both, tv, "---\ndevices: Xbox, Web, TV\n---\nHello.") == "broken, 2 problem"
  expect summary(tv, both, "# Xbox\nOpen Audio.\n# Web\nOpen Audio.") == "already_failing"
}

test "a problem doesn't hide a reader who's newly stuck" {
  expect on_tv(" Audio", " Video", "# Xbox\nOpen Audio.\n# TV\nOpen Audio.") == "broken, 4 TV P"
}

test "being stuck above doesn't hide directions that have lost their first item" {
  gap = each("\n# On your TV\n", "\n\n", "\n1. ", "\nTo hear more, ")
  text = "Open Help.{gap}open Audio. Choose Bass."
  line = 1 + gap.count("\n")
  expect on_tv(" Audio;  Bass", " Sound;  Bass", text) == "broken, {line} TV P"
  expect on_tv(" Help; Audio;  Bass", " Sound;  Bass", text) == "broken, 1 TV P, {line} TV P"
}

test "nor does it hide directions that begin with the app's old name" {
  second = each("Open Streamly.", "1. In **Streamly**, open Audio.", "Go to **Streamly home**.")
  (before, after) = ("app Streamly;plan P;device TV; Audio", "app Flix;plan P;device TV; Audio")
  expect summary(before, after, "Open Help.\n{second}") == "broken, 2 TV P"
}

test "steps that the reader never got to aren't breaks" {
  expect on_tv(" Audio", " Sound", "1. Open Help.\n2. Open Audio.") == "already_failing"
  before = "plan P;plan Q;device TV; Audio | plans: Q"
  expect summary(before, "plan P;plan Q;device TV", "Open Help.\n\nOpen Audio.") == "broken, 3 TV Q"
}

test "--since prints only the broken and the mended articles" with scenarios {
  printed = """
    a.md: BROKEN
      a.md:5: stuck at "Autoplay previews" in: Turn off Autoplay previews.
        TV (all plans): not found in Settings > Viewing
          probably moved to: Settings > Playback > Autoplay previews
    b.md: mended
    By item:
      TV, "Autoplay previews": probably moved to: Settings > Playback > Autoplay previews
        1 article: a.md
    1 broken, 1 mended, 1 already failing, 2 unaffected
    """
  articles = [
    in_settings("your TV", "Viewing") + "4. Pick a show.\n",
    in_settings("your TV", "Playback"),
    billing,
    in_settings("the web", "Playback"),
    "Trailers play while you browse.\n",
  ]
  expect_report(articles, 1, printed, previews_moved, earlier: tv_and_web)
}

test "--since passes a release that breaks nothing, and lists the steps of what it mends"
    with scenarios {
  printed = """
    b.md: mended
      steps for TV (all plans):
        line 1: carry on or start over
        line 3: go to Settings
        line 4: choose Playback
        line 5: find Autoplay previews
    0 broken, 1 mended, 1 already failing, 1 unaffected
    """
  articles = [billing, in_settings("your TV", "Playback"), in_settings("the web", "Playback")]
  expect_report(articles, 0, printed, previews_moved, earlier: tv_and_web, flags: "--steps")
}

test "--since prints a new problem, but no old one and nothing that isn't checked" with scenarios {
  printed = """
    a.md: BROKEN
      a.md:1: the menus have no device or plan called "web"
    1 broken, 0 mended, 0 already failing, 0 unaffected
    """
  article = "{billing}3. Relax.\n## On your Xbox\nOpen Settings."
  expect_report([article], 1, printed, tv_and_web.cut_text("device Web").0, earlier: tv_and_web)
}

test "--since names only the readers and the steps that are newly stuck" with scenarios {
  printed = """
    a.md: BROKEN
      a.md:4: stuck at "Ultra HD" in: Choose Ultra HD.
        TV (Premium): not found in Settings > Playback > Video quality
          nothing like it is in their menus
    b.md: BROKEN
      b.md:10: stuck at "Autoplay previews" in: Turn off Autoplay previews.
        TV (all plans): not found in Settings > Viewing
          probably moved to: Settings > Playback > Autoplay previews
    By item:
      TV, "Ultra HD": nothing like it is in their menus
        1 article: a.md
      TV, "Autoplay previews": probably moved to: Settings > Playback > Autoplay previews
        1 article: b.md
    2 broken, 0 mended, 1 already failing, 0 unaffected
    """
  articles = [
    "## On your TV\n\n1. Go to **Settings > Playback > Video quality**.\n2. Choose **Ultra HD**.\n",
    "{billing}\n{in_settings("your TV", "Viewing")}",
    in_settings("your TV", "Viewing").replace("Settings", "Account"),
  ]
  menu_text = previews_moved.replace("        Ultra HD | plans: Premium\n", "")
  expect_report(articles, 1, printed, menu_text, earlier: tv_and_web)
}

test "--since reads a step that names an item which has been removed" with scenarios {
  printed = """
    a.md: BROKEN
      a.md:5: stuck at "Subtitles" in: Make sure Subtitles is on.
        TV (all plans): not found in Settings > Viewing
          nothing like it is in their menus
    b.md: BROKEN
      b.md:4: stuck at "Subtitles" in: Select Subtitles.
        TV (all plans): not found in Settings > Viewing
          nothing like it is in their menus
    By item:
      TV, "Subtitles": nothing like it is in their menus
        2 articles: a.md, b.md
    2 broken, 0 mended, 0 already failing, 1 unaffected
    """
  articles = [
    in_settings("your TV", "Viewing", "Make sure **Subtitles** is on."),
    "## On your TV\n\n1. Go to **Settings > Viewing**.\n2. Select [Subtitles](/subtitles).\n",
    "## On your TV\n\n1. Open **Settings**.\n2. Make sure **Bluetooth** is on.\n",
  ]
  expect_report(
    articles,
    1,
    printed,
    tv_and_web.replace("      Subtitles\n", ""),
    earlier: tv_and_web,
  )
}

test "--since reports a new device's readers, and steps for a device that has gone" with scenarios {
  printed = """
    a.md: BROKEN
      a.md:1: stuck at "Settings" in: Open Settings.
        Phone (all plans): not found on the first screen
          probably moved to: Profile > Settings
    b.md: BROKEN
      b.md:1: the menus have no device or plan called "web"
    By item:
      Phone, "Settings": probably moved to: Profile > Settings
        1 article: a.md
    2 broken, 0 mended, 1 already failing, 1 unaffected
    """
  articles = [
    "1. Open **Settings**.\n2. Select **Playback**.\n",
    in_settings("the web", "Playback"),
    "## On your Xbox\n\n1. Open **Settings**.\n",
    in_settings("your TV", "Viewing"),
  ]
  phone = "device Phone\n  Profile\n    Settings\n      Playback"
  expect_report(
    articles,
    1,
    printed,
    tv_and_web.cut_text("device Web").0 + phone,
    earlier: tv_and_web,
  )
}

test "an item called Home doesn't hide a break after the home screen" with scenarios {
  articles = [
    "## TV\nFrom the home screen, open Settings > Viewing.\n",
    "## Web\nFrom the home screen, open Settings.\n",
  ]
  printed = """
    a.md: BROKEN
      a.md:2: stuck at "Viewing" in: From the home screen, open Settings > Viewing.
        TV (all plans): not found in Settings
          probably renamed to: Settings > Watching
    By item:
      TV, "Viewing": probably renamed to: Settings > Watching
        1 article: a.md
    1 broken, 0 mended, 0 already failing, 1 unaffected
    """
  menu_text = all_devices.replace("Viewing", "Watching") + "  Home | screen"
  expect_report(articles, 1, printed, menu_text, earlier: all_devices)
}

test "--since stops at either menus file that's missing or has a mistake" with scenarios {
  with_tool(() => {
    write_file("bad.txt", tv_and_web.replace("plans: Premium", "plans: Gold"))
    (file, message) = each(
      ("bad.txt", "bad.txt:11: no plan is called Gold"),
      ("missing.txt", "missing.txt: no such file or folder"),
    )
    expect run_command("--since {each("{file} menus.txt", "menus.txt {file}")} help")
      == CommandResult { exit_code: 2, stderr: "nowhere: {message}\n" }
  })
}

test "--since passes over both menus files in a folder, and counts what can't be read"
    with scenarios {
  with_tool(() => {
    write_file("old.txt", tv_and_web)
    expect run_command("--since old.txt menus.txt . missing.md") == CommandResult {
      exit_code: 2,
      stdout: "0 broken, 0 mended, 0 already failing, 1 unaffected, 1 couldn't be read\n",
      stderr: "nowhere: missing.md: no such file or folder\n",
    }
  })
}

test "the items of another release are known, as former names are" {
  menus = menu_file.parse("plan A\ndevice TV\n  Settings")
  others = menu_file.parse("plan B\ndevice Zappo\n  Sound | also: Audio | was: Bass and treble")
  with_former =
    menu_file.parse("plan A\ndevice TV\n  Settings | was: Sound, Audio, Bass and treble")
  wording = each("Make sure $ is on.", "Select [$](/a).", "On your Zappo, turn off $.")
  text = wording.replace("$", each("sound", "audio", "bass and treble"))
  extracted = Extractor.also_knowing(menus, others).extract(text)
  expect extracted == Extractor(with_former).extract(text)
  expect extracted != Extractor(menus).extract(text)
}

// Lists the line and the offset of each step that names Settings.
fn places(menus: Menus, text: Str) -> List<(Int, Int?)> {
  Extractor(menus)
    .extract(text).steps
    .filter(step => step.action is :seek(target) and target.key == "settings")
    .map(step => (step.line, step.offset))
}

test "steps that share a line and a name have different offsets" {
  text = each(
    "Open Settings. Open Settings.",
    "Open Settings > Settings.",
    "Set Settings to Settings.",
    "Start by opening Settings and opening Settings.",
    "| TV | Web |\n|-|-|\n| Open Settings. | Open Settings. |",
    "<h2>Step 1: Open Settings</h2><h2>Step 2: Open Settings</h2>",
  )
  expect places(fixtures.streamly(), text) is [first, second]
    and first.0 == second.0
    and first.1 != second.1
}

test "a step keeps its place when another device changes how its line is read" {
  text = each(
    "On your Xbox, open Search. On your TV, open Settings.",
    "Open Settings on your TV, or open Search on your Zappo.",
    "| Task | Everyone | Zappo |\n|-|-|-|\n| See [more help](a) | Open Settings. | Wait. |",
    "| Task | Everyone | Zappo |\n|-|-|-|\n| | Open Settings. | Wait. |",
  )
  few = menu_file.parse("plan A\ndevice TV")
  many = menu_file.parse("plan A\ndevice TV\ndevice Xbox\ndevice Zappo")
  expect places(few, text).size == 1 and places(few, text) == places(many, text)
}

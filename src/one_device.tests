// --device, from the verdict to the printed report.
import server/scenarios
import ./article { Extractor }
import ./command { all_devices, expect_report }
import ./fixtures
import ./jumbles { scraps }
import ./menu_file
import ./readings { ultra_hd, verdict }

// Returns the outcomes for the TV, the phone and the web, with none where the article is left out.
fn outcomes_by_device(text: Str) -> List<Outcome?> {
  menus = fixtures.streamly()
  extracted = Extractor(menus).extract(text)
  List.filled_by(menus.devices.size, at => judge_for_device(menus, extracted, at)?.outcome)
}

test "a device's verdict is on its own readers, on all of its plans" {
  expect outcomes_by_device("Open Settings.")
    == [:fails_elsewhere, :fails_somewhere, :fails_elsewhere]
  expect outcomes_by_device("# TV\n{ultra_hd}") == [:fails_somewhere, none, none]
  expect outcomes_by_device("# Premium on TV\n{ultra_hd}") == [:passes, none, none]
}

test "a device has no directions if none of its steps names an item" {
  for_phone = each("", "Go back.", "Pick a show.")
  expect outcomes_by_device("# TV\nOpen Settings.\n# Phone\n{for_phone}") == [:passes, none, none]
}

test "steps for a plan that doesn't include a device aren't for that device" {
  menus = menu_file.parse("plan Basic\nplan Premium\ndevice TV | plans: Premium\ndevice Web")
  extracted = Extractor(menus).extract("# Basic\nOpen **Help**.")
  expect judge_for_device(menus, extracted, 0) is none
  expect judge_for_device(menus, extracted, 1)?.outcome == :fails_somewhere
}

test "an article with no directions at all has the same verdict for every device" {
  text = each("", "---\ndevices: TV\n---\nWe bill monthly.", "# On your Xbox\nOpen Settings.")
  menus = fixtures.streamly()
  expect judge_for_device(menus, Extractor(menus).extract(text), each(0..3)) == verdict(text)
}

test "an article whose readers are unclear fails for every device" {
  text = each(
    "# TV\nOpen Settings.\n# On your Pixel\nOpen Profile.",
    "---\ndevices: TV, Phoen\n---\nOpen Settings.",
    "# TV\nOpen Settings.\n# Phone\n<li>Profile</li>",
  )
  expect outcomes_by_device(text) == [:fails_somewhere, :fails_somewhere, :fails_somewhere]
}

test "readers who are claimed and given no steps fail the article on their own device" {
  expect outcomes_by_device("---\ndevices: TV, Phone\n---\n# TV\nOpen Settings.")
    == [:fails_elsewhere, :fails_somewhere, none]

  premium_on_tv = "# Premium on TV\nOpen Settings.\n"
  expect outcomes_by_device("---\nplans: all\n---\n{premium_on_tv}")
    == [:fails_somewhere, none, none]
  expect outcomes_by_device(
    "---\ndevices: TV, Web\nplans: all\n---\n{premium_on_tv}# Web\nOpen Settings."
  ) == [:fails_somewhere, none, :fails_elsewhere]
}

// Each device's writer reads only their own report, so no fault may fall between them.
fn expect_shared_out(menus: Menus, text: Str) {
  extracted = Extractor(menus).extract(text)
  full = judge(menus, extracted)
  var shares = List<Verdict>()
  for at in 0..menus.devices.size {
    if judge_for_device(menus, extracted, at) is some(share) { shares.push(share) }
  }

  expect shares.flat_map(share => copy share.findings) == full.findings
  expect Set.of(shares.flat_map(share => copy share.problems)) == Set.of(full.problems)
  expect shares.any(share => share.outcome == full.outcome)
  expect shares.all(
    share => share.outcome == full.outcome
      or (share.outcome, full.outcome) is (:fails_elsewhere, :fails_somewhere)
  )
}

test "the devices' reports add up to the full one in any jumble" (picks: List<u8>) {
  parts = scraps.split('~').list()
  expect_shared_out(fixtures.streamly(), picks.map(pick => parts[Int(pick) % parts.size]).join(""))
}

test "the devices' reports add up to the full one, whoever the front matter claims" {
  menus = menu_file.parse(
    "plan Basic\nplan Premium\ndevice TV | plans: Premium\n  Help\ndevice Web\n  Help\ndevice Phone"
  )
  devices = each("", "devices: TV", "devices: TV, Web", "devices: all", "devices: Xbox")
  plans = each("", "plans: Basic", "plans: all")
  headings = ["TV", "Web", "Premium", "Basic on Web", "Phone", "Xbox"]
  for first in headings {
    for second in headings {
      steps = "# {first}\nOpen **Help**.\n# {second}\nOpen **Help**."
      expect_shared_out(menus, "---\ntitle: Help\n{devices}\n{plans}\n---\n{steps}")
    }
  }
}

const stop_previews =
  "1. Open **Settings**.\n2. Choose **Playback**.\n3. Turn off **Autoplay previews**.\n"

test "--device names only that device's readers, and leaves out the other findings" with scenarios {
  printed = """
    a.md: FAILS
      a.md:3: stuck at "Autoplay previews" in: Turn off Autoplay previews.
        TV (all plans): not found in Settings > Playback
          probably moved to: Settings > Viewing > Autoplay previews
    b.md: passes
    1 passed, 1 failed
    """
  expect_report(
    [stop_previews, "Open **Search**.\n"],
    1,
    printed,
    all_devices,
    flags: "--device {each("TV", "roku", "' Smart-tv'")}",
  )
}

test "--device takes another name of the device, in any case" with scenarios {
  printed = """
    a.md: FAILS
      a.md:1: stuck at "Settings" in: Open Settings.
        Phone (all plans): not found on the first screen
          probably moved to: Profile > Settings
    0 passed, 1 failed
    """
  expect_report([stop_previews], 1, printed, all_devices, flags: "--device MOBILE")
}

test "--device keeps advice that names other devices, and what isn't checked" with scenarios {
  printed = """
    a.md: FAILS
      a.md:1: stuck at "Downloads" in: Open Downloads.
        Web (all plans): not found on the first screen
          only in the menus of: Phone
      a.md:3: not checked: Pick a show.
    0 passed, 1 failed
    """
  expect_report(
    ["1. Open **Downloads**.\n2. Turn on **Smart downloads**.\n3. Pick a show.\n"],
    1,
    printed,
    all_devices,
    flags: "--device Web",
  )
}

test "--device doesn't call an article that fails for others passed" with scenarios {
  articles = [
    "Open Settings > Playback.\n",
    "Open Search.\n",
    "---\ndevices: TV, Web\n---\n## TV\nOpen Settings.\n",
    "## Phone\nOpen Settings.\n",
    "Thanks for watching.\n",
  ]
  printed = """
    ./a.md: fails elsewhere
    ./b.md: passes
    ./c.md: fails elsewhere
    ./e.md: no directions
    1 passed, 0 failed, 2 failed elsewhere, 1 had no directions, 1 for other devices
    """
  expect_report(articles, 0, printed, all_devices, flags: "--device TV", named: ".")
}

test "--device only counts the articles for other devices, even if they fail" with scenarios {
  articles = [
    "## On your TV\n\n{stop_previews}",
    "## On the web\n\n{stop_previews}",
    "## On your phone\n\nOpen **Profile > Settings**.\n",
    "Prices are shown with tax.\n",
  ]
  printed = """
    ./c.md: passes
    ./d.md: no directions
    1 passed, 0 failed, 1 had no directions, 2 for other devices
    """
  expect_report(articles, 0, printed, all_devices, flags: "--device Phone", named: ".")
}

test "--device counts what can't be read last" with scenarios {
  articles = [
    "## On your TV\n\nOpen **Settings > Viewing**.\n\n## Other devices\n\nOpen **Downloads**.\n",
    "## On the web\n\n{stop_previews}",
  ]
  printed = """
    a.md: FAILS
      a.md:7: stuck at "Downloads" in: Open Downloads.
        Phone (Basic): not found on the first screen
          only offered on: Premium
    0 passed, 1 failed, 1 for other devices, 1 couldn't be read
    """
  expect_report(
    articles,
    2,
    printed,
    all_devices,
    flags: "--device Phone",
    named: "a.md b.md gone.md",
    stderr: "nowhere: gone.md: no such file or folder\n",
  )
}

test "--device lists all the steps of a printed article, and none of another" with scenarios {
  printed = """
    a.md: fails elsewhere
      a.md:3: not checked: Pick a show.
      steps for TV (all plans):
        line 1: carry on or start over
        line 2: go to Downloads
      steps for Web (all plans):
        line 4: carry on or start over
        line 5: go to Search
    0 passed, 0 failed, 1 failed elsewhere, 1 for other devices
    """
  articles = [
    "# TV\nOpen Downloads.\nPick a show.\n# Web\nOpen Search.",
    "# TV\nOpen Search.\nPick a show.",
  ]
  flags = "--steps --device Web {each("", "--steps")}"
  expect_report(articles, 0, printed, all_devices, flags: flags)
}

test "--device prints unclear readers, and its own readers who have no steps" with scenarios {
  articles = [
    "# TV\nOpen Search.\n# On your Pixel\nOpen Profile.",
    "---\ndevices: all\n---\n# TV\nOpen Search.",
  ]
  printed = """
    a.md: FAILS
      a.md:3: the menus have no device or plan called "Pixel"
    b.md: FAILS
      b.md:2: the article claims to cover Phone, but has no steps for those readers
    0 passed, 2 failed
    """
  expect_report(articles, 1, printed, all_devices, flags: "--device Phone")
}

test "--device refuses a name that's no device's" with scenarios {
  name = each("Premium", "Phones", "Search", "TV, Web", "all", "")
  expect_report(
    ["Open **Search**.\n"],
    2,
    "",
    all_devices,
    flags: "--device '{name}'",
    stderr: "nowhere: the menus have no device called \"{name}\"\n",
  )
}

test "--device is refused twice, or with --since" with scenarios {
  (flags, message) = each(
    ("--device TV --device Web", "--device was given twice"),
    ("--device TV --device=TV", "--device was given twice"),
    ("--device TV --since menus.txt", "--device can't be given with --since"),
    ("--since menus.txt --device TV", "--device can't be given with --since"),
  )
  expect_report(
    ["Open **Search**.\n"],
    2,
    "",
    all_devices,
    flags: flags,
    stderr: "nowhere: {message} (see --help)\n",
  )
}

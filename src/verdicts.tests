import ./article { Extractor }
import ./menu_file
import ./readings { ultra_hd, verdict }

test "an article passes only if it works for all that it covers" {
  expect verdict("---\ndevices: TV, Web\nplans: Premium\n---\n{ultra_hd}").outcome is :passes
  found = verdict("---\ndevices: TV\n---\n{ultra_hd}")
  expect found.outcome is :fails_somewhere
  expect found.findings.map(finding => copy finding.plan) == ["Basic", "Standard"]
}

test "an article with no steps doesn't pass or fail" {
  expect verdict(each("", "---\ndevices: TV\n---\nWe bill monthly.")).outcome is :has_no_directions
}

test "readers who are claimed have to be given steps" {
  (fields, heading, readers) = each(
    ("devices: TV, Web", "TV", "Web"),
    ("plans: Basic, Premium", "Premium on TV", "Basic"),
    ("devices: TV\nplans: all", "Premium", "TV (Basic, Standard)"),
  )
  found = verdict("---\n{fields}\n---\n# {heading}\n{ultra_hd}")
  expect found.outcome is :fails_somewhere
  expect found.problems is [only] and only.text.contains("cover {readers}, but")
}

const pinned_menus = """
  plan A
  device Web
    Search | screen | pinned
    Language | pinned
      English
    Settings
      Start screen
        Library
      Playback
  """

fn passes_with_pins(text: Str) -> Bool {
  menus = menu_file.parse(pinned_menus)
  judge(menus, Extractor(menus).extract(text)).outcome is :passes
}

test "a pinned item is no value, and setting one doesn't move the reader" {
  expect not passes_with_pins("Open Settings. Set Start screen to Search.")
  expect passes_with_pins("Open Settings. Set Language to English. Choose Playback.")
}

test "a value is one that its item lists, and the reader stays where they found the item" {
  all = ["Search", "Language", "English", "Settings", "Start screen", "Library", "Playback"]
  listed = [
    "Language English",
    "Settings Start screen",
    "Settings Playback",
    "Start screen Library",
  ]
  (start, item) = (each("", "Open Settings."), all[each(0..all.size)])
  for next in all {
    gets_there = passes_with_pins("{start} Find **{item}**. Choose **{next}**.")
    for value in all {
      choices: List<List<Text>> = [[value], ["Playback", value]]
      for values in choices {
        text = "{start} Set **{item}** to **{values.join("** or **")}**. Choose **{next}**."
        is_right = gets_there and values.all(each => listed.has("{item} {each}"))
        expect (text, passes_with_pins(text)) == (text, is_right)
      }
    }
  }
}

test "code doesn't hide the headings or the steps after it" {
  code = each("```a``` is the code.", "1. ```\n   a\n   ```", "Type `<!--` there.")
  expect verdict("# TV\nOpen Search.\n\n{code}\n\n# Phone\nOpen Settings.").outcome
    is :fails_somewhere
}

test "a picture or a line break leaves the steps around it as they are" {
  expect verdict("# TV\nOpen Settings ![gear][g] and choose Account (at the top).").outcome
    is :fails_somewhere
  expect verdict("| TV | Open Settings<br>Choose Playback |").outcome is :passes
}

test "only the front matter's own fields and a comment choose the readers" {
  text = each(
    "---\nseo:\n  device: TV\n---\nOpen Settings.",
    "\n---\ndevices: TV, Web\n---\n# TV\nOpen Search.",
    "---\n## TV\n- Open Account.\n---\nOpen Search.",
    "# TV\n<!-- For: all -->\nOpen Settings.",
  )
  expect verdict(text).outcome is :fails_somewhere
}

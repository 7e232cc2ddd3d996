import server/scenarios
import ./command { expect_report, in_settings, tv_and_web }
import ./menu_file

// The devices are written on one line, with a semicolon for each line break.
fn parse(devices: Str) -> Menus {
  menu_file.parse("plan P;plan Q;{devices}".replace(";", "\n"))
}

// Lists the former names that are guessed.
fn guesses(old_devices: Str, new_devices: Str) -> List<Text> {
  later = parse(new_devices)
  var found = List<Text>()
  for at, device in guess(parse(old_devices), later).devices {
    for id, item in device.items {
      for key in item.former_keys[later.devices[at].items[id].former_keys.size..] {
        found.push("{item.name.text} was {key}")
      }
    }
  }

  found
}

fn on_tv(old_items: Str, new_items: Str) -> List<Text> {
  guesses("device TV;{old_items}", "device TV;{new_items}")
}

test "the one new name on a screen takes the place of the one that's lost" {
  expect on_tv(" A; B", " C; A") == ["C was b"]
  expect on_tv(" A;  B; C;  D", " a;  E; c;  F") == ["E was b", "F was d"]
  expect on_tv(" A | also: B", " C | also: D") == ["C was a"]
}

test "nothing is guessed unless just one name is lost and just one is new" {
  expect on_tv(" A; B", " C").is_empty()
  expect on_tv(" A", " B; C").is_empty()
  expect on_tv(" A; B", " A").is_empty()
  expect on_tv(" A", " A; B").is_empty()
}

test "a name that the device has anywhere, in any form, is neither lost nor new" {
  place = each("  A", "  D | also: A", "  D | was: A")
  expect on_tv(" A; Z", " B; Z;{place}").is_empty()
  expect on_tv(" B; Z;{place}", " A; Z").is_empty()
  expect on_tv(" A; B; Z", " C; Z;{place}") == ["C was b"]
  expect on_tv(" B; Z;{place}", " A; C; Z") == ["C was b"]
}

test "an item that has a former name is no candidate" {
  expect on_tv(" A", " B | was: X").is_empty()
  expect on_tv(" A", " B | was: X; C") == ["C was a"]
}

test "a screen has to keep its whole path" {
  expect on_tv(" A;  B", " C;  D") == ["C was a"]
  expect on_tv(" A;  B;   C; Z", " A; Z;  B;   D").is_empty()
}

test "screens that share a path on different plans count as one" {
  expect on_tv(" A | plans: P;  B; A | plans: Q;  C", " A;  D").is_empty()
  expect on_tv(" A | plans: P;  B; A | plans: Q;  C", " A;  B;  D") == ["D was c"]
}

test "each device is compared with the one of its own name" {
  expect guesses("device TV; A;device Web; B", "device web; A;device tv; B")
    == ["A was b", "B was a"]
  expect guesses("device TV; A", "device Box | also: TV; B").is_empty()
}

test "--since guesses that an item was renamed, for the plans that have it" with scenarios {
  printed = """
    a.md: BROKEN
      a.md:4: stuck at "Viewing" in: Select Viewing.
        TV (all plans): not found in Settings
          probably renamed to: Settings > Preferences
    b.md: BROKEN
      b.md:4: stuck at "Auto" in: Choose Auto.
        TV (Basic): not found in Settings > Playback > Video quality
          only offered on: Premium
        TV (Premium): not found in Settings > Playback > Video quality
          probably renamed to: Settings > Playback > Video quality > Best
    c.md: BROKEN
      c.md:5: stuck at "Autoplay previews" in: Turn off Autoplay previews.
        Web (all plans): not found in Settings > Playback
          only in the menus of: TV
    By item:
      TV, "Viewing": probably renamed to: Settings > Preferences
        1 article: a.md
      TV, "Auto": only offered on: Premium
        1 article: b.md
      TV, "Auto": probably renamed to: Settings > Playback > Video quality > Best
        1 article: b.md
      Web, "Autoplay previews": only in the menus of: TV
        1 article: c.md
    3 broken, 0 mended, 0 already failing, 0 unaffected
    """
  articles = [
    in_settings("your TV", "Viewing"),
    "## On your TV\n\n1. Go to **Settings > Playback > Video quality**.\n2. Choose **Auto**.\n",
    in_settings("the web", "Playback"),
  ]
  menu_text = tv_and_web
    .replace("Auto\n", "Best | plans: Premium\n")
    .replace("Viewing", "Preferences")
    .replace("Autoplay previews\n      Language", "Trailers\n      Data saver\n      Language")
  expect_report(articles, 1, printed, menu_text, earlier: tv_and_web)
}

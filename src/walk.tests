import server/scenarios
import ./article { Extractor }
import ./command { all_devices, expect_report }
import ./fixtures { choose, for_everyone, streamly }
import ./menu_file
import ./verdicts { judge }

const tv = 0
const phone = 1

// Returns the indexes of the steps at which a reader gets stuck.
fn stuck_at(device: Size, actions: [Action], plan: Str = "Premium") -> List<Size> {
  menus = streamly()
  reader = Reader { device: menus.devices[device], plan }
  reader.follow(for_everyone(menus, actions)).map(snag => snag.step)
}

test "each step starts on the screen that the last one opened" {
  expect stuck_at(tv, [choose("Settings"), choose("Playback"), choose("Video quality")]) == []
  expect stuck_at(tv, [choose("Settings"), choose("Video quality")]) == [1]
  expect stuck_at(tv, [choose("Settings"), choose("Playback"), choose("Viewing")]) == [2]
}

test "an item on another plan can't be chosen" {
  expect stuck_at(phone, [choose("Downloads")], "Standard") == []
  expect stuck_at(phone, [choose("Downloads")], "Basic") == [0]
}

test "a switch leaves the reader where they are, and has nothing inside it" {
  start: List<Action> = [choose("Settings"), choose("Viewing"), choose("Autoplay previews")]
  expect stuck_at(tv, start + [choose("Autoplay next episode")]) == []
  expect stuck_at(tv, start + [:seek(Target("Autoplay next episode", :inside_last))]) == [3]
}

test "going back, by one screen or by name" {
  start: List<Action> = [choose("Settings"), choose("Playback")]
  expect stuck_at(tv, start + [:back, choose("Viewing")]) == []
  expect stuck_at(tv, start + [:back, :back, :back, choose("Search")]) == []
  expect stuck_at(tv, start + [:seek(Target("Settings", :in_view_or_behind)), choose("Viewing")])
    == []
  expect stuck_at(tv, start + [choose("Settings")]) == [2]
}

test "only pinned items stay in view" {
  expect stuck_at(phone, [choose("Profile"), choose("Settings"), choose("Search")]) == []
  expect stuck_at(tv, [choose("Settings"), choose("Search")]) == [1]
}

test "after a pause, one step may carry on or start over" {
  expect stuck_at(tv, [choose("Settings"), :pause, choose(each("Playback", "Search"))]) == []
  expect stuck_at(tv, [choose("Settings"), :pause, choose("Playback"), choose("Search")]) == [3]
  expect stuck_at(tv, [choose("Settings"), :start_over, choose("Playback")]) == [2]
}

test "a reader who's stuck takes no more steps until new directions begin" {
  expect stuck_at(tv, [choose("A"), choose("B"), :start_over, choose("C")]) == [0, 3]
  expect stuck_at(tv, [:pause, choose("A"), choose("Settings"), choose("B")]) == [1]
  expect stuck_at(tv, [choose("A"), :pause, choose("B"), choose("Settings"), choose("C")]) == [0]
  expect stuck_at(tv, [choose("A"), :pause, choose("Settings"), choose("C")]) == [0, 3]
}

test "a step for another device neither fails nor moves the reader" {
  menus = streamly()
  var all = for_everyone(menus, [choose("Profile"), choose("Search"), choose("Settings")])
  all[0].audience.devices = ["Phone"]
  all[1].audience.devices = ["Phone"]
  expect Reader { device: menus.devices[tv], plan: "Basic" }.follow(all).is_empty()
}

const pinned_menus = """
  plan A
  device Web
    Search | screen | pinned
    Language | pinned
      English
    Settings
      Start screen
        Library
      Playback
  """

fn passes_with_pins(text: Str) -> Bool {
  menus = menu_file.parse(pinned_menus)
  judge(menus, Extractor(menus).extract(text)).outcome is :passes
}

test "a pinned item is no value, and setting one doesn't move the reader" {
  expect not passes_with_pins("Open Settings. Set Start screen to Search.")
  expect passes_with_pins("Open Settings. Set Language to English. Choose Playback.")
}

test "a value is one that its item lists, and the reader stays where they found the item" {
  all = ["Search", "Language", "English", "Settings", "Start screen", "Library", "Playback"]
  listed = [
    "Language English",
    "Settings Start screen",
    "Settings Playback",
    "Start screen Library",
  ]
  (start, item) = (each("", "Open Settings."), all[each(0..all.size)])
  for next in all {
    gets_there = passes_with_pins("{start} Find **{item}**. Choose **{next}**.")
    for value in all {
      choices: List<List<Text>> = [[value], ["Playback", value]]
      for values in choices {
        text = "{start} Set **{item}** to **{values.join("** or **")}**. Choose **{next}**."
        is_right = gets_there and values.all(each => listed.has("{item} {each}"))
        expect (text, passes_with_pins(text)) == (text, is_right)
      }
    }
  }
}

test "a pinned item stays in view, and going back goes as far as it says" with scenarios {
  articles = [
    "## Phone\nOpen Profile > Settings > Playback. Tap Search.\n",
    "## TV\nOpen Settings > Playback. Choose Search.\n",
    "## TV\nOpen Settings > Playback > Video quality. Press Back twice. Choose Viewing.\n",
    "## TV\nOpen Settings > Playback > Video quality. Go back. Choose Viewing.\n",
  ]
  printed = """
    a.md: passes
    b.md: FAILS
      b.md:2: stuck at "Search" in: Choose Search.
        TV (all plans): not found in Settings > Playback
          probably moved to: Search
    c.md: passes
    d.md: FAILS
      d.md:2: stuck at "Viewing" in: Choose Viewing.
        TV (all plans): not found in Settings > Playback
          probably moved to: Settings > Viewing
    2 passed, 2 failed
    """
  expect_report(articles, 1, printed, all_devices)
}

import server/scenarios
import ./command { expect_report }
import ./menu_file

const outline = """
  plan Basic
  plan Premium
  device TV
    Audio
      Language
        Original
      High
    Video
      Quality | was: Picture
      High | plans: Premium
      Captions
        Language
          Off
    Autoplay previews
    Extras | plans: Premium
      Games
    Names
  device Phone
    Downloads
  """

// Explains a missing item to a Basic reader of the TV, on one of the screens below the first.
fn hint(key: Str, on: Str = "audio", next_key: Str? = none) -> Hint {
  menus = menu_file.parse(outline)
  reader = Reader { device: menus.devices[0], plan: "Basic" }
  explain(menus, reader, Missing { key, screen: reader.device.find(none, on, "Basic"), next_key })
}

test "an item with the same name has moved" {
  expect hint("captions") == :moved(["Video", "Captions"])
}

test "of two with the same name, the next step decides, or else the nearer" {
  expect hint("language", on: "video") == :moved(["Video", "Captions", "Language"])
  expect hint("language", on: "video", next_key: "original") == :moved(["Audio", "Language"])
}

test "an item with a former or a similar name was renamed" {
  expect hint("picture") == :renamed(["Video", "Quality"])
  expect hint("autoplay") == :renamed(["Autoplay previews"])
}

test "an item that the plan lacks is never suggested, nor mistaken for another" {
  expect hint("games") == :other_plans(["Premium"])
  expect hint("high", on: "video") == :other_plans(["Premium"])
  expect hint("extra") == :gone
}

test "another device's item is named, but no path to it" {
  expect hint("downloads") == :other_devices(["Phone"])
  expect hint("billing") == :gone
}

test "an item that only another device has gets no path" with scenarios {
  printed = """
    a.md: FAILS
      a.md:1: stuck at "Account" in: Open Account.
        TV (all plans): not found on the first screen
          only in the menus of: Web
    0 passed, 1 failed
    """
  expect_report(["Open Account."], 1, printed)
}

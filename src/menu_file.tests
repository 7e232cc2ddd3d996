import server/scenarios
import ./command { expect_report }
import ./fixtures

const top = "plan Basic\nplan Premium | also: 4K\ndevice TV\n"

fn mistake(text: Str) -> Text {
  _ = parse(text) catch e { return "{e.line else 0}: {e.message}" }
  "accepted"
}

test "indents make a tree, and items inherit their plans" {
  items = parse("{top}  A | plans: 4k\n    B\n\n    # note\n      C\n  D\n").devices[0].items
  expect items.map(item => item.screen) == [none, 0, 1, none]
  expect items[2].plans == ["Premium"] and items[3].plans == ["Basic", "Premium"]
}

test "an item's notes are read" {
  item =
    parse("{top}\tSettings | also: Gear, Cog | was: Set-up | screen | pinned").devices[0].items[0]
  expect item.name.keys == ["settings", "gear", "cog"] and item.former_keys == ["set up"]
  expect item.opens_screen and item.is_pinned
}

test "a plan may leave out a device" {
  parsed = parse("\u{feff}plan Mobile\r\nplan Full\r\ndevice TV | plans: Full\r\n  A\r\n")
  expect parsed.devices[0].plans == ["Full"] and parsed.devices[0].items[0].plans == ["Full"]
}

test "a name is repeated on a screen only for different plans" {
  expect mistake("{top}  A | plans: Basic\n  A | plans: Premium") == "accepted"
  expect mistake("{top}  A\n  B | also: a") == "5: this screen already has an item with that name"
}

test "mistakes are refused, with their line" {
  expect mistake("") == "0: no device is declared"
  expect mistake("  A") == "1: this item is under no device"
  expect mistake("device TV") == "1: declare a plan before the first device"
  expect mistake("plan") == "1: a name is missing"
  expect mistake("plan A\nplan a") == "2: the plan A already has that name"
  expect mistake("plan A | pinned") == "1: was:, screen and pinned are only for items"
  expect mistake("plan A | plans: A") == "1: plans: is only for devices and items"
  expect mistake("app A\napp B") == "2: the app is already named"
  expect mistake("{top}Settings") == "4: expected app, plan, device or an indented item"
  expect mistake("{top}plan Gold") == "4: plans come before devices"
  expect mistake("{top}device tv") == "4: the device TV already has that name"
  expect mistake("{top}  A | plans: Gold") == "4: no plan is called Gold"
  expect mistake("{top}  A | plans:") == "4: a name is missing"
  expect mistake("{top}  A | pined") == "4: after |, expected also:, was:, plans:, screen or pinned"
  expect mistake("{top}  A\n      B\n    C") == "6: the indent doesn't line up with any item above"
  expect mistake("{top}  A\n\tB") == "5: the indent doesn't line up with any item above"
  expect mistake("{top}  A | plans: Premium\n    B | plans: Basic")
    == "5: Basic can't get to the screen that this item is on"
}

test "a damaged file is read or refused, without a panic" (position: u16, byte: u8) {
  var bytes = copy fixtures.example_menus
  bytes[Int(position) % bytes.size] = byte
  _ = mistake(bytes.utf8_lossy())
}

test "an item that no plan can get to stops the run" with scenarios {
  menu_text =
    "plan Basic\nplan Premium\ndevice TV\n  Extras | plans: Premium\n    Trailers | plans: Basic"
  stderr = "nowhere: menus.txt:5: Basic can't get to the screen that this item is on\n"
  expect_report(["Open Extras.\n"], 2, "", menu_text, stderr: stderr)
}

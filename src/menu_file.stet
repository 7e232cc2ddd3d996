// Reads the outline that describes the menus. README.md gives its format.
import unicode
import ./menus { Device, Item, ItemId, Menus, Name, Screen }
import ./names

// `line` is none if the mistake is in the file as a whole.
pub data Mistake { line: Int?, message: Text }

data BadLine { message: Text }

// One line, such as `Ultra HD | plans: Premium | was: 4K`.
data Entry {
  text: Text,
  also: List<Text> = [],
  was: List<Text> = [],
  plans: List<Text> = [],
  is_screen: Bool = false,
  is_pinned: Bool = false,
}

// An item that the next line may be nested under.
data Parent { indent: Text, id: ItemId }

pub fn parse(text: Str) -> Menus {
  var parsed = Menus {}, parents = List<Parent>()
  for index, line in text.trim_prefix("\u{feff}").lines() {
    (indent, content) = unicode.split_prefix_where(line, char => char is ' ' | '\t' | '\u{a0}')
    if content.is_blank() or content.starts_with("#") { continue }
    {
      if indent.is_empty() {
        parents.clear()
        declare(edit parsed, content)
      } else {
        add_item(edit parsed, edit parents, indent, parse_entry(content))
      }
    } catch bad {
      fail Mistake { line: index + 1, message: bad.message }
    }
  }

  if parsed.devices.is_empty() {
    fail Mistake { line: none, message: "no device is declared" }
  }

  parsed
}

fn parse_entry(line: Str) -> Entry {
  parts = line.split('|').list()
  var entry = Entry { text: parse_name(parts[0]) }
  for note in parts[1..] {
    match note.trim().cut(':') {
      ("also", some(list)) => entry.also += parse_names(list)
      ("was", some(list)) => entry.was += parse_names(list)
      ("plans", some(list)) => entry.plans += parse_names(list)
      ("screen", none) => entry.is_screen = true
      ("pinned", none) => entry.is_pinned = true
      else => fail BadLine { message: "after |, expected also:, was:, plans:, screen or pinned" }
    }
  }

  entry
}

fn parse_name(text: Str) -> Text {
  if names.key(text).is_empty() { fail BadLine { message: "a name is missing" } }
  unicode.trim(text)
}

fn parse_names(list: Str) -> List<Text> { list.split(',').map(name => parse_name(name)) }

fn declare(edit parsed: Menus, line: Str) {
  (keyword, rest) = line.cut(' ')
  if keyword is not "app" | "plan" | "device" {
    fail BadLine { message: "expected app, plan, device or an indented item" }
  }

  entry = parse_entry(rest else "")
  if entry.is_screen or entry.is_pinned or not entry.was.is_empty() {
    fail BadLine { message: "was:, screen and pinned are only for items" }
  }

  name = Name(entry.text, entry.also)
  if keyword == "device" { return add_device(edit parsed, name, entry.plans) }
  if not entry.plans.is_empty() {
    fail BadLine { message: "plans: is only for devices and items" }
  }

  if keyword == "plan" { return add_plan(edit parsed, name) }
  if parsed.app is not none { fail BadLine { message: "the app is already named" } }
  parsed.app = name
}

fn add_plan(edit parsed: Menus, take name: Name) {
  if not parsed.devices.is_empty() { fail BadLine { message: "plans come before devices" } }
  if parsed.plans.first_where(plan => plan.overlaps(name)) is some(plan) {
    fail BadLine { message: "the plan {plan.text} already has that name" }
  }

  parsed.plans.push(name)
}

fn add_device(edit parsed: Menus, take name: Name, listed: [Text]) {
  if parsed.plans.is_empty() {
    fail BadLine { message: "declare a plan before the first device" }
  }

  if parsed.devices.first_where(device => device.name.overlaps(name)) is some(device) {
    fail BadLine { message: "the device {device.name.text} already has that name" }
  }

  plans = choose_plans(parsed.plans, listed, inherited: parsed.plans.map(plan => plan.text))
  parsed.devices.push(Device(name, plans))
}

// A line has the plans that it inherits, unless it lists some of them.
fn choose_plans(declared: [Name], listed: [Text], inherited: [Text]) -> List<Text> {
  if listed.is_empty() { return inherited }
  var chosen = List<Text>()
  for name in listed {
    plan = declared.first_where(plan => plan.keys.has(names.key(name)))
      else fail BadLine { message: "no plan is called {name}" }
    if not inherited.has(plan.text) {
      fail BadLine { message: "{plan.text} can't get to the screen that this item is on" }
    }

    chosen.push(plan.text)
  }

  inherited.filter(plan => chosen.has(plan))
}

// Returns the screen of an item with this indent, and leaves only that item's own parents.
fn screen_at(edit parents: List<Parent>, indent: Str) -> Screen {
  if parents.find_where(parent => parent.indent == indent) is some(sibling) {
    parents.truncate(sibling)
  } else if parents.last() is some(above) and not indent.starts_with(above.indent) {
    fail BadLine { message: "the indent doesn't line up with any item above" }
  }

  parents.last()?.id
}

fn add_item(edit parsed: Menus, edit parents: List<Parent>, indent: Str, entry: Entry) {
  edit device = parsed.devices.last() else fail BadLine { message: "this item is under no device" }
  screen = screen_at(edit parents, indent)
  inherited = if screen is some(parent) { device.items[parent].plans } else { device.plans }
  item = Item {
    name: Name(entry.text, entry.also),
    former_keys: entry.was.map(name => names.key(name)),
    screen,
    plans: choose_plans(parsed.plans, entry.plans, inherited),
    opens_screen: entry.is_screen,
    is_pinned: entry.is_pinned,
  }

  // Two items on a screen may share a name only if no reader sees both.
  for plan in item.plans {
    if item.name.keys.any(key => device.find(screen, key, plan) is not none) {
      fail BadLine { message: "this screen already has an item with that name" }
    }
  }

  // allow(slow-guard): it only loops over the few plans.
  parents.push(Parent { indent, id: device.add(item) })
}

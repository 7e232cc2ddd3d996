// Guesses what became of an item that a reader couldn't find.
import ./menus { Device, Item, ItemId, Menus, Screen }
import ./names
import ./walk { Reader }

pub type Hint =
  | moved(path: List<Text>)
  | renamed(path: List<Text>)
  | other_plans(List<Text>)
  | other_devices(List<Text>)
  | gone

// What the reader looked for and where, and what they'd have looked for next.
pub data Missing { key: Str, screen: Screen, next_key: Str? = none }

// A path that's suggested can be followed from the first screen, on that device and that plan.
pub spec fn Hint.is_sound(self, device: Device, plan: Text) -> Bool {
  match self {
    :moved(path) | :renamed(path) => any id in 0..device.items.size {
      device.leads_to(path, id, plan)
    }
    :other_plans(_) | :other_devices(_) | :gone => true
  }
}

// The likeness of a name that an item has, or is known to have had. It beats any resemblance.
const certain = 101

data Candidate { id: ItemId, likeness: Int }

pub fn explain(menus: Menus, reader: Reader, missing: Missing) -> Hint {
  claim result.is_sound(reader.device, reader.plan)

  // Nobody is told that an item is gone while their own menus have it.
  claim if reader.device.items.any(
    item => item.name.keys.has(missing.key) and item.plans.has(reader.plan)
  ) {
    result is :moved(_) | :renamed(_) | :other_plans(_)
  }

  device = reader.device
  plans_here =
    device.plans.filter(plan => device.find(missing.screen, missing.key, plan) is not none)
  if not plans_here.is_empty() { return :other_plans(plans_here) }

  plans_anywhere = device.plans.filter(
    plan => device.items.any(item => is_or_was(item, missing.key) and item.plans.has(plan))
  )
  if not plans_anywhere.is_empty() and not plans_anywhere.has(reader.plan) {
    return :other_plans(plans_anywhere)
  }

  if likeliest(reader, missing) is some(id) {
    path = device.path(id)
    return if device.items[id].name.keys.has(missing.key) { :moved(path) } else { :renamed(path) }
  }

  var others = List<Text>()
  for other in menus.devices {
    if other.items.any(item => item.name.keys.has(missing.key)) { others.push(other.name.text) }
  }

  if others.is_empty() { :gone } else { :other_devices(others) }
}

fn is_or_was(item: Item, key: Str) -> Bool { item.name.keys.has(key) or item.former_keys.has(key) }

fn likeness(item: Item, key: Str) -> Int? {
  if is_or_was(item, key) { return certain }
  item.name.keys.filter_map(own => names.likeness(own, key)).max()
}

// The best guess is one that lets the next step work, then the closest name, then the nearest.
fn likeliest(reader: Reader, missing: Missing) -> ItemId? {
  claim if result is some(id) {
    id < reader.device.items.size and reader.device.items[id].plans.has(reader.plan)
  }

  claim if result is none {
    every item in reader.device.items {
      not (item.name.keys.has(missing.key) and item.plans.has(reader.plan))
    }
  }

  var candidates = List<Candidate>()
  for id, item in reader.device.items {
    if item.plans.has(reader.plan) and likeness(item, missing.key) is some(percent) {
      candidates.push(Candidate { id, likeness: percent })
    }
  }

  best = try candidates.min_by(
    candidate => (
      not lists(reader, candidate.id, missing.next_key),
      -candidate.likeness,
      distance(reader.device, missing.screen, reader.device.items[candidate.id].screen),
    )
  )
  best.id
}

fn lists(reader: Reader, screen: ItemId, key: Str?) -> Bool {
  key is some(wanted) and reader.device.find(screen, wanted, reader.plan) is not none
}

// Counts the moves between two screens. A screen has a larger id than any that's above it.
fn distance(device: Device, a: Screen, b: Screen) -> Int {
  if a == b { return 0 }
  if a is some(id) and (b is not some(other) or other < id) {
    return 1 + distance(device, device.items[id].screen, b)
  }

  distance(device, b, a)
}

// Guesses which items a release has renamed, where nobody has written `was:`.
import ./menus { Device, Item, ItemId, Menus }
import ./names

// They differ in nothing but their items' former names.
spec fn looks_like(device: Device, other: Device) -> Bool {
  device.name == other.name
    and device.plans == other.plans
    and device.items.size == other.items.size
    and every id, item in device.items {
      Item { ..item, former_keys: other.items[id].former_keys } == other.items[id]
    }
}

// Returns the later menus, with a former name for each item that seems to have replaced another.
pub fn guess(earlier: Menus, later: Menus) -> Menus {
  // A guess changes nothing that a reader can see, so it can't make a step work or a path exist.
  claim result.app == later.app and result.plans == later.plans
  claim result.devices.size == later.devices.size
  claim every at, device in result.devices { looks_like(device, later.devices[at]) }

  var guessed = copy later
  for edit device in guessed.devices {
    if earlier.device_called(device.name) is some(before) { guess_for(before, edit device) }
  }

  guessed
}

fn guess_for(before: Device, edit device: Device) {
  claim looks_like(device, old device)

  added = unknown_to(before, device)
  for path, lost in unknown_to(device, before) {
    [only] = lost else continue
    candidates = added.get(path) else continue
    [heir] = candidates.filter(id => device.items[id].former_keys.is_empty()) else continue
    device.add_former_key(heir, before.items[only].name.key())
  }
}

// Returns the items of `device` whose own names `other` has nowhere, by the keys of the path to
// their screen.
fn unknown_to(other: Device, device: Device) -> Map<List<Text>, List<ItemId>> {
  known = Set.of(other.known_keys())
  var found = Map<List<Text>, List<ItemId>>()
  for id, item in device.items {
    if known.has(item.name.key()) { continue }
    labels: List<Text> = if item.screen is some(screen) { device.path(screen) } else { [] }
    found.get_or_insert(labels.map(label => names.key(label)), []).push(id)
  }

  found
}

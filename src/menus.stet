// The menus of each device, and which plans see each item.
import ./names

// An item's position in its device's list.
pub type ItemId = Size

// A screen is known by the item that opens it. None is the first screen, where the app opens.
pub type Screen = ItemId?

// A name as it's shown, and the keys of all that an article may call the same thing.
pub data Name { text: Text, keys: List<Text> }

pub fn Name.new(text: Str, others: [Text] = []) -> Name {
  var keys: List<Text> = [names.key(text)]
  for other in others { keys.push_unique(names.key(other)) }
  Name { text, keys }
}

// Returns the key of its own name, and not of an `also:`.
pub fn Name.key(self) -> Text { names.key(@text) }

pub fn Name.overlaps(self, other: Name) -> Bool { @keys.any(key => other.keys.has(key)) }

pub data Item {
  name: Name,
  former_keys: List<Text> = [],
  screen: Screen,  // the one that lists it
  plans: List<Text>,
  opens_screen: Bool = false,  // If not, it's a switch, a button or a value.
  is_pinned: Bool = false,     // It stays in view on the screens below its own, as a tab bar does.
}

pub fn Item.answers_to(self, key: Str, plan: Str) -> Bool {
  @name.keys.has(key) and @plans.has(plan)
}

pub type Device {
  pub readonly name: Name,
  pub readonly plans: List<Text>,  // those that include this device
  pub readonly items: List<Item> = [],
}
  // The items form a tree, and whoever has an item also has the screen that it's on.
  claim every id, item in @items {
    if item.screen is some(parent) {
      parent < id
        and @items[parent].opens_screen
        and every plan in item.plans { @items[parent].plans.has(plan) }
    }
  }

pub data Menus { app: Name? = none, plans: List<Name> = [], devices: List<Device> = [] }

// Finds a device of another release in this one. An `also:` doesn't make it the same device.
pub fn Menus.device_called(self, name: Name) -> read Device? {
  @devices.first_where(device => device.name.key() == name.key())
}

// Returns the position of the device that has this name, as its own or as an `also:`.
pub fn Menus.find_device(self, name: Str) -> Size? {
  key = names.key(name)
  @devices.find_where(device => device.name.keys.has(key))
}

pub fn Device.new(take name: Name, take plans: List<Text>) -> Device { Device { name, plans } }

pub fn Device.add(edit self, take item: Item) -> ItemId {
  require if item.screen is some(parent) {
    parent < @items.size and item.plans.all(plan => @items[parent].plans.has(plan))
  }

  if item.screen is some(parent) { @items[parent].opens_screen = true }
  @items.push(item)
  @items.size - 1
}

pub fn Device.add_former_key(edit self, id: ItemId, key: Str) { @items[id].former_keys.push(key) }

// Finds the item that a screen lists under this name, for a reader on this plan.
pub fn Device.find(self, screen: Screen, key: Str, plan: Str) -> ItemId? {
  @items.find_where(item => item.screen == screen and item.answers_to(key, plan))
}

// Returns the key of every name that its items have, or used to have.
pub fn Device.known_keys(self) -> List<Text> {
  @items.flat_map(item => item.name.keys + item.former_keys)
}

// Whether a reader on `plan` can choose each label in turn, from the first screen, and end at `id`.
pub spec fn Device.leads_to(self, labels: [Text], id: ItemId, plan: Text) -> Bool {
  label = labels.last() else return false
  item = @items.get(id) else return false
  if item.name.text != label or not item.plans.has(plan) { return false }
  parent = item.screen else return labels.size == 1
  @items[parent].opens_screen and @leads_to(labels[..labels.size - 1], parent, plan)
}

// Returns the labels to choose, from the first screen, to get to an item.
pub fn Device.path(self, id: ItemId) -> List<Text> {
  require id < @items.size
  claim every plan in @items[id].plans { @leads_to(result, id, plan) }

  item = @items[id]
  var labels: List<Text> = if item.screen is some(parent) { @path(parent) } else { [] }
  labels.push(item.name.text)
  labels
}

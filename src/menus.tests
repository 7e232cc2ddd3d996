fn television() -> Device {
  plans: List<Text> = ["Basic", "Premium"]
  var device = Device(Name("TV"), plans)
  settings = device.add(Item { name: Name("Settings", ["Gear"]), screen: none, plans })
  _ = device.add(Item { name: Name("Ultra HD"), screen: settings, plans: ["Premium"] })
  device
}

test "an item is found by any of its names, on its own screen and plans only" {
  device = television()
  expect device.find(none, "gear", "Basic") == 0
  expect device.find(0, "ultra hd", "Premium") == 1
  expect device.find(0, "ultra hd", "Basic") is none
  expect device.find(none, "ultra hd", "Premium") is none
}

test "an item with others below it opens a screen, and is on their path" {
  device = television()
  expect device.items.map(item => item.opens_screen) == [true, false]
  expect device.path(1) == ["Settings", "Ultra HD"]
}

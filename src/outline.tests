import ./fixtures

fn Outline.enter(edit self, depth: Int, scope: Scope) -> List<Text> {
  @open(Section { depth, line: 1, scope })
  @audience().devices
}

test "a section's readers last through its subsections, and no further" {
  var outline = Outline(Audience.everyone(fixtures.streamly()), device_count: 3)
  expect outline.enter(2, Scope { devices: ["TV", "Web"] }) == ["TV", "Web"]
  expect outline.enter(3, Scope {}) == ["TV", "Web"]
  expect outline.enter(4, Scope { devices: ["Phone", "Web"] }) == ["Web"]
  expect outline.enter(2, Scope {}) == ["TV", "Phone", "Web"]
}

test "other devices are those that the sections beside it left out" {
  var outline = Outline(Audience.everyone(fixtures.streamly()), device_count: 3)
  _ = outline.enter(2, Scope { devices: ["TV"] })
  expect outline.enter(2, Scope { is_rest: true }) == ["Phone", "Web"]
  _ = outline.enter(2, Scope { devices: ["Web"] })
  expect outline.enter(2, Scope { is_rest: true }) == ["TV", "Phone"]
}

// The headings, or the lead-ins, that are in force at a point in an article.
import ./scopes { Scope }
import ./steps { Audience }

// A section lasts until another begins that's no deeper.
pub data Section { depth: Int, line: Int, scope: Scope, is_skipped: Bool = false }

pub type Outline {
  pub readonly claimed: Audience,
  pub readonly sections: List<Section> = [],
  // The devices that earlier sections were for, by their depth, with the line of the first such
  // section. "Other devices" leaves them out.
  served: Map<(Int, Text), Int> = Map(),
  // The devices that have been named at any depth inside a section for some devices, by the depth
  // of that section.
  named: Map<Int, Set<Text>> = Map(),
  device_count: Size,         // in the menus
  is_narrowed: Bool = false,  // All of it is inside a section for some devices.
}

// The depth of what's around the whole outline.
const outermost = -1

pub fn Outline.new(take claimed: Audience, device_count: Size) -> Outline {
  Outline { claimed, device_count }
}

// Returns an outline for the lead-ins under these headings.
pub fn Outline.for_lead_ins(self) -> Outline {
  Outline { claimed: @audience(), device_count: @device_count, is_narrowed: @is_for_some_devices() }
}

fn Outline.innermost_for_devices(self) -> read Section? {
  @sections.last_where(section => section.scope.devices is not none)
}

// A section for "other devices" doesn't count, since its text may say so again.
fn Outline.is_for_some_devices(self) -> Bool {
  section = @innermost_for_devices() else return @is_narrowed
  not section.scope.is_rest and @audience().devices.size < @device_count
}

fn Outline.note_names(edit self, names: [Text]) {
  depth = @innermost_for_devices()?.depth else outermost
  for name in names { @named.get_or_insert(depth, Set()).add(name) }
}

// Whether "other devices" at this depth can only mean those that the sections around it leave out,
// since nothing inside them has set some of their devices apart from the rest.
fn Outline.others_are_outside(self, depth: Int) -> Bool {
  if not @is_for_some_devices() or @served.any((key, _) => key.0 == depth) { return false }
  named = @named.get(@innermost_for_devices()?.depth else outermost) else return true
  @audience().devices.all(device => named.has(device))
}

pub fn Outline.close(edit self, depth: Int) {
  claim @sections == (old @sections).filter(section => section.depth < depth)

  @sections.retain(section => section.depth < depth)
  @served.retain((key, _) => key.0 <= depth)
  @named.retain((around, _) => around < depth)
}

// A section at this depth is open, and admits nobody whom this scope doesn't.
pub spec fn Outline.enforces(self, depth: Int, scope: Scope) -> Bool {
  @sections.any(section => section.depth == depth and section.scope.is_within(scope))
}

pub fn Outline.depth(self) -> Int { @sections.last()?.depth else 0 }

pub fn Outline.open(edit self, take section: Section) {
  claim @depth() == (old section).depth and @enforces(@depth(), (old section).scope)
  claim every outer in old @sections {
    if outer.depth < (old section).depth { @sections.has(outer) }
  }

  @close(section.depth)
  @note_names(section.scope.device_names())
  if section.scope.is_rest {
    are_outside = @others_are_outside(section.depth)
    section.scope.devices = section.scope.narrow(@claimed).devices.filter(
      device => section.scope.beside_rest.has(device)
        or not (are_outside or @served.has((section.depth, device)))
    )
    @served.retain((key, _) => key.0 < section.depth)
  } else {
    @serve(section.depth, section.line, section.scope)
  }

  @sections.push(section)
}

// Has a later "other devices" at this depth leave out the devices of this scope.
pub fn Outline.serve(edit self, depth: Int, line: Int, scope: Scope) {
  devices = scope.devices else return
  for device in devices { _ = @served.get_or_insert((depth, device), line) }
}

// Opens a section in place of the innermost, which is then for nobody. If none is open, the new one
// is shallower than any heading.
pub fn Outline.overrule(edit self, line: Int, take scope: Scope, is_skipped: Bool) {
  if @sections.last()?.line is some(overruled) { @served.retain((_, first) => first != overruled) }
  @open(Section { depth: @depth(), line, scope, is_skipped })
}

// Returns the readers of the text at this point.
pub fn Outline.audience(self) -> Audience {
  // A device or a plan is left out exactly when the article, or a section that's open, omits it.
  claim every device: Text {
    result.devices.has(device)
      == (@claimed.devices.has(device)
        and @sections.all(section => section.scope.devices is not some(named) or named.has(device)))
  }

  claim every plan: Text {
    result.plans.has(plan)
      == (@claimed.plans.has(plan)
        and @sections.all(section => section.scope.plans is not some(named) or named.has(plan)))
  }

  claim result.is_within(@claimed) and @sections.all(section => section.scope.admits(result))

  var audience = @claimed
  for section in @sections { audience = section.scope.narrow(audience) }
  audience
}

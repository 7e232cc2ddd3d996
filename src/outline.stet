// The headings, or the lead-ins, that are in force at a point in an article.
import ./scopes { Scope }
import ./steps { Audience }

// A section lasts until another begins that's no deeper.
pub data Section { depth: Int, line: Int, scope: Scope, is_skipped: Bool = false }

pub type Outline {
  pub readonly claimed: Audience,
  pub readonly sections: List<Section> = [],
  // The devices that earlier sections were for, by their depth, with the line of the first such
  // section. "Other devices" leaves them out.
  served: Map<(Int, Text), Int> = Map(),
}

pub fn Outline.new(take claimed: Audience) -> Outline { Outline { claimed } }

pub fn Outline.close(edit self, depth: Int) {
  claim @sections == (old @sections).filter(section => section.depth < depth)

  @sections.retain(section => section.depth < depth)
  @served.retain((key, _) => key.0 <= depth)
}

// A section at this depth is open, and admits nobody whom this scope doesn't.
pub spec fn Outline.enforces(self, depth: Int, scope: Scope) -> Bool {
  @sections.any(section => section.depth == depth and section.scope.is_within(scope))
}

pub fn Outline.depth(self) -> Int { @sections.last()?.depth else 0 }

pub fn Outline.open(edit self, take section: Section) {
  claim @depth() == (old section).depth and @enforces(@depth(), (old section).scope)
  claim every outer in old @sections {
    if outer.depth < (old section).depth { @sections.has(outer) }
  }

  @close(section.depth)
  if section.scope.is_rest {
    section.scope.devices = section.scope.narrow(@claimed).devices.filter(
      device => section.scope.beside_rest.has(device) or not @served.has((section.depth, device))
    )
    @served.retain((key, _) => key.0 < section.depth)
  } else if section.scope.devices is some(devices) {
    for device in devices {
      _ = @served.get_or_insert((section.depth, device), section.line)
    }
  }

  @sections.push(section)
}

// Opens a section in place of the innermost, which is then for nobody. If none is open, the new one
// is shallower than any heading.
pub fn Outline.overrule(edit self, line: Int, take scope: Scope, is_skipped: Bool) {
  if @sections.last()?.line is some(overruled) { @served.retain((_, first) => first != overruled) }
  @open(Section { depth: @depth(), line, scope, is_skipped })
}

// Returns the readers of the text at this point.
pub fn Outline.audience(self) -> Audience {
  // A device or a plan is left out exactly when the article, or a section that's open, omits it.
  claim every device: Text {
    result.devices.has(device)
      == (@claimed.devices.has(device)
        and @sections.all(section => section.scope.devices is not some(named) or named.has(device)))
  }

  claim every plan: Text {
    result.plans.has(plan)
      == (@claimed.plans.has(plan)
        and @sections.all(section => section.scope.plans is not some(named) or named.has(plan)))
  }

  claim result.is_within(@claimed) and @sections.all(section => section.scope.admits(result))

  var audience = @claimed
  for section in @sections { audience = section.scope.narrow(audience) }
  audience
}

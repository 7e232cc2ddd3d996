// What an article tells its readers to do, and which readers it tells.
import ./menus { Menus }
import ./names

// The readers who have one of these devices and one of these plans.
pub data Audience { devices: List<Text>, plans: List<Text> }

pub fn Audience.everyone(menus: Menus) -> Audience {
  Audience {
    devices: menus.devices.map(device => device.name.text),
    plans: menus.plans.map(plan => plan.text),
  }
}

pub fn Audience.has(self, device: Str, plan: Str) -> Bool {
  @devices.has(device) and @plans.has(plan)
}

pub fn Audience.is_empty(self) -> Bool { @devices.is_empty() or @plans.is_empty() }

pub spec fn Audience.is_within(self, outer: Audience) -> Bool {
  @devices.all(device => outer.devices.has(device)) and @plans.all(plan => outer.plans.has(plan))
}

pub fn Audience.shared_with(self, other: Audience) -> Audience {
  claim every device: Text, plan: Text {
    result.has(device, plan) == (@has(device, plan) and other.has(device, plan))
  }

  Audience {
    devices: @devices.filter(device => other.devices.has(device)),
    plans: @plans.filter(plan => other.plans.has(plan)),
  }
}

// A device and a plan that they both list are no reader, if the plan doesn't include that device.
pub fn Audience.shares_reader(self, other: Audience, menus: Menus) -> Bool {
  menus.devices.any(
    device => device.plans.any(
      plan => @has(device.name.text, plan) and other.has(device.name.text, plan)
    )
  )
}

// Returns the readers whom `other` leaves out for their device, and then those left out for their
// plan.
pub fn Audience.without(self, other: Audience) -> [Audience; 2] {
  claim every device: Text, plan: Text {
    (result[0].has(device, plan) or result[1].has(device, plan))
      == (@has(device, plan) and not other.has(device, plan))
  }

  [
    Audience { devices: @devices.filter(device => not other.devices.has(device)), plans: @plans },
    Audience {
      devices: @devices.filter(device => other.devices.has(device)),
      plans: @plans.filter(plan => not other.plans.has(plan)),
    },
  ]
}

// Where a reader looks for an item.
pub type Lookup =
  | in_view            // "choose Playback"
  | inside_last        // "Settings > Playback", which says that Settings leads to it
  | value_of_last      // "set Video quality to High", which nothing else in view will do for
  | in_view_or_behind  // "go to Playback", which may be a screen that they've already opened

pub data Target {
  label: Text,
  key: Text,
  lookup: Lookup,
  enters: Bool,                  // Someone who only flips a switch stays where they are.
  is_alternative: Bool = false,  // the B of "A or B"
}

pub fn Target.new(label: Str, lookup: Lookup = :in_view, enters: Bool = true) -> Target {
  Target { label, key: names.key(label), lookup, enters }
}

pub type Action =
  | seek(Target)
  | choose_last  // "Press OK", on the item that the step before found
  | back
  | start_over
  // A break in the text, after which the directions may either carry on or start over.
  | pause

pub data Step {
  line: Int,
  // That of the name which it was read from. With the line, it identifies the step whichever menus
  // the article is read with.
  offset: Int? = none,
  sentence: Text,
  audience: Audience,
  action: Action,
  // those for whom directions began here before a release, but no longer would
  began_for: List<Audience> = [],
}

pub fn Action.describe(self) -> Text {
  match self {
    :choose_last => "choose it"
    :back => "go back"
    :start_over => "start over"
    :pause => "carry on or start over"
    :seek(target) => {
      verb = if not target.enters {
        "find"
      } else if target.lookup is :in_view_or_behind {
        "go to"
      } else {
        "choose"
      }

      if target.lookup is :inside_last | :value_of_last {
        "in it, {verb} {target.label}"
      } else {
        "{verb} {target.label}"
      }
    }
  }
}

// A reader who's stuck takes no more steps until new directions begin, and those are known by a
// name: the app's, or one on the first screen. If a release takes that name away, the directions
// that it breaks would be hidden behind any earlier fault. So they're marked as beginning where
// they used to.
import ./menus { Menus }
import ./names
import ./steps { Audience, Step }
import ./walk { Position, Reader }

// Whether new directions begin at each of one reader's steps, by its line and its offset.
type Beginnings = Map<(Int, Int), Bool>

// `earlier_steps` and `steps` are one article, as it's read with `earlier` and with `later`.
pub fn keep(earlier: Menus, earlier_steps: [Step], later: Menus, edit steps: List<Step>) {
  for device in later.devices {
    former = earlier.device_called(device.name) else continue
    for plan in device.plans {
      former_plan =
        former.plans.first_where(each => names.key(each) == names.key(plan)) else continue
      before = find(Reader { device: former, plan: former_plan }, earlier_steps)
      mark(Reader { device, plan }, before, edit steps)
    }
  }
}

fn find(reader: Reader, steps: [Step]) -> Beginnings {
  var found = Beginnings(), may_restart = false
  for step in steps {
    if not reader.is_told(step) { continue }
    if step.offset is some(offset) {
      found[(step.line, offset)] =
        reader.begins_new_directions(Position { may_restart }, step.action)
    }

    may_restart = step.action is :pause
  }

  found
}

fn mark(reader: Reader, before: Beginnings, edit steps: List<Step>) {
  now = find(reader, steps)
  var opening: Text? = none  // the sentence of the next step, if directions began there
  for edit step in reverse steps {
    if not reader.is_told(step) { continue }
    place = (step.line, step.offset else continue)

    // "In Streamly, open Settings" gains a step at its start if the app is renamed.
    began = before.get(place) else (opening == step.sentence)
    opening = if began { step.sentence } else { none }
    if began and now.get(place) == false {
      step.began_for.push(Audience { devices: [reader.device.name.text], plans: [reader.plan] })
    }
  }
}

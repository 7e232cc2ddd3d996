// Short ways to say how an article is read with the example menus, for the tests of each rule.
import ./article { Article, Extractor }
import ./fixtures
import ./steps { Action, Audience }
import ./verdicts { Verdict, judge }

pub fn extracted(text: Str) -> Article {
  menus = fixtures.streamly()
  Extractor(menus).extract(text)
}

// Lists each item that's sought, with the initials of the devices that it's sought on.
pub fn readers(text: Str) -> Text {
  extracted(text).steps
    .filter_map(step => {
      :seek(target) = step.action else return none
      "{target.label}:{step.audience.devices.map(name => copy name[..1]).join("")}"
    })
    .join(" ")
}

// Lists the items, with ! where the directions start over, ? where they may, and + for OK.
pub fn flow(text: Str) -> Text {
  extracted(text).steps
    .map(step => match step.action {
      :seek(target) => copy target.label
      :choose_last => "+"
      :back => "<"
      :start_over => "!"
      :pause => "?"
    })
    .join("")
}

pub fn problems(text: Str) -> List<Text> {
  extracted(text).problems.map(note => "{note.line}: {note.text}")
}

pub fn unchecked(text: Str) -> List<Text> { extracted(text).unchecked.map(note => copy note.text) }

pub fn directions(text: Str) -> List<(Action, Audience)> {
  extracted(text).steps.map(step => (copy step.action, copy step.audience))
}

pub const no_readers = "the front matter and headings leave no device and plan for this step"

pub fn verdict(text: Str) -> Verdict {
  menus = fixtures.streamly()
  judge(menus, Extractor(menus).extract(text))
}

pub const ultra_hd = "Open Settings > Playback > Video quality > Ultra HD."

// This draws nested headings, comments and lead-ins, and works out each step's readers by looking
// back from it, where the code keeps track as it goes.
pub table Gadgets | written: Str | initials: Str {
  tv              | "TV"         | "T"
  phone           | "Phone"      | "P"
  tv_and_web      | "TV, Web"    | "TW"
  everyone        | "all"        | "TPW"
}

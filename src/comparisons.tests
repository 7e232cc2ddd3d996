// Helps tests to compare two ways of writing the same directions.
import ./article { Extractor }
import ./checker_model { Word }
import ./menus { Menus }
import ./verdicts { Finding, Outcome, judge }

// All that a verdict tells the writer, apart from which sentence is at fault.
pub fn gist(menus: Menus, text: Str) -> (Outcome, List<(Text, Finding)>) {
  extracted = Extractor(menus).extract(text)
  found = judge(menus, extracted)
  findings = found.findings.map(finding => {
    :seek(target) = extracted.steps[finding.step].action else panic("only a seek can fail")
    (copy target.label, Finding { ..finding, step: 0 })
  })

  (found.outcome, findings)
}

// In a wording, $1 and $2 stand for names, and $on for the place where a sentence may name its
// readers.
pub table Marking | sign: Str {
  bare            | ""
  bold            | "**"
  quoted          | "\""
}

pub table Condition | before: Str    | after: Str {
  for_all           | ""             | ""
  leading           | "On your tv, " | ""
  trailing          | ""             | " on your phone"
}

pub data Directions { opened: Word?, names: (Word, Word), marking: Marking, condition: Condition }

pub fn Directions.text(self, wording: Str) -> Text {
  sign = @marking.sign
  opening: Text = if @opened is some(word) { "Select {word.name.upper_ascii()}.\n\n" } else { "" }
  sentence = if @condition is :leading {
    wording[..1].lower_ascii() + wording[1..]
  } else {
    copy wording
  }

  "{opening}{@condition.before}{sentence}"
    .replace("$1", "{sign}{@names.0.name.upper_ascii()}{sign}")
    .replace("$2", "{sign}{@names.1.name.upper_ascii()}{sign}")
    .replace("$on", @condition.after)
}

// The two devices have the same names in different places.
pub const nested_menus = """
  plan basic
  plan premium
  device tv
    Alpha
      Bravo
        Charlie
    Charlie | screen
  device phone
    Alpha
      Charlie | plans: premium
    Bravo
      Alpha
  """

// Returns all the directions of up to three steps that begin by choosing an item.
pub fn all_directions() -> List<List<Text>> {
  names = ["Alpha", "Bravo", "Charlie"]
  later = ["Select", "Turn off"].flat_map(verb => names.map(name => "{verb} {name}"))
  var all = List<List<Text>>()
  for name in names {
    first = "Select {name}"
    all.push([first])
    for second in later {
      all.push([first, second])
      for third in later { all.push([first, second, third]) }
    }
  }

  all
}

// In a form, $n stands for a step's number and $step for its text.
pub fn numbered(steps: [Text], form: Str = "$n. $step.\n") -> List<Text> {
  List.filled_by(steps.size, at => form.replace("$n", "{at + 1}").replace("$step", steps[at]))
}

// The directions after them would make a summary of any switch that stood where one may.
pub fn gist_in_article(menus: Menus, directions: Str) -> (Outcome, List<(Text, Finding)>) {
  gist(menus, "## Sound\n{directions}\n## Another way\n1. Select Alpha, Bravo and **Charlie**.")
}

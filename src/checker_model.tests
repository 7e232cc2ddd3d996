// Compares the whole checker, from text to verdict, with a model that knows a menu only as a list
// of paths. There are few names, so that steps often work.
import ./article { Extractor }
import ./menu_file
import ./menus { Menus }
import ./report
import ./verdicts { judge, judge_for_device }

pub type Word = alpha | bravo | charlie

pub type Gadget = tv | phone

pub type Tier = basic | premium

pub type Style = numbered | bulleted | paragraphs | one_sentence | with_ok | then_ok | with_arrows

pub data Branch { gadget: Gadget, words: (Word, Word?, Word?), is_premium: Bool }

// How a topic names its device, if its heading doesn't.
pub table LeadIn | text: Str {
  alone          | "On your $:"
  in_bold        | "**On your $:**"
  with_steps     | "If you use a $, follow these steps."
  after_remark   | "On your $, you can stop it. Here's how:"
}

pub data Topic {
  gadget: Gadget?,
  lead_in: LeadIn?,
  tier: Tier?,
  style: Style,
  words: (Word, Word?, Word?),
  has_summary: Bool,
}

// Whether each path of each device is only for the premium plan.
type Model { paths: Map<(Gadget, List<Text>), Bool> = Map() }

fn labels(words: (Word, Word?, Word?)) -> List<Text> {
  all: List<Word?> = [words.0, words.1, words.2]
  all.filter_map(word => (try word).name.upper_ascii())
}

fn Model.new(branches: [Branch]) -> Model {
  var model = Model {}
  for branch in branches {
    path = labels(branch.words)
    var is_premium = false
    for size in 1..=path.size {
      is_premium = model.paths.get_or_insert(
        (branch.gadget, copy path[..size]),
        is_premium or (branch.is_premium and size == path.size),
      )
    }
  }

  model
}

fn Model.offers(self, gadget: Gadget, tier: Tier, path: [Text]) -> Bool {
  @paths.get((gadget, copy path)) is some(is_premium) and (tier is :premium or not is_premium)
}

fn Model.menu_text(self) -> Text {
  var text = "plan basic\nplan premium\n"
  for gadget in Gadget.all {
    text += "device {gadget.name}\n"
    for path in @paths.keys().filter(key => key.0 == gadget).map(key => copy key.1).sorted() {
      note = if @offers(gadget, :basic, path) { "" } else { " | plans: premium" }
      text += "{"  ".repeat(path.size)}{path[path.size - 1]}{note}\n"
    }
  }

  text
}

// Returns the first label that a reader can't find, and the path of the screen that they're on.
fn Model.stuck_at(self, gadget: Gadget, tier: Tier, wanted: [Text]) -> (Text, List<Text>)? {
  var screen = List<Text>()
  for label in wanted {
    path = screen + [label]
    if not @offers(gadget, tier, path) { return (label, screen) }
    if Word.all.any(word => @offers(gadget, :premium, path + [word.name.upper_ascii()])) {
      screen = path
    }
  }

  none
}

const lines_per_topic = 14

pub fn Topic.text(self) -> Text {
  var lines: List<Text> = [
    if @gadget is some(gadget) and @lead_in is none {
      "## Sound on your {gadget.name}"
    } else {
      "## Sound"
    },
    if @tier is some(tier) { "### For {tier.name} members" } else { "" },
  ]

  wanted = labels(@words)
  if @has_summary {
    // With two blank lines, it's still a paragraph of its own if a link is written on one of them.
    lines += ["To stop it, turn off **{wanted[wanted.size - 1]}**.", "", ""]
  }

  if @gadget is some(gadget) and @lead_in is some(lead_in) {
    lines += [lead_in.text.replace("$", gadget.name), "", ""]
  }

  match @style {
    :numbered => for at, label in wanted { lines.push("{at + 1}. Select **{label}**.") }
    :bulleted => for label in wanted { lines.push("- Tap the {label} button") }
    :paragraphs => for label in wanted { lines += ["Click \"{label}\".", ""] }
    :with_ok => for label in wanted { lines.push("- Highlight **{label}** and press **OK**.") }
    :then_ok => for label in wanted { lines += ["1. Scroll to {label}.", "1. Press Enter."] }
    :with_arrows => for label in wanted { lines.push("- Press Down to select {label}.") }
    :one_sentence => lines.push("Choose {wanted.join(", then ")}.")
  }

  lines.grow_to(lines_per_topic, "")
  lines.join("\n")
}

// Returns a line for each reader that a report names, and expects each path in it to be theirs.
fn Model.read_report(self, lines: [Text]) -> List<Text> {
  var named = List<Text>(), step = ""
  for at, line in lines {
    parts = line.trim().split(':').list()
    if line.contains("stuck at") {
      number = parts[1].to_int() else panic("a step has a line")
      step = "{(number - 1) / lines_per_topic} {line.split('"').list()[1]}"
    } else if line.contains("not found") {
      for (gadget, tier) in readers_in(parts[0]) {
        named.push("{gadget.name} {tier.name} {step}{parts[1]}")
        path = lines[at + 1].cut_text(" to: ").1 else continue
        expect @offers(gadget, tier, path.split_text(" > ").map(label => copy label))
      }
    }
  }

  named
}

fn readers_in(printed: Str) -> List<(Gadget, Tier)> {
  Gadget.all
    .flat_map(gadget => Tier.all.map(tier => (gadget, tier)))
    .filter(
      ((gadget, tier)) => printed.contains("{gadget.name} ({tier.name})")
        or printed.contains("{gadget.name} (all plans)")
    )
}

// Every word is at least a former name in these menus.
pub fn menus_with(branches: [Branch]) -> Menus {
  menu_file.parse(Model(branches).menu_text() + "  Spare | was: alpha, bravo, charlie")
}

test "the checker agrees with a model" (branches: List<Branch>, topics: List<Topic>) {
  model = Model(branches)
  var expected = List<Text>(), expected_in_print = List<Text>()
  for gadget in Gadget.all {
    for tier in Tier.all {
      for at, topic in topics {
        if (topic.gadget else gadget) != gadget or (topic.tier else tier) != tier { continue }
        (label, screen) = model.stuck_at(gadget, tier, labels(topic.words)) else continue
        verb = if topic.style is :then_ok { "find" } else { "choose" }
        expected.push("{gadget.name} {tier.name} {at} {verb} {label}")
        place: Text = if screen.is_empty() {
          "on the first screen"
        } else {
          "in {screen.join(" > ")}"
        }

        expected_in_print.push("{gadget.name} {tier.name} {at} {label} not found {place}")
      }
    }
  }

  menus = menu_file.parse(model.menu_text())
  extractor = Extractor(menus)
  extracted = extractor.extract(topics.map(topic => topic.text()).join("\n"))
  found = judge(menus, extracted)
  var actual = List<Text>()
  for finding in found.findings {
    (gadget, step) = (Gadget.all[finding.device], extracted.steps[finding.step])
    topic = (step.line - 1) / lines_per_topic
    actual.push("{gadget.name} {finding.plan} {topic} {step.action.describe()}")
    if finding.hint is :moved(path) | :renamed(path) {
      expect Tier.from_name(finding.plan) is some(tier) and model.offers(gadget, tier, path)

      // A writer who takes the suggestion has mended the article.
      mended = "<!-- for: {gadget.name}, {finding.plan} -->\nGo to {path.join(" > ")}."
      expect judge(menus, extractor.extract(mended)).outcome is :passes
    }
  }

  expect actual == expected
  expect (found.outcome is :passes) == (expected.is_empty() and not topics.is_empty())
  printed = report.verdict_lines(menus, "a.md", extracted, found)
  expect model.read_report(printed).sorted() == expected_in_print.sorted()

  for at, gadget in Gadget.all {
    is_for_others =
      not topics.is_empty() and topics.all(topic => (topic.gadget else gadget) != gadget)
    narrowed = judge_for_device(menus, extracted, at)
    expect (narrowed is none) == is_for_others
    own = narrowed else continue
    stuck = expected_in_print.filter(line => line.starts_with(gadget.name))
    expect (own.outcome is :passes) == (expected.is_empty() and not topics.is_empty())
    expect (own.outcome is :fails_elsewhere) == (stuck.is_empty() and not expected.is_empty())
    expect model.read_report(report.verdict_lines(menus, "a.md", extracted, own)).sorted()
      == stuck.sorted()
  }
}

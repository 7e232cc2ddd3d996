// Words a verdict for the person who will mend the article.
part item_list

import ./article { Article, Note }
import ./breaks { Assessment, Route }
import ./hints { Hint }
import ./menus { Menus }
import ./steps { Step, Target }
import ./verdicts { Finding, Outcome, Verdict }

pub fn verdict_lines(menus: Menus, file: Str, article: Article, verdict: Verdict) -> List<Text> {
  var lines: List<Text> = ["{file}: {headline(verdict.outcome)}"]
  lines += problem_lines(file, verdict.problems)
  lines += stuck_lines(menus, file, article.steps, verdict.findings)
  for note in article.unchecked { lines.push("  {file}:{note.line}: not checked: {note.text}") }
  lines
}

table headline(outcome: Outcome) -> Str {
  :passes            => "passes"
  :fails_somewhere   => "FAILS"
  :fails_elsewhere   => "fails elsewhere"
  :has_no_directions => "no directions"
}

pub fn assessment_lines(menus: Menus, file: Str, assessment: Assessment) -> List<Text> {
  word = if assessment.effect is :broken { "BROKEN" } else { assessment.effect.words }
  ["{file}: {word}"]
    + problem_lines(file, assessment.problems)
    + assessment.routes.flat_map(route => stuck_lines(menus, file, route.steps, route.findings))
}

fn problem_lines(file: Str, problems: [Note]) -> List<Text> {
  problems.map(problem => "  {file}:{problem.line}: {problem.text}")
}

fn stuck_lines(menus: Menus, file: Str, steps: [Step], findings: [Finding]) -> List<Text> {
  by_step(findings).flat_map(at_step => finding_lines(menus, file, steps[at_step[0].step], at_step))
}

fn by_step(findings: [Finding]) -> List<List<Finding>> {
  findings.sorted_by(finding => finding.step).group_by(finding => finding.step).values()
}

// Groups the readers who fail at one step in the same way, by their screen and their advice.
fn paragraphs(menus: Menus, findings: [Finding]) -> Map<(Text, Text), List<Finding>> {
  findings.group_by(finding => (screen_name(menus, finding), advice(finding.hint)))
}

fn target_of(step: Step) -> Target {
  :seek(target) = step.action else panic("only a step that seeks an item can fail")
  target
}

// Describes one failing step.
fn finding_lines(menus: Menus, file: Str, step: Step, findings: [Finding]) -> List<Text> {
  target = target_of(step)
  var lines: List<Text> = ["  {file}:{step.line}: stuck at \"{target.label}\" in: {step.sentence}"]
  for (screen, hint), group in paragraphs(menus, findings) {
    who = readers(
      menus,
      (device, plan) => group.any(each => each.device == device and each.plan == plan),
    )
    lines.push("    {who}: not found {screen}")
    lines.push("      {hint}")
  }

  lines
}

fn screen_name(menus: Menus, finding: Finding) -> Text {
  id = finding.screen else return "on the first screen"
  "in {menus.devices[finding.device].path(id).join(" > ")}"
}

fn advice(hint: Hint) -> Text {
  match hint {
    :moved(path) => "probably moved to: {path.join(" > ")}"
    :renamed(path) => "probably renamed to: {path.join(" > ")}"
    :other_plans(plans) => "only offered on: {plans.join(", ")}"
    :other_devices(devices) => "only in the menus of: {devices.join(", ")}"
    :gone => "nothing like it is in their menus"
  }
}

// Names the readers whom `includes` accepts, as in "TV (all plans), Web (Basic)".
fn readers(menus: Menus, includes: fn(Size, Str) -> Bool) -> Text {
  var parts = List<Text>()
  for at, device in menus.devices {
    plans = device.plans.filter(plan => includes(at, plan))
    if plans.is_empty() { continue }
    which: Text = if plans == device.plans { "all plans" } else { plans.join(", ") }
    parts.push("{device.name.text} ({which})")
  }

  parts.join(", ")
}

// Shows how an article was read.
pub fn step_lines(menus: Menus, steps: [Step]) -> List<Text> {
  var lines = List<Text>(), previous = ""
  for step in steps {
    who = readers(menus, (at, plan) => step.audience.has(menus.devices[at].name.text, plan))
    if who.is_empty() { continue }
    if who != previous { lines.push("  steps for {who}:") }
    lines.push("    line {step.line}: {step.action.describe()}")
    previous = who
  }

  lines
}

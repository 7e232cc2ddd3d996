// Judges an article, by following it as every one of its readers.
import ./article { Article, Note }
import ./hints { Hint, Missing }
import ./menus { Menus, Screen }
import ./steps { Step }
import ./walk { Reader, Snag }

// One reader who gets stuck. `step` and `device` are positions in the article and in the menus.
pub data Finding { step: Size, device: Size, plan: Text, screen: Screen, hint: Hint }

pub type Outcome = passes | fails_somewhere | has_no_directions
pub data Verdict { outcome: Outcome, findings: List<Finding>, problems: List<Note> }

spec fn works_for_everyone(menus: Menus, steps: [Step]) -> Bool {
  every device in menus.devices {
    every plan in device.plans { Reader { device, plan }.ends_at(steps) is not none }
  }
}

// The step was meant for that reader, who does get stuck at it on that screen, and any path that's
// suggested is in their own menus.
spec fn Finding.is_sound(self, menus: Menus, steps: [Step]) -> Bool {
  step = steps.get(@step) else return false
  device = menus.devices.get(@device) else return false
  step.audience.devices.has(device.name.text)
    and step.audience.plans.has(@plan)
    and device.plans.has(@plan)
    and Reader { device, plan: @plan }.gets_stuck(steps, @step, @screen)
    and @hint.is_sound(device, @plan)
}

// Wherever this reader gets stuck, a finding names them and that step.
spec fn reports(findings: [Finding], steps: [Step], at: Size, reader: Reader) -> Bool {
  every step: Size, screen: Screen {
    if reader.gets_stuck(steps, step, screen) {
      any finding in findings {
        finding.step == step and finding.device == at and finding.plan == reader.plan
      }
    }
  }
}

spec fn reports_everyone(findings: [Finding], menus: Menus, steps: [Step]) -> Bool {
  every at, device in menus.devices {
    every plan in device.plans { reports(findings, steps, at, Reader { device, plan }) }
  }
}

pub fn judge(menus: Menus, article: Article) -> Verdict {
  claim if result.outcome is :passes { works_for_everyone(menus, article.steps) }
  claim (result.outcome is :fails_somewhere)
    == (not works_for_everyone(menus, article.steps) or not result.problems.is_empty())
  claim if not article.problems.is_empty() { result.outcome is :fails_somewhere }
  claim every finding in result.findings { finding.is_sound(menus, article.steps) }
  claim reports_everyone(result.findings, menus, article.steps)

  findings = find_all(menus, article.steps)
  has_directions = article.steps.any(step => step.action is :seek(_))
  problems = if has_directions and article.problems.is_empty() {
    neglected(menus, article)
  } else {
    article.problems
  }

  outcome: Outcome = if not findings.is_empty() or not problems.is_empty() {
    :fails_somewhere
  } else if has_directions {
    :passes
  } else {
    :has_no_directions
  }

  Verdict { outcome, findings, problems }
}

fn find_all(menus: Menus, steps: [Step]) -> List<Finding> {
  claim result.is_empty() == works_for_everyone(menus, steps)
  claim every finding in result { finding.is_sound(menus, steps) }
  claim reports_everyone(result, menus, steps)

  var findings = List<Finding>()
  for at, device in menus.devices {
    invariant every done in 0..at {
      every plan in menus.devices[done].plans {
        reports(findings, steps, done, Reader { device: menus.devices[done], plan })
      }
    }

    for tried, plan in device.plans {
      invariant every done in 0..at {
        every other in menus.devices[done].plans {
          reports(findings, steps, done, Reader { device: menus.devices[done], plan: other })
        }
      }

      invariant every done in device.plans[..tried] {
        reports(findings, steps, at, Reader { device, plan: done })
      }

      findings += find_for_reader(menus, steps, at, plan)
    }
  }

  findings
}

fn find_for_reader(menus: Menus, steps: [Step], device: Size, plan: Text) -> List<Finding> {
  require device < menus.devices.size
  proved require menus.devices[device].plans.has(plan)
  claim result.is_empty()
    == (Reader { device: menus.devices[device], plan }.ends_at(steps) is not none)
  claim every finding in result { finding.is_sound(menus, steps) }
  claim reports(result, steps, device, Reader { device: menus.devices[device], plan })

  reader = Reader { device: menus.devices[device], plan }
  var findings = List<Finding>()
  snags = reader.follow(steps)
  for at, snag in snags {
    invariant findings.size == at
    invariant every done, finding in findings {
      finding.step == snags[done].step and finding.device == device and finding.plan == plan
    }

    hint = hints.explain(menus, reader, missing(reader, steps, snag))
    findings.push(Finding { step: snag.step, device, plan, screen: snag.screen, hint })
  }

  findings
}

fn missing(reader: Reader, steps: [Step], snag: Snag) -> Missing {
  :seek(target) = steps[snag.step].action else panic("only a step that seeks an item can fail")
  Missing {
    key: target.key,
    screen: snag.screen,
    next_key: first_key(reader, steps[snag.step + 1..]),
  }
}

fn first_key(reader: Reader, steps: [Step]) -> Str? {
  at = try steps.find_where(step => reader.is_told(step) and step.action is not :choose_last)
  if steps[at].action is :seek(target) { target.key } else { none }
}

// Finds readers whom the front matter claims to cover, but who are given no steps at all.
fn neglected(menus: Menus, article: Article) -> List<Note> {
  var notes = List<Note>(), served_plans = Set<Text>()
  for device in menus.devices {
    served = device.plans.filter(
      plan => article.steps.any(
        step => step.action is :seek(_) and step.audience.has(device.name.text, plan)
      )
    )
    served_plans.extend(served)
    listed = article.devices else continue
    if not listed.names.has(device.name.text) { continue }
    if served.is_empty() {
      notes.push(no_directions(listed.line, device.name.text))
    } else if article.plans is some(plans) {
      left_out = device.plans.filter(plan => plans.names.has(plan) and not served.has(plan))
      if not left_out.is_empty() {
        notes.push(no_directions(plans.line, "{device.name.text} ({left_out.join(", ")})"))
      }
    }
  }

  if notes.is_empty() and article.plans is some(plans) {
    for plan in plans.names {
      if not served_plans.has(plan) { notes.push(no_directions(plans.line, plan)) }
    }
  }

  notes
}

fn no_directions(line: Int, readers: Str) -> Note {
  Note { line, text: "the article claims to cover {readers}, but has no steps for those readers" }
}

// Judges an article, by following it as every one of its readers.
part one_device

import ./article { Article, Note }
import ./hints { Hint, Missing }
import ./menus { Device, Menus, Screen }
import ./steps { Step }
import ./walk { Reader, Snag }

// One reader who gets stuck. `step` and `device` are positions in the article and in the menus.
pub data Finding { step: Size, device: Size, plan: Text, screen: Screen, hint: Hint }

// Only one device's verdict can be `fails_elsewhere`.
pub type Outcome = passes | fails_somewhere | fails_elsewhere | has_no_directions
pub data Verdict { outcome: Outcome, findings: List<Finding>, problems: List<Note> }

pub spec fn works_for_everyone(menus: Menus, steps: [Step]) -> Bool {
  every device in menus.devices {
    every plan in device.plans { Reader { device, plan }.ends_at(steps) is not none }
  }
}

// The step was meant for that reader, who does get stuck at it on that screen, and any path that's
// suggested is in their own menus.
pub spec fn Finding.is_sound(self, menus: Menus, steps: [Step]) -> Bool {
  step = steps.get(@step) else return false
  device = menus.devices.get(@device) else return false
  step.audience.devices.has(device.name.text)
    and step.audience.plans.has(@plan)
    and device.plans.has(@plan)
    and Reader { device, plan: @plan }.gets_stuck(steps, @step, @screen)
    and @hint.is_sound(device, @plan)
}

// Wherever this reader gets stuck, a finding names them and that step.
spec fn reports(findings: [Finding], steps: [Step], at: Size, reader: Reader) -> Bool {
  every step: Size, screen: Screen {
    if reader.gets_stuck(steps, step, screen) {
      any finding in findings {
        finding.step == step and finding.device == at and finding.plan == reader.plan
      }
    }
  }
}

pub spec fn reports_everyone(findings: [Finding], menus: Menus, steps: [Step]) -> Bool {
  every at, device in menus.devices {
    every plan in device.plans { reports(findings, steps, at, Reader { device, plan }) }
  }
}

spec fn has_steps_for(steps: [Step], device: Text, plan: Text) -> Bool {
  steps.any(
    step => step.action is :seek(_)
      and step.audience.devices.has(device)
      and step.audience.plans.has(plan)
  )
}

// A device that's listed has steps, and has them on each of its plans that's listed too.
spec fn serves_device(article: Article, device: Device) -> Bool {
  if article.devices is not some(listed) or not listed.names.has(device.name.text) { return true }
  device.plans.any(plan => has_steps_for(article.steps, device.name.text, plan))
    and every plan in device.plans {
      if article.plans is some(plans) and plans.names.has(plan) {
        has_steps_for(article.steps, device.name.text, plan)
      }
    }
}

spec fn serves_plan(steps: [Step], devices: [Device], plan: Text) -> Bool {
  devices.any(device => device.plans.has(plan) and has_steps_for(steps, device.name.text, plan))
}

spec fn serves_all_it_lists(menus: Menus, article: Article) -> Bool {
  menus.devices.all(device => serves_device(article, device))
    and (article.plans is not some(plans)
      or plans.names.all(plan => serves_plan(article.steps, menus.devices, plan)))
}

pub spec fn due_outcome(menus: Menus, article: Article) -> Outcome {
  if not works_for_everyone(menus, article.steps) or not article.problems.is_empty() {
    return :fails_somewhere
  }

  if not article.steps.any(step => step.action is :seek(_)) { return :has_no_directions }
  if serves_all_it_lists(menus, article) { :passes } else { :fails_somewhere }
}

pub fn judge(menus: Menus, article: Article) -> Verdict {
  claim result.outcome == due_outcome(menus, article)
  claim if result.outcome is :passes { works_for_everyone(menus, article.steps) }
  claim (result.outcome is :fails_somewhere)
    == (not works_for_everyone(menus, article.steps) or not result.problems.is_empty())
  claim if not article.problems.is_empty() { result.outcome is :fails_somewhere }
  claim every finding in result.findings { finding.is_sound(menus, article.steps) }
  claim reports_everyone(result.findings, menus, article.steps)
  claim result.findings.is_empty() == works_for_everyone(menus, article.steps)
  claim blames_the_right_devices(result.findings, menus, article.steps)

  // Having no steps for some readers is no way to pass, and nothing else keeps a right article from
  // it.
  claim (result.outcome is :passes)
    == (works_for_everyone(menus, article.steps)
      and serves_all_it_lists(menus, article)
      and article.problems.is_empty()
      and article.steps.any(step => step.action is :seek(_)))

  findings = find_all(menus, article.steps)
  problems = problems_of(menus, article)
  is_faultless = findings.is_empty() and problems.is_empty()
  Verdict { outcome: outcome_of(article, is_faultless), findings, problems }
}

// This is much quicker than a verdict, since it works out no advice.
pub fn outcome(menus: Menus, article: Article) -> Outcome {
  claim result == due_outcome(menus, article)

  works = menus.devices.all(
    device => device.plans.all(plan => Reader { device, plan }.follow(article.steps).is_empty())
  )
  outcome_of(article, is_faultless: works and problems_of(menus, article).is_empty())
}

fn has_directions(article: Article) -> Bool { article.steps.any(step => step.action is :seek(_)) }

fn problems_of(menus: Menus, article: Article) -> List<Note> {
  if has_directions(article) and article.problems.is_empty() {
    neglected(menus, article)
  } else {
    article.problems
  }
}

fn outcome_of(article: Article, is_faultless: Bool) -> Outcome {
  if not is_faultless {
    :fails_somewhere
  } else if has_directions(article) {
    :passes
  } else {
    :has_no_directions
  }
}

fn find_all(menus: Menus, steps: [Step]) -> List<Finding> {
  claim result.is_empty() == works_for_everyone(menus, steps)
  claim every finding in result { finding.is_sound(menus, steps) }
  claim reports_everyone(result, menus, steps)
  claim blames_the_right_devices(result, menus, steps)

  var findings = List<Finding>()
  for at in 0..menus.devices.size {
    invariant every finding in findings {
      finding.device < at and not works_on(menus.devices[finding.device], steps)
    }

    invariant every done in 0..at {
      works_on(menus.devices[done], steps) or any finding in findings { finding.device == done }
    }

    findings += find_for_device(menus, steps, at)
  }

  findings
}

fn find_for_device(menus: Menus, steps: [Step], at: Size) -> List<Finding> {
  require at < menus.devices.size
  claim result.is_empty() == works_on(menus.devices[at], steps)
  claim every finding in result { finding.device == at and finding.is_sound(menus, steps) }
  claim every plan in menus.devices[at].plans {
    reports(result, steps, at, Reader { device: menus.devices[at], plan })
  }

  var findings = List<Finding>()
  for plan in menus.devices[at].plans { findings += find_for_reader(menus, steps, at, plan) }
  findings
}

fn find_for_reader(menus: Menus, steps: [Step], device: Size, plan: Text) -> List<Finding> {
  require device < menus.devices.size
  proved require menus.devices[device].plans.has(plan)
  claim result.is_empty()
    == (Reader { device: menus.devices[device], plan }.ends_at(steps) is not none)
  claim every finding in result { finding.is_sound(menus, steps) }
  claim every finding in result { finding.device == device }
  claim reports(result, steps, device, Reader { device: menus.devices[device], plan })

  reader = Reader { device: menus.devices[device], plan }
  var findings = List<Finding>()
  snags = reader.follow(steps)
  for at, snag in snags {
    invariant findings.size == at
    invariant every done, finding in findings {
      finding.step == snags[done].step and finding.device == device and finding.plan == plan
    }

    hint = hints.explain(menus, reader, missing(reader, steps, snag))
    findings.push(Finding { step: snag.step, device, plan, screen: snag.screen, hint })
  }

  findings
}

fn missing(reader: Reader, steps: [Step], snag: Snag) -> Missing {
  :seek(target) = steps[snag.step].action else panic("only a step that seeks an item can fail")
  Missing {
    key: target.key,
    screen: snag.screen,
    next_key: first_key(reader, steps[snag.step + 1..]),
  }
}

fn first_key(reader: Reader, steps: [Step]) -> Str? {
  at = try steps.find_where(step => reader.is_told(step) and step.action is not :choose_last)
  if steps[at].action is :seek(target) { target.key } else { none }
}

// Finds readers whom the front matter claims to cover, but who are given no steps at all.
fn neglected(menus: Menus, article: Article) -> List<Note> {
  claim result.is_empty() == serves_all_it_lists(menus, article)

  var notes = List<Note>()
  for device in menus.devices {
    if neglect_of(article, device) is some(note) { notes.push(note) }
  }

  if notes.is_empty() and article.plans is some(plans) {
    for plan in plans.names {
      is_served = menus.devices.any(
        device => device.plans.has(plan) and gives_steps(article, Reader { device, plan })
      )
      if not is_served { notes.push(no_directions(plans.line, plan)) }
    }
  }

  notes
}

fn neglect_of(article: Article, device: Device) -> Note? {
  claim (result is none) == serves_device(article, device)

  listed = try article.devices
  if not listed.names.has(device.name.text) { return none }
  served = device.plans.filter(plan => gives_steps(article, Reader { device, plan }))
  if served.is_empty() { return no_directions(listed.line, device.name.text) }
  plans = try article.plans
  left_out = device.plans.filter(plan => plans.names.has(plan) and not served.has(plan))
  if left_out.is_empty() { return none }
  no_directions(plans.line, "{device.name.text} ({left_out.join(", ")})")
}

fn gives_steps(article: Article, reader: Reader) -> Bool {
  claim result == has_steps_for(article.steps, reader.device.name.text, reader.plan)

  article.steps.any(step => step.action is :seek(_) and reader.is_told(step))
}

fn no_directions(line: Int, readers: Str) -> Note {
  Note { line, text: "the article claims to cover {readers}, but has no steps for those readers" }
}

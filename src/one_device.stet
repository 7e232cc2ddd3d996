// Narrows a verdict to the readers of one device.
part of verdicts

spec fn works_on(device: Device, steps: [Step]) -> Bool {
  every plan in device.plans { Reader { device, plan }.ends_at(steps) is not none }
}

spec fn blames_the_right_devices(findings: [Finding], menus: Menus, steps: [Step]) -> Bool {
  every at, device in menus.devices {
    works_on(device, steps) == every finding in findings { finding.device != at }
  }
}

spec fn has_directions_for(device: Device, steps: [Step]) -> Bool {
  device.plans.any(plan => has_steps_for(steps, device.name.text, plan))
}

// Returns none if the article is only for other devices. `at` is a position in the menus.
pub fn judge_for_device(menus: Menus, article: Article, at: Size) -> Verdict? {
  require at < menus.devices.size

  // The findings are the full verdict's for this device, with their screens and their advice.
  claim every finding: Finding {
    (result is some(own) and own.findings.has(finding))
      == (finding.device == at and judge(menus, article).findings.has(finding))
  }

  claim (result is none)
    == (article.steps.any(step => step.action is :seek(_))
      and not has_directions_for(menus.devices[at], article.steps)
      and serves_device(article, menus.devices[at])
      and article.problems.is_empty())

  // Nothing that's wrong for this device's readers is passed or left out.
  claim result?.outcome == :fails_somewhere
    or (works_on(menus.devices[at], article.steps) and article.problems.is_empty())
  claim if result?.outcome is some(:passes | :fails_elsewhere) {
    has_directions_for(menus.devices[at], article.steps)
      and serves_device(article, menus.devices[at])
  }

  // An article passes for one device only if it passes for all that it claims to cover.
  claim if result?.outcome == :passes {
    works_for_everyone(menus, article.steps) and serves_all_it_lists(menus, article)
  }

  // Nor does another device's stuck reader fail it.
  claim if works_on(menus.devices[at], article.steps)
      and has_directions_for(menus.devices[at], article.steps)
      and serves_all_it_lists(menus, article)
      and article.problems.is_empty() {
    result?.outcome is some(:passes | :fails_elsewhere)
  }

  claim if result?.outcome == :fails_elsewhere { due_outcome(menus, article) is :fails_somewhere }

  // All the menus are used, since the advice may name other devices.
  full = judge(menus, article)
  findings = full.findings.filter(finding => finding.device == at)

  // Steps that couldn't be read, or whose readers are unclear, may be for any device.
  if not article.problems.is_empty() or full.outcome is :has_no_directions {
    return Verdict { ..full, findings }
  }

  device = menus.devices[at]
  if neglect_of(article, device) is some(note) {
    return Verdict { outcome: :fails_somewhere, findings, problems: [note] }
  }

  if not device.plans.any(plan => gives_steps(article, Reader { device, plan })) { return none }

  // What's left is either about other devices, or about plans that have no steps on any.
  is_about_others = menus.devices.any(other => neglect_of(article, other) is not none)
  problems: List<Note> = if is_about_others { [] } else { full.problems }
  own: Outcome = if not findings.is_empty() or not problems.is_empty() {
    :fails_somewhere
  } else if full.outcome is :passes {
    :passes
  } else {
    :fails_elsewhere
  }

  Verdict { outcome: own, findings, problems }
}

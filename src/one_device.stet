// Narrows a verdict to the readers of one device.
part of verdicts

// Returns none if the article is only for other devices. `at` is a position in the menus.
pub fn judge_for_device(menus: Menus, article: Article, at: Size) -> Verdict? {
  require at < menus.devices.size

  // All the menus are used, since the advice may name other devices.
  full = judge(menus, article)
  findings = full.findings.filter(finding => finding.device == at)

  // Steps that couldn't be read, or whose readers are unclear, may be for any device.
  if not article.problems.is_empty() or full.outcome is :has_no_directions {
    return Verdict { ..full, findings }
  }

  device = menus.devices[at]
  if neglect_of(article, device) is some(note) {
    return Verdict { outcome: :fails_somewhere, findings, problems: [note] }
  }

  if not device.plans.any(plan => gives_steps(article, Reader { device, plan })) { return none }

  // What's left is either about other devices, or about plans that have no steps on any.
  is_about_others = menus.devices.any(other => neglect_of(article, other) is not none)
  problems: List<Note> = if is_about_others { [] } else { full.problems }
  works = findings.is_empty() and problems.is_empty()
  Verdict { outcome: if works { :passes } else { :fails_somewhere }, findings, problems }
}

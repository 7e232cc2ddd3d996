// Both editions know the names in both files, so neither is read quite as a plain run would read
// it. An article that plain runs show to have stopped passing is broken, whatever they show.
part of breaks

// `impact` is about `article`. `plain_findings` are those that only a plain run makes, in `plain`.
pub data Assessment {
  article: Article,
  impact: Impact,
  plain: Article = Article {},
  plain_findings: List<Finding> = [],
}

spec fn plain_outcome(extractor: Extractor, text: Str) -> Outcome {
  verdicts.due_outcome(extractor.menus, extractor.extract(text))
}

spec fn Release.makes_fail(self, text: Str) -> Bool {
  plain_outcome(@plain_earlier, text) is :passes
    and plain_outcome(@plain_later, text) is :fails_somewhere
}

pub fn Release.assess(self, text: Str) -> Assessment {
  // An article that passed before the release, and fails after it, is always called broken.
  claim if @makes_fail(text) { result.impact.effect is :broken }

  // Then everyone who's stuck in it is reported, and not only those who are newly stuck.
  claim if @makes_fail(text) {
    verdicts.reports_everyone(result.impact.findings, @later.menus, result.article.steps)
  }

  // Any other is judged by its editions alone.
  claim @makes_fail(text) or result.impact == compare(@read(text).0, @read(text).1)

  // Either way, whoever is reported does get stuck, and any path that's suggested is in their
  // menus.
  claim every finding in result.impact.findings {
    finding.is_sound(@later.menus, result.article.steps)
  }

  claim every finding in result.plain_findings {
    finding.is_sound(@later.menus, result.plain.steps)
  }

  (before, after) = @read(text)
  plain = @plain_later.extract(text)
  if verdicts.outcome(@plain_later.menus, plain) is :fails_somewhere
      and verdicts.outcome(@plain_earlier.menus, @plain_earlier.extract(text)) is :passes {
    return all_faults(after, plain)
  }

  Assessment { impact: compare(before, after), article: after.article }
}

fn all_faults(after: Edition, plain: Article) -> Assessment {
  now = verdicts.judge(after.menus, after.article)
  impact = Impact { effect: :broken, findings: now.findings, problems: now.problems }
  if plain == after.article { return Assessment { article: after.article, impact } }

  seen = verdicts.judge(after.menus, plain)
  problems = now.problems + seen.problems.filter(problem => not now.problems.has(problem))
  plain_findings = seen.findings.filter(
    later => not now.findings.any(first => after.stops_short(first, later, plain))
  )
  Assessment {
    article: after.article,
    impact: Impact { ..impact, problems },
    plain,
    plain_findings,
  }
}

// Whether this edition has the reader of a plain run's finding stuck by then, in the same
// directions. That's so if the plain run skipped a step whose name the release took away.
fn Edition.stops_short(self, first: Finding, later: Finding, plain: Article) -> Bool {
  if (first.device, first.plan) != (later.device, later.plan) { return false }
  (stuck, step) = (@article.steps[first.step], plain.steps[later.step])
  reader = Reader { device: @menus.devices[later.device], plan: later.plan }
  (stuck.line, stuck.offset else 0) <= (step.line, step.offset else 0)
    and not plain.steps[..later.step].any(
      each => each.action is :start_over | :pause
        and each.line > stuck.line
        and reader.is_told(each)
    )
}

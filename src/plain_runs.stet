// Both editions know the names in both files, so neither is read quite as a plain run would read
// it. An article that plain runs show to have stopped passing is broken, whatever they show.
part of breaks

// Each of these reads an article as a run without --since does, knowing only its own file's names.
type PlainRuns { earlier: Extractor, later: Extractor }

spec fn plain_outcome(extractor: Extractor, text: Str) -> Outcome {
  verdicts.due_outcome(extractor.menus, extractor.extract(text))
}

spec fn PlainRuns.stop_passing(self, text: Str) -> Bool {
  plain_outcome(@earlier, text) is :passes and plain_outcome(@later, text) is :fails_somewhere
}

// Returns the article as the later run reads it, if it fails there and passed the earlier one.
fn PlainRuns.newly_failing(self, text: Str) -> Article? {
  claim (result is not none) == @stop_passing(text)

  plain = @later.extract(text)
  if verdicts.outcome(@later.menus, plain) is not :fails_somewhere { return none }
  if verdicts.outcome(@earlier.menus, @earlier.extract(text)) is :passes { plain } else { none }
}

// Reports all that's wrong with the later edition, and then what only a plain run finds.
fn all_faults(after: Edition, plain: Article) -> Assessment {
  now = verdicts.judge(after.menus, after.article)
  own = Route { steps: after.article.steps, findings: now.findings }
  if plain == after.article {
    return Assessment { effect: :broken, problems: now.problems, routes: [own] }
  }

  seen = verdicts.judge(after.menus, plain)
  problems = now.problems + seen.problems.filter(problem => not now.problems.has(problem))
  findings = seen.findings.filter(
    later => not now.findings.any(first => after.stops_short(first, later, plain))
  )
  Assessment { effect: :broken, problems, routes: [own, Route { steps: plain.steps, findings }] }
}

// Whether this edition has the reader of a plain run's finding stuck by then, in the same
// directions. That's so if the plain run skipped a step whose name the release took away.
fn Edition.stops_short(self, first: Finding, later: Finding, plain: Article) -> Bool {
  if (first.device, first.plan) != (later.device, later.plan) { return false }
  (stuck, step) = (@article.steps[first.step], plain.steps[later.step])
  reader = Reader { device: @menus.devices[later.device], plan: later.plan }
  (stuck.line, stuck.offset else 0) <= (step.line, step.offset else 0)
    and not plain.steps[..later.step].any(
      each => each.action is :start_over | :pause
        and each.line > stuck.line
        and reader.is_told(each)
    )
}

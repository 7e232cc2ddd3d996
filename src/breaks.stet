// Works out what a release of the menus does to one article.
part plain_runs

import ./article { Article, Extractor, Note }
import ./beginnings
import ./menus { Device, Menus, Screen }
import ./names
import ./steps { Step }
import ./verdicts { Finding, Outcome }
import ./walk { Reader }

// An article as it's read with the menus before a release, or with those after it.
pub data Edition { menus: read Menus, article: Article }

// What's needed to read articles about the menus before a release and after it. The editions know
// the items' names in both files, so that a step isn't lost along with its item.
pub type Release { earlier: Extractor, later: Extractor, plain_runs: PlainRuns }

// `guessed` is `later` with guessed former names, which a plain run doesn't know.
pub fn Release.new(earlier: Menus, later: Menus, guessed: Menus) -> Release {
  Release {
    earlier: Extractor.also_knowing(earlier, others: guessed),
    later: Extractor.also_knowing(guessed, others: earlier),
    plain_runs: PlainRuns { earlier: Extractor(earlier), later: Extractor(later) },
  }
}

// Returns the editions before and after.
pub fn Release.read(self, text: Str) -> (Edition, Edition) {
  before = Edition { menus: @earlier.menus, article: @earlier.extract(text) }
  var after = Edition { menus: @later.menus, article: @later.extract(text) }
  beginnings.keep(before.menus, before.article.steps, @later.menus, edit after.article.steps)
  (before, after)
}

// One way to read an article's steps, and the readers who are reported as stuck in them.
pub data Route { steps: List<Step>, findings: List<Finding> }

// What's reported of one article. The first route is its later edition. A plain run adds another if
// it reads the article differently.
pub data Assessment { effect: Effect, problems: List<Note>, routes: List<Route> }
  where routes.size > 0

spec fn Assessment.impact(self) -> Impact {
  Impact { effect: @effect, findings: @routes[0].findings, problems: @problems }
}

pub fn Release.assess(self, text: Str) -> Assessment {
  // An article that passed before the release, and fails after it, is always called broken.
  claim if @plain_runs.stop_passing(text) { result.effect is :broken }

  // Then everyone who's stuck in it is reported, and not only those who are newly stuck.
  claim if @plain_runs.stop_passing(text) {
    verdicts.reports_everyone(result.routes[0].findings, @later.menus, result.routes[0].steps)
  }

  // Any other is judged by its editions alone.
  claim @plain_runs.stop_passing(text)
    or (result.routes.size == 1 and result.impact() == compare(@read(text).0, @read(text).1))

  // Either way, whoever is reported does get stuck, and any path that's suggested is in their
  // menus.
  claim every route in result.routes {
    every finding in route.findings { finding.is_sound(@later.menus, route.steps) }
  }

  (before, after) = @read(text)
  if @plain_runs.newly_failing(text) is some(plain) { return all_faults(after, plain) }
  Impact { effect, findings, problems } = compare(before, after)
  Assessment { effect, problems, routes: [Route { steps: after.article.steps, findings }] }
}

pub table Effect  | words: Str {
  broken          | "broken"
  mended          | "mended"
  already_failing | "already failing"
  unaffected      | "unaffected"
}

// The findings and the problems are those that the release is to blame for.
pub data Impact { effect: Effect, findings: List<Finding>, problems: List<Note> }

// One reader at one step, in terms that mean the same in both editions.
data Spot { device_key: Text, plan_key: Text, line: Int, offset: Int? }

fn Spot.new(reader: Reader, step: Step) -> Spot {
  Spot {
    device_key: reader.device.name.key(),
    plan_key: names.key(reader.plan),
    line: step.line,
    offset: step.offset,
  }
}

fn Edition.spot(self, finding: Finding) -> Spot {
  reader = Reader { device: @menus.devices[finding.device], plan: finding.plan }
  Spot(reader, @article.steps[finding.step])
}

fn gist(problem: Note) -> (Int, Text) { (problem.line, names.key(problem.text)) }

// A reader whose device and plan have these names gets stuck at a step that's written in this
// place.
spec fn Edition.strands(self, spot: Spot) -> Bool {
  any device in @menus.devices {
    any plan in device.plans {
      any at: Size, screen: Screen {
        Reader { device, plan }.gets_stuck(@article.steps, at, screen)
          and spot == spot_of(device, plan, @article.steps[at])
      }
    }
  }
}

spec fn spot_of(device: Device, plan: Text, step: Step) -> Spot {
  Spot {
    device_key: names.key(device.name.text),
    plan_key: names.key(plan),
    line: step.line,
    offset: step.offset,
  }
}

fn Edition.spots(self, findings: [Finding]) -> Set<Spot> {
  proved require every finding in findings { finding.is_sound(@menus, @article.steps) }
  proved require verdicts.reports_everyone(findings, @menus, @article.steps)
  claim every spot: Spot { result.has(spot) == @strands(spot) }
  claim every finding in findings { result.has(@spot(finding)) }
  claim result.is_empty() == findings.is_empty()

  Set.of(findings.map(finding => @spot(finding)))
}

pub fn compare(before: Edition, after: Edition) -> Impact {
  // Whatever else is wrong with the article, a reader who's stuck at a step is reported, unless
  // they were stuck there before.
  claim every position, device in after.menus.devices {
    every plan in device.plans {
      every at: Size, screen: Screen {
        if Reader { device, plan }.gets_stuck(after.article.steps, at, screen)
            and not before.strands(spot_of(device, plan, after.article.steps[at])) {
          result.findings.any(
            each => each.step == at and each.device == position and each.plan == plan
          )
        }
      }
    }
  }

  // Nobody else is, and any path that's suggested is in their menus after the release.
  claim every finding in result.findings {
    finding.is_sound(after.menus, after.article.steps)
      and not before.strands(
        spot_of(
          after.menus.devices[finding.device],
          finding.plan,
          after.article.steps[finding.step],
        )
      )
  }

  claim (result.effect is :broken)
    == not (result.findings.is_empty() and result.problems.is_empty())

  // An article that stops working is never let through, and one that's called mended does work.
  claim if verdicts.works_for_everyone(before.menus, before.article.steps)
      and not verdicts.works_for_everyone(after.menus, after.article.steps) {
    result.effect is :broken
  }

  claim if result.effect is :mended | :unaffected {
    verdicts.works_for_everyone(after.menus, after.article.steps)
      and after.article.problems.is_empty()
  }

  claim if identical(before, after) { result.effect is :already_failing | :unaffected }

  was = verdicts.judge(before.menus, before.article)
  now = verdicts.judge(after.menus, after.article)
  old_spots = before.spots(was.findings)
  old_problems = Set.of(was.problems.map(problem => gist(problem)))
  findings = now.findings.filter(finding => not old_spots.has(after.spot(finding)))
  problems = now.problems.filter(problem => not old_problems.has(gist(problem)))
  prove if identical(before, after) { identical(was, now) }
  prove if identical(before, after) { findings.is_empty() }
  prove every problem in was.problems { old_problems.has(gist(problem)) }
  prove if identical(before, after) { problems.is_empty() }
  effect: Effect = if not findings.is_empty() or not problems.is_empty() {
    :broken
  } else if now.outcome is :fails_somewhere {
    :already_failing
  } else if was.outcome is :fails_somewhere and now.outcome is :passes {
    :mended
  } else {
    :unaffected
  }

  Impact { effect, findings, problems }
}

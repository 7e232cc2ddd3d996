// Works out what a release of the menus does to one article.
import ./article { Article, Extractor, Note }
import ./beginnings
import ./menus { Menus }
import ./names
import ./steps { Step }
import ./verdicts { Finding }
import ./walk { Reader }

// An article as it's read with the menus before a release, or with those after it.
pub data Edition { menus: read Menus, article: Article }

// What's needed to read articles about the menus before a release and after it.
pub type Release { earlier: Extractor, later: Extractor }

pub fn Release.new(earlier: Menus, later: Menus) -> Release {
  Release { earlier: Extractor(earlier, others: later), later: Extractor(later, others: earlier) }
}

// Returns the editions before and after.
pub fn Release.read(self, text: Str) -> (Edition, Edition) {
  before = Edition { menus: @earlier.menus, article: @earlier.extract(text) }
  var after = Edition { menus: @later.menus, article: @later.extract(text) }
  beginnings.keep(before.menus, before.article.steps, @later.menus, edit after.article.steps)
  (before, after)
}

pub table Effect  | words: Str {
  broken          | "broken"
  mended          | "mended"
  already_failing | "already failing"
  unaffected      | "unaffected"
}

// The findings and the problems are those that are new with the release.
pub data Impact { effect: Effect, findings: List<Finding>, problems: List<Note> }

// One reader at one step, in terms that mean the same in both editions.
data Spot { device_key: Text, plan_key: Text, line: Int, offset: Int? }

fn Spot.new(reader: Reader, step: Step) -> Spot {
  Spot {
    device_key: reader.device.name.key(),
    plan_key: names.key(reader.plan),
    line: step.line,
    offset: step.offset,
  }
}

fn Edition.spot(self, finding: Finding) -> Spot {
  reader = Reader { device: @menus.devices[finding.device], plan: finding.plan }
  Spot(reader, @article.steps[finding.step])
}

fn gist(problem: Note) -> (Int, Text) { (problem.line, names.key(problem.text)) }

pub fn compare(before: Edition, after: Edition) -> Impact {
  was = verdicts.judge(before.menus, before.article)
  now = verdicts.judge(after.menus, after.article)
  old_spots = Set.of(was.findings.map(finding => before.spot(finding)))
  old_problems = Set.of(was.problems.map(problem => gist(problem)))
  findings = now.findings.filter(finding => not old_spots.has(after.spot(finding)))
  problems = now.problems.filter(problem => not old_problems.has(gist(problem)))
  effect: Effect = if not findings.is_empty() or not problems.is_empty() {
    :broken
  } else if now.outcome is :fails_somewhere {
    :already_failing
  } else if was.outcome is :fails_somewhere and now.outcome is :passes {
    :mended
  } else {
    :unaffected
  }

  Impact { effect, findings, problems }
}

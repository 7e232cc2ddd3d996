// Checks that a sentence which looks like a summary has steps that it sums up.
import ./menus { Menus }
import ./steps { Audience, Step }

pub data SentenceId { block_line: Int, position: Size }

pub data Summary {
  id: SentenceId,
  keys: List<Text>,  // of the names that it would try
  audience: Audience,
  has_lead_in: Bool,
  // A heading such as "Step 3: Turn off X" is tried only for want of a step under it. So it can't
  // be the reason that the sentence under it isn't tried.
  heading_line: Int?,
}

data Attempt { line: Int, audience: Audience }

// The sentences that were taken for summaries, and the steps that they may be summing up.
pub type Ledger {
  ruled_out: Set<SentenceId>,  // An earlier pass found that these sum up nothing.
  summaries: List<Summary> = [],
  attempts: Map<Text, List<Attempt>> = Map(),
  // A step has come since the last heading that wasn't "Step 2" or later, other than in a paragraph
  // that may sum up.
  pub follows_step: Bool = false,
}

pub fn Ledger.new(take ruled_out: Set<SentenceId>) -> Ledger { Ledger { ruled_out } }

pub fn Ledger.is_ruled_out(self, id: SentenceId) -> Bool { @ruled_out.has(id) }

pub fn Ledger.add_summary(edit self, take summary: Summary) { @summaries.push(summary) }

pub fn Ledger.add_steps(edit self, steps: [Step]) {
  for step in steps {
    :seek(target) = step.action else continue
    @attempts.get_or_insert(target.key, [])
      .push(Attempt { line: step.line, audience: step.audience })
  }
}

// Returns the sentences with a name that no step tries on any of their readers. If some of them
// have a lead-in it returns only those, since as prose they may have kept the steps from the
// readers of the others.
pub fn Ledger.unsupported(self, menus: Menus) -> List<SentenceId> {
  var found =
    @summaries.filter(summary => not summary.keys.all(key => @is_tried(menus, summary, key)))
  if found.any(summary => summary.has_lead_in) { found.retain(summary => summary.has_lead_in) }
  found.map(summary => summary.id)
}

fn Ledger.is_tried(self, menus: Menus, summary: Summary, key: Str) -> Bool {
  attempts = @attempts.get(key) else return false
  attempts.any(
    attempt => summary.heading_line != attempt.line
      and attempt.audience.shares_reader(summary.audience, menus)
  )
}

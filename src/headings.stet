// Goes through an article's passages, and keeps track of the headings that each is under.
part of article

spec fn has_heading(passages: [Passage], from: Int, to: Int) -> Bool {
  any at in from..to { passages.get(at)?.block.kind is some(:heading(_)) }
}

// A heading lasts until another that's no deeper, or until a comment of its own takes its place.
spec fn ends_heading(passages: [Passage], at: Int, heading: Int, level: Int) -> Bool {
  match passages.get(at)?.block.kind {
    some(:heading(other)) => other <= level
    some(:directive) => not has_heading(passages, heading + 1, at)
    else => false
  }
}

// Whether this passage is a heading that's still in force once those before `end` have been read.
spec fn is_in_force(passages: [Passage], heading: Int, end: Int) -> Bool {
  some(:heading(level)) = passages.get(heading)?.block.kind else return false
  heading < end and every at in heading + 1..end { not ends_heading(passages, at, heading, level) }
}

spec fn headings_admit(passages: [Passage], at: Int, audience: Audience) -> Bool {
  every heading, passage in passages {
    if is_in_force(passages, heading, at + 1) { passage.scope.admits(audience) }
  }
}

// A break is only added along with the next step, which may be under another heading. It seeks
// nothing, and unlike "Open the app" it comes from no sentence.
spec fn is_break(step: Step) -> Bool {
  step.action is :pause | :start_over and step.sentence.is_empty()
}

// The earlier steps are as they were, and the new ones are for nobody outside this audience.
spec fn adds_only_for(audience: Audience, before: [Step], after: [Step]) -> Bool {
  before.size <= after.size and every at, step in after {
    if at < before.size {
      step == before[at]
    } else {
      is_break(step) or step.audience.is_within(audience)
    }
  }
}

spec fn tracks(headings: Outline, passages: [Passage], end: Int) -> Bool {
  every heading, passage in passages {
    if passage.block.kind is :heading(level) and is_in_force(passages, heading, end) {
      headings.enforces(level, passage.scope)
        and (level < headings.depth() or not has_heading(passages, heading + 1, end))
    }
  }
}

spec fn allows(headings: Outline, audience: Audience) -> Bool {
  audience.is_within(headings.claimed)
    and headings.sections.all(section => section.scope.admits(audience))
}

// Returns, for the claims alone, the position of the passage that was being read as each step was
// added.
fn Builder.add_passages(edit self, passages: [Passage]) -> ProofOnly<List<Int>> {
  proved require @article.steps.is_empty() and allows(@headings, @lead_ins.claimed)

  // A step is for nobody whom the front matter, or any heading above it, leaves out.
  claim every at, step in @article.steps {
    is_break(step)
      or (step.audience.is_within(old @headings.claimed)
        and result.get(at) is some(origin)
        and 0 <= origin < passages.size
        and headings_admit(passages, origin, step.audience))
  }

  var context = Context {}
  spec var origins = List<Int>()
  for at in 0..passages.size {
    // Every heading in force has an open section, and the lead-ins start from readers they all
    // admit.
    invariant tracks(@headings, passages, at) and allows(@headings, @lead_ins.claimed)

    @enter(passages, at)
    @add_steps_of(passages[at], passages[at + 1..], edit context)
    spec origins += List.filled(@article.steps.size - origins.size, at)
  }

  proof_only(origins)
}

fn Builder.enter(edit self, passages: [Passage], at: Size) {
  proved require at < passages.size
    and tracks(@headings, passages, at)
    and allows(@headings, @lead_ins.claimed)
  claim tracks(@headings, passages, at + 1)
  claim allows(@headings, @lead_ins.claimed)
  claim headings_admit(passages, at, @lead_ins.claimed)
  claim @article.steps == old @article.steps and @headings.claimed == old @headings.claimed

  match passages[at].block.kind {
    :heading(level) => @add_heading(passages[at], level)
    :directive => @add_directive(passages[at])
    :item(_) | :paragraph => {}
  }
}

fn Builder.add_steps_of(edit self, passage: Passage, following: [Passage], edit context: Context) {
  claim @keeps_to_headings(old self)

  if not passage.rows.is_empty() {
    @add_table(passage, edit context)
  } else if passage.block.kind is :item(_) | :paragraph {
    @add_text(passage, following, edit context)
  }

  if following.first()?.block.kind is none | some(:heading(_)) { @finish_section(edit context) }
}

// Reading text leaves the headings alone, and adds steps only for their readers.
spec fn Builder.keeps_to_headings(self, before: Builder) -> Bool {
  identical(@headings, before.headings)
    and @lead_ins.claimed == before.lead_ins.claimed
    and adds_only_for(@lead_ins.claimed, before.article.steps, @article.steps)
}

fn Builder.add_heading(edit self, heading: Passage, level: Int) {
  @headings.open(Section { depth: level, line: heading.block.line, scope: heading.scope })
  @lead_ins = @headings.for_lead_ins()
  tokens = links.heading_words(heading.tokens)
  number = step_number(tokens)
  if number is not none
      or (level == markdown.bold_level and phrases.is_navigation_verb(word_at(tokens, 0))) {
    @step_heading = heading
  }

  if number is not none or level == markdown.bold_level or word_at(tokens, 0).to_int() is not none {
    @title = Title {
      note: Note { line: heading.block.line, text: quote(heading.tokens) },
      keys: phrases.read(@extractor.vocabulary, links.without_asides(heading.tokens)).keys(),
      first_step: @article.steps.size,
      first_note: @article.unchecked.size,
    }
  }

  if number is some(n) and n > 1 { return }
  @ledger.follows_step = false

  // "On your TV" may be one branch of directions that began above it.
  @add_break(heading.block.line, starts_over: not @extractor.is_for_readers(tokens))
}

// Whether a heading just names readers, with or without a link after them.
fn Extractor.is_for_readers(self, heading: [Token]) -> Bool {
  unlinked = heading[..(heading.find_last_where(token => token.kind is :word) else -1) + 1]
  @directory.is_heading_for_readers(heading) or @directory.is_heading_for_readers(unlinked)
}

// A heading that's numbered or in bold may be a step, so its items have to be tried or listed.
data Title { note: Note, keys: List<Text>, first_step: Size, first_note: Size }

fn Article.account_for(edit self, title: Title) {
  claim @steps == old @steps

  is_tried = title.keys.all(
    key => @steps[title.first_step..].any(
      step => step.action is :seek(target) and target.key == key
    )
  )
  is_listed = @unchecked[title.first_note..].any(note => note.line == title.note.line)
  if not is_tried and not is_listed { @unchecked.insert(title.first_note, title.note) }
}

fn Builder.finish_section(edit self, edit context: Context) {
  if @step_heading.take() is some(heading) { @add_text(heading, [], edit context) }
  if @title.take() is some(title) { @article.account_for(title) }
  @list = :outside

  // "Open Settings, then:" still leads on to a list under the next heading.
  context = Context { last: LastSentence { leads_on: context.last.leads_on } }
}

fn skips_section(directive: Block) -> Bool { directive.text.lower_ascii() == "none" }

// A `<!-- for: … -->` comment replaces what its heading says about the readers.
fn Builder.add_directive(edit self, directive: Passage) {
  @headings.overrule(directive.block.line, directive.scope, skips_section(directive.block))
  @lead_ins = @headings.for_lead_ins()
  if edit @breaks.last() is some(last) { last.audience = @lead_ins.claimed }
}

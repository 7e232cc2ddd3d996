// How far a lead-in such as "On your TV," reaches.
part of article

// What the lead-ins of one paragraph have left behind, as of the sentence that's being read.
type LeadInTrail {
  current: Scope? = none,   // that sentence's own lead-in
  in_a_row: Int = 0,        // how many sentences up to that one have had one
  remark: Section? = none,  // the remark that began the paragraph, while it may yet announce steps
  branches: Branches = Branches {},
}

// A new paragraph or item ends the lead-in of the one beside it, unless that introduced paragraphs.
fn Builder.end_lead_ins_before(edit self, depth: Int, context: Context) {
  @lead_ins.close(if context.lasting_depth == depth { depths.inside(depth) } else { depth })
}

// This comes before a sentence's steps, and narrows them if it has a lead-in.
fn Builder.open_lead_in(
  edit self,
  paragraph: Paragraph,
  sentence: Sentence,
  edit trail: LeadInTrail,
  edit context: Context,
) {
  (depth, tokens) = (paragraph.depth, sentence.tokens[..])
  trail.current =
    @extractor.directory.lead_in(tokens) else trail.branches.otherwise(tokens, sentence.alone)
  if trail.current is some(scope) {
    @lead_ins.open(Section { depth, line: tokens[0].line, scope })
    if context.lasting_depth == depth { context.lasting_depth = none }
    trail.in_a_row += 1
  } else {
    // After "On TV, …. On phones, …." the text is for everyone again.
    if trail.in_a_row > 1 { @lead_ins.close(depth) }
    trail.in_a_row = 0
  }
}

// This comes after a sentence's steps, and decides which lead-in covers the text after it.
fn Builder.settle_lead_ins(
  edit self,
  paragraph: Paragraph,
  sentence: Sentence,
  reading: Reading,
  edit trail: LeadInTrail,
  edit context: Context,
) {
  tokens = sentence.tokens[..]
  trail.branches.note(@lead_ins.claimed, tokens, trail.current, reading.has_instructions())
  if reading.has_instructions() or trail.current is not none { trail.remark = none }
  if trail.current is none {
    return @resume_remark(paragraph, tokens, edit trail, edit context)
  }

  if not passes_lead_in_on(sentence, reading) {
    @settle_bare_lead_in(paragraph, sentence, edit trail, edit context)
  }

  // A list after "On TV, …. On phones, …." is for everyone, unless the second introduces it.
  if trail.in_a_row > 1
      and sentence.is_last
      and not @extractor.introduces_steps(tokens, context.last) {
    @lead_ins.close(paragraph.depth)
  }
}

// A step keeps its lead-in open, and so does a command that points at a link if more follows it.
fn passes_lead_in_on(sentence: Sentence, reading: Reading) -> Bool {
  (reading.is_step() and not is_description(sentence.tokens, reading))
    or (reading.points_at_link and not sentence.is_last)
}

// A lead-in with no step of its own has to introduce some. One that only makes a remark, as "On TV,
// autoplay is always on" does, mustn't excuse other devices from the steps that follow.
fn Builder.settle_bare_lead_in(
  edit self,
  paragraph: Paragraph,
  sentence: Sentence,
  edit trail: LeadInTrail,
  edit context: Context,
) {
  if @extractor.introduces_steps(sentence.tokens, context.last) {
    return context.note_introduction(paragraph)
  }

  if sentence.is_first() and may_lead_to_steps(sentence.tokens) {
    trail.remark = @lead_ins.sections.last()
  }

  @lead_ins.close(paragraph.depth)
}

// In "On your TV, you can stop trailers. Follow these steps:", the remark introduces steps after
// all. This is given each later sentence, up to a step or a lead-in.
fn Builder.resume_remark(
  edit self,
  paragraph: Paragraph,
  tokens: [Token],
  edit trail: LeadInTrail,
  edit context: Context,
) {
  section = trail.remark.take() else return
  if @extractor.directory.looks_beyond(section.scope, tokens) { return }
  if ends_with_colon(tokens)
      or (announces_steps(tokens)
        and tokens.any(token => token.lower is "follow" | "use" | "here")) {
    context.note_introduction(paragraph)
    @lead_ins.open(section)
  } else {
    trail.remark = section
  }
}

// A lead-in that introduces paragraphs, and not a list, has to last beyond its own.
fn Context.note_introduction(edit self, paragraph: Paragraph) {
  if paragraph.precedes_paragraph { @lasting_depth = paragraph.depth }
}

// A link may be added after the colon, unless that's what the colon leads to.
fn ends_with_colon(tokens: [Token]) -> Bool {
  end = links.closing_start(tokens)
  if word_at(tokens, end - 1) != ":" { return false }
  end == tokens.size or not (recommends(tokens[..end]) or refers_elsewhere(tokens[..end]))
}

// "Follow these steps" does, but not "follow the steps in [another article]".
fn announces_steps(tokens: [Token]) -> Bool {
  at = tokens.find_where(token => token.lower == "steps") else return false
  word_at(tokens, at + 1) is not "in" | "at"
    or word_at(tokens, at + 2) == "order"
    or not tokens[at..].any(token => token.kind is :link(_))
}

// "On Xbox, see [a guide]" does, but not "On your TV, you can stop [trailers]".
fn refers_elsewhere(tokens: [Token]) -> Bool {
  link = tokens.find_last_where(token => token.kind is :link(_)) else return false
  word_at(tokens, link - 1) is "," | ":" | "in" | "at" | "to" or recommends(tokens[..link])
}

fn recommends(before_link: [Token]) -> Bool {
  not before_link.any(token => token.lower is "these" | "following" | "below")
    and before_link.any(
      token => token.lower is "see" | "read" | "visit" | "follow" | "check" | "learn" | "help"
        | "article" | "guide" | "related" | "instead"
    )
}

// Whether a sentence only says whom a link is for, as "On your TV: [More help]" does.
fn Extractor.addresses_link(self, tokens: [Token]) -> Bool {
  end = links.closing_start(tokens)
  end < tokens.size
    and word_at(tokens, end - 1) != ","
    and @directory.is_only_lead_in(tokens[..end])
}

// "TV: [TV help]" is an entry in a directory of articles, and so is a second such line in a row.
fn Extractor.introduces_steps(self, tokens: [Token], last: LastSentence) -> Bool {
  if announces_steps(tokens) { return true }
  if @addresses_link(tokens) {
    return scopes.addresses_readers(tokens) and not last.addresses_link
  }

  ends_with_colon(tokens) or @directory.is_only_lead_in(tokens)
}

// "On the web, trailers are **muted**" is a remark, though it's listed as a step that may be
// missed.
fn is_description(tokens: [Token], reading: Reading) -> Bool {
  reading.instructions.is_empty()
    and not reading.navigates
    and tokens.any(token => token.lower is "is" | "are")
    and not tokens.any(token => token.span is none and phrases.is_verb_word(token.lower))
}

// Steps aren't for the readers who were just sent away, or told what they can't do.
fn may_lead_to_steps(remark: [Token]) -> Bool {
  not refers_elsewhere(remark)
    and not remark.any(token => token.is_denial() or token.lower is "no" | "unavailable")
}

// The readers whom a paragraph's lead-ins have left out so far, while "Otherwise" would mean them.
type Branches { left_out: List<Audience>? = none }

fn Branches.note(edit self, everyone: Audience, tokens: [Token], lead_in: Scope?, has_steps: Bool) {
  // In "On TV, if it's blue, tap B", the "if" is what a later "Otherwise" answers.
  has_condition = tokens[if lead_in is none { 0 } else { 1 }..].any(token => token.lower == "if")
  if has_condition or not has_steps {
    @left_out = none
  } else if lead_in is some(scope) {
    @left_out = leave_out(@left_out.take() else [everyone], scope.narrow(everyone))
  }
}

// A scope can't list readers who differ in both device and plan, so then it leaves nobody out.
fn Branches.otherwise(self, tokens: [Token], reading: Reading) -> Scope? {
  left_out = try @left_out
  if reading.instructions.is_empty()
      and not ends_with_colon(tokens)
      and not announces_steps(tokens) {
    return none
  }

  turns_to_others = [
    "otherwise", "elsewhere", "if not ,", "if you don't ,", "if you aren't ,", "everyone else",
    "for everyone else",
  ].any(opening => sentences.phrase_end(tokens, 0, opening) is not none)
  if not turns_to_others { return none }
  if left_out is [rest] { Scope { devices: rest.devices, plans: rest.plans } } else { Scope {} }
}

// How far a lead-in such as "On your TV," reaches when its own sentence has no step.
part of article

// A link may be added after the colon, unless that's what the colon leads to.
fn ends_with_colon(tokens: [Token]) -> Bool {
  end = links.closing_start(tokens)
  if word_at(tokens, end - 1) != ":" { return false }
  end == tokens.size or not (recommends(tokens[..end]) or refers_elsewhere(tokens[..end]))
}

// "Follow these steps" does, but not "follow the steps in [another article]".
fn announces_steps(tokens: [Token]) -> Bool {
  at = tokens.find_where(token => token.lower == "steps") else return false
  word_at(tokens, at + 1) is not "in" | "at"
    or word_at(tokens, at + 2) == "order"
    or not tokens[at..].any(token => token.kind is :link(_))
}

// "On Xbox, see [a guide]" does, but not "On your TV, you can stop [trailers]".
fn refers_elsewhere(tokens: [Token]) -> Bool {
  link = tokens.find_last_where(token => token.kind is :link(_)) else return false
  word_at(tokens, link - 1) is "," | ":" | "in" | "at" | "to" or recommends(tokens[..link])
}

fn recommends(before_link: [Token]) -> Bool {
  not before_link.any(token => token.lower is "these" | "following" | "below")
    and before_link.any(
      token => token.lower is "see" | "read" | "visit" | "follow" | "check" | "learn" | "help"
        | "article" | "guide" | "related" | "instead"
    )
}

// Whether a sentence only says whom a link is for, as "On your TV: [More help]" does.
fn Extractor.addresses_link(self, tokens: [Token]) -> Bool {
  end = links.closing_start(tokens)
  end < tokens.size
    and word_at(tokens, end - 1) != ","
    and @directory.is_only_lead_in(tokens[..end])
}

// "TV: [TV help]" is an entry in a directory of articles, and so is a second such line in a row.
fn Extractor.introduces_steps(self, tokens: [Token], last: LastSentence) -> Bool {
  if announces_steps(tokens) { return true }
  if @addresses_link(tokens) {
    return scopes.addresses_readers(tokens) and not last.addresses_link
  }

  ends_with_colon(tokens) or @directory.is_only_lead_in(tokens)
}

// One that only makes a remark, as "On TV, autoplay is always on" does, mustn't excuse other
// devices from the steps that follow. So its section is ended, and returned.
fn Builder.settle_lead_in(
  edit self,
  tokens: [Token],
  depth: Int,
  precedes_paragraph: Bool,
  edit context: Context,
) -> Section? {
  if @extractor.introduces_steps(tokens, context.last) {
    if precedes_paragraph { context.lasting_depth = depth }
    return none
  }

  ended = copy try @lead_ins.sections.last()
  @lead_ins.close(depth)
  ended
}

// "On the web, trailers are **muted**" is a remark, though it's listed as a step that may be
// missed.
fn only_describes(tokens: [Token], reading: Reading) -> Bool {
  reading.instructions.is_empty()
    and not reading.navigates
    and tokens.any(token => token.lower is "is" | "are")
    and not tokens.any(token => token.span is none and phrases.is_verb_word(token.lower))
}

// Steps aren't for the readers who were just sent away, or told what they can't do.
fn may_lead_to_steps(remark: [Token]) -> Bool {
  not refers_elsewhere(remark)
    and not remark.any(token => token.is_denial() or token.lower is "no" | "unavailable")
}

// In "On your TV, you can stop trailers. Follow these steps:", the remark introduces steps after
// all. This is given each later sentence of a paragraph that begins with a remark, up to a step or
// a lead-in.
fn Builder.resume_remark(
  edit self,
  edit remark: Section?,
  tokens: [Token],
  precedes_paragraph: Bool,
  edit context: Context,
) {
  section = remark.take() else return
  if @extractor.directory.looks_beyond(section.scope, tokens) { return }
  if ends_with_colon(tokens)
      or (announces_steps(tokens)
        and tokens.any(token => token.lower is "follow" | "use" | "here")) {
    if precedes_paragraph { context.lasting_depth = section.depth }
    @lead_ins.open(section)
  } else {
    remark = section
  }
}

// The readers whom a paragraph's lead-ins have left out so far, while "Otherwise" would mean them.
type Branches { left_out: List<Audience>? = none }

fn Branches.note(edit self, everyone: Audience, tokens: [Token], lead_in: Scope?, has_steps: Bool) {
  // In "On TV, if it's blue, tap B", the "if" is what a later "Otherwise" answers.
  has_condition = tokens[if lead_in is none { 0 } else { 1 }..].any(token => token.lower == "if")
  if has_condition or not has_steps {
    @left_out = none
  } else if lead_in is some(scope) {
    @left_out = leave_out(@left_out.take() else [everyone], scope.narrow(everyone))
  }
}

// A scope can't list readers who differ in both device and plan, so then it leaves nobody out.
fn Branches.otherwise(self, tokens: [Token], reading: Reading) -> Scope? {
  left_out = try @left_out
  if reading.instructions.is_empty()
      and not ends_with_colon(tokens)
      and not announces_steps(tokens) {
    return none
  }

  turns_to_others = [
    "otherwise", "elsewhere", "if not ,", "if you don't ,", "if you aren't ,", "everyone else",
    "for everyone else",
  ].any(opening => sentences.phrase_end(tokens, 0, opening) is not none)
  if not turns_to_others { return none }
  if left_out is [rest] { Scope { devices: rest.devices, plans: rest.plans } } else { Scope {} }
}

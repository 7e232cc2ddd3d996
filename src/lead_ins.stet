// How far a lead-in such as "On your TV," reaches when its own sentence has no step.
part of article

fn ends_with_colon(tokens: [Token]) -> Bool { word_at(tokens, tokens.size - 1) == ":" }

// "Follow these steps" does, but not "follow the steps in [another article]".
fn announces_steps(tokens: [Token]) -> Bool {
  at = tokens.find_where(token => token.lower == "steps") else return false
  word_at(tokens, at + 1) is not "in" | "at"
    or not tokens[at..].any(token => token.kind is :link(_))
}

// "On Xbox, see [a guide]" does, but not "On your TV, you can stop [trailers]".
fn refers_elsewhere(tokens: [Token]) -> Bool {
  link = tokens.find_last_where(token => token.kind is :link(_)) else return false
  word_at(tokens, link - 1) is "," | ":" | "in" | "at" | "to"
    or tokens[..link].any(
      token => token.lower is "see" | "read" | "visit" | "follow" | "use" | "check" | "try"
        | "learn" | "help" | "article" | "guide" | "related" | "instead"
    )
}

// One that only makes a remark, as "On TV, autoplay is always on" does, mustn't excuse other
// devices from the steps that follow. So its section is ended, and returned.
fn Builder.settle_lead_in(
  edit self,
  tokens: [Token],
  depth: Int,
  precedes_paragraph: Bool,
) -> Section? {
  introduces = ends_with_colon(tokens)
    or announces_steps(tokens)
    or @extractor.directory.only_names_readers(tokens)
  if introduces {
    if precedes_paragraph { @lasting_depth = depth }
    return none
  }

  ended = copy try @outline.sections.last()
  @outline.close(depth)
  ended
}

// Steps aren't for the readers who were just sent away, or told what they can't do.
fn may_lead_to_steps(remark: [Token]) -> Bool {
  not refers_elsewhere(remark)
    and not remark.any(token => token.is_denial() or token.lower is "no" | "unavailable")
}

// In "On your TV, you can stop trailers. Follow these steps:", the remark introduces steps after
// all. This is given each later sentence of the remark's paragraph, up to a step or a lead-in.
fn Builder.resume_remark(
  edit self,
  edit remark: Section?,
  tokens: [Token],
  precedes_paragraph: Bool,
) {
  section = remark.take() else return
  if @extractor.directory.looks_beyond(section.scope, tokens) { return }
  if ends_with_colon(tokens)
      or (announces_steps(tokens)
        and tokens.any(token => token.lower is "follow" | "use" | "here")) {
    if precedes_paragraph { @lasting_depth = section.depth }
    @outline.open(section)
  } else {
    remark = section
  }
}

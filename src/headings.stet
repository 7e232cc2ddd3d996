// Goes through an article's passages, and keeps track of the headings that each is under.
part of article

fn Builder.add_passages(edit self, passages: [Passage]) {
  for at, passage in passages {
    match passage.block.kind {
      :heading(level) => @add_heading(passage, level)
      :directive => @add_directive(passage)
      :item(_) | :paragraph => @add_text(passage, passages[at + 1..])
    }

    if passages.get(at + 1)?.block.kind is none | some(:heading(_)) { @finish_section() }
  }
}

fn Builder.add_heading(edit self, heading: Passage, level: Int) {
  @headings.open(Section { depth: level, line: heading.block.line, scope: heading.scope })
  @lead_ins = Outline(@headings.audience())
  tokens = links.heading_words(heading.tokens)
  number = step_number(tokens)
  if number is not none
      or (level == markdown.bold_level
        and word_at(tokens, 0) is "open" | "go" | "choose" | "select" | "tap" | "click") {
    @step_heading = heading
  }

  if number is some(n) and n > 1 { return }

  // "On your TV" may be one branch of directions that began above it, even with a link after it.
  unlinked = tokens[..(tokens.find_last_where(token => token.kind is :word) else -1) + 1]
  is_branch = @extractor.directory.only_names_readers(tokens)
    or @extractor.directory.only_names_readers(unlinked)
  @add_break(heading.block.line, starts_over: not is_branch)
}

fn Builder.finish_section(edit self) {
  if @step_heading.take() is some(heading) { @add_text(heading, following: []) }
  @follows_step = false
  @follows_link_label = false
  @list = :outside
  @lasting_depth = none
}

fn skips_section(directive: Block) -> Bool { directive.text.lower_ascii() == "none" }

// A `<!-- for: … -->` comment replaces what its heading says about the readers.
fn Builder.add_directive(edit self, directive: Passage) {
  @headings.overrule(directive.block.line, directive.scope, skips_section(directive.block))
  @lead_ins = Outline(@headings.audience())
  if edit @breaks.last() is some(last) { last.audience = @lead_ins.claimed }
}

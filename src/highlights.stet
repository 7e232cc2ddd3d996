// Keeps track of who has just highlighted an item, since "Press OK" chooses it for them alone.
part of article

// Reads a sentence in the light of the step before it, which decides what "Press OK" does.
fn Builder.read_sentence(edit self, sentence: Sentence, number: Int?) -> Reading {
  (tokens, alone) = (sentence.tokens[..], sentence.alone)
  if @highlighting.is_empty() { return alone }
  scope = @extractor.directory.trailing_scope(tokens) else Scope {}
  audience = scope.narrow(@lead_ins.audience())
  starts_over = @breaks.any(each => each.starts_over) and @stated_join(tokens, number) is none
  follows_highlight =
    not starts_over and @highlighting.any(readers => not readers.shared_with(audience).is_empty())
  reading = if follows_highlight {
    phrases.read(@extractor.vocabulary, tokens, follows_highlight)
  } else {
    copy alone
  }

  // A step that can't be followed, such as "Press Down", ends a highlight too.
  if reading.instructions.is_empty() and (reading.is_vague or not reading.ends_on_highlight) {
    @highlighting = leave_out(@highlighting, audience)
  }

  reading
}

// "Press OK" can be followed only by those of its readers who have just highlighted an item.
fn Builder.add_confirmation(edit self, step: Step, sentence: Note) {
  proved require step.audience.is_within(@lead_ins.claimed)
  claim @keeps_to_headings(old self)

  var others: List<Audience> = [step.audience]
  for audience in @highlighting.map(readers => readers.shared_with(step.audience)) {
    if not audience.is_empty() { @add_step(Step { ..step, audience }) }
    others = leave_out(others, audience)
  }

  if not others.is_empty() { @article.unchecked.push_unique(sentence) }
}

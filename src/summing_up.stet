// Takes sentences for summaries. The Ledger then says which of them sum up nothing.
part of article

// Paragraphs that begin with "Step 1", "Step 2" and so on are a list too.
fn Passage.is_in_list(self) -> Bool {
  @block.is_in_list or (@block.kind is :paragraph and step_number(@tokens) is not none)
}

// Whether this is the kind of paragraph that a summary may stand in.
fn Builder.may_sum_up(self, passage: Passage, worded: [Sentence], following: [Passage]) -> Bool {
  if passage.block.kind is not :paragraph or passage.is_in_list() { return false }
  if worded.any(sentence => sentence.alone.navigates) { return false }
  not @ledger.follows_step
    or (following.first_where(each => each.block.kind is not :directive) is some(next)
      and next.is_in_list())
}

// Takes a sentence in such a paragraph for a summary, or returns false if it can't be one.
fn Builder.try_add_summary(edit self, sentence: Sentence, depth: Int) -> Bool {
  (tokens, keys) = (sentence.tokens[..], sentence.alone.keys())
  if keys.is_empty() or @ledger.is_ruled_out(sentence.id) or @is_skipped() { return false }
  var outline = copy @lead_ins
  if @extractor.directory.trailing_scope(tokens) is some(scope) {
    outline.open(Section { depth: depths.inside(depth), line: tokens[0].line, scope })
  }

  // A step whose readers can't be worked out has to fail its article.
  audience = outline.audience()
  if @doubt(outline, audience) is not none { return false }
  @ledger.add_summary(Summary {
    id: sentence.id,
    keys,
    audience,
    has_lead_in: @extractor.directory.lead_in(tokens) is not none,
    heading_line: @step_heading?.block.line,
  })

  true
}

// Notes the steps of a text that can have no summary, from `first_step` on, as what others sum up.
fn Builder.support_summaries(edit self, worded: [Sentence], first_step: Size) {
  @ledger.add_steps(@article.steps[first_step..])
  if worded.any(sentence => sentence.alone.instructions.any(each => each.action is not :pause)) {
    @ledger.follows_step = true
  }
}

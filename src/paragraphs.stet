// Reads a paragraph, an item of a list or a piece of a cell, one sentence at a time.
part of article

// What the text so far hands on to the next sentence. A table's cells have one of their own.
data Context {
  last: LastSentence = LastSentence {},
  lasting_depth: Int? = none,  // that of a lead-in which covers the paragraphs after it
}

data LastSentence {
  leads_on: Bool = false,        // It had a step, and ended with a colon.
  addresses_link: Bool = false,  // It was one like "On your TV: [a link]".
}

// What all the sentences of one such text have in common.
data Paragraph {
  kind: markdown.Kind,
  depth: Int,
  number: Int?,  // of the step that it is
  may_sum_up: Bool,
  precedes_paragraph: Bool,
}

data Sentence {
  id: SentenceId,
  note: Note,           // how a report quotes it
  tokens: List<Token>,  // without its asides
  alone: Reading,       // what it says, whatever came before it
  is_last: Bool,
}

fn Sentence.is_first(self) -> Bool { @id.position == 0 }

fn Builder.add_text(edit self, passage: Passage, following: [Passage], edit context: Context) {
  claim @keeps_to_headings(old self)

  block = passage.block
  depth = depths.of_block(block)
  @end_lead_ins_before(depth, context)
  all = sentences.split(passage.tokens).flat_map(tokens => @extractor.split_by_reader(tokens))
  number = if block.kind is :item(written) {
    written
  } else {
    passage.row_number else step_number(all.first() else return)
  }

  @count(block.line, number, ends_list: depth == 0 and number is none, last: context.last)
  worded = @extractor.worded_sentences(passage, all)
  paragraph = Paragraph {
    kind: block.kind,
    depth,
    number,
    may_sum_up: @may_sum_up(passage, worded, following),
    precedes_paragraph: following.first()?.block.kind == :paragraph,
  }

  (first_step, first_note) = (@article.steps.size, @article.unchecked.size)
  has_steps = @add_sentences(paragraph, worded, edit context)
  if not paragraph.may_sum_up { @support_summaries(worded, first_step) }
  is_accounted_for = has_steps or @article.unchecked.size > first_note
  if block.kind is :item(some(_)) and not is_accounted_for and all.first() is some(tokens) {
    @list_unread_step(Note { line: block.line, text: quote(tokens) })
  }
}

// Passes over the sentences that are only links.
fn Extractor.worded_sentences(self, passage: Passage, all: [List<Token>]) -> List<Sentence> {
  worded = all.filter(tokens => not links.are_all_links(tokens))
  List.filled_by(worded.size, at => {
    written = worded[at]
    tokens = links.without_asides(written)
    prefix = if at == 0 { passage.prefix[..] } else { "" }
    Sentence {
      id: SentenceId { block_line: passage.block.line, position: at },
      note: Note { line: written[0].line, text: prefix + quote(written) },
      alone: phrases.read(@vocabulary, tokens),
      tokens,
      is_last: at == worded.size - 1,
    }
  })
}

// Returns whether any of them has steps.
fn Builder.add_sentences(
  edit self,
  paragraph: Paragraph,
  worded: [Sentence],
  edit context: Context,
) -> Bool {
  claim @keeps_to_headings(old self)

  var trail = LeadInTrail {}, has_steps = false
  for sentence in worded {
    @open_lead_in(paragraph, sentence, edit trail, edit context)
    reading = @try_or_list(paragraph, sentence, context.last)
    @settle_lead_ins(paragraph, sentence, reading, edit trail, edit context)
    context.last = @extractor.hand_on(sentence.tokens, reading)
    if reading.has_instructions() { has_steps = true }
  }

  has_steps
}

fn Extractor.hand_on(self, tokens: [Token], reading: Reading) -> LastSentence {
  LastSentence {
    leads_on: reading.has_instructions()
      and word_at(tokens, links.closing_start(tokens) - 1) == ":",
    addresses_link: @addresses_link(tokens),
  }
}

// Adds a sentence's steps, or lists it as not checked, or both, or neither if it's prose. Returns
// how it was read, which for a summary is as prose.
fn Builder.try_or_list(
  edit self,
  paragraph: Paragraph,
  sentence: Sentence,
  last: LastSentence,
) -> Reading {
  claim @keeps_to_headings(old self)

  if paragraph.may_sum_up and @try_add_summary(sentence, paragraph.depth) {
    @article.unchecked.push(sentence.note)
    return Reading {}
  }

  reading = @read_sentence(sentence, paragraph.number)
  (first_step, first_note) = (@article.steps.size, @article.unchecked.size)
  if @is_unchecked(paragraph.kind, sentence.tokens, reading) {
    @article.unchecked.push(sentence.note)
  }

  if reading.has_instructions() {
    @add_instructions(sentence, reading, paragraph.depth, @join(paragraph, sentence, reading, last))
    if @article.unchecked.size == first_note { @note_choices(sentence.note, first_step) }
    if paragraph.number is not none { @list = :among_steps }
  }

  reading
}

// Whether a sentence has a step, or an item's name in bold or quotes, that won't be tried.
fn Builder.is_unchecked(self, kind: markdown.Kind, tokens: [Token], reading: Reading) -> Bool {
  if reading.is_vague or reading.points_at_link { return true }
  if not reading.instructions.is_empty()
      and (@is_skipped() or @extractor.directory.has_rival_conditions(tokens)) {
    return true
  }

  kind is not :heading(_)
    and @extractor.vocabulary.marked_items(tokens).any(key => not reading.named.has(key))
}

// A numbered item is a step to its readers, even if none could be read in it.
fn Builder.list_unread_step(edit self, take note: Note) {
  @article.unchecked.push(note)
  @highlighting = leave_out(@highlighting, @lead_ins.audience())
}

// Splits "Tap Profile on your phone, or open Settings on your TV" into a sentence for each device.
fn Extractor.split_by_reader(self, tokens: [Token]) -> List<List<Token>> {
  var parts = List<List<Token>>(), current = List<Token>()
  for at, token in tokens {
    if token.text is "and" | "or" | "but"
        and current.size <= sentences.reach
        and @second_opening(current, tokens[at + 1..].first_items(sentences.reach))
          is some(opening) {
      parts.push(replace(edit current, opening))
    } else {
      current.push(token)
    }
  }

  parts.push(current)
  parts
}

// If both halves can stand alone, returns the words that the second has to borrow from the first.
// That's the "by" of "by tapping Profile on your phone or opening Settings on your TV".
fn Extractor.second_opening(self, first: [Token], second: [Token]) -> List<Token>? {
  if not @stands_alone(first) { return none }
  if @stands_alone(second) { return List<Token>() }
  shared_word = try first.first_where(token => token.lower == "by")
  opening: List<Token> = [Token { ..shared_word, line: (try second.first()).line }]
  if @stands_alone(opening + second) { opening } else { none }
}

fn Extractor.stands_alone(self, written: [Token]) -> Bool {
  tokens = links.without_asides(written)
  (@directory.lead_in(tokens) else @directory.trailing_scope(tokens)) is not none
    and not phrases.read(@vocabulary, tokens).instructions.is_empty()
}

// Turns an article into a list of steps, each with the readers that it's for.
part choices, columns, headings, highlights, joins, lead_ins, run_ons, tables

import ./depths { TableDepths }
import ./labels { Vocabulary }
import ./links
import ./markdown { Addresses, Block, Document, Field, RunOn }
import ./menus { Menus }
import ./numbering { Piece }
import ./outline { Outline, Section }
import ./phrases { Reading }
import ./scopes { Directory, Scope }
import ./sentences { Token, quote, word_at }
import ./steps { Action, Audience, Step, Target }
import ./summaries { Ledger, SentenceId, Summary }
import ./walk { Position, Reader }

pub data Note { line: Int, text: Text }

// The devices or the plans that the front matter lists.
pub data Listed { line: Int, names: List<Text> }

pub data Article {
  devices: Listed? = none,
  plans: Listed? = none,
  steps: List<Step> = [],
  problems: List<Note> = [],   // why some of its steps or readers can't be worked out
  unchecked: List<Note> = [],  // sentences with a step or an item that isn't tried
}

// What's needed to read articles about one set of menus.
pub type Extractor { pub readonly menus: read Menus, vocabulary: Vocabulary, directory: Directory }

// `others` are the menus of another release, of which only the items' names are used.
pub fn Extractor.new(menus: Menus, others: Menus = Menus {}) -> Extractor {
  Extractor { menus, vocabulary: Vocabulary(menus, others), directory: Directory(menus) }
}

pub fn Extractor.extract(self, text: Str) -> Article {
  document = @document(text)
  everyone = Audience.everyone(@menus)
  var problems = List<Note>()
  if document.blocks.first_where(block => has_html_structure(block.text)) is some(block) {
    problems.push(Note {
      line: block.line,
      text: "HTML lists and paragraphs aren't read. Use Markdown",
    })
  }

  devices = listed(
    document.fields,
    "device",
    everyone.devices,
    edit problems,
    name => @directory.device(name),
  )
  plans =
    listed(document.fields, "plan", everyone.plans, edit problems, name => @directory.plan(name))
  claimed = Scope { devices: devices?.names, plans: plans?.names }.narrow(everyone)
  passages = document.blocks
    .chunks_by(block => block.table_line)
    .flat_map(blocks => @passages(document.addresses, blocks))

  // Whether a sentence is a step changes how the text around it is read. So all that look like
  // summaries are taken for prose, and the article is read again if some of them sum up nothing.
  var not_summaries = Set<SentenceId>()
  loop {
    var builder = Builder {
      extractor: self,
      article: Article { devices, plans, problems },
      headings: Outline(claimed, @menus.devices.size),
      lead_ins: Outline(claimed, @menus.devices.size),
      not_summaries,
    }

    _ = builder.add_passages(passages)
    unsupported = builder.ledger.unsupported(@menus)
    if unsupported.is_empty() {
      builder.article.settle(@menus, builder.choices)
      return builder.article
    }

    not_summaries.extend(unsupported)
  }
}

// `scope` is whom a heading or a `<!-- for: … -->` comment names. A table may be one
// passage, which has `rows` and no tokens.
data Passage {
  block: Block,
  tokens: List<Token>,
  scope: Scope = Scope {},
  rows: List<Row> = [],
  row_number: Int? = none,  // of the step that its row is, in a table
  prefix: Text = "",        // what's quoted before its first sentence
}

// The blocks are either the rows of one table, or none of them is a row.
fn Extractor.passages(self, addresses: Addresses, blocks: [Block]) -> List<Passage> {
  if blocks[0].table_line is not none and @table_passage(addresses, blocks) is some(whole) {
    return [whole]
  }

  blocks.filter_map(block => @passage(addresses, block))
}

fn Extractor.passage(self, addresses: Addresses, block: Block) -> Passage? {
  var passage = Passage { block, tokens: links.tokenize(@vocabulary, addresses, block) }
  if @is_heading_with_link(passage) { passage.block.kind = :heading(markdown.bold_level) }
  if passage.block.kind is :heading(level) {
    words = links.heading_words(passage.tokens)
    passage.scope = @directory.heading_scope(words)
    if passage.is_only_links() { return none }

    // "**Step 1**" is a subheading, so that it doesn't end the "**On your TV**" above it.
    if level == markdown.bold_level and step_number(words) is not none {
      passage.block.kind = :heading(level + 1)
    }
  } else if block.kind is :directive and not skips_section(block) {
    passage.scope = @directory.listed_scope(block.text)
  } else if passage.is_only_links() {
    return none
  }

  passage
}

// "**On your TV** ([more help])" is as much a heading as it is without the link.
fn Extractor.is_heading_with_link(self, passage: Passage) -> Bool {
  (block, tokens) = (passage.block, passage.tokens)
  if block.kind is not :paragraph or block.indent > 0 or not block.text.starts_with("**") {
    return false
  }

  last = tokens.find_where(token => token.ends_span) else return false
  end = if word_at(tokens, last + 1) == ":" { last + 2 } else { last + 1 }
  (title, rest) = (tokens[..end], tokens[end..])
  (title[end - 1].kind is :word or (title[end - 1].text == ":" and scopes.addresses_readers(title)))
    and links.are_all_links(rest)
    and links.closing_start(links.without_asides(rest)) == 0
    and @directory.only_names_readers(title)
}

// Such a passage is left out, so that it doesn't end the list or the section that it stands in.
fn Passage.is_only_links(self) -> Bool {
  if not links.are_all_links(@tokens) { return false }
  match @block.kind {
    :paragraph | :item(none) => true
    :heading(level) => level == markdown.bold_level and @scope.is_silent()
    :item(some(_)) | :directive => false
  }
}

// Steps in these would be missed, along with whom they're for.
fn has_html_structure(text: Str) -> Bool {
  lower = text.lower_ascii()
  ["<li>", "<li ", "<p>", "<body"].any(tag => lower.contains(tag))
}

fn listed(
  fields: [Field],
  noun: Str,
  all: [Text],
  edit problems: List<Note>,
  look_up: fn(Str) -> Text?,
) -> Listed? {
  matching = fields.filter(field => field.name.trim_suffix("s") == noun)
  var found = Listed { line: (try matching.first()).line, names: [] }
  for field in matching {
    if field.values.is_empty() {
      problems.push(Note { line: field.line, text: "no {noun} is listed" })
    }

    for value in field.values {
      if look_up(value) is some(name) {
        found.names.push_unique(name)
      } else if value.lower_ascii() == "all" {
        found.names = all
      } else {
        problems.push(Note {
          line: field.line,
          text: "the menus have no {noun} called \"{value}\"",
        })
      }
    }
  }

  found
}

// Splits "Tap Profile on your phone, or open Settings on your TV" into a sentence for each device.
fn Extractor.split_by_reader(self, tokens: [Token]) -> List<List<Token>> {
  var parts = List<List<Token>>(), current = List<Token>()
  for at, token in tokens {
    if token.text is "and" | "or" | "but"
        and current.size <= sentences.reach
        and @second_opening(current, tokens[at + 1..].first_items(sentences.reach))
          is some(opening) {
      parts.push(replace(edit current, opening))
    } else {
      current.push(token)
    }
  }

  parts.push(current)
  parts
}

// If both halves can stand alone, returns the words that the second has to borrow from the first.
// That's the "by" of "by tapping Profile on your phone or opening Settings on your TV".
fn Extractor.second_opening(self, first: [Token], second: [Token]) -> List<Token>? {
  if not @stands_alone(first) { return none }
  if @stands_alone(second) { return List<Token>() }
  shared_word = try first.first_where(token => token.lower == "by")
  opening: List<Token> = [Token { ..shared_word, line: (try second.first()).line }]
  if @stands_alone(opening + second) { opening } else { none }
}

fn Extractor.stands_alone(self, written: [Token]) -> Bool {
  tokens = links.without_asides(written)
  (@directory.lead_in(tokens) else @directory.trailing_scope(tokens)) is not none
    and not phrases.read(@vocabulary, tokens).instructions.is_empty()
}

// What the text so far hands on to the next sentence. A table's cells have one of their own.
data Context {
  last: LastSentence = LastSentence {},
  lasting_depth: Int? = none,  // that of a lead-in which covers the paragraphs after it
}

data LastSentence {
  leads_on: Bool = false,        // It had a step, and ended with a colon.
  addresses_link: Bool = false,  // It was one like "On your TV: [a link]".
}

type Builder {
  extractor: read Extractor,
  article: Article,
  headings: Outline,
  // These begin again under each heading, from its readers. So they can't end it or widen it.
  lead_ins: Outline,
  breaks: List<Break> = [],       // for the headings and lists that began since the last step
  step_heading: Passage? = none,  // one that's a step itself, unless there are steps under it
  title: Title? = none,
  list: NumberedList = :outside,
  highlighting: List<Audience> = [],  // the readers whose last step was to highlight an item
  choices: List<Choice> = [],
  not_summaries: Set<SentenceId>,
  ledger: Ledger = Ledger(),
  // A step has come since the last heading that wasn't "Step 2" or later, other than in a paragraph
  // that may sum up.
  follows_step: Bool = false,
}

fn Builder.add_text(edit self, passage: Passage, following: [Passage], edit context: Context) {
  claim @keeps_to_headings(old self)

  block = passage.block
  depth = depths.of_block(block)
  @lead_ins.close(if context.lasting_depth == depth { depths.inside(depth) } else { depth })
  all = sentences.split(passage.tokens).flat_map(tokens => @extractor.split_by_reader(tokens))
  number = if block.kind is :item(written) {
    written
  } else {
    passage.row_number else step_number(all.first() else return)
  }

  @count(block.line, number, ends_list: depth == 0 and number is none, last: context.last)
  var in_a_row = 0, is_accounted_for = false, remark: Section? = none, branches = Branches {}
  worded = all.filter(tokens => not links.are_all_links(tokens))
  readings = worded.map(tokens => phrases.read(@extractor.vocabulary, links.without_asides(tokens)))
  may_sum_up = @may_sum_up(passage, readings, following)
  precedes_paragraph = following.first()?.block.kind == :paragraph
  first_step = @article.steps.size
  for at, written in worded {
    tokens = links.without_asides(written)
    prefix = if at == 0 { passage.prefix[..] } else { "" }
    sentence = Note { line: written[0].line, text: prefix + quote(written) }
    lead_in = @extractor.directory.lead_in(tokens) else branches.otherwise(tokens, readings[at])
    if lead_in is some(scope) {
      @lead_ins.open(Section { depth, line: tokens[0].line, scope })
      if context.lasting_depth == depth { context.lasting_depth = none }
    } else if in_a_row > 1 {
      // After "On TV, …. On phones, …." the text is for everyone again.
      @lead_ins.close(depth)
    }

    in_a_row = if lead_in is none { 0 } else { in_a_row + 1 }
    id = SentenceId { block_line: block.line, position: at }
    is_summary = may_sum_up and @try_add_summary(id, tokens, readings[at], depth)
    reading = if is_summary { Reading {} } else { @read_sentence(tokens, number, readings[at]) }
    (steps_before, notes_before) = (@article.steps.size, @article.unchecked.size)
    if is_summary or @is_unchecked(block, tokens, reading) {
      is_accounted_for = true
      @article.unchecked.push(sentence)
    }

    has_steps = not reading.instructions.is_empty()
    branches.note(@lead_ins.claimed, tokens, lead_in, has_steps)
    if has_steps or lead_in is not none { remark = none }
    @resume_remark(edit remark, tokens, precedes_paragraph, edit context)
    if reading.is_step() and not only_describes(tokens, reading) {
      is_accounted_for = true
      @add_sentence(
        sentence,
        tokens,
        reading,
        depth,
        @join(tokens, reading, number, opens_block: at == 0, last: context.last),
      )
      if @article.unchecked.size == notes_before { @note_choices(sentence, steps_before) }
    } else if lead_in is not none and (not reading.points_at_link or at == worded.size - 1) {
      ended = @settle_lead_in(tokens, depth, precedes_paragraph, edit context)
      if at == 0 and may_lead_to_steps(tokens) { remark = ended }
    }

    if in_a_row > 1
        and at == worded.size - 1
        and not @extractor.introduces_steps(tokens, context.last) {
      @lead_ins.close(depth)
    }

    if has_steps and number is not none { @list = :among_steps }
    context.last = LastSentence {
      leads_on: has_steps and word_at(tokens, links.closing_start(tokens) - 1) == ":",
      addresses_link: @extractor.addresses_link(tokens),
    }
  }

  if not may_sum_up {
    @ledger.add_steps(@article.steps[first_step..])
    if readings.any(reading => reading.instructions.any(each => each.action is not :pause)) {
      @follows_step = true
    }
  }

  if block.kind is :item(some(_)) and not is_accounted_for and all.first() is some(tokens) {
    @article.unchecked.push(Note { line: block.line, text: quote(tokens) })
    @highlighting = leave_out(@highlighting, @lead_ins.audience())
  }
}

// Paragraphs that begin with "Step 1", "Step 2" and so on are a list too.
fn Passage.is_in_list(self) -> Bool {
  @block.is_in_list or (@block.kind is :paragraph and step_number(@tokens) is not none)
}

// Whether this is the kind of paragraph that a summary may stand in.
fn Builder.may_sum_up(self, passage: Passage, readings: [Reading], following: [Passage]) -> Bool {
  if passage.block.kind is not :paragraph or passage.is_in_list() { return false }
  if readings.any(reading => reading.navigates) { return false }
  not @follows_step
    or (following.first_where(each => each.block.kind is not :directive) is some(next)
      and next.is_in_list())
}

// Takes a sentence in such a paragraph for a summary, or returns false if it can't be one.
fn Builder.try_add_summary(
  edit self,
  id: SentenceId,
  tokens: [Token],
  reading: Reading,
  depth: Int,
) -> Bool {
  keys = reading.keys()
  if keys.is_empty() or @not_summaries.has(id) or @is_skipped() { return false }
  var outline = copy @lead_ins
  if @extractor.directory.trailing_scope(tokens) is some(scope) {
    outline.open(Section { depth: depths.inside(depth), line: tokens[0].line, scope })
  }

  // A step whose readers can't be worked out has to fail its article.
  audience = outline.audience()
  if @doubt(outline, audience) is not none { return false }
  @ledger.add_summary(Summary {
    id,
    keys,
    audience,
    has_lead_in: @extractor.directory.lead_in(tokens) is not none,
    heading_line: @step_heading?.block.line,
  })

  true
}

fn leave_out(groups: [Audience], audience: Audience) -> List<Audience> {
  groups.flat_map(group => group.without(audience).filter(rest => not rest.is_empty()))
}

fn Builder.is_skipped(self) -> Bool { @headings.sections.any(section => section.is_skipped) }

// Whether a sentence has a step, or an item's name in bold or quotes, that won't be tried.
fn Builder.is_unchecked(self, block: Block, tokens: [Token], reading: Reading) -> Bool {
  if reading.is_vague or reading.points_at_link { return true }
  if not reading.instructions.is_empty()
      and (@is_skipped() or @extractor.directory.has_rival_conditions(tokens)) {
    return true
  }

  block.kind is not :heading(_)
    and @extractor.vocabulary.marked_items(tokens).any(key => not reading.named.has(key))
}

fn Builder.add_sentence(
  edit self,
  sentence: Note,
  tokens: [Token],
  reading: Reading,
  depth: Int,
  join: Join,
) {
  claim @keeps_to_headings(old self)

  if reading.instructions.is_empty() or @is_skipped() { return }

  @step_heading = none
  if @extractor.directory.trailing_scope(tokens) is some(scope) {
    @lead_ins.open(Section { depth: depths.inside(depth), line: sentence.line, scope })
  }

  audience = @lead_ins.audience()
  if @problem(audience, sentence.line) is some(problem) {
    @article.problems.push_unique(problem)
  } else {
    @add_breaks(join)
    if join is :separate {
      @add_step(Step { line: sentence.line, sentence: sentence.text, audience, action: :pause })
    }

    for each in reading.instructions {
      step = Step {
        line: each.line,
        offset: each.offset,
        sentence: sentence.text,
        audience,
        action: each.action,
      }

      if each.action is :choose_last { @add_confirmation(step, sentence) } else { @add_step(step) }
    }

    if reading.ends_on_highlight { @highlighting.push(audience) }
  }

  @lead_ins.close(depths.inside(depth))
}

fn Builder.doubt(self, lead_ins: Outline, audience: Audience) -> Note? {
  doubt_in(@headings, audience) else doubt_in(lead_ins, audience)
}

fn doubt_in(outline: Outline, audience: Audience) -> Note? {
  for section in outline.sections {
    doubt = section.scope.doubt else continue
    is_settled = doubt is :maybe_a_topic(_) and audience.devices.size == 1
    if not is_settled { return Note { line: section.line, text: doubt.message() } }
  }

  none
}

fn Builder.problem(self, audience: Audience, line: Int) -> Note? {
  if @doubt(@lead_ins, audience) is some(note) { return note }
  if @extractor.menus.devices.any(
    device => device.plans.any(plan => audience.has(device.name.text, plan))
  ) {
    return none
  }

  Note { line, text: "the front matter and headings leave no device and plan for this step" }
}

fn Builder.add_step(edit self, take step: Step) {
  proved require is_break(step) or step.audience.is_within(@lead_ins.claimed)
  claim @keeps_to_headings(old self)

  if step.action is not :pause { @highlighting = leave_out(@highlighting, step.audience) }
  follows_break = @article.steps.last() is some(last)
    and last.action is :pause | :start_over
    and last.audience == step.audience
  if not (follows_break and step.action is :pause) { @article.steps.push(step) }
}

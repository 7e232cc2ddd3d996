// Turns an article into a list of steps, each with the readers that it's for.
part choices
part columns
part headings
part highlights
part joins
part lead_ins
part paragraphs
part run_ons
part summing_up
part tables

import ./depths { TableDepths }
import ./labels { Vocabulary }
import ./links
import ./markdown { Addresses, Block, Document, Field, RunOn }
import ./menus { Menus }
import ./numbering { Piece }
import ./outline { Outline, Section }
import ./phrases { Reading }
import ./scopes { Directory, Scope }
import ./sentences { Token, quote, word_at }
import ./steps { Action, Audience, Step, Target }
import ./summaries { Ledger, SentenceId, Summary }
import ./walk { Position, Reader }

pub data Note { line: Int, text: Text }

// The devices or the plans that the front matter lists.
pub data Listed { line: Int, names: List<Text> }

pub data Article {
  devices: Listed? = none,
  plans: Listed? = none,
  steps: List<Step> = [],
  problems: List<Note> = [],   // why some of its steps or readers can't be worked out
  unchecked: List<Note> = [],  // sentences with a step or an item that isn't tried
}

// What's needed to read articles about one set of menus.
pub type Extractor { pub readonly menus: read Menus, vocabulary: Vocabulary, directory: Directory }

pub fn Extractor.new(menus: Menus) -> Extractor {
  Extractor { menus, vocabulary: Vocabulary(menus), directory: Directory(menus) }
}

// `others` are the menus of another release, of which only the items' names are used.
pub fn Extractor.also_knowing(menus: Menus, others: Menus) -> Extractor {
  Extractor { menus, vocabulary: Vocabulary(menus, others), directory: Directory(menus) }
}

pub fn Extractor.extract(self, text: Str) -> Article {
  document = @document(text)
  everyone = Audience.everyone(@menus)
  var problems = List<Note>()
  if document.blocks.first_where(block => has_html_structure(block.text)) is some(block) {
    problems.push(Note {
      line: block.line,
      text: "HTML lists and paragraphs aren't read. Use Markdown",
    })
  }

  devices = listed(
    document.fields,
    "device",
    everyone.devices,
    edit problems,
    name => @directory.device(name),
  )
  plans =
    listed(document.fields, "plan", everyone.plans, edit problems, name => @directory.plan(name))
  claimed = Scope { devices: devices?.names, plans: plans?.names }.narrow(everyone)
  passages = document.blocks
    .chunks_by(block => block.table_line)
    .flat_map(blocks => @passages(document.addresses, blocks))

  // Whether a sentence is a step changes how the text around it is read. So all that look like
  // summaries are taken for prose, and the article is read again if some of them sum up nothing.
  var not_summaries = Set<SentenceId>()
  loop {
    var builder = Builder {
      extractor: self,
      article: Article { devices, plans, problems },
      headings: Outline(claimed, @menus.devices.size),
      lead_ins: Outline(claimed, @menus.devices.size),
      ledger: Ledger(ruled_out: not_summaries),
    }

    _ = builder.add_passages(passages)
    unsupported = builder.ledger.unsupported(@menus)
    if unsupported.is_empty() {
      builder.article.settle(@menus, builder.choices)
      return builder.article
    }

    not_summaries.extend(unsupported)
  }
}

// `scope` is whom a heading or a `<!-- for: … -->` comment names. A table may be one
// passage, which has `rows` and no tokens.
data Passage {
  block: Block,
  tokens: List<Token>,
  scope: Scope = Scope {},
  rows: List<Row> = [],
  row_number: Int? = none,  // of the step that its row is, in a table
  prefix: Text = "",        // what's quoted before its first sentence
}

// The blocks are either the rows of one table, or none of them is a row.
fn Extractor.passages(self, addresses: Addresses, blocks: [Block]) -> List<Passage> {
  if blocks[0].table_line is not none and @table_passage(addresses, blocks) is some(whole) {
    return [whole]
  }

  blocks.filter_map(block => @passage(addresses, block))
}

fn Extractor.passage(self, addresses: Addresses, block: Block) -> Passage? {
  var passage = Passage { block, tokens: links.tokenize(@vocabulary, addresses, block) }
  if @is_heading_with_link(passage) { passage.block.kind = :heading(markdown.bold_level) }
  if passage.block.kind is :heading(level) {
    words = links.heading_words(passage.tokens)
    passage.scope = @directory.heading_scope(words)
    if passage.is_only_links() { return none }

    // "**Step 1**" is a subheading, so that it doesn't end the "**On your TV**" above it.
    if level == markdown.bold_level and step_number(words) is not none {
      passage.block.kind = :heading(level + 1)
    }
  } else if block.kind is :directive and not skips_section(block) {
    passage.scope = @directory.listed_scope(block.text)
  } else if passage.is_only_links() {
    return none
  }

  passage
}

// "**On your TV** ([more help])" is as much a heading as it is without the link.
fn Extractor.is_heading_with_link(self, passage: Passage) -> Bool {
  (block, tokens) = (passage.block, passage.tokens)
  if block.kind is not :paragraph or block.indent > 0 or not block.text.starts_with("**") {
    return false
  }

  last = tokens.find_where(token => token.ends_span) else return false
  end = if word_at(tokens, last + 1) == ":" { last + 2 } else { last + 1 }
  (title, rest) = (tokens[..end], tokens[end..])
  (title[end - 1].kind is :word or (title[end - 1].text == ":" and scopes.addresses_readers(title)))
    and links.are_all_links(rest)
    and links.closing_start(links.without_asides(rest)) == 0
    and @directory.only_names_readers(title)
}

// Such a passage is left out, so that it doesn't end the list or the section that it stands in.
fn Passage.is_only_links(self) -> Bool {
  if not links.are_all_links(@tokens) { return false }
  match @block.kind {
    :paragraph | :item(none) => true
    :heading(level) => level == markdown.bold_level and @scope.is_silent()
    :item(some(_)) | :directive => false
  }
}

// Steps in these would be missed, along with whom they're for.
fn has_html_structure(text: Str) -> Bool {
  lower = text.lower_ascii()
  ["<li>", "<li ", "<p>", "<body"].any(tag => lower.contains(tag))
}

fn listed(
  fields: [Field],
  noun: Str,
  all: [Text],
  edit problems: List<Note>,
  look_up: fn(Str) -> Text?,
) -> Listed? {
  matching = fields.filter(field => field.name.trim_suffix("s") == noun)
  var found = Listed { line: (try matching.first()).line, names: [] }
  for field in matching {
    if field.values.is_empty() {
      problems.push(Note { line: field.line, text: "no {noun} is listed" })
    }

    for value in field.values {
      if look_up(value) is some(name) {
        found.names.push_unique(name)
      } else if value.lower_ascii() == "all" {
        found.names = all
      } else {
        problems.push(Note {
          line: field.line,
          text: "the menus have no {noun} called \"{value}\"",
        })
      }
    }
  }

  found
}

type Builder {
  extractor: read Extractor,
  article: Article,
  headings: Outline,
  // These begin again under each heading, from its readers. So they can't end it or widen it.
  lead_ins: Outline,
  breaks: List<Break> = [],       // for the headings and lists that began since the last step
  step_heading: Passage? = none,  // one that's a step itself, unless there are steps under it
  title: Title? = none,
  list: NumberedList = :outside,
  highlighting: List<Audience> = [],  // the readers whose last step was to highlight an item
  choices: List<Choice> = [],
  ledger: Ledger,
}

fn leave_out(groups: [Audience], audience: Audience) -> List<Audience> {
  groups.flat_map(group => group.without(audience).filter(rest => not rest.is_empty()))
}

fn Builder.is_skipped(self) -> Bool { @headings.sections.any(section => section.is_skipped) }

fn Builder.add_instructions(
  edit self,
  sentence: Sentence,
  reading: Reading,
  depth: Int,
  join: Join,
) {
  claim @keeps_to_headings(old self)

  if @is_skipped() { return }

  quoted = sentence.note
  @step_heading = none
  if @extractor.directory.trailing_scope(sentence.tokens) is some(scope) {
    @lead_ins.open(Section { depth: depths.inside(depth), line: quoted.line, scope })
  }

  audience = @lead_ins.audience()
  if @problem(audience, quoted.line) is some(problem) {
    @article.problems.push_unique(problem)
  } else {
    @add_breaks(join)
    if join is :separate {
      @add_step(Step { line: quoted.line, sentence: quoted.text, audience, action: :pause })
    }

    for each in reading.instructions {
      step = Step {
        line: each.line,
        offset: each.offset,
        sentence: quoted.text,
        audience,
        action: each.action,
      }

      if each.action is :choose_last { @add_confirmation(step, quoted) } else { @add_step(step) }
    }

    if reading.ends_on_highlight { @highlighting.push(audience) }
  }

  @lead_ins.close(depths.inside(depth))
}

fn Builder.doubt(self, lead_ins: Outline, audience: Audience) -> Note? {
  doubt_in(@headings, audience) else doubt_in(lead_ins, audience)
}

fn doubt_in(outline: Outline, audience: Audience) -> Note? {
  for section in outline.sections {
    doubt = section.scope.doubt else continue
    is_settled = doubt is :maybe_a_topic(_) and audience.devices.size == 1
    if not is_settled { return Note { line: section.line, text: doubt.message() } }
  }

  none
}

fn Builder.problem(self, audience: Audience, line: Int) -> Note? {
  if @doubt(@lead_ins, audience) is some(note) { return note }
  if @extractor.menus.devices.any(
    device => device.plans.any(plan => audience.has(device.name.text, plan))
  ) {
    return none
  }

  Note { line, text: "the front matter and headings leave no device and plan for this step" }
}

fn Builder.add_step(edit self, take step: Step) {
  proved require is_break(step) or step.audience.is_within(@lead_ins.claimed)
  claim @keeps_to_headings(old self)

  if step.action is not :pause { @highlighting = leave_out(@highlighting, step.audience) }
  follows_break = @article.steps.last() is some(last)
    and last.action is :pause | :start_over
    and last.audience == step.audience
  if not (follows_break and step.action is :pause) { @article.steps.push(step) }
}

// Splits an article into its front matter, headings, list items and paragraphs.
import ./names
import ./sentences

pub type Kind =
  | heading(level: Int)
  | item(number: Int?)
  | paragraph
  | directive  // The text is what follows "for:" in a comment.

// A block's text keeps its line breaks, so that each word's line can be worked out.
pub data Block {
  line: Int,
  offset: Int = 0,  // of its first token, which is past those of any block before it on its line
  indent: Int = 0,
  kind: Kind,
  text: Text,
  is_in_list: Bool = false,
  table_line: Int? = none,  // where its table begins, if it's a row of one
  cells: List<Text> = [],
}

pub data Field { line: Int, name: Text, values: List<Text> }

// What lines such as `[reset]: /help/12` define, by the key of the name in brackets.
pub type Addresses = Map<Text, Text>

// An unindented line that's read as part of the block before it, with any that it's wrapped onto.
pub data RunOn { line: Int, last_line: Int, text: Text, line_above: Text, is_in_item: Bool }

pub data Document {
  fields: List<Field>,
  blocks: List<Block>,
  addresses: Addresses,
  run_ons: List<RunOn>,
}

// Writers often use a line in bold as the smallest kind of heading.
pub const bold_level = 7

const blank = ascii_set(" \t")
const margin = ascii_set(" \t>")
const fence_signs = ascii_set("`~")
const rule_signs = ascii_set(" \t>|:-=+")
const digits = ascii_set("0123456789")
const yaml_wrapping = ascii_set(" \t[]\"'")

// Each line in `set_apart` is read as it would be after a blank one.
pub fn parse(text: Str, set_apart: Set<Int> = Set()) -> Document {
  lines = text.trim_prefix("\u{feff}").lines()
  body = front_matter_size(lines)
  var splitter = Splitter {}
  for index in body..lines.size {
    if set_apart.has(index + 1) { splitter.is_open = false }
    splitter.add_line(index + 1, lines[index], lines[index + 1..])
  }

  mark_lists(edit splitter.blocks, lines)
  Document {
    fields: parse_fields(lines[..body]),
    blocks: splitter.blocks,
    addresses: splitter.addresses,
    run_ons: splitter.run_ons,
  }
}

// A list holds its items and whatever is indented under them. This goes by the margins as they're
// written, since a block's `indent` counts a quotation's ">" and is 0 for code.
fn mark_lists(edit blocks: [Block], lines: [Str]) {
  var list_margin: Str? = none
  for edit block in blocks {
    line = lines[block.line - 1]
    if block.kind is :directive or line.is_blank() { continue }
    is_nested = list_margin is some(outer)
      and line.strip_prefix(outer) is some(rest)
      and rest.skip(0, blank) > 0
    if not is_nested {
      list_margin = if block.kind is :item(_) { line[..line.skip(0, margin)] } else { none }
    }

    block.is_in_list = list_margin is not none

    // A stray space doesn't put a paragraph deeper than the list that it introduces.
    if not block.is_in_list and block.indent == 1 and line.starts_with(" ") { block.indent = 0 }
  }
}

// Counts the lines up to the end of the front matter. A rule that's followed by prose, a heading or
// a list doesn't begin any.
fn front_matter_size(lines: [Str]) -> Size {
  start = lines.find_where(line => not line.is_blank()) else return 0
  if lines[start].trim() != "---" { return 0 }
  size = lines[start + 1..].find_where(line => line.trim() == "---" or line == "...") else return 0
  inside = lines[start + 1..start + 1 + size]
  if inside.all(line => is_yaml(line)) and inside.any(line => has_plain_key(line)) {
    start + size + 2
  } else {
    0
  }
}

fn is_yaml(line: Str) -> Bool {
  line.is_blank() or line.has(':') or line[0] is ' ' | '\t' | '-' | '#' | ']'
}

// "title:" has one, and "On your TV:" doesn't.
fn has_plain_key(line: Str) -> Bool { line.cut(':') is (key, some(_)) and key.words().count() == 1 }

// What's indented under a field, or listed under it, is part of its value.
fn parse_fields(lines: [Str]) -> List<Field> {
  var fields = List<Field>(), field_indent = Int.max_value()
  for index, written in lines {
    line = written.cut('#').0.trim()
    if line is "---" | "..." { continue }
    indent = written.skip(0, blank)
    if indent <= field_indent
        and not line.starts_with("- ")
        and line.cut(':') is (name, some(list)) {
      field_indent = indent
      fields.push(Field {
        line: index + 1,
        name: name.trim_chars(yaml_wrapping).lower_ascii(),
        values: parse_values(list),
      })
    } else if edit fields.last() is some(field) {
      field.values += parse_values(line.trim_prefix("- "))
    }
  }

  fields
}

fn parse_values(list: Str) -> List<Text> {
  list.split(',')
    .map(value => copy value.trim_chars(yaml_wrapping))
    .filter(value => not value.is_empty())
}

type Splitter {
  blocks: List<Block> = [],
  addresses: Addresses = Map(),
  run_ons: List<RunOn> = [],
  is_open: Bool = false,  // The next line may belong to the last block.
  fence: Text? = none,    // what opened the code block that this line is in
  is_in_comment: Bool = false,
  table_line: Int? = none,  // where the table begins that the next line may be a row of
}

// A code block or a comment that's never closed is read as text, or it would hide all that follows.
fn Splitter.add_line(edit self, line: Int, written: Str, later: [Str]) {
  if @fence is some(fence) {
    if closes_fence(written, fence) {
      @fence = none
    } else {
      // Readers see what's in a code block, so it may hold directions, but no headings.
      @blocks.push(Block { line, kind: :paragraph, text: written })
    }
  } else if not @is_in_comment
      and as_fence(written) is some((bullet, fence))
      and later.any(each => closes_fence(each, fence)) {
    @add_visible(line, bullet)
    @fence = fence
    @is_open = false
  } else {
    (visible, directive) = @strip_comments(written, later)

    // With a rule under its header, a table needs no "|" at the start of its rows.
    if later.first() is some(next) and next.has('|') and is_table_rule(next) and visible.has('|') {
      @table_line = @table_line else line
    }

    if written.is_blank() or not visible.is_blank() { @add_visible(line, visible) }
    if directive is some(text) { @start(Block { line, kind: :directive, text }) }
  }
}

// Returns what comes before a code block's fence, which may be an item's bullet, and the fence.
fn as_fence(written: Str) -> (Str, Str)? {
  start = try written.find_in(fence_signs)
  (bullet, rest) = (written[..start], written[start..])
  if not bullet.is_blank() and as_item(bullet.trim()) is not some((_, "")) { return none }
  size = if rest[0] == '`' { rest.skip(0, "`") } else { rest.skip(0, "~") }
  if size >= 3 and not rest[size..].has(rest[0]) { (bullet, rest[..size]) } else { none }
}

fn closes_fence(written: Str, fence: Str) -> Bool {
  text = written.trim()
  text.starts_with(fence) and text.bytes.all(byte => byte == text[0])
}

fn Splitter.strip_comments(edit self, written: Str, later: [Str]) -> (Text, Text?) {
  var visible = "", directive: Text? = none, rest: Str = written
  loop {
    (before, after) = rest.cut_text(if @is_in_comment { "-->" } else { "<!--" })
    if not @is_in_comment {
      visible.add(before)
    } else if before.trim().cut(':') is (word, some(readers)) and word.equals_no_case_ascii("for") {
      directive = readers.trim()
    }

    rest = after else return (visible, directive)
    if @is_in_comment or opens_comment(visible, rest, later) {
      @is_in_comment = not @is_in_comment
    } else {
      visible.add("<!--")
    }
  }
}

fn opens_comment(before: Str, after: Str, later: [Str]) -> Bool {
  is_in_code = before.count("`") % 2 == 1 and after.cut_text("-->").0.has('`')
  not is_in_code and (after.contains("-->") or later.any(line => line.contains("-->")))
}

fn Splitter.add_visible(edit self, line: Int, visible: Str) {
  start = visible.skip(0, margin)
  indent = start + 3 * visible[..start].count("\t")
  text = visible[start..].trim()
  table_line = @table_line.take()
  if text.is_empty() {
    @is_open = false
  } else if underline_level(text) is some(level) {
    if @is_open and edit @blocks.last() is some(block) and block.kind is :paragraph {
      block.kind = :heading(level)
      block.text = without_anchor(block.text)
    }

    @is_open = false
  } else if as_definition(text) is some((name, address)) {
    _ = @addresses.get_or_insert(names.key(name), address)
    @is_open = false
  } else if as_heading(text) is some((level, title)) {
    @start(Block { line, kind: :heading(level), text: title })
    if text.starts_with("<") { @add_visible(line, text[title.size..].trim()) }
  } else if as_item(text) is some((number, rest)) {
    @start(Block { line, indent, kind: :item(number), text: rest })
  } else if text.starts_with("|") or (table_line is not none and text.has('|')) {
    @table_line = table_line else line

    // A table's row reads like a sentence, as in "TV: Settings > Playback".
    @blocks.push(Block {
      line,
      indent,
      kind: :paragraph,
      text: text.trim_chars("|").replace("|", ":").trim(),
      table_line: @table_line,
      cells: split_cells(text),
    })

    @is_open = false
  } else if indent == 0 and is_bold_title(text) and not @is_mid_sentence() {
    @start(Block { line, kind: :heading(bold_level), text })
  } else if @is_open {
    @run_on(
      line,
      text,
      is_indented: not visible[..start].replace("> ", ">").trim_chars(">").is_empty(),
    )
  } else {
    @start(Block { line, indent, kind: :paragraph, text })
  }
}

fn Splitter.run_on(edit self, line: Int, text: Str, is_indented: Bool) {
  edit block = @blocks.last() else panic("a block is open")
  line_above = block.text.cut_last('\n').1 else block.text
  is_wrap = is_wrapped(line_above, text)
  if (is_wrap or line_above.ends_with(","))
      and edit @run_ons.last() is some(last)
      and last.last_line == line - 1 {
    last.text.add("\n{text}")
    last.last_line = line
  } else if not is_wrap and not is_indented {
    is_in_item = block.kind is :item(_)
    @run_ons.push(RunOn { line, last_line: line, text, line_above, is_in_item })
  }

  block.text.add("\n{text}")
}

// Whether a line plainly carries on the sentence above it. One that begins "iPhone" may not.
fn is_wrapped(line_above: Str, text: Str) -> Bool {
  word = text.cut(' ').0
  word == word.lower_ascii()
    and text[0].is_letter()
    and line_above.bytes.last() is not some('.' | ':' | '!' | '?')
}

fn Splitter.is_mid_sentence(self) -> Bool {
  @is_open
    and @blocks.last() is some(block)
    and block.kind is :paragraph
    and not block.text.ends_with(".")
}

fn Splitter.start(edit self, take block: Block) {
  if @blocks.last() is some(last) and last.line == block.line {
    block.offset = last.offset + last.text.size
  }

  @is_open = block.kind is :item(_) | :paragraph
  @blocks.push(block)
}

// The line under a table's header.
pub fn is_table_rule(text: Str) -> Bool {
  text.skip(0, rule_signs) == text.size and (text.has('-') or text.has('='))
}

// A "|" with a backslash before it is part of its cell.
fn split_cells(row: Str) -> List<Text> {
  var cells = List<Text>()
  for part in row.trim_prefix("|").trim_suffix("|").split('|') {
    if edit cells.last() is some(last) and last.ends_with("\\") {
      last.add("|{part}")
    } else {
      cells.push(part)
    }
  }

  cells
}

fn underline_level(text: Str) -> Int? {
  if text.size < 2 { return none }
  if text.bytes.all(byte => byte == '=') { return 1 }
  if text.bytes.all(byte => byte == '-') { 2 } else { none }
}

fn as_heading(text: Str) -> (Int, Str)? {
  if text.bytes is ['<', 'h' | 'H', digit, ..] and digit is '1'..='6' {
    end = text.find_bytes("</h{Char(digit)}>") else text.find_bytes("</H{Char(digit)}>")
    return (Int(digit - '0'), if end is some(at) { text[..at + "</h1>".size] } else { text })
  }

  level = text.skip(0, "#")
  if not 1 <= level <= 6 { return none }
  title = (try after_gap(text[level..])).trim_chars("#").trim()
  (level, without_anchor(title).trim_chars("#").trim())
}

// Readers don't see the "{#phone}" that gives a heading its address.
fn without_anchor(title: Str) -> Str {
  (before, some(inside)) =
    (title.strip_suffix("}") else return title).cut_last('{') else return title
  if inside.trim_prefix(":").trim().get(0) is some('#' | '.') { before.trim() } else { title }
}

fn as_definition(text: Str) -> (Str, Str)? {
  (name, some(rest)) = (try text.strip_prefix("[")).cut(']') else return none
  (address, title) = (try rest.strip_prefix(":")).trim().cut(' ')
  is_prose = title is some(words) and words.trim().get(0) is not some('"' | '\'' | '(')
  if address.is_empty() or is_prose { none } else { (name, address) }
}

fn as_item(text: Str) -> (Int?, Str)? {
  if text[0] is '-' | '*' | '+' { return (none, try after_gap(text[1..])) }
  if text.strip_prefix("•") is some(rest) { return (none, rest.trim()) }
  end = text.skip(0, digits)
  if text.get(end) is not some('.' | ')') { return none }
  (try text[..end].to_int(), try after_gap(text[end + 1..]))
}

// A marker only counts if a space or the end of the line follows it.
fn after_gap(rest: Str) -> Str? {
  if rest.is_empty() or blank.has(rest[0]) { rest.trim() } else { none }
}

fn is_bold_title(text: Str) -> Bool {
  opened = text.strip_prefix("**") else return false
  title = opened.trim_suffix(":").strip_suffix("**") else return false
  title.lower_ascii().trim_suffix(":") is not "note" | "tip" | "important" | "warning"
    and not title.ends_with(".")
    and not title.has('*')
    and not sentences.arrows.any(arrow => title.contains(arrow))
}

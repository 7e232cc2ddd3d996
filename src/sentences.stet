// Splits a block's text into sentences of words, noting which were in bold, in quotes or the like.
import html
import unicode
import ./phrases

pub type Kind =
  | word
  | arrow
  | punctuation
  | link(List<Token>)  // to another article

pub data Token {
  kind: Kind,
  text: Text,
  lower: Text,
  line: Int,
  offset: Int,  // It counts tokens, and tells this one from any other on its line.
  follows_space: Bool,
  begins_line: Bool,
  span: Size?,  // Tokens inside the same pair of marks have the same number.
  ends_span: Bool = false,
}

// Its own text is one that no word can have, so nothing that looks for words sees into it.
pub fn Token.link(words: [Token]) -> Token {
  Token { ..words[0], kind: :link(words), text: "link[]", lower: "link[]", span: none }
}

// Returns the offset of whatever comes next.
pub fn Token.end(self) -> Int {
  @offset + (if @kind is :link(words) { words.size } else { 1 })
}

pub fn Token.is_capitalized(self) -> Bool {
  @text.decode_char(0) is some((first, _)) and not unicode.is_lower(first)
}

pub fn Token.is_denial(self) -> Bool {
  @lower is "not" | "cannot" | "never" or @lower.ends_with("n't")
}

pub fn is_dash(word: Str) -> Bool { word is "-" | "–" | "—" }

// How many tokens a rule may look at from one word. Without a limit, a rule that's tried at each
// "and" or "on" would take minutes on one very long line.
pub const reach = 200

// Returns the token at a position in lower case, or "" past either end.
pub fn word_at(tokens: [Token], at: Int) -> Str {
  if tokens.get(at) is some(token) { token.lower } else { "" }
}

// Returns where a phrase in lower case ends, if it begins at `start`.
pub fn phrase_end(tokens: [Token], start: Size, phrase: Str) -> Size? {
  var at = start
  for word in phrase.words() {
    if word_at(tokens, at) != word { return none }
    at += 1
  }

  at
}

// Returns the tokens as a reader sees them, with the text of their links.
pub fn quote(tokens: [Token]) -> Text {
  var shown = List<Token>()
  for token in tokens {
    if token.kind is :link(words) { shown.extend(words) } else { shown.push(token) }
  }

  spell(shown)
}

pub fn spell(tokens: [Token]) -> Text {
  var text = ""
  for at, token in tokens {
    if at > 0 and token.follows_space { text.push(' ') }
    text.add(token.text)
  }

  text
}

pub fn split(tokens: [Token]) -> List<List<Token>> {
  var sentences = List<List<Token>>(), current = List<Token>()
  for at, token in tokens {
    if token.follows_space and not current.is_empty() and begins_sentence(tokens, at, current) {
      sentences.push(replace(edit current, []))
    }

    is_semicolon = token.text == ";"
    current.push(token)
    if is_semicolon { sentences.push(replace(edit current, [])) }
  }

  if not current.is_empty() { sentences.push(current) }
  sentences
}

fn begins_sentence(tokens: [Token], at: Size, before: [Token]) -> Bool {
  token = tokens[at]
  match token.kind {
    :word =>
      token.is_capitalized() and (is_finished(before) or begins_command_line(tokens, at, before))
    :link(_) => is_finished(before) or (token.begins_line and before.last()?.text == ":")
    :arrow | :punctuation => false
  }
}

// Plain text often has a step on each line, and no full stops.
fn begins_command_line(tokens: [Token], at: Size, before: [Token]) -> Bool {
  token = tokens[at]
  if not token.begins_line or token.span is not none or token.text == token.text.upper_ascii() {
    return false
  }

  rest = tokens[at + 1..].first_items(reach)
  line_end = at + 1 + (rest.find_where(each => each.begins_line) else rest.size)
  phrases.opens_with_command(tokens[at..line_end]) and not awaits_name(before)
}

// After one of these a line was only wrapped, even if it goes on with a name such as "Change plan".
pub fn awaits_name(before: [Token]) -> Bool {
  last = before.last() else return false
  word = if before.size == 1 { last.lower } else { last.text }
  last.kind is :arrow
    or ((word is "the" | "your" | "to" | "under" or phrases.is_choosing_verb(word))
      and word_at(before, before.size - 2) is not "press" | "hit")
}

// If these end with "([a link])" or "(see [a link])", returns where that begins.
pub fn aside_start(tokens: [Token]) -> Size? {
  link = tokens.size - 2
  if word_at(tokens, link + 1) != ")" or tokens.get(link)?.kind is not some(:link(_)) {
    return none
  }

  start = if word_at(tokens, link - 1) == "see" { link - 2 } else { link - 1 }
  if word_at(tokens, start) == "(" { Size.of(start) } else { none }
}

fn is_finished(tokens: [Token]) -> Bool {
  if tokens.last()?.kind is some(:link(words)) { return tokens.size == 1 or is_finished(words) }
  if aside_start(tokens) is some(start) { return start == 0 or is_finished(tokens[..start]) }
  word_at(tokens, tokens.size - 1) is "." | "!" | "?"
    and word_at(tokens, tokens.size - 2) is not "e.g" | "i.e"
}

// A reference's address is given elsewhere in the article. If it isn't, that's no link.
pub type Destination = address(Text) | reference(Text)

// `start` and `end` are the positions of the tokens that a reader would click on.
pub data Link { start: Size, end: Size, destination: Destination }

pub fn tokenize(text: Str, line: Int) -> List<Token> { tokens_and_links(text, line).0 }

pub fn tokens_and_links(text: Str, line: Int, offset: Int = 0) -> (List<Token>, List<Link>) {
  unescaped = html.unescape(text)
  var scanner = Scanner { rest: unescaped, line, offset }
  while scanner.rest.decode_char(0) is some((char, _)) { scanner.scan(char) }
  (scanner.tokens, scanner.links)
}

table Mark            | opener: Str | closer: Str {
  stars               | "**"        | "**"
  underscores         | "__"        | "__"
  star                | "*"         | "*"
  underscore          | "_"         | "_"
  code                | "`"         | "`"
  quotes              | "\""        | "\""
  single_quotes       | "'"         | "'"
  curly_quotes        | "“"         | "”"
  curly_single_quotes | "‘"         | "’"
  bold                | "<b>"       | "</b>"
  strong              | "<strong>"  | "</strong>"
  key                 | "<kbd>"     | "</kbd>"
}

pub const arrows: List<Text> = [
  ">>",
  ">",
  "->",
  "-->",
  "=>",
  "→",
  "›",
  "»",
  "▸",
  "⇒",
  "⟶",
  "➔",
  "➜",
  "➡\u{fe0f}",
  "➡",
]

type Scanner {
  rest: Str,
  line: Int,
  offset: Int,  // of the first token
  tokens: List<Token> = [],
  open: List<(Mark, Size)> = [],  // each with the position of its first token
  follows_space: Bool = false,
  begins_line: Bool = false,
  links: List<Link> = [],
  brackets: List<Size> = [],     // the position of the first token in each that's open
  anchor: (Size, Text)? = none,  // the same for an `<a>` tag, with its address
}

fn Scanner.scan(edit self, char: Char) {
  if char.is_space() or char == '\u{a0}' {
    if char == '\n' {
      @line += 1
      @begins_line = true
    }

    @follows_space = true
    @skip(char.utf8_size())
  } else if @closing_mark() is some(mark) {
    _ = @open.pop()
    if edit @tokens.last() is some(last) { last.ends_span = true }
    @skip(mark.closer.size)
  } else if @opening_mark() is some(mark) {
    @open.push((mark, @tokens.size))
    @skip(mark.opener.size)
  } else if markup_size(@rest) is some(size) {
    @note_link(@rest[..size])
    if is_line_break(@rest[..size]) {
      @follows_space = true
      @begins_line = true
    }

    @skip(size)
  } else if arrows.first_where(arrow => @rest.starts_with(arrow)) is some(arrow) {
    @emit(:arrow, arrow.size)
  } else if char is '.' | ',' | ':' | ';' | '!' | '?' | '(' | ')' | '-' | '–' | '—' | '…' | '"' {
    @emit(:punctuation, char.utf8_size())
  } else {
    @emit(:word, if is_word_char(char) { word_size(@rest) } else { char.utf8_size() })
  }
}

fn Scanner.skip(edit self, size: Size) { @rest = @rest[size..] }

fn Scanner.emit(edit self, kind: Kind, size: Size) {
  text = copy @rest[..size]
  lower = text.lower_ascii().replace("’", "'")
  span = @open.last().map(((_, first)) => first)
  @tokens.push(Token {
    kind,
    text,
    lower,
    line: @line,
    offset: @offset + @tokens.size,
    follows_space: @follows_space,
    begins_line: @begins_line,
    span,
  })

  @follows_space = false
  @begins_line = false
  @skip(size)
}

// Keeps track of the markup that begins or ends a link.
fn Scanner.note_link(edit self, markup: Str) {
  end = @tokens.size
  if markup == "[" {
    @brackets.push(end)
  } else if markup.starts_with("]") and @brackets.pop() is some(start) {
    destination: Destination = if markup.strip_prefix("](") is some(rest) {
      :address(first_word(rest.trim_suffix(")")))
    } else if markup is "]" | "][]" {
      :reference(spell(@tokens[start..]))
    } else {
      :reference(markup.trim_prefix("][").trim_suffix("]"))
    }

    @links.push(Link { start, end, destination })
  } else if markup.lower_ascii().cut_text("href=").1 is some(rest) {
    @anchor = (end, first_word(rest.trim_suffix(">")).trim_chars(quotes))
  } else if markup.equals_no_case_ascii("</a>") and @anchor.take() is some((start, address)) {
    @links.push(Link { start, end, destination: :address(address) })
  }
}

const quotes = ascii_set("\"'")

fn first_word(text: Str) -> Text { text.words().first() else "" }

fn Scanner.closing_mark(self) -> Mark? {
  (mark, _) = try @open.last()
  if @rest.starts_with(mark.closer) { mark } else { none }
}

// A mark that touches the word before it, as in `55"` or `Premium*`, opens nothing.
fn Scanner.opening_mark(self) -> Mark? {
  mark = try Mark.all.first_where(each => @rest.starts_with(each.opener))
  touches_word = not @follows_space and @tokens.last()?.kind == :word
  if not touches_word and @rest[mark.opener.size..].contains(mark.closer) { mark } else { none }
}

// Measures the markup that readers don't see, such as a link's address or an HTML tag.
fn markup_size(text: Str) -> Size? {
  // An address is the same place with or without these.
  for prefix in ["https://", "http://", "www."] {
    if text.starts_with(prefix) { return prefix.size }
  }

  match text.bytes {
    ['!', '[', ..] => {
      end = try text.find(']')
      end + (markup_size(text[end..]) else 1)
    }
    [']', '(', ..] => (try text.find(')')) + 1
    [']', '[', ..] => (try text[1..].find(']')) + 2
    ['<', 'a'..='z' | 'A'..='Z' | '/', ..] => (try text.find('>')) + 1
    ['[' | ']' | '*' | '\\', ..] => 1
    else => none
  }
}

fn is_line_break(markup: Str) -> Bool { markup.lower_ascii().replace(" ", "") is "<br>" | "<br/>" }

fn is_word_char(char: Char) -> Bool {
  unicode.is_letter(char) or unicode.is_digit(char) or unicode.category(char).label.starts_with("M")
}

// A word may have punctuation inside it, as "Wi-Fi", "don't" and "streamly.example" do.
fn word_size(text: Str) -> Size {
  var size: Size = 0
  while text.decode_char(size) is some((char, width)) {
    joins = char is '-' | '\'' | '’' | '.' | '_'
      and text.decode_char(size + width) is some((next, _))
      and is_word_char(next)
    if not joins and not is_word_char(char) { break }
    size += width
  }

  size
}

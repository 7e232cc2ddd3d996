// Finds the list in a table's cell, such as "1. Open Settings 2. Select Viewing". Markdown can't
// put its items on lines of their own.
import ./phrases
import ./sentences { Token, word_at }

// An item, or with no number, the text before the first.
pub data Piece { number: Int?, tokens: List<Token> }

// What may be an item's number: "2.", "2)", "(2)", "Step 2:" or just "2".
// `word` is the "Open" of "2.Open", which is all one token.
data Marker {
  number: Int,
  start: Size,
  end: Size,
  signs: (Text, Text),
  begins_line: Bool,
  word: Token? = none,
}

pub fn split(cell: [Token]) -> List<Piece> {
  var markers = List<Marker>()
  for at in 0..cell.size {
    if marker_at(cell, at) is some(marker) { markers.push(marker) }
  }

  // "1.x or 2.x" has no item in it.
  if markers.all(marker => marker.word is some(word) and not may_begin_step(word)) {
    markers.clear()
  }

  var pieces = List<Piece>(), last: Marker? = none
  for at, marker in markers {
    is_item = marker.begins_line
      or if last is some(previous) {
        carries_on(previous, marker, markers[at + 1..].first_items(sentences.reach))
      } else {
        marker.number == 1 and cell[marker.start - 1].kind is :punctuation
      }

    if not is_item { continue }
    pieces.push(piece_after(last, cell[..marker.start]))
    last = marker
  }

  pieces.push(piece_after(last, cell))
  pieces.filter(piece => not piece.tokens.is_empty())
}

fn may_begin_step(word: Token) -> Bool { word.is_capitalized() or phrases.is_verb_word(word.lower) }

fn piece_after(marker: Marker?, cell: [Token]) -> Piece {
  var tokens = copy cell[(marker?.end else 0)..]
  if marker?.word is some(word) { tokens.insert(0, word) }
  Piece { number: marker?.number, tokens }
}

// In "1. Select Profile 2. Wait.<br>2. Select Viewing", the first 2 is part of a name.
fn carries_on(previous: Marker, marker: Marker, later: [Marker]) -> Bool {
  marker.number - 1 == previous.number
    and marker.signs == previous.signs
    and later.first_where(each => each.begins_line)?.number != marker.number
}

fn marker_at(cell: [Token], at: Size) -> Marker? {
  (digits, rest) = cell[at].text.cut('.')
  number = try Size.of(try digits.to_int())
  word = rest.map(text => Token { ..cell[at], text, lower: cell[at].lower[digits.size + 1..] })
  (before, after) = (word_at(cell, at - 1), if word is none { word_at(cell, at + 1) } else { "." })
  opener = if before is "(" | "step" { before } else { "" }
  closer = if after is "." | ")" | ":" { after } else { "" }
  start = if opener.is_empty() { at } else { at - 1 }
  end = if closer.is_empty() or word is not none { at + 1 } else { at + 2 }
  if word is some(first) and first.text[0].is_digit() { return none }
  next: read Token = if word is some(first) { first } else { try cell.get(end) }
  begins_line = start == 0 or cell[start].begins_line
  is_in_name =
    not begins_line and cell[start].span is not none and cell[start].span == cell[start - 1].span
  if is_in_name or next.kind is :arrow | :punctuation or next.text.to_int() is not none {
    return none
  }

  // "5 minutes later" has no item in it.
  if closer.is_empty() and not (next.is_capitalized() and phrases.is_verb_word(next.lower)) {
    return none
  }

  Marker { number, start, end, signs: (opener, closer), begins_line, word }
}

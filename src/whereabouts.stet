// Words that say where an item is without naming a screen, as in "tap Profile at the bottom, then
// Settings". They give no step, but the command may go on after them.
part of phrases

// `is_on_screen` is true of "at the top", and not of "on your TV".
data Whereabouts { end: Size, is_on_screen: Bool }

// A word that may name a screen may also just say where to look, as in "in the corner".
fn is_locative(word: Str) -> Bool {
  is_place_preposition(word)
    or word is "at" | "near" | "beside" | "along" | "across" | "toward" | "towards" | "beneath"
      | "underneath" | "above" | "below"
}

fn is_side(word: Str) -> Bool {
  word.cut('-').0 is "top" | "bottom" | "left" | "right" | "upper" | "lower" | "above" | "below"
}

fn is_part_of_screen(word: Str) -> Bool {
  is_side(word)
    or word is "corner" | "side" | "center" | "centre" | "middle" | "end" | "screen" | "page"
      | "window" | "menu" | "list" | "row" | "column" | "panel" | "bar" | "sidebar" | "toolbar"
      | "header" | "footer" | "dropdown" | "tabs" | "navigation"
}

fn Parser.begins_whereabouts(self, at: Size) -> Bool {
  word = word_at(@tokens, at)
  is_locative(word)
    or (is_side(word) and not @tokens[at].is_capitalized())
    or phrase_end(@tokens, at, "next to") is not none
    or phrase_end(@tokens, at, "by the") is not none
    or (phrase_end(@tokens, at, "to the") is some(end) and is_side(word_at(@tokens, end)))
}

// Reads any that come next. They end where a place is named.
fn Parser.whereabouts(self) -> Whereabouts? {
  var found: Whereabouts? = none
  while (found?.end else @at) < @at + sentences.reach {
    start = found?.end else @at
    found = @aside_at(start) else @phrase_at(start) else break
  }

  found
}

fn Parser.past_whereabouts(self) -> Size { @whereabouts()?.end else @at }

// Reads parentheses that have no directions of their own.
fn Parser.aside_at(self, start: Size) -> Whereabouts? {
  if word_at(@tokens, start) != "(" { return none }
  rest = @tokens[start + 1..].first_items(sentences.reach)
  size = try rest.find_where(token => token.text is "(" | ")")
  if rest[size].text != ")" or read(@vocabulary, rest[..size]).is_step() { return none }
  Whereabouts { end: start + size + 2, is_on_screen: is_part_of_screen(word_at(rest, size - 1)) }
}

fn Parser.phrase_at(self, start: Size) -> Whereabouts? {
  sign = word_at(@tokens, start)
  is_set_off = sign == "," or is_dash(sign)
  var ahead = @starting_at(if is_set_off { start + 1 } else { start })
  while ahead.eat("which is,located,found,up,down,over,just") {}
  first = ahead.at
  if not @begins_whereabouts(first) or ahead.place_label() is not none { return none }
  while ahead.at < first + sentences.reach and ahead.eat_word_of_whereabouts() {}
  is_on_screen = is_part_of_screen(word_at(@tokens, ahead.at - 1))
  if ahead.at == first or (not is_on_screen and (is_set_off or ahead.at == first + 1)) {
    return none
  }

  // A comma before a name is needed to join it to the one before.
  is_closed = is_set_off
    and word_at(@tokens, ahead.at) == sign
    and (is_dash(sign) or @starting_at(ahead.at + 1).label()?.stands_out() != true)
  Whereabouts { end: if is_closed { ahead.at + 1 } else { ahead.at }, is_on_screen }
}

fn Parser.eat_word_of_whereabouts(edit self) -> Bool {
  token = @tokens.get(@at) else return false
  if @eat("next to") { return true }
  if @has_link_for_place() or @begins_sure_place() { return false }
  goes_on = if token.lower is "," | "and" | "or" {
    @begins_other_whereabouts(@at + 1)
  } else if labels.is_stop_word(token.lower) {
    @begins_whereabouts(@at) or token.lower is "a" | "an" | "any" | "each" | "this" | "first"
  } else if is_verb_word(token.lower) {
    word_at(@tokens, @at - 1) == "the"
  } else {
    token.kind is :word | :link(_) and token.lower != "followed"
  }

  if goes_on { @at += 1 }
  goes_on
}

// Whether what's here is like the end of "on your Mac or PC" or "at the top or the bottom".
fn Parser.begins_other_whereabouts(self, at: Size) -> Bool {
  start = if word_at(@tokens, at) is "a" | "an" | "or" | "and" { at + 1 } else { at }
  label = @vocabulary.label_at(@tokens, start) else return false
  if label.is_known { return false }
  if @vocabulary.names_readers(label) { return true }
  if label.is_marked or is_verb_word(word_at(@tokens, start)) { return false }
  if label.is_capitalized {
    not is_part_of_screen(word_at(@tokens, at - 2))
  } else {
    @tokens[label.start..label.end].any(token => is_part_of_screen(token.lower))
  }
}

// After other words, "in Canada" isn't taken for a screen.
fn Parser.begins_sure_place(self) -> Bool {
  label = @place_label() else return false
  word_at(@tokens, @at) != "next"
    and (label.is_known
      or label.is_marked
      or not label.is_capitalized
      or label.noun is not none
      or word_at(@tokens, @at) == "under"
      or @begins_path(label)
      or @is_app(label))
}

fn Parser.is_at_then(self) -> Bool {
  var ahead = @starting_at(if word_at(@tokens, @at) == "," { @at + 1 } else { @at })
  ahead.eat("and then,then,followed by")
}

// Returns the name that's joined to the last across such words, if it's surely part of the command.
fn Parser.part_after_whereabouts(edit self) -> Part? {
  whereabouts = try @whereabouts()
  var ahead = @starting_at(whereabouts.end)
  is_next = ahead.is_at_then()
  part = try ahead.eat_part()
  if part.connective is :inside {
    return if @may_begin_path(@tokens[@at..whereabouts.end]) { none } else { part }
  }

  if is_next or whereabouts.is_on_screen { return part }

  // In "tap A on your TV or B", B may be for other readers.
  if part.label.is_marked or part.label.is_known { @reading.is_vague = true }
  none
}

// In "turn off A at Settings > Sound", the arrow doesn't lead from A.
fn Parser.may_begin_path(self, words: [Token]) -> Bool {
  last = word_at(words, words.size - 1)
  if last is ")" | "," or is_dash(last) or @vocabulary.readers.has(last) { return false }
  name = words[words.size - (if labels.is_noun(last) { 2 } else { 1 })]
  not is_part_of_screen(last)
    or name.span is not none
    or name.is_capitalized()
    or @vocabulary.items.has(name.lower)
}

// Reads the place in "set A (under B) to C" or "tap A, under B, then C". If the command doesn't go
// on after it, it's left to be read as a clause of its own.
fn Parser.eat_set_off_place(edit self, stops_at_then: Bool) -> List<Part>? {
  sign = word_at(@tokens, @at)
  if sign is not "(" | "," { return none }
  var ahead = @starting_at(@at + 1)
  if not ahead.begins_sure_place() { return none }
  place = ahead.eat_series(try ahead.place_label(), stops_at_then)
  if word_at(@tokens, ahead.at) != (if sign == "(" { ")" } else { "," }) { return none }
  end = ahead.at + 1
  ahead.at = end
  goes_on = word_at(@tokens, end) is "to" | "is"
    or (stops_at_then and ahead.is_at_then() and ahead.eat_part() is not none)
  if not goes_on { return none }
  @at = end
  place
}

// Reads the places in "set A under B to C" or "make sure A in B is off", if this word follows them.
fn Parser.eat_places_before(edit self, word: Str) -> List<List<Part>> {
  var ahead = @starting_at(@at)
  places = ahead.eat_places()
  end = ahead.past_whereabouts()
  if word_at(@tokens, end) != word or word_at(@tokens, end - 1) is "on" | "off" { return [] }
  if ahead.reading.is_vague { @reading.is_vague = true }
  @at = end
  places
}

// Finds the "is" of "make sure A at the top is off", given where A ends.
fn Parser.state_start(self, name_end: Size) -> Size? {
  rest = @tokens[name_end..].first_items(sentences.reach)

  // Stopping at the next "make sure" keeps a long run of them from being read over and over.
  clause = rest[..rest.find_where(token => token.lower == "sure") else rest.size]
  var ahead = Parser { vocabulary: @vocabulary, tokens: clause }
  _ = ahead.eat_places_before("is")
  if word_at(clause, ahead.at) == "is" { name_end + ahead.at } else { none }
}

// Reads the names that follow "then" or "and", once the item before them has been placed.
fn Parser.eat_next_parts(edit self, verb: Verb) -> List<Part>? {
  if verb is :ensure { return none }
  var ahead = @starting_at(@at)
  part = try if verb.opens() and @is_at_then() {
    ahead.eat_part()
  } else {
    @part_after_whereabouts()
  }

  if part.connective is not :next or (verb is :press and not @is_object(verb, part.label)) {
    return none
  }

  @eat_series(part.label)
}

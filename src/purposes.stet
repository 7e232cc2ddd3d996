// An opening such as "To do this on your phone," which says what the steps are for and then whom.
part of scopes

// What's watched on one device may be set up on another.
fn begins_watching(tokens: [Token]) -> Bool {
  word_at(tokens, 0) == "to" and word_at(tokens, 1) is "watch" | "play" | "stream" | "cast"
}

fn Directory.purpose_opening(self, sentence: [Token]) -> Opening? {
  if word_at(sentence, 0) != "to" or begins_watching(sentence) { return none }
  tokens = sentence.first_items(sentences.reach)
  if @mentions(tokens).is_empty() and not tokens.any(token => is_device_word(token.lower)) {
    return none
  }

  for at in 2..purpose_end(tokens) {
    if @readers_of_purpose(tokens, at) is some(opening) { return opening }
  }

  none
}

// Returns where the first clause ends. That isn't at the comma of "audio, subtitles or quality".
fn purpose_end(tokens: [Token]) -> Size {
  for at, token in tokens {
    // With a capital in the middle of a sentence, such a word is part of a name.
    is_command = phrases.is_navigation_verb(token.text)
      and word_at(tokens, at - 1) is not "to" | "and" | "or" | "a" | "an" | "the" | "you"
    is_break = token.text == ":" or (token.text == "," and not continues_series(tokens[at + 1..]))
    if is_command or is_break { return at }
  }

  tokens.size
}

fn continues_series(after_comma: [Token]) -> Bool {
  near = after_comma.first_items(5)
  size = near.find_where(token => token.lower is "and" | "or") else return false
  near[..size].all(token => not ends_list(token) and not is_padding(token.lower))
}

// Reads the readers who are named from `at` on, if nothing comes after them in the purpose.
fn Directory.readers_of_purpose(self, tokens: [Token], at: Size) -> Opening? {
  (before, word) = (tokens[at - 1].lower, tokens[at].lower)
  is_outside_phrase = word is "(" | "as" | "when"

  // Unlike `is_preposition`, this has only words that can begin a phrase. "Use" and "have" can't.
  if not is_outside_phrase
      and word is not "on" | "in" | "for" | "from" | "with" | "using" | "if" | "not" | "except" {
    return none
  }

  // "To sign up for Premium" isn't for those who have it.
  if word is "for" | "with" and before is "up" | "pay" | "help" | "search" | "look" { return none }
  start = if is_outside_phrase { at + 1 } else { at }
  rest = tokens[start..]
  opening = try (@bare_opening(rest) else @described_opening(rest))
  comma = rest.find_where(token => token.text == ",") else rest.size
  clause = rest[..min(comma, opening.end)]
  names_readers = if @mentions(clause).is_empty() {
    word is "on" | "for" and (opening.scope.is_rest or all_devices_end(clause) is not none)
  } else {
    not opening.scope.is_silent()
  }

  // "To stop it, sit or wait on your TV." has only a command after its comma.
  is_last_clause = tokens[..at].any(token => token.text == ",")
    and rest.first_where(token => token.text is "," | ":" | ".")?.text == "."
  if not names_readers or is_last_clause or not ends_purpose(rest, opening.end) { return none }
  Opening { scope: opening.scope, start, end: start + opening.end }
}

// Whether the purpose is over once its list is, but for a model or an unknown last entry.
fn ends_purpose(tokens: [Token], list_end: Size) -> Bool {
  last = word_at(tokens, list_end - 1)
  if last == "," { return true }
  end = if last == "or" or names_model(tokens, list_end) { list_end + 1 } else { list_end }
  after = without_parentheses(tokens[min(end, tokens.size)..])
  next = after.first_where(token => token.lower is not "instead" | "too") else return true
  next.kind is not :word or is_verb(next) or next.lower is "follow" | "do"
}

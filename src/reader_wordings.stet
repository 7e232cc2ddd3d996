// Rewrites the many ways to rule out readers as "not", and the signs between two names as "and", so
// that a plain list is one run of names and padding. Where other words stand among the names, what
// joins them is left as it is, for reader_lists.stet to read.
part of scopes

// Returns the text in the form that the rest of this module reads.
fn Directory.plainly(self, text: [Token]) -> List<Token> {
  tokens = @with_linked_readers(text)
  mentions = @mentions(tokens)
  var plain = List<Token>(), at: Size = 0
  while at < tokens.size {
    token = tokens[at]
    if names_at(mentions, at) {
      plain.push(token)
      at += 1
    } else if negation_end(tokens, mentions, at) is some(end) {
      plain.extend(reworded(token, if token.lower == "unless" { "if not" } else { "not" }))
      at = end
    } else if at > 0
        and names_at(mentions, at - 1)
        and joiner_end(tokens, mentions, at) is some(end) {
      plain.extend(reworded(token, "and"))
      at = end
    } else {
      plain.extend(@taken_apart(token))
      at += 1
    }
  }

  plain
}

fn reworded(token: Token, words: Str) -> List<Token> {
  words.words()
    .map(word => Token { ..token, text: word, lower: word.lower_ascii(), follows_space: true })
}

fn begins_name(tokens: [Token], mentions: [Mention], at: Size) -> Bool {
  names_at(mentions, if is_determiner(word_at(tokens, at)) { at + 1 } else { at })
}

fn negation_end(tokens: [Token], mentions: [Mention], at: Size) -> Size? {
  (before, next) = (word_at(tokens, at - 1), word_at(tokens, at + 1))
  is_negation = match word_at(tokens, at) {
    "apart" | "aside" => return if next == "from" { at + 2 } else { none }
    "excluding" | "unless" => true
    "besides" => next != ","
    "but" => before.trim_suffix("s") is "device" | "plan" | "all" | "everything" | "anything" | "("
      and begins_name(tokens, mentions, at + 1)
    "no" => before is "have" | "with" and tokens.get(at + 2)?.kind != :word
    else => false
  }

  if is_negation { at + 1 } else { none }
}

// Returns where the words that can be read as "and" end, as in "TV + web", if a name follows them.
fn joiner_end(tokens: [Token], mentions: [Mention], at: Size) -> Size? {
  for phrase in ["vs .", "as well as"] {
    end = sentences.phrase_end(tokens, at, phrase) else continue
    if begins_name(tokens, mentions, end) { return end }
  }

  is_reworded = joining(word_at(tokens, at)) == :reworded
  if is_reworded and begins_name(tokens, mentions, at + 1) { at + 1 } else { none }
}

// Frees the name in "non-TV", "TV-only", "TV-based" and "TV's".
fn Directory.taken_apart(self, token: Token) -> List<Token> {
  for (prefix, suffix, wording) in [
    ("non-", "", "not $"),
    ("", "-only", "$ only"),
    ("", "-based", "$"),
    ("", "'s", "$"),
  ] {
    name = token.lower.strip_prefix(prefix)?.strip_suffix(suffix) else continue
    if not @mentions(reworded(token, name)).is_empty() {
      return reworded(token, wording.replace("$", name))
    }
  }

  [token]
}

// Finds the lead-in that a sentence opens with.
part of scopes

// A lead-in, with the positions where its list of readers begins and ends.
data Opening { scope: Scope, start: Size, end: Size }

// Reads an opening such as "On your TV," or "Premium members:".
pub fn Directory.lead_in(self, sentence: [Token]) -> Scope? {
  (try @opening(@plainly(sentence[try opening_start(sentence)..]))).scope
}

// Whether a sentence is a lead-in and nothing else.
pub fn Directory.is_only_lead_in(self, sentence: [Token]) -> Bool {
  tokens = @plainly(sentence)
  @opening(tokens) is some(opening)
    and not opening.scope.is_silent()
    and tokens[opening.end..].all(token => token.kind is :punctuation)
}

fn opening_start(sentence: [Token]) -> Size? {
  sentence.find_where(
    token => token.lower is not "then" | "next" | "now" | "first" | "finally" | "or" | ","
  )
}

// The readings go from the surest to the least sure, since a later one may accept the same words
// and make less of them:
//
// 1. A bare one has only padding before its first name, so nothing has to be guessed.
// 2. A purpose is "To …" and then a bare or a described one. No later reading begins with "to".
// 3. A described one drops the words before its first name, and then has to be a bare one.
// 4. A loose one narrows nothing. It would accept "On TV or web:" too, so it has to be last.
fn Directory.opening(self, tokens: [Token]) -> Opening? {
  @bare_opening(tokens)
    else @purpose_opening(tokens)
    else @described_opening(tokens)
    else @loose_opening(tokens)
}

// Reads one such as "On your TV," or "Premium members:".
fn Directory.bare_opening(self, tokens: [Token]) -> Opening? {
  mentions = @mentions(tokens)
  bare_end = padded_names_end(tokens, mentions, 0)
  names_readers = mentions.any(mention => mention.start < bare_end)
    or (tokens[..bare_end].any(token => is_device_word(token.lower))
      and (tokens[0].lower == "on"
        or tokens[..bare_end].any(token => token.lower is "all" | "any" or is_other(token.lower))))
  if not names_readers { return none }
  end = list_end(
    tokens,
    mentions,
    0,
    is_strict: not addresses_readers(tokens[..bare_end]) and not is_set_off(tokens, bare_end),
  )
  if not (tokens[0].lower == "on" or is_set_off(tokens, bare_end) or is_set_off(tokens, end)) {
    return none
  }

  // One more word is needed to tell "on the phone" from "on the Phone number screen".
  Opening { scope: @named_scope(tokens[..min(end + 1, tokens.size)]), start: 0, end }
}

fn is_set_off(tokens: [Token], end: Size) -> Bool {
  tokens.get(end)?.kind != :word or word_at(tokens, end - 1) == ","
}

// Reads one whose first name is described, as in "On a supported browser:".
fn Directory.described_opening(self, tokens: [Token]) -> Opening? {
  if not is_padding(word_at(tokens, 0)) { return none }
  mentions = @mentions(tokens.first_items(sentences.reach))
  (first, start) = (try mentions.first(), padded_names_end(tokens, mentions, 0))
  words = tokens[min(start, first.start)..first.start]
  if words.is_empty()
      or not addresses_readers(tokens[..start])
      or tokens[..start].any(token => token.text == "," or is_device_word(token.lower))
      or not may_describe(words)
      or is_tv_to_watch(tokens, first) {
    return none
  }

  plain = tokens[..start] + tokens[first.start..]
  opening = try @bare_opening(plain)
  is_list = @mentions(plain[..opening.end]).size > 1
  is_sure = telling(words).is_empty()
    or (tokens[0].lower == "on"
      and (is_list or (not first.is_plan() and is_set_off(plain, opening.end))))
  if not is_sure or opening.scope.is_silent() { return none }
  Opening { ..opening, end: opening.end + words.size }
}

// "For big TVs or the web:" can't be told from "For questions about TV or web:". So it narrows
// nothing, but it does end the lead-in before it, which might excuse those that it lists.
fn Directory.loose_opening(self, tokens: [Token]) -> Opening? {
  // With so little else to go by, it has to begin as lead-ins most often do.
  if word_at(tokens, 0) is not "on" | "for" | "if" | "in" | "with" { return none }
  end = try tokens.first_items(sentences.reach).find_where(token => token.text == ":")
  words = tokens[..end]
  if words.any(token => is_verb(token)) { return none }
  mentions = @mentions(words)
  has_list = not listed_with_readers(words, mentions, mentions.map(_ => true)).is_empty()
  if has_list { Opening { scope: Scope {}, start: 0, end } } else { none }
}

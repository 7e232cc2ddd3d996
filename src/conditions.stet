// Conditions that follow an item's name, such as "on your TV" or "(Premium only)".
part of scopes

// A sentence's first condition covers all of it.
pub fn Directory.trailing_scope(self, sentence: [Token]) -> Scope? {
  try @conditions(sentence).first()
}

// "Open Settings (TV) or Account (web)" does, and so has a step that's tried on nobody.
pub fn Directory.has_rival_conditions(self, sentence: [Token]) -> Bool {
  all = @conditions(sentence)
  all.any(scope => scope != all[0])
}

fn Directory.conditions(self, sentence: [Token]) -> List<Scope> {
  tokens = @plainly(sentence)
  mentions = @mentions(tokens)
  skipped = opening_start(tokens) else 0
  lead_in = if mentions.is_empty() { none } else { @opening(tokens[skipped..]) }
  watching_end = if begins_watching(tokens) {
    tokens.find_where(token => token.text is "," | ":") else 0
  } else {
    0
  }

  var found = List<Scope>(), found_end: Size = 0, end: Size = 0, aside_start: Size? = none
  for start in 1..tokens.size {
    // Parentheses around a whole sentence make no aside of it.
    if start > 1 and tokens[start - 1].text == "(" { aside_start = start }
    if tokens[start - 1].text == ")" { aside_start = none }
    if start < end or not may_begin_condition(tokens, mentions, start) { continue }

    // The "(Roku)" of "On the web or TV (Roku)," is part of that list, and doesn't narrow it.
    if lead_in is some(opening)
        and not opening.scope.is_silent()
        and opening.start <= start - skipped < opening.end {
      continue
    }

    is_where_watched =
      start < watching_end and tokens[start].text == "on" and tokens[start - 1].span is none
    if is_where_watched and aside_start is none { continue }
    end = list_end(tokens, mentions, start, is_strict: true)
    if tokens.get(end)?.kind == :word and word_at(tokens, end - 1) is not "," | "or" | "and" {
      continue
    }

    if aside_start is some(first) and is_remark(tokens, first, start, end) { continue }

    // One more word is needed to see the "more" of "on your TV and more".
    is_open = word_at(tokens, end - 1) is "or" | "and"
    scope = @named_scope(tokens[start..if is_open { min(end + 1, tokens.size) } else { end }])
    if scope.is_silent() { continue }

    // "On your TV (Premium only)" is one condition.
    if tokens[found_end..start].all(token => token.text is "(" | ")")
        and edit found.last() is some(last)
        and last.plans is none
        and scope.plans is not none
        and scope.devices is none {
      last.plans = scope.plans
    } else {
      found.push(scope)
    }

    found_end = end
  }

  found
}

fn may_begin_condition(tokens: [Token], mentions: [Mention], start: Size) -> Bool {
  (before, token) = (tokens[start - 1], tokens[start])
  follows_name = before.span is not none
    or labels.is_noun(before.text)
    or ends_switch_check(tokens[..start])
    or (before.is_capitalized() and not names_at(mentions, start + 1))
  before.text == "(" or (token.text is "on" | "if" and token.span is none and follows_name)
}

// Whether a phrase in parentheses is only part of what they say, as in "(on TV, it's a gear)".
fn is_remark(tokens: [Token], aside_start: Size, start: Size, end: Size) -> Bool {
  if tokens[start..end].any(token => token.lower == "only") { return false }
  next = tokens[end..].first_where(token => token.kind is :word or token.text == ")")
  start > aside_start or next?.kind == :word
}

// Whether these end with the clause "make sure X is off", which a condition may follow.
fn ends_switch_check(tokens: [Token]) -> Bool {
  word_at(tokens, tokens.size - 1) is "on" | "off"
    and word_at(tokens, tokens.size - 2) == "is"
    and tokens.any(token => token.lower == "sure")
}

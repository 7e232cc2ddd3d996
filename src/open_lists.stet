// Phrases that name a device or a plan as one of many, and so mustn't excuse the others.
part of scopes

// "Standard or higher". The menus don't say which plans are.
fn begins_range(tokens: [Token], name_end: Size) -> Bool {
  at = if is_plan_noun(word_at(tokens, name_end)) { name_end + 1 } else { name_end }
  word_at(tokens, at) is "or" | "and"
    and word_at(tokens, at + 1) is "higher" | "above" | "up" | "better" | "lower" | "below"
}

// Returns where "all devices" or "any device" ends, if the text is addressed to them.
fn all_devices_end(tokens: [Token]) -> Size? {
  at = try tokens.find_where(token => token.lower is "all" | "any" | "every")
  is_addressed = at == 0 or word_at(tokens, at - 1) is "on" | "for"
  if is_addressed and word_at(tokens, at + 1) is "device" | "devices" { at + 2 } else { none }
}

// Returns where the examples begin in "all devices, including TV" or "any device (TV or phone)".
fn examples_start(tokens: [Token]) -> Size? {
  end = try all_devices_end(tokens)
  next = if word_at(tokens, end) == "," { end + 1 } else { end }
  has_examples = word_at(tokens, next) is "(" | "including" | "such" | "like"
    and not tokens[end..].any(token => token.lower == "only")
  if has_examples { end } else { none }
}

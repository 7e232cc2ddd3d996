// Words for the devices that haven't been named, such as "other devices". Which ones those are is
// left to the Outline.
part of scopes

// The vaguer the words are, the more it takes to show that they mean readers.
type Rest =
  | plain      // "other devices", which may also stand alone
  | described  // "other supported devices", which only counts in a list, after a device
  | vague      // "more" or "others", which only counts straight after a device and "and" or "or"

fn is_other(word: Str) -> Bool { word is "other" | "another" }
fn is_device_word(word: Str) -> Bool { word.starts_with("device") }

// Reads such words, if they begin here.
fn rest_at(tokens: [Token], at: Size) -> Rest? {
  (word, next) = (word_at(tokens, at), word_at(tokens, at + 1))
  if word is "more" | "others" and tokens.get(at + 1)?.kind != :word { return :vague }
  if not is_other(word) { return none }
  if is_device_word(next) { return :plain }
  if is_adjective(next) and is_device_word(word_at(tokens, at + 2)) { :described } else { none }
}

// "Sound on other devices" is, but not "Sign out of other devices".
fn is_for_the_rest(tokens: [Token], mentions: [Mention]) -> Bool {
  for at in 0..tokens.size {
    if rest_at(tokens, at) != :plain { continue }
    start = padded_names_start(tokens, mentions, at)
    if tokens.get(start - 1)?.kind != :word or addresses_readers(tokens[start..at]) { return true }
  }

  false
}

// Whether a list goes on from this device to the rest, in any of those words.
fn goes_on_to_the_rest(tokens: [Token], mention: Mention) -> Bool {
  if mention.is_plan() { return false }
  listed_rest(tokens, mention) is not none
    or (next_entry(tokens, mention) is some(at) and rest_at(tokens, at) is some(:plain | :vague))
}

// Returns where "other" is in "TV (2019 or later) and other supported devices". Like a name, it may
// be joined to the device in any way.
fn listed_rest(tokens: [Token], mention: Mention) -> Size? {
  after = tokens[mention.end..].first_items(sentences.reach)
  size = try after.find_where(token => is_other(token.lower))
  if mention.is_plan() or rest_at(after, size) is none { return none }
  gap = without_parentheses(after[..size])
  joiner = try gap.find_where(token => is_joiner(token.lower))
  is_listed = telling(gap[..joiner].filter(token => token.text != ",")).size <= 1
    and telling(gap[joiner + 1..]).is_empty()
  if is_listed { mention.end + size } else { none }
}

// Returns where X is in "TV and X" or "the TV app, or on any X".
fn next_entry(tokens: [Token], mention: Mention) -> Size? {
  var at = mention.end
  while word_at(tokens, at) is "," | "app" | "apps" { at += 1 }
  if word_at(tokens, at) is not "and" | "or" { return none }
  at += 1
  while word_at(tokens, at) is "on" | "any" | "all" | "your" { at += 1 }
  at
}

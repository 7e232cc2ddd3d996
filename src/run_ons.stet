// Tells a line that's only a lead-in, and so needs no blank line before it, from a wrapped one.
part of article

fn Extractor.document(self, text: Str) -> Document {
  document = markdown.parse(text)
  lead_ins = document.run_ons.filter(each => @needs_no_blank_line(document.addresses, each))
  if lead_ins.is_empty() { return document }
  markdown.parse(text, set_apart: Set.of(lead_ins.map(each => each.line)))
}

fn Extractor.needs_no_blank_line(self, addresses: Addresses, run_on: RunOn) -> Bool {
  block = Block { line: run_on.line, kind: :paragraph, text: run_on.text }
  tokens = links.without_asides(links.tokenize(@vocabulary, addresses, block))
  all = sentences.split(tokens).filter(sentence => not links.are_all_links(sentence))
  if all.is_empty() or @directory.lead_in(all[0]) is none { return false }

  // In the middle of a paragraph, "On the web, they're muted. Do this:" is only a remark.
  introduces_steps = all.first_items(if run_on.is_in_item { all.size } else { 1 }).any(
    sentence => announces_steps(sentence)
      or ends_with_colon(sentence)
      or @addresses_link(sentence)
      or @directory.is_only_lead_in(sentence)
  )
  introduces_steps and not @has_instructions(tokens) and not @may_finish(run_on.line_above, tokens)
}

// Whether these may be the end of the line above, as "Premium" is of "Tap Upgrade to".
fn Extractor.may_finish(self, line_above: Str, tokens: [Token]) -> Bool {
  above = sentences.tokenize(line_above, 1)
  (last, closer) = (word_at(above, above.size - 1), word_at(tokens, tokens.size - 1))
  if last is "." | "!" | "?" { return false }
  if sentences.awaits_name(above) or line_above.count("**") % 2 == 1 { return true }
  if last != ":" and @directory.only_names_readers(above) { return true }
  if labels.is_stop_word(tokens[0].lower) or (closer == ":" and last == ":") { return false }
  last == ":" or closer == "." or is_left_open(above)
}

// "Tap Play on" is, and "Turn Subtitles on" and "Sign in" aren't.
fn is_left_open(line: [Token]) -> Bool {
  last = line.last() else return false
  before = word_at(line, line.size - 2)
  match last.text {
    "on" => takes_on_or_off(before)
      or not line.any(token => takes_on_or_off(token.lower) or token.lower == "is")
    "in" => before is not "sign" | "log"
    "," | "a" | "an" | "and" | "or" | "for" | "with" | "from" => true
    else => last.lower is "open" | "enable" | "disable"
  }
}

fn takes_on_or_off(verb: Str) -> Bool { verb is "turn" | "switch" | "toggle" }

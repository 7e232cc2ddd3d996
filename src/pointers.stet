// Commands that point at a link to another article, where others would name an item.
part of phrases

fn Parser.link_in_clause(self) -> Size? {
  for at in @at..@tokens.size {
    token = @tokens[at]
    if token.kind is :link(_) { return at }
    if token.kind is :punctuation or token.lower is "and" | "then" { break }
  }

  none
}

// Words that lead up to the link only describe it, as in "visit our guide to [Billing help]".
fn Parser.has_link_for_object(self) -> Bool {
  link = @link_in_clause() else return false
  label = @label() else return true
  describes_link = (label.has_determiner and label.end == link)
    or label.key.cut_last(' ').1 is some("article" | "guide")
  is_name = label.is_marked
    or label.is_known
    or label.key == "back"
    or @begins_path(label)
    or @is_app(label)
    or @is_first_screen(label)
    or label.is_control()
    or (label.is_capitalized and not describes_link)
  not is_name
}

// Whether one or more such words come next, and then a link.
fn Parser.has_link_after(self, is_wanted: fn(Str) -> Bool) -> Bool {
  var at = @at
  while is_wanted(word_at(@tokens, at)) { at += 1 }
  if at == @at or word_at(@tokens, at - 1) == "," { return false }
  if word_at(@tokens, at) is "the" | "your" | "our" { at += 1 }
  @tokens.get(at)?.kind is some(:link(_))
}

fn Parser.has_link_for_place(self) -> Bool { @has_link_after(word => is_place_preposition(word)) }

fn Parser.has_link_for_next(self) -> Bool {
  @is_at_then() and @has_link_after(word => leads_to_next(word))
}

fn leads_to_next(word: Str) -> Bool { word is "," | "and" | "then" }

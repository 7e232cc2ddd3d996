// How far a command such as "press Back twice" takes the reader.
part of phrases

fn is_previous_screen(label: Label) -> Bool {
  label.key == "previous" and not label.is_known and label.noun is some("screen" | "menu" | "page")
}

// Returns how often the rest of the clause says to go back, or none if there's no telling.
fn Parser.times_back(self) -> Int? {
  for at in @at..@tokens.size {
    token = @tokens[at]
    if token.kind is :punctuation or token.lower is "and" | "then" | "to" { break }
    if token.lower == "twice" { return 2 }
    if token.lower is "until" | "repeatedly" { return none }
    if word_at(@tokens, at + 1) is "times" | "screens" | "levels" | "pages" | "steps" {
      return labels.read_count(token.lower)
    }
  }

  1
}

fn Parser.add_back(edit self, line: Int) {
  if @times_back() is some(times) {
    for _ in 0..times { @add(line, :back) }
  } else {
    @add(line, :back)
    @add(line, :pause)
    @reading.is_vague = true
  }
}

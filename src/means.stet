// Directions that are given as the way to do something: "by opening Settings and choosing Viewing".
part of phrases

data Means { start: Size, end: Size, reading: Reading }

const verb_words =
  Set.of(Verb.all.flat_map(verb => verb.phrases.split(',').map(phrase => copy phrase.cut(' ').0)))

// Whether a verb of a command is, or begins with, this word in lower case.
pub fn is_verb_word(word: Str) -> Bool { verb_words.has(word) }

// Returns "tap" for "tapping".
fn plain_form(word: Str) -> Text? {
  stem = try word.strip_suffix("ing")
  forms: List<Text> = [stem, "{stem}e", stem.first_bytes(max(stem.size - 1, 0))]
  try forms.first_where(form => verb_words.has(form))
}

fn may_precede_verb(token: Token) -> Bool {
  token.kind is :punctuation or token.lower is "by" | "or" or preambles.split(',').has(token.lower)
}

// Whether the clause that these end with says that something isn't so.
fn ends_in_denial(tokens: [Token]) -> Bool {
  start = tokens.find_last_where(token => token.kind is :punctuation) else 0
  tokens[start..].any(token => token.is_denial())
}

// Returns the sentence with the -ing verbs after this "by" turned into commands. It stops where
// another kind of clause begins.
fn as_commands(tokens: [Token], start: Size) -> List<Token> {
  var commands = copy tokens[..start + 1]
  for at in start + 1..tokens.size {
    (before, token) = (tokens[at - 1], tokens[at])
    is_inside_name = token.span == before.span and token.span != tokens[start].span
    if is_inside_name or not may_precede_verb(before) {
      commands.push(token)
    } else if plain_form(token.text) is some(verb) {
      if before.lower == "by" and at > start + 1 { return commands[..at - 1] }
      commands.push(Token { ..token, text: verb, lower: verb })
    } else if before.lower != "or"
        and (verb_words.has(token.text) or token.text is "if" | "you" | "you'll" | "use") {
      break
    } else {
      commands.push(token)
    }
  }

  commands
}

fn Parser.means_at(self, start: Size) -> Means? {
  if word_at(@tokens, start) != "by" { return none }
  first = max(start - sentences.reach, 0)
  commands = as_commands(@tokens[first..], start - first)
  var parser = Parser { vocabulary: @vocabulary, tokens: commands, at: start - first + 1 }
  while parser.eat(preambles) {}
  is_step = word_at(@tokens, first + parser.at).ends_with("ing") and parser.has_verb_at(parser.at)
  if not is_step or ends_in_denial(@tokens[first..start]) { return none }
  parser.reading.ends_on_highlight = @reading.ends_on_highlight
  parser.read_to_end()
  Means { start, end: first + commands.size, reading: parser.reading }
}

// Finds the means of doing what has just been read. In "choose Viewing to stop them by …", they're
// the means of something else.
fn Parser.next_means(self) -> Means? {
  for at in @at..@tokens.size {
    token = @tokens[at]
    if token.kind is :punctuation
        or token.lower is "and" | "then" | "to" | "so" | "where" | "which" {
      break
    }

    if @means_at(at) is some(means) { return means }
  }

  none
}

// Whether the command that has just been read only says what the steps after it are for, as in
// "turn off Autoplay by opening Settings".
fn Parser.is_purpose(self) -> Bool {
  @next_means() is some(means) and not means.reading.keys().is_empty()
}

fn Parser.leave_to_means(edit self, purpose: [Part]) {
  keys = (@next_means() else panic("a purpose has its means")).reading.keys()
  if not purpose.all(part => keys.has(part.label.key)) { @reading.is_vague = true }
}

fn Parser.add_means(edit self, means: Means, follows_command: Bool) {
  @at = means.end

  // "Go back by pressing Back" is one step.
  if follows_command and means.reading.keys().is_empty() { return }
  if means.reading.points_at_link { @reading.points_at_link = true }
  if means.reading.is_vague { @reading.is_vague = true }
  if means.reading.navigates { @reading.navigates = true }
  for at, each in means.reading.instructions {
    if each.action is :choose_last {
      @choose_highlighted(each.line)
    } else {
      if at == 0 { @add(@tokens[means.start].line, :pause) }
      @add(each.line, each.action, each.offset)
    }
  }

  @reading.named += means.reading.named
  @reading.ends_on_highlight = means.reading.ends_on_highlight
}

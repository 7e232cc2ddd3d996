// Whether a sentence's steps carry on from those before them, or may begin other directions.
part of article

type NumberedList = outside | before_steps | among_steps

data Break { line: Int, audience: Audience, starts_over: Bool }

// Reads the 2 of "Step 2".
fn step_number(tokens: [Token]) -> Int? {
  if word_at(tokens, 0) == "step" { word_at(tokens, 1).to_int() } else { none }
}

fn Builder.add_break(edit self, line: Int, starts_over: Bool) {
  @breaks.push(Break { line, audience: @lead_ins.audience(), starts_over })
}

// Keeps track of the numbered list that the text is in. A new one may start over.
fn Builder.count(edit self, line: Int, number: Int?, ends_list: Bool, last: LastSentence) {
  if ends_list { @list = :outside }
  if @list is :outside and number == 1 {
    @list = :before_steps
    if not last.leads_on { @add_break(line, starts_over: false) }
  }
}

// How a sentence's steps relate to those before them.
type Join =
  | numbered_on  // "3.", which carries on even past a heading
  | worded_on    // "Then"
  | adjacent
  | separate  // It may begin other directions.

fn Builder.stated_join(self, tokens: [Token], number: Int?) -> Join? {
  if number is some(n) and n > 1 and @list is not :before_steps { return :numbered_on }
  if means_then(tokens) { :worded_on } else { none }
}

fn means_then(sentence: [Token]) -> Bool {
  match word_at(sentence, 0) {
    "then" | "now" | "finally" => true
    "next" => word_at(sentence, 1) != "to"
    "from" | "after" | "once" | "in" | "on" | "under" | "while" | "when" =>
      word_at(sentence, 1) is "there" | "that"
    else => false
  }
}

fn Builder.join(
  self,
  paragraph: Paragraph,
  sentence: Sentence,
  reading: Reading,
  last: LastSentence,
) -> Join {
  if @stated_join(sentence.tokens, paragraph.number) is some(join) { return join }
  if reading.instructions.first()?.action == :choose_last { return :adjacent }
  if @list is not :outside or last.leads_on { return :adjacent }
  goes_to = reading.instructions.first()?.action is some(:seek(target))
    and target.lookup is :in_view_or_behind
  is_separate = sentence.tokens[0].lower is "to" | "if" or (sentence.is_first() and goes_to)
  if is_separate { :separate } else { :adjacent }
}

// Adds the breaks that have been waiting for a step, as far as its sentence lets them stand.
fn Builder.add_breaks(edit self, join: Join) {
  claim @keeps_to_headings(old self)

  for each in replace(edit @breaks, []) {
    if join is :numbered_on { break }
    action: Action = if each.starts_over and join is not :worded_on { :start_over } else { :pause }
    @add_step(Step { line: each.line, sentence: "", audience: each.audience, action })
  }
}

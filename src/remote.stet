// The buttons of a remote control, in "press Left to open X" and "highlight X and press OK".
part of phrases

// Not all of these are commands that can be followed, but any of them may leave the highlight
// elsewhere.
fn moves_highlight(verb: Str) -> Bool {
  verb is "press" | "hit" | "use" | "move" | "scroll" | "swipe" | "go" | "navigate" | "highlight"
    | "choose" | "select" | "pick" | "find"
}

// Reads "press the Up or Down button", if it names only these buttons.
fn Parser.eat_press(edit self, buttons: Str) -> Bool {
  if not @eat("press,hit") { return false }
  loop {
    label = @label()
    _ = @eat("the")
    if not @eat(buttons) { return false }
    while @eat("arrow,button,key") {}

    // "**Select all**" only begins like a button.
    if label is some(name) and (name.is_marked or name.is_known) and name.start < @at < name.end {
      return false
    }

    if not @eat("or,/") { return true }
  }
}

// Returns where the command begins, after "use the arrow keys to" or "press Left to".
fn Parser.command_after_buttons(self, start: Size) -> Size? {
  var ahead = @starting_at(start)
  if not ahead.eat("use the arrow keys") and not ahead.eat_press("left,right,up,down,menu") {
    return none
  }

  _ = ahead.eat("on your remote,on the remote") and ahead.eat("control")
  if ahead.eat("to") and @has_verb_at(ahead.at) { ahead.at } else { none }
}

fn Parser.confirmation_end(self) -> Size? {
  var ahead = @starting_at(@at)
  if ahead.eat_press("ok,enter,select") { ahead.at } else { none }
}

// A button's name is accounted for, even if some item has the same one.
fn Parser.pass_buttons(edit self, end: Size) {
  for token in @tokens[@at..end] { @reading.named.push(token.lower) }
  @reading.ends_on_highlight = false
  @at = end
}

fn Parser.choose_highlighted(edit self, line: Int) {
  edit last = @reading.instructions.last() else return @add(line, :choose_last)
  if edit last.action is :seek(target) { target.enters = true }
}

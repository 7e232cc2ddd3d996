// After "choose A or B" the next step is tried only in B, so such a sentence is listed as not
// checked if any step carries on from it.
part of article

// `steps` has the position of each step of the sentence that seeks such a B.
data Choice { sentence: Note, steps: List<Size> }

// Lists the sentence for now, to keep its place among the others. `first_step` is the first of its
// steps.
fn Builder.note_choices(edit self, sentence: Note, first_step: Size) {
  claim @keeps_to_headings(old self)

  var alternatives = List<Size>()
  for at in first_step..@article.steps.size {
    if @article.steps[at].action is :seek(target) and target.is_alternative {
      alternatives.push(at)
    }
  }

  if alternatives.is_empty() { return }
  @choices.push(Choice { sentence, steps: alternatives })
  if @article.unchecked.last() != sentence { @article.unchecked.push(sentence) }
}

// Takes the choices that no step carries on from off the list again.
fn Article.settle(edit self, menus: Menus, choices: [Choice]) {
  var idle = Set.of(choices.map(choice => copy choice.sentence))
  for choice in choices {
    is_carried_on = menus.devices.any(
      device => device.plans.any(
        plan => choice.steps.any(at => carries_on(Reader { device, plan }, @steps[at..]))
      )
    )
    if is_carried_on { _ = idle.swap_remove(choice.sentence) }
  }

  @unchecked.retain(note => not idle.has(note))
}

// Whether the first of these steps leads this reader into an item, and a later one goes on from
// there.
fn carries_on(reader: Reader, steps: [Step]) -> Bool {
  :seek(chosen) = steps[0].action else panic("an alternative is an item")
  if not reader.is_told(steps[0]) { return false }
  var is_open = chosen.enters, may_restart = false
  for step in steps[1..] {
    if not reader.is_told(step) { continue }
    match step.action {
      :pause => may_restart = true
      :choose_last => {
        is_open = true
        may_restart = false
      }
      :seek(Target { lookup: :value_of_last, .. }) => return true
      else =>
        return is_open and not reader.begins_new_directions(Position { may_restart }, step.action)
    }
  }

  false
}

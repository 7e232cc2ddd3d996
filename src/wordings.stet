// Directions that are worded as statements: "X is under Y" and "make sure X is off".
part of phrases

// What a clause such as "X is under Y" says the place of, and where the words that say so begin.
data Location { parts: List<Part>, place_start: Size }

fn Parser.location_at(self, start: Size) -> Location? {
  var ahead = @starting_at(start)
  parts = try if ahead.eat("you'll find,you will find") {
    ahead.eat_object(:see)
  } else {
    ahead.eat_subject()
  }

  place_start = ahead.at
  if word_at(@tokens, ahead.past_whereabouts()) is not "under" | "in" { return none }
  if @names_a_screen(ahead.eat_places()) { Location { parts, place_start } } else { none }
}

fn Parser.read_location(edit self, location: Location) {
  line = @tokens[@at].line
  @at = location.place_start
  is_command = @finish_command(line, :see, location.parts, is_aside: true)
  @skip_clause(is_command, past_and: false)
}

// Reads the "X is" of "X is under Y". The less that shows X to be a name, the more Y has to look
// like a menu, since "Playback is in HD" and "Audio is in English" are only prose.
fn Parser.eat_subject(edit self) -> List<Part>? {
  if not @in_reach().any(token => token.lower == "is") { return none }
  label = try @subject()
  @at = try phrase_end(@tokens, label.end, "is")
  place = try @vocabulary.label_at(@tokens, @at + 1)
  is_menu = word_at(@tokens, @at) == "under" or @begins_path(place)
  is_item = if label.is_marked {
    true
  } else if label.is_known {
    is_menu or place.is_marked or place.is_known
  } else {
    is_menu and looks_like_name(@tokens[label.start..label.end])
  }

  if is_item and @is_object(:see, label) { [Part { label, connective: :next }] } else { none }
}

// Reads the name that begins a clause. "If **X**" and "Tap **X**" begin with something else.
fn Parser.subject(self) -> Label? {
  label = try @label()
  first = @tokens[@at].lower
  if label.is_marked or label.is_known {
    return if label.start == @at or first is "the" | "your" | "on" { label } else { none }
  }

  rest = @vocabulary.label_at(@tokens, @at + 1) else return label
  if first is "the" | "your" { return Label { ..rest, has_determiner: true } }

  // The first word of "Usually Playback" is no part of the name.
  if rest.is_known and rest.is_capitalized { none } else { label }
}

// Any word has a capital at the start of a sentence, so this goes by what a name doesn't have.
fn looks_like_name(words: [Token]) -> Bool {
  rest = words[1..].filter(word => not labels.is_noun(word.text))
  is_evenly_cased = rest.all(word => word.is_capitalized() == rest[0].is_capitalized())
  is_evenly_cased
    and not words.any(word => labels.is_stop_word(word.lower) or is_indefinite(word.lower))
}

fn is_indefinite(word: Str) -> Bool {
  word.ends_with("thing")
    or word is "the" | "your" | "our" | "its" | "their" | "every" | "all" | "more" | "most" | "no"
}

// Whether "X is on" or "X is off" comes next, where X is an item. "X is on the list" doesn't count.
fn Parser.states_a_switch(self) -> Bool {
  label = @label() else return false
  if not label.is_known { return false }
  start = @state_start(label.end) else return false
  end = phrase_end(@tokens, start, "is on")
    else phrase_end(@tokens, start, "is off")
    else return false
  next = @tokens.get(end) else return true
  begins_name = next.kind is :word
    and (next.is_capitalized() or (next.span is not none and next.span != @tokens[end - 1].span))
  not begins_name and next.lower is not "the" | "your" | "a" | "an" | "this" | "that" | "its"
}

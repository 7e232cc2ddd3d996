// Reads the directions in one English sentence.
part going_back, means, pointers, remote, whereabouts, wordings

import ./labels { Label, Vocabulary }
import ./sentences { Token, is_dash, phrase_end, word_at }
import ./steps { Action, Lookup, Target }

pub data Instruction { line: Int, offset: Int?, action: Action }

pub data Reading {
  instructions: List<Instruction> = [],
  is_vague: Bool = false,  // Some of it looks like a direction, but can't be followed in a menu.
  points_at_link: Bool = false,  // A command sends the reader to another article.
  named: List<Text> = [],  // the keys of the names that the instructions were read from
  ends_on_highlight: Bool = false,  // Pressing OK next would choose the item that was last found.
  // It names a place, or has a command that doesn't turn something on or off or set its value. That
  // includes one that can't be followed, but not one that only points at a link.
  navigates: Bool = false,
}

pub fn Reading.has_instructions(self) -> Bool { not @instructions.is_empty() }
pub fn Reading.is_step(self) -> Bool { @is_vague or @has_instructions() }

// Returns the keys of the items that it seeks.
pub fn Reading.keys(self) -> List<Text> {
  @instructions.filter_map(each => if each.action is :seek(target) {
    copy target.key
  } else {
    none
  })
}

// Longer phrases come before those that they begin with.
table Verb  | phrases: Str {
  go        | "open,go to,go into,go back to,return to,navigate to,head to,visit,launch,restart"
  back      | "go back"
  choose    | "choose,select,tap,click,pick,expand,hover over"
  press     | "press,hit"
  flip      | "turn,toggle,switch on,switch off,enable,disable,check,uncheck"
  ensure    | "make sure that,make sure"
  see       | "find,look for"
  highlight | "highlight,scroll to,scroll down to,scroll up to"
  set       | "set,change,switch"
}

fn Verb.adjusts(self) -> Bool { self is :flip | :ensure | :set }
fn Verb.opens(self) -> Bool { self is :go | :choose | :press }

// The verbs that are taken for a command even where none is expected, as in a line in bold or in
// the middle of a clause. Others in the table, such as "set" and "check", as often begin a topic.
pub fn is_navigation_verb(word: Str) -> Bool { word is "open" | "go" or is_choosing_verb(word) }

// A name has to follow one of these, though a line may end in "open" or "go", as "Stay open" does.
pub fn is_choosing_verb(word: Str) -> Bool { word is "choose" | "select" | "tap" | "click" }

// The words that can make a screen of the name after them, as in "under Playback". `is_locative`
// has more, which only say where on a screen to look.
fn is_place_preposition(word: Str) -> Bool {
  word is "in" | "under" | "from" | "on" | "within" | "inside"
}

// Words that may come before the verb of a command.
const preambles = "and,then,next,now,first,finally,just,simply,please,also,from there,after that,"
  + "you need to,you'll need to,you must,make sure to,make sure you,be sure to,after you,once you,"
  + "you'll want to,use the remote to,use your remote to"

// What follows one of these is a dialog or a fallback, which most readers never meet.
const rare_conditions = "if prompted,if asked,if you're prompted,if you're asked,"
  + "if you don't see,if you can't see,if you can't find"

// A clause that begins with one of these describes something, even if it has a verb after "and".
fn begins_statement(word: Str) -> Bool {
  word.cut('\'').0 is "to" | "if" | "when" | "before" | "unless" | "while" | "or" | "you" | "we"
    | "it" | "this" | "the" | "learn" | "here"
}

// Whether a line begins with a verb, or with words such as "Then" or "Under X," and then has one.
pub fn opens_with_command(line: [Token]) -> Bool {
  first = word_at(line, 0)
  if is_verb_word(first) or phrase_end(line, 0, "use the arrow keys") is not none { return true }

  // Only the places that often begin a step are here, with a purpose and a condition.
  has_preamble = first is "under" | "in" | "from" | "on" | "to" | "if"
    or preambles.split(',').any(phrase => phrase_end(line, 0, phrase) is not none)
  has_preamble and line.any(token => is_verb_word(token.lower))
}

// How a name is joined to the one before it.
type Connective = next | comma | inside | alternative
data Part { label: Label, connective: Connective }

type Parser {
  vocabulary: read Vocabulary,
  tokens: [Token],
  at: Size = 0,
  reading: Reading = Reading {},
}

pub fn read(vocabulary: Vocabulary, tokens: [Token], follows_highlight: Bool = false) -> Reading {
  var parser = Parser {
    vocabulary,
    tokens,
    reading: Reading { ends_on_highlight: follows_highlight },
  }

  parser.read_to_end()
  parser.reading
}

fn Parser.read_to_end(edit self) {
  while @at < @tokens.size {
    if @tokens[@at].kind is :punctuation {
      @at += 1
    } else if @eat(rare_conditions) {
      @reading.is_vague = true
      if @has_navigation_ahead() { @reading.navigates = true }
      return
    } else if @location_at(@at) is some(location) {
      @read_location(location)
    } else if @command_after_buttons(@at) is some(verb) {
      @pass_buttons(verb)
    } else if @reading.ends_on_highlight and @confirmation_end() is some(end) {
      @choose_highlighted(@tokens[@at].line)
      @pass_buttons(end)
      @skip_clause(is_command: true, past_and: false)
    } else if phrase_end(@tokens, @at, "next to") is not none or not @eat(preambles) {
      @read_clause()
    }
  }
}

// Returns a parser for looking ahead.
fn Parser.starting_at(self, at: Size) -> Parser {
  Parser { vocabulary: @vocabulary, tokens: @tokens, at }
}

// Moves past the first of these phrases that comes next, if any does.
fn Parser.eat(edit self, phrases: Str) -> Bool {
  for phrase in phrases.split(',') {
    @at = phrase_end(@tokens, @at, phrase) else continue
    return true
  }

  false
}

fn Parser.eat_verb(edit self) -> Verb? {
  start = @at
  for verb in Verb.all {
    if @eat(verb.phrases) and (verb is not :ensure or @states_a_switch()) { return verb }
    @at = start
  }

  none
}

fn Parser.has_verb_at(self, at: Size) -> Bool {
  var ahead = @starting_at(at)
  ahead.eat_verb() is not none
}

fn Parser.begins_command(self, at: Size) -> Bool {
  @has_verb_at(at) or @means_at(at) is not none or @command_after_buttons(at) is not none
}

fn Parser.next_verb(self) -> Size? {
  for at in @at..min(@at + sentences.reach, @tokens.size) {
    if @begins_command(at) { return at }
  }

  none
}

fn Parser.has_navigation_ahead(self) -> Bool {
  for at in @at..@tokens.size {
    var ahead = @starting_at(at)
    if ahead.eat_verb() is some(verb) and not verb.adjusts() and not ahead.has_link_for_object() {
      return true
    }
  }

  false
}

fn Parser.in_reach(self) -> [Token] { @tokens[@at..].first_items(sentences.reach) }
fn Parser.label(self) -> Label? { @vocabulary.label_at(@tokens, @at) }
fn Parser.begins_path(self, label: Label) -> Bool { @tokens.get(label.end)?.kind == :arrow }

fn Parser.add(edit self, line: Int, take action: Action, offset: Int? = none) {
  @reading.instructions.push(Instruction { line, offset, action })
  @reading.ends_on_highlight = false
}

fn Parser.read_clause(edit self) {
  if @eat("don't,do not,never,you can't,you don't") {
    while @tokens.get(@at) is some(token) and token.kind is not :punctuation { @at += 1 }
    return
  }

  if @place_label() is some(label) {
    // "In Canada, prices differ" names no screen.
    place = @eat_series(label)
    if label.is_known or label.is_marked or place.size > 1 or @next_verb() is not none {
      @add_place(place)
    }

    return
  }

  // A command may follow "on your TV" with no comma.
  if word_at(@tokens, @at) == "on"
      and @next_verb() is some(at)
      and @tokens[@at..at].all(
        token => token.kind is :word | :link(_)
          and token.lower is not "you" | "to" | "not" | "don't"
      ) {
    @at = at
    return
  }

  if @has_link_for_place() and @next_verb() is not none { @reading.points_at_link = true }
  is_move = moves_highlight(word_at(@tokens, @at)) and @link_in_clause() is none
  if is_move { @reading.ends_on_highlight = false }

  is_statement = begins_statement(word_at(@tokens, @at))
  is_aside = @eat("you can also,you can")
  is_command = @eat_verb() is some(verb) and @read_command(verb, is_aside)
  if not is_command and not is_statement and @has_marked_name_ahead() {
    @reading.is_vague = true
    if is_move { @reading.navigates = true }
  }

  @skip_clause(is_command, past_and: is_statement and not is_command)
}

// Spots a step whose verb is unknown, such as "swipe to **Downloads**".
fn Parser.has_marked_name_ahead(self) -> Bool {
  rest = @tokens[@at..]
  clause = rest[..rest.find_where(token => token.kind is :punctuation) else rest.size]
  offset = clause.find_where(token => token.span is not none) else return false
  for at in @at..@at + offset {
    if @means_at(at) is not none { return false }
  }

  label = @vocabulary.label_at(@tokens, @at + offset) else return false
  offset > 0 and not @begins_path(label) and not @vocabulary.names_readers(label)
}

// Reads what follows a verb, and returns whether it could be followed.
fn Parser.read_command(edit self, verb: Verb, is_aside: Bool) -> Bool {
  line = @tokens[@at - 1].line
  if verb is :back {
    if not is_aside and not @is_purpose() {
      @add_back(line)
      @reading.navigates = true
    }

    return not is_aside
  }

  if verb is :flip {
    while @eat("on,off,or,uncheck,disable") {}
  }

  is_switch = @eat("the box next to,the checkbox next to,the switch next to,the toggle next to")
  if @has_link_for_object() {
    if not is_aside or verb is :go { @reading.points_at_link = true }
    return false
  }

  parts = @eat_object(verb) else {
    if not is_aside and not @is_purpose() {
      @reading.is_vague = true
      if not verb.adjusts() and not is_switch { @reading.navigates = true }
    }

    return false
  }

  if not @finish_command(line, verb, parts, is_aside, is_switch) { return false }
  while @eat_next_parts(verb) is some(next) {
    if not @finish_command(next[0].label.line, verb, next, is_aside: false, is_switch: is_switch) {
      break
    }
  }

  true
}

// Reads what follows a command's object, and adds the steps of the whole command.
fn Parser.finish_command(
  edit self,
  line: Int,
  verb: Verb,
  parts: [Part],
  is_aside: Bool,
  is_switch: Bool = false,
) -> Bool {
  var places = List<List<Part>>(), values = List<Part>()
  if verb is :set {
    places = @eat_places_before("to")
    values = @eat_values()
  } else if verb is :ensure {
    places = @eat_places_before("is")
    _ = @eat("is")
  }

  if @has_loose_name() { @reading.is_vague = true }
  if @has_link_after(word => leads_to_next(word) or word is "or" | "to") {
    @reading.points_at_link = true
  }

  // In "tap A under B, then C", C comes after A. In "turn off A under B, then C", it's a place.
  places += @eat_places(stops_at_then: verb.opens())
  if @starting_at(@past_whereabouts()).has_link_for_next() { @reading.points_at_link = true }
  if @has_link_for_place() {
    // There's no telling which screen the item is on. A step that opens it is tried all the same,
    // since those after it depend on it.
    @reading.points_at_link = true
    if verb is :flip | :ensure | :see | :set { return false }
  }

  if is_aside {
    // "You can turn off Autoplay" doesn't say where, so it gives no directions.
    has_place = @names_a_screen(places)
    if verb is not :go and not has_place and not @begins_path(parts[0].label) { return false }
    @add(line, :pause)
  }

  for place in reverse places { @add_place(place) }
  if parts.any(part => part.connective is :inside) { @reading.navigates = true }
  if @is_purpose() {
    @leave_to_means(parts + values)
  } else if values.is_empty() {
    var ahead = @starting_at(@past_whereabouts())
    is_chosen = ahead.eat("and select it,and choose it,and tap it,and click it,and open it")
    if is_chosen { @at = ahead.at }
    @add_parts(if is_chosen { :choose } else if is_switch { :flip } else { verb }, parts)
    @reading.ends_on_highlight = verb is :highlight and not is_chosen
  } else {
    @add_parts(:flip, parts)
    @add_values(parts[parts.size - 1].label, values)
  }

  true
}

// A value is looked for in the item that was last found, so that's found again before each of them.
fn Parser.add_values(edit self, item: Label, values: [Part]) {
  for at, value in values {
    label = value.label
    if at > 0 and value.connective is not :inside {
      @add(label.line, :seek(Target(item.text, enters: false)))
    }

    @reading.named.push(label.key)
    @add(label.line, :seek(Target(label.text, :value_of_last, enters: false)), label.offset)
  }
}

// "**A** / **B**" may be a path or a choice.
fn Parser.has_loose_name(self) -> Bool {
  sign = word_at(@tokens, @at)
  (sign == "/" or is_dash(sign)) and @vocabulary.label_at(@tokens, @at + 1)?.is_marked == true
}

fn Parser.eat_object(edit self, verb: Verb) -> List<Part>? {
  label = try @label()
  if @is_object(verb, label) { @eat_series(label) } else { none }
}

fn Parser.is_object(self, verb: Verb, label: Label) -> Bool {
  if @begins_path(label) or (verb is :go and (@is_first_screen(label) or @is_app(label))) {
    return true
  }

  if (verb is :go and is_previous_screen(label)) or (verb is :choose and label.is_home_screen) {
    return true
  }

  if verb is :press {
    // What's pressed is usually a key on the remote.
    return label.key == "back"
      or (label.is_known and not @tokens.any(token => token.lower == "remote"))
  }

  if label.stands_out() or label.is_control() { return true }

  // "Select your language" may not mean the item that's called Language.
  if label.has_determiner {
    return label.is_known and (verb is :go or label.noun is not none)
  }

  label.is_known or verb is :go | :choose
}

// Returns "home" for "Streamly home".
fn Parser.without_app_name(self, key: Str) -> Text {
  for name in @vocabulary.app {
    if key.strip_prefix("{name} ") is some(rest) { return rest }
  }

  key
}

fn Parser.is_first_screen(self, label: Label) -> Bool {
  not label.is_known
    and @without_app_name(label.key) is "home" | "homepage" | "home screen" | "home page" | "main"
      | "main menu"
}

fn Parser.is_app(self, label: Label) -> Bool {
  if @vocabulary.app.has(label.key) { return true }
  if label.is_known { return false }

  // "The mobile app" is the app, but "**Reset app**" is an item.
  is_described = label.has_determiner and not label.is_marked and label.key.ends_with(" app")
  is_described or @without_app_name(label.key) is "app" | "website"
}

// Reads names that are joined to the first, as in "A > B", "A, then B" or "A, B or C".
fn Parser.eat_series(edit self, take first: Label, stops_at_then: Bool = false) -> List<Part> {
  var parts: List<Part> = [Part { label: first, connective: :next }]
  loop {
    end = parts[parts.size - 1].label.end
    @at = end
    if stops_at_then and @is_at_then() { return parts }
    part = @next_in_series() else return parts

    if part.connective is :alternative {
      for at in reverse 0..parts.size {
        if parts[at].connective is not :comma { break }
        parts[at].connective = :alternative
      }
    }

    parts.push(part)
  }
}

// After "at the top, then", a name may have a place of its own, so it begins another series.
fn Parser.next_in_series(edit self) -> Part? {
  var ahead = @starting_at(@at)
  if ahead.eat_part() is some(part) { return part }
  part = try @part_after_whereabouts()
  if part.connective is :next { none } else { part }
}

fn Parser.eat_part(edit self) -> Part? {
  connective = try @eat_connective()
  if word_at(@tokens, @at - 1) == "then"
      and @whereabouts() is some(Whereabouts { end, is_on_screen: true })
      and word_at(@tokens, end) == "," {
    @at = end + 1
  }

  // In "and set **Quality**", the verb begins a new command.
  if connective is not :inside and @begins_command(@at) and not @tokens[@at].is_capitalized() {
    return none
  }

  label = try @label()
  if word_at(@tokens, @at) == "you'll" and word_at(@tokens, label.end) is "under" | "in" {
    return none
  }

  is_subject =
    word_at(@tokens, label.end) is "is" | "are" | "will" | "should" | "can" | "appears" | "opens"
  if connective is :inside or ((label.stands_out() or label.is_known) and not is_subject) {
    Part { label, connective }
  } else {
    none
  }
}

fn Parser.eat_connective(edit self) -> Connective? {
  if @tokens.get(@at)?.kind == :arrow {
    @at += 1
    return :inside
  }

  has_comma = word_at(@tokens, @at) == ","
  if has_comma { @at += 1 }
  if @eat("and then to,then to,and then,then,and,followed by") { return :next }
  if @eat("or") { :alternative } else if has_comma { :comma } else { none }
}

// Reads the end of "set Video quality to High". A switch's On and Off needn't be in the menus.
fn Parser.eat_values(edit self) -> List<Part> {
  if not @eat("to") { return [] }
  label = @label() else return []
  if label.key is "on" | "off" { return [] }
  if label.stands_out() { return @eat_series(label) }

  // "Change Video quality to save data" may name a value or a purpose.
  if label.is_known { @reading.is_vague = true }
  []
}

// Reads "under Playback in Settings", which names the innermost place first.
fn Parser.eat_places(edit self, stops_at_then: Bool = false) -> List<List<Part>> {
  var places = List<List<Part>>()
  loop {
    if @place_label() is some(label) {
      places.push(@eat_series(label, stops_at_then))
    } else if @eat_set_off_place(stops_at_then) is some(place) {
      places.push(place)
    } else if @whereabouts() is some(whereabouts) {
      if not @starting_at(whereabouts.end).begins_sure_place() { return places }
      @at = whereabouts.end
    } else if @has_link_for_place() or not @eat("on,off") {
      return places
    }
  }
}

// Returns the first name of the place that comes next, if one does.
fn Parser.place_label(self) -> Label? {
  preposition = word_at(@tokens, @at)
  start = if is_place_preposition(preposition) {
    @at + 1
  } else {
    try phrase_end(@tokens, @at, "next to")
  }

  label = try @vocabulary.label_at(@tokens, start)
  is_screen = (label.stands_out() or (label.is_known and label.noun is not none))
    and (label.is_known or not @vocabulary.names_readers(label))
    and (preposition != "on" or label.is_known or label.noun is not none)
  if is_screen or @is_first_screen(label) or @is_app(label) { label } else { none }
}

fn Parser.names_a_screen(self, places: [List<Part>]) -> Bool {
  places.any(place => not @is_app(place[0].label))
}

fn Parser.add_place(edit self, place: [Part]) {
  // "In the app" could mean any of its screens.
  if place is [only] and @is_app(only.label) {
    @add(only.label.line, :pause)
  } else {
    @add_parts(:go, place)
  }
}

fn Parser.add_parts(edit self, verb: Verb, parts: [Part]) {
  if not verb.adjusts() { @reading.navigates = true }
  for at, part in parts {
    label = part.label
    @reading.named.push(label.key)
    lookup: Lookup = if part.connective is :inside {
      :inside_last
    } else if verb is :go {
      :in_view_or_behind
    } else {
      :in_view
    }

    enters = match parts.get(at + 1)?.connective {
      some(:inside) => true
      some(:alternative) => false
      some(:next | :comma) | none => verb.opens()
    }

    if (lookup is :in_view_or_behind and (@is_first_screen(label) or @is_app(label)))
        or (verb.opens() and label.is_home_screen) {
      @add(label.line, :start_over, label.offset)
    } else if (label.key == "back" and not label.is_known) or is_previous_screen(label) {
      @add_back(label.line)
    } else {
      is_alternative = part.connective is :alternative
      target = Target { ..Target(label.text, lookup, enters), is_alternative }
      @add(label.line, :seek(target), label.offset)
    }
  }
}

// With no verb to show where a name begins, the label may have taken in the words before it.
fn Parser.is_only_a_name(self, label: Label) -> Bool {
  if label.is_known or label.is_marked { return true }
  words = @tokens[@at..label.end]
  words.all(word => word.is_capitalized()) and (@at > 0 or words.size == 1)
}

// Passes over the rest of a clause, but not over a path in it, as in "it's at Settings > Audio", or
// over the steps after a "by".
fn Parser.skip_clause(edit self, is_command: Bool, past_and: Bool) {
  while @tokens.get(@at) is some(token) and token.kind is not :punctuation {
    if token.lower == "then" or (token.lower == "and" and not past_and) { return }
    if @means_at(@at) is some(means) { return @add_means(means, is_command) }
    has_arrow = @in_reach().any(each => each.kind is :arrow)
    if has_arrow and @label() is some(label) and @begins_path(label) and @is_only_a_name(label) {
      @add(label.line, :pause)
      @add_parts(:go, @eat_series(label))
      @add(label.line, :pause)
    } else if @eat_verb() is some(verb) {
      if verb is :go | :choose and @has_link_for_object() { @reading.points_at_link = true }
      if verb is :go | :choose and @label() is some(named) and named.stands_out() {
        @reading.is_vague = true
      }
    } else {
      @at += 1
      is_alternative = token.lower == "or" and @label() is some(other) and other.is_marked
      if token.kind is :arrow or is_alternative { @reading.is_vague = true }
    }
  }
}

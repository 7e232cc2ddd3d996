// Finds where the name of a menu item begins and ends in a sentence.
import ./menus { Menus }
import ./names
import ./sentences { Token, spell, word_at }

// The keys of every name in the menus, on any device.
pub data Vocabulary { items: Set<Text>, app: List<Text>, readers: Set<Text>, longest: Size }

// The items of `others` are known too, as former names are.
pub fn Vocabulary.new(menus: Menus, others: Menus = Menus {}) -> Vocabulary {
  var items = Set<Text>(), readers = Set<Text>(), longest: Size = 0
  for plan in menus.plans { readers.extend(plan.keys) }
  for device in menus.devices { readers.extend(device.name.keys) }
  for device in menus.devices { items.extend(device.known_keys()) }
  for device in others.devices { items.extend(device.known_keys()) }
  for key in items { longest = max(longest, sentences.tokenize(key, 1).size) }
  Vocabulary { items, app: if menus.app is some(app) { app.keys } else { [] }, readers, longest }
}

pub data Label {
  text: Text,
  key: Text,
  line: Int,
  offset: Int,      // that of its first token
  start: Size,      // where the name itself begins
  end: Size,        // where the sentence goes on
  is_marked: Bool,  // in bold, in quotes or the like
  is_capitalized: Bool,
  is_known: Bool,  // Some device has, or had, an item of this name.
  is_home_screen: Bool,
  has_determiner: Bool,
  noun: Text?,  // as in "the Playback tab"
}

// Whether the way it's written shows that it's a name.
pub fn Label.stands_out(self) -> Bool { @is_marked or @is_capitalized }

// Of the words in `is_noun`, only these show that a name in lower case is something to be chosen.
pub fn Label.is_control(self) -> Bool { @noun is some("icon" | "tab" | "button") }

// Whether it ends in the name of a device or a plan, as "Samsung TV" does.
pub fn Vocabulary.names_readers(self, label: Label) -> Bool {
  @readers.any(
    key => label.key == key or label.key.ends_with(" {key}") or label.key == "{key} plan"
  )
}

pub fn is_noun(word: Str) -> Bool {
  word is "menu" | "tab" | "button" | "icon" | "option" | "screen" | "page" | "section" | "link"
    | "switch" | "toggle" | "setting" | "box" | "checkbox"
}

// A plain name ends before any of these. The verbs are the navigation verbs, "turn" and "press".
// Others, such as "set" and "check", may be part of a name.
const stop_words = Set.of(
  """
    a an and or then but to in on off under from at for with by if when where so as using again until
    which that what how whether before after once twice is are will should can appears opens it them
    this these one any each another here there instead beside near now first while within inside
    choose select tap click open go turn press
    """.words()
    .map(word => copy word)
)

pub fn is_stop_word(word: Str) -> Bool { stop_words.has(word) }

fn is_plain(tokens: [Token], at: Size) -> Bool {
  tokens.get(at) is some(token) and token.kind is :word and not begins_marked(tokens, at)
}

fn begins_marked(tokens: [Token], at: Size) -> Bool {
  tokens[at].span is not none
    and (at == 0 or tokens[at - 1].span != tokens[at].span or tokens[at - 1].kind is :arrow)
}

// Reads the name that begins at `from`, if one could.
pub fn Vocabulary.label_at(self, tokens: [Token], from: Size) -> Label? {
  var start = from, has_determiner = false
  while is_plain(tokens, start) and tokens[start].text is "the" | "your" | "on" | "either" {
    has_determiner = tokens[start].text is "the" | "your"
    start += 1
  }

  if (try tokens.get(start)).kind is not :word { return none }
  var end = if begins_marked(tokens, start) { start } else { try @plain_end(tokens, start) }

  // Words that run into a marked name only describe it, as in "the blue **Save** button".
  is_marked = tokens.get(end)?.kind == :word and begins_marked(tokens, end)
  if is_marked {
    start = end
    end = marked_end(tokens, start)
  }

  text = spell(tokens[start..end])
  key = names.key(text)
  has_noun = is_plain(tokens, end) and is_noun(tokens[end].text)
  noun: Text? = if has_noun { tokens[end].text } else { none }

  // "The home screen" is the first screen, even if an item has that name.
  is_home_screen = not is_marked
    and (has_determiner
      or not (tokens[start].is_capitalized() or tokens.get(start - 1)?.kind == :arrow))
    and (key, noun else "") is ("home", "screen") | ("home screen", "")
  Label {
    text,
    key,
    line: tokens[start].line,
    offset: tokens[start].offset,
    start,
    end: if has_noun { end + 1 } else { end },
    is_marked,
    is_capitalized: tokens[start].is_capitalized(),
    is_known: @items.has(key) and not is_home_screen,
    is_home_screen,
    has_determiner,
    noun,
  }
}

// Returns the key of the item that these name, if they do so with or without closing punctuation.
pub fn Vocabulary.item_key(self, tokens: [Token]) -> Text? {
  last_word = try tokens.find_last_where(token => token.kind is :word)
  for end in last_word + 1..=tokens.size {
    key = names.key(spell(tokens[..end]))
    if @items.has(key) { return key }
  }

  none
}

// Returns the keys of the items that a sentence names in bold, in quotes or the like.
pub fn Vocabulary.marked_items(self, tokens: [Token]) -> List<Text> {
  var keys = List<Text>()
  for start in 0..tokens.size {
    if not begins_marked(tokens, start) { continue }

    // Marks may be nested, so a name may end wherever one of them does.
    for end in start + 1..=tokens.size {
      is_last = tokens.get(end) is not some(next) or next.kind is :arrow or next.span is none
      if (is_last or tokens[end - 1].ends_span) and @item_key(tokens[start..end]) is some(key) {
        keys.push(key)
      }

      if is_last or tokens[start..end].count(token => token.kind is :word) > @longest { break }
    }
  }

  keys
}

fn marked_end(tokens: [Token], start: Size) -> Size {
  var end = start + 1
  while tokens.get(end) is some(token)
      and token.span == tokens[start].span
      and token.kind is not :arrow {
    end += 1
  }

  while tokens[end - 1].text is "." | "," | ":" | ";" { end -= 1 }
  end
}

// A known name carries the label past words such as "and", but never cuts it short. Otherwise
// "Playback speed" would pass on a device that only has "Playback".
fn Vocabulary.plain_end(self, tokens: [Token], start: Size) -> Size? {
  known_end = @known_end(tokens, start)
  if known_end <= start + 1 and stop_words.has(tokens[start].text) { return none }
  shortest = max(known_end, start + 1)
  var end = shortest
  while is_plain(tokens, end) and continues_name(tokens, end) { end += 1 }
  if end > shortest and is_noun(tokens[end - 1].text) { end - 1 } else { end }
}

fn Vocabulary.known_end(self, tokens: [Token], start: Size) -> Size {
  for end in reverse start + 1..min(start + @longest, tokens.size) + 1 {
    if @items.has(names.key(spell(tokens[start..end]))) { return end }
  }

  start
}

fn continues_name(tokens: [Token], at: Size) -> Bool {
  if word_at(tokens, at + 1) == "times" and read_count(tokens[at].text) is not none { return false }
  match tokens[at].text {
    "and" => is_plain(tokens, at + 1)
      and (tokens[at + 1].is_capitalized() or is_plural(tokens[at + 1].text))
    "next" => word_at(tokens, at + 1) != "to"
    "make" => word_at(tokens, at + 1) != "sure"
    "in" => word_at(tokens, at + 1) is "" | "." | "," | "and"
    else => not stop_words.has(tokens[at].text)
  }
}

// This tells "Audio and subtitles" from "Audio and wait".
fn is_plural(word: Str) -> Bool {
  word.ends_with("s") and not word.ends_with("ss") and not word.ends_with("'s")
}

const counts: List<Text> = ["one", "two", "three", "four", "five", "six", "seven", "eight", "nine"]

// Reads the "two" of "press Back two times".
pub fn read_count(word: Str) -> Int? {
  for at, name in counts {
    if word == name or word.to_int() == at + 1 { return at + 1 }
  }

  none
}

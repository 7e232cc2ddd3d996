// How the names of items, devices and plans are compared.
import unicode

// Two names are the same to a reader if they have the same key. It ignores case, spacing, hyphens,
// a closing ellipsis, the shape of an apostrophe, and whether "and" is written as "&".
pub fn key(name: Str) -> Text {
  folded = if name.is_ascii() { name.lower_ascii() } else { unicode.name_key(name) }
  spelled = folded.replace("&", " and ").replace("-", " ").replace("’", "'")
  unicode.words(spelled.trim().trim_suffix("...").trim_suffix("…")).join(" ")
}

expect key(" Audio  &\u{a0}Subtitles… ") == "audio and subtitles"
expect key("Wi-Fi only...") == key("wi fi ONLY")
expect key("Who’s watching") == key("Who's Watching")
expect key("QUALITE\u{301}") == key("qualité")
expect key("Playback") != key("Play back")

// Returns how alike two keys are as a percentage, or none if one is unlikely to be a rewording of
// the other. They need half of their words in common, or three quarters of their spelling.
pub fn likeness(a: Str, b: Str) -> Int? {
  (wording, spelling) = (shared_words(a, b), shared_spelling(a, b))
  if spelling >= 75 { max(wording, spelling) } else if wording >= 50 { wording } else { none }
}

fn telling_words(text: Str) -> List<Str> {
  text.words()
    .filter(word => word is not "and" | "of" | "the" | "my" | "your" | "to" | "for")
    .map(word => word.trim_suffix("s"))
}

fn shared_words(a: Str, b: Str) -> Int {
  (ours, theirs) = (telling_words(a), telling_words(b))
  common = ours.count(word => theirs.has(word)) + theirs.count(word => ours.has(word))
  if common == 0 { 0 } else { 100 * common / (ours.size + theirs.size) }
}

fn shared_spelling(a: Str, b: Str) -> Int {
  (ours, theirs) = (a.char_list(), b.char_list())
  longest = max(ours.size, theirs.size)
  if longest == 0 { 100 } else { 100 * (longest - edit_distance(ours, theirs)) / longest }
}

fn edit_distance(a: [Char], b: [Char]) -> Int {
  var row: List<Int> = List.filled_by(b.size + 1, column => column)
  for i, ours in a {
    var diagonal = replace(edit row[0], i + 1)
    for j, theirs in b {
      replaced = diagonal + (if ours == theirs { 0 } else { 1 })
      diagonal = row[j + 1]
      row[j + 1] = min(replaced, min(row[j], diagonal) + 1)
    }
  }

  row[b.size]
}

expect edit_distance("kitten".char_list(), "sitting".char_list()) == 3
expect likeness("autoplay", "auto play") == 88
expect likeness("autoplay", "autoplay next episode") == 50
expect likeness("my list", "my account") is none
expect likeness("on", "off") is none

test "likeness is the same both ways" (a: Text, b: Text) { expect likeness(a, b) == likeness(b, a) }

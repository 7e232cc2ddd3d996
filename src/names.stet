// How the names of items, devices and plans are compared.
import unicode

// Two names are the same to a reader if they have the same key. It ignores case, spacing, hyphens,
// a closing ellipsis, the shape of an apostrophe, and whether "and" is written as "&".
pub fn key(name: Str) -> Text {
  folded = if name.is_ascii() { name.lower_ascii() } else { unicode.name_key(name) }
  spelled = folded.replace("&", " and ").replace("-", " ").replace("’", "'")
  unicode.words(spelled.trim().trim_suffix("...").trim_suffix("…")).join(" ")
}

expect key(" Audio  &\u{a0}Subtitles… ") == "audio and subtitles"
expect key("Wi-Fi only...") == key("wi fi ONLY")
expect key("Who’s watching") == key("Who's Watching")
expect key("QUALITE\u{301}") == key("qualité")
expect key("Playback") != key("Play back")

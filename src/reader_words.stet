// The small words that stand among the names of readers. Three sets of them can be passed over:
//
// - Padding says nothing about who the readers are, so a run of names and padding is taken for
//   readers with no more proof. This set has to stay small, or such a run takes in its sentence.
// - Padding or a comma is what may be inside such a run. A comma isn't padding, since where a
//   single word is judged, as after a name, it shows that a phrase has been set off.
// - Filler is padding, and some more words that don't describe anything. It's only used to count
//   the words around a name that's already in a list, so it can afford to be wider.
part of scopes

// As in "if you're using the TV app or a web browser".
fn is_padding(word: Str) -> Bool {
  is_plan_noun(word)
    or is_preposition(word)
    or is_negation(word)
    or is_determiner(word)
    or is_other(word)
    or joining(word) == :plain
    or word is "all" | "any" | "only" | "if" | "you" | "you're" | "are" | "watch" | "watching"
    or word.trim_suffix("s") is "app" | "device" | "user"
    or names_directions(word)
}

fn is_padding_or_comma(word: Str) -> Bool { is_padding(word) or word == "," }

fn is_filler(word: Str) -> Bool {
  is_padding(word) or word is "also" | "too" | "even" | "as" | "our" | "either" | "both" | "."
}

// How a word joins two names.
type Joining =
  | plain      // It's padding too.
  | reworded   // `plainly` turns it into "and" where it has a name straight on each side.
  | in_phrase  // It's the telling word of "as well as", "along with" or the like.

table joining(word: Str) -> Joining? {
  "and" or "or" or "&" or "/" => :plain
  "+" or "|" or "·" or "•" or "plus" or "vs" or "versus" => :reworded
  "well" or "along" or "alongside" or "together" => :in_phrase
  else                        => none
}

fn is_joiner(word: Str) -> Bool { joining(word) is not none }

// These part the names in a list too, but may as well end it and begin a clause.
fn is_loose_separator(word: Str) -> Bool { word is "," | ";" | "(" or sentences.is_dash(word) }
fn is_separator(word: Str) -> Bool { is_joiner(word) or is_loose_separator(word) }

fn is_determiner(word: Str) -> Bool { word is "a" | "an" | "the" | "your" }

fn is_plan_noun(word: Str) -> Bool {
  word.trim_suffix("s") is "plan" | "member" | "subscriber" | "subscription" | "tier"
}

fn names_directions(word: Str) -> Bool {
  word.trim_suffix("s") is "step" | "instruction" | "direction"
}

// These address readers, as in "for Premium" and "if you have a TV". They aren't the words that
// name a screen, since nobody is "under" a device.
fn is_preposition(word: Str) -> Bool {
  word is "on" | "in" | "for" | "from" | "with" | "using" | "use" | "have"
}

// "On your TV" does, where "TV" is only a name.
pub fn addresses_readers(tokens: [Token]) -> Bool {
  tokens.any(token => is_preposition(token.lower))
}

fn is_negation(word: Str) -> Bool {
  word is "except" | "than" | "not" | "without" | "don't" | "aren't"
}

// These describe a reader wherever they stand before its name.
fn is_adjective(word: Str) -> Bool {
  word is "supported" | "compatible" | "modern" | "recent" | "new" | "newer" | "latest" | "old"
    | "older" | "smart" | "current" | "most" | "some"
}

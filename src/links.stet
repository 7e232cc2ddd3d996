// Sets apart the links that point to other articles, so that their text isn't read as directions.
import ./labels { Vocabulary }
import ./markdown { Addresses, Block }
import ./names
import ./sentences { Link, Token, word_at }

// Returns a block's tokens, with just one for each link to another article.
pub fn tokenize(vocabulary: Vocabulary, addresses: Addresses, block: Block) -> List<Token> {
  (tokens, all) = sentences.tokens_and_links(block.text, block.line, block.offset)
  if all.is_empty() { return tokens }
  var folded = List<Token>(), done: Size = 0
  for link in all {
    if not done <= link.start < link.end { continue }
    words = tokens[link.start..link.end]
    if is_relative(link, addresses)
        and not is_name(vocabulary, words)
        and not is_path(vocabulary, words) {
      folded.extend(tokens[done..link.start])
      folded.push(Token.link(words))
      done = link.end
    }
  }

  folded + tokens[done..]
}

fn is_relative(link: Link, addresses: Addresses) -> Bool {
  match link.destination {
    :address(address) => not address.contains("://")
    :reference(name) =>
      addresses.get(names.key(name)) is some(address) and not address.contains("://")
  }
}

fn is_name(vocabulary: Vocabulary, words: [Token]) -> Bool {
  vocabulary.item_key(words) is not none or vocabulary.app.has(names.key(sentences.spell(words)))
}

// A path's names needn't be in the menus, or one that has gone stale would never be found. But "How
// to use Settings > Playback" is a title.
fn is_path(vocabulary: Vocabulary, words: [Token]) -> Bool {
  first_arrow = words.find_where(token => token.kind is :arrow) else return false
  first = words[..first_arrow]
  if first.is_empty()
      or (not is_name(vocabulary, first) and first[1..].any(token => token.is_capitalized())) {
    return false
  }

  words
    .split_where(token => token.kind is :arrow)
    .all(
      part => is_name(vocabulary, part)
        or (vocabulary.label_at(part, 0) is some(label)
          and part[label.end..].all(token => token.kind is :punctuation))
    )
}

pub fn are_all_links(tokens: [Token]) -> Bool {
  tokens.any(token => token.kind is :link(_))
    and without_asides(tokens).all(token => token.kind is not :word)
}

// Returns where the links that end a sentence begin, or its size if none do.
pub fn closing_start(tokens: [Token]) -> Size {
  var start = tokens.size
  for at, token in reverse tokens {
    if token.kind is :link(_) {
      start = at
    } else if token.text is not "." | "," | "and" | "or" {
      break
    }
  }

  start
}

// Takes out each link that only interrupts its sentence, in parentheses or after a marked name, so
// that the words around it read as one phrase.
pub fn without_asides(tokens: [Token]) -> List<Token> {
  var kept = List<Token>()
  for at, token in tokens {
    if not is_footnote(tokens, at) { kept.push(token) }
    if sentences.aside_start(kept) is some(start) { kept.truncate(start) }
  }

  kept
}

// "Tap **Profile** [on your phone]" has none, since its link may name the readers.
fn is_footnote(tokens: [Token], at: Size) -> Bool {
  tokens[at].kind is :link(words)
    and words[0].text != "on"
    and tokens.get(at - 1) is some(before)
    and before.kind is :word
    and before.ends_span
    and tokens[at..].any(token => token.kind is :word)
}

// A link that begins a heading is the heading's own text, which says whom its section is for.
pub fn heading_words(heading: [Token]) -> List<Token> {
  tokens = without_asides(heading)
  if tokens.first()?.kind is some(:link(words)) { words + tokens[1..] } else { tokens }
}

// "On your [TV](tv.md)" is still only for the TV, though a link to an article on Xbox isn't for
// Xbox.
part of scopes

// Spells out each link that's part of a phrase about who the readers are.
fn Directory.with_linked_readers(self, tokens: [Token]) -> List<Token> {
  if not tokens.any(token => token.kind is :link(_)) { return tokens }
  mentions = @mentions(tokens)
  var shown = List<Token>(), is_in_phrase = false, follows_name = false
  for at, token in tokens {
    if token.kind is :link(words)
        and ((is_in_phrase and not follows_name) or opens_phrase(tokens, at, words))
        and @are_names_and_padding(words) {
      shown.extend(words)
      is_in_phrase = true
      follows_name = true
    } else {
      shown.push(token)
      is_in_phrase = is_preposition(token.lower)
        or names_at(mentions, at)
        or (is_in_phrase and is_padding_or_comma(token.lower))
      follows_name = names_at(mentions, at) or (follows_name and completes_name(token.lower))
    }
  }

  shown
}

fn completes_name(word: Str) -> Bool { is_plan_noun(word) or word is "only" | "app" | "users" }

// As in "[TV]:", "[Premium] members" and "Tap Profile [on your phone]".
fn opens_phrase(tokens: [Token], at: Size, words: [Token]) -> Bool {
  if tokens.get(at - 1)?.kind == :word { return is_preposition(words[0].text) }
  next = word_at(tokens, at + 1)
  completes_name(next) or (at == 0 and next is ":" | ",")
}

fn Directory.are_names_and_padding(self, words: [Token]) -> Bool {
  mentions = @mentions(words)
  has_brand = words[0].is_capitalized() and names_at(mentions, 1)
  not mentions.is_empty()
    and padded_names_end(words, mentions, if has_brand { 1 } else { 0 }) == words.size
}

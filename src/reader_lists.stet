// Lists of readers that have other words among the names, as "TV (2019 or later) and the web
// player" does. Taking in a name that wasn't meant can only fail an article, but leaving one out
// can pass it.
part of scopes

// These only describe a reader, after its name. A "Roku account" isn't a Roku, though.
fn is_noun_for(mention: Mention, word: Str) -> Bool {
  noun = word.trim_suffix("s")
  noun is "player" | "version" | "site" | "model" | "customer" | "owner" | "viewer"
    or (noun == "account" and mention.is_plan())
}

// A word that shows the sentence to have gone on past its readers.
fn ends_list(token: Token) -> Bool {
  token.kind is :arrow
    or is_verb(token)
    or token.lower.cut('\'').0 is ":" | "to" | "unlike" | "is" | "are" | "can" | "will" | "it"
      | "they" | "there" | "we"
}

// Takes out what's in parentheses, even if they opened before these tokens.
fn without_parentheses(tokens: [Token]) -> List<Token> {
  var kept = List<Token>()
  for token in tokens {
    if token.text == ")" {
      kept.truncate(kept.find_last_where(each => each.text == "(") else 0)
    } else {
      kept.push(token)
    }
  }

  kept
}

// How many words may describe a name, apart from those that any list has.
const most_telling = 4

fn telling(words: [Token]) -> List<Token> {
  words.filter(word => not is_filler(word.lower) and not is_adjective(word.lower))
}

// "The latest version of the" may describe a reader, but "scan the code with your" doesn't.
fn may_describe(words: [Token]) -> Bool {
  for at in 1..words.size {
    follows_word = not telling(words[at - 1..at]).is_empty() and words[at - 1].lower != "of"
    if follows_word and is_padding(words[at].lower) and not is_plan_noun(words[at].lower) {
      return false
    }
  }

  telling(words).size <= most_telling
    and words.all(word => word.kind is :word and not ends_list(word))
}

// Whether two names of one kind are in the same list. With `is_strict`, the words between them may
// be the rest of a command.
fn are_listed_together(tokens: [Token], first: Mention, next: Mention, is_strict: Bool) -> Bool {
  if next.start - first.end > sentences.reach or is_topic(tokens, first) or is_topic(tokens, next) {
    return false
  }

  gap = without_parentheses(tokens[first.end..next.start])
  start = gap.find_where(token => is_separator(token.lower)) else return false

  // There's no command in "TV set" or in "TVs that you can set up".
  own_words = gap[..start]
  before_clause =
    own_words[..own_words.find_where(word => word.lower is "that" | "which") else start]
  if start > 1 and (is_strict or before_clause.any(word => is_verb(word))) { return false }

  var is_loose = false, at = start
  while at < gap.size {
    size = gap[at + 1..].find_where(token => is_separator(token.lower)) else gap.size - at - 1
    (sign, words) = (gap[at].text, gap[at + 1..at + 1 + size])
    if sign == "(" and is_strict and at > start { return false }
    at += 1 + size
    if is_loose_separator(sign) and (not words.is_empty() or at == gap.size) { is_loose = true }

    // One word between two signs is an entry that the menus lack, even if it's "Switch".
    if at < gap.size and words.size <= 1 { continue }
    is_up_to_date = words.any(word => word.lower == "date")
    if (words.any(word => ends_list(word)) and not is_up_to_date)
        or ((is_loose or is_strict) and not may_describe(words)) {
      return false
    }
  }

  not is_loose or stands_as_entry(tokens, gap[start..], next)
}

// "TV and web guide" names two readers, though "TV guide" names none.
fn is_topic(tokens: [Token], mention: Mention) -> Bool {
  noun = word_at(tokens, mention.end)
  not mention.is_plan()
    and is_topic_noun(noun)
    and noun.trim_suffix("s") != "guide"
    and not names_model(tokens, mention.end)
}

// After a comma or a "(", a name is as likely to be in a clause, as in "On TV, finish phone setup".
fn stands_as_entry(tokens: [Token], before: [Token], mention: Mention) -> Bool {
  rest = tokens[mention.end..].first_items(sentences.reach)
  is_in_aside = before.any(token => token.text == "(")
  size = if is_in_aside {
    rest.find_where(token => token.text == ")")
  } else {
    rest.find_where(token => token.kind is :punctuation or is_joiner(token.lower) or is_verb(token))
  }

  after = rest[..size else rest.size]
  if after.any(word => ends_list(word)) or word_at(rest, after.size) == "." { return false }
  if before.any(token => is_joiner(token.lower)) {
    return is_in_aside or telling(after).size <= most_telling
  }

  entry = before[1..]
  if is_in_aside {
    entry.all(word => word.lower == "on" or not is_preposition(word.lower))
      and telling(entry).is_empty()
      and telling(after.first_items(1)).all(
        word => word.kind is :punctuation
          or is_noun_for(mention, word.lower)
          or names_model(tokens, mention.end)
          or is_joiner(word.lower)
      )
  } else {
    telling(after).size <= 2
      and (telling(entry).is_empty() or is_determiner(entry[0].lower) or entry[0].lower == "any")
  }
}

fn is_verb(token: Token) -> Bool { phrases.is_verb_word(token.lower) }

// Returns the positions of the names that are in a list with one for which `is_reader` is true.
fn listed_with_readers(tokens: [Token], mentions: [Mention], is_reader: [Bool]) -> Set<Int> {
  var lists = List<List<Int>>()
  for is_plan in [false, true] {
    var last: Mention? = none
    for at, mention in mentions {
      if mention.is_plan() != is_plan { continue }
      if last is not some(before) or not are_listed_together(tokens, before, mention, false) {
        lists.push([])
      }

      lists[lists.size - 1].push(at)
      last = mention
    }
  }

  Set.of(lists.filter(list => list.size > 1 and list.any(at => is_reader[at])).join([]))
}

// How many names a list may pass over to get to its next one.
const most_skipped = 3

// Returns where the list of readers that begins at `start` ends.
fn list_end(tokens: [Token], mentions: [Mention], start: Size, is_strict: Bool) -> Size {
  first = mentions.partition_point(mention => mention.start < start)
  var end = padded_names_end(tokens, mentions, start)
  loop {
    count = mentions.partition_point(mention => mention.start < end)
    inside = mentions[first..count].last_items(sentences.reach)
    last = inside.last() else return end
    next = mentions[count..].first_items(most_skipped + 1).first_where(
      later => inside.last_where(each => each.is_plan() == later.is_plan()) is some(before)
        and are_listed_together(tokens, before, later, is_strict)
    )
    if next is some(mention) {
      end = padded_names_end(tokens, mentions, mention.start)
    } else if listed_rest(tokens, last) is some(at) and at + 1 >= end {
      end = padded_names_end(tokens, mentions, at + 2)
    } else if last.end == end and completes_list(tokens, inside, start) {
      end = padded_names_end(tokens, mentions, end + 1)
    } else {
      return end
    }
  }
}

// Whether the word after the last name only describes it. "Web player" alone may be a topic.
fn completes_list(tokens: [Token], named: [Mention], start: Size) -> Bool {
  last = named[named.size - 1]
  word = tokens.get(last.end) else return false
  if word.kind is not :word { return false }
  if is_noun_for(last, word.lower) {
    return named.size > 1 or addresses_readers(tokens[start..last.start])
  }

  named.size > 1
    and word_at(tokens, last.start - 1) != ","
    and (names_model(tokens, last.end)
      or (word_at(tokens, last.end + 1) == ":" and not is_topic(tokens, last)))
}

// One list of devices and one of plans can't say "TV (Premium only) and web", or "TV or Premium".
fn mixes_kinds(tokens: [Token], readers: [Mention]) -> Bool {
  match readers.chunks_by(mention => mention.is_plan()).list() {
    [first, second] => {
      gap = tokens[first[first.size - 1].end..second[0].start]
      gap.any(token => token.lower == "or") and gap.all(token => is_padding_or_comma(token.lower))
    }
    [first, second, third] => adds_name(first, third)
      and tokens[second[second.size - 1].end..third[0].start].any(
        token => token.text == ")" or is_joiner(token.lower)
      )
    else => false
  }
}

fn adds_name(earlier: [Mention], later: [Mention]) -> Bool {
  known = Set.of(earlier.map(mention => copy mention.named))
  later.any(mention => not known.has(mention.named))
}

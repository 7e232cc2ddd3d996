// Works out which devices and plans a heading or a sentence is for.
part conditions
part linked_readers
part open_lists
part openings
part other_devices
part purposes
part reader_lists
part reader_wordings
part reader_words

import ./labels
import ./menus { Menus, Name }
import ./names
import ./phrases
import ./sentences { Token, spell, word_at }
import ./steps { Audience }

// Why the readers can't be worked out.
pub type Doubt = unknown_name(Text) | maybe_a_topic(Text) | range_of_plans(Text) | mixed_list

pub fn Doubt.message(self) -> Text {
  match self {
    :unknown_name(name) => "the menus have no device or plan called \"{name}\""
    :maybe_a_topic(name) => "is this only for \"{name}\"? Name its readers with <!-- for: ... -->"
    :range_of_plans(name) => "which plans besides \"{name}\"? Name them with <!-- for: ... -->"
    :mixed_list => "which plans go with which devices? Give each its own heading or lead-in"
  }
}

// A list is none if nothing was said about it.
pub data Scope {
  devices: List<Text>? = none,
  plans: List<Text>? = none,
  is_rest: Bool = false,         // "Other devices"
  beside_rest: List<Text> = [],  // the TV of "TV and other devices"
  doubt: Doubt? = none,
}

pub fn Scope.is_silent(self) -> Bool { self == Scope {} }

// Returns the devices that it's for by name, even one that the menus lack.
pub fn Scope.device_names(self) -> List<Text> {
  if @doubt is some(:unknown_name(name)) { [name] } else { @devices else @beside_rest }
}

pub spec fn Scope.admits(self, audience: Audience) -> Bool {
  (@devices is not some(devices) or audience.devices.all(device => devices.has(device)))
    and (@plans is not some(plans) or audience.plans.all(plan => plans.has(plan)))
}

pub spec fn Scope.is_within(self, outer: Scope) -> Bool {
  @plans == outer.plans
    and (outer.devices is not some(named)
      or (@devices is some(own) and own.all(device => named.has(device))))
}

pub fn Scope.narrow(self, outer: Audience) -> Audience {
  claim every device: Text {
    result.devices.has(device)
      == (outer.devices.has(device) and (@devices is not some(named) or named.has(device)))
  }

  claim every plan: Text {
    result.plans.has(plan)
      == (outer.plans.has(plan) and (@plans is not some(named) or named.has(plan)))
  }

  Audience { devices: keep(outer.devices, @devices), plans: keep(outer.plans, @plans) }
}

fn keep(all: [Text], named: List<Text>?) -> List<Text> {
  wanted = named else return all
  all.filter(name => wanted.has(name))
}

// If a heading names one of these and the menus don't, it's not for the devices that they do have.
const common_device_names = "tv,television,phone,mobile,tablet,web,browser,computer,desktop,laptop,"
  + "console,iphone,ipad,ios,android,roku,xbox,playstation,chromecast,mac,windows,pc,"
  + "macos,kindle,nintendo,ps4,ps5,samsung,lg,vizio,smartphone,chromebook,macbook,ipod,ipados,"
  + "linux,tivo,hisense,ps3,firestick,fire stick,streaming stick,set-top box,"
  + "vision pro,meta quest,nvidia shield,nintendo switch,xbox one"

const common_devices = Set.of(common_device_names.split(',').map(name => copy name))
const longest_common_device = 2  // in words

// What the menus call their devices and plans, by key.
pub type Directory { devices: Map<Text, Text>, plans: Map<Text, Text>, longest: Size }

pub fn Directory.new(menus: Menus) -> Directory {
  (devices, plans) = (by_key(menus.devices.map(device => copy device.name)), by_key(menus.plans))
  var longest: Size = 1
  for key in devices.keys() + plans.keys() {
    longest = max(longest, sentences.tokenize(key, 1).size)
  }

  Directory { devices, plans, longest }
}

fn by_key(all: [Name]) -> Map<Text, Text> {
  var texts = Map<Text, Text>()
  for name in all {
    for key in name.keys { texts[key] = name.text }
  }

  texts
}

fn look_up(texts: Map<Text, Text>, written: Str) -> Text? {
  key = names.key(written)
  try (texts.get(key) else texts.get(key.trim_suffix("s")))
}

pub fn Directory.device(self, written: Str) -> Text? { look_up(@devices, written) }
pub fn Directory.plan(self, written: Str) -> Text? { look_up(@plans, written) }

type Named = device(Text) | plan(Text) | unknown_device(Text)
data Mention { named: Named, start: Size, end: Size }

fn Mention.is_plan(self) -> Bool { @named is :plan(_) }

fn Directory.mention_at(self, tokens: [Token], start: Size) -> Mention? {
  for end in reverse start + 1..min(start + @longest, tokens.size) + 1 {
    written = spell(tokens[start..end])
    device = @device(written)
    if @plan(written) is some(plan) and (device is none or is_plan_noun(word_at(tokens, end))) {
      return Mention { named: :plan(plan), start, end }
    }

    if device is some(name) { return Mention { named: :device(name), start, end } }
  }

  for end in reverse start + 1..min(start + longest_common_device, tokens.size) + 1 {
    written = spell(tokens[start..end])
    lower = written.lower_ascii()
    if common_devices.has(lower) or common_devices.has(lower.trim_suffix("s")) {
      return Mention { named: :unknown_device(written), start, end }
    }
  }

  none
}

fn Directory.mentions(self, tokens: [Token]) -> List<Mention> {
  var found = List<Mention>(), at: Size = 0
  while at < tokens.size {
    mention = @mention_at(tokens, at) else {
      at += 1
      continue
    }

    // Of two names in a row the last decides, so "Android TV" isn't a phone.
    if edit found.last() is some(previous)
        and previous.end == at
        and previous.named is not :plan(_)
        and mention.named is not :plan(_) {
      if tokens[at - 1].text == "-" {
        // A key ignores hyphens, but the one in "TV - Web" parts two names.
        previous.end = at - 1
        found.push(mention)
      } else {
        previous.end = mention.end
        if not is_kind_of_device(tokens[at].lower) or mention.named is :device(_) {
          previous.named = mention.named
        }
      }
    } else {
      found.push(mention)
    }

    at = mention.end
  }

  found
}

// An "Android smartphone" is an Android, and a "Roku Streaming Stick" is a Roku.
fn is_kind_of_device(word: Str) -> Bool {
  word.trim_suffix("s") is "smartphone" | "streaming" | "set-top"
}

// The mentions are in order, and don't overlap.
fn names_at(mentions: [Mention], at: Size) -> Bool {
  mentions.get(mentions.partition_point(mention => mention.end <= at)) is some(mention)
    and mention.start <= at
}

// Returns where the run of names and padding that ends at `end` begins.
fn padded_names_start(tokens: [Token], mentions: [Mention], end: Size) -> Size {
  var start = end
  while start > 0
      and (is_padding_or_comma(tokens[start - 1].lower) or names_at(mentions, start - 1)) {
    start -= 1
  }

  start
}

// As in "iPhone 15", "iPad Pro" and "Xbox Series X".
fn names_model(tokens: [Token], at: Size) -> Bool {
  word = word_at(tokens, at)
  word.to_int() is not none
    or word is "pro" | "air" | "mini" | "ultra"
    or (word == "series" and word_at(tokens, at + 1) is "x" | "s")
}

// What has been said so far in a run of names and padding.
data Lead { start: Size = 0, has_preposition: Bool = false, negation: Negation? = none }

// A "not" covers the names after it, until they go on to other readers, as in "not on Premium and
// on a TV" or "without a TV, on your phone".
// One that's set off by commas, as in "TV, not phones, and web", ends with them.
data Negation { is_of_plans: Bool? = none, has_gone_on: Bool = false, is_set_off: Bool = false }

// Takes in a token that's no part of a name.
fn Lead.pass(edit self, tokens: [Token], at: Size) {
  word = tokens[at].lower
  if is_negation(word) {
    @negation = Negation { is_set_off: word_at(tokens, at - 1) == "," }
  } else if word == "," and edit @negation is some(negation) and negation.is_set_off {
    negation.is_set_off = false
    if is_joiner(word_at(tokens, at + 1)) { @negation = none }
  } else if is_preposition(word) {
    @has_preposition = true
    if edit @negation is some(negation) and negation.is_of_plans is not none {
      negation.has_gone_on = true
      if word_at(tokens, at - 1) == "," { @negation = none }
    }
  } else if not is_padding_or_comma(word) {
    self = Lead { start: at + 1 }
  }
}

fn Lead.reach(edit self, mention: Mention) {
  edit negation = @negation else return
  is_plan = mention.named is :plan(_)
  if negation.is_of_plans is none {
    negation.is_of_plans = is_plan
  } else if negation.has_gone_on and negation.is_of_plans != is_plan {
    @negation = none
  }
}

type Role = reader | excluded | topic | unclear

fn is_topic_noun(word: Str) -> Bool {
  word == "series"
    or word.trim_suffix("s") is "number" | "show" | "call" | "data" | "guide" | "channel"
      | "episode"
}

// Tells "on your phone" from "your phone number", and "Basic plan" from "Basic troubleshooting".
fn role(tokens: [Token], lead: Lead, mention: Mention) -> Role {
  (start, has_preposition) = (lead.start, lead.has_preposition)
  next = word_at(tokens, mention.end)
  ends_phrase = tokens.get(mention.end)?.kind != :word or is_padding(next)
  begins_phrase = tokens.get(start - 1)?.kind != :word

  // "Activate your TV" may well be done on the web.
  is_object = not begins_phrase
    and (word_at(tokens, start - 1) == "to" or is_determiner(word_at(tokens, start)))
  if mention.named is :plan(_) {
    is_addressed = start == 0 and has_preposition and is_noun_for(mention, next)
    describes_next = not (ends_phrase or is_addressed) or names_directions(next)
    if describes_next or not (has_preposition or begins_phrase) { return :topic }
  } else if names_model(tokens, mention.end) {
    if is_object and not has_preposition { return :unclear }
  } else if is_topic_noun(next) {
    return :topic
  } else if is_object and not has_preposition {
    return :unclear
  } else if not ends_phrase
      and not has_preposition
      and next is not "settings" | "menu" | "setup" | "troubleshooting" {
    return :unclear
  }

  if lead.negation is none { :reader } else { :excluded }
}

// "Watch live TV" is a heading's topic, though "If you're watching TV," names a sentence's readers.
fn is_tv_to_watch(tokens: [Token], mention: Mention) -> Bool {
  before = word_at(tokens, mention.start - 1)
  tokens[mention.start..mention.end] is [only]
    and only.lower == "tv"
    and (before is "watch" | "watching" | "live"
      or (before is "and" | "&" and word_at(tokens, mention.start - 2) == "movies"))
}

// Returns the role of each mention. One that's listed with a reader is a reader too.
fn roles(tokens: [Token], mentions: [Mention], is_heading: Bool) -> List<Role> {
  examples = examples_start(tokens) else tokens.size
  var found = List<Role>(), may_be_listed = List<Int>(), lead = Lead {}, done: Size = 0
  for position, mention in mentions {
    for at in done..mention.start { lead.pass(tokens, at) }
    lead.reach(mention)
    done = mention.end
    is_example = mention.named is :device(_) and mention.start >= examples and lead.negation is none
    if is_example or (is_heading and is_tv_to_watch(tokens, mention)) {
      found.push(:topic)
    } else {
      found.push(role(tokens, lead, mention))
      if lead.negation is none { may_be_listed.push(position) }
    }
  }

  listed = listed_with_readers(tokens, mentions, found.map(each => each is :reader))
  for position in may_be_listed {
    if listed.has(position) { found[position] = :reader }
  }

  found
}

fn is_other_name(tokens: [Token], one: Mention, other: Mention) -> Bool {
  one.named == other.named
    and names.key(spell(tokens[one.start..one.end]))
      != names.key(spell(tokens[other.start..other.end]))
}

fn Directory.named_scope(self, tokens: [Token], is_heading: Bool = false) -> Scope {
  mentions = @mentions(tokens)
  all_roles = roles(tokens, mentions, is_heading)
  var scope = Scope {}, unclear: Text? = none, is_open = false, readers = List<Mention>()
  for at, mention in mentions {
    is_excluded = match all_roles[at] {
      :reader => false
      :excluded => true
      :topic => continue
      :unclear => {
        unclear = spell(tokens[mention.start..mention.end])
        continue
      }
    }

    // "TV (not Roku)" leaves out only some TVs.
    recent = readers.last_items(sentences.reach)
    if is_excluded and recent.any(reader => is_other_name(tokens, reader, mention)) { continue }

    // The Basic of "TV (not Basic) and web" mixes kinds as much as a reader would.
    qualifies = readers.first() is some(first) and first.is_plan() != mention.is_plan()
    if not is_excluded or qualifies { readers.push(mention) }

    if not is_excluded and goes_on_to_the_rest(tokens, mention) { is_open = true }
    match mention.named {
      :device(name) => add_name(edit scope.devices, name, is_excluded, @devices)
      :plan(name) if begins_range(tokens, mention.end) => return Scope {
        doubt: :range_of_plans(name),
      }
      :plan(name) => add_name(edit scope.plans, name, is_excluded, @plans)
      :unknown_device(name) => if not is_excluded { return unknown(name) }
    }
  }

  if mixes_kinds(tokens, readers) { return Scope { doubt: :mixed_list } }
  if scope.devices is none and unclear is some(name) {
    return Scope { doubt: :maybe_a_topic(name) }
  }

  if is_open and scope.devices.take() is some(named) {
    return Scope { ..scope, is_rest: true, beside_rest: named }
  }

  scope.is_rest = scope.devices is none and is_for_the_rest(tokens, mentions)
  scope
}

pub fn Directory.heading_scope(self, heading: [Token]) -> Scope {
  tokens = @plainly(heading)
  scope = @named_scope(tokens, is_heading: true)

  // "On your Vision Pro" is for a device, though nobody has heard of it.
  if scope.is_silent()
      and word_at(tokens, 0) == "on"
      and all_devices_end(tokens) is none
      and tokens.find_where(token => token.kind is :word | :link(_) and not is_padding(token.lower))
        is some(at) {
    return unknown(spell(tokens[at..]))
  }

  scope
}

fn unknown(name: Str) -> Scope { Scope { doubt: :unknown_name(name) } }

fn add_name(edit named: List<Text>?, name: Str, is_excluded: Bool, all: Map<Text, Text>) {
  var list: List<Text> = named.take()
    else if is_excluded { Set.of(all.values()).keys() } else { [] }
  if is_excluded { list.retain(each => each != name) } else { list.push_unique(name) }
  named = list
}

// Reads the names in a `<!-- for: TV, Premium -->` comment.
pub fn Directory.listed_scope(self, list: Str) -> Scope {
  var scope = Scope {}
  if names.key(list) == "all" { return scope }
  for written in list.split(',') {
    if @device(written) is some(name) {
      add_name(edit scope.devices, name, false, @devices)
    } else {
      plan = @plan(written.trim().trim_suffix(" plan")) else return unknown(written.trim())
      add_name(edit scope.plans, plan, false, @plans)
    }
  }

  scope
}

// Returns where the run of names and padding that begins at `start` ends.
fn padded_names_end(tokens: [Token], mentions: [Mention], start: Size) -> Size {
  var end = start
  while tokens.get(end) is some(token) {
    is_brand = end > start and token.is_capitalized() and names_at(mentions, end + 1)
    if not (is_padding_or_comma(token.lower) or names_at(mentions, end) or is_brand) { break }

    end += 1
  }

  end
}

// Whether the text says who it's for, and nothing else.
pub fn Directory.only_names_readers(self, text: [Token]) -> Bool {
  tokens = @plainly(text)
  end = padded_names_end(tokens, @mentions(tokens), 0)
  tokens[end..].all(token => token.kind is :punctuation) and not @named_scope(tokens).is_silent()
}

// The same for a heading, in which the TV of "Watch TV" is a topic.
pub fn Directory.is_heading_for_readers(self, heading: [Token]) -> Bool {
  @only_names_readers(heading)
    and not @mentions(heading).any(mention => is_tv_to_watch(heading, mention))
}

// Whether a sentence brings up readers who are outside this scope, by name or as "everyone else".
pub fn Directory.looks_beyond(self, scope: Scope, tokens: [Token]) -> Bool {
  names_others = @mentions(tokens).any(mention => match mention.named {
    :device(name) => scope.devices is not some(named) or not named.has(name)
    :plan(name) => scope.plans is not some(named) or not named.has(name)
    :unknown_device(_) => scope.doubt is none
  })

  names_others
    or tokens.any(
      token => token.lower is "otherwise" | "else" | "elsewhere" | "everyone" | "everywhere"
        | "others" | "device" | "devices" | "plan" | "plans"
    )
}

// What a report says of summaries, by example and then against a model.
import server/scenarios
import ./article { Extractor }
import ./checker_model { Branch, Gadget, Tier, Word, menus_with }
import ./command { expect_report, tv_and_web }
import ./comparisons { Condition, Directions, Marking, gist }

const trailer_steps = """
  1. Open **Settings**.
  2. Select **Viewing**.
  3. Turn off **Autoplay previews**.
  """

const quality_steps = """
  1. Open **Settings**.
  2. Select **Playback**.
  3. Select **Video quality**.
  4. Select **Auto**.
  """

test "a sentence that sums up the steps after it is listed" with scenarios {
  articles = [
    """
      ## On your TV

      You can stop trailers by turning off **Autoplay previews**.

      {trailer_steps}
      """,
    """
      ## On your TV

      To stop trailers, turn off **Autoplay previews**.

      {trailer_steps}
      """,
    """
      ## On your TV

      If trailers play as you browse, make sure **Autoplay previews** is off.

      Open **Settings**, select **Viewing** and turn off **Autoplay previews**.
      """,
  ]
  printed = """
    a.md: passes
      a.md:3: not checked: You can stop trailers by turning off Autoplay previews.
    b.md: passes
      b.md:3: not checked: To stop trailers, turn off Autoplay previews.
    c.md: passes
      c.md:3: not checked: If trailers play as you browse, make sure Autoplay previews is off.
    3 passed, 0 failed
    """
  expect_report(articles, 0, printed)
}

test "a summary may be under another heading than its steps" with scenarios {
  articles = [
    """
      # Save data

      You can save data by turning off autoplay previews.

      ## On your TV

      {trailer_steps}

      ## On the web

      1. Open **Settings**.
      2. Select **Playback**.
      3. Turn off **Autoplay previews**.
      """,
    """
      ## On your TV

      {trailer_steps}

      ## Still seeing trailers?

      Make sure **Autoplay previews** is off.
      """,
  ]
  printed = """
    a.md: passes
      a.md:3: not checked: You can save data by turning off autoplay previews.
    b.md: passes
      b.md:9: not checked: Make sure Autoplay previews is off.
    2 passed, 0 failed
    """
  expect_report(articles, 0, printed)
}

test "a summary doesn't hide a broken step" with scenarios {
  articles = [
    """
      ## On your TV

      You can stop trailers by turning off **Autoplay previews**.

      1. Open **Settings**.
      2. Select **Playback**.
      3. Turn off **Autoplay previews**.
      """,
  ]
  printed = """
    a.md: FAILS
      a.md:7: stuck at "Autoplay previews" in: Turn off Autoplay previews.
        TV (all plans): not found in Settings > Playback
          probably moved to: Settings > Viewing > Autoplay previews
      a.md:3: not checked: You can stop trailers by turning off Autoplay previews.
    0 passed, 1 failed
    """
  expect_report(articles, 1, printed)
}

test "a switch is tried if nothing tells its readers the way there" with scenarios {
  articles = [
    """
      ## On your TV

      To stop trailers, turn off **Autoplay previews**.

      ### Still seeing trailers?

      Make sure **Autoplay previews** is off.
      """,
    """
      ## On your TV

      {trailer_steps}

      ## On the web

      To stop trailers, turn off **Autoplay previews**.
      """,
  ]
  printed = """
    a.md: FAILS
      a.md:3: stuck at "Autoplay previews" in: To stop trailers, turn off Autoplay previews.
        TV (all plans): not found on the first screen
          probably moved to: Settings > Viewing > Autoplay previews
      a.md:7: stuck at "Autoplay previews" in: Make sure Autoplay previews is off.
        TV (all plans): not found on the first screen
          probably moved to: Settings > Viewing > Autoplay previews
    b.md: FAILS
      b.md:9: stuck at "Autoplay previews" in: To stop trailers, turn off Autoplay previews.
        Web (all plans): not found on the first screen
          probably moved to: Settings > Playback > Autoplay previews
    0 passed, 2 failed
    """
  expect_report(articles, 1, printed)
}

test "another name, a place or a step before it makes a sentence exact" with scenarios {
  articles = [
    """
      ## On your TV

      To stop trailers, turn off **Teasers**.

      {trailer_steps}
      """,
    """
      ## On your TV

      You can turn off **Autoplay previews** in **Settings > Playback**.

      {trailer_steps}
      """,
    """
      ## On your TV

      {trailer_steps}

      ### Another way

      Open **Settings** and choose **Playback**.

      Turn off **Autoplay previews**.
      """,
  ]
  printed = """
    a.md: FAILS
      a.md:3: stuck at "Teasers" in: To stop trailers, turn off Teasers.
        TV (all plans): not found on the first screen
          probably renamed to: Settings > Viewing > Autoplay previews
    b.md: FAILS
      b.md:3: stuck at "Autoplay previews" in: You can turn off Autoplay previews in Settings > Playback.
        TV (all plans): not found in Settings > Playback
          probably moved to: Settings > Viewing > Autoplay previews
    c.md: FAILS
      c.md:11: stuck at "Autoplay previews" in: Turn off Autoplay previews.
        TV (all plans): not found in Settings > Playback
          probably moved to: Settings > Viewing > Autoplay previews
    0 passed, 3 failed
    """
  menu_text =
    tv_and_web.replace("previews\n      Subtitles", "previews | was: Teasers\n      Subtitles")
  expect_report(articles, 1, printed, menu_text)
}

test "a summary may set a value, if the steps choose that value" with scenarios {
  articles = [
    """
      ## On your TV

      To save data, set **Video quality** to **Auto**.

      {quality_steps}
      """,
    """
      ## On your TV

      To see more detail, set **Video quality** to **Ultra HD**.

      {quality_steps}
      """,
  ]
  printed = """
    a.md: passes
      a.md:3: not checked: To save data, set Video quality to Auto.
    b.md: FAILS
      b.md:3: stuck at "Video quality" in: To see more detail, set Video quality to Ultra HD.
        TV (all plans): not found on the first screen
          probably moved to: Settings > Playback > Video quality
    1 passed, 1 failed
    """
  expect_report(articles, 1, printed)
}

test "each list may have its own summary" with scenarios {
  articles = [
    """
      ## On your TV

      To stop trailers, turn off **Autoplay previews**.

      {trailer_steps}

      To read along, turn on **Subtitles**.

      1. Open **Settings**.
      2. Select **Viewing**.
      3. Turn on **Subtitles**.
      """,
  ]
  printed = """
    a.md: passes
      a.md:3: not checked: To stop trailers, turn off Autoplay previews.
      a.md:9: not checked: To read along, turn on Subtitles.
    1 passed, 0 failed
    """
  expect_report(articles, 0, printed)
}

test "a summary isn't steps for the readers who are claimed" with scenarios {
  articles = [
    """
      ---
      devices: TV, Web
      ---
      # Stop trailers

      You can stop trailers by turning off **Autoplay previews**.

      ## On your TV

      {trailer_steps}
      """,
  ]
  printed = """
    a.md: FAILS
      a.md:2: the article claims to cover Web, but has no steps for those readers
      a.md:6: not checked: You can stop trailers by turning off Autoplay previews.
    0 passed, 1 failed
    """
  expect_report(articles, 1, printed)
}

test "a switch under a heading that carries on the numbering is tried" with scenarios {
  articles = [
    """
      ## On your TV

      ### Step 1

      Open **Settings**.

      ### Step 2

      Select **Playback**.

      ### Step 3

      Turn off **Autoplay previews**.

      ### Another way

      1. Open **Settings**.
      2. Select **Viewing**.
      3. Turn off **Autoplay previews**.
      """,
    """
      ## On your TV

      ### Step 1

      Open **Settings**.

      ### Step 2

      To stop trailers, turn off **Autoplay previews**.

      1. Open **Settings**.
      2. Select **Viewing**.
      3. Turn off **Autoplay previews**.
      """,
  ]
  printed = """
    a.md: FAILS
      a.md:13: stuck at "Autoplay previews" in: Turn off Autoplay previews.
        TV (all plans): not found in Settings > Playback
          probably moved to: Settings > Viewing > Autoplay previews
    b.md: passes
      b.md:9: not checked: To stop trailers, turn off Autoplay previews.
    1 passed, 1 failed
    """
  expect_report(articles, 1, printed)
}

// These draw articles in which some sentences sum up the steps, and work out which from how each
// article was put together.
table Wording | text: Str                                   | has_second_name: Bool {
  purpose     | "To stop it, turn off $1$on."               | false
  means       | "You can stop it by disabling $1$on."       | false
  switch_test | "Make sure $1 is off$on."                   | false
  toggle      | "Tap the toggle next to $1$on."             | false
  value       | "Set $1 to $2$on."                          | true
  pair        | "Then turn on $1 and turn off $2$on."       | true
  announcing  | "With these steps, switch off $1 or $2$on." | true
}

data Switching { wording: Wording, names: (Word, Word), marking: Marking, condition: Condition }

fn Switching.text(self) -> Text {
  Directions { opened: none, names: @names, marking: @marking, condition: @condition }.text(
    @wording.text
  )
}

// Prose may have a lead-in too, which ends any before it.
fn Switching.as_prose(self) -> Text {
  "{@condition.before}{if @wording is :announcing { "here are the steps" } else { "it's quick" }}."
}

fn Switching.words(self) -> List<Word> {
  if @wording.has_second_name { [@names.0, @names.1] } else { [@names.0] }
}

type Piece =
  | heading(Gadget?, Tier?)
  | prose
  | switching(Switching)
  | switching_item(Word)
  | choosing_item(Word)
  | choosing_then_switching(Word, Word)

fn Piece.text(self) -> Text {
  match self {
    :heading(gadget, tier) => {
      device: Text = if gadget is some(named) { " on your {named.name}" } else { "" }
      plan: Text = if tier is some(named) { " ({named.name} only)" } else { "" }
      "## Sound{device}{plan}"
    }
    :prose => "It takes a minute."
    :switching(sentence) => sentence.text()
    :switching_item(word) => "- Turn off **{word.name}**."
    :choosing_item(word) => "1. Select **{word.name}**."
    :choosing_then_switching(first, second) =>
      "Select **{first.name}**. Turn off **{second.name}**."
  }
}

fn Piece.is_item(self) -> Bool { self is :switching_item(_) | :choosing_item(_) }

fn Piece.introduces_tv_steps(self) -> Bool {
  self is :switching(Switching { wording: :announcing, condition: :leading, .. })
}

fn Piece.words(self) -> List<Word> {
  match self {
    :heading(_, _) | :prose => []
    :switching(sentence) => sentence.words()
    :switching_item(word) | :choosing_item(word) => [word]
    :choosing_then_switching(first, second) => [first, second]
  }
}

fn Piece.is_for(self, gadget: Gadget, tier: Tier) -> Bool {
  match self {
    :heading(device, plan) => (device else gadget) == gadget and (plan else tier) == tier
    :switching(sentence) =>
      (sentence.condition, gadget) is (:for_all, _) | (:leading, :tv) | (:trailing, :phone)
    else => true
  }
}

// How much a lead-in covers depends on whether its sentence was tried, so this is given the
// positions of the sentences that weren't. It returns those that the rule then calls summaries.
fn summary_positions(pieces: [Piece], untried: [Int]) -> List<Int> {
  var heading: Piece = :heading(none, none), follows_step = false
  var is_for_tv = false, covers_paragraphs = false
  var candidates = List<(Int, List<(Gadget, Tier)>)>(), tried = Set<(Word, (Gadget, Tier))>()
  everyone = Gadget.all.flat_map(gadget => Tier.all.map(tier => (gadget, tier)))
  for at, piece in pieces {
    if piece is :heading(_, _) {
      heading = piece
      follows_step = false
    }

    precedes_list = pieces.get(at + 1) is some(next) and next.is_item()
    if piece is :switching(Switching { condition: :leading, .. }) {
      is_remark = untried.has(at) and not piece.introduces_tv_steps()
      is_for_tv = not is_remark
      covers_paragraphs = untried.has(at) and not precedes_list
    } else if piece is :heading(_, _) or not (piece.is_item() or covers_paragraphs) {
      is_for_tv = false
    }

    readers = everyone.filter(
      ((gadget, tier)) => heading.is_for(gadget, tier)
        and piece.is_for(gadget, tier)
        and (gadget is :tv or not is_for_tv)
    )
    if piece is :switching(_) and (precedes_list or not follows_step) {
      candidates.push((at, readers))
      continue
    }

    for word in piece.words() {
      follows_step = true
      tried.extend(readers.map(reader => (word, reader)))
    }
  }

  candidates
    .filter(
      ((at, readers)) => pieces[at].words()
        .all(word => readers.any(reader => tried.has((word, reader))))
    )
    .map(((at, _)) => at)
}

test "a summary is listed and counts as prose, and all else is tried" (
  branches: List<Branch>,
  pieces: List<Piece>,
  claims_all: Bool,
) {
  menus = menus_with(branches)
  front_matter = if claims_all { "---\ndevices: all\nplans: all\n---\n" } else { "\n\n\n\n" }
  blocks = pieces.map(piece => piece.text())
  text = front_matter + blocks.join("\n\n")
  extracted = Extractor(menus).extract(text)
  summaries = summary_positions(pieces, extracted.unchecked.map(note => (note.line - 5) / 2))
  for at, piece in pieces {
    line = 5 + 2 * at
    tried = extracted.steps.count(step => step.line == line and step.action is :seek(_))
    listed = extracted.unchecked.count(note => note.line == line)
    if summaries.has(at) and piece is :switching(sentence) {
      expect (line, tried, listed) == (line, 0, 1)
      var with_prose = copy blocks
      with_prose[at] = sentence.as_prose()
      expect gist(menus, text) == gist(menus, front_matter + with_prose.join("\n\n"))
    } else if not extracted.problems.any(note => note.line == line) {
      expect (line, tried, listed) == (line, piece.words().size, 0)
    }
  }
}

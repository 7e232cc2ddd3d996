// A model of a release, written from the rules alone. Its menus are two levels deep, and the levels
// share no names, so each topic's directions work or fail by themselves.
import server/scenarios { run_command, write_file }
import ./main

type Gadget = tv | phone
type Tier = basic | premium
type Top = alpha | bravo
type Leaf = charlie | delta
type Era = before | after

// It's in both files unless it's only in one.
data Branch { gadget: Gadget, top: Top, leaf: Leaf?, is_premium: Bool, only_in: Era? }

// Under a heading that only names readers, they may carry on from the topic above.
data Topic { gadget: Gadget, top: Top, leaf: Leaf, may_carry_on: Bool }

data World { branches: List<Branch>, articles: [List<Topic>; 3] }

// Generated worlds seldom have one fault straight after another. In these, each of two screens is
// in turn missing, empty, for one plan or whole, both before and after.
fn small_worlds() -> List<World> {
  first = Topic { gadget: :tv, top: :alpha, leaf: :charlie, may_carry_on: true }
  second = Topic { ..first, top: :bravo }
  articles: [List<Topic>; 3] = [
    [first, second],
    [first, first],
    [first, Topic { ..second, may_carry_on: false }],
  ]
  histories(:alpha)
    .flat_map(one => histories(:bravo).map(other => World { branches: one + other, articles }))
}

fn histories(top: Top) -> List<List<Branch>> {
  states(top, :before).flat_map(before => states(top, :after).map(after => before + after))
}

fn states(top: Top, era: Era) -> List<List<Branch>> {
  whole = Branch { gadget: :tv, top, leaf: :charlie, is_premium: false, only_in: era }
  [[], [Branch { ..whole, leaf: none }], [Branch { ..whole, is_premium: true }], [whole]]
}

const lines_per_topic = 3

// With no leaf, it's whether the reader has that screen.
fn World.offers(self, era: Era, gadget: Gadget, tier: Tier, top: Top, leaf: Leaf?) -> Bool {
  @branches.any(
    branch => (branch.only_in else era) == era
      and (branch.gadget, branch.top) == (gadget, top)
      and (leaf is none or branch.leaf == leaf)
      and (tier is :premium or not branch.is_premium)
  )
}

// The later file has its devices and plans in the other order.
fn World.menu_text(self, era: Era) -> Text {
  var text: Text = if era is :before {
    "plan basic\nplan premium\n"
  } else {
    "plan premium\nplan basic\n"
  }

  for gadget in if era is :before { Gadget.all[..] } else { Gadget.all.reversed() } {
    text += "device {gadget.name}\n"
    for top in Top.all {
      leaves: List<Leaf?> = [none, :charlie, :delta]
      for leaf in leaves.filter(leaf => @offers(era, gadget, :premium, top, leaf)) {
        text += if leaf is some(item) { "    {item.name}" } else { "  {top.name} | screen" }
        text += if @offers(era, gadget, :basic, top, leaf) { "\n" } else { " | plans: premium\n" }
      }
    }
  }

  text
}

fn Topic.text(self) -> Text {
  heading = if @may_carry_on { "On your" } else { "Sound on your" }
  "# {heading} {@gadget.name}\n1. Select **{@top.name}**.\n2. Select **{@leaf.name}**.\n"
}

// Returns old.txt, menus.txt, and the articles from 0.md on.
fn World.files(self) -> List<(Text, Text)> {
  var files: List<(Text, Text)> = [
    ("old.txt", @menu_text(:before)),
    ("menus.txt", @menu_text(:after)),
  ]
  for at, topics in @articles {
    files.push(("{at}.md", topics.map(topic => topic.text()).join("")))
  }

  files
}

// Returns the line and the reader of each finding, as in "2 tv basic".
fn World.stuck(self, era: Era, topics: [Topic]) -> List<Text> {
  var found = List<Text>()
  for (gadget, tier) in readers() {
    var is_lost = false
    for at, topic in topics {
      if topic.gadget != gadget { continue }
      has_top = @offers(era, gadget, tier, topic.top, none)
      had_top = @offers(:before, gadget, tier, topic.top, none)
      if is_lost and topic.may_carry_on and not has_top and not had_top { continue }
      is_lost = not @offers(era, gadget, tier, topic.top, topic.leaf)
      line = at * lines_per_topic + (if has_top { 3 } else { 2 })
      if is_lost { found.push("{line} {gadget.name} {tier.name}") }
    }
  }

  found
}

fn readers() -> List<(Gadget, Tier)> {
  Gadget.all.flat_map(gadget => Tier.all.map(tier => (gadget, tier)))
}

// Returns what a report says, with a line for each stuck reader. Each path in it has to be theirs.
fn World.read_report(self, lines: [Str]) -> List<Text> {
  var said = List<Text>(), place = ""
  for at, line in lines {
    if not line.starts_with(" ") and line != "By item:" { said.push(line) }
    if line.contains("stuck at") { place = line.trim().cut_text(": ").0 }
    for (gadget, tier) in readers() {
      if not [tier.name, "all plans"].any(plans => line.contains("{gadget.name} ({plans})")) {
        continue
      }

      said.push("{place} {gadget.name} {tier.name}")
      path = lines[at + 1].cut_text(" to: ").1 else continue
      (first, second) = path.cut_text(" > ")
      leaf = second.map(name => Leaf.from_name(name) else panic("no item is called {name}"))
      expect Top.from_name(first) is some(top) and @offers(:after, gadget, tier, top, leaf)
    }
  }

  said
}

fn World.expect_report(self, printed: Str, exit_code: Int) {
  var expected = List<Text>(), broken = 0, mended = 0, failing = 0, unaffected = 0
  for at, topics in @articles {
    (was, now) = (@stuck(:before, topics), @stuck(:after, topics))
    newly = now.filter(each => not was.has(each))
    if not newly.is_empty() {
      broken += 1
      expected += ["{at}.md: BROKEN"] + newly.map(each => "{at}.md:{each}")
    } else if not now.is_empty() {
      failing += 1
    } else if not was.is_empty() {
      mended += 1
      expected.push("{at}.md: mended")
    } else {
      unaffected += 1
    }
  }

  expected.push(
    "{broken} broken, {mended} mended, {failing} already failing, {unaffected} unaffected"
  )
  said = @read_report(printed.lines())
  expect said.sorted() == expected.sorted()
  expect exit_code == min(broken, 1)
  @expect_every_harm_in(said)
}

// Whatever else its article has, a topic that worked for a reader and now doesn't is reported.
fn World.expect_every_harm_in(self, said: [Text]) {
  for file, topics in @articles {
    for at, topic in topics {
      for tier in Tier.all {
        if @offers(:before, topic.gadget, tier, topic.top, topic.leaf)
            and not @offers(:after, topic.gadget, tier, topic.top, topic.leaf) {
          expect [2, 3].any(
            line => said.has(
              "{file}.md:{at * lines_per_topic + line} {topic.gadget.name} {tier.name}"
            )
          )
        }
      }
    }
  }
}

fn expect_as_modeled(world: World) {
  scenarios.run(main.main, autostart: false, () => {
    for (name, text) in world.files() { write_file(name, text) }
    result = run_command("--since old.txt menus.txt 0.md 1.md 2.md")
    world.expect_report(result.stdout, result.exit_code)
  })
}

test "--since agrees with a model" (world: World) with scenarios { expect_as_modeled(world) }

test "--since agrees with the model on each small release" with scenarios {
  worlds = small_worlds()
  expect_as_modeled(worlds[each(0..worlds.size)])
}

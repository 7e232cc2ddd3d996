// Whom the steps in a table are for, and how they follow each other.
import server/scenarios
import ./command { all_devices, expect_report, tv_and_web }
import ./comparisons { all_directions, gist, gist_in_article, nested_menus, numbered }
import ./menu_file
import ./readings { directions, extracted, flow, no_readers, problems, readers, verdict }

test "steps that are numbered in a cell are separate steps for that row's readers" with scenarios {
  articles = [
    """
      | Device | Steps |
      |---|---|
      | TV | 1. Open Settings<br>2. Select Viewing<br>3. Turn off Autoplay previews |
      | Web | 1. Open **Settings** 2. Select **Playback** 3. Turn off **Autoplay previews** |
      """,
    """
      | Device | Steps |
      |---|---|
      | TV | 1. Open **Settings**.<br>2. Select **Playback**.<br>3. Turn off **Autoplay previews**. |
      """,
  ]
  printed = """
    a.md: passes
    b.md: FAILS
      b.md:3: stuck at "Autoplay previews" in: Turn off Autoplay previews.
        TV (all plans): not found in Settings > Playback
          probably moved to: Settings > Viewing > Autoplay previews
    1 passed, 1 failed
    """
  expect_report(articles, 1, printed)
}

test "steps in a cell need no space after their numbers" with scenarios {
  article = "| Device | Steps |\n|-|-|\n| TV | 1.Open Settings 2.Choose Bogus |\n"
  printed = """
    a.md: FAILS
      a.md:3: stuck at "Bogus" in: Choose Bogus
        TV (all plans): not found in Settings
          nothing like it is in their menus
    0 passed, 1 failed
    """
  expect_report([article], 1, printed, all_devices)
}

test "steps that are numbered in cells get the verdict of a numbered list for each row" {
  menus = menu_file.parse(nested_menus)
  (form, gap) = each(
    ("$n. $step", "<br>"),
    ("$n. $step.", "<br>"),
    ("$n. $step", " "),
    ("$n. $step.", " "),
    ("$n.$step", " "),
    ("**$n)** $step", ", "),
    ("($n) $step", " "),
    ("Step $n: $step", " "),
    ("$n $step", " "),
  )
  for steps in all_directions() {
    (cell, list) = (numbered(steps, form).join(gap), numbered(steps).join(""))
    text = "| Device | Steps |\n|-|-|\n| TV | {cell} |\n| Phone | {cell} |"
    expect (text, gist_in_article(menus, text))
      == (text, gist_in_article(menus, "### TV\n{list}### Phone\n{list}"))
  }
}

test "a table of numbered steps hides no step that a list would fail on" {
  start = "# TV\n| Step | TV |\n|-|-|\n| 1 | Open Settings |\n| 2 | Choose Playback |\n| 3 | "
  ending = each(
    "Choose Search |",
    "Turn off Autoplay previews |\n\n1. Open Settings > Viewing > Autoplay previews.",
  )
  expect verdict(start + ending).outcome is :fails_somewhere
}

test "numbered rows get the verdict of a numbered list, whatever is around them" {
  menus = menu_file.parse(nested_menus)
  (header, form) = each(
    ("| Step | Action |\n|-|-|\n", "| $n | $step |\n"),
    ("", "| **Step $n:** | $step. |\n"),
    ("| Steps | TV | Phone |\n|-|-|-|\n", "| $n. | $step | $step |\n"),
  )
  around = each(
    "$\n1. Select Alpha, Bravo and **Charlie**.",
    "Select Alpha.\n\nTo stop it, turn off **Bravo**.\n\n$",
    "Select Alpha, then:\n\n$",
    "For premium members:\n\n$\nSelect Charlie.",
  )
  for steps in all_directions() {
    // Only a paragraph can part one list from the next.
    (rows, items) = (header + numbered(steps, form).join(""), numbered(steps).join(""))
    text = around.replace("$", rows)
    expect (text, gist(menus, text))
      == (text, gist(menus, around.replace("$\n1.", "$\nOr else\n1.").replace("$", items + "\n")))
  }
}

table Filling | text: Str {
  command     | "Tap B."
  remark      | "It's quick."
  listed      | "1. Tap B<br>2. Tap C."
  for_plan    | "If you have Premium, tap B."
  for_web     | "On the web, tap B."
  for_others  | "On other devices, tap B."
  otherwise   | "Otherwise, tap B."
  next_cell   | "|"
}

test "nothing in a row for one device is tried on another, and the row ends there" (
  fillings: List<Filling>,
) {
  cells = (fillings + [Filling.command]).map(filling => copy filling.text).join(" ")
  for start in [
    "| TV",
    "| Device | Steps |\n|-|-|\n| **On your TV:**",
    "Device | Steps\n--- | ---\nTV",
    "| Task | Device | Steps |\n|-|-|-|\n| Sound | TV",
    "| On your TV | |\n|-|-|\n| Sound",
  ] {
    found = readers("{start} | {cells} |\n\n1. Tap D.").split(' ').map(each => copy each)
    expect (start, found.filter(each => not each.ends_with(":T"))) == (start, ["D:TPW"])
  }
}

test "a cell is for the readers whom its row, its column and a lead-in all allow" {
  text = each(
    "| Plan | TV | Web |\n|-|-|-|\n| Premium | Tap B | |",
    "| Device | Basic | Premium |\n|-|-|-|\n| TV | | Tap B |",
    "| Task | TV (Premium only) | Web |\n|-|-|-|\n| Watch TV | Tap B | |",
    "For Premium members:\n\n| TV | Web |\n|-|-|\n| Tap B | |",
    "For Premium members:\n\n| Web | |\n| TV | 1. Tap B |",
  )
  expect directions(text).last()?.1 == Audience { devices: ["TV"], plans: ["Premium"] }
}

test "a table for other devices is no part of the lead-in before it" {
  grid = each("| TV | Web |\n|-|-|\n| Tap B | Tap C |", "| TV | Tap B |\n|-|-|\n| Web | Tap C |")
  expect readers("On your TV:\n\nTap A.\n\n{grid}\n\nTap D.") == "A:T B:T C:W D:TPW"
}

expect readers("| Device | Premium |\n|-|-|\n| TV (2019 models) | Tap B |") == "B:T"

expect readers("| Device | 4K |\n|-|-|\n| TV | — |\n\n1. Tap B.") == "B:TPW"

expect readers("| Step | Action |\n|-|-|\n| 1 | On TV, tap B |\n| 2 | On other devices, tap C |")
  == "B:T C:PW"

expect readers("| Step | |\n|-|-|\n| **TV** | |\n| 1 | Tap B |\n| **Web** | |\n| 1 | Tap C |")
  == "B:T C:W"

test "rows are numbered steps only if the table calls them steps" {
  expect flow("| {each("#", "Screens")} | TV |\n|-|-|\n| 1 | Tap B |\n| 2 | Tap C |") == "?B?C"
  expect flow("| Step | TV |\n|-|-|\n| 1 | Tap B |\n| 2 | Tap C |") == "?BC"
}

test "a row that's read as one sentence is quoted whole" {
  text = "| Step | Action |\n|-|-|\n| 1 | Tap B |\n| TV | Tap C |"
  expect extracted(text).steps[1..].map(step => copy step.sentence) == ["1 : Tap B", "TV : Tap C"]
}

test "a cell is for the readers that its column names" with scenarios {
  articles = [
    """
      | Step | TV | Web |
      |---|---|---|
      | 1 | Open **Settings**. | Open **Settings**. |
      | 2 | Select **Viewing**. | Select **Playback**. |
      | 3 | Turn off **Autoplay previews**. | Turn off **Autoplay previews**. |
      """,
    """
      | Task | Web | TV |
      |---|---|---|
      | Playback options | Open **Settings > Playback**. | Open **Settings > Playback > Video quality**. |
      | Trailers | Open **Settings > Playback > Autoplay previews**. | Go to **Settings > Playback > Autoplay previews**. |
      """,
  ]
  printed = """
    a.md: passes
    b.md: FAILS
      b.md:4: stuck at "Autoplay previews" in: Go to Settings > Playback > Autoplay previews.
        TV (all plans): not found in Settings > Playback
          probably moved to: Settings > Viewing > Autoplay previews
    1 passed, 1 failed
    """
  expect_report(articles, 1, printed)
}

test "a column of directions gets the verdict that they get under a heading" {
  menus = menu_file.parse(nested_menus)
  all = all_directions()
  for at, for_tv in all {
    (for_phone, later) = (all[at * 7 % all.size], all[at * 11 % all.size])
    cells = [for_tv, for_phone, later].map(steps => steps.join(". "))
    text = "| Task | TV | Phone |\n|-|-|-|\n| A | {cells[0]} | {cells[1]} |\n| B | {cells[2]} | |"
    plain = "### TV\n{cells[0]}\n### Phone\n{cells[1]}\n### TV\n{cells[2]}"
    expect (text, gist(menus, text)) == (text, gist(menus, plain))
  }
}

table Column  | heading: Str              | initials: Str {
  tv          | "TV"                      | "T"
  phone       | "**On your phone**"       | "P"
  linked      | "[Web](a) [More help](b)" | "W"
  tv_and_web  | "TV and web (all plans)"  | "TW"
  all_but_web | "All devices except web"  | "TP"
  topic       | "Watch TV"                | "TPW"
  notes       | "Notes on phone numbers"  | "TPW"
  blank       | ""                        | "TPW"
}

test "each cell's steps are for exactly the readers of its column" (
  columns: List<Column>,
  rows: List<List<Filling>>,
) {
  all = columns + [Column.tv]
  var text = "|{all.map(column => copy column.heading).join("|")}|\n|{"-|".repeat(all.size)}\n"
  var expected = List<Text>()
  for row in rows {
    for at, filling in row.first_items(all.size) {
      names: List<Text> = match filling {
        :command | :for_plan | :otherwise => ["B"]
        :listed => ["B", "C"]
        :remark | :for_web | :for_others | :next_cell => []
      }

      text += "| {if names.is_empty() { "On TV, it's so." } else { filling.text }} "
      expected += names.map(name => "{name}:{all[at].initials}")
    }

    text += "| |\n"
  }

  expect readers("{text}\n1. Tap D.") == (expected + ["D:TPW"]).join(" ")
}

test "a column for other devices is for those that no column names" {
  expect readers("| Web | Other devices | TV |\n|-|-|-|\n| Tap B | Tap C | Tap D |")
    == "B:W C:P D:T"
  expect readers("| TV | Web |\n| Tap B | Tap C |\n\nOn other devices, tap D.") == "B:T C:W D:P"
}

expect readers("| Task | TV | Web |\n|-|-|-|\n| Watch TV | Tap B | Tap C |") == "B:T C:W"

expect readers("| Notes | TV | Web |\n|-|-|-|\n| On TV, it's blue. | Tap B | Tap C |") == "B:T C:W"

test "a cell whose readers can't be worked out is a problem" {
  expect problems("| TV | Xbox |\n|-|-|\n| Tap B | Tap C |\n| Tap D | Tap E |")
    == [`1: the menus have no device or plan called "Xbox"`]
  expect problems("| TV | Web |\n|-|-|\n| On {each("the web", "other devices")}, tap B | Tap C |")
    == ["3: {no_readers}"]
}

test "a column's steps are for its readers, however they're numbered" {
  number = each("", "1. ", "1) ", "1 ", "Step 1 ", "(1) ")
  expect readers("| TV | Web |\n|-|-|\n| {number}Turn off B | |") == "B:T"
}

test "a table of steps carries on from the step before it, under the same lead-in" with scenarios {
  articles = [
    """
      On your TV:

      Open Settings, then:

      | Step | Action |
      |-|-|
      | 1 | Choose Playback |
      | 2 | Set Video quality to Auto |

      Go back.

      ## Everywhere

      Open Search.
      """,
  ]
  printed = """
    a.md: passes
      steps for TV (all plans):
        line 3: carry on or start over
        line 3: go to Settings
        line 7: choose Playback
        line 8: find Video quality
        line 8: in it, find Auto
        line 10: go back
      steps for TV (all plans), Phone (all plans), Web (all plans):
        line 12: start over
        line 14: go to Search
    1 passed, 0 failed
    """
  expect_report(articles, 0, printed, all_devices, flags: "--steps")
}

import ./readings { verdict }

fn outline(text: Str) -> List<(Int, Kind, Text)> {
  parse(text).blocks.map(block => (block.line, block.kind, copy block.text))
}

fn kinds(text: Str) -> List<Kind> { parse(text).blocks.map(block => block.kind) }

test "blocks keep their lines, and wrapped lines stay together" {
  expect outline("# Title #\r\n\r\nOne\ntwo\n1. First\n   more\n  - Inner\n\n> Quoted") == [
    (1, :heading(1), "Title"),
    (3, :paragraph, "One\ntwo"),
    (5, :item(1), "First\nmore"),
    (7, :item(none), "Inner"),
    (9, :paragraph, "Quoted"),
  ]
}

test "every way to write a heading" {
  expect kinds("TV\n==\nPhone\n---\n<h3>Web</h3>\n**On your TV:**\n1. Go.\n**Phone**")
    == [:heading(1), :heading(2), :heading(3), :heading(7), :item(1), :heading(7)]
}

test "what only looks like a heading or an item" {
  expect kinds(
    each(
      "#1 tip",
      "4.5 stars",
      "**A** > **B**",
      "**A > B**",
      "Open\n**Settings**",
      "```\n# TV\n```",
      "Text\n\n---",
    )
  ) == [:paragraph]
}

test "comments are hidden, apart from one that names the readers" {
  expect outline("# A <!-- for: TV -->\n<!-- old\n# B\n-->C")
    == [(1, :heading(1), "A"), (1, :directive, "TV"), (4, :paragraph, "C")]
}

expect outline("| TV | A > B |\n| Web | C |").map(row => copy row.2) == ["TV : A > B", "Web : C"]

test "a table's rows keep their cells, and know which table they're in" {
  blocks = parse("|| A \\| B |\n<!-- a -->\n| C\n\nD | E\n--|:-:\nF | G\nH\nI | J").blocks
  expect blocks.map(block => (block.table_line else 0, block.cells.size))
    == [(1, 2), (1, 1), (5, 2), (5, 2), (5, 2), (0, 0)]
}

test "front matter has lists in any of YAML's forms" {
  list = each(" TV, Web", ` ["TV", 'Web'] # both`, "\n  - TV\n  - Web")
  document = parse("\u{feff}---\ntitle: Help\nDevices:{list}\n---\nText")
  expect document.fields[1] == Field { line: 3, name: "devices", values: ["TV", "Web"] }
  expect document.blocks.size == 1
}

expect kinds("---\nOpen Settings.\n\n---") == [:paragraph]

test "any text can be split" (lines: List<Text>) { _ = parse(lines.join("\n")) }

test "a link's definition is no part of the text" {
  document = parse("[Turn Off]: a.md \"Title\"\n[TV]: Open Settings")
  expect document.addresses.get("turn off") == "a.md"
  expect document.blocks.map(block => block.line) == [2]
}

fn ends_in_list(text: Str) -> Bool { parse(text).blocks.last()?.is_in_list == true }

test "a list holds what's indented under its items" {
  expect ends_in_list(
    each(
      "- A",
      "1. A <!-- for: TV -->\n\n   B\n\n\tC",
      "- A\n  - B\n\n  C",
      "1. A\n\n   > B",
      "> 1. A\n>\n>    B",
      "1. A\n   ```\n\n   B\n   ```",
    )
  )
}

test "a margin alone doesn't put a paragraph in a list" {
  expect not ends_in_list(
    each("  A", "- A\n\n> B", "- A\n\nB\n\n  C", "- A\n# B\n  C", "  - A\n\n  B")
  )
}

const closed_scraps: List<Text> = [
  "```\na\n```",
  "~~~ text\n# a\n~~~",
  "```\n~~~\n```",
  "````\n```\n````",
  "```\n```a\n```",
  "```a``` b",
  "1. ```\n   a\n   ```",
  "- a\n  ```\n  <!--\n  ```",
  "a `<!--` b",
  "<!-- ``` -->",
  "<!--\n```\n-->",
  "`a` <!-- ` -->",
  "<h3>a</h3>",
]

test "a heading and its text are read, whatever comes before them" (picks: List<u8>) {
  before = picks.map(pick => copy closed_scraps[Int(pick) % closed_scraps.size]).join("\n\n")
  for unclosed in ["", "```", "~~~~~~", "<!-- a"] {
    for section in ["## TV\nTap B.", "<h2>TV</h2>\nTap B.", "<h2>TV</h2> Tap B."] {
      expect parse("{before}\n\n{unclosed}\n\n{section}").blocks is [.., heading, text]
        and heading.kind == :heading(2)
        and text.kind is :paragraph
        and text.text == "Tap B."
    }
  }
}

const other_fields: List<Text> = [
  "title: Help",
  "Last updated: 2024",
  "seo:\n  devices: Phone",
  "related:\n- device: Phone",
  "summary: |\n  Devices: Phone\n  Plans: none",
  "# devices: Phone",
  "",
  "tags: [\n  a\n]",
]

test "a field is read as it is alone, whatever is around it" (before: List<u8>, after: List<u8>) {
  lines = [before, after].map(
    picks => picks.map(pick => "{other_fields[Int(pick) % other_fields.size]}\n").join("")
  )
  for (start, end) in [("---", "---"), ("\n---", "---"), ("---", "...")] {
    document = parse("{start}\n{lines[0]}devices:\n- TV\n{lines[1]}{end}\nText")
    fields = document.fields.filter(field => field.name.contains("device") or field.name == "plans")
    expect fields is [only] and only.values == ["TV"]
    expect document.blocks is [text] and text.text == "Text"
  }
}

test "text between two rules is read as it is without them" {
  text = each("## TV\n- Tap B.", "- Tap B.", "On your TV:\n- Tap B.", "# TV\n1. Tap B: it's blue.")
  expect outline("---\n{text}\n\n---") == outline("\n{text}")
}

expect kinds("<!-- For: TV -->\n<!-- FOR: TV -->") == [:directive, :directive]

test "code doesn't hide the headings or the steps after it" {
  code = each("```a``` is the code.", "1. ```\n   a\n   ```", "Type `<!--` there.")
  expect verdict("# TV\nOpen Search.\n\n{code}\n\n# Phone\nOpen Settings.").outcome
    is :fails_somewhere
}

test "a picture or a line break leaves the steps around it as they are" {
  expect verdict("# TV\nOpen Settings ![gear][g] and choose Account (at the top).").outcome
    is :fails_somewhere
  expect verdict("| TV | Open Settings<br>Choose Playback |").outcome is :passes
}

test "only the front matter's own fields and a comment choose the readers" {
  text = each(
    "---\nseo:\n  device: TV\n---\nOpen Settings.",
    "\n---\ndevices: TV, Web\n---\n# TV\nOpen Search.",
    "---\n## TV\n- Open Account.\n---\nOpen Search.",
    "# TV\n<!-- For: all -->\nOpen Settings.",
  )
  expect verdict(text).outcome is :fails_somewhere
}

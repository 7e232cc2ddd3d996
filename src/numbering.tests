fn pieces(cell: Str) -> List<Text> {
  split(sentences.tokenize(cell, 1))
    .map(piece => "{piece.number else 0} {sentences.spell(piece.tokens)}")
}

expect pieces("On TV: 1. Open A 2. Wait<br>3. Tap B<br>1. Open C")
  == ["0 On TV:", "1 Open A", "2 Wait", "3 Tap B", "1 Open C"]

test "a number in a name or a remark begins no item" {
  (cell, first) = each(
    ("1. Tap Profile 2. 2. Tap B", "Tap Profile 2."),
    ("1. Tap Profile 2 2. Tap B", "Tap Profile 2"),
    ("1. Tap **Profile 2**. Wait. 2. Tap B", "Tap Profile 2. Wait."),
    ("1. Tap Profile 2. Wait.<br>2. Tap B", "Tap Profile 2. Wait."),
    ("1. Tap A (see step 2) now 2. Tap B", "Tap A (see step 2) now"),
    ("1. Tap A<br>5 minutes pass 2. Tap B", "Tap A 5 minutes pass"),
  )
  expect pieces(cell) == ["1 {first}", "2 Tap B"]
}

expect pieces("Tap Profile 1. Tap Row 2. Wait.") == ["0 Tap Profile 1. Tap Row 2. Wait."]

test "any jumble of numbers and signs can be split" (picks: List<u8>) {
  parts = ["1", "2", "3", ".", ")", "(", ":", "Step", "Open", "<br>", "**"]
  _ = pieces(picks.map(pick => copy parts[Int(pick) % parts.size]).join(" "))
}

test "a cell splits the same with or without a space after each number" {
  (first, second) =
    (each("Open A", "open a", "Sit down", "**A** > B"), each("Tap B", "wait", "Été"))
  for start in ["", "On TV: "] {
    for gap in [" ", ". ", ", ", "<br>"] {
      for (one, two) in [("1.", "2."), ("1. ", "2."), ("1.", "2. "), ("Step 1.", "Step 2.")] {
        cell = "{start}{one}{first}{gap}{two}{second}"
        spaced = "{start}{one.trim()} {first}{gap}{two.trim()} {second}"
        expect (cell, pieces(cell)) == (cell, pieces(spaced))
      }
    }
  }
}

test "a number with a dot in it begins no item" {
  cell = each("1.5 GB", "1.x or 2.x", "2.4GHz only", "Tap Profile 2.Kids")
  expect pieces(cell) == ["0 {cell}"]
}

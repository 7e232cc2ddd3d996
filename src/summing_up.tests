// Which sentences are summaries.
import ./menu_file
import ./readings { extracted, problems }

// In these, $ stands for the sentence that may be a summary. It's either tried or listed.
fn sums_up(text: Str, sentence: Str = "Turn off **B**.") -> Bool {
  found = extracted(text.replace("$", sentence))
  quoted = sentence.replace("*", "")
  is_listed = found.unchecked.any(note => note.text == quoted)
  expect is_listed != found.steps.any(step => step.sentence == quoted)
  is_listed
}

test "a summary is outside any list" {
  expect sums_up(each("> $\n\n- Tap B.", "1. Tap C.\n\n> $\n\n1. Tap B."))
  expect not sums_up(each("- $\n  - Tap B.", "1. Wait.\n\n   $\n2. Tap B.", "Step 1. $\n- Tap B."))
}

test "a summary's paragraph has no command of another kind" {
  remark = each("Turn on **C**.", "Trailers are **loud**.", "Use these steps:")
  expect sums_up("$ {remark}\n1. Tap B.")
  command = each("Tap C.", "Turn on C in Settings.", "Pick a show.", "Press OK.", "Swipe to **C**.")
  expect not sums_up("{each("$ {command}", "{command} $")}\n1. Tap B.")
}

test "a summary comes before a list, or before any step under its heading" {
  expect sums_up(
    each(
      "Tap C.\n\n$\n- Tap B.",
      "Tap C.\n\n$\n\nStep 1: Tap B.",
      "Tap C.\n\n$\n<!-- for: TV -->\n1. Tap B.",
      "Tap B.\n\n**More help**\n\n$",
      "Turn on C.\n\n$\n\nTap B.",
      "Pick a show.\n\n$\n\nTap B.",
      "$\n\nTap C.\n\nTurn on B.",
    )
  )
  expect not sums_up(
    each("1. Tap B.\n\n$", "Go back.\n\n$\n\n{each("# More", "Like so:")}\n1. Tap B.")
  )
}

test "a heading that carries on the numbering doesn't begin a place for summaries" {
  expect not sums_up("# Step 1\nTap C.\n# Step 2\nWait.\n# Step 3\n$\n# More\n1. Tap B.")
  expect sums_up(
    each("# Step 1\nTap C.\n# Step 2\n$\n1. Tap B.", "Tap C.\n# Step 1\n$\n# Step 2\nTap B.")
  )
}

test "a table with steps is a list, for the rule on summaries" {
  expect not sums_up(each("| $ |", "| TV | Web |\n|-|-|\n| $ | |") + "\n\n1. Tap B.")
  expect sums_up("Tap C.\n\n$\n\n| Device | Steps |\n|-|-|\n| TV | Tap B |")
  expect not sums_up("Tap B.\n\n$\n\n| Name | Meaning |\n|-|-|\n| B | Trailers |")
}

test "a cell may begin with a summary of its list, and a row with one of its other cells" {
  expect sums_up(
    each("Tap C.\n\n| TV | $ 1. Tap B |", "| Task | TV |\n|-|-|\n| A | Tap C |\n| $ | Tap B |")
  )
}

test "a link to another article leaves a summary as it is" {
  link = each(" [D](d)", " For more help, go to [D](d).", "\n\n[D](d)\n")
  expect sums_up("Tap C.\n\n${link}\n1. Tap B.")
  expect sums_up("Go to [D](d).\n\n$\n\nTap B.")
}

test "only a step that's tried on one of its readers supports a summary" {
  expect not sums_up("$\n# {each("Xbox", "Router <!-- for: none -->")}\n1. Tap B.")
  expect not sums_up("# Basic plan\n$\n# Premium plan\n1. Tap B.")
  menus = menu_file.parse("plan Basic\nplan Premium\ndevice TV | plans: Premium\ndevice Web")
  expect Extractor(menus).extract("# Basic plan\nTurn off B.\n# TV\nTap B.").unchecked.is_empty()
}

test "a sentence whose readers are unknown is no summary" {
  start = each(
    "# Xbox\nTurn off B.",
    "On Xbox, turn off B.",
    "Turn off **B** on your Xbox.",
    "# TV\n## Web\nTurn off B.",
  )
  expect problems("{start}\n# Steps\n1. Tap B.").size == 1
}

test "the text around a summary is read as it is around prose" {
  (sentence, prose) = each(
    ("Then turn off **B**.", "It's quick."),
    ("Turn off **B**:", "Like so:"),
    ("On TV, turn off **B**.", "On TV, it's quick."),
    ("On TV, turn off **B**:", "On TV, like so:"),
  )
  text = each(
    "Tap C.\n\n$\n1. Tap B.",
    "Tap C.\n# More\n$\n\nTap B.",
    "# Step 1: Tap C\n$\n# Step 2: Tap B",
    "Highlight C.\n\n$\n- Press OK.\n- Tap B.",
  )
  expect sums_up(text, sentence)
  expect extracted(text.replace("$", sentence)).steps == extracted(text.replace("$", prose)).steps
}

test "the only step under a numbered heading doesn't sum up that heading" {
  expect not sums_up("# Step 1: Tap C\n# Step 2: Turn off B\n$")
}

test "a sentence that sums up nothing doesn't take away the steps of one that does" {
  expect sums_up("# Web\n$\n# Steps\nOn TV, turn off C:\n\nTap B.")
}

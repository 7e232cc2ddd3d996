// Where directions carry on, and where they start over.
import ./comparisons { all_directions, gist_in_article, nested_menus, numbered }
import ./menu_file
import ./readings { extracted, flow, verdict }

test "a heading starts over, unless the text says that it carries on" {
  expect flow("Tap B.\n# Next topic\nTap C.") == "B!C"
  expect flow("Tap B.\n# On TV\nTap C.\n# Sound on TV\nTap D.") == "B?C!D"
  expect flow("1. Tap B.\n# More\n2. Tap C.\n# End\nThen tap D.") == "?BC?D"
  expect flow("# Step 1: Tap B\n# Step 2: Open it\nTap C.\n# Step 3: Tap D") == "!BCD"
  expect flow("Tap B.\n# Next topic\n1. Sit down.\n2. Tap C.") == "B!C"
}

test "only words that mean then carry directions on past a heading" {
  for first in ["If", "Note", "Ensure", "Given", "For", "To fix", "Should"] {
    for second in ["that", "there", "this", "it"] {
      text = "Tap B.\n# More\n{first} {second} is so, tap C."
      expect (text, flow(text)) == (text, "B!C")
    }
  }

  expect flow("Tap B.\n# More\nNext to C, tap D.") == "B!CD"
  opening = each("Then", "Next,", "Now", "Finally,", "From there,", "After that,", "Once there,")
  expect flow("Tap B.\n# More\n{opening} tap C.") == "B?C"
}

test "a new list or purpose may start over, but not the next step of one" {
  expect flow("1. Open B.\n1. Open C.\n\nTo undo it:\n1. Open D.") == "?BC?D"
  expect flow("Open B, then:\n1. Tap C.") == "?BC"
  expect flow("Tap B.\n\nTap C. To undo it, tap D.") == "BC?D"
}

test "a list starts over for all of its readers, whoever its first step is for" {
  first = extracted("1. On TV, tap B. On phones, tap C.").steps[0]
  expect first.action is :pause and first.audience.devices.size == 3
}

test "directions that start over with a switch or a choice leave the earlier screen" {
  start = "# TV\nOpen Settings > Playback.\n\n"
  expect verdict("{start}1. Choose Search or My List.").outcome is :passes
  expect verdict("{start}1. Find Search.\n2. Choose Video quality.").outcome is :fails_somewhere
}

test "a sentence doesn't carry on because its second word is that or there" {
  start = "# Sound on TV\nOpen Settings."
  expect verdict("{start}\n# Picture on TV\nIf there is none, choose Playback.").outcome
    is :fails_somewhere
  expect verdict("{start} If that doesn't help, open Search.").outcome is :passes
}

test "steps under numbered headings get the verdict of a numbered list" {
  menus = menu_file.parse(nested_menus)
  form = each("### Step $n\n\n$step.\n\n", "### Step $n: $step\n\n", "**Step $n**\n\n$step.\n\n")
  for steps in all_directions() {
    text = numbered(steps, form).join("")
    expect (text, gist_in_article(menus, text))
      == (text, gist_in_article(menus, numbered(steps).join("")))
  }
}

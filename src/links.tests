// Links to other articles, and links that are read as names.
import server/scenarios
import ./checker_model { Branch, Topic, menus_with }
import ./command { expect_report }
import ./comparisons { gist }
import ./readings { directions, extracted, flow, problems, readers, unchecked }

test "links to other articles aren't walked" with scenarios {
  articles = [
    """
      ## On the web

      1. Click **Account**.

      For more help, go to [How to reset your password](/help/12).

      ## Related articles

      - [Turn off Autoplay previews](previews.md)
      - [Choose a plan](plans.md)
      """,
  ]
  printed = """
    a.md: passes
      a.md:5: not checked: For more help, go to How to reset your password.
    1 passed, 0 failed
    """
  expect_report(articles, 0, printed)
}

test "other links are read as names" with scenarios {
  articles = [
    "## On the web\n\n1. Go to [Account](/account).\n2. Select **Phone number**.\n",
    "## On the web\n\n1. Go to [Billing](https://streamly.example/billing).\n",
  ]
  printed = """
    a.md: passes
    b.md: FAILS
      b.md:3: stuck at "Billing" in: Go to Billing.
        Web (all plans): not found on the first screen
          nothing like it is in their menus
    1 passed, 1 failed
    """
  expect_report(articles, 1, printed)
}

test "a command that points at another article is listed" {
  wording = each(
    "Go to $.",
    "Open the $ page.",
    "Visit our article $.",
    "Visit the Help Center article on $.",
    "You can go to $.",
    "To learn more go to $.",
    "Fix it by visiting $.",
    "Turn off Subtitles in $.",
    "1. $",
  )
  text = wording.replace("$", "[Lost? Open **Account**](/help/12)")
  expect readers(text) == ""
  expect unchecked(text) == [wording.trim_prefix("1. ").replace("$", "Lost? Open Account")]
}

test "the rest of a command with a link is tried" {
  text = each(
    "Open B, then [C](c).",
    "In [C](c), tap B.",
    "Go to [C](c) and tap B.",
    "Tap B on the [C](c) page.",
  )
  expect readers(text) == "B:TPW" and unchecked(text).size == 1
  quiet = each(
    "Tap B (see [C](c)) on your TV.",
    "Tap **B** [C](c) on your TV.",
    "[C](c) On TV, tap B as in [**Picture** tips](c).",
  )
  expect readers(quiet) == "B:T" and unchecked(quiet).is_empty()
}

test "a link is read if it's a name or a path, or has a full address" {
  (words, address) = each(
    ("**Picture**", "(a)"),
    ("Streamly", "(/)"),
    ("Old options > Audio and subtitles", "(a)"),
    ("Billing", "(https://a.example)"),
    ("Billing", "[full]"),
    ("Billing", "[undefined]"),
  )
  expect extracted("Open [{words}]{address}.\n\n[full]: https://a.example")
    == extracted("Open {words}.")
  expect readers("- [{each("Open", "How to use")} Settings > Playback](a)") == ""
}

test "sending some readers to another article doesn't narrow the list below" {
  start = each("On Xbox, go to [C](c).", "On TV, follow the steps in [C](c).", "| TV | [C](c) |")
  expect readers("{start}\n1. Tap B.") == "B:TPW"
  expect readers(each("On TV, go to [C](c). Tap B.", "On TV:\n[C](c)\n1. Tap B.")) == "B:T"
}

test "a link at the end of a lead-in leaves its readers as they are" {
  lead_in = each(
    "On your TV:",
    "On your TV",
    "On your [TV](a):",
    "**On your TV:**",
    "**On your TV**:",
    "For Premium members:",
    "If you're on a TV, do this:",
    "On your TV, follow these steps in order:",
    "On your TV, you can stop trailers. Here's how:",
    "On your Xbox:",
    "On your TV, open C, then:",
  )
  steps = each("\n1. Tap B.\n\nTap D.", "\n\nTap B.\n\nTap D.")
  for link in ["[More help](tv.md)", "([More help](tv.md))", "[Help](a) [Xbox tips](b)."] {
    (with_link, without_link) = ("{lead_in} {link}{steps}", "{lead_in}{steps}")
    expect (with_link, directions(with_link)) == (with_link, directions(without_link))
    expect problems(with_link) == problems(without_link)
  }
}

test "a directory of other articles doesn't narrow the list below" {
  start = each(
    "TV: [C](c)",
    "**TV:** [C](c)",
    "On Xbox, see this article: [C](c)",
    "On Xbox, [start here](c).",
    "On TV: [C](c)\nOn the web: [D](d)",
    "| On TV | [C](c) |\n| On Xbox | [D](d) |\n| On the web | [E](e) |",
  )
  expect readers("{start}\n1. Tap B.") == "B:TPW"
}

expect readers("On TV: [D](d)\n1. Tap B.\n\nOn the web: [E](e)\n1. Tap C.") == "B:T C:W"

expect flow("(see [C](c))\n\n1. (See [C](c)) Tap B.") == "?B"

table Syntax  | link: Str {
  inline_link | `[$text](/help/12 "see https://a.example")`
  bold_link   | "**[$text](a.md)**"
  reference   | "[$text][More]"
  anchor      | `<a href="#top">$text</a>`
}

const title_words = "How to~Open~turn off~Settings~ALPHA~**BRAVO**~Step 2~.~?~;~:~,~and"

const reader_words = "~on your~On~Xbox~phone~premium"

fn Topic.text_with(self, place: u8, addition: Str) -> Text {
  var lines = @text().split('\n').map(line => copy line)
  lines[Int(place) % lines.size] += addition
  "{lines.join("\n")}\n\n[more]: more.md"
}

// Adds a link in each of the ways that a writer might, at the end of one line or after it.
test "a link to another article changes no verdict" (
  branches: List<Branch>,
  topic: Topic,
  place: u8,
  syntax: Syntax,
  picks: List<u8>,
) {
  // A line in bold that names readers is their heading, even if it's a link.
  pool: Text = if syntax is :bold_link { title_words } else { title_words + reader_words }
  words = pool.split('~').list()
  title = picks.map(pick => words[Int(pick) % words.size]).join(" ")
  link = syntax.link.replace("$text", "{title} steps")
  menus = menus_with(branches)

  // One lead-in ends another, whether or not it has a link.
  remark = if topic.lead_in is none { "There's more help." } else { "On Xbox, there's more help." }
  for (with_link, without_link) in [
    (" ({link})", ""),
    (" {link}", ""),
    ("\n\n{link}\n", ""),
    ("\n\n- {link}\n", ""),
    ("\n\nFor more help, go to {link}.\n", "\n\nThere's more help.\n"),
    ("\n\nOn Xbox, visit our guide to {link}.\n", "\n\n{remark}\n"),
  ] {
    expect gist(menus, topic.text_with(place, with_link))
      == gist(menus, topic.text_with(place, without_link))
  }
}

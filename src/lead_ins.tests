// How far a lead-in reaches, and when it is only a remark.
import server/scenarios
import ./command { expect_report }
import ./fixtures
import ./readings { extracted, problems, readers, verdict }

test "a lead-in covers its own block, and what that introduces" {
  expect readers("On your TV:\n1. Tap B.\n2. Tap C.\n\nTap D.") == "B:T C:T D:TPW"
  expect readers("On your TV:\n\nTap B.\n\nTap C.\n\nOn the web, tap D.\n\nTap E.")
    == "B:T C:T D:W E:TPW"
  expect readers("- TV: tap B. Then tap C.\n  - Tap D.\n- Tap E.") == "B:T C:T D:T E:TPW"
  expect readers("On TV, tap B. On other devices, tap C. Then tap D.") == "B:T C:PW D:TPW"
  expect readers("| TV | Tap B |\n| Web | Tap C |") == "B:T C:W"
}

expect readers(" On your TV:\n- Tap B.") == "B:T"

test "a list after two lead-ins in a row is for everyone, unless the second introduces it" {
  expect readers("On TV, tap B. On the web, tap C.\n1. Tap D.") == "B:T C:W D:TPW"
  expect readers("On TV, tap B. On the web, tap C, then:\n1. Tap D.") == "B:T C:W D:W"
}

test "a step that can't be followed still carries its lead-in on" {
  step =
    each("swipe to **A**", "drag **A** up", "turn it off if it is on", "pick a show that is new")
  expect readers("On TV, {step}. Tap B.") == "B:T"
}

test "a lead-in doesn't keep the steps that are addressed to others" {
  text = each(
    "On your TV, open Settings. Otherwise, choose Playback.",
    "On your TV, open Settings. For other devices, choose Playback.",
    "On your TV:\n\nOpen Search.\n\nFor all devices:\n\nOpen Settings.",
  )
  expect verdict(text).outcome is :fails_somewhere
}

test "a remark or a closing condition covers only its sentence" {
  expect readers("On TV, it looks different.\n1. Tap B.") == "B:TPW"
  expect readers("Tap B on your phone. Tap C.") == "B:P C:TPW"
}

test "a remark that's listed still covers only its sentence" {
  expect readers("On TV, the **Picture** looks different.\n1. Tap B.") == "B:TPW"
}

test "a remark covers the steps that its paragraph goes on to announce" {
  remark = each("On your TV, you can stop trailers.", "On [TV](a), you can stop [trailers](b).")
  announcement = each(
    "Follow these steps:",
    "Follow the steps below.",
    "It's quick. Here's how:",
    "Turn them off like this:",
    "Turn off **B**. With your TV remote:",
  )
  steps = each("1. Tap B.\n2. Tap C.\n", "\nTap B.\n\nTap C.\n# More")
  expect readers("{remark} {announcement}\n{steps}\nTap D.") == "B:T C:T D:TPW"
}

expect readers("On TV, tap B.\n\nOn other devices, it's quick. Like so:\n1. Tap C.") == "B:T C:PW"

expect problems("On Xbox, it's quick. Follow these steps:\n1. Tap B.").size == 1

test "a remark excuses nobody from steps that may be for others" {
  start = each(
    "On TV, it's always on. It's quick.",
    "On TV, it's always on. These steps won't help.",
    "On TV, it's always on. Otherwise, follow these steps:",
    "On TV, it's always on. Phones can stop it. Follow these steps:",
    "On TV, it's always on.\n\nFollow these steps:",
    "On TV, it's blue. On the web, it's red. Follow these steps:",
    "On TV, you can't stop trailers. Follow these steps:",
    "On Xbox, see [C](c). Follow these steps:",
    "On TV, it's always on. More help: [C](c)",
  )
  expect readers("{start}\n1. Tap B.") == "B:TPW"
}

expect readers("On TV, it's always on. For other devices, follow these steps:\n1. Tap B.") == "B:PW"

expect readers("On TV, it's blue. Tap B. Then do this:\n1. Tap C.") == "B:TPW C:TPW"

table Prose  | text: Str {
  general    | "Trailers play as you browse."
  semicolon  | "It's quick;"
  about_tv   | "On TV, it's blue."
  about_web  | "On the web, they are muted."
  about_plan | "On Premium plans, they're in HD."
  with_bold  | "On the web, trailers are **muted**."
}

type FewSentences = List<Prose> where it.size <= 6

test "a remark that doesn't begin its paragraph excuses nobody" (first: Prose, rest: FewSentences) {
  menus = fixtures.streamly()
  extractor = Extractor(menus)
  for remark in [Prose.about_tv, :about_web, :about_plan, :with_bold] {
    for announcement in ["To turn them off:", "Follow these steps.", "It's quick. Here's how:"] {
      prose = ([first] + rest + [remark]).map(each => copy each.text).join(" ")
      for steps in ["1. Tap B.", "Tap B."] {
        text = "{prose} {announcement}\n\n{steps}"
        expect (text, extractor.extract(text).steps)
          == (text, extractor.extract("\n\n{steps}").steps)
      }
    }
  }
}

test "a remark in the middle of a paragraph doesn't take the list after it" with scenarios {
  articles = [
    """
      Trailers play on all devices. On the web, they are muted. To turn them off:

      1. Open **Settings**.
      2. Select **Playback**.
      3. Turn off **Autoplay previews**.
      """,
    """
      On your TV, you can stop trailers. Follow these steps:

      1. Open **Settings**.
      2. Select **Viewing**.
      3. Turn off **Autoplay previews**.
      """,
    """
      Trailers can be noisy. On your TV, follow these steps:

      1. Open **Settings**.
      2. Select **Viewing**.
      3. Turn off **Autoplay previews**.
      """,
  ]
  printed = """
    a.md: FAILS
      a.md:5: stuck at "Autoplay previews" in: Turn off Autoplay previews.
        TV (all plans): not found in Settings > Playback
          probably moved to: Settings > Viewing > Autoplay previews
    b.md: passes
    c.md: passes
    2 passed, 1 failed
    """
  expect_report(articles, 1, printed)
}

expect extracted("If you have Premium, tap B. Tap C. If you don't, tap D.").steps
    .last()?.audience.plans
  == ["Basic", "Standard"]

expect readers("On TV, tap B. Otherwise, call us. Tap C.") == "B:T C:T"

expect readers("On TV, tap B. Otherwise, do this:\n1. Tap C.") == "B:T C:PW"

test "otherwise keeps its readers if it answers some other condition" {
  start = each(
    "On TV, if it's blue, tap B.",
    "On TV, it's so:\n1. Tap B.",
    "On TV, go back. If so, tap B.",
  )
  expect readers("{start} Otherwise, tap C.") == "B:T C:T"
}

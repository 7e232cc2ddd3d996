// No device or plan in a list of readers is excused.
import server/scenarios
import ./article { Extractor }
import ./command { all_devices, expect_report }
import ./fixtures
import ./readings { directions, readers }

test "every device or plan in a list of readers is covered" with scenarios {
  articles = [
    "On your TV or a supported browser:\n\n1. Open Settings > Viewing.\n",
    "On TV (2019 or later) and web:\n\n1. Open Settings > Viewing.\n",
    "## TV and web player\nOpen Settings > Viewing.\n",
    "## Phone\n### For Premium and Basic accounts\nOpen Downloads.\n",
  ]
  printed = """
    a.md: FAILS
      a.md:3: stuck at "Viewing" in: Open Settings > Viewing.
        Web (all plans): not found in Settings
          only in the menus of: TV
    b.md: FAILS
      b.md:3: stuck at "Viewing" in: Open Settings > Viewing.
        Web (all plans): not found in Settings
          only in the menus of: TV
    c.md: FAILS
      c.md:2: stuck at "Viewing" in: Open Settings > Viewing.
        Web (all plans): not found in Settings
          only in the menus of: TV
    d.md: FAILS
      d.md:3: stuck at "Downloads" in: Open Downloads.
        Phone (Basic): not found on the first screen
          only offered on: Premium
    0 passed, 4 failed
    """
  expect_report(articles, 1, printed, all_devices)
}

// These draw lists of readers, with words around each name. In a wording, $ stands for the name.
table DeviceWording | text: Str {
  bare              | "$"
  yours             | "your $"
  supported         | "a supported $"
  described         | "a big-screen $"
  latest            | "the latest version of the $"
  model             | "$ 4"
  player            | "the $ player"
  help              | "$ help"
  dated             | "$ (2019 or later)"
  made              | "$s made after 2019"
  based             | "$-based devices"
}

table PlanWording | text: Str {
  bare            | "$"
  plan            | "the $ plan"
  accounts        | "$ accounts"
  yearly          | "yearly $ plans"
  priced          | "$ (monthly or yearly)"
  customers       | "$ customers"
}

table Joiner | text: Str {
  and_word   | " and "
  or_word    | " or "
  comma_or   | ", or "
  slash      | " / "
  or_on      | " or on "
  as_well    | " as well as "
  and_also   | " and also "
  and_others | ", projectors and "
}

// A lead-in before it would take the steps, if it weren't seen to be one.
const reader_forms: List<Text> = [
  "## $\nTap B.",
  "## Sound on $\nTap B.",
  "On $:\n1. Tap B.",
  "On $, tap B.",
  "For $:\n1. Tap B.",
  "If you use $, tap B.",
  "On phones, Standard plan:\n\nIt's quick.\n\nOn $:\n\nTap B.",
  "| Device | Steps |\n|-|-|\n| $ | Tap B |",
]

fn expect_covered(list: Str, listed: Audience) {
  menus = fixtures.streamly()
  extractor = Extractor(menus)
  for form in reader_forms {
    text = form.replace("$", list)
    found = extractor.extract(text)
    is_covered = found.steps.last() is some(step)
      and step.audience.shared_with(listed).devices.size == listed.devices.size
      and step.audience.shared_with(listed).plans.size == listed.plans.size
    expect (if is_covered or not found.problems.is_empty() { "" } else { text }) == ""
  }
}

test "no device in a list of readers is excused in silence" {
  (first, second) = (each(DeviceWording.all), each(DeviceWording.all))
  for joiner in Joiner.all {
    list = first.text.replace("$", "TV") + joiner.text + second.text.replace("$", "browser")
    expect_covered(list, Audience { devices: ["TV", "Web"], plans: ["Basic", "Premium"] })
  }
}

test "no plan in a list of readers is excused in silence" {
  (first, second) = (each(PlanWording.all), each(PlanWording.all))
  for joiner in Joiner.all {
    list = first.text.replace("$", "Premium") + joiner.text + second.text.replace("$", "Basic")
    expect_covered(list, Audience { devices: ["TV", "Web"], plans: ["Basic", "Premium"] })
  }
}

test "nor is one excused by what's said of another" {
  list = each(
    "TV (Premium only) and web",
    "TV with Premium or the web",
    "Premium (TV only) and Basic",
    "TV or Premium plans",
    "TV (not Roku) and web",
    "TV, not phones, and web",
    "TV (Roku) or web",
    "web or TV (Roku)",
    "TV (or the web player)",
    "TV (2019 or later) and other supported devices",
    "TV, supported browsers, and phones",
    "TV - web",
    "TV along with the web player",
    "TV or an up to date browser",
    "TVs that you can set up or the web",
  )
  expect_covered(list, Audience { devices: ["TV", "Web"], plans: ["Basic", "Premium"] })
}

test "an everyday list is for just the readers that it names" {
  list = each("your TV or a supported browser", "Roku 4 or the web", "TV (2019) and the web player")
  form = each("## $\nTap B.", "On $, tap B.", "For $:\n1. Tap B.", "Tap **B** on $.")
  expect readers(form.replace("$", list)) == "B:TW"
}

expect readers("On phones:\n\nTap A.\n\nFor big TVs or the web:\n\nTap B.") == "A:P B:TPW"

expect directions("For Premium and Basic accounts:\n1. Tap B.").last()?.1.plans
  == ["Basic", "Premium"]

test "a device that's only mentioned after the readers isn't one of them" {
  text = each(
    "On your TV, sign in and scan the code with your phone, then tap B.",
    "On your TV, finish phone setup and tap B.",
    "On your TV (on the web, it's a gear), tap B.",
    "On TV, trailers and mobile downloads are off, so do this:\n1. Tap B.",
    "Tap **B** on your TV and scan the code with your phone.",
    "## Open it on your TV and cast to your phone\nTap B.",
    "## TV and phone number\nTap B.",
    "## TV (phone pairing)\nTap B.",
  )
  expect readers(text) == "B:T"
}

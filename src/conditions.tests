// Conditions that follow an item's name.
import ./readings { directions, extracted, flow, readers, ultra_hd, unchecked, verdict }

test "parentheses narrow a step only if they just name its readers, or say only" {
  name = each("TV", "Phone", "Web")
  for remark in ["on $, it's a gear", "called **C** on $", "$: the gear", "on your $, too"] {
    text = "Tap **B** ({remark.replace("$", name)})."
    expect (text, readers(text)) == (text, "B:TPW")
  }

  for condition in ["$", "on your $", "$ only, since May", "$, [help](a)"] {
    text = "Tap **B** ({condition.replace("$", name)})."
    expect (text, readers(text)) == (text, "B:{name[..1]}")
  }
}

expect readers("(Tap **B** on your TV.)") == "B:T"

test "every condition in a sentence is kept to, or else the sentence is listed" {
  (first, second) = (each("on your TV", "(TV)"), each("on the web", "(web)"))
  expect unchecked("Tap **B** {first}{each(" or", ",")} **C** {second}.").size == 1
  expect unchecked("Tap **B** {first}, then tap **C** {first}.").is_empty()
  expect directions("Tap **B** {first} (Premium only).") == directions("On TV with Premium, tap B.")
}

test "a remark in parentheses excuses nobody, and a second condition isn't dropped" {
  expect verdict("Open **Settings** (on TV, it's a gear).").outcome is :fails_somewhere
  expect verdict("{ultra_hd.trim_suffix(".")} on your TV (Premium only).").outcome is :passes
}

test "a sentence may have a half for each device" {
  expect readers("Tap B on your phone, or open C on your TV or the web.") == "B:P C:TW"
  expect readers("Stop it by tapping B on your phone or opening C on your TV.") == "B:P C:T"
  expect readers("On TV and web tap B and tap C, but on phones tap D.") == "B:TW C:TW D:P"
  expect extracted("Tap **B** on your phone or **C** on your TV.").unchecked.size == 1
}

expect flow("Sit down. Tap **Play on TV**.") == "Play on TV"

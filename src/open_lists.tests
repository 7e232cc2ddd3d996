// Phrases that name a device or a plan as one of many.
import ./readings { extracted, problems, readers, verdict }

test "naming a device as one of many excuses no other" {
  name = each("TV", "phone", "browser")
  for phrase in [
    "your $ or any other device",
    "your $ or another device",
    "$s and all other devices",
    "$s and more",
    "all devices, including your $",
    "any device, such as a $",
    "all devices ($ and others)",
  ] {
    for form in ["# Sound on @\nTap B.", "# On @\nTap B.", "On @, tap B.", "Tap **B** on @."] {
      text = form.replace("@", phrase.replace("$", name))
      expect (text, readers(text)) == (text, "B:TPW")
    }
  }
}

expect readers("# Sign out of all devices (TV)\nTap B.\n# All devices, except TV\nTap C.")
  == "B:T C:PW"

test "a heading that names one reader among others isn't only for that one" {
  heading = each("TV and other devices", "All devices, including TV")
  expect verdict("# {heading}\nOpen Settings.").outcome is :fails_somewhere
  expect verdict("# Standard or higher\nOpen Search.").outcome is not :passes
}

test "a range of plans is asked about, or else tried on every plan" {
  range = each("Standard or higher", "Standard plan and up", "Standard and below")
  text = each("## $\nTap B.", "On $, tap B.", "If you have $, tap B.", "Tap **B** ($).")
  found = extracted("{each("", "# TV\n")}{text.replace("$", range)}")
  expect not found.problems.is_empty() or found.steps.last()?.audience.plans.size == 3
}

expect problems("# Standard or higher\nOn your phone, open Downloads.")
  == [`1: which plans besides "Standard"? Name them with <!-- for: ... -->`]

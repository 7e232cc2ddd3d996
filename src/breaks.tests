import ./menu_file

// Gives the effect, and then the line of each break with its reader. The menus are written on one
// line, with a semicolon for each line break.
fn summary(old_outline: Str, new_outline: Str, text: Str) -> Text {
  earlier = menu_file.parse(old_outline.replace(";", "\n"))
  later = menu_file.parse(new_outline.replace(";", "\n"))
  release = Release(earlier, later, guessed: later)
  assessment = release.assess(text)
  var parts: List<Text> = [assessment.effect.name]
  for problem in assessment.problems { parts.push("{problem.line} problem") }
  for route in assessment.routes {
    for finding in route.findings {
      line = route.steps[finding.step].line
      parts.push("{line} {later.devices[finding.device].name.text} {finding.plan}")
    }
  }

  parts.join(", ")
}

// The same for a release that only changes the items of one device.
fn on_tv(old_items: Str, new_items: Str, text: Str) -> Text {
  summary("plan P;device TV;{old_items}", "plan P;device TV;{new_items}", text)
}

test "an article is broken, mended, already failing or unaffected" {
  expect on_tv(" Audio", " Video", "Open Audio.") == "broken, 1 TV P"
  expect on_tv(" Audio", " Video", "Open Video.") == "mended"
  expect on_tv(" Audio", " Video", "Open Help.") == "already_failing"
  expect on_tv(" Audio", " Video; Audio", "Open Audio.") == "unaffected"
  expect on_tv(" Audio", " Video", "We bill monthly.") == "unaffected"
}

test "an article that's left with no directions isn't mended" {
  expect summary("plan P;device TV", "app Streamly;plan P;device TV", "Open Streamly.")
    == "unaffected"
}

test "a reader who's now stuck at an earlier or a later step is a break" {
  text = "1. Open Audio.\n2. Choose Bass."
  expect on_tv(" Audio;  Treble", " Video", text) == "broken, 1 TV P"
  expect on_tv(" Video", " Audio;  Treble", text) == "broken, 2 TV P"
}

test "being stuck at a name doesn't hide a break at that name on the same line" {
  text = "Open Audio. Tap **Mode**. Go to the home screen. Open Video. Tap **Mode**."
  expect on_tv(" Audio;  Bass; Video;  Mode", " Audio;  Mode; Video;  Size", text)
    == "broken, 1 TV P"
}

test "only the readers who are newly stuck are breaks" {
  expect on_tv(" Audio", " Video", "Open Audio.\n# Help\nOpen Help.") == "broken, 1 TV P"
  before = "plan P;plan Q;device TV; Audio | plans: Q;device Web"
  expect summary(before, "plan P;plan Q;device TV;device Web", "Open Audio.") == "broken, 1 TV Q"
}

test "devices and plans are matched by their own names, in any order" {
  before = "plan P;plan Q;device TV;device Web; Audio"
  expect summary(before, "plan q;plan p;device WEB; Audio;device Tv", "Open Audio.")
    == "already_failing"
  expect summary("plan P;device TV", "plan P;device Box | also: TV", "Open Audio.")
    == "broken, 1 Box P"
  expect summary("plan P;device TV", "plan Q | also: P;device TV", "Open Audio.")
    == "broken, 1 TV Q"
}

test "a plan that gains a device has new readers" {
  expect summary("plan P;plan Q;device TV | plans: P", "plan P;plan Q;device TV", "Open Audio.")
    == "broken, 1 TV Q"
}

test "a step is the same though the steps before it are read differently" {
  text = each("# Xbox\nOpen Audio.\n# TV\nOpen Help.", "On Xbox, open Audio. On TV, open Help.")
  expect summary("plan P;device TV", "plan P;device Xbox; Audio;device TV", text)
    == "already_failing"
}

test "a problem is a break unless its line already had it" {
  (both, tv) = ("plan P;device TV;device Web; Audio", "plan P;device TV")
  expect summary(both, tv, "# Xbox\nOpen Audio.\n# Web\nOpen Audio.") == "broken, 3 problem"
  expect summary(both, tv, "---\ndevices: Xbox, Web, TV\n---\nHello.") == "broken, 2 problem"
  expect summary(tv, both, "# Xbox\nOpen Audio.\n# Web\nOpen Audio.") == "already_failing"
}

test "a problem doesn't hide a reader who's newly stuck" {
  expect on_tv(" Audio", " Video", "# Xbox\nOpen Audio.\n# TV\nOpen Audio.") == "broken, 4 TV P"
}

test "being stuck above doesn't hide directions that have lost their first item" {
  gap = each("\n# On your TV\n", "\n\n", "\n1. ", "\nTo hear more, ")
  text = "Open Help.{gap}open Audio. Choose Bass."
  line = 1 + gap.count("\n")
  expect on_tv(" Audio;  Bass", " Sound;  Bass", text) == "broken, {line} TV P"
  expect on_tv(" Help; Audio;  Bass", " Sound;  Bass", text) == "broken, 1 TV P, {line} TV P"
}

test "nor does it hide directions that begin with the app's old name" {
  second = each("Open Streamly.", "1. In **Streamly**, open Audio.", "Go to **Streamly home**.")
  (before, after) = ("app Streamly;plan P;device TV; Audio", "app Flix;plan P;device TV; Audio")
  expect summary(before, after, "Open Help.\n{second}") == "broken, 2 TV P"
}

test "steps that the reader never got to aren't breaks" {
  expect on_tv(" Audio", " Sound", "1. Open Help.\n2. Open Audio.") == "already_failing"
  before = "plan P;plan Q;device TV; Audio | plans: Q"
  expect summary(before, "plan P;plan Q;device TV", "Open Help.\n\nOpen Audio.") == "broken, 3 TV Q"
}

test "an article that stops passing is broken with its problems too" {
  text = "Open Audio.\n# Xbox\nMake sure Bass is on."
  expect on_tv(" Audio", " Audio; Bass", text) == "broken, 2 problem"
}

test "a fault that only a plain run sees is a break" {
  // Only a name in the menus is read in a link, and without this step the switch isn't a summary.
  text = "Turn off **Bass**.\n\nOpen Audio. Choose [Bass](/a)."
  expect on_tv(" Audio;  Bass", " Audio", text) == "broken, 3 TV P, 1 TV P"
}

test "a plain run's finding isn't added after an earlier one in the same directions" {
  text = "1. Select [Audio](/a).\n2. Choose **Bass**."
  expect on_tv(" Audio;  Bass", " Sound;  Bass", text) == "broken, 1 TV P"
}

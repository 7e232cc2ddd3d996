fn spelled(text: Str) -> List<Text> { split(tokenize(text, 1)).map(tokens => spell(tokens)) }

fn marked(text: Str) -> Text {
  spell(tokenize(text, 1).filter(token => token.span is not none))
}

expect spelled("Open **Settings.** Then wait; go to a.example, e.g. Now")
  == ["Open Settings.", "Then wait;", "go to a.example, e.g. Now"]

expect spelled("Tap **Who’s watching?** and wait.") == ["Tap Who’s watching? and wait."]

expect spelled("Open [Settings](https://a.example/x) &gt; <i>Audio</i> ![icon](a.png)")
  == ["Open Settings > Audio"]

test "each kind of mark is noticed" {
  mark = each(Mark.all)
  expect marked("Tap {mark.opener}Who's here{mark.closer} now") == "Who's here"
}

expect marked("Tap ***Settings*** now") == "Settings"
expect marked(`On a 55" or 65" TV with Premium* or *none`) == ""
expect tokenize("Wi-Fi → Qualite\u{301}", 1).map(token => token.kind) == [:word, :arrow, :word]
expect tokenize("a\nb c\nd", 7).map(token => token.line) == [7, 8, 8, 9]

test "no sentence is empty" (text: Text) {
  expect split(tokenize(text, 1)).all(tokens => tokens.size > 0)
}

expect spelled("Open\nSettings\nChoose Playback") == ["Open Settings", "Choose Playback"]

test "each way to write a link is noticed" {
  (written, destination) = each(
    (`[Get [more] help](/a "Title")`, Destination.address("/a")),
    (`<a class="b" href="/a">Get more help</a>`, Destination.address("/a")),
    ("[Get **more** help][a]", Destination.reference("a")),
    ("[Get more help][]", Destination.reference("Get more help")),
  )
  expect tokens_and_links("See {written}.", 1).1.last() == Link { start: 1, end: 4, destination }
}

expect spelled("Open Settings;\nChoose Playback") == ["Open Settings;", "Choose Playback"]

test "a picture takes no word with it, and a line break reads as a new line does" {
  words = "Open Settings\nChoose [A](a) (at the top) > B".split(' ').map(word => copy word)
  at = each(0..=words.size)
  for picture in ["![a](a.png)", "![a][b]", "![a][]", "![a]", "![a (b)](c.png)", `<img src="a">`] {
    for line_break in ["\n", "<br>", "<BR/>", " <br /> "] {
      text = (words[..at] + [picture] + words[at..]).join(" ").replace("\n", line_break)
      expect spelled(text) == ["Open Settings", "Choose A (at the top) > B"]
    }
  }
}

import ./fixtures

fn show(scope: Scope) -> Text {
  if scope.doubt is some(doubt) { return doubt.message() }
  if scope.is_rest { return "the rest" }
  "{(scope.devices else List<Text>()).join(",")}/{(scope.plans else List<Text>()).join(",")}"
}

fn heading(text: Str) -> Text {
  show(Directory(fixtures.streamly()).heading_scope(sentences.tokenize(text, 1)))
}

test "headings for devices" {
  expect heading(
    each(
      "TV",
      "On your television:",
      "Smart TVs",
      "Turn off autoplay (TV app)",
      "Android TV",
      "Roku Streaming Stick",
      "Samsung TV settings",
    )
  ) == "TV/"
  expect heading(each("iPhone, Android, or web browser", "Phone/Web")) == "Phone,Web/"
  expect heading(each("All devices except TV", "If you're not on a TV")) == "Phone,Web/"
  expect heading(each("Cast from your phone to your TV", "Android smartphones")) == "Phone/"
  expect heading("On all other devices") == "the rest"
}

test "headings for plans" {
  expect heading(each("Premium", "Watch in 4K (Premium only)", "For Premium members")) == "/Premium"
  expect heading("Standard and Premium plans on TV") == "TV/Standard,Premium"
}

test "a device or a plan that's only the topic rules nobody out" {
  expect heading(
    each(
      "Change your phone number",
      "Subtitles for TV shows",
      "Basic troubleshooting",
      "Basic steps",
      "Upgrade to the Premium plan",
      "On all devices",
    )
  ) == "/"
}

test "a heading that may be for a device isn't guessed at" {
  expect heading(each("Cast to your TV", "Activate your TV", "TV licence"))
    == `is this only for "TV"? Name its readers with <!-- for: ... -->`
  expect heading("TV and Xbox") == `the menus have no device or plan called "Xbox"`
  expect heading("On your Vision Pro") == `the menus have no device or plan called "Vision Pro"`
}

test "a comment lists its readers" {
  directory = Directory(fixtures.streamly())
  expect show(directory.listed_scope("television, Web, premium")) == "TV,Web/Premium"
  expect show(directory.listed_scope("all")) == "/"
  expect show(directory.listed_scope("TV, Gold"))
    == `the menus have no device or plan called "Gold"`
}

fn lead_in(text: Str) -> Text? {
  show(try Directory(fixtures.streamly()).lead_in(sentences.tokenize(text, 1)))
}

fn trailing(text: Str) -> Text? {
  show(try Directory(fixtures.streamly()).trailing_scope(sentences.tokenize(text, 1)))
}

test "a sentence may open with its readers" {
  expect lead_in(each("On your Samsung TV, open A.", "**TV:** Open A.", "Then, on TV open A."))
    == "TV/"
  expect lead_in("If you have Standard or Premium, open A.") == "/Standard,Premium"
  expect lead_in("On any device, open A.") == "/"
  expect lead_in(each("TV shows are in A.", "Select TV.", "In Mobile data, tap A.")) is none
}

test "a sentence may close with its readers" {
  expect trailing("Open Settings on your TV and wait.") == "TV/"
  expect trailing("Open the Settings menu on your TV.") == "TV/"
  expect trailing("Choose Ultra HD (Premium only).") == "/Premium"
  expect trailing(each("Tap **Play on TV**.", "Tap Play on TV.", "Tap Cast to watch on your TV."))
    is none
}

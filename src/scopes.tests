import ./fixtures
import ./menu_file

fn show(scope: Scope) -> Text {
  if scope.doubt is some(doubt) { return doubt.message() }
  if scope.is_rest { return "the rest" }
  "{(scope.devices else List<Text>()).join(",")}/{(scope.plans else List<Text>()).join(",")}"
}

fn heading(text: Str) -> Text {
  show(Directory(fixtures.streamly()).heading_scope(sentences.tokenize(text, 1)))
}

test "headings for devices" {
  expect heading(
    each(
      "TV",
      "On your television:",
      "Smart TVs",
      "Turn off autoplay (TV app)",
      "Android TV",
      "Roku Streaming Stick",
      "Samsung TV settings",
    )
  ) == "TV/"
  expect heading(each("iPhone, Android, or web browser", "Phone/Web")) == "Phone,Web/"
  expect heading(each("All devices except TV", "If you're not on a TV")) == "Phone,Web/"
  expect heading(each("Cast from your phone to your TV", "Android smartphones")) == "Phone/"
  expect heading("On all other devices") == "the rest"
}

test "headings for plans" {
  expect heading(each("Premium", "Watch in 4K (Premium only)", "For Premium members")) == "/Premium"
  expect heading("Standard and Premium plans on TV") == "TV/Standard,Premium"
}

test "a device or a plan that's only the topic rules nobody out" {
  expect heading(
    each(
      "Change your phone number",
      "Subtitles for TV shows",
      "Basic troubleshooting",
      "Basic steps",
      "Upgrade to the Premium plan",
      "Upgrade to Standard or higher",
      "On all devices",
    )
  ) == "/"
}

test "a heading that may be for a device isn't guessed at" {
  expect heading(
    each("Cast to your TV", "Activate your TV", "TV licence", "If you have no TV picture")
  ) == `is this only for "TV"? Name its readers with <!-- for: ... -->`
  expect heading("TV and Xbox") == `the menus have no device or plan called "Xbox"`
  expect heading("On your Vision Pro") == `the menus have no device or plan called "Vision Pro"`
}

test "a comment lists its readers" {
  directory = Directory(fixtures.streamly())
  expect show(directory.listed_scope("television, Web, premium")) == "TV,Web/Premium"
  expect show(directory.listed_scope("all")) == "/"
  expect show(directory.listed_scope("TV, Gold"))
    == `the menus have no device or plan called "Gold"`
}

fn lead_in(text: Str) -> Text? {
  show(try Directory(fixtures.streamly()).lead_in(sentences.tokenize(text, 1)))
}

fn trailing(text: Str) -> Text? {
  show(try Directory(fixtures.streamly()).trailing_scope(sentences.tokenize(text, 1)))
}

test "a sentence may open with its readers" {
  expect lead_in(each("On your Samsung TV, open A.", "**TV:** Open A.", "Then, on TV open A."))
    == "TV/"
  expect lead_in("If you have Standard or Premium, open A.") == "/Standard,Premium"
  expect lead_in("On any device, open A.") == "/"
  expect lead_in(each("TV shows are in A.", "Select TV.", "In Mobile data, tap A.")) is none
}

test "a sentence may close with its readers" {
  expect trailing("Open Settings on your TV and wait.") == "TV/"
  expect trailing("Open the Settings menu on your TV.") == "TV/"
  expect trailing("Choose Ultra HD (Premium only).") == "/Premium"
  expect trailing(each("Tap **Play on TV**.", "Tap Play on TV.", "Tap Cast to watch on your TV."))
    is none
}

// In these, $1 and $2 stand for devices.
const device_names: List<Text> = ["TV", "Phone", "Web"]

test "each way to name or rule out devices reads as the plain way does" {
  (first, second) = (device_names[each(0..3)], device_names[each(0..3)])
  for (plain, wordings) in [
    ("$1", "$1-only steps~Your $1's settings~On your $1’s home screen"),
    ("$1 and $2", "$1 + $2~$1 | $2~$1 vs. $2~$1 versus $2~On your $1 as well as your $2"),
    (
      "All devices except $1",
      "All devices excluding $1~All devices (but $1)~Everything but the $1~Non-$1 devices~"
        + "Any device apart from $1~Any device besides a $1~Unless you're on a $1~If you have no $1",
    ),
    ("Basic and Standard plans on $1", "If you're not on Premium and use a $1"),
    ("Premium on $1", "On Premium plans with a $1~But on your $1 with Premium"),
  ] {
    expected = heading(plain.replace("$1", first).replace("$2", second))
    for wording in wordings.split('~') {
      text = wording.replace("$1", first).replace("$2", second)
      expect (text, heading(text)) == (text, expected)
    }
  }
}

expect heading("Without a TV, on your phone") == "Phone,Web/"
expect heading("All devices but only with Premium") == "/Premium"
expect heading("Xbox-only steps") == `the menus have no device or plan called "xbox"`
expect lead_in("Unless you're on a TV, open A.") == "Phone,Web/"
expect lead_in("Besides, on your TV, open A.") is none

test "a name in the menus is never respelled" {
  directory = Directory(menu_file.parse("plan Base\nplan Base+\ndevice Non-smart TV\ndevice Web"))
  expect show(directory.heading_scope(sentences.tokenize("Base+ on Non-smart TV", 1)))
    == "Non-smart TV/Base+"
}

test "words for the other devices are plain, described or vague" {
  (text, rest) = each<(Text, Rest?)>(
    ("other devices", :plain),
    ("another device", :plain),
    ("other supported devices", :described),
    ("more.", :vague),
    ("others", :vague),
    ("more help", none),
    ("other shows", none),
  )
  expect rest_at(sentences.tokenize(text, 1), 0) == rest
}

// An opening "To …" that may name readers.
import server/scenarios
import ./command { all_devices, expect_report }
import ./readings { directions, problems, readers }
import ./steps { Action }

test "a purpose that ends by naming readers is a lead-in for them" with scenarios {
  articles = [
    """
      On the web:

      Open Settings > Playback.

      To do this on your phone:

      1. Open Settings.
      2. Choose Playback.
      """,
    "To turn off trailers on your TV, open Settings > Viewing.\n",
    "## Phone\nTo watch on your TV, open Profile.\n",
  ]
  printed = """
    a.md: FAILS
      a.md:7: stuck at "Settings" in: Open Settings.
        Phone (all plans): not found on the first screen
          probably moved to: Profile > Settings
    b.md: passes
    c.md: passes
    2 passed, 1 failed
    """
  expect_report(articles, 1, printed, all_devices)
}

// A purpose may begin new directions, so this leaves out the pauses.
fn seeks(text: Str) -> List<(Action, Audience)> {
  directions(text).filter(((action, _)) => action is :seek(_))
}

test "a purpose that ends by naming readers covers what a plain lead-in does" {
  purpose = each(
    "To do this",
    "To turn it on",
    "To turn off **Trailers**",
    "To change audio, subtitles or quality",
  )
  named = each(
    "on your phone",
    "in the TV app",
    "on your TV, phone or a supported browser",
    "on TV (2019 or later) and web",
    "on a supported browser",
    "on other devices",
    "on any device",
    "on your Xbox",
    "for Premium members",
    "if you have Premium",
    "on your TV with Premium",
    "if you're not on a TV",
  )
  for form in [
    "$, tap B. Tap C.\n\nTap D.",
    "$:\n1. Tap B.\n\nTap D.",
    "$\n\nTap B.\n\nTap C.",
    "$ [More help](a)\n1. Tap B.",
    "On the web:\n\nTap A.\n\n$, follow these steps.\n\nTap B.",
    "On the web:\n1. Tap A.\n$:\n1. Tap B.",
    "$, you need a PIN.\n\nTap B.",
    "$, tap B.\n\nOn other devices, tap C.",
  ] {
    text = form.replace("$", "{purpose} {named}")
    plain = form.replace("$", named[..1].upper_ascii() + named[1..])
    expect (text, seeks(text), problems(text)) == (text, seeks(plain), problems(plain))
  }
}

expect readers("To stop it (TV only):\n1. Tap B.") == "B:T"

expect readers("To do this when you're not on a TV, tap B.") == "B:PW"

expect readers("To do this on your iPhone 15, tap B.") == "B:P"

expect readers("To do this on your TV or projector, tap B.") == "B:T"

expect readers("To stop it, sit or wait on your TV.\n\nTap B.") == "B:TPW"

expect readers("To stop it open C on your TV. Tap B.") == "B:TPW"

expect readers("To do this on your phone instead:\n1. Tap B.") == "B:P"

test "any other purpose names no readers" {
  purpose = each(
    "To watch on your TV",
    "To play a film on your TV",
    "To stream in HD on your TV",
    "To cast from your phone",
    "To activate your TV",
    "To move it from your phone to your TV",
    "To turn on subtitles for TV shows",
    "To sign in with your Roku account",
    "To sign up for Premium",
    "To sign out from other devices",
    "To stop it on your device",
    "To sign in, use your phone",
    "To stop it, swipe left on your TV",
  )
  for form in ["$, tap B.", "On the web:\n\nTap A.\n\n$:\n1. Tap B."] {
    expect seeks(form.replace("$", purpose)) == seeks(form.replace("$", "To stop it"))
  }
}

// Links in the words that name readers.
import ./readings { extracted, problems, readers }

test "readers are still readers when their name is a link" {
  text = each(
    "# [Sound on your TV](#tv)\nTap B.",
    "**[On your TV](#tv)**\n\nTap B.",
    "# Sound on your [Apple TV](a)\nTap B.",
    "On your [TV](a) tap B.",
    "| [TV](a) | Tap B |",
    "Tap **B** [on your TV](a).",
    "Tap B ([TV](a) only).",
  )
  expect readers(text) == "B:T"
  expect readers("**Web**\n\nTap C.\n\n**TV** {each("[D](d)", "([D](d))")}\n\nTap B.") == "C:W B:T"
  expect readers("# TV and [phone](a)\nTap B.") == "B:TP"
  expect problems("# On {each("your [Xbox]", "[Vision Pro]")}(a)\nTap B.").size == 1
}

test "a link about a device doesn't name readers" {
  text = each(
    "# Sound (see the [Xbox steps](a))\nTap B.",
    "[TV](a) or [Xbox](b)\n\nTap B.",
    "Tap B (see [Our guide](a) on the web).",
    "Tap B ([on your Xbox](a)).",
  )
  expect readers(text) == "B:TPW"
}

test "a link after the readers have been named doesn't add to them" {
  heading = each("For Premium members", "On the TV app", "TV only", "For [Premium](p) members")
  (with_link, without_link) = ("# {heading} [Xbox steps](a)\nTap B.", "# {heading}\nTap B.")
  expect extracted(with_link) == extracted(without_link)
}

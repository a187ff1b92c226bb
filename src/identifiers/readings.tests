import ../samples { drawn_fragments }
import ../transcript { Transcript }
import ./helpers { found_in, marked }

test "a line number is one or two digits after any spaces, and before a space or a tab" {
  margin = each("\n1 ", "\n  12\t", "\r\n\r\n \r\n07 ", "\n\u{c}1 ", "\n8 \n9 ")
  expect marked("March 3,{margin}1984") == "<March 3,{margin}1984|date>"
  other = each("\n123 ", "\n12. ", "\n12\n", "\n> 12 ", "\n\n", "\n12 \n", " 12 ")
  expect marked("March 3,{other}1984", [:date]) == "March 3,{other}1984"
}

test "a line number before an identifier stays" {
  expect marked("1 555-010-0199") == "1 <555-010-0199|phone>"
  expect marked("\u{feff}5 12 Elm Street") == "\u{feff}5 <12 Elm Street|address>"
  expect marked("5 Near 12 Elm Street") == "5 Near <12 Elm Street|address>"
  expect marked("3 555-3 3 Street") == "3 <555-3 3 Street|address>"
}

test "digits that stand first on a line are part of an identifier that needs them" {
  (phrase, kind) = each(
    ("555-010-01\n99", "phone"),
    ("06 12 34 56\n78", "phone"),
    ("March\n3 2019", "date"),
    ("3 March\n\n 5 2019", "date"),
    ("12 Elm Street, Apt.\n4", "address"),
    ("12 Elm Street, Apt. 123456", "address"),
    ("12 Elm Street 14 Oak Street", "address"),
    ("3 555-3-3 3 Street", "address"),
    ("4 March 2019\n12 Elm Street", "address"),
  )
  expect marked("{phrase} is it") == "<{phrase}|{kind}> is it"
}

test "the lines of a list aren't run together" {
  first = each("12 Elm Street", "12 Elm Street, Apt. 4")
  expect marked("{first}\n\n14 Oak Street") == "<{first}|address>\n\n<14 Oak Street|address>"
  expect marked("3 March 2019\n12 Old Elm Street")
    == "<3 March 2019|date>\n<12 Old Elm Street|address>"
}

test "where the two readings disagree, both are offered" {
  text = " 1 room 555\n\n 2 4111 1111 1111 1111"
  expect found_in(text).map(found => found.key) == ["5554111", "4111111111111111"]
}

test "skipping line numbers loses nothing that's found without doing so" (picks: List<u8>) {
  text = drawn_fragments(picks)
  source = Transcript.new(text)
  passage = source.whole()
  offered = found_in(text)
  for plain in matching.find_as_written(text, Kind.all) {
    // An address may give up the words between a line number and its real house number.
    may_lose_words = plain.kind == :address and passage.is_leading_digit(plain.span.start)
    for at in plain.span.start..plain.span.end {
      is_needed = if text[at].is_digit() {
        not passage.is_leading_digit(at)
      } else {
        text[at].is_letter() and (not may_lose_words or at == plain.span.end - 1)
      }

      if is_needed {
        expect offered.any(found => found.span.start <= at < found.span.end)
      }
    }
  }
}

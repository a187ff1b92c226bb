fn redacted(text: Str, redactions: [(Size, Size, Str)]) -> Text {
  list = redactions.map(((start, end, label)) => Redaction { span: Span { start, end }, label })
  redact(text, list).utf8_lossy()
}

test "a text with nothing hidden is copied exactly" (text: Text) {
  expect redacted(text, []) == text
}

test "a label replaces all of its span, whatever is in it" {
  expect redacted("Ask Ann\r\nLee.\r\n", [(4, 12, "[A]")]) == "Ask [A].\r\n"
  expect redacted("Ann", [(0, 3, "[A]")]) == "[A]"
}

test "redactions may touch, overlap or be out of order" {
  expect redacted("abcdef", [(2, 4, "[B]"), (0, 2, "[A]")]) == "[A][B]ef"
  expect redacted("abcdef", [(0, 5, "[A]"), (1, 2, "[B]")]) == "[A][B]f"
  expect redacted("abcdef", [(1, 2, "[A]"), (1, 4, "[B]")]) == "a[A][B]ef"
}

test "stretches lie between labels and skipped places, even where those overlap" {
  list = [(6, 7, "[C]"), (1, 3, "[A]"), (2, 4, "[B]")].map(((start, end, label)) => Redaction {
    span: Span { start, end },
    label,
  })

  text = "abcdefghijk"
  expect redact(text, list).utf8_lossy() == "a[A][B]ef[C]hijk"
  found = stretches(text, list, [Span { start: 6, end: 8 }, Span { start: 9, end: 10 }])
  expect found.map(stretch => (text[stretch.span.start..stretch.span.end], stretch.copy_start))
    == [("a", 0), ("ef", 7), ("i", 13), ("k", 15)]
}

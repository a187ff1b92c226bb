fn redacted(text: Str, redactions: [(Size, Size, Str)]) -> Text {
  list = redactions.map(((start, end, label)) => Redaction { span: Span { start, end }, label })
  redact(text, list).utf8_lossy()
}

test "a text with nothing hidden is copied exactly" (text: Text) {
  expect redacted(text, []) == text
}

test "a label replaces the whole phrase, with any line break in it" {
  expect redacted("Ask Ann\r\nLee.\r\n", [(4, 12, "[A]")]) == "Ask [A].\r\n"
  expect redacted("Ann", [(0, 3, "[A]")]) == "[A]"
}

test "redactions may touch, overlap or be out of order" {
  expect redacted("abcdef", [(2, 4, "[B]"), (0, 2, "[A]")]) == "[A][B]ef"
  expect redacted("abcdef", [(0, 5, "[A]"), (1, 2, "[B]")]) == "[A][B]f"
  expect redacted("abcdef", [(1, 2, "[A]"), (1, 4, "[B]")]) == "a[A][B]ef"
}

// Whole reviews in which a page's heading breaks a phrase.
import ./fixtures { every_kind, ready_copy, review_of }
import ./samples { LineNumber, Margin, identifier_samples, name_samples, unbroken, ways_to_break }

test "a Social Security number that runs onto the next page" {
  text = "25   A.  It is 123-45-\n\n          Page 13\n\n 1   6789, yes, 123-45-6789.\n"
  expect review_of([text], every_kind).queue.size() == 3
  expect ready_copy(text)
    == "25   A.  It is [SSN 1]\n\n          Page 13\n\n 1   [SSN 1], yes, [SSN 1].\n"
}

test "a date that runs past a heading with a phone number and a name in it" {
  expect ready_copy(
    "25   A.  I was born March 3,\n     Acme Reporting, 555-010-0142\n\u{c}     Page 13, Tom Alvarez\n 1   1984, in town.\n"
  )
    == "25   A.  I was born [Date 1]\n     Acme Reporting, [Phone 1]\n\u{c}     Page 13, [Person 2]\n 1   [Date 1], in town.\n"
}

test "an address that runs onto the next page, and a phone number that doesn't" {
  expect ready_copy(
    "25   A.  I live at 42 Elm\r\n\r\n     Page 13\r\n\r\n 1   Street. Call 555-010-0199\r\n     Page 14\r\n 1   any time.\r\n"
  )
    == "25   A.  I live at [Address 1]\r\n\r\n     Page 13\r\n\r\n 1   [Address 1]. Call [Phone 1]\r\n     Page 14\r\n 1   any time.\r\n"
}

table HeadingLine | text: Str {
  page            | "Page 13"
  number_alone    | "13"
  form_feed       | "\u{c}Deposition, Volume 2"
  name            | "Tom Alvarez \u{2014} Direct"
  speakers_mark   | "A. Alvarez, cross"
  phone           | "Acme Reporting, 555-010-0142"
  date            | "June 1, 2020"
}

type HeadingLines = List<HeadingLine> where 1 <= it.size <= 8

// All that stands between the words of one page and those of the next.
data PageBreak { lines: HeadingLines, is_wide: Bool, margin: Margin }

fn PageBreak.text(self, next_line: LineNumber = 1) -> Text {
  ending = (if @margin.ending == :crlf { "\r\n" } else { "\n" }).repeat(@margin.blank_lines + 1)
  indent = " ".repeat(if @is_wide { 600 } else { 5 })

  // With spaces after it, a page's number would be a numbered line.
  last_ending = if @margin.ending == :padded and @lines.last() == :number_alone { "\n" } else { "" }
  @lines.map(line => "{ending}{indent}{line.text}").join("")
    + last_ending
    + Margin { ..@margin, number: next_line }.text()
}

test "wherever a heading breaks an identifier, each part is a case with its one-line label" (
  page_break: PageBreak,
  pick: u8,
) {
  (_, sample) = identifier_samples[pick % identifier_samples.size]
  start = "24  Q. Is it {unbroken(sample)}?\n25  A. It is "
  for broken in ways_to_break(sample, "|")[1..] {
    (head, some(tail)) = broken.cut('|') else panic("it's broken")
    text = "{start}{head}{page_break.text()}{tail}"
    cases = review_of(["{text}\n 2  as I said."], every_kind).queue.cases.value
    parts = cases[1..].filter(case => case.choices == cases[0].choices)
    expect parts.map(part => (part.span.start, part.span.end))
      == [(start.size, start.size + head.size), (text.size - tail.size, text.size)]
    expect parts.all(part => part.description == "{cases[0].description}, page break")
  }
}

test "skipping a heading loses nothing that's found without doing so" (
  page_break: PageBreak,
  pick: u8,
) {
  all = identifier_samples + name_samples + [("Email", "T. Alvarez|@|example.com")]
  for broken in ways_to_break(all[pick % all.size].1, "|")[1..] {
    // Before a line 2, the same lines aren't a heading.
    text = "24  Q. Yours?\n25  A. It is {broken}, yes"
    offered = review_of([text.replace("|", page_break.text())], every_kind).queue.cases.value
    for plain in review_of([text.replace("|", page_break.text(2))], every_kind).queue.cases.value {
      expect offered.any(case => case.span.holds(plain.span))
    }
  }
}

test "a heading is up to eight lines between a numbered line and a line 1" {
  heading = each(
    "\nPage".repeat(8) + "\n 1 ",
    "\n".repeat(20) + "Page\n01\t",
    "\rPage\r1 ",
    "\n24 \n25 \r\nPage\n 1 \n 2 ",
  )
  expect ready_copy("23 on March 3,{heading}1984") == "23 on [Date 1]{heading}[Date 1]"
  for other in [
    "23 on March 3,{"\nPage".repeat(9)}\n 1 1984",
    "23 on March 3,\nPage\n 2 1984",
    "23 on March 3,\nPage\n11 1984",
    "23 on March 3,\nPage\n13 \n 1    1984",
    "on March 3,\nPage\n 1 1984",
  ] {
    expect ready_copy(other) == other
  }
}

test "an identifier may run over three pages, and stops at the next line's number" {
  expect ready_copy("25 at 06 12\nPage\n 1 34\nPage\n 1 56\n 2 yes")
    == "25 at [Phone 1]\nPage\n 1 [Phone 1]\nPage\n 1 [Phone 1]\n 2 yes"
}

test "another reading at a page's edge is offered too, unless it's inside a part" {
  state =
    review_of(["25 at 42\n\nPage\n 1 Elm Street,\nPage\n 1 or 555-010-\nPage\n 1 0199"], every_kind)
  expect state.queue.cases.value.map(case => case.phrase)
    == ["42", "1 Elm Street", "Elm Street", "555-010-", "555-010- Page", "0199"]
  expect ready_copy("25 at (555)\nPage\n 1 010-0199 or 555-0100")
    == "25 at [Phone 1]\nPage\n 1 [Phone 1] or [Phone 2]"
}

test "a name that runs onto the next page is found part by part, and isn't an address" {
  expect ready_copy("25 so Anna\nPage 2\n 1 Alvarez") == "25 so [Person 1]\nPage 2\n 1 [Person 2]"
  state = review_of(["25 Lois\n\nPage\n 1 Lane"], "person: Lois Lane\nfind: address")
  expect state.queue.cases.value.map(case => case.choices) == [[:person(0)], [:person(0)]]
}

test "the search of the copies finds a hidden number regrouped on two pages" (
  page_break: PageBreak,
) {
  start = "24  Q. Is it 123-45-6789?\n25  A. It is "
  heading = page_break.text()
  wanted = ready_copy("{start}|{heading}|; yes").replace("|", "[SSN 1]")
  for broken in ways_to_break("1|2;3 |4;5|6;7 |8;9", heading)[1..] {
    expect ready_copy("{start}{broken}; yes") == wanted
  }
}

test "a part at the end of line 1 makes no other identifier with the next line's number" {
  expect ready_copy("25  it is 1234\n\n  Page 13\n\n 1  5678 9012\n 2  as I said")
    == "25  it is [Account 1]\n\n  Page 13\n\n 1  [Account 1]\n 2  as I said"
}

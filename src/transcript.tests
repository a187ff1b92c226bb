// Whole reviews of depositions, from the first search to the copy that's called ready.
import ./fixtures { every_kind, finish, make_and_search, ready_copy, review_of }
import ./samples { firm_samples, grouped_sample, identifier_samples, unbroken, ways_to_break }

test "a Social Security number on two numbered lines" {
  expect ready_copy(" 9   A.  It is 123-45-\n10   6789, yes, 123-45-6789.\n")
    == " 9   A.  It is [SSN 1]\n10   [SSN 1], yes, [SSN 1].\n"
}

test "dates on two numbered lines" {
  expect ready_copy(" 4   A.  I was born March 3,\n 5   1984, and he on 9 June\n 6   1990.\n")
    == " 4   A.  I was born [Date 1]\n 5   [Date 1], and he on [Date 2]\n 6   [Date 2].\n"
}

test "a card and an email address on double-spaced numbered lines" {
  expect ready_copy(
    " 7   A.  The card is 4111 1111\n\n 8   1111 1111, and I use kjones@\n\n 9   example.com.\n"
  )
    == " 7   A.  The card is [Account 1]\n\n 8   [Account 1], and I use [Email 1]\n\n 9   [Email 1].\n"
}

test "a phone number on two numbered lines" {
  expect ready_copy(" 7   A.  Call (555)\n 8   010-0199. That is\n 9   555-010-0199.\n")
    == " 7   A.  Call [Phone 1]\n 8   [Phone 1]. That is\n 9   [Phone 1].\n"
}

test "an address on two numbered lines" {
  expect ready_copy("2 A. At 4410 Maple Avenue,\n3 Apt. 4B, since May.\n")
    == "2 A. At [Address 1]\n3 [Address 1], since May.\n"
}

test "digits that an identifier needs aren't a line number" {
  expect ready_copy("Visits:\n3 March 2019\n4 March 2019\nat\n12 Elm Street\n")
    == "Visits:\n[Date 1]\n[Date 2]\nat\n[Address 1]\n"
}

type Few = Size where it <= 3
type LineNumber = Size where 1 <= it <= 99
type Ending = lf | crlf | padded

// All that stands between the words of one numbered line and those of the next.
data Margin {
  ending: Ending,
  blank_lines: Few,
  indent: Few,
  number: LineNumber,
  has_zero: Bool,
  spaces: Few,  // with none, there's a tab
}

fn Margin.text(self) -> Text {
  ending = match @ending {
    :lf => "\n"
    :crlf => "\r\n"
    :padded => "  \n"
  }

  ending.repeat(@blank_lines + 1)
    + " ".repeat(@indent)
    + @number.zero_pad(if @has_zero { 2 } else { 1 })
    + if @spaces == 0 { "\t" } else { " ".repeat(@spaces) }
}

// Returns the same margin with a number that puts `next` in sequence.
fn Margin.above(self, next: Margin) -> Margin {
  if next.number == 1 { self } else { Margin { ..self, number: next.number - 1 } }
}

fn Margin.below(self, previous: Margin) -> Margin {
  Margin { ..self, number: if @number == 1 { 1 } else { previous.number % 99 + 1 } }
}

// Returns what one of `ways_to_break` becomes when it's hidden.
fn labeled(broken: Str, margin: Str, label: Str) -> Text {
  if broken.contains(margin) { "[{label}]{margin}[{label}]" } else { "[{label}]" }
}

test "wherever a numbered line breaks an identifier, it has its one-line label" (
  before: Margin,
  inside: Margin,
  after: Margin,
  pick: u8,
) {
  (label, sample) = firm_samples[pick % firm_samples.size]
  for broken in ways_to_break(sample, inside.text()) {
    for (lead, tail) in [("", ""), ("it is ", ", yes"), ("", ".")] {
      start = "{before.above(inside).text()}{lead}"
      end = "{tail}{after.below(if broken.has('\n') { inside } else { before.above(inside) }).text()}yes; "
      expect ready_copy("{start}{broken}{end}{unbroken(sample)}")
        == "{start}{labeled(broken, inside.text(), "{label} 1")}{end}[{label} 1]"
    }
  }
}

test "a line number that's out of sequence stays, if the identifier isn't whole with it" (
  before: Margin,
  inside: Margin,
) {
  for (label, sample) in [
    ("Email 1", "k_|jones|@|example.|com"),
    ("SSN 1", "123-|45-|6789"),
    ("Date 1", "March |3, |1984"),
    ("Phone 1", "(555) 010-|0199"),
    ("Address 1", "P.|O. |Box 1234"),
  ] {
    for broken in ways_to_break(sample, inside.text()) {
      expect ready_copy("{before.text()}it is {broken}; {unbroken(sample)}")
        == "{before.text()}it is {labeled(broken, inside.text(), label)}; [{label}]"
    }
  }
}

test "a name that's spelled out on two numbered lines" {
  expect ready_copy(" 2   It is A-L-V-\n 3   A-R-E-Z.") == " 2   It is [Person 2]\n 3   [Person 2]."
}

// The last six are left to the search of the copies.
const name_samples: List<(Text, Text)> = [
  ("Person 1", "An|na |Al|varez"),
  ("Person 1", "A. |Alvarez"),
  ("Person 2", "Tom |V. |Alvarez"),
  ("Person 2", "Alvarez, |T."),
  ("Person 2", "T.|A."),
  ("Person 2", "A|l|v|a|r|e|z"),
  ("Person 1", "A-|N-|N-|A"),
  ("Person 2", "A |L |V |A |R |E |Z"),
  ("Person 2", "A, |L, |V, |A, |R, |E, |Z"),
  ("Person 2", "A -- |L -- |V -- |A -- |R -- |E -- |Z"),
  ("Person 2", "Al |va |rez"),
  ("Person 2", "mal|var|ezes"),
]

test "wherever a numbered line breaks a name, it has its one-line label" (
  before: Margin,
  inside: Margin,
  after: Margin,
) {
  for (label, sample) in name_samples {
    for broken in ways_to_break(sample, inside.text()) {
      (start, end) = ("{before.text()}it is ", "; yes{after.text()}yes")
      expect ready_copy("{start}{broken}{end}")
        == "{start}{labeled(broken, inside.text(), label)}{end}"
    }
  }
}

test "a name that a numbered line hyphenates is hidden whole, even if it's misspelled" (
  margin: Margin,
) {
  expect ready_copy(" 1  it is Anna Alva-{margin.text()}rez, yes")
    == " 1  it is [Person 1]{margin.text()}[Person 1], yes"
  expect ready_copy(" 1  it is Alva-{margin.text()}res, yes")
    == " 1  it is [Person 2]{margin.text()}[Person 2], yes"
}

test "a name doesn't run across digits that follow a line number, or a blank line with none" {
  gap = each("\n13  5 ", "\n\n 3  5 ", "\n\n")
  expect ready_copy("Anna{gap}Alvarez") == "[Person 1]{gap}[Person 2]"
}

test "the search of the copies finds a hidden number regrouped on two numbered lines" (
  margin: Margin,
) {
  start = margin.above(margin).text()
  for broken in ways_to_break("1|2, |34 |56, |7-|8 |9", margin.text()) {
    expect ready_copy("{start}it is 123-45-6789, or {broken}, yes")
      == "{start}it is [SSN 1], or {labeled(broken, margin.text(), "SSN 1")}, yes"
  }
}

test "a number that was hidden with a line number inside is looked for without it" {
  expect ready_copy(" 9  it is 123-45-\n10  6789, or 12 34 56 78 9")
    == " 9  it is [SSN 1]\n10  [SSN 1], or [SSN 1]"
}

test "the A. that marks an answer doesn't settle a shared surname" {
  text = " 1   Q.  Who drove?\n 2   A.  Alvarez.\n 3   Q.  Who paid?\n 4   A.  Alvarez, not A. Alvarez.\n"
  var state = review_of([text], every_kind)
  expect state.queue.cases.value.map(case => case.choices)
    == [[:person(0), :person(1)], [:person(0), :person(1)], [:person(0)]]
  state.perform(:choose(1))
  state.perform(:decide_alike)
  expect state.queue.decisions == [:hidden(:person(1)), :undecided, :undecided]
  expect ready_copy(text)
    == " 1   Q.  Who drove?\n 2   A.  [Person 2].\n 3   Q.  Who paid?\n 4   A.  [Person 2], not [Person 1].\n"
}

test "A. is an initial in a file with no questions" {
  expect ready_copy("Yours,\nA. Alvarez\n") == "Yours,\n[Person 1]\n"
}

// Each of these could run on from a speaker's mark, or into the next one.
table Speech          | text: Str {
  surname             | "Alvarez"
  surname_and_comma   | "Alvarez,"
  first_name          | "Tom"
  initial             | "T."
  end_of_surname      | "lvarez"
  start_of_first_name | "Ann"
  house_number        | "at 4410"
  street              | "Elm Street"
  mailbox             | "kjones@"
  account             | "no. 123456-"
  start_of_number     | "is 12, 34"
  end_of_number       | "56, 78, 9"
  nothing             | ""
}

table Speaker | mark: Str {
  question    | "Q."
  answer      | "A."
}

data Turn { margin: Margin?, speaker: Speaker, has_tab: Bool, speech: Speech, is_kept: Bool }

test "a speaker's mark is in no case, and a surname after one could be anyone's" (
  turns: List<Turn>,
) {
  var text = "Q. Yours?\nA. 123-45-6789.", marks = List<Size>(), surnames = List<Size>()
  for turn in turns {
    text.add(turn.margin.map(margin => margin.text()) else "\n")
    marks.push(text.size)
    text.add(turn.speaker.mark + if turn.has_tab { "\t" } else { " " })
    if turn.speech is :surname | :surname_and_comma { surnames.push(text.size) }
    text.add(turn.speech.text)
  }

  // Both searches are tried, on copies with some of the cases kept.
  var state = review_of([text], every_kind + "\nperson: Quinn Alvarez")
  _ = finish(edit state, now => {
    is_kept = now.current > 0 and turns[now.current % turns.size].is_kept
    if is_kept { :keep } else { :choose(0) }
  })

  cases = state.queue.cases.value
  for mark in marks {
    expect cases.all(case => case.span.end <= mark or mark + 2 <= case.span.start)
  }

  for at in surnames {
    expect cases.filter(case => case.span.start <= at < case.span.end).map(case => case.choices)
      == [[:person(0), :person(1), :person(2)]]
  }
}

test "a speaker's mark stands first on its line, in a file that has both marks" {
  before = each("", "  ", "\t", "7 ", " 12\t")
  expect ready_copy("\u{feff}{before}Q. Who?\r\n{before}A.\tAlvarez")
    == "\u{feff}{before}Q. Who?\r\n{before}A.\t[Person 2]"
  for other in ["Q.Who?\n", "So Q. Who?\n", "123 Q. Who?\n", "Q. Who? ", "Q. Who?\nA. It was "] {
    expect ready_copy("{other}A. Alvarez") == "{other}[Person 1]"
  }

  expect ready_copy("Q. Who?\nA. A. Alvarez") == "Q. Who?\nA. [Person 1]"
}

test "a mark is still one when the line number before it was hidden" {
  var state = review_of(["Q. Is it 123-45-\n10 A. Alvarez"], every_kind)
  state.perform(:hide)
  state.perform(:keep)
  expect make_and_search(edit state) == ["Q. Is it [Phone 1]\n[Phone 1] A. Alvarez"]
  expect state.is_ready()
}

// Each pair of words is also one person's name, when it's run together or turned around.
const word_pairs: List<(Text, Text)> = [
  ("Paul", "a"),
  ("John", "son"),
  ("Jo", "Ann"),
  ("Mac", "Donald"),
  ("Lee", "Martin"),
]

test "a surname that's a word of its own is offered as theirs, whatever it makes with the next" (
  pick: u8,
  margin: Margin,
) {
  (first, second) = word_pairs[pick % word_pairs.size]
  people = "person: Zed {first}\nperson: Zoe {second}\n"
    + "person: {first}{second} Kim\nperson: {second} {first}"
  for gap in ["\n", "\r\n> ", margin.text(), ", ", ",{margin.text()}"] {
    cases = review_of(["so {first}{gap}{second} left"], people).queue.cases.value
    expect cases.first()?.choices.has(:person(0)) == true
    if second.size > 1 { expect cases.last()?.choices.has(:person(1)) == true }
  }
}

const street_surnames: List<Text> = ["Lane", "Street", "Close", "Court", "Way", "Place"]

test "looking for identifiers doesn't change the label of a person who is named after a number" (
  pick: u8,
  before: Margin,
  inside: Margin,
  is_shouted: Bool,
) {
  surname = street_surnames[pick % street_surnames.size]
  people = "person: Sam {surname}\nperson: Lois {surname}\n"
  for lead in [before.text(), "{before.text()}By ", "in 2019 "] {
    for way in ["Lois |{surname}", "Ms. |{surname}", "L. |{surname}", "Lois |J. |{surname}"] {
      for broken in ways_to_break(way, inside.text()) {
        text = "{lead}{if is_shouted { broken.upper_ascii() } else { broken }}: yes"
        expect review_of([text], "{people}find: address, date, account").queue.cases
          == review_of([text], people).queue.cases
      }
    }
  }
}

test "a Social Security number that runs onto the next page" {
  text = "25   A.  It is 123-45-\n\n          Page 13\n\n 1   6789, yes, 123-45-6789.\n"
  expect review_of([text], every_kind).queue.size() == 3
  expect ready_copy(text)
    == "25   A.  It is [SSN 1]\n\n          Page 13\n\n 1   [SSN 1], yes, [SSN 1].\n"
}

test "a date that runs past a heading with a phone number and a name in it" {
  expect ready_copy(
    "25   A.  I was born March 3,\n     Acme Reporting, 555-010-0142\n\u{c}     Page 13, Tom Alvarez\n 1   1984, in town.\n"
  )
    == "25   A.  I was born [Date 1]\n     Acme Reporting, [Phone 1]\n\u{c}     Page 13, [Person 2]\n 1   [Date 1], in town.\n"
}

test "an address that runs onto the next page, and a phone number that doesn't" {
  expect ready_copy(
    "25   A.  I live at 42 Elm\r\n\r\n     Page 13\r\n\r\n 1   Street. Call 555-010-0199\r\n     Page 14\r\n 1   any time.\r\n"
  )
    == "25   A.  I live at [Address 1]\r\n\r\n     Page 13\r\n\r\n 1   [Address 1]. Call [Phone 1]\r\n     Page 14\r\n 1   any time.\r\n"
}

table HeadingLine | text: Str {
  page            | "Page 13"
  number_alone    | "13"
  form_feed       | "\u{c}Deposition, Volume 2"
  name            | "Tom Alvarez \u{2014} Direct"
  speakers_mark   | "A. Alvarez, cross"
  phone           | "Acme Reporting, 555-010-0142"
  date            | "June 1, 2020"
}

type HeadingLines = List<HeadingLine> where 1 <= it.size <= 8

// All that stands between the words of one page and those of the next.
data PageBreak { lines: HeadingLines, is_wide: Bool, margin: Margin }

fn PageBreak.text(self, next_line: LineNumber = 1) -> Text {
  ending = (if @margin.ending == :crlf { "\r\n" } else { "\n" }).repeat(@margin.blank_lines + 1)
  indent = " ".repeat(if @is_wide { 600 } else { 5 })

  // With spaces after it, a page's number would be a numbered line.
  last_ending = if @margin.ending == :padded and @lines.last() == :number_alone { "\n" } else { "" }
  @lines.map(line => "{ending}{indent}{line.text}").join("")
    + last_ending
    + Margin { ..@margin, number: next_line }.text()
}

test "wherever a heading breaks an identifier, each part is a case with its one-line label" (
  page_break: PageBreak,
  pick: u8,
) {
  (_, sample) = identifier_samples[pick % identifier_samples.size]
  start = "24  Q. Is it {unbroken(sample)}?\n25  A. It is "
  for broken in ways_to_break(sample, "|")[1..] {
    (head, some(tail)) = broken.cut('|') else panic("it's broken")
    text = "{start}{head}{page_break.text()}{tail}"
    cases = review_of(["{text}\n 2  as I said."], every_kind).queue.cases.value
    parts = cases[1..].filter(case => case.choices == cases[0].choices)
    expect parts.map(part => (part.span.start, part.span.end))
      == [(start.size, start.size + head.size), (text.size - tail.size, text.size)]
    expect parts.all(part => part.description == "{cases[0].description}, page break")
  }
}

test "skipping a heading loses nothing that's found without doing so" (
  page_break: PageBreak,
  pick: u8,
) {
  all = identifier_samples + name_samples + [("Email", "T. Alvarez|@|example.com")]
  for broken in ways_to_break(all[pick % all.size].1, "|")[1..] {
    // Before a line 2, the same lines aren't a heading.
    text = "24  Q. Yours?\n25  A. It is {broken}, yes"
    offered = review_of([text.replace("|", page_break.text())], every_kind).queue.cases.value
    for plain in review_of([text.replace("|", page_break.text(2))], every_kind).queue.cases.value {
      expect offered.any(case => case.span.holds(plain.span))
    }
  }
}

test "a heading is up to eight lines between a numbered line and a line 1" {
  heading = each(
    "\nPage".repeat(8) + "\n 1 ",
    "\n".repeat(20) + "Page\n01\t",
    "\rPage\r1 ",
    "\n24 \n25 \r\nPage\n 1 \n 2 ",
  )
  expect ready_copy("23 on March 3,{heading}1984") == "23 on [Date 1]{heading}[Date 1]"
  for other in [
    "23 on March 3,{"\nPage".repeat(9)}\n 1 1984",
    "23 on March 3,\nPage\n 2 1984",
    "23 on March 3,\nPage\n11 1984",
    "23 on March 3,\nPage\n13 \n 1    1984",
    "on March 3,\nPage\n 1 1984",
  ] {
    expect ready_copy(other) == other
  }
}

test "an identifier may run over three pages, and stops at the next line's number" {
  expect ready_copy("25 at 06 12\nPage\n 1 34\nPage\n 1 56\n 2 yes")
    == "25 at [Phone 1]\nPage\n 1 [Phone 1]\nPage\n 1 [Phone 1]\n 2 yes"
}

test "another reading at a page's edge is offered too, unless it's inside a part" {
  state =
    review_of(["25 at 42\n\nPage\n 1 Elm Street,\nPage\n 1 or 555-010-\nPage\n 1 0199"], every_kind)
  expect state.queue.cases.value.map(case => case.phrase)
    == ["42", "1 Elm Street", "Elm Street", "555-010-", "555-010- Page", "0199"]
  expect ready_copy("25 at (555)\nPage\n 1 010-0199 or 555-0100")
    == "25 at [Phone 1]\nPage\n 1 [Phone 1] or [Phone 2]"
}

test "a name that runs onto the next page is found part by part, and isn't an address" {
  expect ready_copy("25 so Anna\nPage 2\n 1 Alvarez") == "25 so [Person 1]\nPage 2\n 1 [Person 2]"
  state = review_of(["25 Lois\n\nPage\n 1 Lane"], "person: Lois Lane\nfind: address")
  expect state.queue.cases.value.map(case => case.choices) == [[:person(0)], [:person(0)]]
}

test "the search of the copies finds a hidden number regrouped on two pages" (
  page_break: PageBreak,
) {
  start = "24  Q. Is it 123-45-6789?\n25  A. It is "
  heading = page_break.text()
  wanted = ready_copy("{start}|{heading}|; yes").replace("|", "[SSN 1]")
  for broken in ways_to_break("1|2;3 |4;5|6;7 |8;9", heading)[1..] {
    expect ready_copy("{start}{broken}; yes") == wanted
  }
}

test "IBANs and an account in groups" {
  text = "Pay GB29 NWBK 6016 1331 9268 19 or DE89 3704 0044 0532 0130 00, from No. 1234 5678 9012, that is, 123456789012, in 2019 2020, by card 4111 1111 1111 1111 12/27.\n"
  expect review_of([text], every_kind).queue.size() == 5
  expect ready_copy(text)
    == "Pay [Account 1] or [Account 2], from No. [Account 3], that is, [Account 3], in 2019 2020, by card [Account 4] 12/27.\n"
}

test "post office boxes" {
  expect ready_copy("Write to P.O. Box 1234, PO BOX 1234 or Post Office\nBox 77, and see Box 12.\n")
    == "Write to [Address 1], [Address 1] or [Address 2]\n[Address 2], and see Box 12.\n"
}

test "wherever a line breaks an account in groups, it has the label that it has with no spaces" (
  inside: Margin,
  after: Margin,
) {
  before = inside.above(inside)
  for broken in ways_to_break(grouped_sample, inside.text()) {
    end = after.below(if broken.has('\n') { inside } else { before }).text()
    expect ready_copy("{before.text()}it is {broken}{end}or 12345678901234")
      == "{before.text()}it is {labeled(broken, inside.text(), "Account 1")}{end}or [Account 1]"
  }
}

test "the judge isn't a street" {
  text =
    " 4   THE COURT:  Where?\n 5   THE WITNESS:  At\n 6   12 Elm Court.\n 7   The Court knows it.\n"
  expect review_of([text], every_kind).queue.size() == 1
  expect ready_copy(text)
    == " 4   THE COURT:  Where?\n 5   THE WITNESS:  At\n 6   [Address 1].\n 7   The Court knows it.\n"
}

test "no address ends in The Court, whatever comes before it or breaks it" (margin: Margin) {
  for court in ways_to_break(
    each("The |Court", "THE |COURT", "The |court", "the |Court"),
    margin.text(),
  ) {
    for lead in [margin.text(), "{margin.text()}I ASK ", "in 2019 ", "{margin.text()}By "] {
      for tail in [":", "'s view", ""] {
        expect ready_copy("{lead}{court}{tail}") == "{lead}{court}{tail}"
      }
    }

    expect ready_copy(" 3  at 12 Elm Court{margin.text()}{court}: is it 12 Elm Court?")
      == " 3  at [Address 1]{margin.text()}{court}: is it [Address 1]?"
  }
}

test "an address that only has The Court in it is still one" {
  address = each(
    "12 The Court Road",
    "4 The Court, Apt. 3",
    "4 The Old Court",
    "4 Blythe Court",
    "4 The 9 Court",
  )
  expect ready_copy("at {address}.") == "at [Address 1]."
}

test "the next line's number doesn't fill up an account's short last group" {
  account = each("1234 5678 9012 34", "GB29 NWBK 6016 1331 9268 19", "DE89 3704 0044 0532 0130 00")
  expect ready_copy(" 9  it is {account}\n10  or {account.replace(" ", "")}")
    == " 9  it is [Account 1]\n10  or [Account 1]"
}

test "a part at the end of line 1 makes no other identifier with the next line's number" {
  expect ready_copy("25  it is 1234\n\n  Page 13\n\n 1  5678 9012\n 2  as I said")
    == "25  it is [Account 1]\n\n  Page 13\n\n 1  [Account 1]\n 2  as I said"
}

test "addresses with long names, titles and a numbered apartment" {
  text = " 5   At 100 Ponce de Leon Avenue, then at 1200 Dr. Martin\n 6   Luther King, Jr. Drive, then at 4410 N.W. Maple Pkwy, Apt.\n 7   No. 4, since May.\n"
  expect review_of([text], every_kind).queue.size() == 3
  expect ready_copy(text)
    == " 5   At [Address 1], then at [Address 2]\n 6   [Address 2], then at [Address 3]\n 7   [Address 3], since May.\n"
}

test "a date or an apartment that's written in two ways has two labels" {
  text = "On March 3, 1984, or 3/3/1984, at 12 Elm Street, Apt. 4, or 12 Elm Street, Apt. No. 4.\n"
  expect review_of([text], every_kind).queue.size() == 4
  expect ready_copy(text) == "On [Date 1], or [Date 2], at [Address 1], or [Address 2].\n"
}

// Whole reviews of numbered lines, from the first search to the copy that's called ready.
import ./fixtures { ready_copy, review_of }
import ./samples { Margin, firm_samples, grouped_sample, name_samples, unbroken, ways_to_break }

test "a Social Security number on two numbered lines" {
  expect ready_copy(" 9   A.  It is 123-45-\n10   6789, yes, 123-45-6789.\n")
    == " 9   A.  It is [SSN 1]\n10   [SSN 1], yes, [SSN 1].\n"
}

test "dates on two numbered lines" {
  expect ready_copy(" 4   A.  I was born March 3,\n 5   1984, and he on 9 June\n 6   1990.\n")
    == " 4   A.  I was born [Date 1]\n 5   [Date 1], and he on [Date 2]\n 6   [Date 2].\n"
}

test "a card and an email address on double-spaced numbered lines" {
  expect ready_copy(
    " 7   A.  The card is 4111 1111\n\n 8   1111 1111, and I use kjones@\n\n 9   example.com.\n"
  )
    == " 7   A.  The card is [Account 1]\n\n 8   [Account 1], and I use [Email 1]\n\n 9   [Email 1].\n"
}

test "a phone number on two numbered lines" {
  expect ready_copy(" 7   A.  Call (555)\n 8   010-0199. That is\n 9   555-010-0199.\n")
    == " 7   A.  Call [Phone 1]\n 8   [Phone 1]. That is\n 9   [Phone 1].\n"
}

test "an address on two numbered lines" {
  expect ready_copy("2 A. At 4410 Maple Avenue,\n3 Apt. 4B, since May.\n")
    == "2 A. At [Address 1]\n3 [Address 1], since May.\n"
}

test "digits that an identifier needs aren't a line number" {
  expect ready_copy("Visits:\n3 March 2019\n4 March 2019\nat\n12 Elm Street\n")
    == "Visits:\n[Date 1]\n[Date 2]\nat\n[Address 1]\n"
}

// Returns what one of `ways_to_break` becomes when it's hidden.
fn labeled(broken: Str, margin: Str, label: Str) -> Text {
  if broken.contains(margin) { "[{label}]{margin}[{label}]" } else { "[{label}]" }
}

test "wherever a numbered line breaks an identifier, it has its one-line label" (
  before: Margin,
  inside: Margin,
  after: Margin,
  pick: u8,
) {
  (label, sample) = firm_samples[pick % firm_samples.size]
  for broken in ways_to_break(sample, inside.text()) {
    for (lead, tail) in [("", ""), ("it is ", ", yes"), ("", ".")] {
      start = "{before.above(inside).text()}{lead}"
      end = "{tail}{after.below(if broken.has('\n') { inside } else { before.above(inside) }).text()}yes; "
      expect ready_copy("{start}{broken}{end}{unbroken(sample)}")
        == "{start}{labeled(broken, inside.text(), "{label} 1")}{end}[{label} 1]"
    }
  }
}

test "a line number that's out of sequence stays, if the identifier isn't whole with it" (
  before: Margin,
  inside: Margin,
) {
  for (label, sample) in [
    ("Email 1", "k_|jones|@|example.|com"),
    ("SSN 1", "123-|45-|6789"),
    ("Date 1", "March |3, |1984"),
    ("Phone 1", "(555) 010-|0199"),
    ("Address 1", "P.|O. |Box 1234"),
  ] {
    for broken in ways_to_break(sample, inside.text()) {
      expect ready_copy("{before.text()}it is {broken}; {unbroken(sample)}")
        == "{before.text()}it is {labeled(broken, inside.text(), label)}; [{label}]"
    }
  }
}

test "a name that's spelled out on two numbered lines" {
  expect ready_copy(" 2   It is A-L-V-\n 3   A-R-E-Z.") == " 2   It is [Person 2]\n 3   [Person 2]."
}

test "wherever a numbered line breaks a name, it has its one-line label" (
  before: Margin,
  inside: Margin,
  after: Margin,
) {
  for (label, sample) in name_samples {
    for broken in ways_to_break(sample, inside.text()) {
      (start, end) = ("{before.text()}it is ", "; yes{after.text()}yes")
      expect ready_copy("{start}{broken}{end}")
        == "{start}{labeled(broken, inside.text(), label)}{end}"
    }
  }
}

test "a name that a numbered line hyphenates is hidden whole, even if it's misspelled" (
  margin: Margin,
) {
  expect ready_copy(" 1  it is Anna Alva-{margin.text()}rez, yes")
    == " 1  it is [Person 1]{margin.text()}[Person 1], yes"
  expect ready_copy(" 1  it is Alva-{margin.text()}res, yes")
    == " 1  it is [Person 2]{margin.text()}[Person 2], yes"
}

test "a name doesn't run across digits that follow a line number, or a blank line with none" {
  gap = each("\n13  5 ", "\n\n 3  5 ", "\n\n")
  expect ready_copy("Anna{gap}Alvarez") == "[Person 1]{gap}[Person 2]"
}

test "the search of the copies finds a hidden number regrouped on two numbered lines" (
  margin: Margin,
) {
  start = margin.above(margin).text()
  for broken in ways_to_break("1|2, |34 |56, |7-|8 |9", margin.text()) {
    expect ready_copy("{start}it is 123-45-6789, or {broken}, yes")
      == "{start}it is [SSN 1], or {labeled(broken, margin.text(), "SSN 1")}, yes"
  }
}

test "a number that was hidden with a line number inside is looked for without it" {
  expect ready_copy(" 9  it is 123-45-\n10  6789, or 12 34 56 78 9")
    == " 9  it is [SSN 1]\n10  [SSN 1], or [SSN 1]"
}

const street_surnames: List<Text> = ["Lane", "Street", "Close", "Court", "Way", "Place"]

test "looking for identifiers doesn't change the label of a person who is named after a number" (
  pick: u8,
  before: Margin,
  inside: Margin,
  is_shouted: Bool,
) {
  surname = street_surnames[pick % street_surnames.size]
  people = "person: Sam {surname}\nperson: Lois {surname}\n"
  for lead in [before.text(), "{before.text()}By ", "in 2019 "] {
    for way in ["Lois |{surname}", "Ms. |{surname}", "L. |{surname}", "Lois |J. |{surname}"] {
      for broken in ways_to_break(way, inside.text()) {
        text = "{lead}{if is_shouted { broken.upper_ascii() } else { broken }}: yes"
        expect review_of([text], "{people}find: address, date, account").queue.cases
          == review_of([text], people).queue.cases
      }
    }
  }
}

test "wherever a line breaks an account in groups, it has the label that it has with no spaces" (
  inside: Margin,
  after: Margin,
) {
  before = inside.above(inside)
  for broken in ways_to_break(grouped_sample, inside.text()) {
    end = after.below(if broken.has('\n') { inside } else { before }).text()
    expect ready_copy("{before.text()}it is {broken}{end}or 12345678901234")
      == "{before.text()}it is {labeled(broken, inside.text(), "Account 1")}{end}or [Account 1]"
  }
}

test "the next line's number doesn't fill up an account's short last group" {
  account = each("1234 5678 9012 34", "GB29 NWBK 6016 1331 9268 19", "DE89 3704 0044 0532 0130 00")
  expect ready_copy(" 9  it is {account}\n10  or {account.replace(" ", "")}")
    == " 9  it is [Account 1]\n10  or [Account 1]"
}

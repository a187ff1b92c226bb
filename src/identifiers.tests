import unicode
import ./identifiers/helpers { found_in, identifier_phrases, marked }
import ./samples { drawn_fragments }

test "ordinary numbers and signs aren't identifiers" {
  text = each(
    "In 2019 she paid $12,500.00",
    "1\n2\n3\n4\n5\n6\n7\n8\n9\n",
    "meet @ noon",
    "a@b",
    "page 12-14",
    "March 3-15",
    "in March of 1984",
  )
  expect marked(text) == text
}

test "only the kinds that were asked for are found" {
  expect marked("a@b.org 123-45-6789", [:ssn]) == "a@b.org <123-45-6789|ssn>"
}

test "identifiers in any text are in order, never nested, and on character boundaries" (
  a: Text,
  b: Text,
) {
  text = "{a}555-010{b}-0199{a}@{b}.org{a}"
  var start = -1, end = 0
  for found in found_in(text) {
    expect start < found.span.start and end < found.span.end
    expect text.slice(found.span.start, found.span.end) is not none
    (start, end) = (found.span.start, found.span.end)
  }
}

test "an identifier is offered even if the digits before it make another with its start" {
  expect identifier_phrases("Boston, MA 02134-1234\n617-555-0199")
    == ["02134-1234\n617-555", "617-555-0199"]
  expect identifier_phrases("Row 123 4111 1111 1111 1111") == ["123 4111", "4111 1111 1111 1111"]
  expect identifier_phrases("Room 101 1984-03-03") == ["101 1984", "1984-03-03"]
}

const neighbors: List<Text> = [
  "4", "05", "101", "007", "2019", "02134", "02134-1234", "+1", "March 3", "Apt.", "617-555-0100",
  "020 7946 0900", "987-65-4321", "3/4/19", "9 Oak Road", "it is", "2345 6789", "2345 6789 0123",
  "BE68 5390 0754", "P.O. Box",
]

const whole_samples: List<Text> = [
  "617-555-0199",
  "(617) 555 0199",
  "+44 20 7946 0958",
  "020 7946 0958",
  "123-45-6789",
  "078 05 1120",
  "4111 1111 1111 1111",
  "123-4567-AB",
  "1984-03-03",
  "3 March 1984",
  "412 Elm Street",
  "555.jo@example.com",
  "1234 5678 9012",
  "GB29 NWBK 6016 1331 9268 19",
  "PO Box 1234",
]

test "whatever stands before an identifier, all of it is offered" (before: List<(u8, Bool)>) {
  lead = before.first_items(4).map(((pick, ends_line)) => {
    neighbors[pick % neighbors.size] + if ends_line { "\n" } else { " " }
  })

  start = "so {lead.join("")}"
  for sample in whole_samples {
    text = "{start}{sample}; yes"
    offered = found_in(text)
    for at in start.size..start.size + sample.size {
      if text[at].is_digit() or text[at].is_letter() {
        expect offered.any(found => found.span.start <= at < found.span.end)
      }
    }
  }
}

test "what begins inside an identifier is only offered if it adds something" {
  expect identifier_phrases("555 010 0199 555 010 0198") == ["555 010 0199", "555 010 0198"]
  expect identifier_phrases("On March 3, 2019 District Court sat") == ["March 3, 2019"]
  expect identifier_phrases("On 03/04/2019 10 came") == ["03/04/2019"]
  expect identifier_phrases("a5\n555-010-0199a5") == ["5\n555-010-0199", "555-010-0199a5"]
}

test "a word processor's hyphens and apostrophes, and accents that are stored apart" {
  (phrase, kind) = each(
    ("1234\u{2011}5678", "account"),
    ("03\u{2011}04\u{2011}2019", "date"),
    ("john.o\u{2019}brien@example.com", "email"),
    ("12 Pen\u{303}a Street", "address"),
  )
  expect marked("See {phrase}.") == "See <{phrase}|{kind}>."
}

const plain_samples: List<Text> = [
  "mary-jo.o'neil@law-firm.example.com",
  "jo@law-\nfirm.com",
  "mary-\njo@example.com",
  "josé@peña.es",
  "123-45-6789",
  "123-45-67-\n89",
  "03-04-2019",
  "2019-04-\n03",
  "3-Mar-2019",
  "617-555-0199",
  "+44-20-7946-0958",
  "12 Wilkes-Barre Road",
  "1 O'Hare Way",
  "9 Peña Street",
  "4111-1111-1111-1111",
  "1234-5678",
  "AB-12-\n3456",
]

// An en dash is left out, since it also joins the two ends of a range.
type Dash = u32 where 0x2010 <= it <= 0x2012

test "an identifier is the same one, however its punctuation and accents are stored" (
  pick: u8,
  dash: Dash,
  ending: Bool,
) {
  plain = "so {plain_samples[pick % plain_samples.size]}{if ending { "-" } else { "." }} Yes"
  hyphen = Char.of(dash) else panic("it's a dash")
  typeset = unicode.nfd(plain).replace("-", "{hyphen}").replace("'", "\u{2019}")
  [wanted] = found_in(plain) else panic("each sample is one identifier")
  expect found_in(typeset).map(found => (found.kind, found.key)) == [(wanted.kind, wanted.key)]
}

test "an en dash between two identifiers doesn't join them" {
  expect identifier_phrases("2019-04-03\u{2013}2019-05-01, at 1234\u{2013}35")
    == ["2019-04-03", "2019-05-01"]
}

test "whatever punctuation follows an identifier, it's found whole" (marks: List<u8>) {
  signs = "-.,;:!?)'\"/_ \n"
  after = marks.first_items(4).map(pick => Text(signs[pick % signs.size..][..1])).join("")
  for sample in whole_samples { expect identifier_phrases("so {sample}{after}") == [sample] }
}

test "what only looks like an account or a box isn't one" {
  text = each(
    "1234 5678",
    "1234  5678  9012",
    "1234\t5678\t9012",
    "1234 56 7890",
    "1234 5678 90123",
    "2019 2020 3rd",
    "GB29 NWBK 6016",
    "AB12 THEN THEY LEFT",
    "gb29 nwbk 6016 13",
    "Box 12",
    "tempo box 12",
    "a P.O. box. 12 came",
    "a PO Box I rent",
  )
  expect marked(text) == text
}

test "a box or an account in groups doesn't leave the end of an identifier that it runs into" (
  picks: List<u8>,
) {
  drawn = drawn_fragments(picks)
  for rest in [Text("555-3/4/1984"), "123-45-\n05 ", "\n13\n1 1234", drawn] {
    for (lead, other) in [("PO Box ", "an old "), ("GB29 NWBK ABCD ", "it is not that ")] {
      (text, plain) = (lead + rest, other + rest)
      offered = found_in(text)
      for wanted in found_in(plain) { expect offered.any(found => found.span.holds(wanted.span)) }
    }
  }
}

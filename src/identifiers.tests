import unicode
import ./identifiers/matching { find_as_written, key_of }
import ./samples { drawn_fragments }
import ./transcript { Transcript }

// Writes each identifier as <phrase|kind>.
fn marked(text: Str, kinds: [Kind] = Kind.all) -> Text {
  var output = "", end = 0
  source = Transcript.new(text)
  for found in find(source.whole(), kinds) {
    phrase = text[found.span.start..found.span.end]
    output.add("{text[end..found.span.start]}<{phrase}|{found.kind.name}>")
    end = found.span.end
  }

  output + text[end..]
}

test "email addresses" {
  email = each(
    "m.alvarez+law@mail.example.com",
    "sean.o'brien@example.ie",
    "josé@example.es",
    "maria@\nexample.com",
    "maria\n@example.com",
    "maria@exam-\r\n> ple.com",
    "maria@example.\ncom",
    "maria@example\n.com",
    "maria_\nalvarez@example.com",
  )
  expect marked("Write to {email}.\nThanks") == "Write to <{email}|email>.\nThanks"
}

test "phone numbers" {
  phone = each(
    "555-010-0199",
    "(555) 010-0199",
    "1 (555) 010.0199",
    "+1 555 010 0199",
    "5550100199",
    "555-0199",
    "+44 (0)20 7946 0958",
    "020 7946 0958",
    "06 12 34 56 78",
    "555-010-\n0199",
    "555-010-01\n99",
  )
  expect marked("Call {phone}.\n12 Yes") == "Call <{phone}|phone>.\n12 Yes"
  expect marked("(555-010-0199)") == "(<555-010-0199|phone>)"
  expect marked("555-010-0199 555-010-0198") == "<555-010-0199|phone> <555-010-0198|phone>"
}

test "Social Security numbers" {
  ssn = each("123-45-6789", "123 45 6789", "123456789", "078-05-1120", "123-45-\n6789")
  expect marked("SSN {ssn}, ok", [:ssn, :account]) == "SSN <{ssn}|ssn>, ok"
  expect marked("078-05-1120") == "<078-05-1120|ssn>"
}

test "account numbers" {
  account = each(
    "4111 1111 1111 1111",
    "3782 822463 10005",
    "AB-123456",
    "GB82WEST12345698",
    "12-34-\n56-X",
  )
  expect marked("No. {account}.") == "No. <{account}|account>."
}

test "dates" {
  date = each(
    "3/4/19",
    "03.04.2019",
    "2019-04-03",
    "03-04-\n2019",
    "March 3, 2019",
    "Sept. 3rd 2019",
    "3 MARCH\n2019",
    "3rd day of March, 2019",
    "3-Mar-2019",
    "03MAR2019",
  )
  expect marked("On {date} 10 came.") == "On <{date}|date> 10 came."
  expect marked("06.12.34.56.78") == "<06.12.34.56.78|phone>"
  expect key_of(:date, "1/11/2020") != key_of(:date, "11/1/2020")
}

test "street addresses" {
  address = each(
    "12 Elm Street",
    "221B Baker St",
    "4 N. 5th Ave",
    "9 St. James Place",
    "12 Old\nMill Road, Apt. 4B",
    "1 O'Hare Way #12",
    "7 Court Street",
    "12 Elm street",
  )
  expect marked("At {address}. The Court agreed.") == "At <{address}|address>. The Court agreed."
  expect marked("Theresa May 3 times. 12 of the Court") == "Theresa May 3 times. 12 of the Court"
}

test "ordinary numbers and signs aren't identifiers" {
  text = each(
    "In 2019 she paid $12,500.00",
    "1\n2\n3\n4\n5\n6\n7\n8\n9\n",
    "meet @ noon",
    "a@b",
    "page 12-14",
    "March 3-15",
    "in March of 1984",
  )
  expect marked(text) == text
}

test "only the kinds that were asked for are found" {
  expect marked("a@b.org 123-45-6789", [:ssn]) == "a@b.org <123-45-6789|ssn>"
}

test "identifiers in any text are in order, never nested, and on character boundaries" (
  a: Text,
  b: Text,
) {
  text = "{a}555-010{b}-0199{a}@{b}.org{a}"
  var start = -1, end = 0
  source = Transcript.new(text)
  for found in find(source.whole(), Kind.all) {
    expect start < found.span.start and end < found.span.end
    expect text.slice(found.span.start, found.span.end) is not none
    (start, end) = (found.span.start, found.span.end)
  }
}

test "a line number is one or two digits after any spaces, and before a space or a tab" {
  margin = each("\n1 ", "\n  12\t", "\r\n\r\n \r\n07 ", "\n\u{c}1 ", "\n8 \n9 ")
  expect marked("March 3,{margin}1984") == "<March 3,{margin}1984|date>"
  other = each("\n123 ", "\n12. ", "\n12\n", "\n> 12 ", "\n\n", "\n12 \n", " 12 ")
  expect marked("March 3,{other}1984", [:date]) == "March 3,{other}1984"
}

test "a line number before an identifier stays" {
  expect marked("1 555-010-0199") == "1 <555-010-0199|phone>"
  expect marked("\u{feff}5 12 Elm Street") == "\u{feff}5 <12 Elm Street|address>"
  expect marked("5 Near 12 Elm Street") == "5 Near <12 Elm Street|address>"
  expect marked("3 555-3 3 Street") == "3 <555-3 3 Street|address>"
}

test "digits that stand first on a line are part of an identifier that needs them" {
  (phrase, kind) = each(
    ("555-010-01\n99", "phone"),
    ("06 12 34 56\n78", "phone"),
    ("March\n3 2019", "date"),
    ("3 March\n\n 5 2019", "date"),
    ("12 Elm Street, Apt.\n4", "address"),
    ("12 Elm Street, Apt. 123456", "address"),
    ("12 Elm Street 14 Oak Street", "address"),
    ("3 555-3-3 3 Street", "address"),
    ("4 March 2019\n12 Elm Street", "address"),
  )
  expect marked("{phrase} is it") == "<{phrase}|{kind}> is it"
}

test "the lines of a list aren't run together" {
  first = each("12 Elm Street", "12 Elm Street, Apt. 4")
  expect marked("{first}\n\n14 Oak Street") == "<{first}|address>\n\n<14 Oak Street|address>"
  expect marked("3 March 2019\n12 Old Elm Street")
    == "<3 March 2019|date>\n<12 Old Elm Street|address>"
}

test "where the two readings disagree, both are offered" {
  text = " 1 room 555\n\n 2 4111 1111 1111 1111"
  source = Transcript.new(text)
  expect find(source.whole(), Kind.all).map(found => found.key) == ["5554111", "4111111111111111"]
}

test "skipping line numbers loses nothing that's found without doing so" (picks: List<u8>) {
  text = drawn_fragments(picks)
  source = Transcript.new(text)
  passage = source.whole()
  offered = find(passage, Kind.all)
  for plain in find_as_written(text, Kind.all) {
    // An address may give up the words between a line number and its real house number.
    may_lose_words = plain.kind == :address and passage.is_leading_digit(plain.span.start)
    for at in plain.span.start..plain.span.end {
      is_needed = if text[at].is_digit() {
        not passage.is_leading_digit(at)
      } else {
        text[at].is_letter() and (not may_lose_words or at == plain.span.end - 1)
      }

      if is_needed {
        expect offered.any(found => found.span.start <= at < found.span.end)
      }
    }
  }
}

// Returns the phrases that are offered, which may overlap.
fn identifier_phrases(text: Str) -> List<Text> {
  source = Transcript.new(text)
  find(source.whole(), Kind.all).map(found => Text(text[found.span.start..found.span.end]))
}

test "an identifier is offered even if the digits before it make another with its start" {
  expect identifier_phrases("Boston, MA 02134-1234\n617-555-0199")
    == ["02134-1234\n617-555", "617-555-0199"]
  expect identifier_phrases("Row 123 4111 1111 1111 1111") == ["123 4111", "4111 1111 1111 1111"]
  expect identifier_phrases("Room 101 1984-03-03") == ["101 1984", "1984-03-03"]
}

const neighbors: List<Text> = [
  "4", "05", "101", "007", "2019", "02134", "02134-1234", "+1", "March 3", "Apt.", "617-555-0100",
  "020 7946 0900", "987-65-4321", "3/4/19", "9 Oak Road", "it is", "2345 6789", "2345 6789 0123",
  "BE68 5390 0754", "P.O. Box",
]

const whole_samples: List<Text> = [
  "617-555-0199",
  "(617) 555 0199",
  "+44 20 7946 0958",
  "020 7946 0958",
  "123-45-6789",
  "078 05 1120",
  "4111 1111 1111 1111",
  "123-4567-AB",
  "1984-03-03",
  "3 March 1984",
  "412 Elm Street",
  "555.jo@example.com",
  "1234 5678 9012",
  "GB29 NWBK 6016 1331 9268 19",
  "PO Box 1234",
]

test "whatever stands before an identifier, all of it is offered" (before: List<(u8, Bool)>) {
  lead = before.first_items(4).map(((pick, ends_line)) => {
    neighbors[pick % neighbors.size] + if ends_line { "\n" } else { " " }
  })

  start = "so {lead.join("")}"
  for sample in whole_samples {
    text = "{start}{sample}; yes"
    source = Transcript.new(text)
    offered = find(source.whole(), Kind.all)
    for at in start.size..start.size + sample.size {
      if text[at].is_digit() or text[at].is_letter() {
        expect offered.any(found => found.span.start <= at < found.span.end)
      }
    }
  }
}

test "what begins inside an identifier is only offered if it adds something" {
  expect identifier_phrases("555 010 0199 555 010 0198") == ["555 010 0199", "555 010 0198"]
  expect identifier_phrases("On March 3, 2019 District Court sat") == ["March 3, 2019"]
  expect identifier_phrases("On 03/04/2019 10 came") == ["03/04/2019"]
  expect identifier_phrases("a5\n555-010-0199a5") == ["5\n555-010-0199", "555-010-0199a5"]
}

test "a word processor's hyphens and apostrophes, and accents that are stored apart" {
  (phrase, kind) = each(
    ("1234\u{2011}5678", "account"),
    ("03\u{2011}04\u{2011}2019", "date"),
    ("john.o\u{2019}brien@example.com", "email"),
    ("12 Pen\u{303}a Street", "address"),
  )
  expect marked("See {phrase}.") == "See <{phrase}|{kind}>."
}

const plain_samples: List<Text> = [
  "mary-jo.o'neil@law-firm.example.com",
  "jo@law-\nfirm.com",
  "mary-\njo@example.com",
  "josé@peña.es",
  "123-45-6789",
  "123-45-67-\n89",
  "03-04-2019",
  "2019-04-\n03",
  "3-Mar-2019",
  "617-555-0199",
  "+44-20-7946-0958",
  "12 Wilkes-Barre Road",
  "1 O'Hare Way",
  "9 Peña Street",
  "4111-1111-1111-1111",
  "1234-5678",
  "AB-12-\n3456",
]

// An en dash is left out, since it also joins the two ends of a range.
type Dash = u32 where 0x2010 <= it <= 0x2012

test "an identifier is the same one, however its punctuation and accents are stored" (
  pick: u8,
  dash: Dash,
  ending: Bool,
) {
  plain = "so {plain_samples[pick % plain_samples.size]}{if ending { "-" } else { "." }} Yes"
  hyphen = Char.of(dash) else panic("it's a dash")
  typeset = unicode.nfd(plain).replace("-", "{hyphen}").replace("'", "\u{2019}")
  (plain_source, typeset_source) = (Transcript.new(plain), Transcript.new(typeset))
  [wanted] = find(plain_source.whole(), Kind.all) else panic("each sample is one identifier")
  expect find(typeset_source.whole(), Kind.all).map(found => (found.kind, found.key))
    == [(wanted.kind, wanted.key)]
}

test "an en dash between two identifiers doesn't join them" {
  expect identifier_phrases("2019-04-03\u{2013}2019-05-01, at 1234\u{2013}35")
    == ["2019-04-03", "2019-05-01"]
}

test "an email address with a dash after it" {
  expect marked("It is jo@example.com-- no") == "It is <jo@example.com|email>-- no"
}

test "whatever punctuation follows an identifier, it's found whole" (marks: List<u8>) {
  signs = "-.,;:!?)'\"/_ \n"
  after = marks.first_items(4).map(pick => Text(signs[pick % signs.size..][..1])).join("")
  for sample in whole_samples { expect identifier_phrases("so {sample}{after}") == [sample] }
}

test "an address has all of its house number and its apartment" {
  address = each("123-45 Queens Boulevard", "12 Elm Street, Unit B-12", "9 K Street NW, Suite 200")
  expect marked("At {address}.") == "At <{address}|address>."
}

const house_numbers: List<Text> = ["7", "221B", "12-14", "123-45", "12-B", "12½", "12 1/2"]
const streets: List<Text> = ["Elm Street", "N. 5th Ave", "Old Mill Rd"]
const compass_points: List<Text> = ["", " NW", ", N.W.", " S", " West"]

const units: List<Text> = [
  ", Apt. 4", " Apt 4-B", ", Unit B-12", " #3-101", ",\nSuite 200", " Flat C",
]

test "an address is found whole, whatever form each of its parts has" (
  house: u8,
  street: u8,
  direction: u8,
  unit: u8,
) {
  address = house_numbers[house % house_numbers.size]
    + " {streets[street % streets.size]}"
    + compass_points[direction % compass_points.size]
    + units[unit % units.size]
  expect identifier_phrases("It is at {address}, in town.") == [address]
}

test "an address doesn't take the words after it" {
  expect identifier_phrases(each("At 12 Elm Street, N. Lee said", "At 12 Elm Street west of here"))
    == ["12 Elm Street"]
  expect identifier_phrases("At 12 Elm Street, Apt. 4-and more") == ["12 Elm Street, Apt. 4"]
}

test "a date as a witness says it, or as a form prints it" {
  date = each("March the 3rd, 1984", "March 3rd of 1984", "March 3,1984", "3-Mar-84")
  expect marked("Born {date}.") == "Born <{date}|date>."
}

test "a date is found with any of the usual words and marks between its parts" {
  (day, month) = each(("3", "March"), ("23rd", "SEPT"))
  start = each(
    "{month} {day}",
    "{month} the {day}",
    "{month}-{day}",
    "{day} {month}",
    "{day} of {month}",
    "{day}/{month}",
  )
  date = start + each(" ", ", ", ",", " of ", ", of\n", "-") + each("1984", "'84", "\u{2019}84")
  expect marked("born on {date} here", [:date]) == "born on <{date}|date> here"
}

fn kinds_and_keys(text: Str, kinds: [Kind] = Kind.all) -> List<(Kind, Text)> {
  source = Transcript.new(text)
  find(source.whole(), kinds).map(found => (found.kind, found.key))
}

const gaps: List<Text> = [" ", " ", "\u{a0}", "\n", " \r\n> "]

fn spaced(pieces: [Text], picks: [u8; 9]) -> Text {
  var text = copy pieces[0]
  for at, piece in pieces[1..] { text.add(gaps[picks[at] % gaps.size] + piece) }
  text
}

type Group = Size where it <= 9999
type GroupSize = Size where 1 <= it <= 4

test "any account in groups is found whole, and is the same one without its spaces" (
  numbers: [Group; 4],
  has_four: Bool,
  last_size: GroupSize,
  picks: [u8; 9],
) {
  groups = numbers[..if has_four { 3 } else { 2 }].map(number => number.zero_pad(4))
    + [Text(numbers[3].zero_pad(4)[..last_size])]
  expect kinds_and_keys("No. {spaced(groups, picks)}, yes", [:account])
    == [(:account, groups.join(""))]
}

type IbanGroups = List<u8> where 2 <= it.size <= 7

test "any IBAN is found whole, and is the same one without its spaces" (
  middle: IbanGroups,
  last: u8,
  picks: [u8; 9],
) {
  (full, lasts) =
    (["NWBK", "6016", "0044", "3M02", "0130"], ["7", "00", "A1", "606", "7034", "0T12"])
  groups = [Text("GB29")]
    + middle.map(pick => Text(full[pick % full.size]))
    + [Text(lasts[last % lasts.size])]
  expect kinds_and_keys("PAY {spaced(groups, picks)} FROM IT")
    == [(:account, key_of(:account, groups.join("")))]
}

test "a post office box is the same one however it's written" (number: u16, picks: [u8; 9]) {
  for way in ["P.O. Box", "P. O. Box", "PO Box", "Post Office Box"] {
    written = spaced("{way} {number}".words().map(word => Text(word)), picks)
    for box in [written, written.upper_ascii(), written.lower_ascii()] {
      expect identifier_phrases("to {box}, yes") == [box]
      expect kinds_and_keys(box) == kinds_and_keys("PO Box #{number}", [:address])
      expect kinds_and_keys(box) != kinds_and_keys("PO Box {number}1")
    }
  }
}

test "a phone number stays one, though it has groups of four digits" {
  phone = each("0123 4567 8901", "0123 4567 8901 234", "+49 3012 3456 789", "06 1234 5678 90")
  expect marked("{phone}, yes") == "<{phone}|phone>, yes"
  expect kinds_and_keys("0123 4567 8901\n234")
    == [(:phone, "012345678901"), (:account, "45678901234")]
}

test "a card's number doesn't take the short group after it" {
  card = each("4111 1111 1111 1111", "4111\n1111 1111 1111", "4111 1111\n 8  1111 1111")
  expect identifier_phrases(" 7  by {card} {each("12/27", "123")}") == [card]
}

test "what only looks like an account or a box isn't one" {
  text = each(
    "1234 5678",
    "1234  5678  9012",
    "1234\t5678\t9012",
    "1234 56 7890",
    "1234 5678 90123",
    "2019 2020 3rd",
    "GB29 NWBK 6016",
    "AB12 THEN THEY LEFT",
    "gb29 nwbk 6016 13",
    "Box 12",
    "tempo box 12",
    "a P.O. box. 12 came",
    "a PO Box I rent",
  )
  expect marked(text) == text
}

test "a box or an account in groups doesn't leave the end of an identifier that it runs into" (
  picks: List<u8>,
) {
  drawn = drawn_fragments(picks)
  for rest in [Text("555-3/4/1984"), "123-45-\n05 ", "\n13\n1 1234", drawn] {
    for (lead, other) in [("PO Box ", "an old "), ("GB29 NWBK ABCD ", "it is not that ")] {
      (text, plain) = (lead + rest, other + rest)
      (source, plain_source) = (Transcript.new(text), Transcript.new(plain))
      offered = find(source.whole(), Kind.all)
      for wanted in find(plain_source.whole(), Kind.all) {
        expect offered.any(found => found.span.holds(wanted.span))
      }
    }
  }
}

test "ordinary streets with small words, periods or a short ending" {
  address = each(
    "100 Ponce de Leon Avenue",
    "12 Isle of Wight Road",
    "12 Lewis and Clark Trail",
    "1200 Dr. Martin Luther King Jr. Drive",
    "12 Gen. Lee Road",
    "4410 N.W. Maple Avenue",
    "4410 Maple Pkwy",
    "12 Elm Street, Apt. No. 4",
  )
  expect identifier_phrases("At {address}.") == [address]
}

test "a street may have a title, an ending or a number inside its name" {
  address = each(
    "100 Rev. Dr. Martin Luther King Jr. Drive",
    "1200 W. Dr. Martin Luther King, Jr., Blvd",
    "12 East St. Louis Avenue",
    "12 Isle of St. John Road",
    "12 Old Court of the Lions Road",
    "12 Old Route 9 North Service Road",
    "100 Ponce de Leon 57 Street",
  )
  expect identifier_phrases("At {address}. The Trial Court agreed.") == [address]
}

test "a street's name has at most six words, and no small word first or last" {
  text = each(
    "12 One Two Three Four Five Six Seven Road",
    "12 Isle of the Sun and the Moon Road",
    "12 de Leon Avenue",
    "12 Isle of Road",
    "12 Isle in Wight Road",
    "12 Isle. Wight Road",
    "12 elm street",
  )
  expect identifier_phrases("At {text}.") == []
}

test "a long street's name doesn't take in what's beside an identifier" {
  for first in ["12 Old Mill Road", "12 West St", "3 March 2019", "555 010 0199"] {
    for between in [" and ", " Anna Maria Alvarez ", " of "] {
      expect identifier_phrases("At {first}{between}14 Oak Street") == [first, "14 Oak Street"]
    }

    for after in [" the Supreme Court", " and Lois Lane", " No. I did", ". No. 4 left", ", no 4"] {
      expect identifier_phrases("At {first}{after}") == [first]
    }
  }
}

// Texts that several tests draw from, and the ways to break them into lines.

// Each has its label's word. Lines may break at any of the bars at once, or else at one caret.
// No number has another's digits, which a line number could complete for the search of the copies.
pub const firm_samples: List<(Text, Text)> = [
  ("Email", "k_|jones^@|example.^com"),
  ("SSN", "12^3-|45-|67^89"),
  ("SSN", "123 |45 |6789"),
  ("SSN", "078 |05 |1120"),
  ("Date", "March |3, |1984"),
  ("Date", "March |3 |1984"),
  ("Date", "9 |June |1990"),
  ("Date", "3rd |day |of |March, |2019"),
  ("Date", "3rd |day |of |May, |2019"),
  ("Date", "3-|Mar-|84"),
  ("Date", "03/|04/|2019"),
  ("Date", "3/|4/|84"),
  ("Phone", "(555) |010-|01|99"),
  ("Phone", "1 |555 |010 |0199"),
  ("Phone", "+44 |20 |7946 |0958"),
  ("Phone", "+33 |6 |23 |24 6789"),
  ("Phone", "06 |12 |13 |14 |15"),
  ("Phone", "06 |12 |34 |56 |78"),
  ("Phone", "020 |7946 |0321"),
  ("Phone", "020 |7946 |03 |21"),
  ("Address", "4410 |Maple |Avenue, |Apt. |4B"),
  ("Address", "4410 |North |Maple |Avenue, |Apt. |4B"),
  ("Address", "12 |Old |Mill |Road"),
  ("Address", "100 |West |57 |Street"),
  ("Address", "123-|45 |Queens |Boulevard"),
  ("Address", "12 |1/2 |Elm |Street, |Unit |B-|12"),
  ("Address", "P.|O. |Box |1234"),
  ("Address", "P.O. |Box |12"),
  ("Address", "post |office |box |7"),
  ("Account", "AB-|246801-|7"),
  ("Account", "4111 |1111 |1111 |1111"),
  ("Account", "GB29 |NWBK |6016 |13^31 |9268 |19"),
  ("Account", "BE68 |5390 |0754 |7034"),
]

// This isn't firm, since after a line number such as 07 it's a phone number.
pub const grouped_sample = "1234 |56^78 |9012 |34"

pub const identifier_samples = firm_samples + [("Account", grouped_sample)]

// The last six are left to the search of the copies.
pub const name_samples: List<(Text, Text)> = [
  ("Person 1", "An|na |Al|varez"),
  ("Person 1", "A. |Alvarez"),
  ("Person 2", "Tom |V. |Alvarez"),
  ("Person 2", "Alvarez, |T."),
  ("Person 2", "T.|A."),
  ("Person 2", "A|l|v|a|r|e|z"),
  ("Person 1", "A-|N-|N-|A"),
  ("Person 2", "A |L |V |A |R |E |Z"),
  ("Person 2", "A, |L, |V, |A, |R, |E, |Z"),
  ("Person 2", "A -- |L -- |V -- |A -- |R -- |E -- |Z"),
  ("Person 2", "Al |va |rez"),
  ("Person 2", "mal|var|ezes"),
]

pub fn unbroken(sample: Str) -> Text { sample.replace("|", "").replace("^", "") }

// Returns a sample's lines, with a break at each bar whose bit is set.
pub fn wrapped(sample: Str, breaks: u16) -> List<Text> {
  var lines: List<Text> = [""]
  for at, piece in sample.replace("^", "").split('|').list() {
    if at > 0 and (breaks >> (at - 1)) % 2 == 1 { lines.push("") }
    lines[lines.size - 1].add(piece)
  }

  lines.map(line => Text(line.trim_end()))
}

// Returns the sample unbroken, and then with `margin` at each of its bars and carets in turn.
pub fn ways_to_break(sample: Str, margin: Str) -> List<Text> {
  barred = sample.replace("^", "|")
  List.filled_by(barred.count("|") + 1, at => {
    wrapped(barred, if at == 0 { 0 } else { 1 << (at - 1) }).join(margin)
  })
}

pub type Few = Size where it <= 3
pub type LineNumber = Size where 1 <= it <= 99
pub type Ending = lf | crlf | padded

// All that stands between the words of one numbered line and those of the next.
pub data Margin {
  ending: Ending,
  blank_lines: Few,
  indent: Few,
  number: LineNumber,
  has_zero: Bool,
  spaces: Few,  // with none, there's a tab
}

pub fn Margin.text(self) -> Text {
  ending = match @ending {
    :lf => "\n"
    :crlf => "\r\n"
    :padded => "  \n"
  }

  ending.repeat(@blank_lines + 1)
    + " ".repeat(@indent)
    + @number.zero_pad(if @has_zero { 2 } else { 1 })
    + if @spaces == 0 { "\t" } else { " ".repeat(@spaces) }
}

// Returns the same margin with a number that puts `next` in sequence.
pub fn Margin.above(self, next: Margin) -> Margin {
  if next.number == 1 { self } else { Margin { ..self, number: next.number - 1 } }
}

pub fn Margin.below(self, previous: Margin) -> Margin {
  Margin { ..self, number: if @number == 1 { 1 } else { previous.number % 99 + 1 } }
}

const gaps: List<Text> = [" ", " ", "\u{a0}", "\n", " \r\n> "]

// Joins the pieces, each by a space or a line break.
pub fn spaced(pieces: [Text], picks: [u8; 9]) -> Text {
  var text = copy pieces[0]
  for at, piece in pieces[1..] { text.add(gaps[picks[at] % gaps.size] + piece) }
  text
}

const fragments: List<Text> = [
  "3 ", "12 ", "05 ", "555 ", "555-", "0199 ", "1984 ", "4111 1111 ", "123-45-", "3/4/", "March ",
  "Elm ", "Street ", "Apt. ", "a@", "b.org ", "is ", "the ", "\n", "\n", "\n 7 ", "\n\n12 ",
  "GB29 ", "PO Box ", "post office box ",
]

// Returns a jumble of line numbers and pieces of identifiers.
pub fn drawn_fragments(picks: [u8]) -> Text {
  picks.map(pick => fragments[pick % fragments.size]).join("")
}

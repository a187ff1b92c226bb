const list = "person: Maria Alvarez; Mari\nperson: Tom Alvarez\nfind: email, phone"

fn summary(texts: [Str], people: Str = list) -> List<Text> {
  var finder = Finder.new(roster.parse(people))
  finder.cases_in(texts.map(text => Document { name: "", text })).map(case => {
    labels = case.choices.map(label => label.stand_in()).join("")
    "{case.document} {case.phrase} {labels}"
  })
}

test "a person has one label in every file, whatever they're called and whoever comes first" {
  expect summary(["Tom met M.\nAlvarez.", "Mari, T.A. and Alvarez"]) == [
    "0 Tom [Person 2]",
    "0 M. Alvarez [Person 1]",
    "1 Mari [Person 1]",
    "1 T.A. [Person 2]",
    "1 Alvarez [Person 1][Person 2]",
  ]
}

test "an identifier has one label in every file" {
  expect summary(["555-010-0199 a@b.org", "555-010-0100 or (555) 010 0199"]) == [
    "0 555-010-0199 [Phone 1]",
    "0 a@b.org [Email 1]",
    "1 555-010-0100 [Phone 2]",
    "1 (555) 010 0199 [Phone 1]",
  ]
}

test "a name stops where an identifier begins" {
  expect summary(["Tom Alvarez@b.org"]) == ["0 Tom [Person 2]", "0 Alvarez@b.org [Email 1]"]
}

test "different labels have different stand-ins" (first: Label, second: Label) {
  expect (first.stand_in() == second.stand_in()) == (first == second)
}

test "words that together spell someone else's name could be that person too" {
  expect summary(["Van Dijk; Vandijk; Jan Van Dijk"], "person: Jan Van Dijk\nperson: Els Vandijk")
    == ["0 Van Dijk [Person 1][Person 2]", "0 Vandijk [Person 2]", "0 Jan Van Dijk [Person 1]"]
}

test "an identifier isn't offered as the person whom its letters spell" {
  expect summary(["3 May 2019"], "person: Jo May\nfind: date") == ["0 3 May 2019 [Date 1]"]
}

test "a person whose surname is a kind of street isn't an address" {
  people = "person: Lois Lane\nperson: Sam Lane\nfind: address"
  expect summary(["11  BY MS. LANE:\n12  Lois Lane moved.\nIn 2019 Sam Lane did."], people)
    == ["0 LANE [Person 1][Person 2]", "0 Lois Lane [Person 1]", "0 Sam Lane [Person 2]"]
}

test "an address that only has a listed name in it is still an address" {
  address = each(
    "12 Elm Lane",
    "12 Rose Lane",
    "12 Lois Lane, Apt. 4",
    "12 Elm Street Lois Lane",
    "12 No 123-45-6789 Ms. Lane",
  )
  expect summary(["at {address}"], "person: Lois Rose Lane\nfind: address, ssn")
    == ["0 {address} [Address 1]"]
}

test "a post office box isn't taken for a person called Box" {
  expect summary(["P.O. Box 12"], "person: Pat Oren Box\nfind: address")
    == ["0 P.O. Box 12 [Address 1]"]
}

// Returns the line numbers that each case runs across.
fn line_numbers(text: Str) -> List<List<Text>> {
  var finder = Finder.new(roster.parse("{list}, ssn, date, address, account"))
  finder.cases_in([Document { name: "", text }]).map(case => {
    case.line_numbers.map(span => Text(text[span.start..span.end]))
  })
}

test "a case knows the line numbers that were skipped to find it" {
  expect line_numbers(" 6  Tom\n 7  Alvarez, 123-45-\n\n 8  6789") == [["7"], ["8"]]
  expect line_numbers(" 8  at 4410\n 9  Maple\n10  Avenue\n11  now") == [["9", "10"]]
  expect line_numbers(" 8  at P.O.\n 9  Box 12") == [["9"]]
  expect line_numbers("12 Elm Street") == [[]]
}

test "digits that an identifier needs aren't its line numbers" {
  phrase =
    each("555-010-01\n99", "March\n3 1984", "1234 5678\n90", "P.O. Box\n12", "06 12\n> 34 56")
  expect line_numbers("it is {phrase} (yes)") == [[]]
}

test "a name runs across a line number wherever that stands in the margin" {
  (indent, number) = each(("\t", "7"), ("> ", "7"), (">>", "12"), ("\u{a0}", "7"))
  expect line_numbers("Tom\n{indent}{number}\tAlvarez") == [[number]]
  expect line_numbers("Tom Alva-\n 7\n 8  rez") == [["7", "8"]]
}

// Each is also whole without the digits that begin its second line.
const doubtful: List<Text> = [
  "06 12 34\n56 78",
  "06  12  34\n56  78",
  "+44\n20 7946 0958",
  "+44\n20  7946  0958",
  "123\n45 6789",
  "AB-123456-\n7 and",
  "100 West\n42 Street",
  "1984\n12 Elm Street",
]

test "digits that could be an identifier's own are a line number only if they're in sequence" {
  phrase = doubtful[each(0..doubtful.size)]
  number = phrase.cut('\n').1?.cut(' ').0.to_int() else panic("each has such digits")
  above = each("", "1 Yes\n", "{number - 1} Yes\n", "{number - 2} ", "{number} ")
  expect line_numbers(each("{above}it is ", "") + phrase) == [[]]
  expect line_numbers("{number - 1} it is {phrase}").map(numbers => numbers.size) == [1]
}

test "a 1 is in sequence below any numbered line, and spacing doesn't count" {
  spacing = each(" ", "   ", "\t")
  expect line_numbers("25 at 4410 Maple\n\n1{spacing}Avenue") == [["1"]]
  expect line_numbers("at 4410 Maple\n\n1{spacing}Avenue") == [[]]
  expect line_numbers("it is 020 7946\n10{spacing}0958") == [[]]
}

test "below a line with no number, digits are one if they can't be the identifier's" {
  expect line_numbers("it is 123-45-\n10 6789") == [["10"]]
}

test "if such digits end one identifier, and another goes on without them, both are offered" {
  phrase = each("1234 5678\n12 34", "P.O. Box\n12 345", "4111 1111\n12 1111 1111")
  expect line_numbers(each("it is ", "", "1 Yes\nit is ") + phrase) == [[], ["12"]]
  expect line_numbers("11 it is {phrase}") == [["12"]]
}

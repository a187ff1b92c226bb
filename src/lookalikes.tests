import ./identifiers/matching
import ./transcript { Transcript }

// Returns the best finding, as its phrase, description and labels.
fn best_in(text: Str) -> Text? {
  var search =
    Lookalikes.new(roster.parse("person: Maria Alvarez\nperson: Tom Alvarez\nperson: Jo Lee"))
  search.add_number(matching.key_of(:phone, "+1 (555) 010-0199"), :identifier(:phone, 0))
  source = Transcript.new(text)
  findings = search.find(source.whole())
  best = try findings.first()
  labels = best.choices.map(label => label.stand_in()).join("")
  "{text[best.span.start..best.span.end]}: {best.description} {labels}"
}

test "a name inside a longer word" {
  shared = each("Alvarezes", "malvarez", "Alva-\nrezes", "Alva\nrezTom")
  expect best_in("the {shared} came") == "{shared}: word holding the name [Person 1][Person 2]"
  short = each("Lees", "jolee")
  expect best_in(short) == "{short}: word holding the name [Person 3]"
}

test "a name with one slip in it" {
  slip = each("Alvares", "Alvrez", "Alvarrez", "Alvaerz", "Alvarze")
  expect best_in(slip) == "{slip}: near spelling of the name [Person 1][Person 2]"
}

test "a name in pieces" {
  pieces = each("A-L-V-A-R-E-Z", "Al varez", "Alva\r\n\r\nrez")
  expect best_in("It is {pieces}.") == "{pieces}: split-up name [Person 1][Person 2]"
  expect best_in("L E E") == "L E E: split-up name [Person 3]"
}

test "a hidden number, grouped another way" {
  expect best_in("ref 9 55 50 10 01 99.") == "55 50 10 01 99: digits of a hidden number [Phone 1]"
}

test "pieces may be any distance apart across a line's margin, but not along a line" {
  margin = each("\n        ", "  \r\n> > ", "\n\n\u{a0}\u{a0}\u{a0}")
  expect best_in("L-E-{margin}E") == "L-E-{margin}E: split-up name [Person 3]"
  expect best_in("555 01{margin}001 99")
    == "555 01{margin}001 99: digits of a hidden number [Phone 1]"
  apart = each("     ", "\n----- ")
  expect best_in("L-E{apart}E, 555 01{apart}001 99") is none
}

test "a hidden number's own digits may stand first on a line" {
  expect best_in("55 50\n10 01 99") == "55 50\n10 01 99: digits of a hidden number [Phone 1]"
}

test "ordinary words and other numbers are left alone" {
  expect best_in("Tomorrow I sleep in a marina. Tim told Leo to m 555-010-0198") is none
}

test "a word that's near two people's names could be either's, and again when it's remembered" {
  var search = Lookalikes.new(roster.parse("person: Jo Hansen\nperson: Al Kim\nperson: Di Hanson"))
  source = Transcript.new("Hansin, Hansin")
  expect search.find(source.whole()).map(finding => finding.choices)
    == [[:person(0), :person(2)], [:person(0), :person(2)]]
}

test "the people whom a name in pieces could mean are offered in the list's order" {
  var search = Lookalikes.new(roster.parse("person: Jo Ann\nperson: Joann Kim"))
  source = Transcript.new("J-O-A-N-N")
  expect search.find(source.whole()).filter(finding => finding.span.size() == 9)[0].choices
    == [:person(0), :person(1)]
}

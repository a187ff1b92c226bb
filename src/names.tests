// Whole reviews of who is offered for a name.
import ./fixtures { decide_and_write, finish, make_and_search, perform_all, review_of }
import ./samples { Margin }

type Surname = alvarez | obrien | cruz
type Style = plain | titled | with_suffix | with_particle | hyphenated | as_other_name
data Relative { surname: Surname, style: Style }
type Relatives = List<Relative> where 1 <= it.size <= 11

fn Surname.text(self) -> Text {
  match self {
    :alvarez => "Álvarez"
    :obrien => "O'Brien"
    :cruz => "Cruz"
  }
}

fn Relative.line(self, first_name: Str) -> Text {
  surname = @surname.text()
  names = match @style {
    :plain => "{first_name} {surname}"
    :titled => "Dr. {first_name} {surname}"
    :with_suffix => "{first_name} {surname}, Jr."
    :with_particle => "{first_name} de {surname}"
    :hyphenated => "{first_name} {surname}-Kowalski"
    :as_other_name => "{first_name} Kowalski; {first_name} {surname}"
  }

  "person: {names}\n"
}

// None of these says which person is meant. The last five are left to the search of the copies.
fn unsettled_ways(surname: Surname) -> List<Text> {
  name = surname.text()
  plain = surname.name
  (head, tail) = (plain[..2], plain[2..])
  [
    name,
    "{name}'s",
    plain,
    plain.upper_ascii(),
    "Dr. {name}",
    "de {name}",
    "{name}, Jr.",
    "{name}, B.",
    "Bndy Z. {name}",
    "{head}-\n\n 7  {tail}",
    "{plain}es",
    "x{plain}",
    "{head} {tail}",
    plain.char_list().map(letter => "{letter}").join("-"),
    "x{head}-\n\n 7  {tail}x",
  ]
}

test "however a surname is listed and written, everyone who has it is offered" (
  relatives: Relatives,
) {
  list =
    List.filled_by(relatives.size, at => relatives[at].line("{Char(u8('B' + at))}ndy")).join("")
  surname = relatives[0].surname
  for way in unsettled_ways(surname) {
    var state = review_of(["so {way}; yes"], list)
    _ = finish(edit state, _ => :keep)
    expect state.queue.cases.value.any(case => {
      List
        .filled_by(relatives.size, at => at)
        .all(at => relatives[at].surname != surname or case.choices.has(:person(at)))
    })
  }
}

// Each ends in capitals that aren't anybody's initials.
const false_initials: List<Text> = [
  "MR", "MS", "DR", "MRS", "DIDN'T", "IT’S", "I'M", "THEY'RE", "Exhibit B", "see exhibit C",
  "Schedule K", "AT&T", "Apt. 4B", "Form 10-K", "9 AM", "5 P.M", "5 P. M",
]

test "whoever is listed, capitals that aren't initials leave everyone with the surname on offer" (
  pick: u8,
  has_period: Bool,
  ends_line: Bool,
  is_shouted: Bool,
) {
  before = false_initials[pick % false_initials.size]
  gap = (if has_period { "." } else { "" }) + if ends_line { "\n" } else { " " }
  text = "so {before}{gap}{if is_shouted { "CRUZ" } else { "Cruz" }} left"

  // Someone is listed for each run of its last capitals, with those as their initials.
  capitals = before.char_list().filter(char => char is 'A'..='Z')
  for count in 1..=min(capitals.size, 3) {
    given = capitals.last_items(count).map(letter => "{letter}ndy").join(" ")
    state = review_of([text], "person: {given} Cruz\nperson: Zed Cruz")
    expect state.queue.cases.value.last()?.choices == [:person(0), :person(1)]
  }
}

test "a listed Hon is a first name, unless a period follows it" {
  list = "person: Hon Lee\nperson: Hon. Ruth Lee"
  var state = review_of(["Hon Lee came. Hon spoke.\n"], list)
  expect not state.queue.cases.value.any(case => case.is_ambiguous())
  expect decide_and_write(edit state, _ => :hide) == ["[Person 1] came. [Person 1] spoke.\n"]
  expect state.is_ready()
  asked = review_of(["Ask Hon. Lee.\n"], list).queue.cases.value.filter(case => case.is_ambiguous())
  expect asked.map(case => case.phrase) == ["Lee"] and asked[0].choices == [:person(0), :person(1)]
}

test "the initials A.M., P.M. and U.S. are offered, even after a number" {
  var state = review_of(
    ["The minor, A.M., met P.M.K. and U.S. at 10 A.M. today.\n"],
    "person: Anna Miller\nperson: Paul Mark King\nperson: Ursula Stone",
  )
  expect state.queue.cases.value.map(case => case.phrase) == ["A.M.", "P.M.K.", "U.S.", "A.M."]
  for _ in 0..3 { state.perform(:hide) }
  expect decide_and_write(edit state, _ => :keep)
    == ["The minor, [Person 1], met [Person 2] and [Person 3] at 10 A.M. today.\n"]
  expect state.is_ready()
}

// Each pair of words is also one person's name, when it's run together or turned around.
const word_pairs: List<(Text, Text)> = [
  ("Paul", "a"),
  ("John", "son"),
  ("Jo", "Ann"),
  ("Mac", "Donald"),
  ("Lee", "Martin"),
]

test "a surname that's a word of its own is offered as theirs, whatever it makes with the next" (
  pick: u8,
  margin: Margin,
) {
  (first, second) = word_pairs[pick % word_pairs.size]
  people = "person: Zed {first}\nperson: Zoe {second}\n"
    + "person: {first}{second} Kim\nperson: {second} {first}"
  for gap in ["\n", "\r\n> ", margin.text(), ", ", ",{margin.text()}"] {
    cases = review_of(["so {first}{gap}{second} left"], people).queue.cases.value
    expect cases.first()?.choices.has(:person(0)) == true
    if second.size > 1 { expect cases.last()?.choices.has(:person(1)) == true }
  }
}

test "a name in lower case is a case, and A keeps just those" {
  var review = review_of(["Will said he will go, and will stay.\n"], "person: Will Baker")
  expect review.queue.size() == 3
  _ = perform_all(edit review, [:next, :keep, :decide_alike, :hide])
  expect make_and_search(edit review) == ["[Person 1] said he will go, and will stay.\n"]
  expect review.is_ready()
}

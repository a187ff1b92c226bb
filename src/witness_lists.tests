// Whole reviews of lists that have the surnames first.
import ./fixtures {
  case_phrases, every_kind, finish, keep_or_hide, make_and_search, perform_all, ready_copy,
  review_of,
}

test "each shared surname in a list is its own case, and another wrapped name stays whole" {
  text = " 1   Alvarez, Anna\n 2   Alvarez, Tom\n 3   We saw Anna\n 4   Alvarez, who left.\n"
  var state = review_of([text], every_kind)
  expect state.queue.cases.value.map(case => case.choices.size) == [2, 1, 2, 1, 1]
  _ = perform_all(edit state, [:choose(0), :hide, :choose(1), :hide, :hide])
  expect make_and_search(edit state) == [
    " 1   [Person 1], [Person 1]\n 2   [Person 2], [Person 2]\n 3   We saw [Person 1]\n 4   [Person 1], who left.\n",
  ]
  expect state.is_ready()
}

const first_names: List<Text> = ["Anna", "Tom", "Rosa"]

const surnames: List<Text> = [
  "Alvarez", "ÁLVAREZ", "Li", "O'Brien", "de la Cruz", "Van Dijk", "Garcia-Lopez", "King Jr.",
]

type Who = Size where it < 3
type Style = first_name | initial | in_capitals
type Layout = plain | indented | quoted | numbered | double_spaced
data Witness { who: Who, style: Style }
type Witnesses = List<Witness> where 2 <= it.size <= 6

fn Witness.given_name(self) -> Text {
  name = first_names[@who]
  match @style {
    :first_name => name
    :initial => "{name[..1]}."
    :in_capitals => name.upper_ascii()
  }
}

fn Layout.before_line(self, number: Int) -> Text {
  match self {
    :plain => "\n"
    :indented => " \r\n\t"
    :quoted => "\n> "
    :numbered => "\n {number}   "
    :double_spaced => "\n\n{number} "
  }
}

test "whatever I hide or keep, each surname in a list is asked about on its line, as anyone's" (
  witnesses: Witnesses,
  layout: Layout,
  pick: u8,
  keeps: u16,
) {
  surname = surnames[pick % surnames.size]
  var text = "", starts = List<Size>()
  for at, witness in witnesses {
    text.add(layout.before_line(at + 1))
    starts.push(text.size)
    text.add("{surname}, {witness.given_name()}")
  }

  var state = review_of([text], first_names.map(name => "person: {name} {surname}\n").join(""))
  _ = finish(edit state, now => keep_or_hide(now, keeps))
  for start in starts {
    asked = state.queue.cases.value.filter(case => case.span.start <= start < case.span.end)
    expect asked.map(case => (case.span.start, case.choices.size)) == [(start, 3)]
  }
}

test "a comma and a capital part even a real name, but only if its surname is shared" {
  after = each(", Officer Kim", ",Kim", ",\n\n 8  Kim", ", March 3, 2019")
  expect case_phrases("Anna\nAlvarez{after}")[..2] == ["Anna", "Alvarez"]
  for other in [", who", ". Then", ",", ", 12 Elm Street", " Kim, Jo"] {
    expect case_phrases("Anna\nAlvarez{other}")[0] == "Anna Alvarez"
  }

  expect case_phrases("Anna\nAlvarez, Kim", "person: Anna Alvarez") == ["Anna Alvarez"]
  expect case_phrases("Anna\nRose Li, Kim", "person: Anna Rose Li\nperson: Tom Li")
    == ["Anna Rose Li"]
}

test "parting a name doesn't make an address of it, and a real address stays whole" {
  list = "person: Lois Lane\nperson: Sam Lane\nfind: address"
  expect case_phrases(" 3  Lois\n 4  Lane, Sam said", list) == ["Lois", "Lane", "Sam"]
  expect ready_copy("at 12 Elm\nLane, Boston", list) == "at [Address 1]\n[Address 1], Boston"
}

import ./roster
import ./transcript { Transcript }

const family = """
  person: Maria Elena Alvarez; Mari
  person: Mr Tom Alvarez
  person: Sean O'Brien
  person: Jan van Dijk
  """

fn mentions_in(text: Str, list: Str = family) -> List<Mention> {
  source = Transcript.new(text)
  listed = roster.parse(list)
  find(Index.new(listed), Spellings.new(listed), source.whole())
}

// Writes each mention as <phrase|form|people>, where people count from 1.
fn marked(text: Str, list: Str = family) -> Text {
  var output = "", end = 0
  for mention in mentions_in(text, list) {
    people = mention.people.map(person => "{person + 1}").join(",")
    phrase = text[mention.span.start..mention.span.end]
    output.add("{text[end..mention.span.start]}<{phrase}|{mention.form.name}|{people}>")
    end = mention.span.end
  }

  output + text[end..]
}

test "full names, in any case and with any accents" {
  name = each(
    "Maria Elena Alvarez",
    "Maria Alvarez",
    "MARÍA ÁLVAREZ",
    "maria_alvarez",
    "Maria E. Alvarez",
  )
  expect marked("To {name}.") == "To <{name}|full_name|1>."
}

test "one part of a name, or another name" {
  expect marked("Maria, Elena and Mari")
    == "<Maria|first_name|1>, <Elena|part_of_name|1> and <Mari|single_name|1>"
  expect marked("O'Brien or OBrien") == "<O'Brien|surname|3> or <OBrien|surname|3>"
  expect marked("a van for van Dijk") == "a van for <van Dijk|surname|4>"
  expect marked("Tomorrow, Marian") == "Tomorrow, Marian"
}

test "initials" {
  initials = each("M.A.", "M. E. A.", "MEA", "MA")
  expect marked("by {initials} today") == "by <{initials}|initials|1> today"
  short = each("M. Alvarez", "M.E. Alvarez", "ME Alvarez", "M Alvarez")
  expect marked(short) == "<{short}|initial_and_surname|1>"
  expect marked("Tom A. left") == "<Tom A.|name_and_initial|2> left"
}

test "ordinary capitals aren't initials" {
  text = each("Plan M. is out", "E.A.", "ma and me", "A MAN")
  expect marked(text) == text
  expect marked("Tom A dog") == "<Tom|first_name|2> A dog"
  expect marked("Sean O'Neil") == "<Sean|first_name|3> O'Neil"
}

test "a possessive keeps its ending" {
  expect marked("O'Brien's, M.A.'s, MA’S")
    == "<O'Brien|surname|3>'s, <M.A.|initials|1>'s, <MA|initials|1>’S"
  expect marked("Robert's", "person: Robert\nperson: Roberts") == "<Robert|single_name|1>'s"
}

test "a name broken across lines" {
  name = each(
    "Tom\nAlvarez",
    "Tom\r\n> Alvarez",
    "Tom\n12  Alvarez",
    "Tom Al-\n  varez",
    "T\nom Alva\nrez",
  )
  expect marked(name) == "<{name}|full_name|2>"
  expect marked("Tom\n\nAlvarez") == "<Tom|first_name|2>\n\n<Alvarez|surname|1,2>"
}

test "a shared surname has every candidate" {
  before = each("", "Mr ", "Mr. ", "Ms ", "R. ", "at 9 A.M. ")
  expect marked("{before}Alvarez") == "{before}<Alvarez|surname|1,2>"
  expect marked("I met Tom. Alvarez left.")
    == "I met <Tom|first_name|2>. <Alvarez|surname|1,2> left."
  expect marked("will Smith go", "person: Will Smith\nperson: Jo Smith")
    == "<will|first_name|1> <Smith|surname|1,2> go"
}

test "a particle or a suffix doesn't settle a shared surname" {
  list = "person: Ana de la Cruz Esq\nperson: Jo Cruz"
  name = each("de la Cruz", "LA CRUZ", "Cruz, Esq", "de la Cruz Esq")
  expect marked("Ms {name}.", list) == "Ms <{name}|surname|1,2>."
  expect marked("Ana de la Cruz, Esq.", list) == "<Ana de la Cruz, Esq|full_name|1>."
}

test "someone's particle isn't another's surname" {
  expect marked("Mr Le; le Roux", "person: Kim Le\nperson: Jan le Roux")
    == "Mr <Le|surname|1>; <le Roux|surname|2>"
}

test "an initial or a name that fits two people has both" {
  expect marked("J. Lee", "person: Jo Lee\nperson: Al Lee\nperson: Jim Lee")
    == "<J. Lee|initial_and_surname|1,3>"
  expect marked("Martin", "person: Jo Martin\nperson: Martin Shaw") == "<Martin|part_of_name|1,2>"
  expect marked("Jo Lee and Jo Lee, Jr.", "person: Jo Lee\nperson: Jo Lee Jr")
    == "<Jo Lee|full_name|1,2> and <Jo Lee, Jr|full_name|2>."
}

test "the longest fit wins, wherever it is in the list" {
  expect marked("Jo Lee", "person: Jo Lee\nperson: Jo Kim") == "<Jo Lee|full_name|1>"
  expect marked("Jo Lee", "person: Jo Kim\nperson: Jo Lee") == "<Jo Lee|full_name|2>"
}

test "a listed initial fits, but capitals from the middle of a name don't" {
  expect marked("Jo P. Lee; P. Lee", "person: Jo P. Lee\nperson: Al Lee")
    == "<Jo P. Lee|full_name|1>; <P. Lee|initial_and_surname|1>"
  expect marked("Maria EA") == "<Maria|first_name|1> EA"
}

test "a name in a script with no spaces" {
  expect marked("请王小明来", "person: 王 小明") == "请<王小明|full_name|1>来"
}

test "a middle name that isn't listed" {
  name = each("Sean P. O'Brien", "Sean Patrick O'Brien", "S. P. O'Brien", "Sean O. O'Brien")
  expect marked(name) == "<{name}|with_middle_name|3>"
  expect marked("Tom V. Alvarez") == "<Tom V. Alvarez|with_middle_name|1,2>"
  between = each("told", "TOLD", "Mr", "v.")
  expect marked("Sean {between} O'Brien") == "<Sean|first_name|3> {between} <O'Brien|surname|3>"
}

test "the surname first" {
  name = each("O'Brien, Sean", "O'BRIEN, S.")
  expect marked(name) == "<{name}|surname_first|3>"
  expect marked("Alvarez, M.") == "<Alvarez, M.|surname_first|1,2>"
  expect marked("Ask Alvarez, Maria said") == "Ask <Alvarez|surname|1,2>, <Maria|first_name|1> said"
  expect marked("Lee, Jo Kim", "person: Jo Lee\nperson: Jo Kim")
    == "<Lee|surname|1>, <Jo Kim|full_name|2>"
}

table Piece | text: Str {
  maria     | "Maria"
  tom       | "Tom"
  alvarez   | "Alvarez"
  broken    | "ALVA-\nREZ"
  obrien    | "O'Brien"
  m         | "M."
  t         | "T"
  title     | "Mr"
  other     | "Judge"
  plain     | "said"
}

table Separator | text: Str {
  space         | " "
  comma         | ", "
  period        | ". "
  line          | "\n"
  paragraph     | "\n\n"
  possessive    | "'s "
}

test "every listed word is found, and only a first name or an initial settles a shared surname" (
  pieces: List<(Piece, Separator)>,
) {
  text = pieces.map(((piece, separator)) => "{piece.text}{separator.text}").join("")
  mentions = mentions_in(text)
  var at = 0
  for (piece, separator) in pieces {
    end = at + piece.text.size
    around = mentions.filter(mention => mention.span.start <= at and end <= mention.span.end)
    if piece is :maria | :tom | :alvarez | :broken | :obrien { expect around.size == 1 }
    if piece is :alvarez | :broken and around[0].people != [0, 1] {
      before = text[around[0].span.start..at]
      expect around[0].people == [0] or around[0].people == [1]
      expect before.starts_with(if around[0].people == [0] { "M" } else { "T" })
      expect not before.starts_with("Mr")
    }

    at = end + separator.text.size
  }
}

test "mentions in any text are in order, apart, and on character boundaries" (a: Text, b: Text) {
  text = "{a}Tom{b} Alvarez {a}"
  var end = 0
  for mention in mentions_in(text) {
    expect end <= mention.span.start
      and text.slice(mention.span.start, mention.span.end) is not none
    end = mention.span.end
  }

  expect end > 0
}

test "a title or the end of a contraction isn't an initial" {
  expect marked("MS. SMITH: No.", "person: Mary Sue Smith\nperson: Jo Smith")
    == "MS. <SMITH|surname|1,2>: No."
  expect marked("DIDN'T ALVAREZ GO?") == "DIDN'T <ALVAREZ|surname|1,2> GO?"
}

test "a capital that may end something else doesn't settle a shared surname" {
  before = each("Exhibit ", "AT&", "Apt. 4", "9 A. ", "in R.")
  expect marked("{before}T. Alvarez left") == "{before}<T. Alvarez|initial_and_surname|1,2> left"
}

test "real initials still settle a shared surname, and a title with no name after it may be some" {
  before = each("", "Officer ", "12  ", "In 2019, ", "said '", "the exhibit, ")
  expect marked("{before}T. Alvarez") == "{before}<T. Alvarez|initial_and_surname|2>"
  expect marked("BY TOM E. ALVAREZ, M.E. ALVAREZ AND MARIA E. ALVAREZ")
    == "BY <TOM E. ALVAREZ|with_middle_name|1,2>, <M.E. ALVAREZ|initial_and_surname|1> AND <MARIA E. ALVAREZ|full_name|1>"
  expect marked("Signed MS. Then", "person: Mary Smith") == "Signed <MS|initials|1>. Then"
  expect marked("CALL ME ALVAREZ") == "CALL <ME ALVAREZ|initial_and_surname|1,2>"
}

test "a name at the end of a line may not run on into the next word" {
  expect marked("I gave Paul\na book", "person: Paul Reed\nperson: Paula Kim")
    == "I gave <Paul\na|first_name|1,2> book"
}

test "a surname after a comma isn't taken for the first name of the person before it" {
  expect marked("I asked Lee, Martin left", "person: Martin Lee\nperson: Jo Martin")
    == "I asked <Lee|surname|1>, <Martin|part_of_name|1,2> left"
}

test "a word at the end of a line doesn't take the initial that begins the next" {
  expect marked("wrote to\nM. Alvarez") == "wrote to\n<M. Alvarez|initial_and_surname|1>"
}

test "a name that begins a line is found the same after any word in lower case" {
  word = each("to", "an", "the", "me")
  name = each("M. Alvarez", "M.A.", "Maria", "O'Brien")
  start = words.split(name)[0].key
  list = "{family}\nperson: {word}{start} Kim"
  expect marked("{word}\n{name}", list) == "{word}\n{marked(name, list)}"
}

// The bar stands for a first name.
const hon_listings: List<Text> = [
  "| Lee", "Dr. | Lee", "Hon. | Lee", "|-Ming Lee", "| Lee Jr", "Jo Lee; |",
]

const hon_ways: List<Text> = [
  "|", "|'s", "| Lee", "|\nLee", "H. Lee", "H.L.", "| L.", "Lee, H.", "| V. Lee", "|. Lee",
  "Mr | Lee",
]

test "someone called Hon is found wherever they would be with another first name" {
  hon = each("Hon", "HON", "hon", "Hón")
  other = hon.replace("n", "b").replace("N", "B")
  for listing in hon_listings {
    for way in hon_ways {
      [found, wanted] = [Text(hon), other].map(name => {
        list = "person: {listing.replace("|", name)}\nperson: Hon. Ruth Lee"
        mentions_in(way.replace("|", name), list).map(mention => (mention.span, mention.people))
      }) else panic("there are two names")

      expect found == wanted
    }
  }
}

test "if a listed Hon with no period was meant as a title, the name is still found" {
  list = "person: Hon {each("", "Dr. ")}Ruth Lee\nperson: Jo Lee"
  expect marked("R.L.; Dr Lee; Hon. Lee; Lee, R.", list).replace("<Hon|first_name|1>", "Hon")
    == "<R.L.|initials|1>; Dr <Lee|surname|1,2>; Hon. <Lee|surname|1,2>; <Lee, R.|surname_first|1,2>"
}

test "whatever someone's initials are, they're offered whole" {
  first = Char(each(u8('A')..=u8('Z')))
  for byte in u8('A')..=u8('Z') {
    pair: List<Char> = [first, Char(byte)]
    for letters in [pair, ['J'] + pair, pair + ['K']] {
      list = "person: {letters.map(letter => "{letter}ndy").join(" ")}"
      initials = letters.map(letter => "{letter}.").join("")
      for before in ["", "the minor, ", "at 10 "] {
        expect marked("{before}{initials} left", list) == "{before}<{initials}|initials|1> left"
      }
    }
  }
}

test "a time's letters don't settle a shared surname, and aren't taken for a middle initial" {
  list = "person: Anna Maria Lee\nperson: Paul Lee"
  expect marked("at 9 A.M. Lee", list) == "at 9 <A.M. Lee|initial_and_surname|1,2>"
  expect marked("at 9 P.M. Lee", list) == "at 9 P.M. <Lee|surname|1,2>"
  expect marked("by P.M. Lee", list) == "by <P.M. Lee|with_middle_name|1,2>"
}

test "initials that spell a short name only by chance are still initials" {
  list = "person: Tom Alvarez\nperson: Nina North\nperson: Lee O'Brien\nperson: Zed; Al; Ann; Jo"
  expect marked("T.A., N.N.", list) == "<T.A.|initials|1>, <N.N.|initials|2>"
  expect marked("Tom A., L. O'Brien", list)
    == "<Tom A.|name_and_initial|1>, <L. O'Brien|initial_and_surname|3>"
  expect marked("J O'Brien", list) == "J <O'Brien|surname|3>"
  spelled = each("A-N-N", "A N N T O M", "A N N I said", "A-N-N's")
  expect marked(spelled, list) == spelled
}

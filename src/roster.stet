// The user's list: the people to look for, and the kinds of identifiers.
//
//     person: Maria Elena Alvarez; Mari; Maria Ortiz
//     find: names, email, phone
import unicode
import ./words

// A kind's name is its word in the list, and `label` begins its stand-ins. A phrase that fits two
// kinds is taken as the earlier one.
pub table Kind | label: Str | description: Str {
  email        | "Email"    | "email address"
  ssn          | "SSN"      | "Social Security number"
  date         | "Date"     | "date"
  phone        | "Phone"    | "phone number"
  address      | "Address"  | "street address"
  account      | "Account"  | "account number"
}

// Only a `main` part names someone by itself. A `minor` one is an initial or a word like "van".
pub type Role = main | minor | suffix
pub data Part { key: Text, role: Role }
pub data Name { text: Text, parts: List<Part> } where parts.size > 0

// The first name is the one that the person is announced by.
pub data Person { names: List<Name> } where names.size > 0

// A person is known everywhere by their position in `people`.
pub data Roster { people: List<Person> = [], kinds: List<Kind> = [], finds_names: Bool = false }

pub table Problem | message: LogLine {
  unknown_line    | "begin each line with person: or find:"
  unknown_kind    | "the kinds are names, email, phone, ssn, date, address and account"
  no_name         | "a name is missing, or is too short to look for"
  comma_in_name   | "write the first name first, and put a semicolon between one person's names"
  digit_in_name   | "a name can't have digits in it"
  name_taken      | "someone already has that whole name"
}

pub data InvalidLine { line_number: Size, problem: Problem }

const titles: List<Text> = ["mr", "mrs", "ms", "miss", "mx", "dr", "prof", "rev", "hon", "sir"]
const suffixes: List<Text> = ["jr", "sr", "ii", "iii", "iv", "esq"]

// This is a title only with a period after it.
const title_or_name = "hon"

const particles: List<Text> = [
  "al", "bin", "da", "de", "del", "della", "den", "der", "di", "dos", "du", "el", "la", "le", "of",
  "the", "van", "von",
]

pub fn is_title(key: Str) -> Bool { titles.any(title => title == key) }

pub fn is_written_title(key: Str, has_period: Bool) -> Bool {
  is_title(key) and (has_period or key != title_or_name)
}

pub fn Person.display_name(self) -> Str { @names[0].text }

// Returns the position of the last part, not counting a suffix such as "Jr".
pub fn Name.surname_position(self) -> Size {
  @parts.find_last_where(part => part.role != :suffix) else 0
}

pub fn Name.surname(self) -> Str { @parts[@surname_position()].key }

// Returns whether this word is enough to name them.
pub fn Name.is_called(self, key: Str) -> Bool {
  claim result == any part in @parts { part.role == :main and part.key == key }

  @parts.any(part => part.role == :main and part.key == key)
}

pub spec fn Person.is_called(self, key: Str) -> Bool {
  any name in @names { name.is_called(key) }
}

data WrittenPart { text: Text, has_period: Bool = false }

// Like `words.split`, but keeps "O'Brien" in one piece.
fn written_parts(name: Str) -> List<WrittenPart> {
  var parts = List<WrittenPart>(), end = 0
  for word in words.split(name) {
    goes_on = words.gap_of(name[end..word.span.start]) is some(gap) and gap.may_be_inside_word()
    if not goes_on or parts.is_empty() { parts.push(WrittenPart { text: "" }) }
    end = word.span.end
    edit part = parts[parts.size - 1]
    part.text.add(name[word.span.start..end])
    part.has_period = name[end..].starts_with(".")
  }

  parts
}

// "Van" and "Le" are names too, so a particle has to be in lower case and inside the name.
fn role_of(written: Str, is_first: Bool, is_last: Bool) -> Role {
  key = words.key_of(written)
  is_initial = written.char_count() == 1 and unicode.upper(written) != unicode.lower(written)
  is_particle = not is_first and not is_last and particles.any(particle => particle == written)
  if is_last and not is_first and suffixes.has(key) { return :suffix }
  if is_initial or is_particle or key.is_empty() { :minor } else { :main }
}

fn parse_name(text: Str) -> Name {
  if text.char_list().any(unicode.is_digit) { fail Problem.digit_in_name }

  // A title is dropped, or "Mr Alvarez" would seem to settle which Alvarez is meant.
  var written = List<Text>(), is_among_titles = true
  for part in written_parts(text) {
    key = words.key_of(part.text)
    if not is_title(key) { is_among_titles = false }
    if not (is_among_titles and is_written_title(key, part.has_period)) { written.push(part.text) }
  }

  parts = List.filled_by(written.size, at => Part {
    key: words.key_of(written[at]),
    role: role_of(written[at], at == 0, at == written.size - 1),
  })

  if parts.size < 2 and not parts.any(part => part.role == :main) { fail Problem.no_name }
  if text.cut(',') is (_, some(rest)) {
    only_suffix = written_parts(rest).size == 1 and parts[parts.size - 1].role == :suffix
    if not only_suffix { fail Problem.comma_in_name }
  }

  Name { text: words.on_one_line(text), parts }
}

// "Hon Ruth Lee" may still be a judge, whose initials are R.L., so the rest is a name of its own.
fn parse_person(text: Str) -> Person {
  var names = List<Name>()
  for listed in text.split(';') {
    name = parse_name(listed)
    names.push(name)
    if name.parts[0].key == title_or_name and name.surname_position() > 1 {
      names.push(Name { ..name, parts: name.parts[1..] })
    }
  }

  Person { names }
}

fn Roster.add_line(edit self, line: Str) {
  (heading, some(rest)) = line.cut(':') else fail Problem.unknown_line
  match heading.trim().lower_ascii() {
    "person" => @people.push(parse_person(rest))
    "find" => for word in rest.split(',') {
      match word.trim().lower_ascii() {
        "names" => @finds_names = true
        kind => @kinds.push_unique(Kind.from_name(kind) else fail Problem.unknown_kind)
      }
    }
    else => fail Problem.unknown_line
  }
}

pub fn parse(text: Str) -> Roster {
  var roster = Roster {}
  lines = text.trim_prefix("\u{feff}").replace("\r\n", "\n")
  for index, line in unicode.split_where(lines, words.is_line_break) {
    if line.is_blank() or line.trim().starts_with("#") { continue }
    roster.add_line(line) catch problem { fail InvalidLine { line_number: index + 1, problem } }
  }

  roster
}

fn Name.keys(self) -> List<Text> { @parts.map(part => part.key) }

// Returns whether this is all of someone's name, whatever its capitals, accents or title.
fn Roster.has_name(self, name: Name) -> Bool {
  keys = name.keys()
  @people.any(person => person.names.any(listed => listed.keys() == keys))
}

// Whether everyone in `earlier` is still in the same place, with every name that they had.
pub spec fn Roster.extends(self, earlier: Roster) -> Bool {
  earlier.people.size <= @people.size and every at in 0..earlier.people.size {
    earlier.people[at].names.is_prefix_of(@people[at].names)
  }
}

// Returns the list with these names for the person at `position`, who is new if that's the list's
// end. `text` is what would follow "person:" in the list's file.
pub fn Roster.with_names(self, position: Size, text: Str) -> Roster {
  require position <= @people.size
  claim if succeeds { result.extends(self) and position < result.people.size }

  added = parse_person(text)
  if added.names.any(name => @has_name(name)) { fail Problem.name_taken }
  var longer = copy self
  if position < @people.size {
    longer.people[position].names.extend(added.names)
  } else {
    longer.people.push(added)
  }

  longer
}

// A name that begins with Hon is here twice, with the same text.
fn Person.line(self) -> Text {
  var written = @names.map(name => name.text)
  written.dedup()
  "person: {written.join("; ")}"
}

// Returns the line of everyone who is new or has another name, in the list's order.
pub fn Roster.lines_changed_since(self, earlier: Roster) -> List<Text> {
  var lines = List<Text>()
  for at, person in @people {
    if earlier.people.get(at) != person { lines.push(person.line()) }
  }

  lines
}

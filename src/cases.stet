// Turns what's found in the documents into cases, each with the labels that it could be given.
import ./identifiers
import ./identifiers/matching { Identifier }
import ./layout
import ./marks { Marks }
import ./mentions
import ./names
import ./pieces { Spellings, SplitName }
import ./roster { Kind, Roster }
import ./span { Span, all_moved_by }
import ./transcript { Passage, Splice, Transcript }
import ./witness_lists
import ./words

const letters = ascii_set_where(byte => byte is 'A'..='Z' | 'a'..='z')
const digits = ascii_set_where(byte => byte is '0'..='9')

pub data Document { name: Text, text: Text }

// A person's label depends only on their position in the list, so it's the same in every file.
// Identifiers are numbered from 0 within their kind, as they're first seen.
pub type Label = person(Size) | identifier(Kind, Size)

// A case with several choices could mean any of those people.
pub type Choices = List<Label> where it.size > 0

pub data Finding { span: Span, line_numbers: List<Span>, description: Text, choices: Choices }

// `phrase` is the text at `span`, on one line. A possible name has no choices, so it can't be
// hidden.
pub data Case {
  document: Size,
  span: Span,
  phrase: Text,
  description: Text,
  choices: List<Label>,
  line_numbers: List<Span> = [],  // the digits in it that stay in the copy
  is_extra: Bool = false,         // the first search doesn't give it
  was_hidden: Bool = false,       // some of it was hidden until an addition undid that
}

// What a decision answers.
pub data Question { document: Size, span: Span, choices: List<Label> }

// Lines count from 1.
pub fn Document.line_at(self, at: Size) -> Int {
  above = @text[..at]
  above.count("\n") + above.count("\r") - above.count("\r\n") + 1
}

pub fn Label.name(self) -> Text {
  match self {
    :person(position) => "Person {position + 1}"
    :identifier(kind, number) => "{kind.label} {number + 1}"
  }
}

pub fn Label.stand_in(self) -> Text { "[{@name()}]" }

// No two people or identifiers look the same in a copy.
pub proof fn stand_ins_differ(first: Label, second: Label) {
  claim (first.stand_in() == second.stand_in()) == (first == second)
}

fn stand_in_end(text: Str, start: Size) -> Size? {
  if text[start] != '[' { return none }
  space = text.bytes.skip(start + 1, letters)
  word = text[start + 1..space]
  is_label_word = word == "Person" or Kind.all.any(kind => kind.label == word)
  if not is_label_word or text.get(space) != ' ' { return none }
  end = text.bytes.skip(space + 1, digits)
  if end > space + 1 and text.get(end) == ']' { end + 1 } else { none }
}

// Returns the first place that reads as a stand-in, whatever its number.
pub fn Document.first_stand_in(self) -> Span? {
  for start in 0..@text.size {
    if stand_in_end(@text, start) is some(end) { return Span { start, end } }
  }

  none
}

// The people are offered once each, in the list's order.
pub fn Finding.of_name(text: Str, span: Span, description: Str, people: [Size]) -> Finding {
  var in_order = people.sorted()
  in_order.dedup()
  Finding {
    span,
    line_numbers: transcript.line_numbers_in_name(text, span),
    description,
    choices: in_order.map(person => Label.person(person)),
  }
}

pub fn Finding.of_split_name(text: Str, name: SplitName) -> Finding {
  Finding.of_name(text, name.span, "split-up name", name.people)
}

pub fn Finding.moved_by(self, bytes: Int) -> Finding {
  Finding { ..self, span: @span.moved_by(bytes), line_numbers: all_moved_by(@line_numbers, bytes) }
}

pub fn Finding.parts(self, text: Str) -> List<Span> { layout.parts_of(text, @span, @line_numbers) }

pub fn Case.question(self) -> Question {
  Question { document: @document, span: @span, choices: @choices }
}

// Whether its label would replace this byte of its document's text.
pub spec fn Case.replaces(self, text: [u8], at: Int) -> Bool {
  layout.is_in_part(text, @span, @line_numbers, at)
}

// Returns what its label would replace in its document's text.
pub fn Case.parts(self, text: [u8]) -> List<Span> { layout.parts_of(text, @span, @line_numbers) }

pub fn Case.is_ambiguous(self) -> Bool { @choices.size > 1 }

pub fn Case.is_possible_name(self) -> Bool { @choices.is_empty() }

pub fn Case.is_name(self) -> Bool { @choices.size > 0 and @choices[0] is :person(_) }

pub fn Case.is_identifier(self) -> Bool { @choices.size > 0 and not @is_name() }

// Whether a case that's about a name offers everyone whose name its letters spell.
pub spec fn Case.leaves_nobody_out(self, list: Roster) -> Bool {
  if @is_name() and words.letters_of(@phrase) returns key {
    every person, listed in list.people {
      if listed.is_called(key) { @choices.has(:person(person)) }
    }
  }
}

pub type Finder {
  pub readonly list: Roster,
  index: names.Index,
  spellings: Spellings,
  numbers: Map<Kind, Map<Text, Size>> = Map(),
}
  claim @index.covers(@list)

  // An identifier's number is its position among its kind, so no two have the same one.
  claim every _, numbers in @numbers {
    every position, entry in numbers.entry_list() { entry.value == position }
  }

  // The list never changes, and nor does an identifier's number.
  claim every method { identical(@list, old @list) and @keeps_numbers_of(old self) }

spec fn Finder.number_of(self, kind: Kind, key: Text) -> Size? {
  numbers = @numbers.get(kind) else return none
  numbers.get(key)
}

pub spec fn Finder.keeps_numbers_of(self, earlier: Finder) -> Bool {
  every kind, numbers in earlier.numbers {
    every key, number in numbers { @number_of(kind, key) == number }
  }
}

pub fn Finder.new(list: Roster) -> Finder {
  claim identical(result.list, list)

  Finder { list, index: names.Index.new(list), spellings: Spellings.new(list) }
}

// Returns a finder for another list, which gives each identifier the number that it has here.
pub fn Finder.with_list(self, list: Roster) -> Finder {
  claim identical(result.list, list) and result.keeps_numbers_of(self)

  Finder {
    list,
    index: names.Index.new(list),
    spellings: Spellings.new(list),
    numbers: copy @numbers,
  }
}

fn Finder.label_for(edit self, identifier: Identifier) -> Label {
  claim result is :identifier(kind, number)
    and kind == identifier.kind
    and @number_of(kind, identifier.key) == number

  edit numbers = @numbers.get_or_insert(identifier.kind, Map())
  next = numbers.size
  :identifier(identifier.kind, numbers.get_or_insert(identifier.key, next))
}

// Returns the key of the identifier that has this label, or none for a person's.
pub fn Finder.key_for(self, label: Label) -> Str? {
  :identifier(kind, number) = label else return none
  @numbers[kind].key_at(number)
}

fn Finder.names_in(self, passage: Passage, start: Size, end: Size) -> List<Finding> {
  mentions.find(@index, @spellings, passage.part(start, end)).map(mention => {
    span = mention.span.moved_by(start)
    Finding.of_name(passage.text, span, mention.form.description, mention.people)
  })
}

// Finds names even inside identifiers.
pub fn Finder.find_names(self, passage: Passage) -> List<Finding> {
  @names_in(passage, 0, passage.text.size)
}

// Finds the names in pieces in an original, so that the rest of one can be offered when a piece was
// hidden. `Lookalikes` is too loose for that, since what was rightly hidden is still there. It
// would take "Tom. Alvarez" for one name, and "Robert's" for Roberts.
pub fn Finder.find_split_names(self, passage: Passage) -> List<Finding> {
  var findings = List<Finding>()
  witness_lists.each_run(@index, passage, run => {
    for at in 0..run.words.size {
      if @spellings.split_name(run, at) is some(name) and not words.is_possessive(run.after(at)) {
        findings.push(Finding.of_split_name(passage.text, name))
      }
    }
  })

  findings
}

// Returns whether an address is only a number and a person, as in "12  BY MS. LANE". The surname
// alone isn't enough, since Elm Lane is a street.
fn Finder.is_person(self, passage: Passage, address: Span, named: [names.Mention]) -> Bool {
  // A post office box has its number last, and is nobody.
  if not passage.text[address.start].is_digit() { return false }
  [.., previous, street_type] =
    words.split(passage.text[address.start..address.end]) else return false

  surname = street_type.span.moved_by(address.start)
  mention =
    named.get(named.partition_point(other => other.span.end <= surname.start)) else return false

  has_given_name = mention.span.start < surname.start
    and mention.form is :full_name | :initial_and_surname | :with_middle_name
  before = passage.part(address.start, max(mention.span.start, address.start))
  mention.span.holds(surname)
    and (has_given_name or roster.is_title(previous.key))
    and identifiers.find(before, @list.kinds).is_empty()
}

fn Finder.identifiers_in(self, passage: Passage) -> List<Identifier> {
  var found = identifiers.find(passage, @list.kinds)
  if found.any(identifier => identifier.kind == :address) {
    named = mentions.find_ignoring_lists(@index, @spellings, passage)
    found.retain(identifier => {
      identifier.kind != :address or not @is_person(passage, identifier.span, named)
    })
  }

  found
}

// Returns the parts of the identifiers that run from one page to the next, in order, at their
// places in the transcript. Each has the kind and key of the whole.
fn Finder.parts_in(self, splices: [Splice]) -> List<Identifier> {
  var parts = List<Identifier>()
  for splice in splices {
    for whole in @identifiers_in(splice.whole()) {
      for part in splice.parts_of(whole.span, whole.line_numbers) {
        parts.push(Identifier { ..whole, span: part.span, line_numbers: part.line_numbers })
      }
    }
  }

  parts.sorted_by(part => part.span.start)
}

pub fn at_page_break(description: Str) -> Text { "{description}, page break" }

// A name inside an identifier is left to that identifier's case.
fn Finder.names_between(self, passage: Passage, found: [Identifier]) -> List<Finding> {
  var findings = List<Finding>(), end = 0
  for identifier in found {
    if end < identifier.span.start {
      findings.append(@names_in(passage, end, identifier.span.start))
    }

    end = max(end, identifier.span.end)
  }

  findings + @names_in(passage, end, passage.text.size)
}

// Returns the findings in order. They include those of `parts`, from `parts_in`, that lie in the
// passage, and anything inside one of those is left to its case.
pub fn Finder.find(edit self, passage: Passage, parts: [Identifier] = []) -> List<Finding> {
  var offered = List<(Identifier, Text)>()
  var in_parts = Marks.new(passage.text.size)
  for part in parts[parts.partition_point(other => other.span.start < passage.start)..] {
    if part.span.start >= passage.end() { break }
    span = part.span.moved_by(-passage.start)
    in_parts.add(span)
    line_numbers = all_moved_by(part.line_numbers, -passage.start)
    offered.push((Identifier { ..part, span, line_numbers }, at_page_break(part.kind.description)))
  }

  unbroken = @identifiers_in(passage)
  for identifier in unbroken {
    if not in_parts.has(identifier.span.start)
        or in_parts.misses_some_of(passage.unnumbered(), identifier.span) {
      offered.push((identifier, identifier.kind.description))
    }
  }

  var findings = @names_between(passage, unbroken)
  findings.retain(name => not in_parts.has_all(name.span))
  for (identifier, description) in offered.sorted_by(((found, _)) => found.span.start) {
    findings.push(Finding {
      span: identifier.span,
      line_numbers: identifier.line_numbers,
      description,
      choices: [@label_for(identifier)],
    })
  }

  findings.sort_by(finding => finding.span.start)
  findings
}

// Every case is made here, so that whichever search found a name, and whoever that took it for,
// nobody who is called that is left out. "Van Dijk" may be the Vandijk in the list.
pub fn Finder.case_for(self, document: Size, text: Str, finding: Finding) -> Case {
  claim result.document == document and result.span == finding.span
  claim result.line_numbers == finding.line_numbers
  claim every label in finding.choices { result.choices.has(label) }
  claim result.leaves_nobody_out(@list)

  phrase = words.on_one_line(text[finding.span.start..finding.span.end])
  var choices = copy finding.choices
  if choices[0] is :person(_) {
    for person in @index.people_called(words.letters_of(phrase)) {
      choices.push_unique(:person(person))
    }
  }

  Case {
    document,
    span: finding.span,
    phrase,
    description: finding.description,
    choices,
    line_numbers: finding.line_numbers,
  }
}

pub fn Finder.cases_in(edit self, documents: [Document]) -> List<Case> {
  claim every case in result { case.leaves_nobody_out(@list) }

  var cases = List<Case>()
  for number, document in documents {
    source = Transcript.new(document.text)
    speeches = source.speeches()
    parts = @parts_in(source.splices(speeches))
    for speech in speeches {
      for finding in @find(speech, parts) {
        cases.push(@case_for(number, document.text, finding.moved_by(speech.start)))
      }
    }
  }

  cases
}

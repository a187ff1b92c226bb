// A looser search than the first, for what that one can't see: a name that's inside a longer word,
// misspelled or split up, and a hidden number that's written some other way.
import ./cases { Finding, Label }
import ./identifiers
import ./names
import ./roster { Roster }
import ./span { Span }
import ./transcript { Passage }
import ./words { Word }

// Shorter names are inside, or one letter away from, too many ordinary words.
const min_inner_bytes = 4
const min_misspelled_letters = 5
const min_number_digits = 7

// How far apart the pieces of one name or number may be.
const max_gap_bytes = 4

// Everyone whose name a word holds, and everyone whose name it's one slip away from.
data Resemblance { holds: List<Size>, misspells: List<Size> }

pub type Lookalikes {
  index: Frozen<names.Index>,
  people_by_key: Map<Text, List<Size>> = Map(),
  key_prefixes: Set<List<u8>> = Set(),
  labels_by_digits: Map<Text, Label> = Map(),
  digit_counts: List<Size> = [],
  known_words: Map<Text, Resemblance> = Map(),
}

fn Lookalikes.add_key(edit self, key: Str, person: Size) {
  @people_by_key.get_or_insert(key, []).push_unique(person)
  for size in 1..=key.size { _ = @key_prefixes.add(key.bytes[..size]) }
}

pub fn Lookalikes.new(list: Roster) -> Lookalikes {
  var search = Lookalikes { index: Frozen.of(names.Index.new(list)) }
  for person, listed in list.people {
    for name in listed.names {
      for part in name.parts {
        if part.role == :main { search.add_key(part.key, person) }
      }

      // This finds "jolee", whose parts are too short to look for inside a word.
      surname = name.surname_position()
      if surname > 0 {
        search.add_key(name.parts[0].key + name.parts[surname].key, person)
      }
    }
  }

  search
}

// Adds the digits in a hidden identifier's key to what's looked for.
pub fn Lookalikes.add_number(edit self, key: Str, label: Label) {
  :identifier(kind, _) = label else return
  digits = identifiers.digits_of(key)
  if kind is :email | :date | :address or digits.size < min_number_digits { return }
  @digit_counts.push_unique(digits.size)
  @digit_counts.sort()
  @labels_by_digits[digits] = label
}

// Returns whether one letter was added, dropped or changed, or two were swapped.
fn is_one_slip_apart(first: [Char], second: [Char]) -> Bool {
  var same = 0
  while same < first.size and same < second.size and first[same] == second[same] { same += 1 }
  left = first[same..]
  right = second[same..]
  if left.size == right.size + 1 { return left[1..] == right }
  if right.size == left.size + 1 { return right[1..] == left }
  if left.size != right.size or left.is_empty() { return false }
  left[1..] == right[1..]
    or (left[0] == right[1] and left[1] == right[0] and left[2..] == right[2..])
}

fn Lookalikes.resemblance(self, word: Str) -> Resemblance {
  var found = Resemblance { holds: [], misspells: [] }
  letters = word.char_list()
  for key, people in @people_by_key {
    is_plural = word.strip_prefix(key) is some("s" | "es") and key.size > 2
    if is_plural or (key.size >= min_inner_bytes and word.contains(key)) {
      found.holds.extend(people)
    } else if key.char_count() >= min_misspelled_letters
        and is_one_slip_apart(letters, key.char_list()) {
      found.misspells.extend(people)
    }
  }

  found
}

fn finding_for(span: Span, description: Str, people: [Size]) -> Finding {
  var choices = people.sorted()
  choices.dedup()
  Finding { span, description, choices: choices.map(person => Label.person(person)) }
}

// Each different word is compared with the list only once.
fn Lookalikes.remembered(edit self, word: Str) -> Resemblance {
  if not @known_words.has(word) {
    resemblance = @resemblance(word)
    @known_words[word] = resemblance
  }

  @known_words.get(word) else panic("it was just added")
}

fn Lookalikes.check_word(edit self, text: Str, word: Word) -> Finding? {
  found = @remembered(word.key)
  if not found.holds.is_empty() {
    return finding_for(word.span, "word holding the name", found.holds)
  }

  if found.misspells.is_empty() or not words.is_capitalized(text[word.span.start..]) { return none }
  finding_for(word.span, "near spelling of the name", found.misspells)
}

// Returns whether two pieces of one name or number could have this gap between them. Where a line
// breaks, white space and a line number don't count, since a margin may be any width.
fn is_small_gap(passage: Passage, start: Size, end: Size) -> Bool {
  if end - start <= max_gap_bytes { return true }
  var size = 0, has_line_break = false
  for char in passage.unnumbered[start..end].chars {
    if not char.is_space() { size += char.utf8_size() }
    if size > max_gap_bytes { return false }
    if words.is_line_break(char) { has_line_break = true }
  }

  has_line_break or passage.unnumbered[start..end] != passage.text[start..end]
}

// Finds a name in several pieces at the start of `ahead`, such as "Al varez" or "L-E-E".
fn Lookalikes.check_pieces(self, passage: Passage, ahead: [Word]) -> Finding? {
  var joined = copy ahead[0].key, longest: Finding? = none
  for at in 1..ahead.size {
    if not @key_prefixes.has(joined.bytes)
        or not is_small_gap(passage, ahead[at - 1].span.end, ahead[at].span.start) {
      break
    }

    joined.add(ahead[at].key)
    is_letter_by_letter = joined.size == at + 1
    if @people_by_key.get(joined) is some(people)
        and (joined.size >= min_inner_bytes or is_letter_by_letter) {
      longest = finding_for(
        Span { start: ahead[0].span.start, end: ahead[at].span.end },
        "split-up name",
        people,
      )
    }
  }

  longest
}

// Checks the first two words as one, if a line breaks between them. With no hyphen they're likely
// to be two words, so then a name has to be spelled exactly, and be in neither alone.
fn Lookalikes.check_broken_word(edit self, passage: Passage, ahead: [Word]) -> Finding? {
  text = passage.text
  [first, second, ..] = ahead else return none
  gap = try passage.gap(first.span.end, second.span.start)
  if not (gap.has_line_break and gap.may_be_inside_word()) { return none }
  whole = Word {
    span: Span { start: first.span.start, end: second.span.end },
    key: first.key + second.key,
  }

  if gap.mark != :hyphen {
    is_in_one = @check_word(text, first) is not none or @check_word(text, second) is not none
    if is_in_one or @remembered(whole.key).holds.is_empty() { return none }
  }

  @check_word(text, whole)
}

fn Lookalikes.find_names(edit self, passage: Passage) -> List<Finding> {
  var findings = List<Finding>()
  index = copy @index
  index.value.each_run(
    passage,
    run => for at, word in run {
      if @check_pieces(passage, run[at..]) is some(finding) { findings.push(finding) }
      if @check_broken_word(passage, run[at..]) is some(finding) { findings.push(finding) }
      if @check_word(passage.text, word) is some(finding) { findings.push(finding) }
    },
  )

  findings
}

// `places` has the position of each digit in one run of them.
fn Lookalikes.check_digits(self, text: Str, places: [Size], edit findings: List<Finding>) {
  digits = places.map(place => text[place]).into_text() else panic("digits are ASCII")
  for first in 0..digits.size {
    for count in reverse @digit_counts {
      label = @labels_by_digits.get(digits.slice(first, first + count) else continue) else continue
      span = Span { start: places[first], end: places[first + count - 1] + 1 }
      findings.push(Finding { span, description: "digits of a hidden number", choices: [label] })
    }
  }
}

// `text` is the passage's, with or without its line numbers.
fn Lookalikes.numbers_in(self, passage: Passage, text: Str) -> List<Finding> {
  var findings = List<Finding>(), places = List<Size>()
  for at, byte in text.bytes {
    if not byte.is_digit() { continue }
    if places.last() is some(last) and not is_small_gap(passage, last + 1, at) {
      @check_digits(text, places, edit findings)
      places.clear()
    }

    places.push(at)
  }

  @check_digits(text, places, edit findings)
  for edit finding in findings { finding.own_digits = passage.own_digits(finding.span, text) }
  findings
}

// The best reading skips just the digits that are in sequence.
pub fn Lookalikes.find_numbers(self, passage: Passage) -> List<Finding> {
  var findings = @numbers_in(passage, passage.unsequenced)
  for text in [passage.unnumbered, passage.text] {
    if text != passage.unsequenced { findings.append(@numbers_in(passage, text)) }
  }

  findings
}

// The findings may overlap, and then the earlier one is the better.
pub fn Lookalikes.find(edit self, passage: Passage) -> List<Finding> {
  @find_numbers(passage) + @find_names(passage)
}

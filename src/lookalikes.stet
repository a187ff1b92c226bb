// A looser search than the first, for what that one can't see: a name that's inside a longer word,
// misspelled or split up, and a hidden number that's written some other way.
import ./cases { Finding, Label }
import ./identifiers/tokens
import ./names
import ./pieces { Spellings }
import ./roster { Roster }
import ./span { Span }
import ./transcript { Passage, Reading }
import ./witness_lists
import ./words { Word }

// Shorter names are one letter away from too many ordinary words.
const min_misspelled_letters = 5
const min_number_digits = 7

// Everyone whose name a word holds, and everyone whose name it's one slip away from.
data Resemblance { holds: List<Size>, misspells: List<Size> }

// `index` only tells where a witness list's lines begin.
pub type Lookalikes {
  index: Frozen<names.Index>,
  spellings: Spellings,
  labels_by_digits: Map<Text, Label> = Map(),
  digit_counts: List<Size> = [],
  known_words: Map<Text, Resemblance> = Map(),
}

pub fn Lookalikes.new(list: Roster) -> Lookalikes {
  var spellings = Spellings.new(list)
  for person, listed in list.people {
    for name in listed.names {
      // This finds "jolee", whose parts are too short to look for inside a word.
      surname = name.surname_position()
      if surname > 0 {
        spellings.add(name.parts[0].key + name.parts[surname].key, person)
      }
    }
  }

  Lookalikes { index: Frozen.of(names.Index.new(list)), spellings }
}

// Adds the digits in a hidden identifier's key to what's looked for.
pub fn Lookalikes.add_number(edit self, key: Str, label: Label) {
  :identifier(kind, _) = label else return
  digits = tokens.digits_of(key)
  if kind is :email | :date | :address or digits.size < min_number_digits { return }
  @digit_counts.push_unique(digits.size)
  @digit_counts.sort()
  @labels_by_digits[digits] = label
}

// Returns whether one letter was added, dropped or changed, or two were swapped.
fn is_one_slip_apart(first: [Char], second: [Char]) -> Bool {
  var same = 0
  while same < first.size and same < second.size and first[same] == second[same] { same += 1 }
  left = first[same..]
  right = second[same..]
  if left.size == right.size + 1 { return left[1..] == right }
  if right.size == left.size + 1 { return right[1..] == left }
  if left.size != right.size or left.is_empty() { return false }
  left[1..] == right[1..]
    or (left[0] == right[1] and left[1] == right[0] and left[2..] == right[2..])
}

fn Lookalikes.resemblance(self, word: Str) -> Resemblance {
  var found = Resemblance { holds: [], misspells: [] }
  letters = word.char_list()
  for key, people in @spellings.people_by_key {
    is_plural = word.strip_prefix(key) is some("s" | "es") and key.size > 2
    if is_plural or (key.size >= pieces.min_inner_bytes and word.contains(key)) {
      found.holds.extend(people)
    } else if key.char_count() >= min_misspelled_letters
        and is_one_slip_apart(letters, key.char_list()) {
      found.misspells.extend(people)
    }
  }

  found
}

// Each different word is compared with the list only once.
fn Lookalikes.remembered(edit self, word: Str) -> Resemblance {
  if not @known_words.has(word) {
    resemblance = @resemblance(word)
    @known_words[word] = resemblance
  }

  @known_words.get(word) else panic("it was just added")
}

fn Lookalikes.check_word(edit self, text: Str, word: Word) -> Finding? {
  found = @remembered(word.key)
  if not found.holds.is_empty() {
    return Finding.of_name(text, word.span, "word holding the name", found.holds)
  }

  if found.misspells.is_empty() or not words.is_capitalized(text[word.span.start..]) { return none }
  Finding.of_name(text, word.span, "near spelling of the name", found.misspells)
}

// Checks the first two words as one, if a line breaks between them. With no hyphen they're likely
// to be two words, so then a name has to be spelled exactly, and be in neither alone.
fn Lookalikes.check_broken_word(edit self, passage: Passage, ahead: [Word]) -> Finding? {
  text = passage.text
  [first, second, ..] = ahead else return none
  gap = try passage.gap(first.span.end, second.span.start)
  if not (gap.has_line_break and gap.may_be_inside_word()) { return none }
  whole = Word {
    span: Span { start: first.span.start, end: second.span.end },
    key: first.key + second.key,
  }

  if gap.mark != :hyphen {
    is_in_one = @check_word(text, first) is not none or @check_word(text, second) is not none
    if is_in_one or @remembered(whole.key).holds.is_empty() { return none }
  }

  @check_word(text, whole)
}

fn Lookalikes.find_names(edit self, passage: Passage) -> List<Finding> {
  var findings = List<Finding>()
  index = copy @index
  witness_lists.each_run(index.value, passage, run => {
    for at, word in run.words {
      if @spellings.split_name(run, at) is some(name) {
        findings.push(Finding.of_split_name(passage.text, name))
      }

      if @check_broken_word(passage, run.words[at..]) is some(finding) { findings.push(finding) }
      if @check_word(passage.text, word) is some(finding) { findings.push(finding) }
    }
  })

  findings
}

// `places` has the position of each digit in one run of them.
fn Lookalikes.check_digits(
  self,
  passage: Passage,
  reading: Reading,
  places: [Size],
  edit findings: List<Finding>,
) {
  digits = places.map(place => passage.text[place]).into_text() else panic("digits are ASCII")
  for first in 0..digits.size {
    for count in reverse @digit_counts {
      label = @labels_by_digits.get(digits.slice(first, first + count) else continue) else continue
      span = Span { start: places[first], end: places[first + count - 1] + 1 }
      findings.push(Finding {
        span,
        line_numbers: passage.skipped_in(span, reading),
        description: "digits of a hidden number",
        choices: [label],
      })
    }
  }
}

fn Lookalikes.numbers_in(self, passage: Passage, reading: Reading) -> List<Finding> {
  var findings = List<Finding>(), places = List<Size>()
  for at, byte in passage.read_as(reading).bytes {
    if not byte.is_digit() { continue }
    if places.last() is some(last) and not pieces.is_small_gap(passage, last + 1, at) {
      @check_digits(passage, reading, places, edit findings)
      places.clear()
    }

    places.push(at)
  }

  @check_digits(passage, reading, places, edit findings)
  findings
}

// The best reading skips just the digits that are in sequence.
pub fn Lookalikes.find_numbers(self, passage: Passage) -> List<Finding> {
  if @digit_counts.is_empty() { return [] }
  var findings = @numbers_in(passage, :unsequenced)
  for other in [Reading.unnumbered, :as_written] {
    if passage.read_as(other) != passage.read_as(:unsequenced) {
      findings.append(@numbers_in(passage, other))
    }
  }

  findings
}

// The findings may overlap, and then the earlier one is the better.
pub fn Lookalikes.find(edit self, passage: Passage) -> List<Finding> {
  @find_numbers(passage) + @find_names(passage)
}

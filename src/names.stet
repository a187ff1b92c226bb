// Says which listed people are named at one word of a run. mentions.stet asks that of each word.
//
// A match is some of a name's parts, in order, each written in full or cut to its initial. The
// longest one wins, and everyone whose name fits all of it is a candidate, which is proved. Its
// mention adds whoever would fit if a doubtful initial or a line break were read another way.
import ./roster { Name, Roster }
import ./run { Run }
import ./span { Span }
import ./words

pub table Form        | description: Str {
  full_name           | "full name"
  single_name         | "name"
  first_name          | "first name"
  surname             | "surname"
  part_of_name        | "part of a name"
  initial_and_surname | "initial and surname"
  name_and_initial    | "name and initial"
  initials            | "initials"
  surname_first       | "surname-first name"
  with_middle_name    | "name with an unlisted middle name"
}

// Things that are known by a letter, as in "Exhibit A".
const lettered_things: List<Text> = [
  "addendum", "annex", "apartment", "appendix", "apt", "attachment", "building", "class", "count",
  "ex", "exh", "exhibit", "form", "part", "plan", "room", "schedule", "section", "suite", "tab",
  "unit",
]

// `people` has the position in the list of everyone who may be meant, in order.
pub data Mention { span: Span, form: Form, people: List<Size> }

data Entry { person: Size, name: Name }

// The list, arranged for searching. The maps hold positions in `entries`.
pub type Index {
  entries: List<Entry> = [],
  by_part: Map<Text, List<Size>> = Map(),
  by_initial: Map<Char, List<Size>> = Map(),
  part_prefixes: Set<List<u8>> = Set(),
}
  // Each name can be looked up by any of its parts, and by their initials.
  claim every entry in 0..@entries.size {
    every part in @entries[entry].name.parts { is_filed(@by_part, @by_initial, part.key, entry) }
  }

spec fn is_filed(
  by_part: Map<Text, List<Size>>,
  by_initial: Map<Char, List<Size>>,
  key: Text,
  entry: Size,
) -> Bool {
  (by_part.get(key) else []).has(entry)
    and if first_char(key) is some(initial) { (by_initial.get(initial) else []).has(entry) }
}

// Whether every name of everyone in the list is here, under that person's position.
pub spec fn Index.covers(self, list: Roster) -> Bool {
  every person, listed in list.people {
    every name in listed.names {
      any entry in @entries { entry.person == person and entry.name == name }
    }
  }
}

fn first_char(key: Str) -> Char? { key.decode_char(0).map(((char, _)) => char) }

fn Index.add(edit self, person: Size, name: Name) {
  claim @entries == old @entries + [Entry { person, name }]

  entry = @entries.size
  for done, part in name.parts {
    invariant every earlier in 0..entry {
      every filed in @entries[earlier].name.parts {
        is_filed(@by_part, @by_initial, filed.key, earlier)
      }
    }

    invariant every filed in name.parts[..done] {
      is_filed(@by_part, @by_initial, filed.key, entry)
    }

    @by_part.get_or_insert(part.key, []).push_unique(entry)
    if first_char(part.key) is some(initial) {
      @by_initial.get_or_insert(initial, []).push_unique(entry)
    }

    for size in 1..=part.key.size { _ = @part_prefixes.add(part.key.bytes[..size]) }
  }

  @entries.push(Entry { person, name })
}

pub fn Index.new(list: Roster) -> Index {
  claim result.covers(list)

  var index = Index {}
  for person, listed in list.people {
    for done, name in listed.names {
      invariant every added in listed.names[..done] {
        any entry in index.entries { entry.person == person and entry.name == added }
      }

      index.add(person, name)
    }
  }

  index
}

fn Index.entries_called(self, key: Str) -> List<Size> {
  claim every entry in 0..@entries.size { result.has(entry) == @entries[entry].name.is_called(key) }

  entries = @by_part.get(key) else return []
  entries.filter(entry => @entries[entry].name.is_called(key))
}

fn Index.is_surname(self, key: Str) -> Bool {
  @entries_called(key).any(entry => {
    name = @entries[entry].name
    name.surname_position() > 0 and name.surname() == key
  })
}

type Search { index: read Index, run: read Run }

// One way to read the text at a word, which may run on into later words.
data Reading { key: Text, next_word: Size }

// How much of one name has been matched so far.
data Trail {
  next_word: Size,
  next_part: Size = 0,
  spelled_parts: Size = 0,
  initials: Size = 0,
  begins_at_first_part: Bool = false,
  has_first_name: Bool = false,
  has_surname: Bool = false,
  last_step: Step = :start,
}

type Step = start | initial | particle | lower_case | capitalized

// The longest fit that starts at some word.
pub type Match { trail: Trail, form: Form, entries: List<Size> }

pub fn Match.next_word(self) -> Size { @trail.next_word }

// Returns the readings that begin a listed part, longest first.
fn Search.readings(self, at: Size) -> List<Reading> {
  claim every reading in result { reading.next_word > at }

  var readings = List<Reading>(), key = copy @run.words[at].key, next_word = at + 1
  while @index.part_prefixes.has(key.bytes) {
    readings.insert(0, Reading { key, next_word })
    gap = @run.gap_before(next_word) else break

    // "Robert's" isn't "Roberts".
    if not gap.may_be_inside_word() or words.is_possessive(@run.after(next_word - 1)) { break }

    // Nor is "to", with the M of "M. Lee" on the next line, a "Tom".
    if gap.mark == :blank
        and gap.has_line_break
        and not words.is_capitalized(@run.written(at))
        and words.is_capitalized(@run.written(next_word)) {
      break
    }

    key.add(@run.words[next_word].key)
    next_word += 1
  }

  readings
}

// "MS. SMITH" and "MS SMITH" have a title, but "MS Smith" may have initials.
fn Search.is_title_of_name(self, at: Size) -> Bool {
  roster.is_title(@run.words[at].key)
    and @run.gap_before(at + 1) is some(gap)
    and (gap.mark == :period
      or (gap.mark == :blank and words.is_all_capitals(@run.written(at + 1))))
    and @readings(at + 1).any(reading => @index.by_part.has(reading.key))
}

fn Search.may_be_initials(self, at: Size) -> Bool {
  written = @run.written(at)
  if not words.is_all_capitals(written) { return false }
  if written is "A" | "I" and not @run.after(at).starts_with(".") { return false }
  not (@run.ends_contraction(at) or @is_title_of_name(at) or @run.is_before_apostrophe(at))
}

fn Search.first_initial(self, at: Size) -> Char? {
  if @may_be_initials(at) { @run.words[at].key.char_list().first() } else { none }
}

spec fn Search.is_spelled_at(self, name: Name, at: Size) -> Bool {
  @readings(at) returns _ and any reading in @readings(at) {
    any part in name.parts { part.key == reading.key }
  }
}

spec fn Search.is_initialed_at(self, name: Name, at: Size) -> Bool {
  @first_initial(at) is some(initial) and any part in name.parts { first_char(part.key) == initial }
}

fn Search.step_by_spelling(self, name: Name, trail: Trail) -> Trail? {
  claim if result is not none { @is_spelled_at(name, trail.next_word) }
  claim if result is some(next) { next.next_word > trail.next_word }

  is_capitalized = words.is_capitalized(@run.written(trail.next_word))
  for reading in @readings(trail.next_word) {
    skipped =
      name.parts[trail.next_part..].find_where(part => part.key == reading.key) else continue
    position = trail.next_part + skipped
    role = name.parts[position].role
    if role == :minor and is_capitalized and reading.key.char_count() == 1 { continue }
    return Trail {
      ..trail,
      next_word: reading.next_word,
      next_part: position + 1,
      spelled_parts: trail.spelled_parts + if role == :main { 1 } else { 0 },
      has_first_name: trail.has_first_name or position == 0,
      has_surname: trail.has_surname or position == name.surname_position(),
      last_step: if role == :minor {
        :particle
      } else if is_capitalized {
        :capitalized
      } else {
        :lower_case
      },
    }
  }

  none
}

// Initials that are run together, as in "JK Rowling", have to begin with the first part's.
fn Search.step_by_initials(self, name: Name, trail: Trail) -> Trail? {
  claim if result is not none and not trail.begins_at_first_part {
    @is_initialed_at(name, trail.next_word)
  }

  claim if result is some(next) { next.next_word > trail.next_word }

  if @first_initial(trail.next_word) is none { return none }
  if trail.last_step == :start and @run.ends_abbreviation(trail.next_word) { return none }
  letters = @run.words[trail.next_word].key.char_list()
  var next = Trail { ..trail, next_word: trail.next_word + 1, last_step: :initial }
  for done, letter in letters {
    invariant if done == 0 {
      next.begins_at_first_part == trail.begins_at_first_part
    } else {
      any part in name.parts { first_char(part.key) == letters[0] }
    }

    skipped = try name.parts[next.next_part..].find_where(part => {
      part.role != :suffix and first_char(part.key) == letter
    })

    if next.next_part + skipped == 0 { next.begins_at_first_part = true }
    next.next_part += skipped + 1
    next.initials += 1
  }

  if letters.size == 1 or (trail.last_step == :start and next.begins_at_first_part) {
    next
  } else {
    none
  }
}

fn Search.step(self, name: Name, trail: Trail) -> Trail? {
  @step_by_spelling(name, trail) else @step_by_initials(name, trail)
}

fn Search.may_go_on(self, name: Name, trail: Trail) -> Bool {
  gap = @run.gap_before(trail.next_word) else return false

  // In "will Smith come?", nobody is called Will.
  if trail.last_step == :lower_case and words.is_capitalized(@run.written(trail.next_word)) {
    return false
  }

  match gap.mark {
    :blank | :hyphen => true
    :period => trail.last_step == :initial
    :comma =>
      name.parts.any(part => part.role == :suffix and part.key == @run.words[trail.next_word].key)
    :apostrophe => false
  }
}

// Follows a name for as long as the text does, and returns the longest trail that's accepted.
fn Search.follow(self, name: Name, start: Trail, accept: fn(Trail) -> Bool) -> Trail? {
  claim if result is some(trail) { trail.next_word > start.next_word }
  claim if result is not none and not start.begins_at_first_part {
    @is_spelled_at(name, start.next_word) or @is_initialed_at(name, start.next_word)
  }

  var trail = start, longest: Trail? = none
  while trail.next_word < @run.words.size
      and (trail.last_step == :start or @may_go_on(name, trail)) {
    invariant trail.next_word >= start.next_word
      and if longest is some(best) { best.next_word > start.next_word }

    trail = @step(name, trail) else break
    if accept(trail) { longest = trail }
  }

  longest
}

fn Trail.names_someone(self) -> Bool {
  @last_step != :particle and (@spelled_parts > 0 or (@initials > 1 and @begins_at_first_part))
}

// A particle or a suffix doesn't count, since "Ms Cruz, Esq." may be either of two lawyers.
fn Trail.is_surname_alone(self) -> Bool { @has_surname and @spelled_parts == 1 and @initials == 0 }

fn Trail.form(self, name: Name) -> Form {
  if @spelled_parts == 0 { return :initials }
  if @has_first_name and @has_surname {
    return if name.parts.size == 1 { :single_name } else { :full_name }
  }

  if @initials > 0 {
    return if @has_surname { :initial_and_surname } else { :name_and_initial }
  }

  if @has_first_name { :first_name } else if @has_surname { :surname } else { :part_of_name }
}

// Returns how far the text from this word on fits the name.
fn Search.fit(self, name: Name, at: Size) -> Trail? {
  claim if result is not none { @is_spelled_at(name, at) or @is_initialed_at(name, at) }

  @follow(name, Trail { next_word: at }, trail => trail.names_someone())
}

// Returns the entries whose names might begin at this word, in order.
fn Search.entries_at(self, at: Size) -> List<Size> {
  claim every position, entry in @index.entries {
    if @is_spelled_at(entry.name, at) or @is_initialed_at(entry.name, at) { result.has(position) }
  }

  var entries = List<Size>()
  readings = @readings(at)
  for reading in readings {
    entries.extend(@index.by_part.get(reading.key) else continue)
  }

  if @first_initial(at) is some(initial) and @index.by_initial.get(initial) is some(found) {
    entries.extend(found)
  }

  prove every position, entry in @index.entries {
    if @is_spelled_at(entry.name, at) { entries.has(position) }
  }

  prove every position, entry in @index.entries {
    if @is_initialed_at(entry.name, at) { entries.has(position) }
  }

  entries.sort()
  entries.dedup()
  entries
}

// Whether a match leaves nobody out, given that this entry's name fits as far as `trail`. Unless
// the match is longer, it has that entry, and if only the surname fits, everyone else who's called
// that.
spec fn Index.allows_for(self, found: Match, entry: Size, trail: Trail) -> Bool {
  trail.next_word < found.trail.next_word
    or (trail.next_word == found.trail.next_word
      and found.entries.has(entry)
      and if trail.is_surname_alone() {
        @has_all_called(found.entries, @entries[entry].name.surname())
      })
}

spec fn Index.has_all_called(self, entries: [Size], key: Str) -> Bool {
  every entry in 0..@entries.size {
    if @entries[entry].name.is_called(key) { entries.has(entry) }
  }
}

fn Index.with_all_called(self, take entries: List<Size>, keys: [Text]) -> List<Size> {
  claim every entry in old entries { result.has(entry) }
  claim every key in keys { @has_all_called(result, key) }

  for key in keys { entries.append(@entries_called(key)) }

  entries.sort()
  entries.dedup()
  entries
}

fn Search.longest_match(self, at: Size) -> Match? {
  claim every entry in 0..@index.entries.size {
    if @fit(@index.entries[entry].name, at) is some(trail) {
      result is some(found) and @index.allows_for(found, entry, trail)
    }
  }

  var longest: Match? = none, lone_surnames = List<Text>()
  candidates = @entries_at(at)
  for done, entry in candidates {
    invariant every earlier in candidates[..done] {
      if earlier < @index.entries.size and @fit(@index.entries[earlier].name, at) is some(trail) {
        longest is some(best)
          and trail.next_word <= best.trail.next_word
          and if trail.next_word == best.trail.next_word {
            best.entries.has(earlier)
              and if trail.is_surname_alone() {
                lone_surnames.has(@index.entries[earlier].name.surname())
              }
          }
      }
    }

    name = @index.entries[entry].name
    trail = @fit(name, at) else continue
    if edit longest is some(best) and best.trail.next_word >= trail.next_word {
      if best.trail.next_word > trail.next_word { continue }
      best.entries.push(entry)
      if best.form != trail.form(name) { best.form = :part_of_name }
    } else {
      longest = Match { trail, form: trail.form(name), entries: [entry] }
      lone_surnames.clear()
    }

    if trail.is_surname_alone() { lone_surnames.push_unique(name.surname()) }
  }

  found = try longest
  Match { ..found, entries: @index.with_all_called(found.entries, lone_surnames) }
}

fn Search.may_be_middle_name(self, at: Size) -> Bool {
  key = @run.words[at].key
  written = @run.written(at)

  // "At 9 A.M. Alvarez left" is no reason to guess that Anna has a middle name.
  if @run.ends_abbreviation(at) and @may_end_something(at - 1) { return false }
  if key.char_count() == 1 { return @may_be_initials(at) }
  words.is_capitalized(written)
    and not words.is_all_capitals(written)
    and not roster.is_title(key)
    and not @index.by_part.has(key)
}

// Matches "Tom J. Alvarez" when the list has only Tom Alvarez. That's a guess, as "Tom V. Alvarez"
// shows, so everyone with the surname stays a candidate.
fn Search.match_with_middle_name(self, at: Size) -> Match? {
  claim if result is some(found) {
    any entry in found.entries {
      entry < @index.entries.size
        and @index.has_all_called(found.entries, @index.entries[entry].name.surname())
    }
  }

  for entry in @entries_at(at) {
    name = @index.entries[entry].name
    first = @step(name, Trail { next_word: at }) else continue
    middle = first.next_word
    if first.next_part != 1 or not @may_go_on(name, first) or not @may_be_middle_name(middle) {
      continue
    }

    last_step: Step = if @run.is_letter(middle) { :initial } else { :capitalized }
    skipped = Trail { ..first, next_word: middle + 1, last_step }
    trail = @follow(name, skipped, trail => trail.has_surname) else continue
    entries = @index.by_part.get(name.surname()) else panic("every part is in the index")
    return Match { trail, form: :with_middle_name, entries }
  }

  none
}

// Extends "Alvarez" to "Alvarez, Maria" or "Alvarez, M.". The comma may just end a clause, so what
// follows it never settles a shared surname, and is left alone if it's a surname itself.
fn Search.match_with_surname_first(self, surname: Match) -> Match? {
  claim if result is some(found) {
    found.entries == surname.entries and found.trail.next_word > surname.trail.next_word
  }

  at = surname.trail.next_word
  if surname.form != :surname or @run.gap_before(at)?.mark != :comma { return none }
  if @index.is_surname(@run.words[at].key) { return none }
  is_shared = @index.people_of(surname.entries).size > 1
  for entry in surname.entries {
    name = @index.entries[entry].name
    trail = @follow(name, Trail { next_word: at }, trail => {
      trail.has_first_name or trail.begins_at_first_part
    }) else continue

    if trail.has_surname or (is_shared and trail.spelled_parts > 0) { continue }
    if @longest_match(at) is some(other) and other.trail.next_word > trail.next_word { continue }
    return Match { trail, form: :surname_first, entries: surname.entries }
  }

  none
}

fn Search.match_at(self, at: Size) -> Match? {
  claim every entry in 0..@index.entries.size {
    if @fit(@index.entries[entry].name, at) is some(trail) {
      result is some(found) and @index.allows_for(found, entry, trail)
    }
  }

  guess = @match_with_middle_name(at)
  plain = @longest_match(at) else return guess
  if guess is some(longer) and longer.trail.next_word > plain.trail.next_word { return guess }
  @match_with_surname_first(plain) else plain
}

fn Index.people_of(self, entries: [Size]) -> List<Size> {
  claim every entry in entries { result.has(@entries[entry].person) }

  var people = entries.map(entry => @entries[entry].person)
  people.sort()
  people.dedup()
  people
}

// Returns everyone who has this word in a name.
pub fn Index.people_called(self, key: Str) -> List<Size> {
  claim every list: Roster {
    if @covers(list) {
      every person, listed in list.people {
        if listed.is_called(key) { result.has(person) }
      }
    }
  }

  @people_of(@entries_called(key))
}

// The period after a last initial is part of the mention.
fn Search.span_of(self, at: Size, trail: Trail) -> Span {
  last = trail.next_word - 1
  has_period =
    trail.last_step == :initial and @run.is_letter(last) and @run.after(last).starts_with(".")
  Span {
    start: @run.words[at].span.start,
    end: @run.words[last].span.end + if has_period { 1 } else { 0 },
  }
}

// Returns whether these capitals may belong to what's before them, as in "4B", "D.C." and
// "Exhibit A".
fn Search.may_end_something(self, at: Size) -> Bool {
  start = if at == 0 { 0 } else { @run.words[at - 1].span.end }
  between = @run.passage.unnumbered()[start..@run.words[at].span.start]
  if between.trim_chars(ascii_set(" -")).bytes.last() is some('0'..='9') { return true }
  if at == 0 { return false }
  if not between.char_list().any(char => char.is_space()) { return true }
  previous = @run.words[at - 1].key
  follows_capital =
    previous.char_count() == 1 and @may_be_initials(at - 1) and not @run.ends_abbreviation(at - 1)
  @run.gap_before(at)?.mark is some(:blank | :period)
    and (lettered_things.has(previous) or follows_capital)
}

// Returns whether a word that was taken for initials may well be something else. Among capitals,
// the ME of "CALL ME ALVAREZ" is likelier to be a word.
fn Search.is_doubtful_initial(self, at: Size) -> Bool {
  key = @run.words[at].key
  if key.char_count() > 1 {
    if @index.by_part.has(key) { return false }
    if roster.is_title(key) or words.is_all_capitals(@run.written(at + 1)) { return true }
  }

  @may_end_something(at)
}

// Returns the entries that would fit if a match's doubtful initials weren't part of the name.
fn Search.entries_without_initials(self, at: Size, trail: Trail) -> List<Size> {
  var entries = List<Size>(), next = at + 1
  while trail.initials > 0 and next < trail.next_word and @is_doubtful_initial(next - 1) {
    if @match_at(next) is some(rest) { entries.extend(rest.entries) }
    next += 1
  }

  entries
}

// With no hyphen, "Paul" and an "a" on the next line may be Paula, or Paul and the next word.
// Returns the entries that such a piece of a match names by itself.
fn Search.entries_of_pieces(self, at: Size, found: Match) -> List<Size> {
  var entries = List<Size>()
  for second in at + 1..found.trail.next_word {
    gap = @run.gap_before(second) else continue
    if not (gap.has_line_break and gap.mark == :blank) { continue }
    for piece in @run.words[second - 1..=second] {
      called = @index.entries_called(piece.key)
      if not called.any(entry => found.entries.has(entry)) { entries.append(called) }
    }
  }

  entries
}

pub fn Index.match_at(self, run: Run, at: Size) -> Match? {
  Search { index: self, run }.match_at(at)
}

// `found` is a match at this word.
pub fn Index.mention_of(self, run: Run, at: Size, found: Match) -> Mention {
  search = Search { index: self, run }
  others = search.entries_without_initials(at, found.trail) + search.entries_of_pieces(at, found)
  Mention {
    span: search.span_of(at, found.trail),
    form: found.form,
    people: @people_of(found.entries + others),
  }
}

pub fn Index.may_be_initials(self, run: Run, at: Size) -> Bool {
  Search { index: self, run }.may_be_initials(at)
}

// Returns everyone whose surname could run from this word through one that `may_end_at` accepts.
pub fn Index.people_surnamed(self, run: Run, at: Size, may_end_at: fn(Size) -> Bool) -> List<Size> {
  if not @part_prefixes.has(run.words[at].key.bytes) { return [] }
  search = Search { index: self, run }
  var entries = List<Size>()
  for entry in search.entries_at(at) {
    name = @entries[entry].name
    trail = search.follow(name, Trail { next_word: at }, trail => {
      trail.names_someone() and trail.initials == 0 and may_end_at(trail.next_word - 1)
    }) else continue

    // The list can't say that the Garcia of "Garcia Lopez" isn't a middle name.
    if not trail.has_first_name { entries.push(entry) }
    if trail.is_surname_alone() { entries.append(@entries_called(name.surname())) }
  }

  @people_of(entries)
}

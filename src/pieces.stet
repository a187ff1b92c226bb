// Finds a listed name that's in pieces, such as "L-E-E" or "Al varez".
import ./roster { Roster }
import ./run { Run }
import ./span { Span }
import ./transcript { Passage }
import ./words

// Shorter names are inside too many ordinary words.
pub const min_inner_bytes = 4

// How far apart the pieces of one name or number may be.
const max_gap_bytes = 4

// The words to look for, and whose they are.
pub type Spellings {
  pub readonly people_by_key: Map<Text, List<Size>> = Map(),
  key_prefixes: Set<List<u8>> = Set(),
}

pub data SplitName { span: Span, piece_count: Size, people: List<Size> }

pub fn Spellings.add(edit self, key: Str, person: Size) {
  @people_by_key.get_or_insert(key, []).push_unique(person)
  for size in 1..=key.size { _ = @key_prefixes.add(key.bytes[..size]) }
}

// Has each word that's enough to name someone.
pub fn Spellings.new(list: Roster) -> Spellings {
  var spellings = Spellings {}
  for person, listed in list.people {
    for name in listed.names {
      for part in name.parts {
        if part.role == :main { spellings.add(part.key, person) }
      }
    }
  }

  spellings
}

// Returns whether two pieces of one name or number could have this gap between them. Where a line
// breaks, white space and a line number don't count, since a margin may be any width.
pub fn is_small_gap(passage: Passage, start: Size, end: Size) -> Bool {
  if end - start <= max_gap_bytes { return true }
  var size = 0, has_line_break = false
  for char in passage.unnumbered()[start..end].chars {
    if not char.is_space() { size += char.utf8_size() }
    if size > max_gap_bytes { return false }
    if words.is_line_break(char) { has_line_break = true }
  }

  has_line_break or passage.unnumbered()[start..end] != passage.text[start..end]
}

// Returns the longest name that two or more words spell from `first` on.
pub fn Spellings.split_name(self, run: Run, first: Size) -> SplitName? {
  ahead = run.words[first..]
  if not @key_prefixes.has(ahead[0].key.bytes) { return none }
  var joined = copy ahead[0].key, longest: SplitName? = none
  for at in 1..ahead.size {
    if not @key_prefixes.has(joined.bytes)
        or not is_small_gap(run.passage, ahead[at - 1].span.end, ahead[at].span.start) {
      break
    }

    joined.add(ahead[at].key)
    is_letter_by_letter = joined.size == at + 1
    if @people_by_key.get(joined) is some(people)
        and (joined.size >= min_inner_bytes or is_letter_by_letter) {
      span = Span { start: ahead[0].span.start, end: ahead[at].span.end }
      longest = SplitName { span, piece_count: at + 1, people }
    }
  }

  longest
}

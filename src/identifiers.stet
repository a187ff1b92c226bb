// Finds email addresses, phone numbers and the other kinds of identifiers.
import unicode
import ./identifiers/matching { Identifier, open_ended_at, outermost, overlapping }
import ./identifiers/readings
import ./identifiers/shapes
import ./identifiers/tokens { digits_of, is_alphanumeric, run_end }
import ./roster { Kind }
import ./span { Span }
import ./transcript { Passage }

// Returns the identifiers that begin after white space inside `outer`.
fn starting_inside(passage: Passage, outer: Identifier, kinds: [Kind]) -> List<Identifier> {
  var inside = List<Identifier>(), at = outer.span.start
  within = passage.text[..outer.span.end]
  loop {
    word_end = run_end(within, at, char => not char.is_space())
    at = run_end(within, word_end, char => char.is_space())
    if at == within.size { return inside }
    if passage.is_in_line_number(at) and not outer.owns(at) { continue }
    inner = readings.identifier_skipping_at(passage, at, kinds) else continue

    // The year in "March 3, 2019 District Court" is no house number.
    if not (outer.kind == :date and inner.kind == :address) { inside.push(inner) }
  }
}

fn offered_bytes(found: [Identifier], size: Size) -> List<Bool> {
  var is_offered = List.filled(size, false)
  for identifier in found {
    is_offered[identifier.span.start..identifier.span.end].fill(true)
  }

  is_offered
}

// Returns whether the phrase has a letter or digit that isn't offered yet.
pub fn adds_something(text: Str, span: Span, is_offered: [Bool]) -> Bool {
  unicode.char_indices(text[span.start..span.end])
    .any(((at, char)) => is_alphanumeric(char) and not is_offered[span.start + at])
}

// Returns what else has to be offered, because one of `found` took its start and left its end. The
// "101 1984" of "Room 101 1984-03-03" looks like a phone number.
fn cut_off_by(found: [Identifier], passage: Passage, kinds: [Kind]) -> List<Identifier> {
  text = passage.unnumbered
  var is_offered = offered_bytes(found, text.size), cut_off = List<Identifier>()
  for outer in found {
    for inner in starting_inside(passage, outer, kinds) {
      if not adds_something(text, inner.span, is_offered) { continue }
      is_offered[inner.span.start..inner.span.end].fill(true)
      cut_off.push(inner)
    }
  }

  cut_off
}

// Returns whether a number, or a word that could begin an IBAN or a box, begins at `start`.
fn may_begin_open_ended(text: Str, start: Size) -> Bool {
  if text[start] is not '0'..='9' | 'A'..='Z' | 'p' { return false }
  last = text.get(start - 1) else return true
  if text[start].is_digit() { not last.is_digit() } else { not last.is_letter() }
}

// Returns whether `later` is only the end of a card's number and a short group, such as the 12 of
// "12/27".
fn only_lengthens_card(text: Str, card: Span, later: Span) -> Bool {
  card.start <= later.start < card.end < later.end
    and shapes.card_end(text, card.start) == card.end
    and digits_of(text[card.end..later.end]).size < shapes.group_size
}

// Returns what adds something to `found`.
fn find_open_ended(
  passage: Passage,
  kinds: [Kind],
  found: [Identifier],
  skips_line_numbers: Bool,
) -> List<Identifier> {
  text = if skips_line_numbers { passage.unnumbered } else { passage.text }
  is_offered = offered_bytes(found, text.size)
  var added = List<Identifier>()
  for at in 0..text.size {
    if not may_begin_open_ended(text, at) { continue }
    candidate = if skips_line_numbers {
      readings.match_skipping(passage, at, rest => open_ended_at(rest, at)) else continue
    } else {
      readings.as_read_in(passage, text, open_ended_at(text[at..], at) else continue)
    }

    // It may begin inside another after white space, but not at the 0199 of "555-0199".
    may_begin = not is_offered[at] or (is_offered.get(at - 1) == true and text[at - 1].is_space())
    lengthens_card = overlapping(found, candidate.span)
      .any(other => only_lengthens_card(passage.unnumbered, other.span, candidate.span))
    if kinds.has(candidate.kind)
        and may_begin
        and not lengthens_card
        and adds_something(passage.unnumbered, candidate.span, is_offered) {
      added.push(candidate)
    }
  }

  outermost(added)
}

// An account in groups or a box ends with whatever number comes next, which may be the start of
// another identifier. So they're looked for after the others are `found`, and take nothing from
// those but a line number, such as the 10 that makes a card's number of "1234 5678 9012 34" above
// it.
fn with_open_ended(passage: Passage, kinds: [Kind], found: [Identifier]) -> List<Identifier> {
  firm = found.filter(
    other => other.kind != :account or not passage.is_in_line_number(other.span.end - 1)
  )
  skipping = find_open_ended(passage, kinds, firm, skips_line_numbers: true)
  var others = found + find_open_ended(passage, kinds, found, skips_line_numbers: false)
  others.retain(other => {
    not overlapping(skipping, other.span).any(
      added => added.span.start <= other.span.start and readings.replaces(passage, added, other)
    )
  })

  outermost(others + skipping)
}

// Returns the identifiers in order. Two overlap only where each has something that the other lacks.
pub fn find(passage: Passage, kinds: [Kind]) -> List<Identifier> {
  in_order = Kind.all.filter(kind => kinds.has(kind))
  found = readings.find_both_ways(passage, in_order)
  with_open_ended(passage, kinds, outermost(found + cut_off_by(found, passage, in_order)))
    .flat_map(identifier => readings.with_other_readings(passage, identifier))
}

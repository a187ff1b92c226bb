// Finds email addresses, phone numbers and the other kinds of identifiers, in four steps:
//
// 1. Scan from left to right for the longest match, with line numbers skipped and also without.
// 2. A scan goes on from the end of each match, so a false one can take the start of a real one.
//    Look inside each match for what it cut off.
// 3. An account in groups or a post office box is open-ended: it ends with whatever number comes
//    next, which may be the start of another identifier. So look for those only now.
// 4. Settle the digits that still may be a line number or an identifier's own.
//
// In identifiers/, shapes.stet and addresses.stet say what each kind looks like, matching.stet
// tries them on one text, and readings.stet decides about line numbers.
import ./identifiers/matching { Identifier, outermost, overlapping }
import ./identifiers/readings
import ./identifiers/shapes
import ./identifiers/tokens { digits_of, run_end }
import ./marks { Marks }
import ./roster { Kind }
import ./span { Span }
import ./transcript { Passage }

// Returns the identifiers in order. Two overlap only where each has something that the other lacks.
pub fn find(passage: Passage, kinds: [Kind]) -> List<Identifier> {
  in_order = Kind.all.filter(kind => kinds.has(kind))
  var found = readings.find_both_ways(passage, in_order)
  found = add_cut_off(found, passage, in_order)
  found = add_open_ended(found, passage, in_order)
  found.flat_map(identifier => readings.settle_doubtful_digits(passage, identifier))
}

// Returns the identifiers that begin after white space inside `outer`.
fn starting_inside(passage: Passage, outer: Identifier, kinds: [Kind]) -> List<Identifier> {
  var inside = List<Identifier>(), at = outer.span.start
  within = passage.text[..outer.span.end]
  loop {
    word_end = run_end(within, at, char => not char.is_space())
    at = run_end(within, word_end, char => char.is_space())
    if at == within.size { return inside }
    if passage.is_leading_digit(at) and not outer.owns(at) { continue }
    inner = readings.identifier_skipping_at(passage, at, kinds) else continue

    // The year in "March 3, 2019 District Court" is no house number.
    if not (outer.kind == :date and inner.kind == :address) { inside.push(inner) }
  }
}

fn marks_of(found: [Identifier], passage: Passage) -> Marks {
  Marks.of(passage.text.size, found.map(identifier => identifier.span))
}

// Adds what one of `found` took the start of, and left the end of. The "101 1984" of
// "Room 101 1984-03-03" looks like a phone number.
fn add_cut_off(found: [Identifier], passage: Passage, kinds: [Kind]) -> List<Identifier> {
  var offered = marks_of(found, passage), cut_off = List<Identifier>()
  for outer in found {
    for inner in starting_inside(passage, outer, kinds) {
      if not offered.misses_some_of(passage.unnumbered(), inner.span) { continue }
      offered.add(inner.span)
      cut_off.push(inner)
    }
  }

  outermost(found + cut_off)
}

// Returns whether `later` is only the end of a card's number and a short group, such as the 12 of
// "12/27".
fn only_lengthens_card(text: Str, card: Span, later: Span) -> Bool {
  card.start <= later.start < card.end < later.end
    and shapes.card_end(text, card.start) == card.end
    and digits_of(text[card.end..later.end]).size < shapes.group_size
}

// Returns the open-ended candidates that add something to `found`.
fn worth_adding(
  take candidates: List<Identifier>,
  found: [Identifier],
  passage: Passage,
) -> List<Identifier> {
  if candidates.is_empty() { return [] }
  offered = marks_of(found, passage)
  candidates.retain(candidate => {
    // It may begin inside another after white space, but not at the 0199 of "555-0199".
    at = candidate.span.start
    may_begin =
      not offered.has(at) or (at > 0 and offered.has(at - 1) and passage.text[at - 1].is_space())
    lengthens_card = overlapping(found, candidate.span)
      .any(other => only_lengthens_card(passage.unnumbered(), other.span, candidate.span))
    may_begin
      and not lengthens_card
      and offered.misses_some_of(passage.unnumbered(), candidate.span)
  })

  outermost(candidates)
}

// Adds the accounts in groups and the boxes. They take nothing from what's `found` but a line
// number, such as the 10 that makes a card's number of "1234 5678 9012 34" above it.
fn add_open_ended(found: [Identifier], passage: Passage, kinds: [Kind]) -> List<Identifier> {
  firm = found.filter(
    other => other.kind != :account or not passage.is_leading_digit(other.span.end - 1)
  )
  skipping = worth_adding(readings.open_ended_skipping(passage, kinds), firm, passage)
  var others =
    found + worth_adding(matching.open_ended_as_written(passage.text, kinds), found, passage)
  others.retain(other => {
    not overlapping(skipping, other.span).any(added => {
      added.span.start <= other.span.start and readings.replaces(passage, added, other)
    })
  })

  outermost(others + skipping)
}

// Decides whether the digits that begin a line are a line number, or part of an identifier.
//
// `find_both_ways` first matches with all of them skipped. Those that are in sequence stay skipped,
// and the others are in doubt. `take_in_fitting_digits` gives the identifier each of those that
// it's also whole with, until one doesn't fit. Once every identifier has been found,
// `settle_doubtful_digits` deals with the rest. Both try digits by `rematch_with_digits`.
import unicode
import ../roster { Kind }
import ../span { Span }
import ../transcript { LeadingDigits, Passage, Reading }
import ../words { is_alphanumeric }
import ./addresses
import ./matching { Identifier, identifier_at, max_identifier_bytes, open_ended_at, overlapping }
import ./shapes
import ./tokens { digits_of, run_end }

// Returns whether these digits are a line number even if the identifier is whole with them. A line
// that begins with its own digits isn't numbered. In a splice, the digits above may have been cut
// out.
fn leaves_out(passage: Passage, found: Identifier, digits: LeadingDigits) -> Bool {
  digits.follows is some(above) and not (found.owns(above) and passage.begins_leading_digits(above))
}

// An email address has no space in it, so it's never whole both ways.
fn is_in_doubt(passage: Passage, found: Identifier, digits: LeadingDigits) -> Bool {
  found.kind != :email
    and not found.owns(digits.span.start)
    and not leaves_out(passage, found, digits)
}

// Records the leading digits that were skipped to find an identifier in this reading.
fn with_line_numbers(passage: Passage, reading: Reading, take found: Identifier) -> Identifier {
  found.line_numbers = passage.skipped_in(found.span, reading)
  found
}

// Matches again with one more run of digits read as the identifier's own. Returns none unless it's
// whole that way too.
fn rematch_with_digits(
  passage: Passage,
  found: Identifier,
  digits: Span,
  match_rest: fn(Str) -> Identifier?,
) -> Identifier? {
  Span { start, end } = found.span
  reach = digits.end + passage.text[digits.end..].first_bytes(max_identifier_bytes).size
  said = passage.said(found.span, found.line_numbers) + passage.unnumbered()[end..reach]

  // What lies between its end and the digits is read as it's written, so a blank line still ends
  // it.
  head_end = min(end, digits.start)
  head = said[..head_end - start]
  tail = passage.text[head_end..digits.end] + said[digits.end - start..]
  var other = try match_rest(head + tail)
  if other.span.end < digits.end { return none }

  // "123-45-" and "7 6789" only make a phone number if the last hyphen is dropped.
  if unicode.trim(head).ends_with("-") {
    joined = unicode.trim(head) + tail[..other.span.end - head_end]
    if match_rest(joined)?.span.size() != joined.size { return none }
  }

  other.line_numbers = passage.skipped_in(other.span, :unnumbered)
    .filter(number => number != digits and not found.owns(number.start))
  other
}

// Returns whether `other`, which has these digits, stops too soon to take the place of `found`.
// "4111 1111" and a 9 make an account, which is no reason to drop the rest of a card's number.
fn stops_short(passage: Passage, other: Identifier, found: Identifier, digits: Span) -> Bool {
  if other.span.end >= found.span.end { return false }
  dropped = digits_of(passage.unnumbered()[other.span.end..found.span.end])
  other.kind != found.kind or (other.span.end == digits.end and not dropped.is_empty())
}

// Gives an identifier the leading digits, inside it or just after it, that it's also whole with and
// that aren't a line number. `match_rest` found it, and is given the text from its start.
fn take_in_fitting_digits(
  passage: Passage,
  take found: Identifier,
  match_rest: fn(Str) -> Identifier?,
) -> Identifier {
  reach = min(found.span.start + max_identifier_bytes, passage.text.size)
  for digits in passage.leading_digits_in(Span { start: found.span.start, end: reach }) {
    if is_in_doubt(passage, found, digits) {
      // Going on after a miss would be slow on a page of numbers.
      other = rematch_with_digits(passage, found, digits.span, match_rest) else break
      if stops_short(passage, other, found, digits.span) { break }
      found = other
    }

    if digits.span.start >= found.span.end { break }
  }

  found
}

// Matches across line numbers. `match_rest` is given each reading of the text from `start`.
fn match_skipping(
  passage: Passage,
  start: Size,
  match_rest: fn(Str) -> Identifier?,
) -> Identifier? {
  if match_rest(passage.unnumbered()[start..]) is some(found) {
    return take_in_fitting_digits(
      passage,
      with_line_numbers(passage, :unnumbered, found),
      match_rest,
    )
  }

  // It may need some of the leading digits, though others are line numbers.
  ahead = passage.read_as(:unsequenced)[start..].first_bytes(max_identifier_bytes)
  if passage.unnumbered()[start..].starts_with(ahead) or passage.text[start..].starts_with(ahead) {
    return none
  }

  with_line_numbers(passage, :unsequenced, try match_rest(ahead))
}

fn is_only_margin(passage: Passage, start: Size, end: Size) -> Bool {
  not passage.unnumbered()[start..end].char_list().any(is_alphanumeric)
}

// Returns whether `outer` begins before `inner` only by mistaking a line number for its own digits.
fn begins_too_early(passage: Passage, outer: Identifier, inner: Identifier) -> Bool {
  (start, end) = (outer.span.start, inner.span.start)
  if not passage.is_leading_digit(start) { return false }
  if is_only_margin(passage, start, end) { return true }

  // "2 At 4410 Maple Avenue" looks like one address. In "2 Elm Street 4410 Maple Avenue",
  // "2 May 1984 Maple Avenue" or "2 4th 10 Maple Avenue", what's in between has to be hidden too.
  outer.kind == :address
    and inner.kind == :address
    and digits_of(passage.unnumbered()[start..end]).is_empty()
    and addresses.address_end(passage.text[..end], start) is none
    and shapes.date_end(passage.text, start) is none
}

// Matches what can't do without the digits that stand first on a line, such as "12 Elm Street".
fn identifier_at_leading_digits(passage: Passage, start: Size, kinds: [Kind]) -> Identifier? {
  end = run_end(passage.text, start, char => char.is_digit())
  rest = passage.text[start..end] + passage.unnumbered()[end..].first_bytes(max_identifier_bytes)
  var outer = try identifier_at(rest, start, kinds)
  outer.line_numbers = passage.skipped_in(Span { start: end, end: outer.span.end }, :unnumbered)
  later = matching.scan(passage.unnumbered()[..outer.span.end], end, at => {
    identifier_at(passage.unnumbered()[at..], at, kinds)
  })

  if later.any(inner => begins_too_early(passage, outer, inner)) { return none }
  take_in_fitting_digits(passage, outer, ahead => identifier_at(ahead, start, kinds))
}

pub fn identifier_skipping_at(passage: Passage, start: Size, kinds: [Kind]) -> Identifier? {
  if passage.is_leading_digit(start) { return identifier_at_leading_digits(passage, start, kinds) }
  match_skipping(passage, start, rest => identifier_at(rest, start, kinds))
}

// Returns whether `skipping` has all that matters of `written`, which read line numbers as text.
pub fn replaces(passage: Passage, skipping: Identifier, written: Identifier) -> Bool {
  span = skipping.span
  has_start = span.start <= written.span.start or begins_too_early(passage, written, skipping)

  // The 78 after "06 12 34 56" and a line break may well be the number's end, outside a transcript.
  has_end = written.span.end <= span.end
    or (is_only_margin(passage, span.end, written.span.end)
      and passage.leading_digits_in(Span { start: span.end, end: written.span.end })
        .all(digits => leaves_out(passage, skipping, digits)))
  has_start and has_end
}

// In a list of "12 Elm Street" and "14 Oak Street", skipping the 14 would leave one long address.
fn runs_list_together(passage: Passage, skipping: Identifier, as_written: [Identifier]) -> Bool {
  skipping.kind == :address
    and overlapping(as_written, skipping.span).size > 1
    and not passage.leading_digits_in(skipping.span)
      .all(digits => leaves_out(passage, skipping, digits))
}

// Reads the text with its line numbers skipped, and also as it's written, so that taking digits for
// a line number never loses an identifier.
pub fn find_both_ways(passage: Passage, kinds: [Kind]) -> List<Identifier> {
  var as_written = matching.find_as_written(passage.text, kinds)
  if passage.unnumbered() == passage.text { return as_written }
  var skipping = matching.scan(passage.text, 0, at => identifier_skipping_at(passage, at, kinds))
  skipping.retain(found => not runs_list_together(passage, found, as_written))
  as_written.retain(written => {
    not overlapping(skipping, written.span).any(found => replaces(passage, found, written))
  })

  skipping.retain(found => {
    not overlapping(as_written, found.span).any(written => written.span.holds(found.span))
  })

  skipping + as_written
}

// Finds the accounts in groups and the boxes, across line numbers.
pub fn open_ended_skipping(passage: Passage, kinds: [Kind]) -> List<Identifier> {
  matching.scan_open_ended(passage.unnumbered(), kinds, at => {
    match_skipping(passage, at, rest => open_ended_at(rest, at))
  })
}

// Returns whether these digits are in another identifier that's read in the same phrase, even one
// of a kind that isn't looked for. The phone number "123" and "6789" mustn't leave a 45 between
// them.
fn another_identifier_needs(passage: Passage, found: Identifier, digits: Span) -> Bool {
  Span { start, end } = found.span
  whole = rematch_with_digits(passage, found, digits, rest => identifier_at(rest, start, Kind.all))
  if whole?.span == found.span { return true }

  // Of those that begin further on, a phone number or an account would fit nearly any digits. And
  // "555-010-" with "12 0199" isn't how a Social Security number is written.
  matching.find_as_written(passage.text[start..end], [:ssn, :address]).any(inner => {
    span = inner.span.moved_by(start)
    span.start > start
      and span.holds(digits)
      and not passage.text[span.start..digits.start].has('-')
  })
}

// Gives an identifier the digits still in doubt that another needs, and leaves the rest as line
// numbers. If some end a shorter identifier of the same kind, as 12 does "P.O. Box" before a 345,
// that's returned too.
pub fn settle_doubtful_digits(passage: Passage, take found: Identifier) -> List<Identifier> {
  var shorter = List<Identifier>()
  start = found.span.start
  for digits in passage.leading_digits_in(found.span) {
    if not is_in_doubt(passage, found, digits) { continue }
    reading = rematch_with_digits(passage, found, digits.span, rest => {
      identifier_at(rest, start, [found.kind]) else open_ended_at(rest, start)
    })

    if another_identifier_needs(passage, found, digits.span) {
      found.line_numbers.retain(number => number != digits.span)
      found.key = matching.key_of(found.kind, passage.said(found.span, found.line_numbers))
    } else if reading is some(other) and other.kind == found.kind {
      shorter.push(other)
    }
  }

  shorter + [found]
}

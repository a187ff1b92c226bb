// Finds email addresses, phone numbers and the other kinds of identifiers.
//
// Each `…_end` function is given a position, and returns where its match from there ends.
import unicode
import ./identifiers/addresses
import ./identifiers/shapes
import ./identifiers/tokens { char_at, digits_of, is_alphanumeric, is_digit_at, run_end }
import ./roster { Kind }
import ./span { Span }
import ./transcript { LeadingDigits, Passage }
import ./words

// Two identifiers of one kind are the same if they have the same `key`.
pub data Identifier {
  span: Span,
  kind: Kind,
  key: Text,
  own_digits: List<Int> = [],  // how far into it each run is that only looks like a line number
}

// Twice the longest email address. Without a limit, a long run of hex would take quadratic time.
const max_identifier_bytes = 512

fn with_plain_marks(text: Str) -> Text {
  var plain = ""
  for char in text.chars {
    plain.push_char(
      if words.is_hyphen(char) { '-' } else if words.is_apostrophe(char) { '\'' } else { char }
    )
  }

  plain
}

pub fn key_of(kind: Kind, phrase: Str) -> Text {
  lower = unicode.lower(unicode.nfc(phrase))
  pieces = unicode
    .split_where(lower, char => not is_alphanumeric(char))
    .filter(piece => not piece.is_empty())
  match kind {
    :email => unicode.words(with_plain_marks(lower).replace(">", "")).join("")
    :phone => {
      // +1 555 010 0199 is 555 010 0199.
      digits = digits_of(phrase)
      if digits.size == 11 { digits.trim_prefix("1") } else { digits }
    }
    :ssn | :account => pieces.join("")
    :address if lower.starts_with("p") and pieces.join("").cut_text("box") is (_, some(number)) =>
      "box {number}"
    :date | :address => pieces.join(" ")
  }
}

fn match_end(kind: Kind, text: Str, start: Size) -> Size? {
  match kind {
    :email => shapes.email_end(text, start)
    :phone => shapes.phone_end(text, start)
    :ssn => shapes.ssn_end(text, start)
    :account => shapes.account_end(text, start)
    :date => shapes.date_end(text, start)
    :address => addresses.address_end(text, start)
  }
}

// Matches at the start of `rest`, which is at `start`. The longest match wins, and then the first
// kind.
fn identifier_at(rest: Str, start: Size, kinds: [Kind]) -> Identifier? {
  ahead = rest.first_bytes(max_identifier_bytes)
  var size = 0, longest: Kind? = none
  for kind in kinds {
    if match_end(kind, ahead, 0) is some(end) and end > size { (size, longest) = (end, kind) }
  }

  kind = try longest
  Identifier { span: Span { start, end: start + size }, kind, key: key_of(kind, ahead[..size]) }
}

// Matches a word that has a space and another word after it. That's most of any text, and no
// identifier but "March the 3rd" begins that way, so it saves trying every kind.
fn plain_word_end(text: Str, start: Size) -> Size? {
  end = run_end(text, start, words.is_letter)
  is_plain = end > start
    and text.get(end) == ' '
    and char_at(text, end + 1) is some(next)
    and words.is_letter(next)
    and not (next is 't' | 'T' and shapes.month_end(text, start) is not none)
  if is_plain { end } else { none }
}

// Tries `match_at` wherever an identifier could begin. The matches are in order, and don't overlap.
fn scan(text: Str, start: Size, match_at: fn(Size) -> Identifier?) -> List<Identifier> {
  var found = List<Identifier>(), at = start
  while text.decode_char(at) is some((char, size)) {
    if not (is_alphanumeric(char) or char is '+' | '(') {
      at += size
    } else if plain_word_end(text, at) is some(end) {
      at = end
    } else if match_at(at) is some(identifier) {
      at = identifier.span.end
      found.push(identifier)
    } else if char.is_digit() {
      at = run_end(text, at, next => next.is_digit())
    } else {
      at = max(run_end(text, at, words.is_letter), at + size)
    }
  }

  found
}

// Records the leading digits in an identifier that was found in `reading`, a text of the passage.
fn as_read_in(passage: Passage, reading: Str, found: Identifier) -> Identifier {
  Identifier { ..found, own_digits: passage.own_digits(found.span, reading) }
}

// Reads all digits as ordinary text.
fn find_as_written(text: Str, kinds: [Kind]) -> List<Identifier> {
  scan(text, 0, at => identifier_at(text[at..], at, kinds))
}

fn Identifier.owns(self, at: Int) -> Bool { @own_digits.has(at - @span.start) }

// Returns whether these digits are a line number even if the identifier is whole with them. A line
// that begins with its own digits isn't numbered.
fn Identifier.leaves_out(self, digits: LeadingDigits) -> Bool {
  digits.follows is some(above) and not @owns(above)
}

// An email address has no space in it, so it's never whole both ways.
fn Identifier.is_in_doubt(self, digits: LeadingDigits) -> Bool {
  @kind != :email and not @owns(digits.span.start) and not @leaves_out(digits)
}

// Returns the identifier with these digits read as its own, if it's whole that way too.
fn with_digits(
  passage: Passage,
  found: Identifier,
  digits: Span,
  match_rest: fn(Str) -> Identifier?,
) -> Identifier? {
  start = found.span.start
  reach = digits.end + passage.text[digits.end..].first_bytes(max_identifier_bytes).size
  said = passage.said(Span { start, end: reach }, found.own_digits)

  // What lies between its end and the digits is read as it's written, so a blank line still ends
  // it.
  head_end = min(found.span.end, digits.start)
  head = said[..head_end - start]
  tail = passage.text[head_end..digits.end] + said[digits.end - start..]
  other = try match_rest(head + tail)
  if other.span.end < digits.end { return none }

  // "123-45-" and "7 6789" only make a phone number if the last hyphen is dropped.
  if unicode.trim(head).ends_with("-") {
    joined = unicode.trim(head) + tail[..other.span.end - head_end]
    if match_rest(joined)?.span.size() != joined.size { return none }
  }

  earlier = found.own_digits.filter(offset => offset < other.span.size())
  Identifier { ..other, own_digits: earlier + [digits.start - start] }
}

// Returns whether `other`, which has these digits, stops too soon to take the place of `found`.
// "4111 1111" and a 9 make an account, which is no reason to drop the rest of a card's number.
fn stops_short(passage: Passage, other: Identifier, found: Identifier, digits: Span) -> Bool {
  if other.span.end >= found.span.end { return false }
  dropped = digits_of(passage.unnumbered[other.span.end..found.span.end])
  other.kind != found.kind or (other.span.end == digits.end and not dropped.is_empty())
}

// Gives an identifier the leading digits, inside it or just after it, that it's also whole with and
// that aren't a line number. `match_rest` found it, and is given the text from its start.
fn with_own_digits(
  passage: Passage,
  take found: Identifier,
  match_rest: fn(Str) -> Identifier?,
) -> Identifier {
  reach = min(found.span.start + max_identifier_bytes, passage.text.size)
  for digits in passage.leading_digits_in(Span { start: found.span.start, end: reach }) {
    if found.is_in_doubt(digits) {
      // Going on after a miss would be slow on a page of numbers. `with_other_readings` has the
      // rest.
      other = with_digits(passage, found, digits.span, match_rest) else break
      if stops_short(passage, other, found, digits.span) { break }
      found = other
    }

    if digits.span.start >= found.span.end { break }
  }

  found
}

// Matches across line numbers. `match_rest` is given each reading of the text from `start`.
fn match_skipping(
  passage: Passage,
  start: Size,
  match_rest: fn(Str) -> Identifier?,
) -> Identifier? {
  if match_rest(passage.unnumbered[start..]) is some(found) {
    return with_own_digits(passage, found, match_rest)
  }

  // It may need some of the leading digits, though others are line numbers.
  ahead = passage.unsequenced[start..].first_bytes(max_identifier_bytes)
  if passage.unnumbered[start..].starts_with(ahead) or passage.text[start..].starts_with(ahead) {
    return none
  }

  as_read_in(passage, passage.unsequenced, try match_rest(ahead))
}

fn is_only_margin(passage: Passage, start: Size, end: Size) -> Bool {
  not passage.unnumbered[start..end].char_list().any(is_alphanumeric)
}

// Returns whether `outer` begins before `inner` only by mistaking a line number for its own digits.
fn begins_too_early(passage: Passage, outer: Identifier, inner: Identifier) -> Bool {
  (start, end) = (outer.span.start, inner.span.start)
  if not passage.is_in_line_number(start) { return false }
  if is_only_margin(passage, start, end) { return true }

  // "2 At 4410 Maple Avenue" looks like one address. In "2 Elm Street 4410 Maple Avenue",
  // "2 May 1984 Maple Avenue" or "2 4th 10 Maple Avenue", what's in between has to be hidden too.
  outer.kind == :address
    and inner.kind == :address
    and digits_of(passage.unnumbered[start..end]).is_empty()
    and addresses.address_end(passage.text[..end], start) is none
    and shapes.date_end(passage.text, start) is none
}

// Matches what can't do without the digits that stand first on a line, such as "12 Elm Street".
fn identifier_at_line_number(passage: Passage, start: Size, kinds: [Kind]) -> Identifier? {
  end = run_end(passage.text, start, char => char.is_digit())
  rest = passage.text[start..end] + passage.unnumbered[end..].first_bytes(max_identifier_bytes)
  outer = Identifier { ..try identifier_at(rest, start, kinds), own_digits: [0] }
  later = scan(passage.unnumbered[..outer.span.end], end, at => {
    identifier_at(passage.unnumbered[at..], at, kinds)
  })

  if later.any(inner => begins_too_early(passage, outer, inner)) { return none }
  with_own_digits(passage, outer, ahead => identifier_at(ahead, start, kinds))
}

fn identifier_skipping_at(passage: Passage, start: Size, kinds: [Kind]) -> Identifier? {
  if passage.is_in_line_number(start) { return identifier_at_line_number(passage, start, kinds) }
  match_skipping(passage, start, rest => identifier_at(rest, start, kinds))
}

// Returns whether `skipping` has all that matters of `written`, which read line numbers as text.
fn replaces(passage: Passage, skipping: Identifier, written: Identifier) -> Bool {
  span = skipping.span
  has_start = span.start <= written.span.start or begins_too_early(passage, written, skipping)

  // The 78 after "06 12 34 56" and a line break may well be the number's end, outside a transcript.
  has_end = written.span.end <= span.end
    or (is_only_margin(passage, span.end, written.span.end)
      and passage.leading_digits_in(Span { start: span.end, end: written.span.end })
        .all(digits => skipping.leaves_out(digits)))
  has_start and has_end
}

// `found` has to be in order, with none inside another.
fn overlapping(found: [Identifier], span: Span) -> [Identifier] {
  rest = found[found.partition_point(other => other.span.end <= span.start)..]
  rest[..rest.partition_point(other => other.span.start < span.end)]
}

// In a list of "12 Elm Street" and "14 Oak Street", skipping the 14 would leave one long address.
fn runs_list_together(passage: Passage, skipping: Identifier, as_written: [Identifier]) -> Bool {
  skipping.kind == :address
    and overlapping(as_written, skipping.span).size > 1
    and not passage.leading_digits_in(skipping.span).all(digits => skipping.leaves_out(digits))
}

// Reads the text with its line numbers skipped, and also as it's written, so that taking digits for
// a line number never loses an identifier.
fn find_both_ways(passage: Passage, kinds: [Kind]) -> List<Identifier> {
  var as_written =
    find_as_written(passage.text, kinds).map(found => as_read_in(passage, passage.text, found))
  if passage.unnumbered == passage.text { return as_written }
  var skipping = scan(passage.text, 0, at => identifier_skipping_at(passage, at, kinds))
  skipping.retain(found => not runs_list_together(passage, found, as_written))
  as_written.retain(written => {
    not overlapping(skipping, written.span).any(found => replaces(passage, found, written))
  })

  skipping.retain(found => {
    not overlapping(as_written, found.span).any(written => written.span.holds(found.span))
  })

  skipping + as_written
}

// Returns the identifiers that begin after white space inside `outer`.
fn starting_inside(passage: Passage, outer: Identifier, kinds: [Kind]) -> List<Identifier> {
  var inside = List<Identifier>(), at = outer.span.start
  within = passage.text[..outer.span.end]
  loop {
    word_end = run_end(within, at, char => not char.is_space())
    at = run_end(within, word_end, char => char.is_space())
    if at == within.size { return inside }
    if passage.is_in_line_number(at) and not outer.owns(at) { continue }
    inner = identifier_skipping_at(passage, at, kinds) else continue

    // The year in "March 3, 2019 District Court" is no house number.
    if not (outer.kind == :date and inner.kind == :address) { inside.push(inner) }
  }
}

fn offered_bytes(found: [Identifier], size: Size) -> List<Bool> {
  var is_offered = List.filled(size, false)
  for identifier in found {
    is_offered[identifier.span.start..identifier.span.end].fill(true)
  }

  is_offered
}

// Returns whether the phrase has a letter or digit that isn't offered yet.
pub fn adds_something(text: Str, span: Span, is_offered: [Bool]) -> Bool {
  unicode.char_indices(text[span.start..span.end])
    .any(((at, char)) => is_alphanumeric(char) and not is_offered[span.start + at])
}

// Returns what else has to be offered, because one of `found` took its start and left its end. The
// "101 1984" of "Room 101 1984-03-03" looks like a phone number.
fn cut_off_by(found: [Identifier], passage: Passage, kinds: [Kind]) -> List<Identifier> {
  text = passage.unnumbered
  var is_offered = offered_bytes(found, text.size), cut_off = List<Identifier>()
  for outer in found {
    for inner in starting_inside(passage, outer, kinds) {
      if not adds_something(text, inner.span, is_offered) { continue }
      is_offered[inner.span.start..inner.span.end].fill(true)
      cut_off.push(inner)
    }
  }

  cut_off
}

// Puts them in order, and leaves out any that's inside another.
fn outermost(take found: List<Identifier>) -> List<Identifier> {
  var longest = List<Identifier>()
  found.sort_by(identifier => (identifier.span.start, -identifier.span.end))
  for identifier in take found {
    if longest.last() is some(last) and last.span.holds(identifier.span) { continue }
    longest.push(identifier)
  }

  longest
}

// Returns whether a number, or a word that could begin an IBAN or a box, begins at `start`.
fn may_begin_open_ended(text: Str, start: Size) -> Bool {
  if text[start] is not '0'..='9' | 'A'..='Z' | 'p' { return false }
  last = text.get(start - 1) else return true
  if text[start].is_digit() { not last.is_digit() } else { not last.is_letter() }
}

// Matches an account in groups or a post office box at the start of `rest`, which is at `start`.
fn open_ended_at(rest: Str, start: Size) -> Identifier? {
  ahead = rest.first_bytes(max_identifier_bytes)
  (kind, size) = if is_digit_at(ahead, 0) {
    (Kind.account, try shapes.digit_groups_end(ahead, 0))
  } else if shapes.iban_end(ahead, 0) is some(end) {
    (Kind.account, end)
  } else {
    (Kind.address, try addresses.box_end(ahead, 0))
  }

  Identifier { span: Span { start, end: start + size }, kind, key: key_of(kind, ahead[..size]) }
}

// Returns whether `later` is only the end of a card's number and a short group, such as the 12 of
// "12/27".
fn only_lengthens_card(text: Str, card: Span, later: Span) -> Bool {
  card.start <= later.start < card.end < later.end
    and shapes.card_end(text, card.start) == card.end
    and digits_of(text[card.end..later.end]).size < shapes.group_size
}

// Returns what adds something to `found`.
fn find_open_ended(
  passage: Passage,
  kinds: [Kind],
  found: [Identifier],
  skips_line_numbers: Bool,
) -> List<Identifier> {
  text = if skips_line_numbers { passage.unnumbered } else { passage.text }
  is_offered = offered_bytes(found, text.size)
  var added = List<Identifier>()
  for at in 0..text.size {
    if not may_begin_open_ended(text, at) { continue }
    candidate = if skips_line_numbers {
      match_skipping(passage, at, rest => open_ended_at(rest, at)) else continue
    } else {
      as_read_in(passage, text, open_ended_at(text[at..], at) else continue)
    }

    // It may begin inside another after white space, but not at the 0199 of "555-0199".
    may_begin = not is_offered[at] or (is_offered.get(at - 1) == true and text[at - 1].is_space())
    lengthens_card = overlapping(found, candidate.span)
      .any(other => only_lengthens_card(passage.unnumbered, other.span, candidate.span))
    if kinds.has(candidate.kind)
        and may_begin
        and not lengthens_card
        and adds_something(passage.unnumbered, candidate.span, is_offered) {
      added.push(candidate)
    }
  }

  outermost(added)
}

// An account in groups or a box ends with whatever number comes next, which may be the start of
// another identifier. So they're looked for after the others are `found`, and take nothing from
// those but a line number, such as the 10 that makes a card's number of "1234 5678 9012 34" above
// it.
fn with_open_ended(passage: Passage, kinds: [Kind], found: [Identifier]) -> List<Identifier> {
  firm = found.filter(
    other => other.kind != :account or not passage.is_in_line_number(other.span.end - 1)
  )
  skipping = find_open_ended(passage, kinds, firm, skips_line_numbers: true)
  var others = found + find_open_ended(passage, kinds, found, skips_line_numbers: false)
  others.retain(other => {
    not overlapping(skipping, other.span)
      .any(added => added.span.start <= other.span.start and replaces(passage, added, other))
  })

  outermost(others + skipping)
}

// Returns whether these digits are in another identifier that's read in the same phrase, even one
// of a kind that isn't looked for. The phone number "123" and "6789" mustn't leave a 45 between
// them.
fn is_in_another(passage: Passage, found: Identifier, digits: Span) -> Bool {
  Span { start, end } = found.span
  whole = with_digits(passage, found, digits, rest => identifier_at(rest, start, Kind.all))
  if whole?.span == found.span { return true }

  // Of those that begin further on, a phone number or an account would fit nearly any digits. And
  // "555-010-" with "12 0199" isn't how a Social Security number is written.
  find_as_written(passage.text[start..end], [:ssn, :address]).any(inner => {
    span = inner.span.moved_by(start)
    span.start > start
      and span.holds(digits)
      and not passage.text[span.start..digits.start].has('-')
  })
}

// Deals with the digits that are still in doubt. If some end a shorter identifier of the same kind,
// as 12 does "P.O. Box" before a 345, that's returned too.
fn with_other_readings(passage: Passage, take found: Identifier) -> List<Identifier> {
  var shorter = List<Identifier>()
  start = found.span.start
  for digits in passage.leading_digits_in(found.span) {
    if not found.is_in_doubt(digits) { continue }
    reading = with_digits(passage, found, digits.span, rest => {
      identifier_at(rest, start, [found.kind]) else open_ended_at(rest, start)
    })

    if is_in_another(passage, found, digits.span) {
      found.own_digits.push(digits.span.start - start)
      found.key = key_of(found.kind, passage.said(found.span, found.own_digits))
    } else if reading is some(other) and other.kind == found.kind {
      shorter.push(other)
    }
  }

  shorter + [found]
}

// Returns the identifiers in order. Two overlap only where each has something that the other lacks.
pub fn find(passage: Passage, kinds: [Kind]) -> List<Identifier> {
  in_order = Kind.all.filter(kind => kinds.has(kind))
  found = find_both_ways(passage, in_order)
  with_open_ended(passage, kinds, outermost(found + cut_off_by(found, passage, in_order)))
    .flat_map(identifier => with_other_readings(passage, identifier))
}

// What an identifier is, when two are the same, and how they're matched in one text, read just as
// it's given.
import unicode
import ../roster { Kind }
import ../span { Span }
import ../words { is_alphanumeric }
import ./addresses
import ./shapes
import ./tokens { char_at, digits_of, is_digit_at, run_end }

// Two identifiers of one kind are the same if they have the same `key`.
pub data Identifier { span: Span, kind: Kind, key: Text, line_numbers: List<Span> = [] }

// Twice the longest email address. Without a limit, a long run of hex would take quadratic time.
pub const max_identifier_bytes = 512

// Returns whether the leading digits that start here are part of it, and not a line number.
pub fn Identifier.owns(self, at: Int) -> Bool {
  @span.start <= at < @span.end and not @line_numbers.any(number => number.start == at)
}

fn with_plain_marks(text: Str) -> Text {
  var plain = ""
  for char in text.chars {
    plain.push_char(
      if words.is_hyphen(char) { '-' } else if words.is_apostrophe(char) { '\'' } else { char }
    )
  }

  plain
}

pub fn key_of(kind: Kind, phrase: Str) -> Text {
  lower = unicode.lower(unicode.nfc(phrase))
  pieces = unicode
    .split_where(lower, char => not is_alphanumeric(char))
    .filter(piece => not piece.is_empty())
  match kind {
    :email => unicode.words(with_plain_marks(lower).replace(">", "")).join("")
    :phone => {
      // +1 555 010 0199 is 555 010 0199.
      digits = digits_of(phrase)
      if digits.size == 11 { digits.trim_prefix("1") } else { digits }
    }
    :ssn | :account => pieces.join("")
    :address if lower.starts_with("p") and pieces.join("").cut_text("box") is (_, some(number)) =>
      "box {number}"
    :date | :address => pieces.join(" ")
  }
}

fn match_end(kind: Kind, text: Str, start: Size) -> Size? {
  match kind {
    :email => shapes.email_end(text, start)
    :phone => shapes.phone_end(text, start)
    :ssn => shapes.ssn_end(text, start)
    :account => shapes.account_end(text, start)
    :date => shapes.date_end(text, start)
    :address => addresses.address_end(text, start)
  }
}

// Matches at the start of `rest`, which is at `start`. The longest match wins, and then the first
// kind.
pub fn identifier_at(rest: Str, start: Size, kinds: [Kind]) -> Identifier? {
  ahead = rest.first_bytes(max_identifier_bytes)
  var size = 0, longest: Kind? = none
  for kind in kinds {
    if match_end(kind, ahead, 0) is some(end) and end > size { (size, longest) = (end, kind) }
  }

  kind = try longest
  Identifier { span: Span { start, end: start + size }, kind, key: key_of(kind, ahead[..size]) }
}

// Matches an account in groups or a post office box at the start of `rest`, which is at `start`.
pub fn open_ended_at(rest: Str, start: Size) -> Identifier? {
  ahead = rest.first_bytes(max_identifier_bytes)
  (kind, size) = if is_digit_at(ahead, 0) {
    (Kind.account, try shapes.digit_groups_end(ahead, 0))
  } else if shapes.iban_end(ahead, 0) is some(end) {
    (Kind.account, end)
  } else {
    (Kind.address, try addresses.box_end(ahead, 0))
  }

  Identifier { span: Span { start, end: start + size }, kind, key: key_of(kind, ahead[..size]) }
}

// Matches a word that has a space and another word after it. That's most of any text, and no
// identifier but "March the 3rd" begins that way, so it saves trying every kind.
fn plain_word_end(text: Str, start: Size) -> Size? {
  end = run_end(text, start, words.is_letter)
  is_plain = end > start
    and text.get(end) == ' '
    and char_at(text, end + 1) is some(next)
    and words.is_letter(next)
    and not (next is 't' | 'T' and shapes.month_end(text, start) is not none)
  if is_plain { end } else { none }
}

// Tries `match_at` wherever an identifier could begin. The matches are in order, and don't overlap.
pub fn scan(text: Str, start: Size, match_at: fn(Size) -> Identifier?) -> List<Identifier> {
  var found = List<Identifier>(), at = start
  while text.decode_char(at) is some((char, size)) {
    if not (is_alphanumeric(char) or char is '+' | '(') {
      at += size
    } else if plain_word_end(text, at) is some(end) {
      at = end
    } else if match_at(at) is some(identifier) {
      at = identifier.span.end
      found.push(identifier)
    } else if char.is_digit() {
      at = run_end(text, at, next => next.is_digit())
    } else {
      at = max(run_end(text, at, words.is_letter), at + size)
    }
  }

  found
}

// Returns whether a number, or a word that could begin an IBAN or a box, begins at `start`.
fn may_begin_open_ended(text: Str, start: Size) -> Bool {
  if text[start] is not '0'..='9' | 'A'..='Z' | 'p' { return false }
  last = text.get(start - 1) else return true
  if text[start].is_digit() { not last.is_digit() } else { not last.is_letter() }
}

// Tries `match_at` wherever an account in groups or a box could begin, even inside the last match.
pub fn scan_open_ended(
  text: Str,
  kinds: [Kind],
  match_at: fn(Size) -> Identifier?,
) -> List<Identifier> {
  var found = List<Identifier>()
  for at in 0..text.size {
    if not may_begin_open_ended(text, at) { continue }
    if match_at(at) is some(identifier) and kinds.has(identifier.kind) { found.push(identifier) }
  }

  found
}

// Reads all digits as ordinary text.
pub fn find_as_written(text: Str, kinds: [Kind]) -> List<Identifier> {
  scan(text, 0, at => identifier_at(text[at..], at, kinds))
}

// Finds the accounts in groups and the boxes, with all digits read as ordinary text.
pub fn open_ended_as_written(text: Str, kinds: [Kind]) -> List<Identifier> {
  scan_open_ended(text, kinds, at => open_ended_at(text[at..], at))
}

// `found` has to be in order, with none inside another.
pub fn overlapping(found: [Identifier], span: Span) -> [Identifier] {
  rest = found[found.partition_point(other => other.span.end <= span.start)..]
  rest[..rest.partition_point(other => other.span.start < span.end)]
}

// Puts them in order, and leaves out any that's inside another.
pub fn outermost(take found: List<Identifier>) -> List<Identifier> {
  var longest = List<Identifier>()
  found.sort_by(identifier => (identifier.span.start, -identifier.span.end))
  for identifier in take found {
    if longest.last() is some(last) and last.span.holds(identifier.span) { continue }
    longest.push(identifier)
  }

  longest
}

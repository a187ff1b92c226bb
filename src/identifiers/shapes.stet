// The shape of each kind of identifier but an address: Social Security and phone numbers, accounts,
// email addresses and dates.
import ../words { is_alphanumeric }
import ./tokens {
  char_at, char_before, digits_end, group_gap_end, hyphen_end, is_blank, is_digit_at,
  is_joining_hyphen, is_word_char, line_break_end, listed_word_end, ordinal_endings, run_end,
  space_end, wrapped_hyphen_end,
}

// In a shape, 9 is a digit and a dash is a separator.
const ssn_shapes: List<Text> = ["999-99-9999", "999999999"]

const phone_shapes: List<Text> = [
  "9-999-999-9999", "999-999-9999", "999-9999999", "99999999999", "9999999999", "999-9999",
]

const card_shapes: List<Text> = ["9999-9999-9999-9999", "9999-999999-99999"]

const months: List<Text> = [
  "january", "february", "march", "april", "may", "june", "july", "august", "september", "october",
  "november", "december",
]

// ITU-T E.164 allows 15 digits.
const min_phone_digits = 8
const max_phone_digits = 15
const min_account_digits = 6
const min_account_groups = 3
pub const group_size = 4

// Matches what may stand between two groups of digits, such as ") " or a dash and a line break.
fn separator_end(text: Str, start: Size) -> Size? {
  var at = start
  for _ in 0..3 {
    if line_break_end(text, at) is some(end) { return end }
    (char, size) = text.decode_char(at) else break
    if not (is_blank(char) or words.is_hyphen(char) or char is '.' | '(' | ')' | '/') { break }
    at += size
  }

  if at > start { at } else { none }
}

// A line may break once inside a group of digits, but a column of numbers isn't a match.
fn shape_end(text: Str, start: Size, shape: Str) -> Size? {
  var at = start, is_broken = false
  for symbol in shape.bytes {
    if symbol == '-' {
      at = try separator_end(text, at)
      continue
    }

    if at > start and not is_broken and not is_digit_at(text, at) {
      at = try line_break_end(text, hyphen_end(text, at) else at)
      is_broken = true
    }

    if not is_digit_at(text, at) { return none }
    at += 1
  }

  if is_digit_at(text, at) { none } else { at }
}

fn any_shape_end(text: Str, start: Size, shapes: [Text]) -> Size? {
  if not is_digit_at(text, start) { return none }
  shapes.filter_map(shape => shape_end(text, start, shape)).max()
}

pub fn ssn_end(text: Str, start: Size) -> Size? { any_shape_end(text, start, ssn_shapes) }

pub fn card_end(text: Str, start: Size) -> Size? { any_shape_end(text, start, card_shapes) }

// Numbers that begin with + or 0 are grouped in too many ways to list.
fn grouped_phone_end(text: Str, start: Size) -> Size? {
  var at = start, digits = 0, end: Size? = none
  while is_digit_at(text, at) {
    group_end = run_end(text, at, char => char.is_digit())
    digits += group_end - at
    if digits > max_phone_digits { break }
    if digits >= min_phone_digits { end = group_end }
    at = separator_end(text, group_end) else break

    // Once it's as long as most numbers, the next line or sentence isn't part of it.
    between = text[group_end..at]
    if digits >= 10 and (between.contains(". ") or words.has_line_break(between)) { break }
  }

  end
}

pub fn phone_end(text: Str, start: Size) -> Size? {
  if text[start] == '+' { return grouped_phone_end(text, start + 1) }
  if text[start] == '(' and is_digit_at(text, start + 1) {
    end = try phone_end(text, start + 1)
    return if text[start..end].has(')') { end } else { none }
  }

  // The shapes would stop at the 020 7946 of 020 7946 0958.
  is_grouped = text[start] == '0' and numeric_date_end(text, start) is none
  grouped = if is_grouped { grouped_phone_end(text, start) } else { none }
  grouped else any_shape_end(text, start, phone_shapes)
}

// Matches an account's groups of four. The last may be shorter, and has a digit in it.
fn groups_end(text: Str, start: Size, belongs: fn(Char) -> Bool) -> Size? {
  var at = start, groups = 0, is_broken = false, end: Size? = none
  loop {
    var group_end = run_end(text, at, belongs), size = group_end - at

    // Only the first line break may be inside a group, or a column of numbers would be a match.
    if not is_broken and shape_end(text, at, "9999") is some(whole_end) {
      (group_end, size) = (whole_end, group_size)
    }

    // The 3 of "3rd" isn't a group.
    begins_word = size < group_size and text.get(group_end) is some('A'..='Z' | 'a'..='z')
    if size > group_size or begins_word { return end }
    groups += 1
    if groups >= min_account_groups and text.bytes[at..group_end].any(byte => byte.is_digit()) {
      end = group_end
    }

    if size < group_size { return end }
    next = group_gap_end(text, group_end) else return end
    if run_end(text[..next], at, char => not words.is_line_break(char)) < next { is_broken = true }
    at = next
  }
}

// Matches "1234 5678 9012", but doesn't lengthen a card's number.
pub fn digit_groups_end(text: Str, start: Size) -> Size? {
  if card_end(text, start) is not none { return none }
  groups_end(text, start, char => char.is_digit())
}

// Matches "GB29 NWBK 6016 1331 9268 19".
pub fn iban_end(text: Str, start: Size) -> Size? {
  if text.bytes[start..] is not ['A'..='Z', 'A'..='Z', '0'..='9', '0'..='9', ..] { return none }
  groups_end(
    text,
    try group_gap_end(text, start + group_size),
    char => char is 'A'..='Z' | '0'..='9',
  )
}

// Matches a card's number, or letters, digits and dashes with enough digits among them.
pub fn account_end(text: Str, start: Size) -> Size? {
  if card_end(text, start) is some(end) { return end }
  var end = run_end(text, start, is_alphanumeric)
  if end == start { return none }
  while wrapped_hyphen_end(text, end) is some(next) {
    next_end = run_end(text, next, is_alphanumeric)
    if next_end == next { break }
    end = next_end
  }

  if text.bytes[start..end].count(byte => byte.is_digit()) >= min_account_digits {
    end
  } else {
    none
  }
}

fn is_mailbox_char(char: Char) -> Bool {
  is_word_char(char) or words.is_apostrophe(char) or char is '.' | '_' | '+' | '%'
}

fn is_domain_char(char: Char) -> Bool { is_word_char(char) or char == '.' }

fn is_whole_domain(domain: Str) -> Bool {
  domain.trim_chars(".").cut_last('.') is (_, some(ending))
    and ending.size >= 2
    and not (char_before(ending, ending.size) is some(last) and is_joining_hyphen(last))
}

// Matches all up to `limit`, but for any periods and dashes at its end.
fn domain_end(text: Str, start: Size, limit: Size) -> Size? {
  var end = limit
  while char_before(text, end) is some(last) and (is_joining_hyphen(last) or last == '.') {
    end -= last.utf8_size()
  }

  if is_whole_domain(text[start..end].trim()) { end } else { none }
}

// A line may break wherever it's plain that the address hasn't ended.
pub fn email_end(text: Str, start: Size) -> Size? {
  var at = run_end(text, start, is_mailbox_char)
  if at == start or not is_alphanumeric(try char_at(text, start)) { return none }
  if line_break_end(text, at) is some(next) {
    goes_on = char_before(text, at) is some(last) and (is_joining_hyphen(last) or last == '_')
    at = if goes_on { run_end(text, next, is_mailbox_char) } else { next }
  }

  if text.get(at) != '@' { return none }
  line_end = run_end(text, at + 1, is_domain_char)
  if not is_whole_domain(text[at + 1..line_end])
      and line_break_end(text, line_end) is some(next)
      and domain_end(text, at + 1, run_end(text, next, is_domain_char)) is some(end) {
    return end
  }

  domain_end(text, at + 1, line_end)
}

// Matches 3/4/19, 03.04.2019 or 2019-04-03, but not the start of 06.12.34.56.78.
fn numeric_date_end(text: Str, start: Size) -> Size? {
  first_end = try digits_end(text, start, 1, 4)
  (separator, size) = try text.decode_char(first_end)
  if not (separator is '/' | '.' or words.is_hyphen(separator)) { return none }
  second = line_break_end(text, first_end + size) else (first_end + size)
  second_end = try digits_end(text, second, 1, 2)
  if char_at(text, second_end) != separator { return none }
  third = line_break_end(text, second_end + size) else (second_end + size)
  end = try digits_end(text, third, 1, 4)
  if char_at(text, end) == separator and is_digit_at(text, end + size) { return none }
  if (first_end - start, end - third) is (4, 1 | 2) | (1 | 2, 2 | 4) { end } else { none }
}

pub fn month_end(text: Str, start: Size) -> Size? {
  end = run_end(text, start, words.is_letter)
  if not 3 <= end - start <= "september".size { return none }
  word = text[start..end].lower_ascii()
  if months.any(month => month.starts_with(word)) { end } else { none }
}

fn day_end(text: Str, start: Size) -> Size? {
  end = try digits_end(text, start, 1, 2)
  listed_word_end(text, end, ordinal_endings) else end
}

// Matches what stands between two parts of a date, which may be nothing or have some of `fillers`.
fn date_gap_end(text: Str, start: Size, fillers: [Text]) -> Size? {
  bare = if text.get(start) == ',' { start + 1 } else { start }
  var at = space_end(text, start) else separator_end(text, start) else bare
  while listed_word_end(text, at, fillers) is some(end) { at = try space_end(text, end) }
  at
}

// Matches 1984 or '84, with the gap before it.
fn year_end(text: Str, start: Size) -> Size? {
  at = try date_gap_end(text, start, ["of"])
  (first, size) = try text.decode_char(at)
  if words.is_apostrophe(first) {
    digits_end(text, at + size, 2, 2)
  } else {
    digits_end(text, at, 4, 4)
  }
}

// Matches "March 3, 2019", "3-Mar-19" or "3rd day of March 2019". Without the year, "May 3" may
// well be a person and a number.
pub fn date_end(text: Str, start: Size) -> Size? {
  if numeric_date_end(text, start) is some(end) { return end }
  if month_end(text, start) is some(end) {
    return year_end(text, try day_end(text, try date_gap_end(text, end, ["the"])))
  }

  at = try month_end(text, try date_gap_end(text, try day_end(text, start), ["day", "of"]))
  year_end(text, at) else digits_end(text, try wrapped_hyphen_end(text, at), 2, 2)
}

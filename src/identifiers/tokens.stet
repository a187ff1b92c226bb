// The small matchers that identifiers are made of: runs of characters, hyphens, spaces and line
// breaks.
//
// Throughout this folder, a `…_end` function is given a position, and returns where its match from
// there ends.
import ../words { is_alphanumeric }

pub const ordinal_endings: List<Text> = ["st", "nd", "rd", "th"]

pub fn char_at(text: Str, at: Size) -> Char? { text.decode_char(at).map(((char, _)) => char) }

pub fn char_before(text: Str, at: Size) -> Char? { text[..at].last_bytes(4).char_list().last() }

// An en dash doesn't count, since it stands between the two ends of a range.
pub fn is_joining_hyphen(char: Char) -> Bool { words.is_hyphen(char) and char != '\u{2013}' }

// What a street's name and both halves of an email address are made of.
pub fn is_word_char(char: Char) -> Bool {
  is_alphanumeric(char) or is_joining_hyphen(char) or words.is_attached(char)
}

pub fn is_blank(char: Char) -> Bool { char.is_space() and not words.is_line_break(char) }

pub fn is_digit_at(text: Str, at: Size) -> Bool { text.get(at) is some('0'..='9') }

pub fn run_end(text: Str, start: Size, belongs: fn(Char) -> Bool) -> Size {
  var at = start
  while text.decode_char(at) is some((char, size)) and belongs(char) { at += size }
  at
}

pub fn digits_end(text: Str, start: Size, fewest: Size, most: Size) -> Size? {
  end = run_end(text, start, char => char.is_digit())
  if fewest <= end - start <= most { end } else { none }
}

pub fn hyphen_end(text: Str, start: Size) -> Size? {
  (char, size) = try text.decode_char(start)
  if is_joining_hyphen(char) { start + size } else { none }
}

// Matches one line break, with the blanks around it and any quote marks after it.
pub fn line_break_end(text: Str, start: Size) -> Size? {
  at = run_end(text, start, is_blank)
  (char, size) = try text.decode_char(at)
  if not words.is_line_break(char) { return none }
  next_line = at + if text[at..].starts_with("\r\n") { 2 } else { size }
  run_end(text, next_line, next => is_blank(next) or next == '>')
}

// Matches a hyphen, and any line break after it.
pub fn wrapped_hyphen_end(text: Str, start: Size) -> Size? {
  end = try hyphen_end(text, start)
  line_break_end(text, end) else end
}

// Matches one space or one line break.
pub fn group_gap_end(text: Str, start: Size) -> Size? {
  if line_break_end(text, start) is some(end) { return end }
  (char, size) = try text.decode_char(start)
  if is_blank(char) and char != '\t' { start + size } else { none }
}

// Matches the space between two words, with a period or a comma before it.
pub fn space_end(text: Str, start: Size) -> Size? {
  at = run_end(text, start, char => char is '.' | ',')
  end = line_break_end(text, at) else run_end(text, at, is_blank)
  if end > at { end } else { none }
}

pub fn listed_word_end(text: Str, start: Size, listed: [Text]) -> Size? {
  end = run_end(text, start, words.is_letter)
  if end == start { return none }
  if listed.any(word => word.equals_no_case_ascii(text[start..end])) { end } else { none }
}

pub fn digits_of(text: Str) -> Text {
  var digits = ""
  for char in text.chars {
    if char.is_digit() { digits.push_char(char) }
  }

  digits
}

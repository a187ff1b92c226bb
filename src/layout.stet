// Parts a phrase from the line breaks and margins that it runs across, which stay in the copy.
import ./redaction
import ./span { Span }
import ./words

// Returns the character that this byte belongs to. None of those that matter here has four bytes.
fn char_holding(text: [u8], at: Size) -> Char? {
  byte = try text.get(at)
  if byte < 0x80 { return Char(byte) }
  (char, _) = try (text.decode_char(at) else text.decode_char(at - 1) else text.decode_char(at - 2))
  char
}

fn is_line_break(text: [u8], at: Size) -> Bool {
  char_holding(text, at) is some(char) and words.is_line_break(char)
}

fn is_space(text: [u8], at: Size) -> Bool {
  char_holding(text, at) is some(char) and char.is_space()
}

// A byte-order mark can begin a line where two files were joined.
fn is_indent(text: [u8], at: Size) -> Bool {
  is_space(text, at) or char_holding(text, at) is some('>' | '\u{feff}')
}

// Marks the bytes that stay, counting from the phrase's start.
fn staying_bytes(text: [u8], phrase: Span, line_numbers: [Span]) -> List<Bool> {
  var in_number = List.filled(phrase.size(), false)
  for number in line_numbers {
    in_number[number.start - phrase.start..number.end - phrase.start].fill(true)
  }

  var stays = List<Bool>(), in_margin = false
  for at in phrase.start..phrase.end {
    is_number = text[at].is_digit() and in_number[at - phrase.start]
    in_margin = is_line_break(text, at) or (in_margin and (is_indent(text, at) or is_number))
    stays.push(in_margin)
  }

  var at_line_end = false
  for at in reverse phrase.start..phrase.end {
    at_line_end = is_line_break(text, at) or (at_line_end and is_space(text, at))
    if at_line_end { stays[at - phrase.start] = true }
  }

  stays
}

// Returns the phrase's part on each line that has one.
pub fn parts_of(text: [u8], phrase: Span, line_numbers: [Span]) -> List<Span> {
  redaction.unmarked_runs(staying_bytes(text, phrase, line_numbers))
    .map(run => run.moved_by(phrase.start))
}

// Parts a phrase from the line breaks and margins that it runs across, which stay in the copy.
import ./redaction
import ./span { Span }
import ./words

// Returns the character that this byte belongs to. None of those that matter here has four bytes.
fn char_holding(text: [u8], at: Size) -> Char? {
  byte = try text.get(at)
  if byte < 0x80 { return Char(byte) }
  (char, _) = try (text.decode_char(at) else text.decode_char(at - 1) else text.decode_char(at - 2))
  char
}

fn is_line_break(text: [u8], at: Size) -> Bool {
  char_holding(text, at) is some(char) and words.is_line_break(char)
}

fn is_space(text: [u8], at: Size) -> Bool {
  char_holding(text, at) is some(char) and char.is_space()
}

// A byte-order mark can begin a line where two files were joined.
fn is_indent(text: [u8], at: Size) -> Bool {
  is_space(text, at) or char_holding(text, at) is some('>' | '\u{feff}')
}

spec fn has_line_break(text: [u8], phrase: Span) -> Bool {
  any at in phrase.start..phrase.end { is_line_break(text, at) }
}

// Whether this byte is in a line break, or in the blank lines or the margin after one.
spec fn is_in_margin(text: [u8], phrase: Span, line_numbers: [Span], at: Int) -> Bool {
  claim if result and at < phrase.end { has_line_break(text, phrase) }

  if at < phrase.start or at >= text.size { return false }
  is_number = text[at].is_digit() and redaction.is_in_any(line_numbers, at)
  is_line_break(text, at)
    or ((is_indent(text, at) or is_number) and is_in_margin(text, phrase, line_numbers, at - 1))
}

// Whether this byte is in a line break, or in the white space before one.
spec fn is_at_line_end(text: [u8], phrase: Span, at: Int) -> Bool {
  claim if result { has_line_break(text, phrase) }
  decreases phrase.end - at

  if at < phrase.start or at >= phrase.end { return false }
  is_line_break(text, at) or (is_space(text, at) and is_at_line_end(text, phrase, at + 1))
}

pub spec fn is_in_part(text: [u8], phrase: Span, line_numbers: [Span], at: Int) -> Bool {
  phrase.start <= at < phrase.end
    and not is_in_margin(text, phrase, line_numbers, at)
    and not is_at_line_end(text, phrase, at)
}

// Marks the bytes that stay, counting from the phrase's start.
fn staying_bytes(text: [u8], phrase: Span, line_numbers: [Span]) -> List<Bool> {
  claim result.size == phrase.size()
  claim every offset in 0..result.size {
    result[offset] == not is_in_part(text, phrase, line_numbers, phrase.start + offset)
  }

  var in_number = List.filled(phrase.size(), false)
  for done, number in line_numbers {
    invariant every offset in 0..in_number.size {
      in_number[offset] == redaction.is_in_any(line_numbers[..done], phrase.start + offset)
    }

    in_number[number.start - phrase.start..number.end - phrase.start].fill(true)
  }

  var stays = List<Bool>(), in_margin = false
  for at in phrase.start..phrase.end {
    invariant in_margin == is_in_margin(text, phrase, line_numbers, at - 1)
    invariant stays.size == at - phrase.start and every offset in 0..stays.size {
      stays[offset] == is_in_margin(text, phrase, line_numbers, phrase.start + offset)
    }

    is_number = text[at].is_digit() and in_number[at - phrase.start]
    in_margin = is_line_break(text, at) or (in_margin and (is_indent(text, at) or is_number))
    stays.push(in_margin)
  }

  var at_line_end = false
  for at in reverse phrase.start..phrase.end {
    invariant at_line_end == is_at_line_end(text, phrase, at)
    invariant every offset in 0..stays.size {
      stays[offset]
        == (is_in_margin(text, phrase, line_numbers, phrase.start + offset)
          or (phrase.start + offset >= at and is_at_line_end(text, phrase, phrase.start + offset)))
    }

    at_line_end = is_line_break(text, at) or (at_line_end and is_space(text, at))
    if at_line_end { stays[at - phrase.start] = true }
  }

  stays
}

// Returns the phrase's part on each line that has one.
pub fn parts_of(text: [u8], phrase: Span, line_numbers: [Span]) -> List<Span> {
  claim every at: Int {
    redaction.is_in_any(result, at) == is_in_part(text, phrase, line_numbers, at)
  }

  // No part is cut in two, which would give it two labels.
  claim every part in result { not is_in_part(text, phrase, line_numbers, part.start - 1) }

  redaction.unmarked_runs(staying_bytes(text, phrase, line_numbers))
    .map(run => run.moved_by(phrase.start))
}

pub proof fn line_breaks_stay(text: [u8], phrase: Span, line_numbers: [Span], at: Size) {
  require text.get(at) is some('\n' | '\r' | '\u{c}')
  claim not is_in_part(text, phrase, line_numbers, at)
}

// Of the visible ASCII characters, only a quote mark or a line number's digit can stay.
pub proof fn nothing_said_stays(text: [u8], phrase: Span, line_numbers: [Span], at: Size) {
  require phrase.start <= at < phrase.end <= text.size and text[at] is '!'..='~'
  claim is_in_part(text, phrase, line_numbers, at)
    or text[at] == '>'
    or (text[at] is '0'..='9' and redaction.is_in_any(line_numbers, at))
}

pub proof fn one_line_is_one_part(text: [u8], phrase: Span, line_numbers: [Span]) {
  require not has_line_break(text, phrase)
  claim every at in phrase.start..phrase.end { is_in_part(text, phrase, line_numbers, at) }
}

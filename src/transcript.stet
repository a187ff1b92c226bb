// Tells what a transcript prints in its margin from what was said. Any text can be read this way.
import unicode
import ./span { Span }
import ./words

const digits = ascii_set_where(byte => byte is '0'..='9')
const blanks = ascii_set(" \t")

// `unnumbered` is the text with spaces over whatever may be a line number, and over the blank lines
// just before one, so a position is the same in both. Each of `numbered_lines` starts at its
// number.
pub type Transcript { text: Str, unnumbered: Text, numbered_lines: List<Span> }

// A part of a transcript that's searched by itself. Positions in it count from `start`.
pub type Passage {
  pub readonly start: Size,
  pub readonly text: Str,
  pub readonly unnumbered: Str,
  numbered_lines: [Span],
}

// Visits each line, with its line break. CR LF counts as two breaks around an empty line.
fn each_line(text: Str, visit: fn(Span)) {
  var start = 0, at = 0
  while text.decode_char(at) is some((char, size)) {
    at += size
    if words.is_line_break(char) or at == text.size {
      visit(Span { start, end: at })
      start = at
    }
  }
}

// A byte-order mark comes before the first line.
fn text_start(text: Str, line: Span) -> Size {
  line.end - text[line.start..line.end].trim_prefix("\u{feff}").size
}

fn line_number_in(text: Str, line: Span) -> Span? {
  start = text.bytes.skip(text_start(text, line), " ")
  end = text.bytes.skip(start, digits)
  is_number = 1 <= end - start <= words.max_line_number_digits and text.get(end) is some(' ' | '\t')
  if is_number { Span { start, end } } else { none }
}

pub fn Transcript.new(text: Str) -> Transcript {
  var bytes = copy text.bytes, numbered_lines = List<Span>(), margin_start = 0
  each_line(text, line => {
    var words_start = line.start
    if line_number_in(text, line) is some(number) {
      bytes[margin_start..number.end].fill(' ')
      numbered_lines.push(Span { start: number.start, end: line.end })
      (margin_start, words_start) = (number.end, number.end)
    }

    if not unicode.trim(text[words_start..line.end]).is_empty() { margin_start = line.end }
  })

  unnumbered = bytes.into_text() else panic("only whole characters were replaced")
  Transcript { text, unnumbered, numbered_lines }
}

pub fn Transcript.passage(self, start: Size, end: Size) -> Passage {
  Passage {
    start,
    text: @text[start..end],
    unnumbered: @unnumbered[start..end],
    numbered_lines: @numbered_lines[..],
  }
}

pub fn Transcript.whole(self) -> Passage { @passage(0, @text.size) }

pub fn Passage.part(self, start: Size, end: Size) -> Passage {
  Passage {
    start: @start + start,
    text: @text[start..end],
    unnumbered: @unnumbered[start..end],
    numbered_lines: @numbered_lines,
  }
}

// Reads the text between two words. Returns none if one name couldn't run across it, whether or not
// a line number and the blank lines before it are skipped.
pub fn Passage.gap(self, start: Size, end: Size) -> words.Gap? {
  if words.gap_of(@text[start..end]) is some(gap) { return gap }

  // Digits that follow a line number were said, and mustn't be taken for a second one.
  skipped = @unnumbered[start..end]
  if skipped.bytes.any(byte => byte.is_digit()) { none } else { words.gap_of(skipped) }
}

pub fn Passage.is_in_line_number(self, at: Size) -> Bool {
  @text[at].is_digit() and @unnumbered[at] == ' '
}

// Returns whether the line that holds `at` has a number, other than the digits that start `phrase`.
pub fn Passage.is_on_numbered_line(self, at: Size, phrase: Span) -> Bool {
  next = @numbered_lines.partition_point(line => line.end <= @start + at)
  @numbered_lines.get(next) is some(line)
    and line.start <= @start + at
    and line.start != @start + phrase.start
}

// Returns the places of Q. and A. at the starts of lines, in order, if the text has both.
pub fn speaker_marks(text: Str) -> List<Span> {
  var marks = List<Span>()
  each_line(text, line => {
    start = text.bytes.skip(line_number_in(text, line)?.end else text_start(text, line), blanks)
    if text.slice(start, start + 3) is some("Q. " | "Q.\t" | "A. " | "A.\t") {
      marks.push(Span { start, end: start + 2 })
    }
  })

  has_both =
    marks.any(mark => text[mark.start] == 'Q') and marks.any(mark => text[mark.start] == 'A')
  if has_both { marks } else { [] }
}

// Returns the text between the speakers' marks, so that no search can see a mark or cross one.
pub fn Transcript.speeches(self) -> List<Passage> {
  var speeches = List<Passage>(), start = 0
  for mark in speaker_marks(@text) {
    speeches.push(@passage(start, mark.start))
    start = mark.end
  }

  speeches.push(@passage(start, @text.size))
  speeches
}

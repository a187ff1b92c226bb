// Tells what a transcript prints in its margin from what was said. Any text can be read this way.
import unicode
import ./span { Span }
import ./words

const digits = ascii_set_where(byte => byte is '0'..='9')
const blanks = ascii_set(" \t")

// Blank lines don't count.
const max_heading_lines = 8

// `unnumbered` is the text with spaces over whatever may be a line number, and over the blank lines
// just before one, so a position is the same in both. Each of `numbered_lines` starts at its
// number. Each of `headings` runs from the end of a page through the number of the next one's
// line 1.
pub type Transcript {
  text: Str,
  unnumbered: Text,
  numbered_lines: List<Span>,
  headings: List<Span>,
}

// A part of a transcript that's searched by itself. Positions in it count from `start`.
pub type Passage {
  pub readonly start: Size,
  pub readonly text: Str,
  pub readonly unnumbered: Str,
  numbered_lines: [Span],
}

// Text that runs from page to page, with the headings cut out. Positions count from its own start.
pub type Splice {
  text: Text = "",
  unnumbered: Text = "",
  numbered_lines: List<Span> = [],
  pages: List<Page> = [],
}

// One page's share of a splice, which is `offset` bytes further on in the transcript.
data Page { span: Span, offset: Size }

// Visits each line, with its line break. CR LF counts as two breaks around an empty line.
fn each_line(text: Str, visit: fn(Span)) {
  var start = 0, at = 0
  while text.decode_char(at) is some((char, size)) {
    at += size
    if words.is_line_break(char) or at == text.size {
      visit(Span { start, end: at })
      start = at
    }
  }
}

// A byte-order mark comes before the first line.
fn text_start(text: Str, line: Span) -> Size {
  line.end - text[line.start..line.end].trim_prefix("\u{feff}").size
}

fn line_number_in(text: Str, line: Span) -> Span? {
  start = text.bytes.skip(text_start(text, line), " ")
  end = text.bytes.skip(start, digits)
  is_number = 1 <= end - start <= words.max_line_number_digits and text.get(end) is some(' ' | '\t')
  if is_number { Span { start, end } } else { none }
}

// No name has digits, so inside one a number may also follow a tab or quote marks, or stand alone.
fn line_number_in_name(text: Str, line: Span) -> Span? {
  var start = text_start(text, line)
  while text[..line.end].decode_char(start) is some((char, size))
      and (char.is_space() or char == '>') {
    start += size
  }

  end = text[..line.end].bytes.skip(start, digits)
  is_number = 1 <= end - start <= words.max_line_number_digits
    and text.decode_char(end) is some((next, _))
    and next.is_space()
  if is_number { Span { start, end } } else { none }
}

// Returns what may be line numbers on a phrase's later lines, each from the start of its line.
pub fn line_numbers_inside(text: Str, phrase: Span, is_name: Bool) -> List<Span> {
  inside = text[phrase.start..phrase.end]
  var numbers = List<Span>()
  each_line(inside, line => {
    found = if is_name { line_number_in_name(inside, line) } else { line_number_in(inside, line) }
    if line.start > 0 and found is some(number) {
      numbers.push(Span { start: line.start, end: number.end }.moved_by(phrase.start))
    }
  })

  numbers
}

pub fn Transcript.new(text: Str) -> Transcript {
  var bytes = copy text.bytes, numbered_lines = List<Span>(), margin_start = 0
  var headings = List<Span>(), page_end: Size? = none, lines_between = 0
  each_line(text, line => {
    line_number = line_number_in(text, line)
    has_words = not unicode.trim(text[(line_number?.end else line.start)..line.end]).is_empty()
    if line_number is some(number) {
      if page_end is some(start)
          and 1 <= lines_between <= max_heading_lines
          and text[number.start..number.end].to_int() == 1 {
        headings.push(Span { start, end: number.end })
      }

      bytes[margin_start..number.end].fill(' ')
      numbered_lines.push(Span { start: number.start, end: line.end })
      (margin_start, lines_between) = (number.end, 0)

      // An empty last line's break goes with the heading, or it would end an identifier.
      page_end = if has_words { line.end } else { number.end + 1 }
    } else if has_words {
      lines_between += 1
    }

    if has_words { margin_start = line.end }
  })

  unnumbered = bytes.into_text() else panic("only whole characters were replaced")
  Transcript { text, unnumbered, numbered_lines, headings }
}

pub fn Transcript.passage(self, start: Size, end: Size) -> Passage {
  Passage {
    start,
    text: @text[start..end],
    unnumbered: @unnumbered[start..end],
    numbered_lines: @numbered_lines[..],
  }
}

pub fn Transcript.whole(self) -> Passage { @passage(0, @text.size) }

pub fn Passage.part(self, start: Size, end: Size) -> Passage {
  Passage {
    start: @start + start,
    text: @text[start..end],
    unnumbered: @unnumbered[start..end],
    numbered_lines: @numbered_lines,
  }
}

// Reads the text between two words. Returns none if one name couldn't run across it, whether or not
// a line number and the blank lines before it are skipped.
pub fn Passage.gap(self, start: Size, end: Size) -> words.Gap? {
  if words.gap_of(@text[start..end]) is some(gap) { return gap }

  // Digits that follow a line number were said, and mustn't be taken for a second one.
  skipped = @unnumbered[start..end]
  if skipped.bytes.any(byte => byte.is_digit()) { none } else { words.gap_of(skipped) }
}

pub fn Passage.is_in_line_number(self, at: Size) -> Bool {
  @text[at].is_digit() and @unnumbered[at] == ' '
}

// Returns whether the line that holds `at` has a number, other than the digits that start `phrase`.
pub fn Passage.is_on_numbered_line(self, at: Size, phrase: Span) -> Bool {
  next = @numbered_lines.partition_point(line => line.end <= @start + at)
  @numbered_lines.get(next) is some(line)
    and line.start <= @start + at
    and line.start != @start + phrase.start
}

// Returns the places of Q. and A. at the starts of lines, in order, if the text has both.
pub fn speaker_marks(text: Str) -> List<Span> {
  var marks = List<Span>()
  each_line(text, line => {
    start = text.bytes.skip(line_number_in(text, line)?.end else text_start(text, line), blanks)
    if text.slice(start, start + 3) is some("Q. " | "Q.\t" | "A. " | "A.\t") {
      marks.push(Span { start, end: start + 2 })
    }
  })

  has_both =
    marks.any(mark => text[mark.start] == 'Q') and marks.any(mark => text[mark.start] == 'A')
  if has_both { marks } else { [] }
}

// Returns the text between the speakers' marks, so that no search can see a mark or cross one.
pub fn Transcript.speeches(self) -> List<Passage> {
  var speeches = List<Passage>(), start = 0
  for mark in speaker_marks(@text) {
    speeches.push(@passage(start, mark.start))
    start = mark.end
  }

  speeches.push(@passage(start, @text.size))
  speeches
}

pub fn Passage.end(self) -> Size { @start + @text.size }

fn passage_holding(passages: [Passage], at: Size) -> read Passage? {
  passage = try passages.get(passages.partition_point(other => other.end() <= at))
  if passage.start <= at { passage } else { none }
}

fn Splice.add(edit self, page: Passage) {
  offset = page.start - @text.size
  place = Span { start: page.start, end: page.end() }
  first_line = page.numbered_lines.partition_point(line => line.end <= place.start)
  for line in page.numbered_lines[first_line..] {
    on_page = line.within(place) else break
    @numbered_lines.push(on_page.moved_by(-offset))
  }

  @pages.push(Page { span: place.moved_by(-offset), offset })
  @text.add(page.text)
  @unnumbered.add(page.unnumbered)
}

// Joins the text on the two sides of each heading, as far as `passages` reach, which have to be in
// order. It doesn't matter if a speaker's mark or a label parts them inside the heading.
pub fn Transcript.splices(self, passages: [Passage]) -> List<Splice> {
  var splices = List<Splice>(), spliced_to = 0
  for at, heading in @headings {
    above = passage_holding(passages, heading.start - 1) else continue
    below = passage_holding(passages, heading.end) else continue
    if spliced_to != heading.start {
      page_start = @headings.get(at - 1)?.end else 0
      splices.push(Splice {})
      splices[splices.size - 1].add(@passage(max(above.start, page_start), heading.start))
    }

    spliced_to = min(below.end(), @headings.get(at + 1)?.start else @text.size)
    splices[splices.size - 1].add(@passage(heading.end, spliced_to))
  }

  splices
}

pub fn Splice.whole(self) -> Passage {
  Passage {
    start: 0,
    text: @text[..],
    unnumbered: @unnumbered[..],
    numbered_lines: @numbered_lines[..],
  }
}

fn trimmed(text: Str, span: Span) -> Span? {
  rest = unicode.trim(text[span.start..span.end])
  if rest.is_empty() { return none }
  start = span.start + (text[span.start..].find_bytes(rest) else panic("it was cut from there"))
  Span { start, end: start + rest.size }
}

// Returns the places in the transcript of a phrase's part on each page, without the white space and
// line numbers where the pages meet. A phrase that's all on one page has no parts.
pub fn Splice.parts_of(self, phrase: Span) -> List<Span> {
  var parts = List<Span>()
  for page in @pages[@pages.partition_point(other => other.span.end <= phrase.start)..] {
    part = phrase.within(page.span) else break
    said = trimmed(@unnumbered, part) else continue
    start = if part.start == phrase.start { part.start } else { said.start }
    end = if part.end == phrase.end { part.end } else { said.end }
    parts.push(Span { start, end }.moved_by(page.offset))
  }

  if parts.size > 1 { parts } else { [] }
}

// Tells what a transcript prints in its margin from what was said. Any text can be read this way.
//
// *Leading digits* are one or two that stand first on a line. They only may be a *line number*:
// that is decided for each phrase that runs across them, by the search that finds it. The answer is
// the phrase's `line_numbers`, the places of the digits that were skipped, and its case gets them
// unchanged.
import unicode
import ./span { Span, all_moved_by }
import ./words

const digits = ascii_set_where(byte => byte is '0'..='9')
const blanks = ascii_set(" \t")

// Blank lines don't count.
const max_heading_lines = 8

// They're in sequence if the nearest line above that isn't blank has leading digits too, and
// they're the next number or 1. `follows` is then where those digits start.
pub data LeadingDigits { span: Span, follows: Int? }

// Which leading digits are skipped: none, those that are in sequence, or all.
pub type Reading = as_written | unsequenced | unnumbered

// A text's leading digits, and its readings that skip some. Those have spaces over the digits, and
// over the blank lines just before them, so a position is the same in every reading.
type Numbering {
  leading_digits: List<LeadingDigits> = [],
  unsequenced: Text = "",
  unnumbered: Text = "",
}

// Each of `headings` runs from the end of a page through the number of the next one's line 1.
pub type Transcript { text: Str, numbering: Numbering, headings: List<Span> }

// A part of a transcript or a splice that's searched by itself. Positions in it count from `start`.
// `onward` is its text with all that follows.
pub type Passage {
  pub readonly start: Size,
  pub readonly text: Str,
  pub readonly onward: Str,
  numbering: read Numbering,
}

// Text that runs from page to page, with the headings cut out. Positions count from its own start.
pub type Splice { text: Text = "", numbering: Numbering = Numbering {}, pages: List<Page> = [] }

// One page's share of a splice, which is `offset` bytes further on in the transcript.
data Page { span: Span, offset: Size }

// A phrase's share of one page, at its place in the transcript.
pub data PagePart { span: Span, line_numbers: List<Span> }

// Visits each line, with its line break. CR LF counts as two breaks around an empty line.
fn each_line(text: Str, visit: fn(Span)) {
  var start = 0, at = 0
  while text.decode_char(at) is some((char, size)) {
    at += size
    if words.is_line_break(char) or at == text.size {
      visit(Span { start, end: at })
      start = at
    }
  }
}

// A byte-order mark comes before the first line.
fn text_start(text: Str, line: Span) -> Size {
  line.end - text[line.start..line.end].trim_prefix("\u{feff}").size
}

fn leading_digits_of(text: Str, line: Span) -> Span? {
  start = text.bytes.skip(text_start(text, line), " ")
  end = text.bytes.skip(start, digits)
  is_number = 1 <= end - start <= words.max_line_number_digits and text.get(end) is some(' ' | '\t')
  if is_number { Span { start, end } } else { none }
}

// No name has digits, so inside one a number may also follow a tab or quote marks, or stand alone.
fn margin_digits_of(text: Str, line: Span) -> Span? {
  var start = text_start(text, line)
  while text[..line.end].decode_char(start) is some((char, size))
      and (char.is_space() or char == '>') {
    start += size
  }

  end = text[..line.end].bytes.skip(start, digits)
  is_number = 1 <= end - start <= words.max_line_number_digits
    and text.decode_char(end) is some((next, _))
    and next.is_space()
  if is_number { Span { start, end } } else { none }
}

// Returns the line numbers that a name runs across.
pub fn line_numbers_in_name(text: Str, name: Span) -> List<Span> {
  inside = text[name.start..name.end]
  var numbers = List<Span>()
  each_line(inside, line => {
    if line.start > 0 and margin_digits_of(inside, line) is some(number) {
      numbers.push(number.moved_by(name.start))
    }
  })

  numbers
}

fn LeadingDigits.moved_by(self, bytes: Int) -> LeadingDigits {
  LeadingDigits { span: @span.moved_by(bytes), follows: @follows.map(start => start + bytes) }
}

fn value_of(text: Str, number: Span) -> Int {
  text[number.start..number.end].to_int() else panic("it's one or two digits")
}

pub fn Transcript.new(text: Str) -> Transcript {
  var unnumbered = copy text.bytes, unsequenced = copy text.bytes, margin_start = 0
  var leading_digits = List<LeadingDigits>(), above: Span? = none
  var headings = List<Span>(), page_end: Size? = none, lines_between = 0
  each_line(text, line => {
    line_number = leading_digits_of(text, line)
    has_words = not unicode.trim(text[(line_number?.end else line.start)..line.end]).is_empty()
    if line_number is some(number) {
      value = value_of(text, number)
      if page_end is some(start) and 1 <= lines_between <= max_heading_lines and value == 1 {
        headings.push(Span { start, end: number.end })
      }

      var follows: Int? = none
      if above is some(last) and (value == 1 or value == value_of(text, last) + 1) {
        follows = last.start
        unsequenced[margin_start..number.end].fill(' ')
      }

      unnumbered[margin_start..number.end].fill(' ')
      leading_digits.push(LeadingDigits { span: number, follows })
      (margin_start, lines_between, above) = (number.end, 0, number)

      // An empty last line's break goes with the heading, or it would end an identifier.
      page_end = if has_words { line.end } else { number.end + 1 }
    } else if has_words {
      lines_between += 1
      above = none
    }

    if has_words { margin_start = line.end }
  })

  numbering = Numbering {
    leading_digits,
    unsequenced: unsequenced.into_text() else panic("only whole characters were replaced"),
    unnumbered: unnumbered.into_text() else panic("only whole characters were replaced"),
  }

  Transcript { text, numbering, headings }
}

pub fn Transcript.passage(self, start: Size, end: Size) -> Passage {
  Passage { start, text: @text[start..end], onward: @text[start..], numbering: @numbering }
}

pub fn Transcript.whole(self) -> Passage { @passage(0, @text.size) }

pub fn Passage.end(self) -> Size { @start + @text.size }

pub fn Passage.part(self, start: Size, end: Size) -> Passage {
  Passage { ..self, start: @start + start, text: @text[start..end], onward: @onward[start..] }
}

pub fn Passage.read_as(self, reading: Reading) -> Str {
  match reading {
    :as_written => @text
    :unsequenced => @numbering.unsequenced[@start..@end()]
    :unnumbered => @unnumbered()
  }
}

pub fn Passage.unnumbered(self) -> Str { @numbering.unnumbered[@start..@end()] }

// Reads the text between two words. Returns none if one name couldn't run across it, whether or not
// a line number and the blank lines before it are skipped.
pub fn Passage.gap(self, start: Size, end: Size) -> words.Gap? {
  if words.gap_of(@text[start..end]) is some(gap) { return gap }

  // Digits that follow a line number were said, and mustn't be taken for a second one.
  skipped = @unnumbered()[start..end]
  if skipped.bytes.any(byte => byte.is_digit()) { none } else { words.gap_of(skipped) }
}

pub fn Passage.is_leading_digit(self, at: Size) -> Bool {
  @text[at].is_digit() and @numbering.unnumbered[@start + at] == ' '
}

pub fn Passage.begins_leading_digits(self, at: Size) -> Bool {
  @is_leading_digit(at) and not (at > 0 and @is_leading_digit(at - 1))
}

// Returns the leading digits in a part of the passage, in order, as far as they lie in it.
pub fn Passage.leading_digits_in(self, part: Span) -> List<LeadingDigits> {
  place = part.moved_by(@start)
  all = @numbering.leading_digits
  first = all.partition_point(other => other.span.end <= place.start)
  var inside = List<LeadingDigits>()
  for found in all[first..] {
    span = found.span.within(place) else break
    inside.push(LeadingDigits { ..found, span }.moved_by(-@start))
  }

  inside
}

// Returns the line numbers of a phrase that was found in this reading.
pub fn Passage.skipped_in(self, phrase: Span, reading: Reading) -> List<Span> {
  text = @read_as(reading)
  @leading_digits_in(phrase)
    .filter_map(found => if text[found.span.start] == ' ' { found.span } else { none })
}

// Returns a phrase with spaces over its line numbers.
pub fn Passage.said(self, phrase: Span, line_numbers: [Span]) -> Text {
  var bytes = copy @unnumbered().bytes[phrase.start..phrase.end]
  for found in @leading_digits_in(phrase) {
    for at in found.span.start..found.span.end { bytes[at - phrase.start] = @text[at] }
  }

  for number in line_numbers {
    bytes[number.start - phrase.start..number.end - phrase.start].fill(' ')
  }

  bytes.into_text() else panic("only digits were changed")
}

// Returns the places of Q. and A. at the starts of lines, in order, if the text has both.
pub fn speaker_marks(text: Str) -> List<Span> {
  var marks = List<Span>()
  each_line(text, line => {
    start = text.bytes.skip(leading_digits_of(text, line)?.end else text_start(text, line), blanks)
    if text.slice(start, start + 3) is some("Q. " | "Q.\t" | "A. " | "A.\t") {
      marks.push(Span { start, end: start + 2 })
    }
  })

  has_both =
    marks.any(mark => text[mark.start] == 'Q') and marks.any(mark => text[mark.start] == 'A')
  if has_both { marks } else { [] }
}

// Returns the text between the speakers' marks, so that no search can see a mark or cross one.
pub fn Transcript.speeches(self) -> List<Passage> {
  var speeches = List<Passage>(), start = 0
  for mark in speaker_marks(@text) {
    speeches.push(@passage(start, mark.start))
    start = mark.end
  }

  speeches.push(@passage(start, @text.size))
  speeches
}

fn passage_holding(passages: [Passage], at: Size) -> read Passage? {
  passage = try passages.get(passages.partition_point(other => other.end() <= at))
  if passage.start <= at { passage } else { none }
}

fn Splice.add(edit self, page: Passage) {
  offset = page.start - @text.size
  place = Span { start: page.start, end: page.end() }
  for found in page.leading_digits_in(place.moved_by(-page.start)) {
    @numbering.leading_digits.push(found.moved_by(@text.size))
  }

  @pages.push(Page { span: place.moved_by(-offset), offset })
  @text.add(page.text)
  @numbering.unsequenced.add(page.read_as(:unsequenced))
  @numbering.unnumbered.add(page.unnumbered())
}

// Joins the text on the two sides of each heading, as far as `passages` reach, which have to be in
// order. It doesn't matter if a speaker's mark or a label parts them inside the heading.
pub fn Transcript.splices(self, passages: [Passage]) -> List<Splice> {
  var splices = List<Splice>(), spliced_to = 0
  for at, heading in @headings {
    above = passage_holding(passages, heading.start - 1) else continue
    below = passage_holding(passages, heading.end) else continue
    if spliced_to != heading.start {
      page_start = @headings.get(at - 1)?.end else 0
      splices.push(Splice {})
      splices[splices.size - 1].add(@passage(max(above.start, page_start), heading.start))
    }

    spliced_to = min(below.end(), @headings.get(at + 1)?.start else @text.size)
    splices[splices.size - 1].add(@passage(heading.end, spliced_to))
  }

  splices
}

pub fn Splice.whole(self) -> Passage {
  Passage { start: 0, text: @text[..], onward: @text[..], numbering: @numbering }
}

fn trimmed(text: Str, span: Span) -> Span? {
  rest = unicode.trim(text[span.start..span.end])
  if rest.is_empty() { return none }
  start = span.start + (text[span.start..].find_bytes(rest) else panic("it was cut from there"))
  Span { start, end: start + rest.size }
}

// Returns a phrase's part on each page, without the white space and line numbers where the pages
// meet. A phrase that's all on one page has no parts.
pub fn Splice.parts_of(self, phrase: Span, line_numbers: [Span]) -> List<PagePart> {
  pages = @pages[@pages.partition_point(other => other.span.end <= phrase.start)..]
  if phrase.end <= pages[0].span.end { return [] }
  said = @whole().said(phrase, line_numbers)
  var parts = List<PagePart>()
  for page in pages {
    share = phrase.within(page.span) else break
    part = trimmed(said, share.moved_by(-phrase.start))?.moved_by(phrase.start) else continue
    parts.push(PagePart {
      span: part.moved_by(page.offset),
      line_numbers: all_moved_by(line_numbers.filter(number => part.holds(number)), page.offset),
    })
  }

  if parts.size > 1 { parts } else { [] }
}

// A set of the bytes of one text, such as those that are offered or hidden.
import unicode
import ./span { Span }
import ./words

pub type Marks { bytes: List<Bool> }

pub spec fn Marks.is_marked(self, at: Int) -> Bool { 0 <= at < @bytes.size and @bytes[at] }

pub fn Marks.new(size: Size) -> Marks {
  claim every at: Int { not result.is_marked(at) }

  Marks { bytes: List.filled(size, false) }
}

pub fn Marks.of(size: Size, spans: [Span]) -> Marks {
  var marks = Marks.new(size)
  for span in spans { marks.add(span) }
  marks
}

pub fn Marks.add(edit self, span: Span) {
  claim every at: Int {
    @is_marked(at) == ((old self).is_marked(at) or span.start <= at < span.end)
  }

  @bytes[span.start..span.end].fill(true)
}

pub fn Marks.has(self, at: Size) -> Bool {
  claim result == @is_marked(at)

  @bytes[at]
}

pub fn Marks.has_any(self, span: Span) -> Bool {
  claim result == any at in span.start..span.end { @is_marked(at) }

  @bytes[span.start..span.end].has(true)
}

pub fn Marks.has_all(self, span: Span) -> Bool { not @bytes[span.start..span.end].has(false) }

// Returns whether this part of the text has a letter or a digit that isn't marked.
pub fn Marks.misses_some_of(self, text: Str, span: Span) -> Bool {
  unicode.char_indices(text[span.start..span.end])
    .any(((at, char)) => words.is_alphanumeric(char) and not @bytes[span.start + at])
}

// A range of bytes in a text.

pub data Span { start: Size, end: Size } where start < end

pub fn Span.holds(self, other: Span) -> Bool { @start <= other.start and other.end <= @end }

// Returns as much of it as lies in `other`.
pub fn Span.within(self, other: Span) -> Span? {
  (start, end) = (max(@start, other.start), min(@end, other.end))
  if start < end { Span { start, end } } else { none }
}

pub fn Span.moved_by(self, bytes: Int) -> Span { Span { start: @start + bytes, end: @end + bytes } }

pub fn Span.size(self) -> Size { @end - @start }

pub fn all_moved_by(spans: [Span], bytes: Int) -> List<Span> {
  spans.map(span => span.moved_by(bytes))
}

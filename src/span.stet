// A range of bytes in a text.

pub data Span { start: Size, end: Size } where start < end

pub fn Span.moved_by(self, bytes: Int) -> Span { Span { start: @start + bytes, end: @end + bytes } }

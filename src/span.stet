// A range of bytes in a text.

pub data Span { start: Size, end: Size } where start < end

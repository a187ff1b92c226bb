// Makes the copy of one text, with a label in place of each hidden phrase, and says where the rest
// of the text falls in it.
//
// Redactions may come in any order and may overlap, so nothing here depends on how they were found.
import ./span { Span }

pub data Redaction { span: Span, label: Text }

pub spec fn is_hidden(redactions: [Redaction], at: Int) -> Bool {
  any redaction in redactions { redaction.span.start <= at < redaction.span.end }
}

spec fn labels_at(redactions: [Redaction], at: Int) -> [u8] {
  last = redactions.last() else return []
  earlier = labels_at(redactions[..redactions.size - 1], at)
  if last.span.start == at { earlier + last.label.bytes } else { earlier }
}

// What the first `size` bytes of the text become. Each place gives the labels that start there, and
// then its own byte unless that's hidden.
pub spec fn copy_of(text: [u8], redactions: [Redaction], size: Int) -> [u8] {
  if size <= 0 or size > text.size { return [] }
  at = size - 1
  labeled = copy_of(text, redactions, at) + labels_at(redactions, at)
  if is_hidden(redactions, at) { labeled } else { labeled + [text[at]] }
}

fn hidden_bytes(size: Size, redactions: [Redaction]) -> List<Bool> {
  claim result.size == size
  claim every at in 0..size { result[at] == is_hidden(redactions, at) }

  var hidden = List.filled(size, false)
  for redaction in redactions { hidden[redaction.span.start..redaction.span.end].fill(true) }

  hidden
}

fn labels_by_start(redactions: [Redaction]) -> Map<Int, List<u8>> {
  claim every at: Int { (result.get(at) else []) == labels_at(redactions, at) }

  var labels = Map<Int, List<u8>>()
  for done, redaction in redactions {
    invariant every at: Int {
      (labels.get(at) else []) == labels_at(redactions[..done], at)
    }

    labels.get_or_insert(redaction.span.start, []).extend(redaction.label)
  }

  labels
}

pub fn redact(text: [u8], redactions: [Redaction]) -> List<u8> {
  require redactions.all(redaction => redaction.span.end <= text.size)
  claim result == copy_of(text, redactions, text.size)

  hidden = hidden_bytes(text.size, redactions)
  labels = labels_by_start(redactions)
  var output = List<u8>()
  for at, byte in text {
    if labels.get(at) is some(label) { output.extend(label) }
    if not hidden[at] { output.push(byte) }
  }

  output
}

// A copy says nothing about what was hidden: with any other bytes in those places, it's the same.
pub proof fn hidden_bytes_leave_no_trace(
  text: [u8],
  other: [u8],
  redactions: [Redaction],
  size: Int,
) {
  require text.size == other.size
  require every at in 0..text.size { is_hidden(redactions, at) or text[at] == other[at] }
  claim copy_of(text, redactions, size) == copy_of(other, redactions, size)

  if size > 0 {
    hidden_bytes_leave_no_trace(text, other, redactions, size - 1)
  }
}

proof fn labels_lack(redactions: [Redaction], byte: u8, at: Int) {
  require every redaction in redactions { not redaction.label.bytes.has(byte) }
  claim labels_at(redactions, at).count(other => other == byte) == 0

  if redactions.size > 0 { labels_lack(redactions[..redactions.size - 1], byte, at) }
}

// Up to any place, the copy has as many as the text of a byte that's never hidden and in no label.
pub proof fn count_is_kept(text: [u8], redactions: [Redaction], byte: u8, size: Int) {
  require 0 <= size <= text.size
  require every redaction in redactions { not redaction.label.bytes.has(byte) }
  require every at in 0..text.size { text[at] != byte or not is_hidden(redactions, at) }
  claim copy_of(text, redactions, size).count(other => other == byte)
    == text[..size].count(other => other == byte)

  if size > 0 {
    count_is_kept(text, redactions, byte, size - 1)
    labels_lack(redactions, byte, size - 1)
  }
}

// A part of an original that's still in the copy, and where it starts there.
pub data Stretch { span: Span, copy_start: Size }

pub spec fn is_in_any(spans: [Span], at: Int) -> Bool {
  any span in spans { span.start <= at < span.end }
}

pub spec fn is_searched(redactions: [Redaction], skipped: [Span], at: Int) -> Bool {
  not is_hidden(redactions, at) and not is_in_any(skipped, at)
}

// Returns the text between the labels, less the places to skip.
pub fn stretches(text: [u8], redactions: [Redaction], skipped: [Span]) -> List<Stretch> {
  require redactions.all(redaction => redaction.span.end <= text.size)
  require skipped.all(span => span.end <= text.size)

  // Each one is in the copy, byte for byte, right after all that the text before it became.
  claim every stretch in result { is_placed(text, redactions, stretch) }

  // No text is passed over.
  claim every at in 0..text.size {
    is_searched(redactions, skipped, at)
      == any stretch in result { stretch.span.start <= at < stretch.span.end }
  }

  // And none is cut short, which could cut a name in two.
  claim every stretch in result {
    stretch.span.end == text.size or not is_searched(redactions, skipped, stretch.span.end)
  }

  hidden = hidden_bytes(text.size, redactions)
  labels = labels_by_start(redactions)
  runs = unmarked_runs(with_marks(hidden, skipped))
  var found = List<Stretch>(), done = 0, copy_size = 0
  for count, span in runs {
    invariant done == if count == 0 { 0 } else { runs[count - 1].end }
    invariant copy_size == copy_of(text, redactions, done).size
    invariant found.size == count and every index in 0..count { found[index].span == runs[index] }

    for at in done..span.start {
      invariant copy_size == copy_of(text, redactions, at).size

      if labels.get(at) is some(label) { copy_size += label.size }
      if not hidden[at] { copy_size += 1 }
    }

    proof unhidden_text_is_copied(text, redactions, span.start, span.end)
    proof copy_only_grows(text, redactions, span.end, text.size)
    found.push(Stretch { span, copy_start: copy_size })
    (done, copy_size) = (span.end, copy_size + span.size())
  }

  found
}

fn with_marks(marks: [Bool], spans: [Span]) -> List<Bool> {
  claim result.size == marks.size
  claim every at in 0..marks.size { result[at] == (marks[at] or is_in_any(spans, at)) }

  var more = copy marks
  for span in spans { more[span.start..span.end].fill(true) }

  more
}

// Returns each longest run of places that aren't marked, in order.
pub fn unmarked_runs(marks: [Bool]) -> List<Span> {
  claim every run in result {
    run.end == marks.size or (run.end < marks.size and marks[run.end])
  }

  claim every run in result { run.start == 0 or marks[run.start - 1] }
  claim every run in result {
    every at in run.start..run.end { not marks[at] }
  }

  claim every at in 0..marks.size { marks[at] or is_in_any(result, at) }
  claim every index in 1..result.size { result[index - 1].end <= result[index].start }

  var runs = List<Span>(), start = 0
  while start < marks.size {
    invariant every at in 0..min(start, marks.size) { marks[at] or is_in_any(runs, at) }

    var end = start
    while end < marks.size and not marks[end] { end += 1 }

    if start < end { runs.push(Span { start, end }) }
    start = end + 1
  }

  runs
}

spec fn is_placed(text: [u8], redactions: [Redaction], stretch: Stretch) -> Bool {
  stretch.span.end <= text.size
    and stretch.copy_start == copy_of(text, redactions, stretch.span.start).size
    and appears_at(
      copy_of(text, redactions, text.size),
      text[stretch.span.start..stretch.span.end],
      stretch.copy_start,
    )
}

proof fn labels_start_at_hidden_bytes(redactions: [Redaction], at: Int) {
  claim is_hidden(redactions, at) or labels_at(redactions, at).size == 0

  if redactions.size > 0 {
    labels_start_at_hidden_bytes(redactions[..redactions.size - 1], at)
  }
}

proof fn unhidden_text_is_copied(text: [u8], redactions: [Redaction], start: Int, end: Int) {
  require 0 <= start <= end <= text.size
  require every at in start..end { not is_hidden(redactions, at) }
  claim copy_of(text, redactions, end) == copy_of(text, redactions, start) + text[start..end]
  decreases end - start

  if start < end {
    unhidden_text_is_copied(text, redactions, start, end - 1)
    labels_start_at_hidden_bytes(redactions, end - 1)
  }
}

proof fn copy_only_grows(text: [u8], redactions: [Redaction], size: Int, larger: Int) {
  require 0 <= size <= larger <= text.size
  claim copy_of(text, redactions, size).is_prefix_of(copy_of(text, redactions, larger))
  decreases larger - size

  if size < larger { copy_only_grows(text, redactions, size, larger - 1) }
}

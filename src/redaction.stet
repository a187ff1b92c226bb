// Makes the copy of one text, with a label in place of each hidden phrase.
//
// Redactions may come in any order and may overlap, so nothing here depends on how they were found.
import ./span { Span }

pub data Redaction { span: Span, label: Text }

pub spec fn is_hidden(redactions: [Redaction], at: Int) -> Bool {
  any redaction in redactions { redaction.span.start <= at < redaction.span.end }
}

spec fn labels_at(redactions: [Redaction], at: Int) -> [u8] {
  last = redactions.last() else return []
  earlier = labels_at(redactions[..redactions.size - 1], at)
  if last.span.start == at { earlier + last.label.bytes } else { earlier }
}

// What the first `size` bytes of the text become. Each place gives the labels that start there, and
// then its own byte unless that's hidden.
pub spec fn copy_of(text: [u8], redactions: [Redaction], size: Int) -> [u8] {
  if size <= 0 or size > text.size { return [] }
  at = size - 1
  labeled = copy_of(text, redactions, at) + labels_at(redactions, at)
  if is_hidden(redactions, at) { labeled } else { labeled + [text[at]] }
}

fn hidden_bytes(size: Size, redactions: [Redaction]) -> List<Bool> {
  claim result.size == size
  claim every at in 0..size { result[at] == is_hidden(redactions, at) }

  var hidden = List.filled(size, false)
  for redaction in redactions { hidden[redaction.span.start..redaction.span.end].fill(true) }

  hidden
}

fn labels_by_start(redactions: [Redaction]) -> Map<Int, List<u8>> {
  claim every at: Int { (result.get(at) else []) == labels_at(redactions, at) }

  var labels = Map<Int, List<u8>>()
  for done, redaction in redactions {
    invariant every at: Int {
      (labels.get(at) else []) == labels_at(redactions[..done], at)
    }

    labels.get_or_insert(redaction.span.start, []).extend(redaction.label)
  }

  labels
}

pub fn redact(text: [u8], redactions: [Redaction]) -> List<u8> {
  require redactions.all(redaction => redaction.span.end <= text.size)
  claim result == copy_of(text, redactions, text.size)

  hidden = hidden_bytes(text.size, redactions)
  labels = labels_by_start(redactions)
  var output = List<u8>()
  for at, byte in text {
    if labels.get(at) is some(label) { output.extend(label) }
    if not hidden[at] { output.push(byte) }
  }

  output
}

// A copy says nothing about what was hidden: with any other bytes in those places, it's the same.
pub proof fn hidden_bytes_leave_no_trace(
  text: [u8],
  other: [u8],
  redactions: [Redaction],
  size: Int,
) {
  require text.size == other.size
  require every at in 0..text.size { is_hidden(redactions, at) or text[at] == other[at] }
  claim copy_of(text, redactions, size) == copy_of(other, redactions, size)

  if size > 0 {
    hidden_bytes_leave_no_trace(text, other, redactions, size - 1)
  }
}

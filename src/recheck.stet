// Searches the written copies for anything that was missed.
import ./cases { Case, Document, Finder, Finding, Label }
import ./lookalikes { Lookalikes }
import ./queue { Queue }
import ./redaction
import ./span { Span }
import ./transcript { Transcript }

// Which bytes of an original the user chose to keep. Keeping an email address doesn't excuse a name
// inside it, so names and identifiers are marked apart.
type Kept { as_name: List<Bool>, as_identifier: List<Bool> }

fn Kept.new(decided: Queue, document: Size, size: Size) -> Kept {
  var kept = Kept { as_name: List.filled(size, false), as_identifier: List.filled(size, false) }
  for at, case in decided.cases.value {
    if case.document != document or decided.decisions[at] != :kept { continue }
    edit marks = if case.choices[0] is :person(_) { kept.as_name } else { kept.as_identifier }
    marks[case.span.start..case.span.end].fill(true)
  }

  kept
}

fn Kept.excuses(self, span: Span, label: Label) -> Bool {
  marks = if label is :person(_) { @as_name[..] } else { @as_identifier[..] }
  not marks[span.start..span.end].has(false)
}

// Returns new cases, at their places in the originals, for whatever the copies still hold that the
// user didn't choose to keep. Every case has to be decided, and the copies made from that.
pub fn missed_cases(
  edit finder: Finder,
  documents: [Document],
  decided: Queue,
  copies: [Text],
) -> List<Case> {
  var loose = Lookalikes.new(finder.list), missed = List<Case>()
  for decision in decided.decisions {
    if decision is :hidden(label) and finder.key_for(label) is some(key) {
      loose.add_number(key, label)
    }
  }

  for number, document in documents {
    redactions = decided.redactions(number) else panic("a case is undecided")
    kept = Kept.new(decided, number, document.text.size)
    var is_reported = List.filled(document.text.size, false), found = List<Case>()
    written = Transcript.new(copies[number])

    // The marks are the original's, since a label that replaces a line break can leave one in the
    // middle of a line.
    marks = transcript.speaker_marks(document.text)
    for stretch in redaction.stretches(document.text, redactions, marks) {
      passage = written.passage(stretch.copy_start, stretch.copy_start + stretch.span.size())
      for finding in finder.find(passage) + finder.find_names(passage) + loose.find(passage) {
        span = finding.span.moved_by(stretch.span.start)
        if kept.excuses(span, finding.choices[0]) or is_reported[span.start..span.end].has(true) {
          continue
        }

        is_reported[span.start..span.end].fill(true)
        found.push(Case.new(number, document.text, Finding { ..finding, span }))
      }
    }

    missed.append(found.sorted_by(case => case.span.start))
  }

  missed
}

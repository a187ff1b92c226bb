// Searches the written copies for anything that was missed.
import ./cases { Case, Document, Finder, Finding, Label }
import ./lookalikes { Lookalikes }
import ./queue { Decision, Queue }
import ./redaction { Redaction, Stretch }
import ./span { Span }
import ./transcript { Passage, Transcript }

spec fn has_moved(findings: [Finding], found: [Finding], bytes: Int) -> Bool {
  every finding in found {
    any moved in findings {
      moved.span.start == finding.span.start + bytes
        and moved.span.end == finding.span.end + bytes
        and moved.choices == finding.choices
    }
  }
}

// Returns what's found in one passage of a copy, at its place in the original.
fn search_passage(
  edit finder: Finder,
  edit loose: Lookalikes,
  passage: Passage,
  original: Str,
  place: Span,
) -> List<Finding> {
  proved require place.end <= original.size
    and passage.text.bytes == original.bytes[place.start..place.end]

  // Each search is given the whole passage, and all that it finds is returned.
  claim any Finder.find(_, searched, _) returned found {
    searched.text == passage.text and has_moved(result, found, place.start)
  }

  claim any Finder.find_names(_, searched) returned found {
    searched.text == passage.text and has_moved(result, found, place.start)
  }

  claim any Lookalikes.find(_, searched) returned found {
    searched.text == passage.text and has_moved(result, found, place.start)
  }

  claim finder.keeps_numbers_of(old finder)

  (finder.find(passage) + finder.find_names(passage) + loose.find(passage)).map(finding => Finding {
    ..finding,
    span: finding.span.moved_by(place.start),
  })
}

// Returns the parts of hidden numbers that run from one page to the next, which may be in different
// stretches if the heading has a label. Each stretch reads the same in the original as in the copy.
fn search_page_breaks(loose: Lookalikes, original: Str, stretches: [Stretch]) -> List<Finding> {
  source = Transcript.new(original)
  passages = stretches.map(stretch => source.passage(stretch.span.start, stretch.span.end))
  var parts = List<Finding>()
  for splice in source.splices(passages) {
    for whole in loose.find_numbers(splice.whole()) {
      for part in splice.parts_of(whole.span, whole.own_digits) {
        parts.push(Finding {
          ..whole,
          span: part.span,
          own_digits: part.own_digits,
          description: cases.at_page_break(whole.description),
        })
      }
    }
  }

  parts
}

fn search_copy(
  edit finder: Finder,
  edit loose: Lookalikes,
  original: Str,
  redactions: [Redaction],
  written: Str,
) -> List<Finding> {
  proved require written.bytes == redaction.copy_of(original, redactions, original.size)

  // All of the original is searched, apart from what's hidden and the speakers' marks.
  claim every at in 0..original.size {
    if redaction.is_searched(redactions, transcript.speaker_marks(original), at) {
      any search_passage(_, _, _, _, place) returned _ { place.start <= at < place.end }
    }
  }

  claim every search_passage(_, _, _, _, _) returned found {
    every finding in found { result.has(finding) }
  }

  claim finder.keeps_numbers_of(old finder)

  // The marks are the original's, since a label that replaces a line's number leaves one no longer
  // first on its line.
  marks = transcript.speaker_marks(original)
  source = Transcript.new(written)
  stretches = redaction.stretches(original, redactions, marks)

  // These come first, since a part that waited until the other was hidden wouldn't be found again.
  var findings = search_page_breaks(loose, original, stretches)
  for done, stretch in stretches {
    invariant every earlier in stretches[..done] {
      any search_passage(_, _, _, _, place) returned _ { place == earlier.span }
    }

    passage = source.passage(stretch.copy_start, stretch.copy_start + stretch.span.size())
    findings.append(search_passage(edit finder, edit loose, passage, original, stretch.span))
  }

  findings
}

// Keeping an email address doesn't excuse a name inside it, so names and identifiers count apart.
// Passing over a possible name excuses nothing.
spec fn keeps(case: Case, decision: Decision, document: Size, is_name: Bool, at: Int) -> Bool {
  case.document == document
    and decision == :kept
    and if is_name { case.is_name() } else { case.is_identifier() }
    and case.span.start <= at < case.span.end
}

spec fn is_kept(decided: Queue, document: Size, is_name: Bool, at: Int) -> Bool {
  any position in 0..decided.decisions.size {
    keeps(decided.cases.value[position], decided.decisions[position], document, is_name, at)
  }
}

// Marks the bytes of an original that the user chose to keep as names, or else as identifiers.
fn kept_bytes(decided: Queue, document: Size, is_name: Bool, size: Size) -> List<Bool> {
  claim result.size == size
  claim every at in 0..size { result[at] == is_kept(decided, document, is_name, at) }

  var kept = List.filled(size, false)
  for position, case in decided.cases.value {
    if case.document == document
        and decided.decisions[position] == :kept
        and (if is_name { case.is_name() } else { case.is_identifier() }) {
      kept[case.span.start..case.span.end].fill(true)
    }
  }

  kept
}

spec fn is_excused(finding: Finding, decided: Queue, document: Size) -> Bool {
  every at in finding.span.start..finding.span.end {
    is_kept(decided, document, finding.choices[0] is :person(_), at)
  }
}

// Returns the findings to ask about. Of two that overlap, the later waits for the next search.
fn unexcused(findings: [Finding], decided: Queue, document: Size, size: Size) -> List<Finding> {
  claim result.is_empty() == every finding in findings { is_excused(finding, decided, document) }
  claim every finding in result {
    findings.has(finding) and not is_excused(finding, decided, document)
  }

  as_name = kept_bytes(decided, document, true, size)
  as_identifier = kept_bytes(decided, document, false, size)
  var is_reported = List.filled(size, false), found = List<Finding>()
  for finding in findings {
    invariant if found.is_empty() {
      every at in 0..size { not is_reported[at] }
    }

    Span { start, end } = finding.span
    kept = if finding.choices[0] is :person(_) { as_name[..] } else { as_identifier[..] }
    prove if end <= size {
      is_excused(finding, decided, document) == every at in start..end { kept[at] }
    }

    if not kept[start..end].has(false) or is_reported[start..end].has(true) { continue }
    is_reported[start..end].fill(true)
    found.push(finding)
  }

  found
}

// Whether `written` has the copy of each document, as it follows from these decisions.
pub spec fn are_copies(written: [Text], documents: [Document], decided: Queue) -> Bool {
  written.size == documents.size and every number in 0..documents.size {
    decided.is_copy(written[number], number, documents[number].text)
  }
}

// Returns new cases, at their places in the originals, for whatever the copies still hold that the
// user didn't choose to keep.
pub fn missed_cases(
  edit finder: Finder,
  documents: [Document],
  decided: Queue,
  copies: [Text],
) -> List<Case> {
  proved require are_copies(copies, documents, decided)
  claim every case in result { case.leaves_nobody_out(finder.list) }
  claim finder.keeps_numbers_of(old finder)

  // Nothing is missed only if every copy was searched, and all that was found there had been kept.
  claim if result.is_empty() {
    every number in 0..documents.size {
      any search_copy(_, _, _, _, written) returned findings {
        written == copies[number]
          and every finding in findings { is_excused(finding, decided, number) }
      }
    }
  }

  var loose = Lookalikes.new(finder.list), missed = List<Case>()
  for decision in decided.decisions {
    if decision is :hidden(label) and finder.key_for(label) is some(key) {
      loose.add_number(key, label)
    }
  }

  for number, document in documents {
    invariant finder.keeps_numbers_of(old finder)

    redactions = decided.redactions(number, document.text) else panic("a case is undecided")
    findings = search_copy(edit finder, edit loose, document.text, redactions, copies[number])
    found = unexcused(findings, decided, number, document.text.size)
    for finding in found.sorted_by(finding => finding.span.start) {
      missed.push(Case { ..finder.case_for(number, document.text, finding), is_extra: true })
    }
  }

  missed
}

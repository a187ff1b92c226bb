// Makes the queue that follows an addition to the list, out of the new cases and the old queue.
import ./cases { Case, Document, Finder, Finding, Question }
import ./coverage { Coverage }
import ./lookalikes { Lookalikes }
import ./queue { Decision, Queue }
import ./transcript { Transcript }

// Returns an old case that the first search no longer gives, with anyone else whom either search
// would now take its phrase for.
fn brought_up_to_date(finder: Finder, edit loose: Lookalikes, text: Str, case: Case) -> Case {
  claim result.document == case.document and result.span == case.span
  claim result.leaves_nobody_out(finder.list) and not result.is_possible_name()

  var choices = copy case.choices
  if case.is_name() {
    source = Transcript.new(text[case.span.start..case.span.end])
    found = finder.find_names(source.whole()) + loose.find(source.whole())

    // As in the search of the copies, the first to find all of it says who may be meant.
    whole = found.filter(finding => finding.span.size() == case.span.size())
    for finding in if whole.is_empty() { found[..] } else { whole[..1] } {
      for label in finding.choices { choices.push_unique(label) }
    }
  }

  finding = Finding { span: case.span, description: case.description, choices }
  Case { ..finder.case_for(case.document, text, finding), is_extra: true }
}

// Returns the old cases that the first search didn't give, and that the addition doesn't affect.
fn unaffected_extras(
  finder: Finder,
  edit loose: Lookalikes,
  documents: [Document],
  earlier: [Case],
  found: [Case],
) -> List<Case> {
  claim every case in result { case.leaves_nobody_out(finder.list) }

  if not earlier.any(case => case.is_extra) { return [] }
  var asked = Set<Question>(), changed = Coverage.new(documents), extras = List<Case>()
  for case in earlier {
    if not case.is_extra { _ = asked.add(case.question()) }
  }

  for case in found {
    if not case.is_possible_name() and not asked.has(case.question()) { changed.add(case) }
  }

  for case in earlier {
    if not case.is_extra or changed.touches(case) { continue }
    now = brought_up_to_date(finder, edit loose, documents[case.document].text, case)
    if now.choices == case.choices { extras.push(now) }
  }

  extras
}

// The user has hidden it, or has yet to answer for a part of it that was hidden.
pub fn is_secret(case: Case, decision: Decision) -> Bool {
  not case.is_possible_name()
    and (decision is :hidden(_) or (decision == :undecided and case.was_hidden))
}

// The space or the comma between two cases gives nothing away.
pub fn is_telling(byte: u8) -> Bool { byte.is_letter() or byte.is_digit() or byte >= 0x80 }

// Marks the cases that overlap a secret, so that a second addition can't drop one unanswered.
fn with_secrets_marked(
  take found: List<Case>,
  documents: [Document],
  earlier: Queue,
) -> List<Case> {
  var secrets = Coverage.new(documents)
  for at, case in earlier.cases.value {
    if is_secret(case, earlier.decisions[at]) { secrets.add(case) }
  }

  for edit case in found { case.was_hidden = secrets.touches(case) }
  found
}

fn is_covered(case: Case, text: [u8], covered: Coverage) -> Bool {
  for at in case.span.start..case.span.end {
    if is_telling(text[at]) and not covered.has(case.document, at) { return false }
  }

  true
}

// Returns the old secrets of which something would now reach a copy unasked.
fn uncovered(documents: [Document], earlier: Queue, later: Queue) -> List<Case> {
  var covered = Coverage.new(documents), lost = List<Case>()
  for at, case in later.cases.value {
    if is_secret(case, later.decisions[at]) { covered.add(case) }
  }

  for at, case in earlier.cases.value {
    if is_secret(case, earlier.decisions[at])
        and not is_covered(case, documents[case.document].text, covered) {
      lost.push(case)
    }
  }

  lost
}

// `found` has the cases that the finder's list gives from the start.
pub fn next_queue(
  finder: Finder,
  documents: [Document],
  earlier: Queue,
  take found: List<Case>,
) -> Queue {
  var loose = Lookalikes.new(finder.list)
  extras = unaffected_extras(finder, edit loose, documents, earlier.cases.value, found)
  var later = earlier.carried_to(with_secrets_marked(found + extras, documents, earlier))
  var again = List<Case>()
  for case in uncovered(documents, earlier, later) {
    now = brought_up_to_date(finder, edit loose, documents[case.document].text, case)
    again.push(Case { ..now, was_hidden: true })
  }

  later.add(again)
  later
}

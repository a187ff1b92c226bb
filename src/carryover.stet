// Makes the queue that follows an addition to the list, out of the new cases and the old queue.
import ./cases { Case, Document, Finder, Finding, Question }
import ./coverage { Coverage }
import ./lookalikes { Lookalikes }
import ./queue { Decision, Queue }
import ./transcript { Transcript }
import ./span { Span }

// Returns an old case that the first search no longer gives, with anyone else whom either search
// would now take its phrase for.
fn brought_up_to_date(finder: Finder, edit loose: Lookalikes, text: Str, case: Case) -> Case {
  claim result.document == case.document and result.span == case.span
  claim result.line_numbers == case.line_numbers
  claim result.leaves_nobody_out(finder.list) and not result.is_possible_name()

  var choices = copy case.choices
  if case.is_name() {
    source = Transcript.new(text[case.span.start..case.span.end])
    found = finder.find_names(source.whole()) + loose.find(source.whole())

    // As in the search of the copies, the first to find all of it says who may be meant.
    whole = found.filter(finding => finding.span.size() == case.span.size())
    for finding in if whole.is_empty() { found[..] } else { whole[..1] } {
      for label in finding.choices { choices.push_unique(label) }
    }
  }

  finding = Finding {
    span: case.span,
    line_numbers: case.line_numbers,
    description: case.description,
    choices,
  }

  Case { ..finder.case_for(case.document, text, finding), is_extra: true }
}

// Returns the old cases that the first search didn't give, and that the addition doesn't affect.
fn unaffected_extras(
  finder: Finder,
  edit loose: Lookalikes,
  documents: [Document],
  earlier: [Case],
  found: [Case],
) -> List<Case> {
  claim every case in result { case.leaves_nobody_out(finder.list) }

  if not earlier.any(case => case.is_extra) { return [] }
  var asked = Set<Question>(), changed = Coverage.new(documents), extras = List<Case>()
  for case in earlier {
    if not case.is_extra { _ = asked.add(case.question()) }
  }

  for case in found {
    if not case.is_possible_name() and not asked.has(case.question()) { changed.add(case) }
  }

  for case in earlier {
    if not case.is_extra or changed.touches(case) { continue }
    now = brought_up_to_date(finder, edit loose, documents[case.document].text, case)
    if now.choices == case.choices { extras.push(now) }
  }

  extras
}

// The user has hidden it, or has yet to answer for a part of it that was hidden.
fn is_secret(case: Case, decision: Decision) -> Bool {
  not case.is_possible_name()
    and (decision is :hidden(_) or (decision == :undecided and case.was_hidden))
}

// The space or the comma between two cases gives nothing away.
fn is_telling(byte: u8) -> Bool { byte.is_letter() or byte.is_digit() or byte >= 0x80 }

fn secret_cases(decided: Queue) -> List<read Case> {
  claim every case in result {
    any position in 0..decided.decisions.size {
      decided.cases.value[position] == case and is_secret(case, decided.decisions[position])
    }
  }

  var secrets = List<read Case>()
  for position, case in decided.cases.value {
    if is_secret(case, decided.decisions[position]) { secrets.push(case) }
  }

  secrets
}

// Marks the cases that overlap a secret, so that a second addition can't drop one unanswered.
fn with_secrets_marked(
  take found: List<Case>,
  documents: [Document],
  earlier: Queue,
) -> List<Case> {
  secrets = Coverage.of_cases(documents, secret_cases(earlier))
  for edit case in found { case.was_hidden = secrets.touches(case) }
  found
}

fn is_covered(document: Size, span: Span, text: [u8], covered: Coverage) -> Bool {
  claim if result {
    every at in span.start..span.end {
      if gives_something_away(text, at) { covered.is_marked(document, at) }
    }
  }

  for at in span.start..span.end {
    if is_telling(text[at]) and not covered.has(document, at) { return false }
  }

  true
}

// Returns the old secrets that have to be asked about again.
fn uncovered(documents: [Document], earlier: Queue, later: Queue) -> List<Case> {
  claim every document in 0..documents.size {
    every at: Int {
      if is_guarded(earlier, documents, document, at)
          and gives_something_away(documents[document].text, at) {
        is_guarded(later, documents, document, at)
          or any case in result { would_hide(case, documents, document, at) }
      }
    }
  }

  secrets = secret_cases(later)
  in_parts = Coverage.of_parts(documents, secrets)
  in_cases = Coverage.of_cases(documents, secrets)
  var lost = List<Case>()
  for position, case in earlier.cases.value {
    invariant every done in 0..position, document in 0..documents.size, at: Int {
      if guards(earlier.cases.value[done], earlier.decisions[done], documents, document, at)
          and gives_something_away(documents[document].text, at) {
        in_parts.is_marked(document, at) or lost.has(earlier.cases.value[done])
      }
    }

    if not is_secret(case, earlier.decisions[position]) { continue }
    text = documents[case.document].text

    // A new case that only runs across its digits, as a line number, would leave them in the copy.
    is_still_hidden = case.parts(text).all(part => is_covered(case.document, part, text, in_parts))

    // Its own line numbers were never hidden, so they needn't be in a part. But if one is now in no
    // case at all, the phrase has been parted there, and is asked about whole too.
    is_still_whole = is_covered(case.document, case.span, text, in_cases)
    if not (is_still_hidden and is_still_whole) { lost.push(case) }
  }

  lost
}

fn ask_again(
  edit later: Queue,
  finder: Finder,
  edit loose: Lookalikes,
  documents: [Document],
  lost: [Case],
) {
  claim (old later).cases.value.is_prefix_of(later.cases.value)
  claim every at in 0..later.decisions.size {
    if at < (old later).decisions.size {
      later.decisions[at] == (old later).decisions[at]
    } else {
      later.decisions[at] == :undecided and later.cases.value[at].leaves_nobody_out(finder.list)
    }
  }

  claim every document: Size, at: Int {
    if is_guarded(old later, documents, document, at)
        or any case in lost { would_hide(case, documents, document, at) } {
      is_guarded(later, documents, document, at)
    }
  }

  later.add(lost.map(case => Case {
    ..brought_up_to_date(finder, edit loose, documents[case.document].text, case),
    was_hidden: true,
  }))
}

spec fn would_hide(case: Case, documents: [Document], document: Size, at: Int) -> Bool {
  case.document == document
    and document < documents.size
    and case.replaces(documents[document].text, at)
}

// Whether this byte is in a part of a case that's hidden, or that's waiting to be asked again.
spec fn is_guarded(decided: Queue, documents: [Document], document: Size, at: Int) -> Bool {
  any position in 0..decided.decisions.size {
    guards(decided.cases.value[position], decided.decisions[position], documents, document, at)
  }
}

spec fn guards(
  case: Case,
  decision: Decision,
  documents: [Document],
  document: Size,
  at: Int,
) -> Bool {
  would_hide(case, documents, document, at) and match decision {
    :hidden(_) => true
    :undecided => case.was_hidden and case.choices.size > 0
    :kept => false
  }
}

spec fn gives_something_away(text: [u8], at: Int) -> Bool {
  text.get(at) is some('a'..='z' | 'A'..='Z' | '0'..='9' | 0x80..=0xff)
}

// Whether an addition decided nothing for the user, and uncovered nothing without asking.
pub spec fn follows(later: Queue, earlier: Queue, documents: [Document]) -> Bool {
  (every at in 0..later.decisions.size {
    later.decisions[at] == :undecided
      or earlier.has_answered(later.cases.value[at], later.decisions[at])
  })
    and every document in 0..documents.size {
      every at: Int {
        if is_guarded(earlier, documents, document, at)
            and gives_something_away(documents[document].text, at) {
          is_guarded(later, documents, document, at)
        }
      }
    }
}

// `found` has the cases that the finder's list gives from the start.
pub fn next_queue(
  finder: Finder,
  documents: [Document],
  earlier: Queue,
  take found: List<Case>,
) -> Queue {
  proved require every case in found { case.leaves_nobody_out(finder.list) }
  claim every case in result.cases.value { case.leaves_nobody_out(finder.list) }
  claim follows(result, earlier, documents)

  // The queue begins with those cases, and none is undecided if it had been answered.
  claim (old found).size <= result.decisions.size and every at, case in old found {
    result.cases.value[at].question() == case.question()
      and if result.decisions[at] == :undecided {
        every decision in earlier.decisions { not earlier.has_answered(case, decision) }
      }
  }

  var loose = Lookalikes.new(finder.list)
  extras = unaffected_extras(finder, edit loose, documents, earlier.cases.value, found)
  var later = earlier.carried_to(with_secrets_marked(found + extras, documents, earlier))
  ask_again(edit later, finder, edit loose, documents, uncovered(documents, earlier, later))
  later
}

// Searches the written copies for anything that was missed.
import ./cases { Case, Document, Finder, Finding, Label }
import ./lookalikes { Lookalikes }
import ./marks { Marks }
import ./queue { Decision, Queue }
import ./redaction { Redaction }
import ./span { Span }
import ./transcript { Passage, Splice, Transcript }

spec fn has_moved(findings: [Finding], found: [Finding], bytes: Int) -> Bool {
  every finding in found {
    any moved in findings {
      moved.span.start == finding.span.start + bytes
        and moved.span.end == finding.span.end + bytes
        and moved.choices == finding.choices
    }
  }
}

// Returns what's found in one passage of a copy, at its place in the original.
fn search_passage(
  edit finder: Finder,
  edit loose: Lookalikes,
  passage: Passage,
  original: Str,
  place: Span,
) -> List<Finding> {
  proved require place.end <= original.size
    and passage.text.bytes == original.bytes[place.start..place.end]

  // Each search is given the whole passage, and all that it finds is returned.
  claim any Finder.find(_, searched, _) returned found {
    searched.text == passage.text and has_moved(result, found, place.start)
  }

  claim any Finder.find_names(_, searched) returned found {
    searched.text == passage.text and has_moved(result, found, place.start)
  }

  claim any Lookalikes.find(_, searched) returned found {
    searched.text == passage.text and has_moved(result, found, place.start)
  }

  claim finder.keeps_numbers_of(old finder)

  (finder.find(passage) + finder.find_names(passage) + loose.find(passage)).map(
    finding => finding.moved_by(place.start)
  )
}

// What a copy leaves out of its original. Each label's places are in order.
type Hidden { original: Str, marks: Marks, places: Map<Text, List<Span>> }

fn Hidden.new(original: Str, redactions: [Redaction]) -> Hidden {
  var places = Map<Text, List<Span>>()
  for item in redactions { places.get_or_insert(item.label, []).push(item.span) }
  for _, edit spans in places { spans.sort_by(span => span.start) }
  Hidden { original, marks: Marks.of(original.size, redactions.map(item => item.span)), places }
}

fn Hidden.has_label_in(self, span: Span, label: Label) -> Bool {
  places = @places.get(label.stand_in()) else return false
  places.get(places.partition_point(place => place.end <= span.start)) is some(next)
    and next.start < span.end
}

// Returns whether the copy still has a letter or digit of what was found in the original.
fn Hidden.leaves_some_of(self, finding: Finding) -> Bool {
  // A number that's hidden as itself may fit again with a digit beside it, such as a line's 11.
  label = finding.choices[0]
  if label is :identifier(_, _) and @has_label_in(finding.span, label) { return false }
  finding.parts(@original).any(part => @marks.misses_some_of(@original, part))
}

// Returns the parts of hidden numbers that run from one page to the next.
fn search_page_breaks(loose: Lookalikes, splices: [Splice]) -> List<Finding> {
  var parts = List<Finding>()
  for splice in splices {
    for whole in loose.find_numbers(splice.whole()) {
      description = cases.at_page_break(whole.description)
      for part in splice.parts_of(whole.span, whole.line_numbers) {
        parts.push(Finding {
          ..whole,
          span: part.span,
          line_numbers: part.line_numbers,
          description,
        })
      }
    }
  }

  parts
}

// Returns the names and numbers in pieces that a heading or a label parts in the copy. They're
// looked for in the original, where they're still whole.
fn search_parted(
  finder: Finder,
  loose: Lookalikes,
  original: Str,
  redactions: [Redaction],
) -> List<Finding> {
  hidden = Hidden.new(original, redactions)
  source = Transcript.new(original)
  speeches = source.speeches()
  var findings = search_page_breaks(loose, source.splices(speeches))
  for speech in speeches {
    if speech.text.is_empty()
        or not hidden.marks.has_any(Span { start: speech.start, end: speech.end() }) {
      continue
    }

    for found in loose.find_numbers(speech) + finder.find_split_names(speech) {
      finding = found.moved_by(speech.start)
      if hidden.marks.has_any(finding.span) { findings.push(finding) }
    }
  }

  findings.filter(finding => hidden.leaves_some_of(finding))
}

fn search_copy(
  edit finder: Finder,
  edit loose: Lookalikes,
  original: Str,
  redactions: [Redaction],
  written: Str,
) -> List<Finding> {
  proved require written.bytes == redaction.copy_of(original, redactions, original.size)

  // All of the original is searched, apart from what's hidden and the speakers' marks.
  claim every at in 0..original.size {
    if redaction.is_searched(redactions, transcript.speaker_marks(original), at) {
      any search_passage(_, _, _, _, place) returned _ { place.start <= at < place.end }
    }
  }

  claim every search_passage(_, _, _, _, _) returned found {
    every finding in found { result.has(finding) }
  }

  claim finder.keeps_numbers_of(old finder)

  // The marks are the original's, since a label that replaces a line's number leaves one no longer
  // first on its line.
  marks = transcript.speaker_marks(original)
  source = Transcript.new(written)
  stretches = redaction.stretches(original, redactions, marks)

  // These come first, so that what's left of one isn't offered as something else.
  var findings = search_parted(finder, loose, original, redactions)
  for done, stretch in stretches {
    invariant every earlier in stretches[..done] {
      any search_passage(_, _, _, _, place) returned _ { place == earlier.span }
    }

    passage = source.passage(stretch.copy_start, stretch.copy_start + stretch.span.size())
    findings.append(search_passage(edit finder, edit loose, passage, original, stretch.span))
  }

  findings
}

// Keeping an email address doesn't excuse a name inside it, so names and identifiers count apart.
// Passing over a possible name excuses nothing.
spec fn keeps(decided: Queue, position: Size, document: Size, is_name: Bool, span: Span) -> Bool {
  case = decided.cases.value.get(position) else return false
  case.document == document
    and decided.decisions[position] == :kept
    and (if is_name { case.is_name() } else { case.is_identifier() })
    and case.span.holds(span)
}

spec fn is_kept(decided: Queue, document: Size, is_name: Bool, span: Span) -> Bool {
  any position in 0..decided.decisions.size { keeps(decided, position, document, is_name, span) }
}

// For each byte of an original, returns how far one case reaches from there that the user chose to
// keep as a name, or else as an identifier.
fn kept_reach(decided: Queue, document: Size, is_name: Bool) -> Map<Int, Size> {
  claim every span: Span {
    (span.end <= (result.get(span.start) else 0)) == is_kept(decided, document, is_name, span)
  }

  var reach = Map<Int, Size>()
  for position, case in decided.cases.value {
    invariant every span: Span {
      (span.end <= (reach.get(span.start) else 0))
        == any done in 0..position { keeps(decided, done, document, is_name, span) }
    }

    if case.document == document
        and decided.decisions[position] == :kept
        and (if is_name { case.is_name() } else { case.is_identifier() }) {
      extend_reach(edit reach, case.span)
    }
  }

  reach
}

fn extend_reach(edit reach: Map<Int, Size>, kept: Span) {
  claim every at: Int {
    (reach.get(at) else 0) == extended(old reach, kept, kept.end, at)
  }

  for next in kept.start..kept.end { reach[next] = max(reach.get(next) else 0, kept.end) }
}

// The reach from a byte, once those of `kept` up to `done` reach at least to its end.
spec fn extended(reach: Map<Int, Size>, kept: Span, done: Int, at: Int) -> Size {
  earlier = reach.get(at) else 0
  if kept.start <= at < done { max(earlier, kept.end) } else { earlier }
}

// Keeping each piece of something isn't keeping the whole, which was never offered.
spec fn is_excused(finding: Finding, decided: Queue, document: Size) -> Bool {
  is_kept(decided, document, finding.choices[0] is :person(_), finding.span)
}

// Returns the findings to ask about. Of two that overlap, the later waits for the next search.
fn unexcused(findings: [Finding], decided: Queue, document: Size, size: Size) -> List<Finding> {
  claim result.is_empty() == every finding in findings { is_excused(finding, decided, document) }
  claim every finding in result {
    findings.has(finding) and not is_excused(finding, decided, document)
  }

  as_name = kept_reach(decided, document, true)
  as_identifier = kept_reach(decided, document, false)
  var reported = Marks.new(size), found = List<Finding>()
  for finding in findings {
    invariant if found.is_empty() {
      every at: Int { not reported.is_marked(at) }
    }

    Span { start, end } = finding.span
    reach = if finding.choices[0] is :person(_) {
      as_name.get(start)
    } else {
      as_identifier.get(start)
    }

    if end <= (reach else 0) or reported.has_any(finding.span) { continue }
    reported.add(finding.span)
    found.push(finding)
  }

  found
}

// Whether `written` has the copy of each document, as it follows from these decisions.
pub spec fn are_copies(written: [Text], documents: [Document], decided: Queue) -> Bool {
  written.size == documents.size and every number in 0..documents.size {
    decided.is_copy(written[number], number, documents[number].text)
  }
}

// Returns new cases, at their places in the originals, for whatever the copies still hold that the
// user didn't choose to keep.
pub fn missed_cases(
  edit finder: Finder,
  documents: [Document],
  decided: Queue,
  copies: [Text],
) -> List<Case> {
  proved require are_copies(copies, documents, decided)
  claim every case in result { case.leaves_nobody_out(finder.list) }
  claim finder.keeps_numbers_of(old finder)

  // Nothing is missed only if every copy was searched, and all that was found there had been kept.
  claim if result.is_empty() {
    every number in 0..documents.size {
      any search_copy(_, _, _, _, written) returned findings {
        written == copies[number]
          and every finding in findings { is_excused(finding, decided, number) }
      }
    }
  }

  var loose = Lookalikes.new(finder.list), missed = List<Case>()
  for decision in decided.decisions {
    if decision is :hidden(label) and finder.key_for(label) is some(key) {
      loose.add_number(key, label)
    }
  }

  for number, document in documents {
    invariant finder.keeps_numbers_of(old finder)

    redactions = decided.redactions(number, document.text) else panic("a case is undecided")
    findings = search_copy(edit finder, edit loose, document.text, redactions, copies[number])
    found = unexcused(findings, decided, number, document.text.size)
    for finding in found.sorted_by(finding => finding.span.start) {
      missed.push(Case { ..finder.case_for(number, document.text, finding), is_extra: true })
    }
  }

  missed
}

// Finds the capitalized words that may name someone who isn't in the list.
import unicode
import ./cases { Case, Document }
import ./coverage { Coverage }
import ./roster
import ./span { Span }
import ./transcript { Passage, Transcript }
import ./words

const sentence_ends = ascii_set(".?!:")

// A word that counts, unless it's inside an identifier. It `goes_on` if it makes one possible name
// with the capitalized word before it.
pub data Capitalized { document: Size, span: Span, goes_on: Bool }

// `is_doubtful` if its capital may only be there for a sentence or a heading.
data Sighting { span: Span, is_doubtful: Bool, joins: Span? }

fn is_joint(between: Str) -> Bool {
  between.decode_char(0) is some((mark, size))
    and size == between.size
    and (words.is_hyphen(mark) or words.is_apostrophe(mark))
}

// Unlike `words.split`, this keeps "O'Brien-Lee" in one piece. A possessive's ending is left out.
fn whole_words(text: Str) -> List<Span> {
  var found = List<Span>(), end = 0
  pieces = words.split(text)
  for at, piece in pieces {
    is_last =
      not (pieces.get(at + 1) is some(next) and is_joint(text[piece.span.end..next.span.start]))
    if at == 0 or not is_joint(text[end..piece.span.start]) {
      found.push(piece.span)
    } else if not (is_last and words.is_possessive(text[end..])) {
      found[found.size - 1].end = piece.span.end
    }

    end = piece.span.end
  }

  found
}

fn is_initial(word: Str, has_period: Bool) -> Bool {
  words.is_capitalized(word) and letter_count(word) == 1 and (has_period or word is not "A" | "I")
}

fn letter_count(word: Str) -> Size { word.char_list().count(words.is_letter) }

fn is_contraction_of_i(word: Str) -> Bool {
  word.decode_char(1) is some((mark, _))
    and words.is_apostrophe(mark)
    and words.key_of(word) is "im" | "id" | "ill" | "ive"
}

fn may_count(word: Str, has_period: Bool) -> Bool {
  words.is_capitalized(word)
    and letter_count(word) > 1
    and not roster.is_written_title(words.key_of(word), has_period)
    and not is_contraction_of_i(word)
}

fn follows_title_or_initial(speech: Passage, previous: Span, word: Span) -> Bool {
  before = speech.text[previous.start..previous.end]
  between = speech.unnumbered()[previous.end..word.start]
  has_period = between.starts_with(".")
  between.trim_prefix(".").char_list().all(char => char.is_space() or char == '>')
    and (is_initial(before, has_period)
      or roster.is_written_title(words.key_of(before), has_period))
}

// `previous` is none for a file's first word, and for the first after a speaker's mark.
fn is_doubtful(speech: Passage, previous: Span?, word: Span) -> Bool {
  before = previous else return true
  opens_sentence = speech.text[before.end..word.start].find_in(sentence_ends) is not none
  (opens_sentence or words.is_all_capitals(speech.text[word.start..word.end]))
    and not follows_title_or_initial(speech, before, word)
}

// Returns the word before the last of these, if there's only a space or initials between the two.
fn joined_word(text: Str, so_far: [Span]) -> Span? {
  for at in reverse 1..so_far.size {
    before = so_far[at - 1]
    between = text[before.end..so_far[at].start]
    if not is_initial(text[before.start..before.end], between.starts_with(".")) {
      return if between == " " { before } else { none }
    }

    if between is not " " | "." | ". " { break }
  }

  none
}

fn is_lower_case_between_spaces(text: Str, word: Span) -> Bool {
  text.get(word.start - 1) == ' '
    and text.get(word.end) == ' '
    and not text[word.start..word.end].char_list().any(unicode.is_upper)
}

fn without_capitals(text: Str) -> Text {
  if text.is_ascii() { text.lower_ascii() } else { unicode.fold_full(text) }
}

// Also adds the words that the text has in lower case to `ordinary`.
fn sightings_in(text: Str, edit ordinary: Set<Text>) -> List<Sighting> {
  var sightings = List<Sighting>()
  source = Transcript.new(text)
  for speech in source.speeches() {
    spans = whole_words(speech.text)
    for at, span in spans {
      word = speech.text[span.start..span.end]
      if may_count(word, speech.text.get(span.end) == '.') {
        sightings.push(Sighting {
          span: span.moved_by(speech.start),
          is_doubtful: is_doubtful(speech, spans.get(at - 1), span),
          joins: joined_word(speech.text, spans[..=at])?.moved_by(speech.start),
        })
      } else if is_lower_case_between_spaces(speech.text, span) {
        _ = ordinary.add(without_capitals(word))
      }
    }
  }

  sightings
}

// Returns them in order. They don't depend on the list, so they're found just once in a run.
pub fn capitalized_words(documents: [Document]) -> List<Capitalized> {
  var ordinary = Set<Text>(), found = List<Capitalized>()
  sightings = documents.map(document => sightings_in(document.text, edit ordinary))
  for number, document in documents {
    var previous: Span? = none
    for sighting in sightings[number] {
      span = sighting.span
      if sighting.is_doubtful
          and ordinary.has(without_capitals(document.text[span.start..span.end])) {
        continue
      }

      goes_on = previous is not none and sighting.joins == previous
      found.push(Capitalized { document: number, span, goes_on })
      previous = span
    }
  }

  found
}

// Words that make one possible name. It's `is_known` if each is in a name's case.
data Run { document: Size, span: Span, word_count: Size, is_known: Bool }

fn runs_of(capitalized: [Capitalized], documents: [Document], found: [Case]) -> List<Run> {
  var in_names = Coverage.new(documents), in_identifiers = Coverage.new(documents)
  for case in found {
    if case.is_name() { in_names.add(case) } else { in_identifiers.add(case) }
  }

  var runs = List<Run>(), may_go_on = false
  for word in capitalized {
    Capitalized { document, span, goes_on } = word
    if in_identifiers.has_all(document, span) {
      may_go_on = false
      continue
    }

    if not (goes_on and may_go_on) {
      runs.push(Run { document, span, word_count: 0, is_known: true })
    }

    // The hyphen of "Alvarez-Lee" is in no case if those are two people.
    is_known = words.split(documents[document].text[span.start..span.end])
      .all(piece => in_names.has_all(document, piece.span.moved_by(span.start)))
    edit run = runs[runs.size - 1]
    run.span.end = span.end
    run.word_count += 1
    run.is_known = run.is_known and is_known
    may_go_on = true
  }

  runs
}

// Returns a case for each wording, given the cases that the first search found.
pub fn cases_for(capitalized: [Capitalized], documents: [Document], found: [Case]) -> List<Case> {
  claim every case in result { case.is_possible_name() }

  if capitalized.is_empty() { return [] }
  var by_wording = Map<Text, (Run, Int)>()
  for run in runs_of(capitalized, documents, found) {
    if run.is_known { continue }
    wording = without_capitals(documents[run.document].text[run.span.start..run.span.end])
    by_wording.get_or_insert(wording, (run, 0)).1 += 1
  }

  by_wording.values().sorted_by(((run, _)) => run.word_count == 1).map(((run, count)) => Case {
    document: run.document,
    span: run.span,
    phrase: documents[run.document].text[run.span.start..run.span.end],
    description: "possible name, {count.with_noun("time", "times")}",
    choices: [],
  })
}

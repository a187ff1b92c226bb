// Finds the places where a listed person is named, by trying the matching in names.stet at each
// word.
//
// Two rules limit how far a match may reach. It stops before a line of a witness list, which
// witness_lists.stet tells. And it takes all of a spelled-out name or none of it, so that the S-M
// of "S-M-I-T-H" isn't anyone's initials. The search of the copies offers that name whole.
import ./names { Index, Match, Mention }
import ./pieces { Spellings }
import ./run { Run }
import ./transcript { Passage }
import ./witness_lists
import ./words

// Initials that stand side by side may spell a name this short.
const max_chance_letters = 3

// Returns how many letters a listed name has, if one is spelled out from this word on.
fn spelled_out_size(spellings: Spellings, run: Run, at: Size) -> Size? {
  if not (words.is_capitalized(run.written(at)) and run.is_letter(at)) { return none }
  size = (try spellings.split_name(run, at)).piece_count
  if not run.words[at..at + size].all(word => word.key.char_count() == 1) { return none }

  // Neither "Tom A., L. Smith" nor "J O'Brien" spells anything.
  is_initial = size == 2 and run.after(at).starts_with(".")
  if is_initial or run.is_before_apostrophe(at + size - 1) { none } else { size }
}

// Returns whether a short name's letters run on into others that spell nothing, as those of Ann do
// in "T.A., N.N.". Each of `spelled` says whether that word is in some spelled-out name.
fn is_chance_spelling(index: Index, run: Run, start: Size, end: Size, spelled: [Bool]) -> Bool {
  if end - start > max_chance_letters { return false }
  phrase = run.passage.text[run.words[start].span.start..run.words[end - 1].span.end]
  has_space = phrase.char_list().any(char => char.is_space())
  [(start, start - 1), (end, end)].any(((after_gap, neighbor)) => {
    run.gap_before(after_gap) is some(gap)
      and gap.mark != :comma
      and (has_space or not (gap.has_space or gap.has_line_break))
      and run.is_letter(neighbor)
      and index.may_be_initials(run, neighbor)
      and not spelled[neighbor]
  })
}

// Marks each word that goes on with a spelled-out name, and so all of "L-E-E" but the L.
fn later_letters(index: Index, spellings: Spellings, run: Run) -> List<Bool> {
  var spelled = List.filled(run.words.size, false), found = List<(Size, Size)>()
  for start in 0..run.words.size {
    end = start + (spelled_out_size(spellings, run, start) else continue)
    spelled[start..end].fill(true)
    found.push((start, end))
  }

  var marks = List.filled(run.words.size, false)
  for (start, end) in found {
    if not is_chance_spelling(index, run, start, end, spelled) { marks[start + 1..end].fill(true) }
  }

  marks
}

// Returns a match that has all of any spelled-out name that it reaches.
fn match_parting_no_name(index: Index, run: Run, at: Size, is_later_letter: [Bool]) -> Match? {
  if is_later_letter[at] { return none }
  var found = try index.match_at(run, at)
  while is_later_letter.get(found.next_word()) == true {
    end = found.next_word() - 1
    if end == at { return none }
    found = try index.match_at(Run { ..run, words: run.words[..end] }, at)
  }

  found
}

fn find_in_run(index: Index, spellings: Spellings, run: Run) -> List<Mention> {
  is_later_letter = later_letters(index, spellings, run)
  var mentions = List<Mention>(), at = 0
  while at < run.words.size {
    if match_parting_no_name(index, run, at, is_later_letter) is some(found) {
      mentions.push(index.mention_of(run, at, found))
      at = found.next_word()
    } else {
      at += 1
    }
  }

  mentions
}

// Returns the mentions in order. They don't overlap.
pub fn find(index: Index, spellings: Spellings, passage: Passage) -> List<Mention> {
  var mentions = List<Mention>()
  witness_lists.each_run(index, passage, run => mentions.append(find_in_run(index, spellings, run)))
  mentions
}

// Like `find`, but joins even a line that may be a list's to the one above.
pub fn find_ignoring_lists(index: Index, spellings: Spellings, passage: Passage) -> List<Mention> {
  all = words.split(passage.text)
  find_in_run(index, spellings, Run { passage, words: all[..] })
}

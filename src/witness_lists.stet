// Parts the lines of a list that has the surnames first, so that the "Anna" of "Alvarez, Anna"
// isn't joined to the "Alvarez, Tom" below it.
import ./names { Index }
import ./run { Run }
import ./transcript { Passage }
import ./words

// Returns whether a comma and a capital follow this word. The capital may be past the passage's
// end, in an identifier or, in a copy, a label.
fn is_before_given_name(run: Run, at: Size) -> Bool {
  rest = run.passage.onward[run.words[at].span.end..].trim_prefix(".")
  if not rest.starts_with(",") { return false }
  var next = 0
  while rest.decode_char(next) is some((char, size)) and not words.is_letter(char) { next += size }
  words.is_capitalized(rest[next..])
    and (words.gap_of(rest[..next].trim_suffix("[")) else run.gap_before(at + 1)) is not none
}

// Returns whether a line begins at this word with a shared surname, a comma and a capital.
fn begins_list_line(index: Index, run: Run, at: Size) -> Bool {
  words.has_line_break(run.passage.text[run.words[at - 1].span.end..run.words[at].span.start])
    and index.people_surnamed(run, at, last => is_before_given_name(run, last)).size > 1
}

// Visits the passage's words in runs that no name reaches across. Each line of a list begins one.
pub fn each_run(index: Index, passage: Passage, visit: fn(Run)) {
  all = words.split(passage.text)
  whole = Run { passage, words: all[..] }
  var start = 0
  for at in 1..all.size {
    if not begins_list_line(index, whole, at) { continue }
    visit(Run { passage, words: all[start..at] })
    start = at
  }

  visit(Run { passage, words: all[start..] })
}

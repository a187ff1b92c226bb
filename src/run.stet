// A run of words in a passage, and what can be told about them without the list.
import ./transcript { Passage }
import ./words { Word }

// What follows the apostrophe in a word such as DIDN'T.
const contraction_endings: List<Text> = ["d", "ll", "m", "re", "s", "t", "ve"]

// The methods take a position in `words`.
pub data Run { passage: Passage, words: [Word] }

pub fn Run.written(self, at: Size) -> Str {
  @passage.text[@words[at].span.start..@words[at].span.end]
}

pub fn Run.after(self, at: Size) -> Str { @passage.text[@words[at].span.end..] }

pub fn Run.gap_before(self, at: Size) -> words.Gap? {
  if at == 0 or at >= @words.size { return none }
  @passage.gap(@words[at - 1].span.end, @words[at].span.start)
}

pub fn Run.is_letter(self, at: Size) -> Bool { @words[at].key.char_count() == 1 }

pub fn Run.ends_contraction(self, at: Size) -> Bool {
  @gap_before(at) == words.Gap { mark: :apostrophe } and contraction_endings.has(@words[at].key)
}

// Returns whether this is like the O of "O'Neil".
pub fn Run.is_before_apostrophe(self, at: Size) -> Bool {
  @gap_before(at + 1) is some(gap)
    and gap.mark == :apostrophe
    and not gap.has_space
    and not words.is_possessive(@after(at))
}

// The M of "9 A.M." is an initial only if the A is one too.
pub fn Run.ends_abbreviation(self, at: Size) -> Bool {
  at > 0 and @passage.text[@words[at - 1].span.start..@words[at].span.end] is "A.M" | "P.M" | "U.S"
}

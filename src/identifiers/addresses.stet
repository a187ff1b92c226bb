// The grammar of street addresses and post office boxes.
//
// A street address is a house number, a street's name, an ending such as Street, and any apartment.
import ../words { is_alphanumeric }
import ./tokens {
  digits_end, digits_of, group_gap_end, is_blank, is_digit_at, is_word_char, line_break_end,
  listed_word_end, ordinal_endings, run_end, space_end, wrapped_hyphen_end,
}

const street_types: List<Text> = [
  "street", "st", "avenue", "ave", "road", "rd", "boulevard", "blvd", "lane", "ln", "drive", "dr",
  "court", "ct", "place", "pl", "way", "terrace", "circle", "square", "parkway", "highway", "close",
  "crescent", "trail", "pkwy", "hwy",
]

const directions: List<Text> = [
  "n", "s", "e", "w", "ne", "nw", "se", "sw", "north", "south", "east", "west", "northeast",
  "northwest", "southeast", "southwest",
]

const unit_types: List<Text> = ["apartment", "apt", "suite", "ste", "unit", "flat"]
const joining_words: List<Text> = ["de", "del", "la", "of", "the", "and"]
const street_titles: List<Text> = ["gen", "rev"]
const dotted_directions: List<Text> = ["N.E", "N.W", "S.E", "S.W"]
const max_street_name_words = 6

// A name of no more words than this, and with no joining word, may have any numbers in it.
const max_plain_name_words = 4

// Skips any blanks, or one line break with its margin.
fn padding_end(text: Str, start: Size) -> Size {
  line_break_end(text, start) else run_end(text, start, is_blank)
}

// Matches `literal`, in any case, with any padding after it.
fn literal_end(text: Str, start: Size, literal: Str) -> Size? {
  end = start + literal.size
  if not literal.equals_no_case_ascii(try text.slice(start, end)) { return none }
  padding_end(text, end)
}

// Matches "4B", "C" or "B-12".
fn door_number_end(text: Str, start: Size) -> Size? {
  var at = start, end: Size? = none
  loop {
    piece_end = run_end(text, at, is_alphanumeric)
    if piece_end - at != 1 and digits_of(text[at..piece_end]).is_empty() { return end }
    end = piece_end
    at = wrapped_hyphen_end(text, piece_end) else return end
  }
}

// Matches "No." or "Number", with any padding after it.
fn number_word_end(text: Str, start: Size) -> Size? {
  end = try listed_word_end(text, start, ["no", "number"])
  literal_end(text, end, ".") else padding_end(text, end)
}

// Matches ", Apt. 4B", ", Suite No. 2", ", No. 2" or " #12" after a street.
fn unit_end(text: Str, start: Size) -> Size? {
  var at = try space_end(text, start)
  if listed_word_end(text, at, unit_types) is some(end) {
    at = try space_end(text, end)
    at = number_word_end(text, at) else at
  } else if text.get(at) != '#' {
    // With no word such as Apt, "no" may be an answer, or begin the next sentence.
    if text[start..at].trim() == "." or not words.is_capitalized(text[at..]) { return none }
    at = try number_word_end(text, at)
    if not is_digit_at(text, at) { return none }
  }

  if text.get(at) == '#' { at += 1 }
  door_number_end(text, at)
}

// Matches " NW" or ", N.W." after a street.
fn direction_end(text: Str, start: Size) -> Size? {
  at = try space_end(text, start)
  end = run_end(text, at, char => words.is_letter(char) or char == '.')
  if directions.has(words.letters_of(text[at..end])) { end } else { none }
}

// Matches "221B", "123-45" or "12 1/2".
fn house_number_end(text: Str, start: Size) -> Size? {
  var at = try digits_end(text, start, 1, 6)
  if text.get(at) is some('A'..='Z' | 'a'..='z') { at += 1 }
  if wrapped_hyphen_end(text, at) is some(next) {
    is_letter = text.get(next) is some('A'..='Z')
    at = if is_letter { next + 1 } else { try digits_end(text, next, 1, 4) }
  }

  next = group_gap_end(text, at) else at
  half = ["½", "1/2"].first_where(written => text[next..].starts_with(written)) else return at
  next + half.size
}

// A line number may stand between the two words.
fn ends_in_the_court(phrase: Str) -> Bool {
  words.split(phrase) is [.., first, second]
    and first.key == "the"
    and second.key == "court"
    and words.gap_of(phrase[first.span.end..second.span.start]) is not none
}

fn street_word_end(text: Str, start: Size) -> Size {
  dotted = dotted_directions.first_where(direction => text[start..].starts_with(direction)) else ""
  run_end(text, start + dotted.size, char => is_word_char(char) or words.is_apostrophe(char))
}

fn is_listed(word: Str, listed: [Text]) -> Bool { listed_word_end(word, 0, listed) == word.size }

// "5th" is a word.
fn is_number(word: Str) -> Bool {
  end = run_end(word, 0, char => char.is_digit())
  end > 0 and not is_listed(word[end..], ordinal_endings)
}

// A number in a long name is likelier to be another identifier's, as in "3 March 2019 the Supreme
// Court" or "2019 Anna Alvarez of 12 Elm Street".
fn has_stray_number(name: [Str]) -> Bool {
  for at, word in name {
    before = name.get(at - 1) else ""
    is_the_streets = before.equals_no_case_ascii("route")
      or (at == name.size - 1
        and not joining_words.has(before)
        and not is_listed(before, street_types))
    if is_number(word) and not is_the_streets { return true }
  }

  false
}

// Returns whether these words can be all that's between a house number and a street's ending.
fn is_street_name(name: [Str]) -> Bool {
  if joining_words.has(name.last() else return false) { return false }
  is_plain = name.size <= max_plain_name_words and not name.any(word => joining_words.has(word))
  is_plain or not has_stray_number(name)
}

// Returns whether the street could have ended among these words. The Dr of "Rev. Dr. King Drive" or
// the St of "East St. Louis Avenue" doesn't count.
fn has_ending(name: [Str]) -> Bool {
  for at in 1..name.size {
    is_title = is_listed(name[at], ["dr", "st"]) and name[..at].all(word => {
      is_listed(word, directions) or is_listed(word, street_titles) or dotted_directions.has(word)
    })

    is_type = listed_word_end(name[at], 0, street_types) is not none
    if is_type and not is_title and not joining_words.has(name[at - 1]) { return true }
  }

  false
}

// Returns whether a street's name may go on with `word`. `mark` is what came just after its last
// one.
fn may_go_on(name: [Str], mark: u8, word: Str) -> Bool {
  last = name.last() else return mark is not '.' | ',' and not joining_words.has(word)

  // "12 West St" only goes on as a title does.
  if name.size > 1
      and is_listed(last, ["dr", "st"])
      and (mark is '.' | ',' or joining_words.has(word)) {
    return mark == '.' and words.is_capitalized(word) and not has_ending(name)
  }

  // These begin something else, as in "12 Elm Street and the Supreme Court".
  if word == "and" or (word == "the" and not joining_words.has(last)) {
    if has_ending(name) { return false }
  }

  if mark is not '.' | ',' or is_listed(word, ["jr"]) or is_listed(last, ["jr"]) { return true }

  // The period of "N. Main" or "Gen. Lee" doesn't end the address.
  is_short = last.size <= 2 and not joining_words.has(last)
  (is_short or is_listed(last, street_titles) or dotted_directions.has(last))
    and not has_ending(name)
}

// Matches a house number, the street's name, and a word such as Street.
pub fn address_end(text: Str, start: Size) -> Size? {
  var at = try house_number_end(text, start), end: Size? = none, name = List<Str>()
  while name.size <= max_street_name_words {
    word_start = space_end(text, at) else break
    word = text[word_start..street_word_end(text, word_start)]
    if not may_go_on(name, text[at], word) { break }
    if listed_word_end(text, word_start, street_types) is some(type_end) and is_street_name(name) {
      // With no apartment after it, the N. of "12 Elm Street, N. Lee" isn't taken for a direction.
      if unit_end(text, direction_end(text, type_end) else type_end) is some(door_end) {
        end = door_end
      } else if not ends_in_the_court(text[start..type_end]) {
        end = type_end
      }
    }

    if not (words.is_capitalized(word) or is_digit_at(word, 0) or joining_words.has(word)) { break }
    name.push(word)
    at = word_start + word.size
  }

  end
}

fn initial_end(text: Str, start: Size, letter: Str) -> Size? {
  end = try literal_end(text, start, letter)
  literal_end(text, end, ".") else end
}

// Matches "P.O. Box 12", "PO Box #12" or "Post Office Box 12-B".
pub fn box_end(text: Str, start: Size) -> Size? {
  office_end = if literal_end(text, start, "post") is some(end) {
    literal_end(text, end, "office")
  } else {
    initial_end(text, try initial_end(text, start, "p"), "o")
  }

  at = try literal_end(text, try office_end, "box")
  number = literal_end(text, at, "#") else at
  if is_digit_at(text, number) { door_number_end(text, number) } else { none }
}

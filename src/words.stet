// Splits text into words, and says what lies between two of them.
import text_search
import unicode
import ./span { Span }

// `key` is what the word is compared by.
pub data Word { span: Span, key: Text }

// The one punctuation mark that may stand between two words of a name.
pub type Mark = blank | hyphen | period | comma | apostrophe

pub data Gap { mark: Mark = :blank, has_space: Bool = false, has_line_break: Bool = false }

// A transcript numbers each page's lines from 1 to about 25.
pub const max_line_number_digits = 2

pub fn is_line_break(char: Char) -> Bool {
  char is '\n' | '\r' | '\u{b}' | '\u{c}' | '\u{85}' | '\u{2028}' | '\u{2029}'
}

pub fn has_line_break(text: Str) -> Bool { text.chars.any(is_line_break) }

pub fn is_hyphen(char: Char) -> Bool { char is '-' | '\u{2010}'..='\u{2013}' | '\u{2212}' }

// U+02BC is a letter to Unicode, but it's typed as an apostrophe.
pub fn is_apostrophe(char: Char) -> Bool { char is '\'' | '\u{2019}' | '\u{2018}' | '\u{2bc}' }

pub fn is_letter(char: Char) -> Bool { unicode.is_letter(char) and not is_apostrophe(char) }

pub fn is_alphanumeric(char: Char) -> Bool { char.is_digit() or is_letter(char) }

// Accents, soft hyphens and other invisible characters belong to the letter before them.
pub fn is_attached(char: Char) -> Bool {
  Int(char) >= 0x80
    and (unicode.is_default_ignorable(char)
      or unicode.category(char) is :nonspacing_mark | :spacing_mark | :enclosing_mark)
}

// Chinese, Japanese and Korean put no space around a name, so each of their characters is a word.
fn stands_alone(letter: Char) -> Bool { unicode.char_width(letter) == 2 }

// Returns a word without its case, accents, ligatures, apostrophes or invisible characters.
pub fn key_of(word: Str) -> Text {
  if word.is_ascii() { return word.lower_ascii().replace("'", "") }
  var visible = ""
  for char in word.chars {
    if not (unicode.is_default_ignorable(char) or is_apostrophe(char)) { visible.push_char(char) }
  }

  text_search.fold(unicode.nfkd(visible))
}

pub fn is_capitalized(word: Str) -> Bool {
  word.decode_char(0) is some((first, _)) and unicode.is_upper(first)
}

pub fn is_all_capitals(word: Str) -> Bool {
  is_capitalized(word) and not word.chars.any(char => unicode.is_lower(char))
}

// A word is a run of letters, so "maria_alvarez2" and "O'Brien" each have two.
pub fn split(text: Str) -> List<Word> {
  var words = List<Word>(), at = 0
  while text.decode_char(at) is some((first, first_size)) {
    start = at
    at += first_size
    if not is_letter(first) { continue }
    while text.decode_char(at) is some((next, size)) {
      goes_on = is_letter(next) and not stands_alone(first) and not stands_alone(next)
      if not (goes_on or is_attached(next)) { break }
      at += size
    }

    words.push(Word { span: Span { start, end: at }, key: key_of(text[start..at]) })
  }

  words
}

// Returns the key of the word that a phrase's letters spell, whatever stands between them.
pub fn letters_of(phrase: Str) -> Text { split(phrase).map(word => word.key).join("") }

fn mark_of(char: Char) -> Mark? {
  match char {
    '.' => :period
    ',' => :comma
    _ if is_hyphen(char) => :hyphen
    _ if is_apostrophe(char) => :apostrophe
    else => none
  }
}

// Reads the text between two words. Returns none if one name couldn't run across it.
//
// The next line may begin with an email's quote marks or a transcript's line number. A blank line
// ends a name, unless a hyphen shows that it goes on.
pub fn gap_of(between: Str) -> Gap? {
  var gap = Gap {}, line_breaks = 0, margin_digits = 0, previous = ' '
  for char in between.chars {
    if is_line_break(char) {
      if not (previous == '\r' and char == '\n') { line_breaks += 1 }
      (gap.has_line_break, margin_digits) = (true, 0)
    } else if char.is_space() or char == '_' {
      gap.has_space = true
    } else if gap.has_line_break and char.is_digit() {
      margin_digits += 1
      if margin_digits > max_line_number_digits { return none }
    } else if gap.has_line_break {
      if char != '>' { return none }
    } else {
      if gap.mark != :blank { return none }
      gap.mark = try mark_of(char)
    }

    previous = char
  }

  if line_breaks > 1 and gap.mark != :hyphen { none } else { gap }
}

// Returns whether the letters on both sides may be one word, as in "O'Brien" or "Alva-", "rez".
pub fn Gap.may_be_inside_word(self) -> Bool {
  match @mark {
    :blank => @has_line_break or not @has_space
    :hyphen => @has_line_break
    :apostrophe => @has_line_break or not @has_space
    :period | :comma => false
  }
}

// Returns the text on one line, with a single space for each run of white space.
pub fn on_one_line(text: Str) -> Text { unicode.words(text).join(" ") }

// Returns whether the text that follows a name begins with 's.
pub fn is_possessive(after: Str) -> Bool {
  (mark, size) = after.decode_char(0) else return false
  is_apostrophe(mark)
    and after.get(size) is some('s' | 'S')
    and not (after.decode_char(size + 1) is some((next, _)) and is_letter(next))
}

// Spells a phrase in words that a screen reader speaks at any punctuation level.
import unicode
import ./words

const spelling_alphabet: List<Text> = [
  "Alfa", "Bravo", "Charlie", "Delta", "Echo", "Foxtrot", "Golf", "Hotel", "India", "Juliett",
  "Kilo", "Lima", "Mike", "November", "Oscar", "Papa", "Quebec", "Romeo", "Sierra", "Tango",
  "Uniform", "Victor", "Whiskey", "X-ray", "Yankee", "Zulu",
]

table symbol_name(char: Char) -> Str? {
  '.'       => "period"
  ','       => "comma"
  '@'       => "at sign"
  '_'       => "underscore"
  '+'       => "plus"
  '/'       => "slash"
  '('       => "left parenthesis"
  ')'       => "right parenthesis"
  '#'       => "number sign"
  '%'       => "percent"
  '>'       => "greater than"
  '\u{ad}'  => "soft hyphen"
  '\u{300}' => "with grave"
  '\u{301}' => "with acute"
  '\u{302}' => "with circumflex"
  '\u{303}' => "with tilde"
  '\u{308}' => "with umlaut"
  '\u{30a}' => "with ring"
  '\u{30c}' => "with caron"
  '\u{327}' => "with cedilla"
  else      => none
}

fn name_of(char: Char, is_phonetic: Bool) -> Text {
  if symbol_name(char) is some(name) { return name }
  if words.is_line_break(char) { return "line break" }
  if char.is_space() { return "space" }
  if words.is_hyphen(char) { return "hyphen" }
  if words.is_apostrophe(char) { return "apostrophe" }
  if char.is_digit() { return "{char}" }
  if not words.is_letter(char) { return "character {Int(char).hex(4)}" }

  // By itself, a lower-case "a" would be spoken as the word.
  letter = if is_phonetic and char.lower_ascii() is 'a'..='z' {
    spelling_alphabet[Int(char.lower_ascii()) - Int('a')]
  } else {
    "{unicode.upper_char(char)}"
  }

  if unicode.is_upper(char) { "capital {letter}" } else { letter }
}

pub fn spell(phrase: Str, is_phonetic: Bool) -> Text {
  var spoken = List<Text>()
  for char in unicode.nfd(phrase.replace("\r\n", "\n")).chars {
    name = name_of(char, is_phonetic)
    if name.starts_with("with ") and spoken.size > 0 {
      spoken[spoken.size - 1].add(" {name}")
    } else if not (name == "space" and spoken.last() == name) {
      spoken.push(name)
    }
  }

  spoken.join(", ")
}

expect spell("M. Ál-\r\n  o'z", false)
  == "capital M, period, space, capital A with acute, L, hyphen, line break, space, O, apostrophe, Z"

expect spell("Az@1", true) == "capital Alfa, Zulu, at sign, 1"
expect spell("a\u{200b}ж", true) == "Alfa, character 200b, Ж"

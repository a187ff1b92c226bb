// The phrase is between the bars.
fn excerpt_of(marked: Str, extra_sentences: Size = 0) -> Excerpt {
  [before, phrase, after] = marked.split('|').list() else panic("there should be two bars")
  span = Span { start: before.size, end: before.size + phrase.size }
  around("{before}{phrase}{after}", span, extra_sentences)
}

test "a phrase is shown in its sentence, on one line" {
  expect excerpt_of("It rained. We met\n  |Tom\nLee|'s son. He left.").text()
    == "We met [Tom Lee]'s son."
  expect excerpt_of("Title\r\n\r\n|Tom| came\r\n\r\nEnd").text() == "[Tom] came"
  expect excerpt_of("He said \"Go!\" Ask |Tom|? No.").text() == "Ask [Tom]?"
  expect excerpt_of("|Tom|").text() == "[Tom]"
}

test "a title or an initial doesn't end a sentence" {
  expect excerpt_of("Go. Ask Mr. J. |Lee| or Dr. Kim. Go.").text() == "Ask Mr. J. [Lee] or Dr. Kim."
}

test "more context adds a sentence on each side" {
  text = "One. Two. See |Tom|. Four. Five."
  expect excerpt_of(text, 1).text() == "Two. See [Tom]. Four."
  expect excerpt_of(text, each(2, 9)).text() == "One. Two. See [Tom]. Four. Five."
}

test "a long sentence loses whole words from both ends" {
  long = excerpt_of("one two three four |Tom| five six seven eight")
  expect long.fitted(26).text() == "…four [Tom] five six…"
  expect long.fitted(0).text() == "…[Tom]…"
}

test "a repeated phrase says which one it is" {
  expect excerpt_of("Tom told |Tom| of TOM's tomorrow").occurrence() == (2, 3)
}

test "any excerpt fits its row, and keeps its phrase" (before: Text, after: Text, repeats: u8) {
  (left, right) = (before.replace("|", "").repeat(repeats), after.replace("|", "").repeat(repeats))
  shown = excerpt_of("{left}|Tom|{right}").fitted(30).text()
  expect unicode.display_width(shown) <= 30 and shown.contains("[Tom]")
}

test "another date in the same month isn't an occurrence of this one" {
  expect excerpt_of("From March 3, 1984 to |March 5, 1984|.").occurrence() == (1, 1)
}

type Houses = List<u8> where 1 <= it.size <= 6

test "a phrase's occurrences are the ones with all its words and numbers" (
  houses: Houses,
  pick: u8,
) {
  street = each("", " Elm Street")
  phrases = houses.map(house => "{[1, 11, 12][house % 3]}{street}")
  at = pick % phrases.size
  shown = Excerpt {
    before: phrases[..at].map(phrase => "{phrase} or ").join(""),
    phrase: phrases[at],
    after: phrases[at + 1..].map(phrase => " or {phrase}").join(""),
  }

  expect shown.occurrence()
    == (
      phrases[..=at].count(other => other == phrases[at]),
      phrases.count(other => other == phrases[at]),
    )
}

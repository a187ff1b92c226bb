fn documents_of(texts: [Str]) -> List<Document> { texts.map(text => Document { name: "", text }) }

// A plus sign stands before a word that goes on from the one before.
fn counting(texts: [Str]) -> Text {
  capitalized_words(documents_of(texts))
    .map(word => {
      (if word.goes_on { "+" } else { "" }) + texts[word.document][word.span.start..word.span.end]
    })
    .join(" ")
}

test "a word has its hyphens and apostrophes, but not a possessive's ending" {
  expect counting(["O'Brien-Lee's, D’Arcy’s, JONES', OKAFOR'S, Ann--Bo, Zoe\u{308}, ex-Lee"])
    == "O'Brien-Lee D’Arcy JONES OKAFOR Ann Bo Zoe\u{308}"
}

test "one letter, a title and I'm don't count" {
  expect counting(["I, B, E\u{301}, J's, Mr. DR Miss, Hon., I'm I’ll I'VE I'd"]) == ""
  expect counting(["Hon Lee, Ill, I'Anson, Don't"]) == "Hon +Lee Ill I'Anson Don't"
}

test "an ordinary word doesn't count in capitals, or where it opens a sentence" {
  ordinary = "the mark is"
  expect counting([
    each("Mark", "so MARK", "so. Mark", "so? \"Mark", "so!\n 2  Mark", "so: Mark"),
    ordinary,
  ]) == ""

  expect counting([each("so Mark", "so, Mark", "so;\n\nMark", "a@b.org Mark"), ordinary]) == "Mark"
}

test "a word is only ordinary in lower case between two spaces" {
  expect counting([
    "Mark",
    each("mark is", "a mark.", "a mark\nis", "a mark@b.org c", "a mark-up b"),
  ]) == "Mark"

  expect counting(["Émile; Rosé", "a émile rose b"]) == "Rosé"
}

test "an ordinary word counts after a title or an initial" {
  before = each("Mr. ", "MR ", "dr. ", "J. ", "J ", "J.", "A. ", "Ms.\n\n 7   ", "Mr.\n> ")
  word = each("Baker", "BAKER")
  expect counting(["so {before}{word}, the baker is"]) == word
  expect counting(["so {each("A ", "I ", "sir? ", "B, ", "j. ")}BAKER, the baker is"]) == ""
}

test "a speaker's mark is neither a title nor an initial" {
  expect counting([" 1  Q. Did the man go, sir\n 2  A. The man did go, Mr.\n 3  Q. Did Lee?"])
    == "Lee"
}

test "words go on across one space, or initials" {
  expect counting(["Mark{each(" ", " J. ", " J ", " J. R. ", " J.R. ", " A. ")}Baker"])
    == "Mark +Baker"
  expect counting([
    "Mark{each("  ", "\n", "\t", ", ", ". ", "'s ", " I ", " de ", " Dr. ", " J.\n")}Baker",
  ]) == "Mark Baker"

  expect counting(["Linda THE Chavez is the one", "Bo"]) == "Linda Chavez Bo"
}

import ./fixtures { finding_names, make_and_search, perform_all, review_of }

fn documents_of(texts: [Str]) -> List<Document> { texts.map(text => Document { name: "", text }) }

// A plus sign stands before a word that goes on from the one before.
fn counting(texts: [Str]) -> Text {
  capitalized_words(documents_of(texts))
    .map(word => {
      (if word.goes_on { "+" } else { "" }) + texts[word.document][word.span.start..word.span.end]
    })
    .join(" ")
}

test "a word has its hyphens and apostrophes, but not a possessive's ending" {
  expect counting(["O'Brien-Lee's, D’Arcy’s, JONES', OKAFOR'S, Ann--Bo, Zoe\u{308}, ex-Lee"])
    == "O'Brien-Lee D’Arcy JONES OKAFOR Ann Bo Zoe\u{308}"
}

test "one letter, a title and I'm don't count" {
  expect counting(["I, B, E\u{301}, J's, Mr. DR Miss, Hon., I'm I’ll I'VE I'd"]) == ""
  expect counting(["Hon Lee, Ill, I'Anson, Don't"]) == "Hon +Lee Ill I'Anson Don't"
}

test "an ordinary word doesn't count in capitals, or where it opens a sentence" {
  ordinary = "the mark is"
  expect counting([
    each("Mark", "so MARK", "so. Mark", "so? \"Mark", "so!\n 2  Mark", "so: Mark"),
    ordinary,
  ]) == ""

  expect counting([each("so Mark", "so, Mark", "so;\n\nMark", "a@b.org Mark"), ordinary]) == "Mark"
}

test "a word is only ordinary in lower case between two spaces" {
  expect counting([
    "Mark",
    each("mark is", "a mark.", "a mark\nis", "a mark@b.org c", "a mark-up b"),
  ]) == "Mark"

  expect counting(["Émile; Rosé", "a émile rose b"]) == "Rosé"
}

test "an ordinary word counts after a title or an initial" {
  before = each("Mr. ", "MR ", "dr. ", "J. ", "J ", "J.", "A. ", "Ms.\n\n 7   ", "Mr.\n> ")
  word = each("Baker", "BAKER")
  expect counting(["so {before}{word}, the baker is"]) == word
  expect counting(["so {each("A ", "I ", "sir? ", "B, ", "j. ")}BAKER, the baker is"]) == ""
}

test "a speaker's mark is neither a title nor an initial" {
  expect counting([" 1  Q. Did the man go, sir\n 2  A. The man did go, Mr.\n 3  Q. Did Lee?"])
    == "Lee"
}

test "words go on across one space, or initials" {
  expect counting(["Mark{each(" ", " J. ", " J ", " J. R. ", " J.R. ", " A. ")}Baker"])
    == "Mark +Baker"
  expect counting([
    "Mark{each("  ", "\n", "\t", ", ", ". ", "'s ", " I ", " de ", " Dr. ", " J.\n")}Baker",
  ]) == "Mark Baker"

  expect counting(["Linda THE Chavez is the one", "Bo"]) == "Linda Chavez Bo"
}

fn asked_about(texts: [Str], list: Str = finding_names) -> List<Text> {
  review_of(texts, list).queue.cases.value.map(case => "{case.phrase}, {case.description}")
}

test "possible names come first, and those of several words before the rest" {
  expect asked_about([
    "Anna Alvarez met Linda Chavez. Later, Chavez's son saw Dr. Patel.\n",
    "Jo Li",
  ])
    == [
      "Linda Chavez, possible name, 1 time",
      "Jo Li, possible name, 1 time",
      "Later, possible name, 1 time",
      "Chavez, possible name, 1 time",
      "Patel, possible name, 1 time",
      "Anna Alvarez, full name",
    ]
}

test "ordinary words and identifiers aren't possible names, and none is unless the list asks" {
  text = "Did you see the mark or did Mark J. Baker? Mark did. I'm sure Mr. Baker, the baker at 12 Elm Street, saw THE mark too.\n"
  expect asked_about([text]) == [
    "Mark J. Baker, possible name, 1 time",
    "Baker, possible name, 1 time",
    "12 Elm Street, street address",
  ]

  expect asked_about([text], finding_names.replace("names, ", ""))
    == ["12 Elm Street, street address"]
}

test "an identifier ends a possible name, even where a page breaks it" {
  expect asked_about(["at 12 Elm Street Linda Chavez"])[0] == "Linda Chavez, possible name, 1 time"
  expect asked_about(["25  at 12 Elm\n\n  page 13\n\n 1  Street"])
    == ["12 Elm, street address, page break", "Street, street address, page break"]
}

test "a possible name isn't asked about if every word is in a name's case" {
  expect not asked_about(["Tom Anna; Anna-Tom; Tom J. Anna; Tom Rosa Alvarez; ALVAREZ'S"])
    .any(asked => asked.contains("possible"))

  expect asked_about(["Rosa Alvarez; Alvarez-Diaz"])[..2]
    == ["Rosa Alvarez, possible name, 1 time", "Alvarez-Diaz, possible name, 1 time"]
}

test "a wording is asked once, W waits for it, and passing it over excuses nothing" {
  texts = ["to Dr. Okafor and Alvares\n", "MS. OKAFOR: and Okafor's aide\n"]
  expect asked_about(texts) == ["Okafor, possible name, 3 times", "Alvares, possible name, 1 time"]
  var state = review_of(texts, finding_names)
  expect state.case()?.document == 0 and state.case()?.span.start == 7
  for waiting in ["2 cases need", "1 case needs"] {
    state.perform(:write)
    expect state.status == "Not written. {waiting} a decision." and state.copy_of(0) is none
    state.perform(:keep)
  }

  _ = make_and_search(edit state)
  raised = state.queue.case(state.current)
  expect raised.phrase == "Alvares" and raised.description == "near spelling of the name"
  expect raised.choices == [:person(0), :person(1)] and not state.is_ready()
}

test "passing over a possible name decides no other case" {
  var state = review_of(["Rosa Alvarez; Jo; Bo"], finding_names)
  state.perform(:keep)
  expect state.status == "Passed over."
  state.perform(:decide_alike)
  expect state.status.starts_with("A doesn't work")
  expect state.queue.decisions == [:kept, :undecided, :undecided, :undecided]
  _ = perform_all(edit state, [:keep, :keep, :choose(0)])
  expect make_and_search(edit state) == ["Rosa [Person 1]; Jo; Bo"]
  expect state.detail.starts_with("1 hidden, and 0 kept")
}

test "any text has possible names that don't overlap" (text: Text) {
  found = review_of([text], "find: names").queue.cases.value.sorted_by(case => case.span.start)
  for at in 1..found.size { expect found[at - 1].span.end <= found[at].span.start }
}

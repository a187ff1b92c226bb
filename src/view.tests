import ./fixtures { family, finding_names, review_of }

const letter = "Dear Sir,\n\nIt rained. We met M.\nAlvarez's son. Alvarez thanked Alvarez.\n"

fn frame_after(
  keys: Str,
  text: Str = letter,
  size: (Int, Int) = (80, 24),
  list: Str = family,
) -> Frame {
  var screen = Screen { review: review_of([text], list) }, session = ui.Session.new(size)
  session.send_keys(keys)
  session.render((edit provider) => with ui.View = edit provider {
    show(edit screen, (edit _) => {})
  })
}

fn rows_after(
  keys: Str,
  text: Str = letter,
  size: (Int, Int) = (80, 24),
  list: Str = family,
) -> List<Text> {
  frame_after(keys, text, size, list)
    .text()
    .replace("\u{a0}", " ")
    .trim_end()
    .lines()
    .map(row => Text(row.trim_end()))
}

test "a case is a few named rows" {
  expect rows_after("") == [
    "Status: 3 cases in 1 file. Question mark lists the keys.",
    "Case: 1 of 3, line 3 of 1.txt.",
    "Sentence: We met [M. Alvarez]'s son.",
    "Found: M. Alvarez, initial and surname of Maria Alvarez, possessive, line break.",
    "Decision: needed. H hides it as Person 1, K keeps it.",
  ]
  expect rows_after(each("hn", "HN", "h\x1b[C")) == [
    "Status: 2 undecided.",
    "Case: 3 of 3, line 4 of 1.txt.",
    "Sentence: Alvarez thanked [Alvarez].",
    "Found: Alvarez, occurrence 2 of 2, surname, shared by 2 people.",
    "Decision: needed. Press 1 for Maria Alvarez, 2 for Tom Alvarez, K to keep.",
  ]
  expect rows_after("h2p")[4] == "Decision: hidden as Person 2, Tom Alvarez."
}

test "the cursor rests on what to read" {
  expect frame_after("").cursor == (0, sentence_row)
  expect frame_after("?").cursor == (0, detail_row)
  expect frame_after("", "Nothing.").cursor == (0, 0)
}

test "a row that's cut says so, and R reads it whole" {
  expect rows_after("", size: (40, 24))[4] == "Decision: needed. H hides … R reads all."
  expect rows_after("r", size: (40, 24))[detail_row..]
    .join(" ")
    .contains("as Person 1, K keeps it.")
}

test "a long answer has pages" {
  expect rows_after("?", size: (80, 9))[8].starts_with("Page 1 of")
  expect rows_after("? ", size: (80, 9))[8].starts_with("Page 2 of")
}

test "after any keys, every row has its name and nothing has a style" (presses: List<u8>) {
  keys = presses.first_items(40).map(press => {
    at = press % 21
    "hk120aunp?qr cslwxot\r"[at..at + 1]
  })

  frame = frame_after(keys.join(""), list: each(family, finding_names))
  expect frame.runs().all(row => row.all(run => run.style == Style {}))
  rows = frame.text().lines()
  for at, name in ["Status", "Case", "Sentence", "Found", "Decision"] {
    expect rows[at].starts_with("{name}:")
  }
}

test "any size of terminal can be drawn on" (columns: u8, rows: u8) {
  _ = frame_after(each("", "? ", "r", "tZoë"), size: (columns, rows))
}

test "C widens the context, and S spells the phrase in two ways" {
  text = "One. Two. See Tom. Four. Five."
  expect rows_after(each("c", "ccsc"), text)[detail_row] == "Detail: Two. See [Tom]. Four."
  expect rows_after("cc", text)[detail_row] == "Detail: One. Two. See [Tom]. Four. Five."
  expect rows_after("s", text)[detail_row] == "Detail: capital T, O, M"
  expect rows_after("ss", text)[detail_row] == "Detail: capital Tango, Oscar, Mike"
}

test "a case is announced the same whatever ends the lines" {
  rows = rows_after("", letter.replace("\n", each("\r\n", "\r")))
  expect rows[1] == rows_after("")[1] and rows[3] == rows_after("")[3]
}

test "each part of an identifier that runs onto the next page says so" {
  text = "25  Call (555)\n\n  Page 13\n\n 1  010-0199. It is 555-010-0199."
  expect rows_after("", text)[3] == "Found: (555), phone number, page break."
  expect rows_after("n", text)[3] == "Found: 010-0199, phone number, page break."
  expect rows_after("nn", text)[3] == "Found: 555-010-0199, phone number."
}

test "after O, any key but a digit cancels, and does nothing else" {
  other = each("h", "k", "n", "o", "q", "r", "u", "w", " ", "\r", "\x1b[C")
  expect rows_after("o{other}", "Tommy rang Tom.", list: finding_names) == [
    "Status: Canceled. Nothing was added.",
    "Case: 1 of 2, line 1 of 1.txt.",
    "Sentence: [Tommy] rang Tom.",
    "Found: Tommy, possible name, 1 time.",
    "Decision: needed. H adds it as Person 3, O as another name, K passes it over.",
  ]

  expect rows_after("o{other}2", "Tommy", list: finding_names)[0] == "Status: There is no choice 2."
  expect rows_after("O02", "Tommy", list: finding_names)[0]
    .starts_with("Status: Added Tommy to Tom")
}

test "while the Add row is open, no letter, digit or space is a command" {
  rows = rows_after("thk 1Qyuw?r\x1b[C")
  expect rows[1..detail_row] == rows_after("")[1..] and rows[detail_row..] == ["Add: hk 1Qyuw?r"]
  expect frame_after("tJo ").cursor == (8, detail_row)
}

test "Backspace rubs out a letter with its accent, and a paste is typed" {
  rub = each("\x7f", "\x08")
  expect rows_after("t{rub}Zoe\u{308}{rub}")[detail_row] == "Add: Zo"
  expect rows_after("tJo \x1b[200~Li\rKim\x1b[201~")[detail_row] == "Add: Jo Li Kim"
}

test "the end of a long line stays in the Add row" {
  expect rows_after("tMaria Elena Alvarez Ortiz", size: (20, 24))[detail_row]
    == "Add: …Alvarez Ortiz"
}

test "a case that's only there because it was hidden says so" {
  rows = rows_after("htLois Lane\rn", "at 12 Lois Lane now", list: finding_names)
  expect rows[3] == "Found: 12 Lois Lane, street address, hidden before."
  expect rows[4] == "Decision: needed. H hides it as Address 1, K keeps it."
}

// Whole reviews in which a hidden phrase runs over several lines.
import ./fixtures {
  decide_and_write, every_kind, finish, keep_or_hide, make_and_search, ready_copy, review_of,
}
import ./samples { firm_samples, wrapped }

test "a name on two lines is one case, whose label stands on both" {
  text = " 6   A.  I saw Anna\n 7   Alvarez's car.\n 8   Q.  Where?\n"
  var state = review_of([text], every_kind)
  expect state.queue.size() == 1
  state.perform(:hide)
  expect make_and_search(edit state)
    == [" 6   A.  I saw [Person 1]\n 7   [Person 1]'s car.\n 8   Q.  Where?\n"]
  expect state.is_ready()
  state.perform(:undo)
  state.perform(:keep)
  expect make_and_search(edit state) == [text] and state.is_ready()
}

test "the white space before a break, and the blank lines after it, stay" {
  text = "12   at 4410 North  \r\n\r\n13   Maple\r\n\r\n14   Avenue, Springfield\r\n"
  expect review_of([text], every_kind).queue.size() == 1
  expect ready_copy(text)
    == "12   at [Address 1]  \r\n\r\n13   [Address 1]\r\n\r\n14   [Address 1], Springfield\r\n"
}

test "quote marks and an indent stay, and a hyphen goes with its part" {
  text = "> Ask Tom\n> Alvarez.\nI asked Anna Alva-\n  rez instead.\n"
  expect review_of([text], every_kind).queue.size() == 2
  expect ready_copy(text)
    == "> Ask [Person 2]\n> [Person 2].\nI asked [Person 1]\n  [Person 1] instead.\n"
}

test "what the search of the copies raises keeps its lines too" {
  var state = review_of([" 1   It is A-L-V-A-\n 2   R-E-Z, sir.\n"], every_kind)
  expect state.queue.size() == 0
  _ = make_and_search(edit state)
  expect state.queue.size() == 1
  state.perform(:choose(1))
  expect make_and_search(edit state) == [" 1   It is [Person 2]\n 2   [Person 2], sir.\n"]
  expect state.is_ready()
}

test "every kind of line break and margin stays" {
  gap = each("", " \t", "\u{a0}")
    + each("\n", "\r", "\r\n", "\u{b}", "\u{c}", "\u{85}", "\u{2028}", "\u{2029}")
    + each("", "\t", "\u{3000}", " > >>", " 7  > ", "\u{feff}7 ")
  expect ready_copy("Anná{gap}Álvarez, 123-45-{gap}6789")
    == "[Person 1]{gap}[Person 1], [SSN 1]{gap}[SSN 1]"
}

test "a line that has only a margin gets no label" {
  gap = each("\n 7  \n 8  ", "\n 7\n 8  ", "\n>\n> ", "\n> 7\t")
  expect ready_copy(" 6  Tom Alva-{gap}rez") == " 6  [Person 2]{gap}[Person 2]"
}

test "an identifier's own digits are hidden, though they begin a line" {
  (label, phrase) = each(
    ("Date", "March\n  3 1984"),
    ("Phone", "555-010-01\n  99"),
    ("Phone", "06 12 34\n  56 78"),
    ("SSN", "123\n  45 6789"),
    ("Address", "P.O. Box\n  12"),
  )
  expect ready_copy("it is {phrase} (yes)") == "it is [{label} 1]\n  [{label} 1] (yes)"
}

test "a page's share of an identifier keeps its lines" {
  var state = review_of(["24  at 4410\n25  North\n   - 2 -\n 1  Maple\n 2  Avenue."], every_kind)
  written = decide_and_write(edit state, now => {
    is_false_reading = now.case()?.phrase == "1 Maple 2 Avenue"
    if is_false_reading { :keep } else { :hide }
  })

  expect written
    == ["24  at [Address 1]\n25  [Address 1]\n   - 2 -\n 1  [Address 1]\n 2  [Address 1]."]
}

const pieces: List<Text> = [
  "Anna", "Tom", "Alvarez", "Alva", "rez", "A-L-V", "A-R-E-Z", "123-45", "6789", "(555)",
  "010-0199", "4111 1111", "4410", "Maple", "Avenue", "March", "3", "1984", "jo@", "b.org", "Q.",
  "A.", "é",
]

const gaps: List<Text> = [
  " ",
  "; ",
  "\n",
  "-\n",
  " \r\n",
  "\n> ",
  "\n 1  ",
  "-\n\n12 ",
  "\n 7 \n08\t",
  "\n\u{c}page\n 1 ",
]

fn without_labels(line: Str) -> Text {
  line.split('[').map(piece => piece.cut(']').1 else piece).join("")
}

fn is_subsequence(wanted: [u8], bytes: [u8]) -> Bool {
  var found = 0
  for byte in bytes {
    if wanted.get(found) == byte { found += 1 }
  }

  found == wanted.size
}

fn letters_in(bytes: [u8]) -> List<u8> { bytes.filter(byte => byte.is_letter()) }

test "whatever I hide or keep, each line of the copy has the rest of that line of the original" (
  picks: List<(u8, u8)>,
  keeps: u16,
) {
  text = picks.first_items(40)
    .map(((piece, gap)) => pieces[piece % pieces.size] + gaps[gap % gaps.size])
    .join("")
  var state = review_of([text], every_kind)
  written = finish(edit state, now => keep_or_hide(now, keeps))[0]
  var is_hidden = List.filled(text.size, false)
  for at, case in state.queue.cases.value {
    if state.queue.decisions[at] != :kept { is_hidden[case.span.start..case.span.end].fill(true) }
  }

  copied_lines = written.split('\n').list()
  expect copied_lines.size == text.count("\n") + 1
  var start = 0
  for number, line in text.split('\n').list() {
    var rest = List<u8>()
    for at, byte in line.bytes {
      if not is_hidden[start + at] or byte == '\r' { rest.push(byte) }
    }

    left = without_labels(copied_lines[number])
    expect is_subsequence(rest, left) and is_subsequence(left, line)
    expect letters_in(left) == letters_in(rest)
    start += line.size + 1
  }
}

test "however a page is wrapped, every line keeps its number and none has another digit" (
  picks: List<(u8, u16)>,
  is_wide: Bool,
) {
  said: List<Text> = ["Anna |Alvarez", "Tom |V. |Alvarez", "A-|L-|V-|A-|R-|E-|Z"]
  all = said + firm_samples.map(((_, sample)) => sample)
  spacing = if is_wide { "   " } else { " " }
  var text = " 1{spacing}", wanted = " 1{spacing}", number = 1
  for (pick, joins) in picks.first_items(12) {
    text.add("so it is ")
    wanted.add("so it is ")
    for at, line in wrapped(all[pick % all.size], ~joins) {
      if at > 0 {
        number += 1
        margin = "\n{"{number}".pad_start(2)}{spacing}"
        text.add(margin)
        wanted.add(margin)
      }

      text.add(line)
    }

    text.add("; ")
    wanted.add("; ")
  }

  expect without_labels(ready_copy(text)) == wanted
}

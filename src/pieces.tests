// Whole reviews in which a piece of a spelled-out name or a regrouped number looks like something
// else.
import ./cases { Label }
import ./fixtures {
  every_kind, finish, hide_all, keep_or_hide, make_and_search, ready_copy, review_of,
}
import ./review { Review }

test "a spelled-out name is one case, though it has someone's initials in it" {
  var state = review_of(
    ["It is S-M-I-T-H, then A-L-V-A-R-E-Z, and S-M signed.\n"],
    "person: Sarah Marie Smith\nperson: Anna Alvarez\nperson: Linda Vance",
  )
  expect hide_all(edit state) == ["It is [Person 1], then [Person 2], and [Person 1] signed.\n"]
  expect state.queue.size() == 3
}

test "a spelled-out name waits for the search of the copies, and can be kept" {
  text = "It is S-M-I-T-H.\n"
  var state = review_of([text], "person: Sarah Marie Smith")
  expect state.queue.size() == 0
  _ = make_and_search(edit state)
  expect state.queue.size() == 1
  state.perform(:keep)
  expect make_and_search(edit state) == [text] and state.is_ready()
}

test "a regrouped number is offered, though a piece of it was hidden as another" {
  var state =
    review_of(["Account 12345678901234 is printed as 12345 678901234.\n"], "find: account")
  expect hide_all(edit state) == ["Account [Account 1] is printed as [Account 1][Account 2].\n"]
  expect state.queue.case(2).phrase == "12345 678901234"
  expect state.queue.case(2).choices == [:identifier(:account, 0)]
}

// Returns the finished review in which I hid the first case, and kept the others whose bit is set.
fn finished(text: Str, list: Str, keeps: u16) -> Review {
  var state = review_of([text], list)
  _ = finish(edit state, now => if now.current == 0 {
    :choose(0)
  } else {
    keep_or_hide(now, keeps)
  })

  state
}

// Returns whether this byte is out of the copy, or I was offered this label for it.
fn Review.has_dealt_with(self, at: Size, label: Label) -> Bool {
  for position, case in @queue.cases.value {
    if case.parts(@documents.value[0].text).any(part => part.start <= at < part.end)
        and (@queue.decisions[position] != :kept or case.choices.has(label)) {
      return true
    }
  }

  false
}

const joints: List<Text> = ["-", ".", ". ", " ", "", "-\n", ", "]

test "whatever I decide, each letter of a spelled-out name is hidden or offered as that person" (
  picks: [u8; 9],
  keeps: u16,
) {
  // Her letters hold the others' initials, and their names.
  list = "person: Christine Hart\nperson: Rita Ives; Chris\nperson: Ian Stone; Tine"
  var text = "Ask Hart; it is ", letters = List<Size>()
  for at, letter in "CHRISTINE".char_list() {
    letters.push(text.size)
    text.add("{letter}{joints[picks[at] % joints.size]}")
  }

  state = finished(text, list, keeps)
  expect letters.all(at => state.has_dealt_with(at, :person(0)))
}

const digit_gaps: List<Text> = ["", "", "", "", "", " ", "-", ", ", "\n> "]

test "whatever I decide, each digit of a regrouped number is hidden or offered as that number" (
  picks: [u8; 14],
  keeps: u16,
) {
  var text = "It is 12345678901234, or ", digits = List<Size>()
  for at, digit in "12345678901234".char_list() {
    digits.push(text.size)
    text.add("{digit}{digit_gaps[picks[at] % digit_gaps.size]}")
  }

  state = finished(text, every_kind, keeps)
  expect digits.all(at => state.has_dealt_with(at, :identifier(:account, 0)))
}

test "whoever's initials are in a spelled-out name, it's one case, and its owner's" {
  name = each("SMITH", "ALVAREZ", "LEE")
  letters = name.char_list().map(letter => "{letter}")
  spelled = letters.join(each("-", ".", " ", ". ", " - ", "-\n"))
  for at in 1..letters.size {
    list = "person: {letters[0]}ndy {name}\nperson: {letters[at - 1]}ob {letters[at]}ux"
    for before in ["it is ", "{name}, ", "{letters[0]}ndy "] {
      state = finished("{before}{spelled}; yes", list, 0)
      asked = state.queue.cases.value.filter(case => case.span.end > before.size)

      // Hyphenated at each line's end, it's a word, which makes one name with the first name.
      start = if spelled.has('\n') and before.ends_with("ndy ") { 0 } else { before.size }
      expect asked.map(case => (case.span.start, case.span.end, case.choices))
        == [(start, before.size + spelled.size, [Label.person(0)])]
    }
  }
}

test "the rest of a number is offered across a page's heading" {
  expect ready_copy("25 It is 12345678901234, or 12345\nPage\n 1 678901234.")
    == "25 It is [Account 1], or [Account 1]\nPage\n 1 [SSN 1]."
}

test "what only stands beside a hidden name or number isn't the rest of one" {
  expect ready_copy("10 It is 4111 1111 1111\n11 1111.") == "10 It is [Account 1]\n11 [Account 1]."
  expect ready_copy("Robert's car", "person: Robert Lee\nperson: Jo Roberts") == "[Person 1]'s car"
  expect finished("I met Tom. Alvarez left.", every_kind, 0xffff).queue.size() == 2
}

test "a number is offered whole, though pieces that I kept cover all of it" {
  state = finished("It is 12345678901234, or 1\n> 2345678901-234", every_kind, 0xffff)
  expect state.queue.cases.value.last()?.choices == [:identifier(:account, 0)]
}

import ./fixtures { decide_and_write, finish, keep_or_hide, review_of }
import ./review { Command, Review }

// Decides every undecided case by one command, and then makes and searches the only copy.
fn copy_after(edit state: Review, command: Command) -> Text {
  decide_and_write(edit state, _ => command)[0]
}

fn undecided_phrases(state: Review) -> List<Text> {
  state.queue.cases.value.last_items(state.queue.undecided_count()).map(case => case.phrase)
}

test "what the first search missed is asked about, and then hidden in the right place" {
  var state =
    review_of(["Tóm (555-010-0199) met the Alvarezes. Mari saw Alvares dial 55 50 10 01 99"])
  _ = copy_after(edit state, :hide)
  expect not state.is_ready() and state.current == 3
  expect undecided_phrases(state) == ["Alvarezes", "Alvares", "55 50 10 01 99"]
  expect copy_after(edit state, :choose(0))
    == "[Person 2] ([Phone 1]) met the [Person 1]. [Person 1] saw [Person 1] dial [Phone 1]"
  expect state.is_ready()
}

test "what the user kept isn't raised again" {
  var state = review_of(["Maria Alvarez's, Al-\nvarez, 555-010-0199"])
  _ = copy_after(edit state, :keep)
  expect state.is_ready()
}

test "a shared surname inside a kept address still needs a decision" {
  var state = review_of(["alvarez@b.org"])
  _ = copy_after(edit state, :keep)
  expect undecided_phrases(state) == ["alvarez"]
    and state.case()?.choices == [:person(0), :person(1)]
  expect copy_after(edit state, :choose(1)) == "[Person 2]@b.org" and state.is_ready()
}

test "a label isn't mistaken for a name" {
  var state = review_of(["Ann Person"], "person: Ann Person")
  expect copy_after(edit state, :hide) == "[Person 1]" and state.is_ready()
}

test "what's missed after two hidden cases that overlap is hidden in the right place" {
  var state = review_of(
    [" 1 Q. room 555\n\n 2 4111 1111 1111 1111?\n 3 A. The Alvarezes, yes."],
    "person: Tom Alvarez\nfind: phone, account",
  )
  _ = copy_after(edit state, :hide)
  expect undecided_phrases(state) == ["Alvarezes"]
  expect copy_after(edit state, :hide)
    == " 1 Q. room [Phone 1]\n\n 2 [Phone 1][Account 1]?\n 3 A. The [Person 1], yes."
}

test "what's kept in one file excuses nothing at the same place in another" {
  var state = review_of(["Maria Alvarez", "Alvarezes"])
  state.perform(:keep)
  state.search_copies(["Maria Alvarez", "Alvarezes"])
  expect undecided_phrases(state) == ["Alvarezes"] and state.case()?.document == 1
}

test "an identifier has the same label in every round of searching" {
  var state = review_of(["555-010-0100, 555-010-0199, 55 50 10 01 99"])
  state.perform(:keep)
  _ = copy_after(edit state, :hide)
  expect copy_after(edit state, :hide) == "555-010-0100, [Phone 2], [Phone 2]" and state.is_ready()
}

const pieces: List<Text> = [
  "Maria", "Tom", "Alvarez", "Alva", "rez", "M.", "é", "es", " ", "\n", "-\n", ", ", "'s", "@b.org",
  "555-010-0199", "7",
]

fn text_from(picks: [u8]) -> Text {
  picks.first_items(60).map(pick => pieces[pick % pieces.size]).join("")
}

test "if everything is hidden, no ready copy holds a listed name or a hidden number" (
  picks: List<u8>,
) {
  var state = review_of([text_from(picks) + " 555-010-0199"])
  written = finish(edit state, _ => :choose(0))[0]
  expect not ["Maria", "Alvarez", "Alva\nrez", "Alva-\nrez", "555-010-0199"].any(
    secret => written.contains(secret)
  )
}

test "whatever is kept or hidden, the searches come to an end" (picks: List<u8>, keeps: u16) {
  var state = review_of([text_from(picks)]), rounds = 0
  while not state.is_ready() {
    _ = decide_and_write(edit state, now => keep_or_hide(now, keeps))
    rounds += 1
    expect rounds <= picks.size + 1
  }
}

test "a name that a line number makes an address of is asked about once that's kept" {
  var state = review_of(["12  Then Lane said so."], "person: Lois Lane\nfind: address")
  expect undecided_phrases(state) == ["12 Then Lane"]
  _ = copy_after(edit state, :keep)
  expect copy_after(edit state, :hide) == "12  Then [Person 1] said so." and state.is_ready()
}

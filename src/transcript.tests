// Whole reviews of depositions, from the first search to the copy that's called ready.
import ./fixtures { review_of }

const list = """
  person: Anna Alvarez
  person: Tom Alvarez
  find: email, phone, ssn, date, address, account
  """

// Hides everything, presses 2 when asked who is meant, and writes until the copy is ready.
fn ready_copy(text: Str) -> Text {
  var state = review_of([text], list), written = ""
  while not state.is_ready() {
    while not state.may_write() {
      state.perform(if state.queue.case(state.current).is_ambiguous() { :choose(1) } else { :hide })
    }

    written = (state.copy_of(0) else panic("all is decided")).utf8_lossy()
    state.search_copies([written])
  }

  written
}

test "a Social Security number on two numbered lines" {
  expect ready_copy(" 9   A.  It is 123-45-\n10   6789, yes, 123-45-6789.\n")
    == " 9   A.  It is [SSN 1], yes, [SSN 1].\n"
}

test "dates on two numbered lines" {
  expect ready_copy(" 4   A.  I was born March 3,\n 5   1984, and he on 9 June\n 6   1990.\n")
    == " 4   A.  I was born [Date 1], and he on [Date 2].\n"
}

test "a card and an email address on double-spaced numbered lines" {
  expect ready_copy(
    " 7   A.  The card is 4111 1111\n\n 8   1111 1111, and I use kjones@\n\n 9   example.com.\n"
  ) == " 7   A.  The card is [Account 1], and I use [Email 1].\n"
}

test "a phone number on two numbered lines" {
  expect ready_copy(" 7   A.  Call (555)\n 8   010-0199. That is\n 9   555-010-0199.\n")
    == " 7   A.  Call [Phone 1]. That is\n 9   [Phone 1].\n"
}

test "an address on two numbered lines" {
  expect ready_copy("2 A. At 4410 Maple Avenue,\n3 Apt. 4B, since May.\n")
    == "2 A. At [Address 1], since May.\n"
}

test "digits that an identifier needs aren't a line number" {
  expect ready_copy("Visits:\n3 March 2019\n4 March 2019\nat\n12 Elm Street\n")
    == "Visits:\n[Date 1]\n[Date 2]\nat\n[Address 1]\n"
}

// Whole reviews of depositions that have the speakers' marks Q. and A.
import ./fixtures { every_kind, finish, make_and_search, ready_copy, review_of }
import ./samples { Margin }

test "the A. that marks an answer doesn't settle a shared surname" {
  text = " 1   Q.  Who drove?\n 2   A.  Alvarez.\n 3   Q.  Who paid?\n 4   A.  Alvarez, not A. Alvarez.\n"
  var state = review_of([text], every_kind)
  expect state.queue.cases.value.map(case => case.choices)
    == [[:person(0), :person(1)], [:person(0), :person(1)], [:person(0)]]
  state.perform(:choose(1))
  state.perform(:decide_alike)
  expect state.queue.decisions == [:hidden(:person(1)), :undecided, :undecided]
  expect ready_copy(text)
    == " 1   Q.  Who drove?\n 2   A.  [Person 2].\n 3   Q.  Who paid?\n 4   A.  [Person 2], not [Person 1].\n"
}

test "A. is an initial in a file with no questions" {
  expect ready_copy("Yours,\nA. Alvarez\n") == "Yours,\n[Person 1]\n"
}

// Each of these could run on from a speaker's mark, or into the next one.
table Speech          | text: Str {
  surname             | "Alvarez"
  surname_and_comma   | "Alvarez,"
  first_name          | "Tom"
  initial             | "T."
  end_of_surname      | "lvarez"
  start_of_first_name | "Ann"
  house_number        | "at 4410"
  street              | "Elm Street"
  mailbox             | "kjones@"
  account             | "no. 123456-"
  start_of_number     | "is 12, 34"
  end_of_number       | "56, 78, 9"
  nothing             | ""
}

table Speaker | mark: Str {
  question    | "Q."
  answer      | "A."
}

data Turn { margin: Margin?, speaker: Speaker, has_tab: Bool, speech: Speech, is_kept: Bool }

test "a speaker's mark is in no case, and a surname after one could be anyone's" (
  turns: List<Turn>,
) {
  var text = "Q. Yours?\nA. 123-45-6789.", marks = List<Size>(), surnames = List<Size>()
  for turn in turns {
    text.add(turn.margin.map(margin => margin.text()) else "\n")
    marks.push(text.size)
    text.add(turn.speaker.mark + if turn.has_tab { "\t" } else { " " })
    if turn.speech is :surname | :surname_and_comma { surnames.push(text.size) }
    text.add(turn.speech.text)
  }

  // Both searches are tried, on copies with some of the cases kept.
  var state = review_of([text], every_kind + "\nperson: Quinn Alvarez")
  _ = finish(edit state, now => {
    is_kept = now.current > 0 and turns[now.current % turns.size].is_kept
    if is_kept { :keep } else { :choose(0) }
  })

  cases = state.queue.cases.value
  for mark in marks {
    expect cases.all(case => case.span.end <= mark or mark + 2 <= case.span.start)
  }

  for at in surnames {
    expect cases.filter(case => case.span.start <= at < case.span.end).map(case => case.choices)
      == [[:person(0), :person(1), :person(2)]]
  }
}

test "a speaker's mark stands first on its line, in a file that has both marks" {
  before = each("", "  ", "\t", "7 ", " 12\t")
  expect ready_copy("\u{feff}{before}Q. Who?\r\n{before}A.\tAlvarez")
    == "\u{feff}{before}Q. Who?\r\n{before}A.\t[Person 2]"
  for other in ["Q.Who?\n", "So Q. Who?\n", "123 Q. Who?\n", "Q. Who? ", "Q. Who?\nA. It was "] {
    expect ready_copy("{other}A. Alvarez") == "{other}[Person 1]"
  }

  expect ready_copy("Q. Who?\nA. A. Alvarez") == "Q. Who?\nA. [Person 1]"
}

test "a mark is still one when the line number before it was hidden" {
  var state = review_of(["Q. Is it 123-45-\n10 A. Alvarez"], every_kind)
  state.perform(:hide)
  state.perform(:keep)
  expect make_and_search(edit state) == ["Q. Is it [Phone 1]\n[Phone 1] A. Alvarez"]
  expect state.is_ready()
}

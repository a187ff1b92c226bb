// Whole reviews in which an identifier wraps just before digits that may be a line number.
import ./fixtures {
  decide_and_write, every_kind, finish, hide_all, make_and_search, ready_copy, review_of,
}
import ./samples { identifier_samples, unbroken, wrapped }

test "a wrapped number has its one-line label, and no other number's" {
  var state = review_of(
    [
      "Hers is +44\n20 7946 0958.\n",
      "His is +44\n29 7946 0958.\n",
      "Hers is +44 20 7946 0958.\n",
      "7 Call +44\n\n8 20 7946 0958.\n",
    ],
    every_kind,
  )
  expect hide_all(edit state) == [
    "Hers is [Phone 1]\n[Phone 1].\n",
    "His is [Phone 2]\n[Phone 2].\n",
    "Hers is [Phone 1].\n",
    "7 Call [Phone 1]\n\n8 [Phone 1].\n",
  ]
}

test "all of a wrapped number's digits are hidden, and looked for in the copies" {
  var state =
    review_of(["12 people rang +44\n20 7946 0958.\nThe log has 442079460958.\n"], "find: phone")
  expect state.queue.size() == 1
  expect hide_all(edit state) == ["12 people rang [Phone 1]\n[Phone 1].\nThe log has [Phone 1].\n"]
  expect state.queue.size() == 2
}

test "digits that begin a line count toward the kind, and may be a date's year" {
  expect ready_copy("12 people gave 123\n45 6789 on 3-Mar-\n84 in town, on 3-Mar-84.\n")
    == "12 people gave [SSN 1]\n[SSN 1] on [Date 1]\n[Date 1] in town, on [Date 1].\n"
}

test "however plain text wraps an identifier, all of it is hidden under its one-line label" (
  breaks: u8,
  is_crlf: Bool,
  is_indented: Bool,
  begins_with_number: Bool,
) {
  gap = (if is_crlf { "\r\n" } else { "\n" }) + if is_indented { "  " } else { "" }
  lead = if begins_with_number { "40 people gave" } else { "they gave" }
  for (kind, sample) in identifier_samples {
    lines = wrapped(sample, breaks)
    expect ready_copy("{lead} {lines.join(gap)} and then {unbroken(sample)}")
      == "{lead} {lines.map(_ => "[{kind} 1]").join(gap)} and then [{kind} 1]"
  }
}

type NumberedLines = Size where it <= 6

test "if the numbering stops inside an identifier, just the numbers before that stay" (
  breaks: u8,
  numbered: NumberedLines,
) {
  for (kind, sample) in identifier_samples {
    var text = "70 it is ", wanted = "70 it is "
    for at, line in wrapped(sample, breaks) {
      gap = if at == 0 { "" } else if at <= numbered { "\n{70 + at} " } else { "\n" }
      text.add(gap + line)
      wanted.add("{gap}[{kind} 1]")
    }

    expect ready_copy("{text} and then {unbroken(sample)}") == "{wanted} and then [{kind} 1]"
  }
}

test "digits are hidden even if they make the number a kind that isn't looked for" {
  expect ready_copy("12 people gave 123\n45 6789, or 12;34;56;789", "find: phone")
    == "12 people gave [Phone 1]\n[Phone 1], or [Phone 1]"
}

test "the search of the copies goes by the same rule" {
  expect ready_copy("77 it is 123-45-7878, or 1;2;3;4;5\n78 78 78")
    == "77 it is [SSN 1], or [SSN 1]\n78 [SSN 1]"
  expect ready_copy("12 it is 123-45-7878, or 1;2;3;4;5\n78 78 78")
    == "12 it is [SSN 1], or [SSN 1]\n[SSN 1] 78"
  expect ready_copy("12 it is 123-45-7878, or 1;2;3;4;5\n40 78 78")
    == "12 it is [SSN 1], or [SSN 1]\n40 [SSN 1]"
  expect ready_copy("12 it is 123-45-7878, or 1;2\n13 3;4;5\n78 78")
    == "12 it is [SSN 1], or [SSN 1]\n13 [SSN 1]\n[SSN 1]"
}

test "a line number may complete another hidden number's digits, and stays if I keep that case" {
  var state = review_of([" 9 it is 020 7946 0958, or +44\n10 20 7946 0958"], every_kind)
  _ = decide_and_write(edit state, _ => :hide)
  expect state.case()?.phrase == "0 20 7946 0958"
  expect finish(edit state, _ => :keep) == [" 9 it is [Phone 1], or [Phone 2]\n10 [Phone 2]"]
}

test "an identifier's own digits are hidden on both sides of a page's heading" {
  expect ready_copy("12 rang +44\n20 \nPage\n 1  79\n46 0958, or +442079460958")
    == "12 rang [Phone 1]\n[Phone 1] \nPage\n 1  [Phone 1]\n[Phone 1], or [Phone 1]"
}

test "digits are hidden if they belong to an identifier that's inside a false one" {
  expect ready_copy("Room 101 123\n45 6789") == "Room [Phone 1]\n[Phone 1]"
}

test "of the two readings of a box's number, I can hide the shorter" {
  var state = review_of(["Write to P.O. Box\n12 345 times.\n"], every_kind)
  expect state.queue.size() == 2
  state.perform(:hide)
  state.perform(:keep)
  expect make_and_search(edit state) == ["Write to [Address 1]\n[Address 1] 345 times.\n"]
  expect state.is_ready()
}

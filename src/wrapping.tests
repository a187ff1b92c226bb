// Whole reviews in which an identifier wraps just before digits that may be a line number.
import ./fixtures { every_kind, hide_all, ready_copy, review_of }

test "a wrapped number has its one-line label, and no other number's" {
  var state = review_of(
    [
      "Hers is +44\n20 7946 0958.\n",
      "His is +44\n29 7946 0958.\n",
      "Hers is +44 20 7946 0958.\n",
      "7 Call +44\n\n8 20 7946 0958.\n",
    ],
    every_kind,
  )
  expect hide_all(edit state) == [
    "Hers is [Phone 1]\n[Phone 1].\n",
    "His is [Phone 2]\n[Phone 2].\n",
    "Hers is [Phone 1].\n",
    "7 Call [Phone 1]\n\n8 [Phone 1].\n",
  ]
}

test "all of a wrapped number's digits are hidden, and looked for in the copies" {
  var state =
    review_of(["12 people rang +44\n20 7946 0958.\nThe log has 442079460958.\n"], "find: phone")
  expect state.queue.size() == 1
  expect hide_all(edit state) == ["12 people rang [Phone 1]\n[Phone 1].\nThe log has [Phone 1].\n"]
  expect state.queue.size() == 2
}

test "digits that begin a line count toward the kind, and may be a date's year" {
  expect ready_copy("12 people gave 123\n45 6789 on 3-Mar-\n84 in town, on 3-Mar-84.\n")
    == "12 people gave [SSN 1]\n[SSN 1] on [Date 1]\n[Date 1] in town, on [Date 1].\n"
}

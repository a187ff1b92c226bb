// Whole reviews in which a piece of a spelled-out name or a regrouped number looks like something
// else.
import ./fixtures { hide_all, make_and_search, review_of }
import ./review { Review }

test "a spelled-out name is one case, though it has someone's initials in it" {
  var state = review_of(
    ["It is S-M-I-T-H, then A-L-V-A-R-E-Z, and S-M signed.\n"],
    "person: Sarah Marie Smith\nperson: Anna Alvarez\nperson: Linda Vance",
  )
  expect hide_all(edit state) == ["It is [Person 1], then [Person 2], and [Person 1] signed.\n"]
  expect state.queue.size() == 3
}

test "a regrouped number is offered, though a piece of it was hidden as another" {
  var state =
    review_of(["Account 12345678901234 is printed as 12345 678901234.\n"], "find: account")
  expect hide_all(edit state) == ["Account [Account 1] is printed as [Account 1][Account 2].\n"]
  expect state.queue.case(2).phrase == "12345 678901234"
  expect state.queue.case(2).choices == [:identifier(:account, 0)]
}

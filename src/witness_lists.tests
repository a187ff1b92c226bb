// Whole reviews of lists that have the surnames first.
import ./fixtures { every_kind, make_and_search, review_of }
import ./review { Command }

test "each shared surname in a list is its own case, and another wrapped name stays whole" {
  text = " 1   Alvarez, Anna\n 2   Alvarez, Tom\n 3   We saw Anna\n 4   Alvarez, who left.\n"
  var state = review_of([text], every_kind)
  expect state.queue.cases.value.map(case => case.choices.size) == [2, 1, 2, 1, 1]
  for command in [Command.choose(0), :hide, :choose(1), :hide, :hide] { state.perform(command) }
  expect make_and_search(edit state) == [
    " 1   [Person 1], [Person 1]\n 2   [Person 2], [Person 2]\n 3   We saw [Person 1]\n 4   [Person 1], who left.\n",
  ]
  expect state.is_ready()
}

import ./fixtures { make_and_search, perform_all, review_of }

test "a decision moves on to the next undecided case" {
  var review = review_of(["Maria; Tom; Mari"])
  expect perform_all(edit review, [:next, :hide]) == "Hidden as Person 2." and review.current == 2
  expect perform_all(edit review, [:keep]) == "Kept." and review.current == 0
  expect perform_all(edit review, [:hide])
    == "Hidden as Person 1. All decided. W writes the copies."
  expect perform_all(edit review, [:undo]) == "Undone. 1 undecided."
  expect perform_all(edit review, [:previous]) == "This is the first case."
}

test "a shared surname isn't hidden until the user says who is meant" {
  var review = review_of(["Alvarez; Alvarez"])
  expect perform_all(edit review, [:hide]) == "Not hidden yet. Who is meant?"
  expect review.detail == "Press 1 for Maria Alvarez, 2 for Tom Alvarez."
  expect perform_all(edit review, [:choose(2)]) == "There is no choice 3."
  expect perform_all(edit review, [:choose(1)]) == "Hidden as Person 2."
  expect perform_all(edit review, [:decide_alike])
    == "Alvarez is shared, so each one needs its own decision."
  expect review.queue.decisions == [:hidden(:person(1)), :undecided]
}

test "more than nine people may share a name, or have the same one" {
  var review = review_of(["Lee"], "person: Jo Lee\n".repeat(11))
  _ = perform_all(edit review, [:more_choices])
  expect review.detail == "Press 1 for Jo Lee as Person 10, 2 for Jo Lee as Person 11, 0 for more."
  expect perform_all(edit review, [:choose(1)])
    == "Hidden as Person 11. All decided. W writes the copies."
}

test "a decision can be repeated for the same wording" {
  var review = review_of(["Tom; Tom", "Tom; Maria"])
  expect perform_all(edit review, [:hide]) == "Hidden as Person 2. A does the same for 2 more."
  expect perform_all(edit review, [:decide_alike]) == "Hidden as Person 2: 2 more."
    and review.current == 3
  expect perform_all(edit review, [:decide_alike]) == "No other Tom is undecided."
}

test "quitting has to be confirmed at once" {
  var review = review_of(["Tom"])
  _ = perform_all(edit review, [:confirm_quit, :quit, :quit, :next, :confirm_quit])
  expect not review.has_quit
  _ = perform_all(edit review, [:quit, :confirm_quit])
  expect review.has_quit
}

test "every command works when nothing was found" (commands: List<Command>) {
  var review = review_of(["Nothing here."])
  expect not perform_all(edit review, commands).is_empty()
}

test "the ways that each person is named are tracked across files" {
  list = "person: Maria Alvarez\nperson: Tom Alvarez\nperson: Jo Lee"
  var review = review_of(["Alvarez; tom; M.\nAlvarez", "M. Alvarez; Alvarez"], list)
  _ = perform_all(edit review, [:choose(0), :keep, :list_people])
  expect review.detail.lines() == [
    "Person 1 is Maria Alvarez: Alvarez, 1 time; M. Alvarez, 2 times; Alvarez (perhaps), 1 time.",
    "Person 2 is Tom Alvarez: tom (kept), 1 time; Alvarez (perhaps), 1 time.",
    "Person 3 is Jo Lee: never found.",
  ]
}

// After a panic the screen goes back to the review as it was before the key, but the disk doesn't.
// So if W panicked between K and U here, the copy could have Tom in it.
test "once a decision has changed, undoing it doesn't make the copies ready again" {
  var review = review_of(["Tom"])
  review.perform(:hide)
  review.search_copies(["[Person 2]"])
  _ = perform_all(edit review, [:next, :context, :decide_alike, :help])
  expect review.is_ready()
  expect perform_all(edit review, [:keep, :undo, :quit]).starts_with("The copies aren't ready.")
}

type Crowd = Size where 2 <= it <= 26

test "a number hides a case as the person who was announced with it" (crowd: Crowd, pick: u8) {
  first_names = List.filled_by(crowd, at => "{Char(u8('A' + at))}ndy")
  list = "person: Jo Kim\n" + first_names.map(name => "person: {name} Lee\n").join("")
  meant = pick % crowd
  var review = review_of(["Lee", "{first_names[meant]} Lee"], list)
  review.perform(:hide)
  for _ in 0..meant / 9 { review.perform(:more_choices) }
  expect review.detail.contains(" {meant % 9 + 1} for {first_names[meant]} Lee")
  _ = perform_all(edit review, [:choose(meant % 9), :hide])
  expect make_and_search(edit review) == ["[Person {meant + 2}]", "[Person {meant + 2}]"]
}

import ./roster

const maria = Decision.hidden(:person(0))

fn queue_for(texts: [Str]) -> Queue {
  var finder = cases.Finder.new(roster.parse("person: Maria Alvarez\nperson: Tom Alvarez"))
  Queue.new(finder.cases_in(texts.map(text => cases.Document { name: "", text })))
}

test "one decision can settle the same wording everywhere, apart from what's decided" {
  var queue = queue_for(["Maria; Maria; MARIA", "Maria; Maria"])
  queue.decide(1, :kept)
  queue.decide(0, maria)
  expect queue.alike_count(0) == 2
  queue.decide_alike(0)
  expect queue.decisions == [maria, :kept, :undecided, maria, maria]
  expect queue.next_undecided(each(0, 2, 3, 5)) == 2
}

test "a shared surname is never settled along with another" {
  var queue = queue_for(["Alvarez; Alvarez"])
  queue.decide(0, each(maria, :kept))
  queue.decide_alike(0)
  expect queue.alike_count(0) == 0 and queue.decisions[1] == :undecided
}

test "undo takes back one step at a time" {
  var queue = queue_for(["Maria; Maria; Maria"])
  queue.decide(0, :kept)
  queue.decide(0, maria)
  queue.decide_alike(0)
  expect queue.undo() == 1 and queue.decisions == [maria, :undecided, :undecided]
  expect queue.undo() == 0 and queue.decisions[0] == :kept
  expect queue.undo() == 0 and queue.undecided_count() == 3
  expect queue.undo() is none
}

test "there are no redactions until every case in every file is decided" {
  (first, second) = ("Maria; Tom", "Alvarez")
  var queue = queue_for([first, second])
  queue.decide(0, maria)
  queue.decide(1, :kept)
  expect queue.redactions(0, first) is none
  queue.decide(2, :hidden(:person(1)))
  expect queue.redactions(0, first) == [Redaction { span: queue.case(0).span, label: "[Person 1]" }]
  expect queue.redactions(1, second)
    == [Redaction { span: queue.case(2).span, label: "[Person 2]" }]
}

// Whole reviews in which people and names are added.
import ./cases { Case, Label, Question }
import ./fixtures { decide_and_write, finding_names, make_and_search, perform_all, review_of }
import ./queue { Decision }
import ./review { Command, Review }

// Returns each undecided case's phrase, and how many choices it has.
fn Review.undecided(self) -> List<Text> {
  var asked = List<Text>()
  for at, case in @queue.cases.value {
    if @queue.decisions[at] == :undecided { asked.push("{case.phrase} {case.choices.size}") }
  }

  asked
}

// Presses W once, which has to make the only copy ready.
fn Review.write_once(edit self) -> Text {
  written = make_and_search(edit self)
  expect @is_ready()
  written[0]
}

test "H adds a possible name as the next person" {
  text = "Anna Alvarez met Linda Chavez. Later, Chavez's son saw Dr. Patel.\n"
  var state = review_of([text], finding_names)
  expect perform_all(edit state, [:hide]) == "Added Linda Chavez as Person 3. 5 undecided."
  expect state.undecided() == ["Later 0", "Patel 0", "Anna Alvarez 1", "Linda Chavez 1", "Chavez 1"]
  expect perform_all(edit state, [:keep, :hide]) == "Added Patel as Person 4. 4 undecided."
  expect state.case()?.phrase == "Anna Alvarez"
  _ = perform_all(edit state, [:hide, :hide, :hide, :hide])
  expect state.write_once()
    == "[Person 1] met [Person 3]. Later, [Person 3]'s son saw Dr. [Person 4].\n"
}

const relatives = "Alvarez rang 555-010-0199. Tom Alvarez told Rosa Alvarez, and Alvarez left.\n"

test "a decision stands unless its case has another place or other choices" {
  var state = review_of([relatives], finding_names)
  _ = perform_all(edit state, [:next, :choose(1), :hide, :hide, :keep, :keep])
  expect state.undecided() == ["Rosa Alvarez 0"]
  expect perform_all(edit state, [:hide]) == "Added Rosa Alvarez as Person 3. 3 undecided."
  expect state.undecided() == ["Alvarez 3", "Rosa Alvarez 1", "Alvarez 3"]
  _ = perform_all(edit state, [:choose(1), :hide, :choose(2)])
  expect state.write_once()
    == "[Person 2] rang [Phone 1]. [Person 2] told [Person 3], and [Person 3] left.\n"
}

test "U takes back an addition in one step, between the decisions before and after it" {
  var state = review_of([relatives], finding_names)
  _ = perform_all(edit state, [:next, :choose(1), :hide, :hide, :keep, :keep])
  earlier = copy state
  _ = perform_all(edit state, [:hide, :keep])
  expect perform_all(edit state, [:undo]) == "Undone. 3 undecided."
  expect perform_all(edit state, [:undo]) == "Undone. The addition is taken back. 1 undecided."
  expect state.queue.decisions == earlier.queue.decisions and state.current == 0
  expect state.finder.list == earlier.finder.list
  expect perform_all(edit state, [:undo]) == "Undone. 2 undecided."
}

test "the copies aren't ready after an addition or its undoing, and are searched for the new name" {
  var state = review_of(["Chavez met the chavezes"], finding_names)
  _ = perform_all(edit state, [:keep])
  _ = state.write_once()
  _ = perform_all(edit state, [:hide])
  expect not state.is_ready()
  _ = perform_all(edit state, [:hide])
  _ = make_and_search(edit state)
  expect state.undecided() == ["chavezes 1"]
  _ = perform_all(edit state, [:undo, :undo])
  expect not state.is_ready() and state.write_once() == "Chavez met the chavezes"
}

test "a possible name that the list would refuse isn't added" {
  var state = review_of(["so Prof-Dr"], finding_names)
  _ = perform_all(edit state, [:hide])
  expect state.detail.contains("a name is missing") and state.finder.list.people.size == 2
}

test "what I hid is asked about again if an addition would uncover it" {
  var state = review_of(["she lives at 12 Lois Lane now\n"], finding_names)
  _ = perform_all(edit state, [:hide, :add_person("Lois Lane")])
  if each(false, true) { _ = perform_all(edit state, [:add_person("Jo Kim")]) }
  expect state.undecided() == ["Lois Lane 1", "12 Lois Lane 1"]
  _ = perform_all(edit state, [:hide, :hide])
  expect perform_all(edit state, [:add_person("Bo Li")]).contains(" 0 undecided.")
  expect state.write_once() == "she lives at [Address 1][Person 3] now\n"
}

test "digits that I hid are asked about again if an addition makes a line number of them" {
  var state = review_of(["ask Mary\n12 Lois Lane"], "find: address")
  _ = perform_all(edit state, [:hide, :add_person("Mary Lois Lane")])
  if each(false, true) { _ = perform_all(edit state, [:add_person("Jo Kim")]) }
  expect state.undecided() == ["Mary 12 Lois Lane 1", "12 Lois Lane 1"]
  _ = perform_all(edit state, [:hide, :hide])
  expect state.write_once() == "ask [Person 1]\n[Address 1][Person 1]"
}

test "an address that's only a person now isn't asked about unless it was hidden" {
  var state = review_of(["at 12 Lois Lane or 3 Elm Street"], finding_names)
  _ = perform_all(edit state, [each(Command.keep, :next), :add_person("Lois Lane")])
  expect state.undecided() == ["Lois Lane 1", "3 Elm Street 1"]
  _ = perform_all(edit state, [:hide, :hide])
  expect state.write_once() == "at 12 [Person 3] or [Address 2]"
}

test "a hidden name that falls into pieces is asked about piece by piece" {
  var state = review_of(["Tom Rosa Alvarez"], finding_names)
  _ = perform_all(edit state, [:choose(1), :add_person("Rosa Diaz")])
  expect state.undecided() == ["Tom 1", "Rosa 1", "Alvarez 2"]
}

test "a hidden name that falls into pieces at a line number is also asked about whole" {
  var state = review_of(["Tom\n 2  Rosa Alvarez"], finding_names)
  _ = perform_all(edit state, [:choose(1), :add_person("Rosa Diaz")])
  expect state.undecided() == ["Tom 1", "Rosa 1", "Alvarez 2", "Tom 2 Rosa Alvarez 3"]
}

// The search of the copies raises the misspelling and the regrouped number.
fn after_second_search(decision: Command) -> Review {
  var state = review_of(
    ["so Alvares rang 555-010-0199 as 55 50 10 01 99"],
    "person: Tom Alvarez\nfind: phone",
  )
  _ = perform_all(edit state, [:hide])
  _ = make_and_search(edit state)
  _ = perform_all(edit state, [decision, :hide])
  state
}

test "a decision from the search of the copies stands if the addition doesn't affect it" {
  var state = after_second_search(each(Command.hide, :keep))
  written = state.write_once()
  _ = perform_all(edit state, [:add_person("Linda Chavez")])
  expect state.undecided().is_empty() and state.write_once() == written
}

test "a name from the search of the copies is asked again if it could mean who was added" {
  var hidden = after_second_search(:hide), kept = after_second_search(:keep)
  addition = Command.add_person(each("Rosa Alvarez", "Jo Alvare", "Jo Alvaris"))
  _ = perform_all(edit hidden, [addition])
  _ = perform_all(edit kept, [addition])
  _ = make_and_search(edit kept)
  for state in [hidden, kept] {
    expect state.undecided().size == 1 and state.queue.case(state.current).choices.has(:person(1))
  }
}

test "a case from the search of the copies gives way to a new one in its place" {
  var state = after_second_search(:hide)
  _ = perform_all(edit state, [:add_person("Jo Alvares")])
  expect state.undecided() == ["Alvares 1"]
  _ = perform_all(edit state, [:hide])
  expect state.write_once() == "so [Person 2] rang [Phone 1] as [Phone 1]"
}

test "a possible name that I passed over isn't asked again when a word of it is added" {
  var state = review_of(["so Linda Chavez came\n"], "find: names")
  expect state.queue.size() == 1
  _ = perform_all(edit state, [:keep, :add_person("Chavez")])
  expect state.undecided() == ["Chavez 1"]
  _ = perform_all(edit state, [:hide])
  expect state.write_once() == "so Linda [Person 1] came\n"
}

test "O adds a possible name as another name for someone" {
  var state = review_of(["Tommy rang. Tom Alvarez agreed.\n"], finding_names)
  expect state.undecided() == ["Tommy 0", "Tom Alvarez 1"]
  expect perform_all(edit state, [:choose(1)]) == "There is no choice 2."
  expect perform_all(edit state, [:offer_people]) == "Who is also called Tommy?"
  expect state.detail == "Press 1 for Anna Alvarez, 2 for Tom Alvarez. Any other key cancels."
  expect perform_all(edit state, [:choose(2)]) == "There is no choice 3."
  expect perform_all(edit state, [:choose(1)])
    == "Added Tommy to Tom Alvarez, Person 2. 2 undecided."
  expect perform_all(edit state, [:offer_people]) == "O only works on a possible name."
  _ = perform_all(edit state, [:hide, :hide, :list_people])
  expect state.detail.contains("Person 2 is Tom Alvarez: Tommy, 1 time; Tom Alvarez, 1 time.")
  expect state.write_once() == "[Person 2] rang. [Person 2] agreed.\n"
}

test "O offers everyone, nine at a time" {
  var state = review_of(["Tommy"], "person: Jo Lee\n".repeat(11) + "find: names")
  _ = perform_all(edit state, [:offer_people, :more_choices, :cancel, :offer_people, :more_choices])
  expect state.detail.starts_with("Press 1 for Jo Lee as Person 10, 2 for Jo Lee as Person 11, 0")
  expect perform_all(edit state, [:choose(1)]) == "Added Tommy to Jo Lee, Person 11. 1 undecided."
  var alone = review_of(["Tommy"], "find: names")
  expect perform_all(edit alone, [:offer_people]).starts_with("No people are listed.")
}

const phrases: List<Text> = [
  "Tom", "Alvarez", "Rosa", "Alvares", "alvarezes", "T.", "DR.", "Lois Lane", "12 Lois Lane", "12",
  "Elm Street", "Diaz", "555-010-0199", "55 50 10 01 99", "and",
]

const gaps: List<Text> = [" ", " ", " ", ", ", "; ", "\n 2  "]

const newcomers: List<Text> = [
  "Rosa Alvarez", "Lois Lane", "Rosa Diaz", "Tom Diaz; Tommy", "Jo Alvares", "David Ross",
  "Zed Kim",
]

type Step = first | last | keep | previous | undo | write | another_name | typed(u8)
type Steps = List<Step> where it.size <= 30

// W goes to an undecided case. A possible name is passed over.
fn hide_what_is_left(state: Review) -> Command {
  if state.queue.decisions[state.current] != :undecided { return :write }
  if state.queue.case(state.current).is_possible_name() { :keep } else { :choose(0) }
}

fn Review.take_step(edit self, step: Step) {
  match step {
    :first => @perform(if @case()?.is_ambiguous() == true { :choose(0) } else { :hide })
    :last => @perform(:choose(1))
    :keep => @perform(:keep)
    :previous => @perform(:previous)
    :undo => @perform(:undo)
    :another_name => _ = perform_all(edit self, [:offer_people, :choose(1)])
    :typed(pick) => @perform(:add_person(newcomers[pick % newcomers.size]))
    :write => _ = decide_and_write(edit self, hide_what_is_left)
  }
}

// Plays the steps on a drawn text, and passes `check` the review before and after each addition.
fn at_each_addition(picks: [u8], steps: [Step], check: fn(Review, Review)) {
  text = picks.first_items(16).map(pick => phrases[pick % phrases.size] + gaps[pick / 43]).join("")
  var state = review_of([text], finding_names)
  for step in [Step.write, :write] + steps {
    before = copy state
    state.take_step(step)
    if state.finder.list != before.finder.list and step != :undo { check(before, state) }
  }
}

fn Review.answers(self) -> List<(Question, Decision)> {
  List.filled_by(@queue.size(), at => (@queue.case(at).question(), @queue.decisions[at]))
}

// An identifier's number may differ from the one that it would have had from the start.
fn outline(case: Case) -> (Size, Text, Text, List<Label>) {
  (case.span.start, case.phrase, case.description, if case.is_name() { case.choices } else { [] })
}

test "after any addition, the cases are the longer list's, with just the decisions that stand" (
  picks: List<u8>,
  steps: Steps,
) {
  at_each_addition(picks, steps, (before, after) => {
    fresh = Review.new(after.finder.list, after.documents.value).queue.cases.value
    expect after.queue.cases.value[..fresh.size].map(outline) == fresh.map(outline)
    earlier = before.answers()
    for at, (question, made) in after.answers() {
      was = earlier.first_where(answer => answer.0 == question)?.1 else :undecided
      expect made == was or (at >= fresh.size and made == :undecided)
    }

    expect not after.is_ready()
    expect after.current == (after.queue.decisions.find(:undecided) else 0)
  })
}

test "adding someone who is never named changes nothing" (picks: List<u8>, steps: Steps) {
  at_each_addition(picks, steps, (_, after) => {
    var later = copy after
    expect perform_all(edit later, [:add_person("Xavier Quist")]).starts_with("Added")
    expect later.answers() == after.answers()
  })
}

test "U restores all that any addition changed" (picks: List<u8>, steps: Steps) {
  at_each_addition(picks, steps, (before, after) => {
    var undone = copy after
    undone.perform(:undo)
    expect undone.answers() == before.answers() and undone.finder.list == before.finder.list
    expect undone.lines_for_list() == before.lines_for_list()
  })
}

// Returns where the letters and digits are that the only copy would leave out.
fn Review.hidden_places(self) -> Set<Size> {
  text = @documents.value[0].text
  var places = Set<Size>()
  for position, case in @queue.cases.value {
    if @queue.decisions[position] is not :hidden(_) { continue }
    for part in case.parts(text) {
      for at in part.start..part.end {
        if text[at].is_letter() or text[at].is_digit() { _ = places.add(at) }
      }
    }
  }

  places
}

test "if I hide all that I'm asked about, what I hid before two additions is still hidden" (
  picks: List<u8>,
  steps: Steps,
  second: u8,
) {
  at_each_addition(picks, steps, (before, after) => {
    var later = copy after
    later.take_step(:typed(second))
    later.take_step(:write)
    expect later.hidden_places().has_all(before.hidden_places())
    text = later.documents.value[0].text
    hidden = later.answers().filter(answer => answer.1 is :hidden(_))
    for (question, made) in before.answers() {
      for at in question.span.start..question.span.end {
        if made is :hidden(_) and (text[at].is_letter() or text[at].is_digit()) {
          expect hidden.any(answer => answer.0.span.start <= at < answer.0.span.end)
        }
      }
    }
  })
}

test "once an Alvarez is added, no decision stands on that name alone, or on one like it" (
  picks: List<u8>,
  steps: Steps,
) {
  at_each_addition(picks, steps, (_, after) => {
    var later = copy after
    later.take_step(:write)
    later.perform(:add_person("Xavier Alvarez"))
    for at, case in later.queue.cases.value {
      if case.is_name() and case.phrase is "Alvarez" | "alvarezes" {
        expect later.queue.decisions[at] == :undecided
      }
    }
  })
}

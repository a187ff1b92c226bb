// The review in progress, and what each command does to it. This module knows nothing of the
// screen.
import ./carryover
import ./cases { Case, Document, Finder, Label }
import ./excerpt
import ./possible_names { Capitalized }
import ./queue { Decision, Queue }
import ./recheck
import ./redaction
import ./roster { Roster }
import ./spelling
import ./wording
import ./words

// A position among the choices on offer.
pub type Choice = Size where it < wording.choices_at_once

pub type Command =
  | hide
  | keep
  | choose(Choice)
  | more_choices
  | decide_alike
  | offer_people
  | type_person
  | add_person(Text)
  | cancel
  | undo
  | next
  | previous
  | context
  | spell
  | list_people
  | write
  | help
  | quit
  | confirm_quit
  | unknown

// What the output folder holds. `finished` copies have the latest decisions, and have been searched
// with nothing new found.
pub type Copies = not_written | unfinished | finished

// What U goes back to when it takes back an addition.
type Stage { list: Roster, queue: Queue, current: Size }
  claim every case in @queue.cases.value { case.leaves_nobody_out(@list) }

// `status` is the short reply to the last command, and `detail` is a longer one, or empty.
pub type Review {
  pub readonly documents: Frozen<List<Document>>,
  pub readonly finder: Frozen<Finder>,
  pub readonly queue: Queue,
  pub readonly current: Size = 0,
  pub readonly first_choice: Size = 0,
  pub readonly is_offering_people: Bool = false,  // after O, until a choice or another key
  pub readonly status: Text,
  pub readonly detail: Text = "",
  pub readonly has_quit: Bool = false,
  pub readonly copies: Copies = :not_written,
  capitalized: Frozen<List<Capitalized>>,
  stages: List<Frozen<Stage>> = [],  // one from just before each addition
  last_command: Command = :unknown,
  repeats: Size = 0,  // how many times in a row the last command had come before
  last_decided: Size? = none,
}
  claim every case in @queue.cases.value { case.leaves_nobody_out(@finder.list) }
  claim @copies != :finished or not @queue.decisions.has(:undecided)
  claim every stage in @stages { @finder.list.extends(stage.list) }
  claim every later in 0..@stages.size {
    every earlier in 0..later { @stages[later].list.extends(@stages[earlier].list) }
  }

  // Only a search makes the copies ready, and they stay so only while the decisions and the list
  // don't change.
  claim every method except [search_copies, with_case] {
    if @copies == :finished {
      (old self).copies == :finished
        and identical(@queue, (old self).queue)
        and identical(@finder.list, (old self).finder.list)
    }
  }

  // The originals never change. The list is only added to, or has an addition taken back, so a
  // person's label means them for as long as they're in it.
  claim every method except [with_case] {
    identical(@documents, (old self).documents)
      and identical(@first_list(), (old self).first_list())
      and (@finder.list.extends((old self).finder.list)
        or (old self).finder.list.extends(@finder.list))
  }

  claim every method except [with_case] { @finder.value.keeps_numbers_of((old self).finder.value) }

// Returns the cases that the finder's list gives from the start.
fn first_cases(
  edit finder: Finder,
  documents: [Document],
  capitalized: [Capitalized],
) -> List<Case> {
  claim every case in result { case.leaves_nobody_out(finder.list) }

  found = finder.cases_in(documents)
  possible_names.cases_for(capitalized, documents, found) + found
}

pub fn Review.new(list: Roster, take documents: List<Document>) -> Review {
  claim identical(result.finder.list, list) and not result.is_ready()
  claim every decision in result.queue.decisions { decision == :undecided }

  var finder = Finder.new(list)
  capitalized = if list.finds_names { possible_names.capitalized_words(documents) } else { [] }
  found = Queue.new(first_cases(edit finder, documents, capitalized))
  status = "{found.size().with_noun("case", "cases")} in {documents.size.with_noun("file", "files")}. Question mark lists the keys."
  Review {
    documents: Frozen.of(documents),
    finder: Frozen.of(finder),
    queue: found,
    status,
    capitalized: Frozen.of(capitalized),
  }
}

// Returns the list as its file has it.
fn Review.first_list(self) -> read Roster {
  if @stages.is_empty() { @finder.list } else { @stages[0].list }
}

pub fn Review.lines_for_list(self) -> List<Text> { @finder.list.lines_changed_since(@first_list()) }

pub fn Review.case(self) -> read Case? { @queue.cases.value.get(@current) }

pub fn Review.document(self, case: Case) -> read Document { @documents.value[case.document] }

fn Review.go_to(edit self, position: Size) { (@current, @first_choice) = (position, 0) }

fn Review.go_to_undecided(edit self) {
  if @queue.next_undecided(@current) is some(position) { return @go_to(position) }
  @status.add(" All decided. W writes the copies.")
}

// An undo doesn't take this back. If a later W panics, the screen forgets that it began, though it
// may have replaced the copies.
fn Review.outdate_copies(edit self) {
  if @copies == :finished { @copies = :unfinished }
}

fn Review.decide(edit self, decision: Decision) {
  @outdate_copies()

  // allow(slow-guard): it only looks through one case's choices.
  @queue.decide(@current, decision)
  @last_decided = @current
  @status = "{wording.decision(@queue.case(@current), decision)}."
  alike = @queue.alike_count(@current)
  if alike > 0 { @status.add(" A does the same for {alike} more.") }
  @go_to_undecided()
}

fn Review.ask_who(edit self, case: Case) {
  @status = "Not hidden yet. Who is meant?"
  @detail = "{wording.choices(@finder.list, case.choices, @first_choice)}."
}

// Gives these names to the person at `position`, who is new if that's the list's end.
fn Review.add_names(edit self, position: Size, text: Str) {
  list = @finder.list.with_names(position, text) catch problem {
    @status = "Not added."
    @detail = "{problem.message}."
    return
  }

  var finder = @finder.value.with_list(list)
  found = first_cases(edit finder, @documents.value, @capitalized.value)
  carried = carryover.next_queue(finder, @documents.value, @queue, found)
  @status =
    "{wording.addition(@finder.list, list, position)} {carried.undecided_count()} undecided."
  @outdate_copies()
  @stages.push(Frozen.of(Stage { list: @finder.list, queue: @queue, current: @current }))
  (@finder, @queue) = (Frozen.of(finder), carried)
  @last_decided = none
  @go_to(0)
  @go_to_undecided()
}

fn Review.ask_whose_name(edit self, case: Case) {
  everyone = List.filled_by(@finder.list.people.size, position => Label.person(position))
  @is_offering_people = true
  @status = "Who is also called {case.phrase}?"
  @detail = "{wording.choices(@finder.list, everyone, @first_choice)}. Any other key cancels."
}

fn Review.offer_people(edit self, case: Case) {
  if not case.is_possible_name() {
    @status = "O only works on a possible name."
  } else if @finder.list.people.is_empty() {
    @status = "No people are listed. H adds a new person."
  } else {
    @first_choice = 0
    @ask_whose_name(case)
  }
}

fn Review.choose_person(edit self, case: Case, choice: Size) {
  position = @first_choice + choice
  if position < @finder.list.people.size { return @add_names(position, case.phrase) }
  @ask_whose_name(case)
  @status = "There is no choice {choice + 1}."
}

fn Review.offer_more_people(edit self, case: Case) {
  @turn_choices(@finder.list.people.size)
  @ask_whose_name(case)
}

fn Review.hide(edit self, case: Case) {
  if case.is_possible_name() { return @add_names(@finder.list.people.size, case.phrase) }
  if case.is_ambiguous() { @ask_who(case) } else { @decide(:hidden(case.choices[0])) }
}

fn Review.choose(edit self, case: Case, choice: Size) {
  label = case.choices.get(@first_choice + choice) else {
    @status = "There is no choice {choice + 1}."
    return
  }

  @decide(:hidden(label))
}

fn Review.turn_choices(edit self, count: Size) {
  next = @first_choice + wording.choices_at_once
  @first_choice = if next < count { next } else { 0 }
}

fn Review.offer_more_choices(edit self, case: Case) {
  if case.is_possible_name() {
    @status = "There are no choices. O offers everyone."
    return
  }

  @turn_choices(case.choices.size)
  @ask_who(case)
}

fn Review.decide_alike(edit self) {
  model = @last_decided else {
    @status = "Decide a case first. A then does the same for others like it."
    return
  }

  count = @queue.alike_count(model)
  case = @queue.case(model)
  if case.is_possible_name() {
    @status = "A doesn't work on a possible name. Each is asked about only once."
  } else if case.is_ambiguous() {
    @status = "{case.phrase} is shared, so each one needs its own decision."
  } else if count == 0 {
    @status = "No other {case.phrase} is undecided."
  } else {
    @status = "{wording.decision(case, @queue.decisions[model])}: {count} more."
    @queue.decide_alike(model)
    @go_to_undecided()
  }
}

fn Review.undo_addition(edit self) {
  @outdate_copies()
  stage = @stages.pop() else panic("nothing was added")
  (@finder, @queue) = (Frozen.of(@finder.value.with_list(stage.list)), stage.queue)
  @last_decided = none
  @status = "Undone. The addition is taken back. {@queue.undecided_count()} undecided."
  @go_to(stage.current)
}

fn Review.undo(edit self) {
  if not @queue.can_undo() and not @stages.is_empty() { return @undo_addition() }
  if @queue.can_undo() { @outdate_copies() }
  position = @queue.undo() else {
    @status = "There is nothing to undo."
    return
  }

  @last_decided = none
  @status = "Undone. {@queue.undecided_count()} undecided."
  @go_to(position)
}

fn Review.move_by(edit self, step: Int) {
  if not 0 <= @current + step < @queue.size() {
    @status = if step > 0 { "This is the last case." } else { "This is the first case." }
    return
  }

  @last_decided = none
  @status = "{@queue.undecided_count()} undecided."
  @go_to(@current + step)
}

fn Review.show_context(edit self, case: Case) {
  @detail = excerpt.around(@document(case).text, case.span, @repeats + 1).text()
}

fn Review.spell(edit self, case: Case) {
  phrase = @document(case).text[case.span.start..case.span.end]
  @detail = spelling.spell(phrase, is_phonetic: @repeats % 2 == 1)
}

pub fn Review.may_write(self) -> Bool { not @queue.decisions.has(:undecided) }

pub fn Review.is_ready(self) -> Bool { @copies == :finished }

fn Review.refuse_to_write(edit self) {
  @status =
    "Not written. {@queue.undecided_count().with_noun("case needs", "cases need")} a decision."
  @go_to_undecided()
}

// Returns what a document's copy should hold, or none while any case is undecided.
pub fn Review.copy_of(self, document: Size) -> List<u8>? {
  claim (result is none) == @queue.decisions.has(:undecided)
  claim if result is some(contents) {
    @queue.is_copy(contents, document, @documents.value[document].text)
  }

  text = @documents.value[document].text
  redaction.redact(text, try @queue.redactions(document, text))
}

pub fn Review.begin_writing(edit self) { @copies = :unfinished }

pub fn Review.report_failure(edit self, reason: Str) {
  @status = "Writing failed, so don't share the copies. W tries again."
  @detail = reason
}

// `written` is what was read back from each copy.
pub fn Review.search_copies(edit self, written: [Text]) {
  proved require recheck.are_copies(written, @documents.value, @queue)
  proved require @may_write()
  claim if @is_ready() {
    identical(@queue, (old self).queue)
      and last recheck.missed_cases returned found
      and found.is_empty()
  }

  // It decides nothing for the user.
  claim every at in 0..@queue.decisions.size {
    @queue.decisions[at] == ((old self).queue.decisions.get(at) else :undecided)
  }

  claim before recheck.missed_cases(_, documents, decided, searched) {
    identical(documents, (old self).documents.value)
      and identical(decided, (old self).queue)
      and searched == written
  }

  var finder = copy @finder.value
  missed = recheck.missed_cases(edit finder, @documents.value, @queue, written)
  @finder = Frozen.of(finder)
  @last_decided = none
  if missed.is_empty() {
    @copies = :finished
    @status = "Copies written and searched. Nothing more was found. Q quits."
    @detail = wording.summary(@documents.value, @queue)
  } else {
    @status = "Don't share the copies yet. Searching them found {missed.size.with_noun("more case", "more cases")}."
    @copies = :unfinished
    @go_to(@queue.size())
    @queue.add(missed)
  }
}

fn Review.with_case(edit self, act: fn(edit Review, Case)) {
  case = copy (@case() else {
    @status = "There are no cases."
    return
  })

  act(edit self, case)
}

spec fn is_shared(case: Case, list: Roster) -> Bool {
  case.is_name() and words.letters_of(case.phrase) returns _ and any second in 0..list.people.size {
    list.people[second].is_called(words.letters_of(case.phrase))
      and any first in 0..second { list.people[first].is_called(words.letters_of(case.phrase)) }
  }
}

pub fn Review.perform(edit self, command: Command) {
  // The cases change only with an addition, or when one is taken back.
  claim if @stages.size == (old self).stages.size {
    @queue.cases == (old self).queue.cases and identical(@finder.list, (old self).finder.list)
  }

  claim if @stages.size < (old self).stages.size { command is :undo }
  claim if @stages.size > (old self).stages.size {
    carryover.follows(@queue, (old self).queue, @documents.value)
  }

  // Otherwise, apart from undo, only keeping it or choosing a person, with that very case on the
  // screen, changes the decision about a name that could mean several people.
  claim if @stages.size == (old self).stages.size {
    every at in 0..@queue.decisions.size {
      if @queue.cases.value[at].choices.size > 1
          and @queue.decisions[at] != (old self).queue.decisions[at] {
        command is :undo or (command is :keep | :choose(_) and at == (old self).current)
      }
    }
  }

  // So the same goes for any name that two people in the list are called, whoever is on offer.
  claim if @stages.size == (old self).stages.size {
    every at in 0..@queue.decisions.size {
      if is_shared(@queue.cases.value[at], @finder.list)
          and @queue.decisions[at] != (old self).queue.decisions[at] {
        command is :undo or (command is :keep | :choose(_) and at == (old self).current)
      }
    }
  }

  // A number hides the current case under the label that has that place among those on offer.
  claim if command is :choose(choice)
      and (old self).case() is some(case)
      and case.choices.get((old self).first_choice + choice) is some(label) {
    @queue.decisions[(old self).current] == :hidden(label)
  }

  @detail.clear()
  @repeats = if command == @last_command { @repeats + 1 } else { 0 }
  is_answer = replace(edit @is_offering_people, false) and @case()?.is_possible_name() == true
  match command {
    :choose(choice) if is_answer =>
      @with_case((edit review, case) => review.choose_person(case, choice))
    :more_choices if is_answer => @with_case((edit review, case) => review.offer_more_people(case))
    :hide => @with_case((edit review, case) => review.hide(case))
    :keep => @with_case((edit review, _) => review.decide(:kept))
    :choose(choice) => @with_case((edit review, case) => review.choose(case, choice))
    :more_choices => @with_case((edit review, case) => review.offer_more_choices(case))
    :decide_alike => @decide_alike()
    :offer_people => @with_case((edit review, case) => review.offer_people(case))
    :cancel => @status = "Canceled. Nothing was added."
    :type_person => @status = "Type the person's names. Enter adds, and Escape cancels."
    :add_person(text) => @add_names(@finder.list.people.size, text)
    :undo => @undo()
    :next => @with_case((edit review, _) => review.move_by(1))
    :previous => @with_case((edit review, _) => review.move_by(-1))
    :context => @with_case((edit review, case) => review.show_context(case))
    :spell => @with_case((edit review, case) => review.spell(case))
    :list_people => @detail = wording.people(@finder.list, @queue)
    :write => if not @may_write() { @refuse_to_write() }
    :help => @detail = wording.help
    :quit if @is_ready() => @has_quit = true
    :quit => @status = "The copies aren't ready. Y quits and loses your decisions."
    :confirm_quit if @last_command == :quit => @has_quit = true
    :confirm_quit | :unknown => @status = "That key does nothing. Question mark lists the keys."
  }

  @last_command = command
}

// Lists, and ways to drive a review, that several tests share.
import ./review { Command, Review }
import ./cases { Document }
import ./roster

pub const family = "person: Maria Alvarez; Mari\nperson: Tom Alvarez\nfind: email, phone"

pub const finding_names = "person: Anna Alvarez\nperson: Tom Alvarez\nfind: names, phone, address"

pub const every_kind = """
  person: Anna Alvarez
  person: Tom Alvarez
  find: email, phone, ssn, date, address, account
  """

// The files are called 1.txt, 2.txt and so on.
pub fn review_of(texts: [Str], list: Str = family) -> Review {
  documents = List.filled_by(texts.size, at => Document { name: "{at + 1}.txt", text: texts[at] })
  Review.new(roster.parse(list), documents)
}

// Returns the phrase of each case that the first search gives.
pub fn case_phrases(text: Str, list: Str = every_kind) -> List<Text> {
  review_of([text], list).queue.cases.value.map(case => case.phrase)
}

// Returns the status after the last command.
pub fn perform_all(edit state: Review, commands: [Command]) -> Text {
  for command in commands { state.perform(command) }
  state.status
}

// Does what W does, with no disk, and returns the copies.
pub fn make_and_search(edit state: Review) -> List<Text> {
  require state.may_write()

  written = List.filled_by(state.documents.value.size, at => {
    (state.copy_of(at) else panic("all is decided")).utf8_lossy()
  })

  state.search_copies(written)
  written
}

// Answers each undecided case with the command that `decide` gives, and then does what W does.
pub fn decide_and_write(edit state: Review, decide: fn(Review) -> Command) -> List<Text> {
  while not state.may_write() { state.perform(decide(state)) }
  make_and_search(edit state)
}

// Decides and writes until the copies are ready, and returns them.
pub fn finish(edit state: Review, decide: fn(Review) -> Command) -> List<Text> {
  var written = List<Text>()
  while not state.is_ready() { written = decide_and_write(edit state, decide) }
  written
}

// Keeps the current case if its bit is set, and otherwise hides it under its first label.
pub fn keep_or_hide(state: Review, keeps: u16) -> Command {
  if (keeps >> (state.current % 16)) % 2 == 1 { :keep } else { :choose(0) }
}

// Finishes by hiding everything, and presses 2 when asked who is meant.
pub fn hide_all(edit state: Review) -> List<Text> {
  finish(edit state, now => if now.queue.case(now.current).is_ambiguous() {
    :choose(1)
  } else {
    :hide
  })
}

// Returns the copy of one text, once `hide_all` has made it ready.
pub fn ready_copy(text: Str, list: Str = every_kind) -> Text {
  var state = review_of([text], list)
  hide_all(edit state)[0]
}

import ./review { Review }
import ./cases { Document }
import ./roster

pub const family = "person: Maria Alvarez; Mari\nperson: Tom Alvarez\nfind: email, phone"

pub const finding_names = "person: Anna Alvarez\nperson: Tom Alvarez\nfind: names, phone, address"

pub const every_kind = """
  person: Anna Alvarez
  person: Tom Alvarez
  find: email, phone, ssn, date, address, account
  """

// The files are called 1.txt, 2.txt and so on.
pub fn review_of(texts: [Str], list: Str = family) -> Review {
  documents = List.filled_by(texts.size, at => Document { name: "{at + 1}.txt", text: texts[at] })
  Review.new(roster.parse(list), documents)
}

// Does what W does, with no disk, and returns the copies.
pub fn make_and_search(edit state: Review) -> List<Text> {
  require state.may_write()

  written = List.filled_by(state.documents.value.size, at => {
    (state.copy_of(at) else panic("all is decided")).utf8_lossy()
  })

  state.search_copies(written)
  written
}

// Hides everything, presses 2 when asked who is meant, and writes until the copies are ready.
pub fn hide_all(edit state: Review) -> List<Text> {
  var written = List<Text>()
  while not state.is_ready() {
    while not state.may_write() {
      state.perform(if state.queue.case(state.current).is_ambiguous() { :choose(1) } else { :hide })
    }

    written = make_and_search(edit state)
  }

  written
}

pub fn ready_copy(text: Str, list: Str = every_kind) -> Text {
  var state = review_of([text], list)
  hide_all(edit state)[0]
}

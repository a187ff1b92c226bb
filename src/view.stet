// What the screen shows, and what each key does.
//
// A screen reader speaks what's written to the terminal, so the screen holds only what's worth
// hearing, in the order to hear it. Each row begins with its own name, and nothing has a style.
import unicode
import extra/term_ui as ui
import extra/tui { Frame, Key, Style }
import ./cases { Question }
import ./review { Review, Command }
import ./excerpt
import ./wording

// `page` counts presses of Space. While `reads_in_full`, the detail is the rows above it, uncut.
// `typed` is what's in the Add row, while that's open.
pub data Screen { review: Review, page: Size = 0, reads_in_full: Bool = false, typed: Text? = none }

const sentence_heading = "Sentence: "
const add_heading = "Add: "
const sentence_row = 2
const detail_row = 5
const cut_notice = "… R reads all."

// Letters work in either case, since a screen reader may use Caps Lock as its own key.
fn command_for(key: Key) -> Command {
  match key {
    :char(char) => match char.lower_ascii() {
      'h' => :hide
      'k' => :keep
      '1'..='9' => :choose(Int(char) - Int('1'))
      '0' => :more_choices
      'o' => :offer_people
      't' => :type_person
      'a' => :decide_alike
      'u' => :undo
      'n' => :next
      'p' => :previous
      'c' => :context
      's' => :spell
      'l' => :list_people
      'w' => :write
      '?' => :help
      'q' => :quit
      'y' => :confirm_quit
      else => :unknown
    }
    :right => :next
    :left => :previous
    :function(1) => :help
    else => :unknown
  }
}

// Returns the rows above the detail. The sentence is cut to `columns`, unless that's none.
fn fixed_rows(state: Review, columns: Size?) -> List<Text> {
  status = "Status: {state.status}"
  case = state.case() else return [status, "Case: none."]
  document = state.document(case)
  list = state.finder.list
  line = document.line_at(case.span.start)
  whole = excerpt.around(document.text, case.span)
  sentence = if columns is some(width) {
    whole.fitted(width - sentence_heading.size)
  } else {
    whole
  }

  [
    status,
    "Case: {state.current + 1} of {state.queue.size()}, line {line} of {document.name}.",
    sentence_heading + sentence.text(),
    "Found: {wording.finding(list, case, document.text, sentence.occurrence())}",
    "Decision: {wording.state(list, case, state.queue.decisions[state.current], state.first_choice)}",
  ]
}

fn Screen.detail(self) -> Text {
  if @reads_in_full { fixed_rows(@review, none).join("\n") } else { @review.detail }
}

fn Screen.reply(self) -> (Text, Text) { (@review.status, @detail()) }

// After an addition, another case may have the same position.
fn Screen.place(self) -> (Size, Question?) { (@review.current, @review.case()?.question()) }

fn cut_to(row: Str, columns: Size) -> Text {
  if tui.display_width(row) <= columns { return row }
  room = max(columns - tui.display_width(cut_notice), 0)
  tui.truncate(row, room + 1).trim_suffix("…") + cut_notice
}

// Returns one page of the detail. If there are several, each ends by saying which it is.
fn detail_rows(detail: Str, columns: Size, height: Size, page: Size) -> List<Text> {
  if detail.is_empty() { return [] }
  rows = tui.wrap([tui.Run { text: "Detail: {detail}" }], columns)
    .map(runs => { Text(runs.map(run => run.text).join("").trim_end()) })
  if rows.size <= height { return rows }
  page_size = max(height - 1, 1)
  pages = rows.size.ceil_div(page_size)
  shown = page % pages
  copy rows[shown * page_size..].first_items(page_size)
    + ["Page {shown + 1} of {pages}. Space turns it."]
}

// Only the changed letters of an ASCII row are sent, which would be spoken as nonsense. Any other
// row is sent whole, so each is given a no-break space.
fn spoken_whole(row: Str) -> Text {
  (first, rest) = row.cut(' ')
  "{first}\u{a0}{rest else ""}"
}

fn draw(screen: Screen, edit frame: Frame) {
  for row, text in fixed_rows(screen.review, frame.columns) {
    frame.put(0, row, spoken_whole(cut_to(text, frame.columns)), Style {})
  }

  if screen.typed is some(typed) {
    row = add_heading + unicode.truncate_start(typed, frame.columns - add_heading.size - 1)
    frame.put(0, detail_row, spoken_whole(row), Style {})
    frame.cursor = (tui.display_width(row), detail_row)
    return
  }

  detail = screen.detail()
  for row, text in detail_rows(
    detail,
    frame.columns,
    max(frame.rows - detail_row, 0),
    screen.page,
  ) {
    frame.put(0, detail_row + row, spoken_whole(text), Style {})
  }

  // A braille display, and a reader's key for the current line, follow the cursor.
  frame.cursor = (
    0,
    if not detail.is_empty() {
      detail_row
    } else if screen.review.case() is none {
      0
    } else {
      sentence_row
    },
  )
}

// Returns the command that closes the Add row, if this key does.
fn type_key(edit typed: Text, key: Key) -> Command? {
  match key {
    :enter => return :add_person(typed)
    :escape => return :cancel
    :backspace => typed.truncate(unicode.grapheme_start(typed, typed.size - 1))
    :char(char) => typed.push_char(char)
    else => {}
  }

  none
}

fn press(edit screen: Screen, key: Key, write_copies: fn(edit Review)) {
  if edit screen.typed is some(typed) {
    command = type_key(edit typed, key) else return
    screen.typed = none
    screen.review.perform(command)
    return ui.repaint()
  }

  cancels = screen.review.is_offering_people and key is not :char('0'..='9')
  if key is :char(' ') and not cancels {
    screen.page += 1
    return
  }

  case_before = screen.place()
  reply_before = screen.reply()
  screen.page = 0
  screen.reads_in_full = key is :char('r' | 'R') and not cancels
  if not screen.reads_in_full {
    command = if cancels { Command.cancel } else { command_for(key) }
    screen.review.perform(command)
    if command == :type_person { screen.typed = "" }
    if command == :write and screen.review.may_write() { write_copies(edit screen.review) }
  }

  // What isn't written isn't spoken. So a new case is sent in full, even the rows that it has in
  // common with the last one, and so is a reply that's the same as before.
  if screen.place() != case_before or screen.reply() == reply_before { ui.repaint() }
  if screen.review.has_quit { ui.quit() }
}

pub fn show(edit screen: Screen, write_copies: fn(edit Review)) {
  ui.intercept_keys(event => {
    match event {
      :key(key, :plain | :shift) => press(edit screen, key, write_copies)

      // Some terminals send this for Backspace.
      :key(:char('h'), :ctrl) if screen.typed is not none =>
        press(edit screen, :backspace, write_copies)
      :paste(text) => {
        edit typed = screen.typed else return false
        typed.add(unicode.split_where(text, char => char.is_unsafe_to_print()).join(" "))
      }
      else => return false
    }

    true
  })

  ui.canvas((edit frame) => draw(screen, edit frame))
}

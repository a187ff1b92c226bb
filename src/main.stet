// redact-by-ear --list LIST --out FOLDER FILE...
//
// Reviews the private details in text files, one case at a time, on a screen made to be heard.
import cli
import io
import screen_io { ScreenIo }
import terminal
import extra/term_ui as ui
import ./copies
import ./inputs { Refusal }
import ./review { Review }
import ./view { Screen }
import ./wording

// Finds names and identifiers in text files, asks about each one, and writes redacted copies.
data Options {
  list: cli.File,  // lines such as "person: Maria Alvarez; Mari" and "find: email, phone"
  out: cli.File,   // a new or empty folder for the copies
  files: Files,
}

type Files = List<cli.File> where it.size > 0

Options is cli.Cli {
  list as "--list LIST", out as "--out FOLDER", files as "FILE"
}

// Nothing but `copies.write` saves a copy, or can make the copies ready.
claim never uses io.save except [copies.write]
claim never uses Review.search_copies except [copies.write]

// How long the program has to finish after a signal such as SIGTERM.
const time_to_stop = 5s

fn run_on_terminal(edit screen: Screen, folder: Path) -> ui.Ending {
  (ending, received) = terminal.full_screen(time_to_stop, device => with ScreenIo = device.io() {
    // A screen reader may use the mouse to review the screen.
    ui.run(
      edit screen,
      ui.Options { uses_mouse: false },
      (edit draft, edit provider) => with ui.View = edit provider {
        view.show(edit draft, (edit state) => copies.write(folder, edit state))
      },
    )
  }) catch e {
    fail Refusal { message: "can't use the terminal: {e}" }
  }

  // If a signal stopped the program, it exits by that signal once main has returned.
  if received is some(signal) { Signals.exit_with_signal(signal) }
  ending
}

// The screen is gone by now, so this is all that's left to read.
fn say_goodbye(state: Review, folder: cli.File) {
  if state.is_ready() {
    summary = wording.summary(state.documents.value, state.queue)
    io.print_error("The copies in {folder.text()} are ready. {summary}")
  } else if state.copies == :not_written {
    io.print_error("No copies were written.")
  } else {
    io.print_error("Don't share the copies in {folder.text()}. They aren't finished.")
  }

  lines = state.lines_for_list()
  if not lines.is_empty() { io.print_error("For your list:\n{lines.join("\n")}") }
}

fn exit_code(ending: ui.Ending, state: Review) -> u8 {
  claim (result == 0) == (ending == :quit and state.is_ready())

  match ending {
    :quit => if state.is_ready() { 0 } else { 1 }
    :interrupted => 130  // as a shell reports Ctrl-C
  }
}

fn run(options: Options) -> u8 {
  list = inputs.read_roster(options.list)
  var screen = Screen { review: Review.new(list, inputs.read_documents(options.files)) }
  _lock = copies.reserve_folder(options.out.path())
  ending = run_on_terminal(edit screen, options.out.path())
  say_goodbye(screen.review, options.out)
  exit_code(ending, screen.review)
}

fn main() -> u8 {
  options = cli.read<Options>("redact-by-ear") catch e { return cli.report(e) }
  run(options) catch refusal { io.report(2, "redact-by-ear: {refusal.message}") }
}

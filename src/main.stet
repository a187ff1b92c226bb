// redact-by-ear --list LIST FILE...
//
// Reviews the private details in text files, one case at a time, on a screen made to be heard.
import cli
import io
import screen_io { ScreenIo }
import terminal
import extra/term_ui as ui
import ./inputs { Refusal }
import ./review { Review }
import ./view { Screen }

// Finds names and identifiers in text files, and asks about each one.
data Options {
  list: cli.File,  // lines such as "person: Maria Alvarez; Mari" and "find: email, phone"
  files: Files,
}

type Files = List<cli.File> where it.size > 0

Options is cli.Cli { list as "--list LIST", files as "FILE" }

// How long the program has to finish after a signal such as SIGTERM.
const time_to_stop = 5s

fn run_on_terminal(edit screen: Screen) -> ui.Ending {
  (ending, received) = terminal.full_screen(time_to_stop, device => with ScreenIo = device.io() {
    // A screen reader may use the mouse to review the screen.
    ui.run(
      edit screen,
      ui.Options { uses_mouse: false },
      (edit draft, edit provider) => with ui.View = edit provider { view.show(edit draft) },
    )
  }) catch e {
    fail Refusal { message: "can't use the terminal: {e}" }
  }

  // If a signal stopped the program, it exits by that signal once main has returned.
  if received is some(signal) { Signals.exit_with_signal(signal) }
  ending
}

fn run(options: Options) -> u8 {
  list = inputs.read_roster(options.list)
  var screen = Screen { review: Review.new(list, inputs.read_documents(options.files)) }
  match run_on_terminal(edit screen) {
    :quit => 0
    :interrupted => 130  // as a shell reports Ctrl-C
  }
}

fn main() -> u8 {
  options = cli.read<Options>("redact-by-ear") catch e { return cli.report(e) }
  run(options) catch refusal { io.report(2, "redact-by-ear: {refusal.message}") }
}

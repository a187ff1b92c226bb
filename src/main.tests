// These tests run the real main on a simulated machine.
import extra/tui
import server/scenarios { HostProcess, becomes_true, run_command, start_command, write_file }
import ./fixtures

const arguments = "--list list.txt letter.txt memo.txt"
const letter = "Maria Alvarez wrote to Tom.\n"
const memo = "Alvarez has 555-010-0199.\n"

fn with_files(scene: fn()) {
  files = [("list.txt", fixtures.family), ("letter.txt", letter), ("memo.txt", memo)]
  scenarios.run(main, autostart: false, files: files.map(x => (x.0, x.1.bytes)), scene)
}

fn screen_of(process: HostProcess) -> Text {
  var pane = tui.Pane.new(80, 24, 0)
  _ = pane.push(process.terminal_output().bytes)
  pane.frame(0).text().replace("\u{a0}", " ")
}

// Types the keys, and waits for the screen to show the text.
fn press(process: HostProcess, keys: Str, expected: Str) {
  process.type_text(keys)
  expect becomes_true(10s, () => screen_of(process).contains(expected))
}

fn start() -> HostProcess {
  process = start_command(arguments, has_terminal: true)
  press(process, "", "Case: 1 of 4, line 1 of letter.txt.")
  process
}

// Returns all that a key makes the program write, which is what a screen reader would speak.
fn spoken_at(process: HostProcess, key: Str, expected: Str) -> Text {
  before = process.terminal_output().size
  process.type_text(key)
  _ = becomes_true(1s, () => process.terminal_output()[before..].contains(expected))
  process.terminal_output()[before..].replace("\u{a0}", " ")
}

test "rows are written whole, so that they're spoken whole" with scenarios {
  with_files(() => {
    process = start()
    expect spoken_at(process, "h", "K keeps").contains("Case: 2 of 4, line 1 of letter.txt.")
    _ = spoken_at(process, "7", "choice")
    reply = spoken_at(process, "8", "choice")
    expect reply.contains("Status: There is no choice 8.") and not reply.contains("Sentence")
    expect spoken_at(process, "8", "choice").contains("Status: There is no choice 8.")
  })
}

test "Ctrl-C isn't a success" with scenarios {
  with_files(() => {
    process = start()
    process.type_text("\x03")
    expect process.wait_for_exit(10s) == 130
  })
}

fn expect_refusal(command: Str, message: Str) {
  result = run_command(command)
  expect result.exit_code == 2 and result.stderr.contains(message)
}

test "input that can't be searched is refused" with scenarios {
  with_files(() => {
    expect_refusal(arguments, "can't use the terminal")
    expect_refusal("{arguments} missing.txt", "no such file")
    write_file("memo.txt", each("T\x00o\x00m\x00".bytes, [0x4a, 0xf3, 0x6e]))
    expect_refusal(arguments, "memo.txt isn't plain UTF-8 text")
    write_file("list.txt", "\nTom")
    expect_refusal(arguments, "list.txt, line 2: begin each line with person: or find:")
    write_file("list.txt", "")
    expect_refusal(arguments, "lists nothing to look for")
  })
}

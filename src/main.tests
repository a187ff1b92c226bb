// These tests run the real main on a simulated machine.
import extra/tui
import server/scenarios {
  HostProcess, becomes_true, main_host, read_file, run_command, start_command, write_file,
}
import ./cases { Label }
import ./fixtures

const arguments = "--list list.txt --out out letter.txt memo.txt"
const letter = "Maria Alvarez wrote to Tom.\n"
const memo = "Alvarez has 555-010-0199.\n"

fn with_files(scene: fn()) {
  files = [("list.txt", fixtures.family), ("letter.txt", letter), ("memo.txt", memo)]
  scenarios.run(main, autostart: false, files: files.map(x => (x.0, x.1.bytes)), scene)
}

fn screen_of(process: HostProcess) -> Text {
  var pane = tui.Pane.new(80, 24, 0)
  _ = pane.push(process.terminal_output().bytes)
  pane.frame(0).text().replace("\u{a0}", " ")
}

// Types the keys, and waits for the screen to show the text.
fn press(process: HostProcess, keys: Str, expected: Str) {
  process.type_text(keys)
  expect becomes_true(10s, () => screen_of(process).contains(expected))
}

fn start() -> HostProcess {
  process = start_command(arguments, has_terminal: true)
  press(process, "", "Case: 1 of 4, line 1 of letter.txt.")
  process
}

// Returns all that a key makes the program write, which is what a screen reader would speak.
fn spoken_at(process: HostProcess, key: Str, expected: Str) -> Text {
  before = process.terminal_output().size
  process.type_text(key)
  _ = becomes_true(1s, () => process.terminal_output()[before..].contains(expected))
  process.terminal_output()[before..].replace("\u{a0}", " ")
}

test "rows are written whole, so that they're spoken whole" with scenarios {
  with_files(() => {
    process = start()
    expect spoken_at(process, "h", "K keeps").contains("Case: 2 of 4, line 1 of letter.txt.")
    _ = spoken_at(process, "7", "choice")
    reply = spoken_at(process, "8", "choice")
    expect reply.contains("Status: There is no choice 8.") and not reply.contains("Sentence")
    expect spoken_at(process, "8", "choice").contains("Status: There is no choice 8.")
  })
}

test "Ctrl-C isn't a success" with scenarios {
  with_files(() => {
    process = start()
    process.type_text("\x03")
    expect process.wait_for_exit(10s) == 130
  })
}

fn expect_refusal(command: Str, message: Str) {
  result = run_command(command)
  expect result.exit_code == 2 and result.stderr.contains(message)
}

test "input that can't be searched is refused" with scenarios {
  with_files(() => {
    expect_refusal(arguments, "can't use the terminal")
    expect_refusal("{arguments} missing.txt", "no such file")
    write_file("memo.txt", each("T\x00o\x00m\x00".bytes, [0x4a, 0xf3, 0x6e]))
    expect_refusal(arguments, "memo.txt isn't plain UTF-8 text")
    write_file("list.txt", "\nTom")
    expect_refusal(arguments, "list.txt, line 2: begin each line with person: or find:")
    write_file("list.txt", "")
    expect_refusal(arguments, "lists nothing to look for")
  })
}

fn expect_exit(process: HostProcess, keys: Str, code: Int, message: Str) {
  process.type_text(keys)
  expect process.wait_for_exit(10s) == code and process.terminal_output().contains(message)
}

test "the copies have the labels, and the originals are untouched" with scenarios {
  with_files(() => {
    process = start()
    press(process, "hk2hw", "3 hidden, and 1 kept by your choice.")
    expect_exit(process, "q", 0, "document-2.txt is the copy of memo.txt.")
    expect read_file("out/document-1.txt") == "[Person 1] wrote to Tom.\n"
    expect read_file("out/document-2.txt") == "[Person 2] has [Phone 1].\n"
    expect read_file("letter.txt") == letter and read_file("memo.txt") == memo
  })
}

test "nothing is written while a shared surname is undecided" with scenarios {
  with_files(() => {
    process = start()
    press(process, "hhnhw", "Not written. 1 case needs a decision.")
    expect_exit(process, "qy", 1, "No copies were written.")
    expect read_file("out/document-1.txt") is none
  })
}

test "copies aren't ready once a decision has changed" with scenarios {
  with_files(() => {
    process = start()
    press(process, "hh1kw", "Copies written")
    press(process, "hq", "The copies aren't ready.")
    expect_exit(process, "y", 1, "Don't share the copies in out.")
  })
}

test "a full disk loses no decisions" with scenarios {
  with_files(() => {
    process = start()
    main_host().edit_disk(disk => disk.free_bytes = 0)
    press(process, "hh1hw", "Writing failed")
    press(process, "q", "The copies aren't ready.")
    main_host().edit_disk(disk => disk.free_bytes = 1 << 20)
    press(process, "w", "Copies written")
    expect_exit(process, "q", 0, "are ready")
  })
}

test "a folder that has files, or that another run has, is refused" with scenarios {
  with_files(() => {
    expect_refusal("--list list.txt --out . letter.txt", "isn't empty")
    _ = start()
    expect_refusal(arguments, "another run is using out")
  })
}

test "copies that still hold a name aren't ready" with scenarios {
  with_files(() => {
    write_file("memo.txt", "Alvarez of the Alvarezes has 555-010-0199.\n")
    process = start()
    press(process, "hh1hw", "Searching them found 1 more case.")
    press(process, "q", "The copies aren't ready.")
    press(process, "2w", "Nothing more was found.")
    expect_exit(process, "q", 0, "are ready")
    expect read_file("out/document-2.txt") == "[Person 1] of the [Person 2] has [Phone 1].\n"
  })
}

test "whichever disk operation fails, copies that are called ready are right" with scenarios {
  with_files(() => {
    process = start()
    press(process, "hh1h", "All decided.")
    failing = each(0..12)
    main_host().edit_disk(disk => disk.failing_changes = [failing])
    process.type_text("wqy")
    code = process.wait_for_exit(10s)
    first = "[Person 1] wrote to [Person 2].\n"
    second = "[Person 1] has [Phone 1].\n"
    if code == 0 {
      expect read_file("out/document-1.txt") == first and read_file("out/document-2.txt") == second
    } else {
      expect code == 1 and process.terminal_output().contains("Don't share the copies in out.")
    }

    if failing == 0 { expect code == 1 }
    expect read_file("letter.txt") == letter and read_file("memo.txt") == memo
  })
}

test "a file that already has a label is refused, and nothing is written" with scenarios {
  with_files(() => {
    ending = each("\n", "\r\n", "\r")
    write_file("memo.txt", "Dear all,{ending}I rang [Phone 2] for [Person 1].{ending}")
    process = start_command(arguments, has_terminal: true)
    expect process.wait_for_exit(10s) == 2
    for part in ["memo.txt, line 2", "[Phone 2]", "Start from the original"] {
      expect process.terminal_output().contains(part)
    }

    expect read_file("out/document-1.txt") is none and read_file("out/document-2.txt") is none
  })
}

test "a file with other words in brackets isn't refused" with scenarios {
  with_files(() => {
    write_file("memo.txt", "[Exhibit 1], [Date] and Person 1 met Tom Alvarez.\n")
    process = start_command("--list list.txt --out out memo.txt", has_terminal: true)
    press(process, "", "Case: 1 of 1")
    press(process, "hw", "Nothing more was found.")
    expect read_file("out/document-1.txt") == "[Exhibit 1], [Date] and Person 1 met [Person 2].\n"
  })
}

const near_labels: List<Text> = [
  "[", "] ", "[Person ", "[Person 1", "[Person ]", "[Person 1a]", "[Person  1]", "[Person -1]",
  "[person 1]", "[Persons 1]", "[Exhibit 1]", "é", "\n",
]

test "any label that could be written is refused, whatever stands around it" (
  label: Label,
  picks: List<u8>,
) with scenarios {
  around = picks.map(pick => near_labels[pick % near_labels.size]).join("x")
  with_files(() => {
    write_file("memo.txt", "{around}{label.stand_in()}{around}[Date 7]")
    result = run_command(arguments)
    expect result.exit_code == 2 and result.stderr.contains(label.stand_in())
    expect result.stderr.contains("memo.txt, line {around.count("\n") + 1}:")
  })
}

test "a list may ask for possible names alone, and each fills the usual rows" with scenarios {
  with_files(() => {
    write_file("list.txt", "find: Names")
    write_file("letter.txt", "to Dr. Okafor\n")
    write_file("memo.txt", "MS. OKAFOR: and Okafor's aide\n")
    process = start_command(arguments, has_terminal: true)
    press(process, "", "Case: 1 of 1, line 1 of letter.txt.")
    press(process, "s", "Detail: capital O, K, A, F, O, R")
    expect screen_of(process).contains("Sentence: to Dr. [Okafor]")
    expect screen_of(process).contains("Found: Okafor, possible name, 3 times.")
    press(process, "k", "Decision: passed over.")
    press(process, "w", "Nothing more was found.")
  })
}

fn printed_lines(process: HostProcess) -> List<Text> {
  process.terminal_output()
    .lines()
    .filter(line => line.starts_with("person:"))
    .map(line => Text(line))
}

fn start_on(list: Str, text: Str) -> HostProcess {
  write_file("list.txt", list)
  write_file("letter.txt", text)
  process = start_command("--list list.txt --out out letter.txt", has_terminal: true)
  press(process, "", "Question mark lists the keys.")
  process
}

test "a typed person is refused as in the list, or canceled, or added" with scenarios {
  with_files(() => {
    process =
      start_on("person: Anna Alvarez\nperson: Tom Alvarez\n", " 1   I saw Zoe\n 2   Quinn there.\n")
    press(process, "", "Case: none.")
    press(process, "tChavez, Linda\r", "Detail: write the first name first, and put a semicolon")
    press(process, "tAgent 7\r", "Detail: a name can't have digits in it.")
    press(process, "ttom alvarez\r", "Detail: someone already has that whole name.")
    press(process, "t\r", "Detail: a name is missing")
    press(process, "tZed", "Add: Zed")
    press(process, "\x1b", "Status: Canceled. Nothing was added.")
    press(process, "tZoë Quinnn\x7f\r", "Status: Added Zoë Quinn as Person 3. 1 undecided.")
    press(process, "", "Found: Zoe 2 Quinn, full name of Zoë Quinn, line break.")
    expect_exit(process, each("\x03", "tZed\x03"), 130, "person: Zoë Quinn")
    expect printed_lines(process) == ["person: Zoë Quinn"]
  })
}

test "a typed relative reopens a surname, and one U settles it again" with scenarios {
  with_files(() => {
    process = start_on("person: Tom Alvarez", "Alvarez spoke. Alvarez left with Rosa.\n")
    press(process, "haw", "Nothing more was found.")
    press(process, "tRosa Alvarez\r", "Added Rosa Alvarez as Person 2. 3 undecided.")
    press(process, "", "Press 1 for Tom Alvarez, 2 for Rosa Alvarez, K to keep.")
    press(process, "n", "Case: 2 of 3")
    press(process, "", "Press 1 for Tom Alvarez, 2 for Rosa Alvarez, K to keep.")
    press(process, "w", "Not written. 3 cases need a decision.")
    press(process, "ul", "Detail: Person 1 is Tom Alvarez: Alvarez, 2 times.")
    expect screen_of(process).contains(" of 2,") and not screen_of(process).contains("Person 2")
    press(process, "q", "The copies aren't ready.")
    press(process, "w", "Nothing more was found.")
    expect_exit(process, "q", 0, "are ready")
    expect not process.terminal_output().contains("person:")
    expect read_file("out/document-1.txt") == "[Person 1] spoke. [Person 1] left with Rosa.\n"
  })
}

test "Q prints who was added, and only the copy is written" with scenarios {
  with_files(() => {
    text = "Anna Alvarez met Linda Chavez. Later, Chavez's son saw Dr. Patel.\n"
    process = start_on(fixtures.finding_names, text)
    press(process, "hkhhhhhw", "4 hidden, and 0 kept by your choice.")
    expect_exit(process, "q", 0, "are ready")
    expect printed_lines(process) == ["person: Linda Chavez", "person: Patel"]
    expect read_file("out/document-1.txt")
      == "[Person 1] met [Person 3]. Later, [Person 3]'s son saw Dr. [Person 4].\n"
    expect read_file("list.txt") == fixtures.finding_names
    main_host().edit_disk(disk => {
      expect disk.files.keys().filter(path => path.utf8_lossy().contains("out/")).size == 1
    })
  })
}

test "Q prints all the names of someone who has a new one" with scenarios {
  with_files(() => {
    process = start_on(fixtures.finding_names, "Tommy rang. Tom Alvarez agreed.\n")
    press(process, "o2hhw", "Nothing more was found.")
    expect_exit(process, "q", 0, "are ready")
    expect printed_lines(process) == ["person: Tom Alvarez; Tommy"]
  })
}

test "a phrase with a label on two lines counts once among those hidden" with scenarios {
  with_files(() => {
    text = " 9   It is 123-45-\n10   6789. Call (555)\n11   010-0199 or 555-010-0199.\n"
    process = start_on(fixtures.every_kind, text)
    press(process, "", "Case: 1 of 3")
    press(process, "hhhw", "3 hidden, and 0 kept by your choice.")
    expect_exit(process, "q", 0, "are ready")
    expect read_file("out/document-1.txt")
      == " 9   It is [SSN 1]\n10   [SSN 1]. Call [Phone 1]\n11   [Phone 1] or [Phone 1].\n"
  })
}

import system { FakeDisk }
import ./fixtures { review_of }

with Fs, Disk, FileInfo, FileControl = FakeDisk.new()

const originals: List<Text> = ["Tom met the Alvarezes.", "Alvarez has 555-010-0199."]

type DiskOperation = Size where it < 12
type Step = keep | first | second | undo | previous | write | write_and_fail(DiskOperation)

// The cases here never overlap, so each hidden one can just be replaced, from the last to the
// first.
fn plain_copy(state: Review, document: Size) -> Text {
  var text = copy originals[document]
  positions = List.filled_by(state.queue.size(), at => at)
  for at in reverse positions.sorted_by(at => state.queue.case(at).span.start) {
    case = state.queue.case(at)
    if case.document == document and state.queue.decisions[at] is :hidden(label) {
      text = "{text[..case.span.start]}{label.stand_in()}{text[case.span.end..]}"
    }
  }

  text
}

fn take_step(edit state: Review, step: Step) {
  match step {
    :keep => state.perform(:keep)
    :first => state.perform(:choose(0))
    :second => state.perform(:choose(1))
    :undo => state.perform(:undo)
    :previous => state.perform(:previous)
    :write | :write_and_fail(_) => {
      while not state.may_write() { state.perform(:choose(0)) }
      Disk.failing_changes = if step is :write_and_fail(operation) { [operation] } else { [] }
      write("out", edit state)
    }
  }
}

test "after any decisions and failed writes, ready copies are searched and up to date" (
  steps: List<Step>,
) {
  _lock = reserve_folder("out")
  var state = review_of(originals.map(text => text[..]))
  for step in steps + [:write, :write] {
    take_step(edit state, step)
    if not state.is_ready() { continue }

    // Only the search of the copies finds "Alvarezes".
    expect state.queue.size() == 4 and state.may_write()
    for document in 0..originals.size {
      expect io.read_text("out/document-{document + 1}.txt") == plain_copy(state, document)
    }
  }

  expect state.is_ready()
}

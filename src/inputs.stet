// Reads the list and the documents that the command line names.
import cli
import io
import ./cases { Document }
import ./roster { Roster }
import ./span { Span }

pub data Refusal { message: LogLine }

// A name can't be found in UTF-16 or inside a word processor's file, so such a file would seem
// clean.
fn read_plain_text(file: cli.File) -> Text {
  bytes = io.read(file.path()) catch e { fail Refusal { message: "{e}" } }
  if not bytes.has(0) and bytes.utf8() is some(text) { return text }
  fail Refusal { message: "{file} isn't plain UTF-8 text. Save it as that, and try again" }
}

pub fn read_roster(file: cli.File) -> Roster {
  list = roster.parse(read_plain_text(file)) catch roster.InvalidLine(e) {
    fail Refusal { message: "{file}, line {e.line_number}: {e.problem.message}" }
  }

  if list.people.is_empty() and list.kinds.is_empty() and not list.finds_names {
    fail Refusal { message: "{file} lists nothing to look for" }
  }

  list
}

// A label from an earlier run may be the one that this run gives to someone else.
fn read_document(file: cli.File) -> Document {
  document = Document { name: file.text(), text: read_plain_text(file) }
  Span { start, end } = document.first_stand_in() else return document
  (line, label) = (document.line_at(start), document.text[start..end])
  fail Refusal {
    message: "{file}, line {line}: it already has the label {label}. Start from the original",
  }
}

pub fn read_documents(files: [cli.File]) -> List<Document> { files.map(read_document) }

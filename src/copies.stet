// Writes the copies. This is the only module that changes files.
import io
import ./inputs { Refusal }
import ./recheck
import ./review { Review }
import ./wording

// The folder has to start empty, so that no original can be replaced and no old copy is shared by
// mistake. The lock keeps another run out of it.
pub fn reserve_folder(folder: Path) -> io.Lock {
  (lock, names) = {
    io.make_folders(folder)
    (io.lock("{folder}/", 0s), io.list_names(folder))
  } catch e {
    if e.reason is :busy {
      fail Refusal { message: "another run is using {folder.display()}" }
    }

    fail Refusal { message: "can't use the folder for the copies: {e}" }
  }

  if not names.is_empty() {
    fail Refusal { message: "{folder.display()} isn't empty. Choose a new folder for the copies" }
  }

  lock
}

fn copy_path(folder: Path, document: Size) -> Path { "{folder}/{wording.copy_name(document)}" }

// Returns what each copy holds on the disk.
fn save_all(folder: Path, state: Review) -> List<Text> {
  claim if state.queue.decisions.has(:undecided) { io.save never called }
  claim before io.save(_, saved) { last Review.copy_of returned some(made) and saved == made }
  claim if succeeds {
    recheck.are_copies(result, state.documents.value, state.queue)
  }

  claim if succeeds {
    every document in 0..result.size {
      any io.save(path, saved) returned _ {
        path == copy_path(folder, document) and saved == result[document].bytes
      }
    }
  }

  claim if succeeds { io.save.calls.size == result.size }

  var written = List<Text>()
  for document in 0..state.documents.value.size {
    contents = state.copy_of(document) else panic("a case is undecided")
    path = copy_path(folder, document)
    io.save(path, contents)
    read_back = io.read_text(path)
    if read_back.bytes != contents { fail io.error(path, :changed) }
    written.push(read_back)
  }

  written
}

// Writes the copies and then searches them. Call this once every case is decided.
pub fn write(folder: Path, edit state: Review) {
  proved require state.may_write()

  // The copies are ready only if each was just saved from the latest decisions, and then searched.
  claim if state.is_ready() {
    every document in 0..state.documents.value.size {
      any io.save(path, saved) returned _ {
        path == copy_path(folder, document)
          and state.queue.is_copy(saved, document, state.documents.value[document].text)
      }
    }
  }

  claim if state.is_ready() {
    last recheck.missed_cases returned found and found.is_empty()
  }

  state.begin_writing()
  written = save_all(folder, state) catch e { return state.report_failure("{e}") }
  state.search_copies(written)
}

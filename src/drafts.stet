// Replaces a set of files in a folder, so that an old one is never left beside a new one.
import file_details
import io

// One of the set. Every version of it that isn't empty starts with one of the `beginnings`.
pub data Output { name: Text, beginnings: List<Text> }

// A file that has an output's name, but isn't a version of it.
pub data ForeignFile { path: Text }

// Returns the hidden file that an output's new version is written to first.
pub fn draft_in(folder: Path, output: Output) -> Path {
  name = ".{output.name}.draft"
  "{folder}/{name}"
}

// `write_drafts` has to save the draft of each output. The old files stay until it has succeeded.
// After a failure or a kill some files may be missing, but the first is there only if they all are.
// If there's a ForeignFile from the start, this fails with nothing changed.
pub fn replace_together<T: Owned>(
  folder: Path,
  outputs: [Output],
  write_drafts: fn(Path) -> T fails io.Error,
) -> T {
  io.make_folders(folder)
  _lock = io.lock("{folder}/")
  refuse_foreign_files(folder, outputs)
  written = {
    for output in outputs { begin_draft(folder, output) }
    drafted = write_drafts(folder)

    // That can take minutes, and the lock doesn't stop the user from saving a file meanwhile.
    refuse_foreign_files(folder, outputs)
    drafted
  } catch e {
    // The first failure is the one to report, and the next run removes any draft that's left.
    for output in outputs {
      io.remove(draft_in(folder, output)) catch _ {}
    }

    fail e
  }

  for output in outputs { io.remove("{folder}/{output.name}") }
  for output in reverse outputs {
    io.rename(draft_in(folder, output), "{folder}/{output.name}")
  }

  written
}

// This looks only at ordinary files. A link, a pipe or a folder makes `begin_draft` fail.
fn refuse_foreign_files(folder: Path, outputs: [Output]) {
  for output in outputs {
    path: Path = "{folder}/{output.name}"
    found = file_details.metadata(path, follow: false) else continue
    if found.kind != :file or found.size == 0 { continue }

    file = file_details.open_regular_file(path)
    if not output.beginnings.any(text => file.read_exact(0, text.size) == text.bytes) {
      fail ForeignFile { path: path.display() }
    }
  }
}

// Starts a draft with the old file's permissions, which saving it will keep.
fn begin_draft(folder: Path, output: Output) {
  draft = draft_in(folder, output)
  io.remove(draft, durable: false)
  io.stage("{folder}/{output.name}", [], at: draft, durable: false)
}

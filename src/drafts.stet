// Replaces a set of files in a folder, so that an old one is never left beside a new one.
import file_details
import io

// One of the set. Every version of it that isn't empty starts with one of the `beginnings`.
pub data Output { name: Text, beginnings: List<Text> }

// A file that has an output's name, but isn't a version of it.
pub data ForeignFile { path: Text }

// The name of the hidden file that a new version is written to first.
pub fn draft_of(name: Str) -> Text { ".{name}.draft" }

// `write_drafts` has to save the draft of each output. The old files stay until it has succeeded.
// After a failure or a kill some files may be missing, but the first is there only if they all are.
// If there's a ForeignFile from the start, this fails with nothing changed.
pub fn replace_together<T: Owned>(
  folder: Path,
  outputs: [Output],
  write_drafts: fn(Path) -> T fails io.Error,
) -> T {
  names = outputs.map(output => output.name)
  io.make_folders(folder)
  _lock = io.lock("{folder}/")
  refuse_foreign_files(folder, outputs)
  written = {
    for name in names { begin_draft(folder, name) }
    drafted = write_drafts(folder)

    // That can take minutes, and the lock doesn't stop the user from saving a file meanwhile.
    refuse_foreign_files(folder, outputs)
    drafted
  } catch e {
    // The first failure is the one to report, and the next run removes any draft that's left.
    for name in names {
      io.remove("{folder}/{draft_of(name)}") catch _ {}
    }

    fail e
  }

  for name in names { io.remove("{folder}/{name}") }
  for name in reverse names { io.rename("{folder}/{draft_of(name)}", "{folder}/{name}") }
  written
}

// This looks only at ordinary files. A link, a pipe or a folder makes `begin_draft` fail.
fn refuse_foreign_files(folder: Path, outputs: [Output]) {
  for output in outputs {
    path: Path = "{folder}/{output.name}"
    found = file_details.metadata(path, follow: false) else continue
    if found.kind != :file or found.size == 0 { continue }

    file = file_details.open_regular_file(path)
    if not output.beginnings.any(text => file.read_exact(0, text.size) == text.bytes) {
      fail ForeignFile { path: path.display() }
    }
  }
}

// Starts a draft with the old file's permissions, which saving it will keep.
fn begin_draft(folder: Path, name: Str) {
  draft: Path = "{folder}/{draft_of(name)}"
  io.remove(draft, durable: false)
  io.stage("{folder}/{name}", [], at: draft, durable: false)
}

// Replaces a set of files in a folder, so that an old one is never left beside a new one.
import io

// The name of the hidden file that a new version is written to first.
pub fn draft_of(name: Str) -> Text { ".{name}.draft" }

// `write_drafts` has to save the draft of each name. The old files stay until it has succeeded.
// After a failure or a kill some files may be missing, but the first is there only if they all are.
pub fn replace_together<T: Owned>(
  folder: Path,
  names: [Text],
  write_drafts: fn(Path) -> T fails io.Error,
) -> T {
  io.make_folders(folder)
  _lock = io.lock("{folder}/")
  written = {
    for name in names { begin_draft(folder, name) }
    write_drafts(folder)
  } catch e {
    // The first failure is the one to report, and the next run removes any draft that's left.
    for name in names {
      io.remove("{folder}/{draft_of(name)}") catch _ {}
    }

    fail e
  }

  for name in names { io.remove("{folder}/{name}") }
  for name in reverse names { io.rename("{folder}/{draft_of(name)}", "{folder}/{name}") }
  written
}

// Starts a draft with the old file's permissions, which saving it will keep.
fn begin_draft(folder: Path, name: Str) {
  draft: Path = "{folder}/{draft_of(name)}"
  io.remove(draft, durable: false)
  io.stage("{folder}/{name}", [], at: draft, durable: false)
}

// Opens the table's file, and keeps it up to date.
import file_changes { Snapshot }
import ./app { App }
import ./sheet { Sheet, is_file_of }

// What the file held when it was last read or written, and which of the App's revisions that was.
pub type SavedState {
  contents: Frozen<Snapshot>,
  revision: Int?,
  // A write can fail after it has replaced the file, which then holds this instead.
  failed_write: Frozen<Snapshot>? = none,
}

// A missing file is a new table, which isn't written until it's changed or exported.
pub fn open(path: Path) -> (App, SavedState) {
  // **Opening gives the table that was saved.**
  claim every file_changes.snapshot returned found {
    every saved: Sheet {
      if found.bytes is some(bytes) and is_file_of(bytes, saved) {
        succeeds and result.0.sheet == saved
      }
    }
  }

  contents = file_changes.snapshot(path)
  app = App(if contents.bytes is some(bytes) { Sheet.from_json(bytes) } else { Sheet {} })
  saved = SavedState { contents: Frozen.of(contents), revision: app.revision }
  (app, saved)
}

// For a file that's yet to be made.
pub fn SavedState.missing() -> SavedState {
  SavedState { contents: Frozen.of(Snapshot { bytes: none }), revision: none }
}

pub fn SavedState.is_behind(self, app: App) -> Bool { @revision != app.revision }

pub fn SavedState.is_intact(self, path: Path) -> Bool {
  file_changes.snapshot(path).bytes == @contents.bytes
}

// This fails if someone else has changed the file meanwhile.
pub fn SavedState.catch_up(edit self, path: Path, app: App) {
  // **A save writes the table as it is now,** and counts as done only once it's written.
  claim before Snapshot.replace_if_unchanged(_, _, written) { is_file_of(written, app.sheet) }
  claim if (old self).is_behind(app) and not @is_behind(app) {
    Snapshot.replace_if_unchanged returned _
  }

  claim if succeeds { not @is_behind(app) }

  if not @is_behind(app) { return }
  @write(path, app)
  @revision = app.revision
}

// Gives a new table its file. That doesn't count as a save, so one that's due is still made.
pub fn SavedState.make_file(edit self, path: Path, app: App) {
  claim before Snapshot.replace_if_unchanged(_, _, written) { is_file_of(written, app.sheet) }

  if @contents.bytes is none { @write(path, app) }
}

fn SavedState.write(edit self, path: Path, app: App) {
  if @failed_write is some(tried) and file_changes.snapshot(path).bytes == tried.bytes {
    @contents = tried
  }

  bytes = app.sheet.to_json().into_bytes()
  contents = Frozen.of(Snapshot { bytes })
  @contents.replace_if_unchanged(path, bytes) catch e {
    @failed_write = contents
    fail e
  }

  (@contents, @failed_write) = (contents, none)
}

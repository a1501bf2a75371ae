// Keeps a table that can't be saved in a file of its own, in the working folder.
import io
import ./app { App }
import ./storage { SavedState }

// Why a save failed, and which copy has the table as it is now, if one could be written.
pub data SaveFailure { error: io.Error, copy_name: Text? }

pub type RecoveryCopy { name: Text, saved: SavedState }

// Brings the `current` copy up to date, or else starts another. Returns the name of the one that
// has the table.
pub fn keep(edit current: RecoveryCopy?, table_file: Path, app: App) -> Text {
  if edit current is some(kept) {
    is_kept = kept.catch_up(app) catch e {
      if is_worth_retrying(e) { fail e }
      false
    }

    if is_kept { return kept.name }
  }

  var number = 0
  loop {
    number += 1
    name = copy_name(table_file, number)
    if io.exists("./{name}") { continue }

    var fresh = RecoveryCopy { name, saved: SavedState.missing() }
    is_kept = fresh.catch_up(app) catch e {
      // The write may have left a file, and each try mustn't leave another.
      if is_worth_retrying(e) { current = fresh }
      fail e
    }

    if is_kept {
      current = fresh
      return name
    }
  }
}

// Returns false if someone else has changed the copy, even if the table hasn't changed since.
fn RecoveryCopy.catch_up(edit self, app: App) -> Bool {
  path: Path = "./{@name}"
  if not @saved.is_behind(app) { return @saved.is_intact(path) }
  @saved.catch_up(path, app) catch io.Error { reason: :changed, .. } { return false }
  true
}

// Another name wouldn't help with these.
fn is_worth_retrying(error: io.Error) -> Bool {
  error.reason.is_transient() or error.reason is :other | :canceled
}

// The longest name that the usual disks allow.
const max_name_bytes = 255

fn copy_name(table_file: Path, number: Int) -> Text {
  table_name = table_file.name() else panic("a path with no name is a folder, and can't be opened")
  ending = ".recovered-{number}.json"
  "{table_name}".trim_suffix(".json").first_bytes(max_name_bytes - ending.size) + ending
}

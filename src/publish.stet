// Exports the table to a file in the working folder, and asks which.
import file_details
import io
import extra/term_ui as ui
import ./app { App }
import ./export { Format, RowHasError }
import ./fitness { stops_an_export }
import ./forms { Draft }
import ./sheet { Sheet }
import ./storage { SavedState }

pub data ExportDraft { file_name: Draft, is_confirming: Bool = false }

pub type Progress = open | canceled | exported

// What the writer has just asked for, if anything.
type Request = nothing | cancel | write(may_replace: Bool)

pub fn export_form(
  app: App,
  table_file: Path,
  edit saved: SavedState,
  edit draft: ExportDraft,
) -> Progress {
  request = if draft.is_confirming { ask_to_replace(edit draft) } else { ask_for_name(edit draft) }
  if request is :cancel { return :canceled }
  :write(may_replace) = request else return :open

  // Only the disk knows which names are one file. A table that can't have a file is still exported.
  saved.make_file(table_file, app) catch _ {}
  write_export(app.sheet, table_file, draft.file_name.text.trim(), may_replace) catch e {
    match e {
      io.Error(error) if error.reason is :exists => draft.is_confirming = true
      io.Error(error) => draft.file_name.complaint = "{error}"
      BadName(bad_name) => draft.file_name.complaint = bad_name.message
      RowHasError(row) => draft.file_name.complaint = "Row {row.index + 1} has an error."
    }

    return :open
  }

  :exported
}

fn ask_for_name(edit draft: ExportDraft) -> Request {
  var is_entered = false
  is_closed = forms.form(
    "Export to the working folder",
    "Use .txt for plain text, or .md for Markdown.",
    () => {
      is_entered = forms.checked_field("File", edit draft.file_name)
      is_entered
    },
  )
  if is_entered { :write(may_replace: false) } else if is_closed { :cancel } else { :nothing }
}

// Either answer goes back to the name, which stays open unless the file is written.
fn ask_to_replace(edit draft: ExportDraft) -> Request {
  var is_agreed = false
  ui.dialog("confirm", "Replace {draft.file_name.text.trim()}?", () => {
    is_agreed = ui.is_pressed(:char('y'), help: "replace it")
    is_declined = ui.is_pressed(:char('n'), help: "choose another name") or ui.is_pressed(:escape)
    if is_agreed or is_declined { draft.is_confirming = false }
    ui.key_help()
  })

  if is_agreed { :write(may_replace: true) } else { :nothing }
}

table BadName    | message: Str {
  unknown_format | "End the name with .txt or .md."
  has_folder     | "Give a name with no folder."
  own_file       | "That's the table's own file."
}

pub fn write_export(sheet: Sheet, table_file: Path, name: Str, may_replace: Bool) {
  claim if not may_replace { io.save never called }

  // **A table is refused for its flags exactly if a row has an error.**
  claim if sheet.rows.any(row => stops_an_export(row)) {
    io.save never called and io.save_new never called
  } else {
    never fails RowHasError
  }

  // **What's written is this table,** in the format that the name asks for.
  claim before io.save(_, written) { is_rendering(written, sheet, name) }
  claim before io.save_new(_, written) { is_rendering(written, sheet, name) }
  claim if succeeds { io.save returned _ or io.save_new returned _ }

  format = Format.for_file(name) else fail BadName.unknown_format
  if name.contains("/") { fail BadName.has_folder }
  path: Path = "./{name}"
  if is_own_file(path, table_file) { fail BadName.own_file }

  text = export.render(sheet, format)
  if may_replace { io.save(path, text) } else { io.save_new(path, text) }
}

fn is_own_file(path: Path, table_file: Path) -> Bool {
  if io.stat(table_file) is not none { return io.is_same_file(path, table_file) }

  // The table's file was removed or couldn't be made, so there are only names to go by.
  if not io.exists(table_file) { return io.is_within(path, table_file) }
  target = file_details.link_target(table_file)
  path.name()?.bytes == (target.cut_last('/').1 else target)
}

spec fn is_rendering(written: [u8], sheet: Sheet, name: Str) -> Bool {
  any export.render(rendered, format) returned text {
    rendered == sheet and format == Format.for_file(name) and text == written
  }
}

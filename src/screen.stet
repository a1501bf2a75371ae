// What the screen remembers between keys, and the dialog that may be open on it.
import ./app { App }
import ./columns { ValueWidths }
import ./fitness { stops_an_export }
import ./forms { Draft, RowDraft }
import ./publish { ExportDraft }
import ./recovery { SaveFailure }
import ./storage { SavedState }

pub type Dialog = row(RowDraft) | override(Draft) | title(Text) | export(ExportDraft)

pub data Screen {
  app: App,
  dialog: Dialog? = none,
  export_name: Text = "specifications.txt",
  notice: Text? = none,
  save_failure: SaveFailure? = none,
  widest: ValueWidths = ValueWidths {},
}

pub fn Screen.begin_edit(edit self) {
  if @app.selected_row() is some(row) { @dialog = :row(RowDraft.to_edit(row)) }
}

pub fn Screen.begin_override(edit self) {
  some(:measured(row)) = @app.selected_row() else return
  @dialog = :override(Draft { text: row.entry.override.map(typed => "{typed}") else "" })
}

pub fn Screen.begin_export(edit self) {
  // **The dialog opens exactly if no row has an error.**
  claim if (old self).app.sheet.rows.any(row => stops_an_export(row)) {
    @dialog == (old self).dialog
  } else {
    @dialog is some(:export(_))
  }

  if @app.sheet.first_error() is some(index) {
    @app.select(index)
    @notice = "Nothing can be exported until the errors are fixed."
  } else {
    @dialog = :export(ExportDraft { file_name: Draft { text: @export_name } })
  }
}

pub fn Screen.show_dialog(edit self, table_file: Path, edit saved: SavedState) {
  edit dialog = @dialog else return
  is_done = match edit dialog {
    :row(draft) => forms.row_form(edit @app, edit draft)
    :override(draft) => forms.override_form(edit @app, edit draft)
    :title(title) => forms.title_form(edit @app, edit title)
    :export(draft) => {
      progress = publish.export_form(@app, table_file, edit saved, edit draft)
      if progress is :exported {
        @export_name = draft.file_name.text.trim()
        @notice = "Exported to {@export_name}."
      }

      progress is not :open
    }
  }

  if is_done { @dialog = none }
}

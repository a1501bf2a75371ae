// The table on the screen, and the keys that act on it.
import extra/term_ui as ui
import extra/tui { Run, Style }
import ./app { App }
import ./cells { stops_an_export }
import ./columns { ValueWidths }
import ./details
import ./export { source_mark }
import ./forms { Draft, HeadingDraft, RowDraft, TextDraft }
import ./publish { ExportDraft }
import ./recovery { SaveFailure }
import ./row { Row }
import ./row_list
import ./sheet { Sheet }
import ./storage { SavedState }
import ./styles { error_style, label_width, warning_style }

pub type Dialog =
  | row(RowDraft)
  | heading(HeadingDraft)
  | text(TextDraft)
  | override(Draft)
  | title(Text)
  | export(ExportDraft)

pub data Screen {
  app: App,
  dialog: Dialog? = none,
  export_name: Text = "specifications.txt",
  notice: Text? = none,
  save_failure: SaveFailure? = none,
  widest: ValueWidths = ValueWidths {},
}

const notice_time = 5s

// `table_file` is where the table is saved, which an export mustn't replace.
pub fn show(edit screen: Screen, table_file: Path, edit saved: SavedState) {
  ui.column(padding: (1, 0), () => {
    title_bar(screen.app.sheet)
    ui.separator()
    ui.with_size((width, _) => row_list.show(edit screen.app, edit screen.widest, width))
    status_lines(edit screen)  // Any lower, and a short screen would cut these off.
    ui.separator()
    details.show(screen.app)
    ui.separator()
    key_guide()
  })

  handle_keys(edit screen.app)
  if requested_dialog(screen.app) is some(dialog) { screen.dialog = dialog }
  if pressed('x') { begin_export(edit screen) }
  show_dialog(edit screen, table_file, edit saved)
}

fn status_lines(edit screen: Screen) {
  if screen.save_failure is some(failure) { ui.text(unsaved_notice(failure), style: error_style) }

  if screen.notice is some(notice) {
    ui.label(notice, style: Style { bold: true })
    if ui.after(notice, notice_time) { screen.notice = none }
  }
}

fn unsaved_notice(failure: SaveFailure) -> Text {
  if failure.copy_name is some(name) {
    "Not saved, but kept in {name}. {failure.error}."
  } else {
    "Not saved: {failure.error}. If you quit, the table will be printed."
  }
}

fn begin_export(edit screen: Screen) {
  // **The dialog opens exactly if no row has an error.**
  claim if (old screen).app.sheet.rows.any(row => stops_an_export(row)) {
    screen.dialog == (old screen).dialog
  } else {
    screen.dialog is some(:export(_))
  }

  if screen.app.sheet.first_error() is some(index) {
    screen.app.select(index)
    screen.notice = "Nothing can be exported until the errors are fixed."
  } else {
    screen.dialog = :export(ExportDraft { file_name: Draft { text: screen.export_name } })
  }
}

fn requested_dialog(app: App) -> Dialog? {
  if pressed('a') { return :row(RowDraft { is_new: true }) }
  if pressed('h') { return :heading(HeadingDraft { is_new: true }) }
  if pressed('w') { return :text(TextDraft { is_new: true }) }
  if pressed('t') { return :title(app.sheet.title) }

  row = try app.selected_row()
  if pressed('e') or ui.is_pressed(:enter) { return edit_dialog(row) }
  if row is :measured(measured) and pressed('o') {
    return :override(Draft { text: measured.entry.override.map(typed => "{typed}") else "" })
  }

  none
}

fn edit_dialog(row: Row) -> Dialog {
  match row {
    :measured(measured) => {
      source = Draft { text: "{measured.entry.source}" }
      :row(RowDraft { is_new: false, name: measured.entry.name, source })
    }
    :heading(title) => :heading(HeadingDraft { is_new: false, title: Draft { text: title } })
    :text(note) =>
      :text(TextDraft { is_new: false, name: note.name, content: Draft { text: note.text } })
  }
}

fn show_dialog(edit screen: Screen, table_file: Path, edit saved: SavedState) {
  edit dialog = screen.dialog else return
  is_done = match edit dialog {
    :row(draft) => forms.row_form(edit screen.app, edit draft)
    :heading(draft) => forms.heading_form(edit screen.app, edit draft)
    :text(draft) => forms.text_form(edit screen.app, edit draft)
    :override(draft) => forms.override_form(edit screen.app, edit draft)
    :title(title) => forms.title_form(edit screen.app, edit title)
    :export(draft) => {
      progress = publish.export_form(screen.app, table_file, edit saved, edit draft)
      if progress is :exported {
        screen.export_name = draft.file_name.text.trim()
        screen.notice = "Exported to {screen.export_name}."
      }

      progress is not :open
    }
  }

  if is_done { screen.dialog = none }
}

fn title_bar(sheet: Sheet) {
  errors = sheet.rows.count(row => row.has_error())
  warnings = sheet.rows.count(row => row.flag() is not none) - errors
  ui.row(gap: 2, () => {
    ui.label(sheet.title, style: Style { bold: true }, width: :fill)
    if errors > 0 {
      ui.label(errors.with_noun("error", "errors"), style: error_style)
    }

    if warnings > 0 {
      ui.label(warnings.with_noun("warning", "warnings"), style: warning_style)
    }

    ui.label("{source_mark} source value", style: Style { dim: true })
  })
}

fn key_guide() {
  key_line("Row", [
    ("a", "add"),
    ("e", "edit"),
    ("o", "override"),
    ("d", "delete"),
    ("[ ]", "move"),
    ("↑ ↓", "select"),
  ])
  key_line("Words", [("h", "add a heading"), ("w", "add a text row")])
  key_line("Partner", [
    ("u", "unit"),
    ("f", "fractions/decimals"),
    ("p", "±/limits"),
    ("+ -", "precision"),
    ("b", "best"),
  ])
  key_line("Table", [
    ("n", "next flag"),
    ("s", "swap columns"),
    ("t", "title"),
    ("x", "export"),
    ("z", "undo"),
    ("q", "quit"),
  ])
}

fn key_line(group: Str, keys: [(Str, Str)]) {
  var runs: List<Run> = [Run { text: group.pad_end(label_width), style: Style { dim: true } }]
  for (key, action) in keys {
    runs.push(Run { text: key, style: Style { color: :cyan, bold: true } })
    runs.push(Run { text: " {action}  " })
  }

  ui.styled_text(runs, wraps: false)
}

fn pressed(key: Char) -> Bool { ui.is_pressed(:char(key)) }

fn handle_keys(edit app: App) {
  if pressed('u') { app.adjust_selected(:next_unit) }
  if pressed('f') { app.adjust_selected(:other_notation) }
  if pressed('p') { app.adjust_selected(:other_form) }
  if pressed('+') or pressed('=') { app.adjust_selected(:finer) }
  if pressed('-') { app.adjust_selected(:coarser) }
  if pressed('b') { app.adjust_selected(:best_fit) }
  if pressed('n') { app.select_next_flagged() }
  if pressed('[') { app.swap_selected_with(app.selected - 1) }
  if pressed(']') { app.swap_selected_with(app.selected + 1) }
  if pressed('s') { app.swap_columns() }
  if pressed('d') { app.delete_selected() }
  if pressed('z') { app.undo() }
  if pressed('q') { ui.quit() }
}

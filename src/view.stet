// Lays out the whole screen, and draws its title bar and its notices.
import extra/term_ui as ui
import extra/tui { Style }
import ./details
import ./export { source_mark }
import ./keys
import ./recovery { SaveFailure }
import ./row_list
import ./screen { Screen }
import ./sheet { Sheet }
import ./storage { SavedState }
import ./styles { error_style, warning_style }

const notice_time = 5s

// `table_file` is where the table is saved, which an export mustn't replace.
pub fn show(edit screen: Screen, table_file: Path, edit saved: SavedState) {
  ui.column(padding: (1, 0), () => {
    title_bar(screen.app.sheet)
    ui.separator()
    ui.with_size((width, _) => row_list.show(edit screen.app, edit screen.widest, width))
    status_lines(edit screen)  // Any lower, and a short screen would cut these off.
    ui.separator()
    details.show(screen.app)
    ui.separator()
    keys.show_and_handle(edit screen)
  })

  screen.show_dialog(table_file, edit saved)
}

fn status_lines(edit screen: Screen) {
  if screen.save_failure is some(failure) { ui.text(unsaved_notice(failure), style: error_style) }

  if screen.notice is some(notice) {
    ui.label(notice, style: Style { bold: true })
    if ui.after(notice, notice_time) { screen.notice = none }
  }
}

fn unsaved_notice(failure: SaveFailure) -> Text {
  if failure.copy_name is some(name) {
    "Not saved, but kept in {name}. {failure.error}."
  } else {
    "Not saved: {failure.error}. If you quit, the table will be printed."
  }
}

fn title_bar(sheet: Sheet) {
  errors = sheet.rows.count(row => row.has_error())
  warnings = sheet.rows.count(row => row.flag() is not none) - errors
  ui.row(gap: 2, () => {
    ui.label(sheet.title, style: Style { bold: true }, width: :fill)
    if errors > 0 {
      ui.label(errors.with_noun("error", "errors"), style: error_style)
    }

    if warnings > 0 {
      ui.label(warnings.with_noun("warning", "warnings"), style: warning_style)
    }

    ui.label("{source_mark} source value", style: Style { dim: true })
  })
}

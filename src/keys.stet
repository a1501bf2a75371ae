// The keys that act on the table. Each group draws its line of the key guide, and handles the keys
// that the line names.
import extra/term_ui as ui
import extra/tui { Run, Style }
import ./app { App }
import ./forms { RowDraft }
import ./screen { Screen }
import ./styles { label_width }

pub fn show_and_handle(edit screen: Screen) {
  row_keys(edit screen)
  words_keys(edit screen)
  partner_keys(edit screen.app)
  table_keys(edit screen)
}

// The list of rows handles the arrows.
fn row_keys(edit screen: Screen) {
  guide_line("Row", [
    ("a", "add"),
    ("e", "edit"),
    ("o", "override"),
    ("d", "delete"),
    ("[ ]", "move"),
    ("↑ ↓", "select"),
  ])
  if pressed('a') { screen.dialog = :row(RowDraft { kind: :measured }) }
  if pressed('e') or ui.is_pressed(:enter) { screen.begin_edit() }
  if pressed('o') { screen.begin_override() }
  if pressed('d') { screen.app.delete_selected() }
  if pressed('[') { screen.app.swap_selected_with(screen.app.selected - 1) }
  if pressed(']') { screen.app.swap_selected_with(screen.app.selected + 1) }
}

fn words_keys(edit screen: Screen) {
  guide_line("Words", [("h", "add a heading"), ("w", "add a text row")])
  if pressed('h') { screen.dialog = :row(RowDraft { kind: :heading }) }
  if pressed('w') { screen.dialog = :row(RowDraft { kind: :text }) }
}

fn partner_keys(edit app: App) {
  guide_line("Partner", [
    ("u", "unit"),
    ("f", "fractions/decimals"),
    ("p", "±/limits"),
    ("+ -", "precision"),
    ("b", "best"),
  ])
  if pressed('u') { app.adjust_selected(:next_unit) }
  if pressed('f') { app.adjust_selected(:other_notation) }
  if pressed('p') { app.adjust_selected(:other_form) }
  if pressed('+') or pressed('=') { app.adjust_selected(:finer) }
  if pressed('-') { app.adjust_selected(:coarser) }
  if pressed('b') { app.adjust_selected(:best_fit) }
}

fn table_keys(edit screen: Screen) {
  guide_line("Table", [
    ("n", "next flag"),
    ("s", "swap columns"),
    ("t", "title"),
    ("x", "export"),
    ("z", "undo"),
    ("q", "quit"),
  ])
  if pressed('n') { screen.app.select_next_flagged() }
  if pressed('s') { screen.app.swap_columns() }
  if pressed('t') { screen.dialog = :title(screen.app.sheet.title) }
  if pressed('x') { screen.begin_export() }
  if pressed('z') { screen.app.undo() }
  if pressed('q') { ui.quit() }
}

fn pressed(key: Char) -> Bool { ui.is_pressed(:char(key)) }

fn guide_line(group: Str, keys: [(Str, Str)]) {
  var runs: List<Run> = [Run { text: group.pad_end(label_width), style: Style { dim: true } }]
  for (key, action) in keys {
    runs.push(Run { text: key, style: Style { color: :cyan, bold: true } })
    runs.push(Run { text: " {action}  " })
  }

  ui.styled_text(runs, wraps: false)
}

// The table on the screen, and the keys that act on it.
import unicode
import extra/term_ui as ui
import extra/tui { Run, Style }
import ./app { App }
import ./cells { stops_an_export }
import ./explain
import ./export { source_mark }
import ./flags { Flag }
import ./forms { Draft, HeadingDraft, RowDraft, TextDraft }
import ./publish { ExportDraft }
import ./recovery { SaveFailure }
import ./measured_row { MeasuredRow }
import ./row { Row }
import ./sheet { Sheet }
import ./storage { SavedState }
import ./units { System }
import ./value { Value }
import ./words { TextRow }

pub type Dialog =
  | row(RowDraft)
  | heading(HeadingDraft)
  | text(TextDraft)
  | override(Draft)
  | title(Text)
  | export(ExportDraft)

// The widest cell that has been in view in each value column. The columns go by these, so that
// scrolling doesn't shake them.
pub data WidestCells { first: Int = 0, second: Int = 0 }

pub data Screen {
  app: App,
  dialog: Dialog? = none,
  export_name: Text = "specifications.txt",
  notice: Text? = none,
  save_failure: SaveFailure? = none,
  widest: WidestCells = WidestCells {},
}

const notice_time = 5s

// `table_file` is where the table is saved, which an export mustn't replace.
pub fn show(edit screen: Screen, table_file: Path, edit saved: SavedState) {
  ui.column(padding: (1, 0), () => {
    title_bar(screen.app.sheet)
    ui.separator()
    ui.with_size((width, _) => row_list(edit screen.app, edit screen.widest, width))
    status_lines(edit screen)  // Any lower, and a short screen would cut these off.
    ui.separator()
    details(screen.app)
    ui.separator()
    key_guide()
  })

  handle_keys(edit screen.app)
  if requested_dialog(screen.app) is some(dialog) { screen.dialog = dialog }
  if pressed('x') { begin_export(edit screen) }
  show_dialog(edit screen, table_file, edit saved)
}

fn status_lines(edit screen: Screen) {
  if screen.save_failure is some(failure) { ui.text(unsaved_notice(failure), style: error_style) }

  if screen.notice is some(notice) {
    ui.label(notice, style: Style { bold: true })
    if ui.after(notice, notice_time) { screen.notice = none }
  }
}

fn unsaved_notice(failure: SaveFailure) -> Text {
  if failure.copy_name is some(name) {
    "Not saved, but kept in {name}. {failure.error}."
  } else {
    "Not saved: {failure.error}. If you quit, the table will be printed."
  }
}

fn begin_export(edit screen: Screen) {
  // **The dialog opens exactly if no row has an error.**
  claim if (old screen).app.sheet.rows.any(row => stops_an_export(row)) {
    screen.dialog == (old screen).dialog
  } else {
    screen.dialog is some(:export(_))
  }

  if screen.app.sheet.first_error() is some(index) {
    screen.app.select(index)
    screen.notice = "Nothing can be exported until the errors are fixed."
  } else {
    screen.dialog = :export(ExportDraft { file_name: Draft { text: screen.export_name } })
  }
}

fn requested_dialog(app: App) -> Dialog? {
  if pressed('a') { return :row(RowDraft { is_new: true }) }
  if pressed('h') { return :heading(HeadingDraft { is_new: true }) }
  if pressed('w') { return :text(TextDraft { is_new: true }) }
  if pressed('t') { return :title(app.sheet.title) }

  row = try app.selected_row()
  if pressed('e') or ui.is_pressed(:enter) { return edit_dialog(row) }
  if row is :measured(measured) and pressed('o') {
    return :override(Draft { text: measured.entry.override.map(typed => "{typed}") else "" })
  }

  none
}

fn edit_dialog(row: Row) -> Dialog {
  match row {
    :measured(measured) => {
      source = Draft { text: "{measured.entry.source}" }
      :row(RowDraft { is_new: false, name: measured.entry.name, source })
    }
    :heading(title) => :heading(HeadingDraft { is_new: false, title: Draft { text: title } })
    :text(note) =>
      :text(TextDraft { is_new: false, name: note.name, content: Draft { text: note.text } })
  }
}

fn show_dialog(edit screen: Screen, table_file: Path, edit saved: SavedState) {
  edit dialog = screen.dialog else return
  is_done = match edit dialog {
    :row(draft) => forms.row_form(edit screen.app, edit draft)
    :heading(draft) => forms.heading_form(edit screen.app, edit draft)
    :text(draft) => forms.text_form(edit screen.app, edit draft)
    :override(draft) => forms.override_form(edit screen.app, edit draft)
    :title(title) => forms.title_form(edit screen.app, edit title)
    :export(draft) => {
      progress = publish.export_form(screen.app, table_file, edit saved, edit draft)
      if progress is :exported {
        screen.export_name = draft.file_name.text.trim()
        screen.notice = "Exported to {screen.export_name}."
      }

      progress is not :open
    }
  }

  if is_done { screen.dialog = none }
}

fn title_bar(sheet: Sheet) {
  errors = sheet.rows.count(row => row.has_error())
  warnings = sheet.rows.count(row => row.flag() is not none) - errors
  ui.row(gap: 2, () => {
    ui.label(sheet.title, style: Style { bold: true }, width: :fill)
    if errors > 0 {
      ui.label(errors.with_noun("error", "errors"), style: error_style)
    }

    if warnings > 0 {
      ui.label(warnings.with_noun("warning", "warnings"), style: warning_style)
    }

    ui.label("{source_mark} source value", style: Style { dim: true })
  })
}

const heading_style = Style { bold: true, underline: true }
const error_style = Style { color: :red, bold: true }
const warning_style = Style { color: :yellow }

fn flag_style(flag: Flag) -> Style {
  if flag.is_error { error_style } else { warning_style }
}

// This lays out its own columns, since a `ui.table_list` can't let a heading span them.
fn row_list(edit app: App, edit widest: WidestCells, width: Size) {
  [first, second] = app.sheet.systems()
  widths = column_widths(app.sheet, edit widest, width)
  titles = ["Item", unmarked(first.title), unmarked(second.title), "Check"]
  cells(widths, column => ui.label(titles[column], style: Style { bold: true }))

  selected = ui.list("rows", app.sheet.rows.size, app.selected, index => {
    row_line(app.sheet.rows[index], app.sheet.systems(), widths)
  })

  app.select(selected)
}

fn row_line(line: Row, systems: [System; 2], widths: [Int]) {
  match line {
    :heading(title) => ui.label(title, style: heading_style)
    :measured(row) => cells(widths, column => match column {
      0 => ui.label(row.entry.name)
      1 | 2 => ui.label(value_text(row, systems[column - 1]))
      else => check_cell(row)
    })
    :text(row) => cells(widths, column => match column {
      0 => ui.label(row.name)
      1 | 2 => ui.label(unmarked(row.text))
      else => if row.flag is some(flag) { flag_cell(flag) }
    })
  }
}

fn cells(widths: [Int], cell: fn(Int)) {
  ui.row(
    gap: 1,
    () => for column, width in widths { ui.column(width: :fixed(width), () => cell(column)) },
  )
}

const check_width = 15
const gaps_and_scrollbar = 4

fn column_widths(sheet: Sheet, edit widest: WidestCells, width: Size) -> List<Int> {
  [first, second] = sheet.systems()
  (top, end) = ui.visible_items("rows")
  in_view = sheet.rows.first_items(end).last_items(end - top)
  widest.first = max(widest.first, cells_width(in_view, first))
  widest.second = max(widest.second, cells_width(in_view, second))

  (first_limit, second_limit) = value_limits(in_view, sheet.systems(), width)
  (first_want, second_want) = (min(widest.first, first_limit), min(widest.second, second_limit))

  // The items get what's left, which is at least one character. The wider values give way first.
  room = max(0, width - check_width - gaps_and_scrollbar - 1)
  first_width = min(first_want, max(room / 2, room - second_want))
  second_width = min(second_want, room - first_width)
  [1 + room - first_width - second_width, first_width, second_width, check_width]
}

// Each value column may have a third of the width. Dimensions that need more may also have what the
// other column's figures leave of theirs.
fn value_limits(in_view: [Frozen<Row>], systems: [System; 2], width: Size) -> (Size, Size) {
  third = width / 3
  if not in_view.any(row => row is :measured(shown) and shown.entry.source.is_dimensions()) {
    return (third, third)
  }

  [first, second] = systems
  (first_need, second_need) = (figures_width(in_view, first), figures_width(in_view, second))
  to_first = max(0, min(first_need - third, third - second_need))
  to_second = max(0, min(second_need - third, third - first_need))
  (third + to_first - to_second, third + to_second - to_first)
}

fn figures_width(rows: [Frozen<Row>], system: System) -> Int {
  var width = 0
  for row in rows {
    if row is :measured(shown) {
      width = max(width, unicode.display_width(value_text(shown, system)))
    }
  }

  width
}

fn cells_width(rows: [Frozen<Row>], system: System) -> Int {
  var width = max(unicode.display_width(unmarked(system.title)), figures_width(rows, system))
  for row in rows {
    if row is :text(note) {
      width = max(width, unicode.display_width(unmarked(note.text)))
    }
  }

  width
}

// This leaves the source mark's place blank.
fn unmarked(text: Str) -> Text { "  {text}" }

fn value_text(row: MeasuredRow, system: System) -> Text {
  value = row.measurement_in(system) else return "  —"

  // The mark comes first, so that it's still seen if the cell is cut short.
  "{if row.is_source_in(system) { source_mark } else { " " }} {value}"
}

fn flag_cell(flag: Flag) { ui.label(flag.label, style: flag_style(flag)) }

fn check_cell(row: MeasuredRow) {
  if row.flag is some(flag) { return flag_cell(flag) }
  ui.label(if row.entry.override is none { "" } else { "override agrees" }, style: Style {
    color: :green,
  })
}

const details_height = 5

fn details(app: App) {
  row = app.selected_row()
  if row is some(selected) { item_in_full(selected) }
  has_extra_line = row is some(:measured(measured)) and typed_dimensions(measured) is not none
  ui.column(height: :fixed(details_height + if has_extra_line { 1 } else { 0 }), () => match row {
    some(:measured(measured)) => measurement_details(measured)
    some(:heading(title)) => wrapped_detail("Heading", title)
    some(:text(note)) => text_details(note)
    none => ui.text("The table is empty. Press a to add a measurement.")
  })
}

// The table may cut an item short. This has no label, so that it has the whole line.
fn item_in_full(row: Row) {
  ui.column(height: :at_most(2), () => ui.text(row.item(), style: Style { bold: true }))
}

// An override's last figures may be cut short in the table.
fn typed_dimensions(row: MeasuredRow) -> Value? {
  typed = try row.entry.override
  if typed.is_dimensions() { typed } else { none }
}

fn text_details(row: TextRow) {
  wrapped_detail("Text", row.text)
  if row.flag is some(flag) { ui.text(explain.unconverted_advice, style: flag_style(flag)) }
}

fn measurement_details(row: MeasuredRow) {
  detail("Source", "{row.entry.source}")
  detail("Exact", explain.exact_value(row))
  detail("Rounded", explain.rounded_value(row))
  if typed_dimensions(row) is some(typed) { detail("Override", "{typed}") }
  if row.flag is some(flag) { ui.text(explain.advice(row, flag), style: flag_style(flag)) }
}

const label_width = 9

fn detail(label: Str, value: Str) {
  ui.row(() => {
    ui.label(label, style: Style { dim: true }, width: :fixed(label_width))
    ui.label(value, width: :fill)
  })
}

// This leaves two of the details' lines for advice.
fn wrapped_detail(label: Str, value: Str) {
  ui.row(height: :at_most(details_height - 2), () => {
    ui.label(label, style: Style { dim: true }, width: :fixed(label_width))
    ui.text(value, width: :fill)
  })
}

fn key_guide() {
  key_line("Row", [
    ("a", "add"),
    ("e", "edit"),
    ("o", "override"),
    ("d", "delete"),
    ("[ ]", "move"),
    ("↑ ↓", "select"),
  ])
  key_line("Words", [("h", "add a heading"), ("w", "add a text row")])
  key_line("Partner", [
    ("u", "unit"),
    ("f", "fractions/decimals"),
    ("p", "±/limits"),
    ("+ -", "precision"),
    ("b", "best"),
  ])
  key_line("Table", [
    ("n", "next flag"),
    ("s", "swap columns"),
    ("t", "title"),
    ("x", "export"),
    ("z", "undo"),
    ("q", "quit"),
  ])
}

fn key_line(group: Str, keys: [(Str, Str)]) {
  var runs: List<Run> = [Run { text: group.pad_end(label_width), style: Style { dim: true } }]
  for (key, action) in keys {
    runs.push(Run { text: key, style: Style { color: :cyan, bold: true } })
    runs.push(Run { text: " {action}  " })
  }

  ui.styled_text(runs, wraps: false)
}

fn pressed(key: Char) -> Bool { ui.is_pressed(:char(key)) }

fn handle_keys(edit app: App) {
  if pressed('u') { app.adjust_selected(:next_unit) }
  if pressed('f') { app.adjust_selected(:other_notation) }
  if pressed('p') { app.adjust_selected(:other_form) }
  if pressed('+') or pressed('=') { app.adjust_selected(:finer) }
  if pressed('-') { app.adjust_selected(:coarser) }
  if pressed('b') { app.adjust_selected(:best_fit) }
  if pressed('n') { app.select_next_flagged() }
  if pressed('[') { app.swap_selected_with(app.selected - 1) }
  if pressed(']') { app.swap_selected_with(app.selected + 1) }
  if pressed('s') { app.swap_columns() }
  if pressed('d') { app.delete_selected() }
  if pressed('z') { app.undo() }
  if pressed('q') { ui.quit() }
}

// Draws the selected row in full below the table, with how it was converted and any advice.
import extra/term_ui as ui
import extra/tui { Style }
import ./app { App }
import ./explain
import ./measured_row { MeasuredRow }
import ./row { Row }
import ./styles { flag_style, label_width }
import ./value { Value }
import ./words { TextRow }

const details_height = 5

pub fn show(app: App) {
  row = app.selected_row()
  if row is some(selected) { item_in_full(selected) }
  has_extra_line = row is some(:measured(measured)) and typed_dimensions(measured) is not none
  ui.column(height: :fixed(details_height + if has_extra_line { 1 } else { 0 }), () => match row {
    some(:measured(measured)) => measurement_details(measured)
    some(:heading(title)) => wrapped_detail("Heading", title)
    some(:text(note)) => text_details(note)
    none => ui.text("The table is empty. Press a to add a measurement.")
  })
}

// The table may cut an item short. This has no label, so that it has the whole line.
fn item_in_full(row: Row) {
  ui.column(height: :at_most(2), () => ui.text(row.item(), style: Style { bold: true }))
}

// An override's last figures may be cut short in the table.
fn typed_dimensions(row: MeasuredRow) -> Value? {
  typed = try row.entry.override
  if typed.is_dimensions() { typed } else { none }
}

fn text_details(row: TextRow) {
  wrapped_detail("Text", row.text)
  if row.flag is some(flag) { ui.text(explain.unconverted_advice, style: flag_style(flag)) }
}

fn measurement_details(row: MeasuredRow) {
  detail("Source", "{row.entry.source}")
  detail("Exact", explain.exact_value(row))
  detail("Rounded", explain.rounded_value(row))
  if typed_dimensions(row) is some(typed) { detail("Override", "{typed}") }
  if row.flag is some(flag) { ui.text(explain.advice(row, flag), style: flag_style(flag)) }
}

fn detail(label: Str, value: Str) {
  ui.row(() => {
    ui.label(label, style: Style { dim: true }, width: :fixed(label_width))
    ui.label(value, width: :fill)
  })
}

// This leaves two of the details' lines for advice.
fn wrapped_detail(label: Str, value: Str) {
  ui.row(height: :at_most(details_height - 2), () => {
    ui.label(label, style: Style { dim: true }, width: :fixed(label_width))
    ui.text(value, width: :fill)
  })
}

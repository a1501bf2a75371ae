// Draws the table's rows under their columns' titles.
import extra/term_ui as ui
import extra/tui { Style }
import ./app { App }
import ./columns { ValueWidths, column_gap, column_widths, unmarked, value_text }
import ./flags { Flag }
import ./measured_row { MeasuredRow }
import ./row { Row }
import ./styles { flag_style }
import ./units { System }

const heading_style = Style { bold: true, underline: true }

// This lays out its own columns, since a `ui.table_list` can't let a heading span them.
pub fn show(edit app: App, edit widest: ValueWidths, width: Size) {
  [first, second] = app.sheet.systems()
  (top, end) = ui.visible_items("rows")
  in_view = app.sheet.rows.first_items(end).last_items(end - top)
  widths = column_widths(in_view, [first, second], edit widest, width)
  titles = ["Item", unmarked(first.title), unmarked(second.title), "Check"]
  line_of_cells(widths, column => ui.label(titles[column], style: Style { bold: true }))

  selected = ui.list("rows", app.sheet.rows.size, app.selected, index => {
    row_line(app.sheet.rows[index], app.sheet.systems(), widths)
  })

  app.select(selected)
}

fn row_line(line: Row, systems: [System; 2], widths: [Int]) {
  match line {
    :heading(title) => ui.label(title, style: heading_style)
    :measured(row) => line_of_cells(widths, column => match column {
      0 => ui.label(row.entry.name)
      1 | 2 => ui.label(value_text(row, systems[column - 1]))
      else => check_cell(row)
    })
    :text(row) => line_of_cells(widths, column => match column {
      0 => ui.label(row.name)
      1 | 2 => ui.label(unmarked(row.text))
      else => if row.flag is some(flag) { flag_cell(flag) }
    })
  }
}

fn line_of_cells(widths: [Int], cell: fn(Int)) {
  ui.row(
    gap: column_gap,
    () => for column, width in widths { ui.column(width: :fixed(width), () => cell(column)) },
  )
}

fn flag_cell(flag: Flag) { ui.label(flag.label, style: flag_style(flag)) }

fn check_cell(row: MeasuredRow) {
  if row.flag is some(flag) { return flag_cell(flag) }
  ui.label(if row.entry.override is none { "" } else { "override agrees" }, style: Style {
    color: :green,
  })
}

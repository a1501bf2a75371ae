// The table while it's being edited, with its selection and its undo history.
import ./measured_row { Adjustment, MeasuredRow }
import ./row { Row }
import ./sheet { Sheet }

type Checkpoint { sheet: Sheet, selected: Size }

pub type App {
  pub readonly sheet: Sheet,
  pub readonly selected: Size = 0,
  // This goes up at each change to the sheet, even an undo.
  pub readonly revision: Int = 0,
  history: List<Frozen<Checkpoint>> = [],
}
  // **No change is hidden from the next save.**
  claim every method {
    @revision > old @revision or (@revision == old @revision and @sheet == old @sheet)
  }

pub fn App.new(take sheet: Sheet) -> App { App { sheet } }

// This is none only if the table is empty.
pub fn App.selected_row(self) -> Frozen<Row>? { @sheet.rows.get(@selected) }

pub fn App.select(edit self, index: Size) {
  require index < @sheet.rows.size or index == 0

  @selected = index
}

// Goes on from the top after the last row.
pub fn App.select_next_flagged(edit self) {
  count = @sheet.rows.size
  for distance in 1..=count {
    index = (@selected + distance) % count
    if @sheet.rows[index].flag() is not none { return @select(index) }
  }
}

fn App.begin_change(edit self) {
  @history.push(Frozen.of(Checkpoint { sheet: @sheet, selected: @selected }))
  @revision += 1
}

pub fn App.undo(edit self) {
  before = @history.pop() else return
  (@sheet, @selected) = (before.sheet, before.selected)
  @revision += 1
}

pub fn App.add_below(edit self, take row: Row) {
  @begin_change()
  if not @sheet.rows.is_empty() { @selected += 1 }
  @sheet.rows.insert(@selected, Frozen.of(row))
}

pub fn App.replace_selected(edit self, take row: Row) {
  require @selected < @sheet.rows.size

  changed = Frozen.of(row)
  if changed == @sheet.rows[@selected] { return }
  @begin_change()
  @sheet.rows[@selected] = changed
}

pub fn App.adjust_selected(edit self, adjustment: Adjustment) {
  if @selected_row() is some(:measured(row)) {
    @replace_selected(:measured(MeasuredRow(row.entry.adjusted(adjustment))))
  }
}

pub fn App.delete_selected(edit self) {
  if @sheet.rows.is_empty() { return }
  @begin_change()
  @sheet.rows.remove(@selected)
  if @selected == @sheet.rows.size and @selected > 0 { @selected -= 1 }
}

pub fn App.swap_selected_with(edit self, index: Int) {
  if index < 0 or index >= @sheet.rows.size { return }
  @begin_change()
  @sheet.rows.swap(@selected, index)
  @selected = index
}

pub fn App.swap_columns(edit self) {
  claim @sheet.rows == old @sheet.rows

  @begin_change()
  @sheet.leading = @sheet.leading.other()
}

pub fn App.retitle(edit self, title: Str) {
  if title == @sheet.title { return }
  @begin_change()
  @sheet.title = title
}

// The dialogs in which the writer types. Each returns true once it should close.
import unicode
import extra/term_ui as ui
import extra/tui { Style }
import ./app { App }
import ./parse { parse_value }
import ./measured_row { Entry, MeasuredRow }
import ./row { Row }
import ./value { Value }
import ./words { TextRow }

// What has been typed in a field, and why it was last refused.
pub data Draft { text: Text = "", complaint: Text = "" }

pub data RowDraft { is_new: Bool, name: Text = "", source: Draft = Draft {} }

pub data HeadingDraft { is_new: Bool, title: Draft = Draft {} }

pub data TextDraft { is_new: Bool, name: Text = "", content: Draft = Draft {} }

// `fields` returns true once what was typed has been accepted.
pub fn form(title: Str, hint: Str, fields: fn() -> Bool) -> Bool {
  var is_done = false
  ui.dialog("form", title, width: :fixed(72), () => ui.column(gap: 1, padding: (1, 0), () => {
    ui.column(() => is_done = fields())
    ui.text("{hint}\n\nEnter accepts, and Esc cancels.", style: Style { dim: true })
    if ui.is_pressed(:escape) { is_done = true }
  }))

  is_done
}

// Returns true at Enter.
fn field(label: Str, edit text: Text) -> Bool {
  var is_entered = false
  ui.row(() => {
    ui.label(label, style: Style { bold: true }, width: :fixed(10))
    is_entered = ui.text_input(label, edit text)
  })

  is_entered
}

// A complaint stays below the field until its text is changed.
pub fn checked_field(label: Str, edit draft: Draft) -> Bool {
  is_entered = field(label, edit draft.text)
  if ui.has_changed(label, draft.text) { draft.complaint.clear() }
  if not draft.complaint.is_empty() { ui.text(draft.complaint, style: ui.theme().error) }
  is_entered
}

const source_hint = """
  Size    25 mm         1 3/8 in
  Limit   40 C max      2.5 bar min
  Range   25 +-0.1 mm   25 +0.2/-0 mm   18 to 22 Nm
  Box     120 x 80 x 40 mm max
  """

pub fn row_form(edit app: App, edit draft: RowDraft) -> Bool {
  form(if draft.is_new { "Add a row" } else { "Edit the row" }, source_hint, () => {
    ui.autofocus(if draft.is_new { "Item" } else { "Source" })
    if field("Item", edit draft.name) { ui.focus("Source") }
    checked_field("Source", edit draft.source) and submit_row(edit app, edit draft)
  })
}

fn submit_row(edit app: App, edit draft: RowDraft) -> Bool {
  source = parse_value(draft.source.text) catch mistake {
    draft.source.complaint = mistake.message
    return false
  }

  name = unicode.trim(draft.name)
  entry = if draft.is_new { Entry(name, source) } else { selected_entry(app).revised(name, source) }
  put_row(edit app, :measured(MeasuredRow(entry)), draft.is_new)
  true
}

fn put_row(edit app: App, take row: Row, is_new: Bool) {
  if is_new { app.add_below(row) } else { app.replace_selected(row) }
}

pub fn heading_form(edit app: App, edit draft: HeadingDraft) -> Bool {
  form(
    if draft.is_new { "Add a heading" } else { "Edit the heading" },
    "A heading names the rows below it.",
    () => checked_field("Heading", edit draft.title) and submit_heading(edit app, edit draft),
  )
}

fn submit_heading(edit app: App, edit draft: HeadingDraft) -> Bool {
  heading = words.heading_of(unicode.trim(draft.title.text)) catch refusal {
    draft.title.complaint = refusal.message
    return false
  }

  put_row(edit app, :heading(heading), draft.is_new)
  true
}

const text_hint = """
  This is for what's the same in both systems, such as 230 V, 50 Hz
  or IP54. It's printed in both columns, and isn't converted.
  """

pub fn text_form(edit app: App, edit draft: TextDraft) -> Bool {
  form(if draft.is_new { "Add a text row" } else { "Edit the text row" }, text_hint, () => {
    ui.autofocus(if draft.is_new { "Item" } else { "Text" })
    if field("Item", edit draft.name) { ui.focus("Text") }
    checked_field("Text", edit draft.content) and submit_text(edit app, edit draft)
  })
}

fn submit_text(edit app: App, edit draft: TextDraft) -> Bool {
  row = TextRow(unicode.trim(draft.name), unicode.trim(draft.content.text)) catch refusal {
    draft.content.complaint = refusal.message
    return false
  }

  put_row(edit app, :text(row), draft.is_new)
  true
}

const override_hint = """
  This is printed in place of the conversion, and is checked against
  the source. Leave it empty to go back to the conversion.
  """

pub fn override_form(edit app: App, edit draft: Draft) -> Bool {
  title = "Override the partner of {selected_entry(app).source}"
  form(
    title,
    override_hint,
    () => checked_field("Override", edit draft) and submit_override(edit app, edit draft),
  )
}

fn submit_override(edit app: App, edit draft: Draft) -> Bool {
  entry = selected_entry(app)
  override = parse_override(draft.text, entry) catch mistake {
    draft.complaint = mistake.message
    return false
  }

  app.replace_selected(:measured(MeasuredRow(Entry { ..entry, override })))
  true
}

fn parse_override(typed: Str, entry: Entry) -> Value? {
  if typed.is_blank() { none } else { parse_value(typed, entry.unit, entry.source.kind()) }
}

fn selected_entry(app: App) -> Entry {
  :measured(row) = app.sheet.rows[app.selected] else panic("the form was opened on a measurement")
  row.entry
}

pub fn title_form(edit app: App, edit title: Text) -> Bool {
  form("Name the table", "The title heads each export.", () => {
    is_entered = field("Title", edit title)
    if is_entered { app.retitle(unicode.trim(title)) }
    is_entered
  })
}

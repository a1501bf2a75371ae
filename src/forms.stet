// The dialogs in which the writer types. Each returns true once it should close.
import unicode
import extra/term_ui as ui
import extra/tui { Style }
import ./app { App }
import ./mistake { Mistake }
import ./parse { parse_value }
import ./measured_row { Entry, MeasuredRow }
import ./row { Row }
import ./value { Value }
import ./words { Refusal, TextRow }

// What has been typed in a field, and why it was last refused.
pub data Draft { text: Text = "", complaint: Text = "" }

// `field` is the label of what's typed for a row of that kind.
pub table RowKind | noun: Str  | field: Str | has_item: Bool | hint: Str {
  measured        | "row"      | "Source"   | true           | source_hint
  heading         | "heading"  | "Heading"  | false          | "A heading names the rows below it."
  text            | "text row" | "Text"     | true           | text_hint
}

const source_hint = """
  Size    25 mm         1 3/8 in
  Limit   40 C max      2.5 bar min
  Range   25 +-0.1 mm   25 +0.2/-0 mm   18 to 22 Nm
  Box     120 x 80 x 40 mm max
  """

const text_hint = """
  This is for what's the same in both systems, such as 230 V, 50 Hz
  or IP54. It's printed in both columns, and isn't converted.
  """

// `content` is the row's source, heading or text.
pub data RowDraft { kind: RowKind, is_new: Bool = true, name: Text = "", content: Draft = Draft {} }

pub fn RowDraft.to_edit(row: Row) -> RowDraft {
  (kind, text) = match row {
    :measured(measured) => (RowKind.measured, "{measured.entry.source}")
    :heading(title) => (RowKind.heading, "{title}")
    :text(note) => (RowKind.text, note.text)
  }

  RowDraft {
    kind,
    is_new: false,
    name: if kind.has_item { row.item() } else { "" },
    content: Draft { text },
  }
}

// `fields` returns true once what was typed has been accepted.
pub fn form(title: Str, hint: Str, fields: fn() -> Bool) -> Bool {
  var is_done = false
  ui.dialog("form", title, width: :fixed(72), () => ui.column(gap: 1, padding: (1, 0), () => {
    ui.column(() => is_done = fields())
    ui.text("{hint}\n\nEnter accepts, and Esc cancels.", style: Style { dim: true })
    if ui.is_pressed(:escape) { is_done = true }
  }))

  is_done
}

// Returns true at Enter.
fn field(label: Str, edit text: Text) -> Bool {
  var is_entered = false
  ui.row(() => {
    ui.label(label, style: Style { bold: true }, width: :fixed(10))
    is_entered = ui.text_input(label, edit text)
  })

  is_entered
}

// A complaint stays below the field until its text is changed.
pub fn checked_field(label: Str, edit draft: Draft) -> Bool {
  is_entered = field(label, edit draft.text)
  if ui.has_changed(label, draft.text) { draft.complaint.clear() }
  if not draft.complaint.is_empty() { ui.text(draft.complaint, style: ui.theme().error) }
  is_entered
}

// At Enter, this passes the field's text to `submit`, and returns true unless that refuses it.
fn submitted_field(label: Str, edit draft: Draft, submit: fn(Str) fails Mistake | Refusal) -> Bool {
  if not checked_field(label, edit draft) { return false }
  submit(draft.text) catch e {
    draft.complaint = match e {
      Mistake(mistake) => mistake.message
      Refusal(refusal) => refusal.message
    }

    return false
  }

  true
}

pub fn row_form(edit app: App, edit draft: RowDraft) -> Bool {
  (kind, is_new) = (draft.kind, draft.is_new)
  form(if is_new { "Add a {kind.noun}" } else { "Edit the {kind.noun}" }, kind.hint, () => {
    if kind.has_item {
      ui.autofocus(if is_new { "Item" } else { kind.field })
      if field("Item", edit draft.name) { ui.focus(kind.field) }
    }

    submitted_field(kind.field, edit draft.content, typed => {
      row = typed_row(app, kind, is_new, unicode.trim(draft.name), typed)
      if is_new { app.add_below(row) } else { app.replace_selected(row) }
    })
  })
}

fn typed_row(app: App, kind: RowKind, is_new: Bool, name: Str, typed: Str) -> Row {
  match kind {
    :measured => {
      source = parse_value(typed)
      entry = if is_new { Entry(name, source) } else { selected_entry(app).revised(name, source) }
      :measured(MeasuredRow(entry))
    }
    :heading => :heading(words.heading_of(unicode.trim(typed)))
    :text => :text(TextRow(name, unicode.trim(typed)))
  }
}

const override_hint = """
  This is printed in place of the conversion, and is checked against
  the source. Leave it empty to go back to the conversion.
  """

pub fn override_form(edit app: App, edit draft: Draft) -> Bool {
  form("Override the partner of {selected_entry(app).source}", override_hint, () => {
    submitted_field("Override", edit draft, typed => {
      entry = selected_entry(app)
      override = parse_override(typed, entry)
      app.replace_selected(:measured(MeasuredRow(Entry { ..entry, override })))
    })
  })
}

fn parse_override(typed: Str, entry: Entry) -> Value? {
  if typed.is_blank() { none } else { parse_value(typed, entry.unit, entry.source.kind()) }
}

fn selected_entry(app: App) -> Entry {
  :measured(row) = app.sheet.rows[app.selected] else panic("the form was opened on a measurement")
  row.entry
}

pub fn title_form(edit app: App, edit title: Text) -> Bool {
  form("Name the table", "The title heads each export.", () => {
    is_entered = field("Title", edit title)
    if is_entered { app.retitle(unicode.trim(title)) }
    is_entered
  })
}

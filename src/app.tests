// Compares the table with a plain model of what each row should remember.
import ./fidelity { best_precision }
import ./measured_row { Entry }
import ./parse { parse_value }
import ./precision { Notation, Precision }
import ./samples { first_that_will_do, measured, row_of }
import ./units { Unit, usual_partner }
import ./value { Value }

// There are few, so that an edit often keeps the partner's unit.
table Source | typed: Str {
  height     | "412 mm max"
  bore       | "25 ±0.01 mm"
  torque     | "40 ±3 Nm"
  fit        | "25 +0.1/-0.1 mm"
  reach      | "2 m"
  outlet     | "3/8 in"
  mass       | "18.50 kg"
  case       | "120 x 80 x 1.5 mm"
}

type Step = adjust(Adjustment) | revise(Source) | select_other | undo | reopen

data ModelRow {
  source: Value,
  unit: Unit,
  notation: Notation = :decimals,
  last_had: Map<Notation, Precision> = Map(),
  has_chosen_plus_minus: Bool = false,
}

fn ModelRow.new(source: Value, has_chosen_plus_minus: Bool = false) -> ModelRow {
  var row = ModelRow { source, unit: usual_partner(source.unit()), has_chosen_plus_minus }
  row.adjust(:best_fit)
  row
}

fn ModelRow.precision_in(self, notation: Notation) -> Precision {
  @last_had.get(notation) else @best_in(notation)
}

fn ModelRow.best_in(self, notation: Notation) -> Precision {
  usual = best_precision(@source.parts, @unit, notation)
  if @has_chosen_plus_minus { first_that_will_do(@source, @unit, usual) else usual } else { usual }
}

fn ModelRow.adjust(edit self, adjustment: Adjustment) {
  if adjustment is :other_notation { @notation = @notation.other() }
  if adjustment is :other_form and "{@source}".contains("±") {
    @has_chosen_plus_minus = not @has_chosen_plus_minus
  }

  if adjustment is :next_unit {
    units = @source.unit().partners()
    @unit = units.first_where(unit => Int(unit) > Int(@unit)) else units[0]
  }

  current = @precision_in(@notation)
  @last_had[@notation] = match adjustment {
    :finer => current.finer() else current
    :coarser => current.coarser() else current
    :best_fit => @best_in(@notation)
    :next_unit | :other_notation | :other_form => current
  }
}

fn ModelRow.revise(edit self, source: Value) {
  keeps_choice = @has_chosen_plus_minus and "{source}".contains("±")
  if source.unit().partners().has(@unit) {
    @source = source
  } else {
    self = ModelRow(source, keeps_choice)
  }

  @has_chosen_plus_minus = keeps_choice
}

test "after any steps, each row has its form, and the precision that it last had in each notation" (
  steps: List<Step>,
) {
  height = parse_value(Source.height.typed)
  var app = App(Sheet { rows: List.filled(2, row_of(Entry("Part", height))) })
  var model = List.filled(2, ModelRow(height)), history = List<List<ModelRow>>()
  for step in steps {
    before = model
    match step {
      :adjust(adjustment) => {
        app.adjust_selected(adjustment)
        model[app.selected].adjust(adjustment)
      }
      :revise(source) => {
        revised = parse_value(source.typed)
        entry = measured(app.sheet.rows[app.selected]).entry
        app.replace_selected(row_of(entry.revised("Part", revised)))
        model[app.selected].revise(revised)
      }
      :select_other => app.select(1 - app.selected)
      :undo => {
        app.undo()
        model = history.pop() else model
      }
      :reopen => {
        app = App(Sheet.from_json(app.sheet.to_json()))
        history.clear()
      }
    }

    if step is not :undo and model != before { history.push(before) }
    for index, expected in model {
      row = measured(app.sheet.rows[index])
      entry = row.entry
      expect "{row.converted}".contains("±") == expected.has_chosen_plus_minus
      expect entry.source == expected.source and entry.unit == expected.unit
      expect entry.precision == expected.precision_in(expected.notation)
      expect entry.adjusted(:other_notation).precision
        == expected.precision_in(expected.notation.other())
    }
  }
}

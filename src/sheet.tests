import ./measured_row { Adjustment }
import ./samples { Dimensions, Sample, measured, row_of }
import ./words { Heading }

const saved_pump = `{"title": "Pump", "leading": "inch_based", "rows": [`
  + `{"name": "Bore", "source": "25 mm", "unit": "in", "step": "1/16", "override": "1 in"}]}`

type Typed = single(Sample) | dimensions(Dimensions)

fn Typed.value(self) -> Value {
  match self {
    :single(sample) => sample.value()
    :dimensions(sample) => sample.value()
  }
}

data Recipe { name: Text, source: Typed, adjustments: List<Adjustment>, override: Typed? }

test "a table is the same after it's saved and opened" (
  title: Text,
  leading: System,
  recipes: List<Recipe>,
) {
  var sheet = Sheet { title, leading }
  for recipe in recipes {
    if Heading.of(recipe.name) is some(heading) { sheet.rows.push(Frozen.of(Row.heading(heading))) }
    for text in [recipe.name, "{recipe.source.value()}"] {
      sheet.rows.push(Frozen.of(Row.text(TextRow(title, text) catch _ { continue })))
    }

    var entry = Entry(recipe.name, recipe.source.value())
    for adjustment in recipe.adjustments { entry = entry.adjusted(adjustment) }
    entry.override = recipe.override.map(sample => sample.value())
    sheet.rows.push(row_of(entry))
  }

  expect Sheet.from_json(sheet.to_json()) == sheet
}

test "a source that was revised in the file is checked against its override" {
  expect Sheet.from_json(saved_pump).rows[0].flag() is none
  expect Sheet.from_json(saved_pump.replace("25 mm", "32 mm")).rows[0].flag() == :stale_override
}

test "a saved row keeps its precision, and is judged anew" {
  sheet = Sheet.from_json(
    `{"title": "Radio", "leading": "metric", "rows": [`
      + `{"name": "Reach", "source": "1 mi max", "unit": "km", "step": "1"}]}`
  )
  row = measured(sheet.rows[0])
  expect "{row.converted}" == "1 km max" and row.flag == :too_coarse
}

test "a row that was saved with a fraction opens with it" {
  sheet = Sheet.from_json(
    `{"title": "Pump", "leading": "metric", "rows": [`
      + `{"name": "Switch", "source": "3/5 psi", "unit": "kPa", "step": "0.1"}]}`
  )
  row = measured(sheet.rows[0])
  expect "{row.entry.source}" == "3/5 psi" and "{row.converted}" == "4.1 kPa"
}

test "a partner's unit may be spelled loosely in a file, even as one that's refused when typed" {
  (source, unit, partner) = each(("100 mm", "inches", "4 in"), ("12 US fl oz", "ML", "355 mL"))
  file = saved_pump
    .replace("25 mm", source)
    .replace(`"in", "step": "1/16", "override": "1 in"`, `"` + unit + `", "step": "1"`)
  row = measured(Sheet.from_json(file).rows[0])
  expect "{row.converted}" == partner and row.flag is none
}

fn complaint(original: Str, damaged: Str) -> Text {
  _ = Sheet.from_json(saved_pump.replace(original, damaged)) catch e { return e.reason }
  "none"
}

test "a damaged file is refused, with the reason" {
  expect complaint("25 mm", "25") == "row 1: source: Add a unit after the value, such as mm or in."
  expect complaint("1 in", "1,0 in") == "row 1: override: Use a point for decimals, and no commas."
  expect complaint("25 mm", "30/50 mm").contains("lowest terms")
  expect complaint(`"in"`, `"ell"`) == "row 1: its unit isn't known"
  expect complaint(`"in"`, `"lb"`) == "row 1: lb can't be the partner of mm"
  expect complaint("1/16", "1/3") == "row 1: its step should be like 1, 0.01 or 1/16"
  expect complaint(`"step"`, `"other_step": "0.5", "step"`)
    == "row 1: its other_step should be like 1, 0.01 or 1/16"
  expect complaint(`"step"`, `"other_step": "1/8", "step"`)
    == "row 1: its step and other_step can't both be fractions"
  expect complaint(`"unit": "in", `, "") == "row 1: it has no unit"
  expect complaint(`"name"`, `"heading"`) == "row 1: a heading has no other fields"
  expect complaint("[", `[{"heading": " \n"}, `) == "row 1: A heading can't be blank."
  expect complaint(`"source"`, `"text"`) == "row 1: a text has no other fields but its name"
  expect complaint("[", `[{"text": "IP54"}, `) == "row 1: it has no name"
  expect complaint("[", `[{"name": "Class", "text": ""}, `) == "row 1: A text can't be blank."
  expect complaint("[", `[{"name": "Class", "text": "IP54 *"}, `).contains("can't have a *")
  expect complaint("override", "overide").contains(`"rows[0].*": isn't known`)
}

const saved_shaft = `{"title": "Pump", "leading": "metric", "rows": [`
  + `{"name": "Shaft", "source": "20 ±0.25 mm", "unit": "in", "step": "0.0001"}]}`

test "a row with two limits is read and saved with no word of its form" {
  sheet = Sheet.from_json(saved_shaft)
  expect "{measured(sheet.rows[0]).converted}" == "0.7776 to 0.7972 in"
  expect sheet.to_json() == json.pretty(saved_shaft) + "\n"
}

test "a source that loses its ± in the file forgets the choice" {
  chosen = saved_shaft.replace(`"step"`, `"plus_minus": true, "step"`)
  expect "{measured(Sheet.from_json(chosen).rows[0]).converted}" == "0.7874 ±0.0098 in"
  expect Sheet.from_json(chosen.replace("±0.25 mm", "mm max"))
    == Sheet.from_json(saved_shaft.replace("±0.25 mm", "mm max"))
}

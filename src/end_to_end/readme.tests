// What README.md shows a newcomer, with the keys that it gives.
import server/scenarios { read_file }
import /src/main { launch, press, quit, screen_of, with_empty_folder }

with scenarios

const first_table = """
  Specifications

  Item         Metric          Inch-based
  -----------  --------------  ------------------
  Height       412 mm max *    16.22 in max
  Shaft         25 ±0.1 mm *    0.981 to 0.988 in
  Outlet         9.5 mm           3/8 in *
  Temperature  -10 to 40 °C *  14 to 104 °F

  * Source value. The other figure in its row is derived from it.

  """

// The limits under "What to watch for" that no other test shows. `line` is the row on the screen.
table Limit        | keys: Str           | line: Str {
  temperature_rise | "aRise\r40 C max\r" | "Rise * 40 °C max 104 °F max"
  ounces           | "aOil\r8 oz\r"      | "Oil 227 g * 8 oz"
  millimolar       | "aSalt\r50 mM\r"    | "Salt * 50 mm 1.97 in"
  micromolar       | "aSalt\r50 µM\r"    | "Salt * 50 µm 1.97 mil"
  nanomolar        | "aSalt\r50 nM\r"    | "Salt * 50 N·m 36.9 lbf·ft"
  flow_with_point  | "aFlow\r40 L.min\r" | "Flow * 40 L min 10.6 US gal min"
  range_in_a_text  | "wGap\r10-20 mm\r"  | "Gap 10-20 mm 10-20 mm"
}

test "the first table is exported as README.md shows it" {
  with_empty_folder(() => {
    writer = launch("pump.json")
    press(writer, "aHeight\r412 mm max\r", "16.22 in max")
    press(writer, "aShaft\r25 +-0.1 mm\r", "0.981 to 0.988 in")
    press(writer, "aOutlet\r3/8 in\r", "9.5 mm")
    press(writer, "aTemperature\r-10 to 40 C\r", "14 to 104 °F")
    press(writer, "x\r", "Exported to specifications.txt.")
    expect quit(writer) == 0
    expect read_file("specifications.txt") is some(exported) and exported == first_table
  })
}

test "each of these limits gives the row that README.md warns of, with no flag" {
  limit = each(Limit.all)
  with_empty_folder(() => {
    writer = launch("pump.json")
    press(writer, limit.keys + "x\r", "Exported")
    expect screen_of(writer).lines()[3].words().list().join(" ") == limit.line
  })
}

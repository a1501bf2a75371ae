import system { FakeDisk }
import ./sheet { Sheet }
import ./typing { down, long_text, pump_keys, up }
import ./view { after, pump }

with Fs, Disk, FileInfo, FileControl = FakeDisk.new()

test "the selected row is explained below the table" {
  expect after("", pump()).screen.contains("Exact    3.93700… in")
  expect after("{down}-", pump()).screen.contains("needs more precision")
  expect after("aPin\r25 +-0.01 mm\r-f", pump()).screen.contains("then b for the best precision.")
  expect after("", Sheet {}).screen.contains("Press a to add")
}

test "at 80 columns the selected row's item is shown in full" {
  expect after(pump_keys, Sheet {}).screen.contains(" Shaft diameter at the seal\n")
  expect after(pump_keys + up, Sheet {}).screen.contains(" Carton (L x W x H)\n")

  wide = "Supply ".repeat(11) + "A"
  keys = each("w{wide}\rIP54\r", "a{wide}\r2 kg\r", "h{wide}\r")
  expect after(pump_keys + keys, Sheet {}).screen.contains("\n {wide}\n")
}

test "an item of any length leaves room for the advice and the key guide" {
  name = "Pin ".repeat(each(0, 1, 20, 200))
  screen = after("a{name}\r25 ±0.1 mm\rp-f", pump()).screen
  expect screen.contains("best precision.") and screen.contains("q quit")
  expect screen.words().list().join(" ").contains(name.first_bytes(80))
}

test "the details show every figure, even if the table cuts one short" {
  screen = after("aCase\r120 x 80 x 40 mm\rfo4 23/32 x 3 1/4 x 1 37/64\r", pump()).screen
  expect screen.contains("Source   120 × 80 × 40 mm\n")
  expect screen.contains("Exact    4.72440… × 3.14960… × 1.57480… in\n")
  expect screen.contains("Rounded  4 23/32 × 3 5/32 × 1 9/16 in (to the nearest")
  expect screen.contains("Override 4 23/32 × 3 1/4 × 1 37/64 in\n")
  expect screen.contains("to retype or clear it.")
}

test "at 80 columns, the flags are seen beside a long text, and the details have all of it" {
  long_source = "1.{"0".repeat(300)} kW"
  screen = after("+wMotor\r{long_source}\rwSupply\r{long_text}\r", pump()).screen
  expect screen.contains("* 100 mm max") and screen.contains("3.937 in max")
  expect screen.contains("false precision") and screen.contains("unconverted")
  expect screen.words().list().join(" ").contains(long_text)
  expect after("wMotor\r{long_source}\r", pump()).screen.contains("Press a to add it as one.")
}

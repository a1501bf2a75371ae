// Keys that the tests type, as a terminal sends them.
pub const down = "\x1b[B"
pub const up = "\x1b[A"
pub const escape = "\x1b"
pub const clear_field = "\x15"

// These add a heading, dimensions, a mass, another heading and a text row, which is left selected.
pub const data_sheet_keys =
  "hSize\raCase\r120 x 80 x 40 mm max\raMass\r2 kg\r" + "hElectrical\rwSupply\r230 V, 50 Hz\r"

pub const long_text =
  "230 V, 50 Hz single phase or 400 V, 50 Hz three phase, with an earth and a fuse"

pub const pump_keys = "hSize and mass of the pump\r"
  + "aCarton (L x W x H)\r480 x 240 x 320 mm max\r"
  + "aShaft diameter at the seal\r20 ±0.25 mm\r"

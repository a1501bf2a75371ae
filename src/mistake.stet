// Why a typed value is refused, in words for the writer.
pub table Mistake | message: Str {
  no_number       | "Expected a number, such as 12.5 or 1 3/8."
  comma           | "Use a point for decimals, and no commas."
  bad_fraction    | fraction_advice
  bad_range       | "Write a range as 10 to 20 mm, or as 25 +0.2/-0.1 mm."
  no_unit         | "Add a unit after the value, such as mm or in."
  unknown_unit    | "Expected one known unit after the value, such as mm or in."
  unclear_g       | "G can mean g-force. For grams, write g."
  unclear_ml      | "ML can mean megaliters. For milliliters, write mL."
  unclear_nm      | "NM can mean nautical miles. For newton meters, write Nm."
  unclear_kn      | "kn can mean knots. For kilonewtons, write kN."
  range_as_limit  | "A range can't also be a minimum or a maximum."
  empty_range     | "A range's lower limit has to be below its upper limit."
  four_figures    | "Give two or three dimensions, such as 120 x 80 x 40 mm."
  mixed_units     | "Give one unit at the end, or the same one after each figure."
  not_lengths     | "Dimensions have to be lengths."
  ranged_figure   | "Dimensions can't have a range or a tolerance."
  not_above_zero  | "Each dimension has to be above zero."
}

const fraction_advice = "A fraction must be in lowest terms and below 1, as in 3/8 or 1 3/8. "
  + "Two values need two rows or a range."

// What can be wrong with the figures in a partner column, and the checks that find it.
import ./agreement { agrees, has_same_size, is_close, is_comparable, is_far_off, is_stale }
import ./fidelity { is_approximate, is_too_coarse, is_too_fine, shifts }
import ./measurement { Measurement }

// An error makes a row unfit to publish. The other flags are warnings. The worst comes first.
pub table Flag | label: Str        | is_error: Bool {
  vanished     | "needs precision" | true
  mismatched   | "unlike source"   | true
  unsafe_limit | "unsafe override" | true
  disagrees    | "stale override"  | true
  approximate  | "rough override"  | false
  too_coarse   | "too coarse"      | false
  too_fine     | "false precision" | false
  unconverted  | "unconverted"     | false
}

pub fn is_error(flag: Flag?) -> Bool { flag is some(raised) and raised.is_error }

// The flag for a row, from those of its figures. They share one precision, so it's false only if
// none of them needs it.
pub fn worst(flags: [Flag?]) -> Flag? {
  require not flags.is_empty()

  Flag.all.first_where(flag => {
    if flag is :too_fine { flags.all(each => each == flag) } else { flags.has(flag) }
  })
}

pub fn check_conversion(source: Measurement, converted: Measurement) -> Flag? {
  claim (result == :vanished) == converted.has_no_room()
  claim is_error(result) == converted.has_no_room()
  claim if converted.unit.is_partner_of(source.unit) and is_far_off(source, converted) {
    result is not none
  }

  proof if converted.unit.is_partner_of(source.unit) {
    agreement.far_off_is_coarse(source, converted)
  }

  if converted.is_empty_range() { return :vanished }
  if is_too_coarse(source, converted) { return :too_coarse }
  if is_too_fine(source, converted) { return :too_fine }
  none
}

// `converted` is what the column would show without the override.
pub fn check_override(source: Measurement, typed: Measurement, converted: Measurement) -> Flag? {
  claim (result == :vanished) == typed.has_no_room()
  claim is_error(result) or typed.is_within(source)
  claim if result == :unsafe_limit { not typed.is_within(source) }

  // **Stale overrides are flagged,** unless they have a worse error, and nothing else is.
  claim (result == :disagrees) == is_stale(source, typed)
  claim is_error(result) or (is_comparable(source, typed) and agrees(source, typed))

  // **A good override is never an error,** so it can't stop an export.
  claim (result == :mismatched) == (not typed.has_no_room() and not is_comparable(source, typed))
  claim if is_comparable(source, typed) and typed.is_within(source) and agrees(source, typed) {
    is_error(result) == typed.has_no_room()
  }

  if typed.is_empty_range() { return :vanished }
  if typed.kind() != source.kind() or not typed.unit.is_partner_of(source.unit) {
    return :mismatched
  }

  if oversteps(source, typed) { return :unsafe_limit }

  if not is_a_rounding(source, typed)
      or has_other_size(source, typed)
      or is_too_coarse(source, typed) {
    return :disagrees
  }

  if is_approximate(source, typed) and "{typed}" != "{converted}" { return :approximate }
  if is_too_fine(source, typed) { return :too_fine }
  none
}

fn oversteps(source: Measurement, typed: Measurement) -> Bool {
  claim if typed.kind() == source.kind() { result == not typed.is_within(source) }

  is_under = source.low is some(limit)
    and typed.low is some(low)
    and typed.unit.to_base(low).is_below(source.unit.to_base(limit))
  is_over = source.high is some(limit)
    and typed.high is some(high)
    and source.unit.to_base(limit).is_below(typed.unit.to_base(high))
  is_under or is_over
}

// Whether rounding the source to the precision that was typed could have given these figures.
fn is_a_rounding(source: Measurement, typed: Measurement) -> Bool {
  claim result == is_close(source, typed) by { unfold is_close(source, typed) }

  step = typed.step()
  distances = shifts(source, typed).map(shift => shift.distance)
  match typed.form {
    :nominal(_) => distances.all(distance => distance.is_at_most(step.scaled(over: 2)))
    :minimum(_) | :maximum(_) | :limits(_, _) | :deviations(_, _, _) =>
      distances.all(distance => distance.is_below(step))
    // A margin that's the same on both sides can cost one of the limits another step.
    :plus_minus(_, _) => distances.any(distance => distance.is_below(step))
      and distances.all(distance => distance.is_below(step.scaled(times: 2)))
  }
}

// 100 +10/-0 mm and 110 +0/-10 mm have the same limits, but not the same size.
fn has_other_size(source: Measurement, typed: Measurement) -> Bool {
  claim result == not has_same_size(source, typed) by { unfold has_same_size(source, typed) }

  (some(original), some(size)) = (source.basic_size(), typed.basic_size()) else return false
  typed.step().is_at_most(source.unit.convert(original, typed.unit).distance_to(size))
}

// What can be wrong with the figures in a partner column, and the checks that find it.
import ./agreement {
  agrees, has_far_off_figure, has_same_size, is_close, is_like_source, is_far_off,
  is_far_off_plus_minus, is_sound_override, is_stale, is_stale_value,
}
import ./conversion { convert_plus_minus }
import ./fidelity {
  best_precision, distorts_plus_minus, has_false_precision, is_rough, is_too_coarse, shifts,
}
import ./measurement { Measurement }
import ./precision { Notation, Precision }
import ./units { Unit }
import ./value { Value }

// An error makes a row unfit to publish. The other flags are warnings. The worst comes first, and
// each is named as it is on the screen.
pub table Flag    | label: Str        | is_error: Bool {
  needs_precision | "needs precision" | true
  unlike_source   | "unlike source"   | true
  unsafe_override | "unsafe override" | true
  stale_override  | "stale override"  | true
  rough_override  | "rough override"  | false
  too_coarse      | "too coarse"      | false
  false_precision | "false precision" | false
  unconverted     | "unconverted"     | false
}

pub fn is_error(flag: Flag?) -> Bool { flag is some(raised) and raised.is_error }

pub fn check_each_conversion(source: Value, converted: Value, precision: Precision) -> Flag? {
  require converted.parts.size == source.parts.size
  claim (result == :needs_precision) == converted.has_no_room()
  claim is_error(result) == converted.has_no_room()
  claim if converted.unit().is_partner_of(source.unit()) and has_far_off_figure(source, converted) {
    result is not none and result != :false_precision
  }

  claim if result == :false_precision {
    not is_best_plus_minus(source.parts[0], converted.parts[0], precision)
  }

  flags = List.filled_by(
    source.parts.size,
    at => check_conversion(source.parts[at], converted.parts[at], precision),
  )
  prove every at, flag in flags { is_error(flag) == converted.parts[at].has_no_room() }
  worst(flags)
}

pub fn check_each_override(source: Value, typed: Value, converted: Value) -> Flag? {
  require converted.parts.size == source.parts.size
  claim if result == :needs_precision { typed.has_no_room() }

  // **It's an error exactly if it has too many or too few figures, or one of them is wrong.**
  claim if not typed.has_no_room() { is_error(result) == not is_sound_override(source, typed) }
  claim if not typed.has_no_room() { (result == :stale_override) == is_stale_value(source, typed) }

  if typed.parts.size != source.parts.size { return :unlike_source }
  flags = List.filled_by(
    source.parts.size,
    at => check_override(source.parts[at], typed.parts[at], converted.parts[at]),
  )
  prove every at, flag in flags { (flag == :needs_precision) == typed.parts[at].has_no_room() }
  prove every at, flag in flags {
    (original, figure) = (source.parts[at], typed.parts[at])
    is_safe = is_like_source(original, figure) and figure.is_within(original)
    if not figure.has_no_room() {
      (flag == :unlike_source or flag == :unsafe_override) == not is_safe
        and (flag == :stale_override) == is_stale(original, figure)
        and is_error(flag) == not (is_safe and agrees(original, figure))
    }
  }

  worst(flags)
}

// The flag for a row, from those of its figures. They share one precision, so it's false only if
// none of them needs it.
fn worst(flags: [Flag?]) -> Flag? {
  require not flags.is_empty()
  claim result is none or flags.has(result)
  claim (result == :false_precision) == flags.all(flag => flag == :false_precision)

  // **No figure's flag is hidden,** except by a worse one.
  claim every flag in flags {
    if flag is some(raised) and raised is not :false_precision {
      result is some(shown) and Int(shown) <= Int(raised)
    }
  }

  Flag.all.first_where(flag => {
    if flag is :false_precision { flags.all(each => each == flag) } else { flags.has(flag) }
  })
}

fn check_conversion(source: Measurement, converted: Measurement, precision: Precision) -> Flag? {
  claim (result == :needs_precision) == converted.has_no_room()
  claim is_error(result) == converted.has_no_room()
  claim if converted.unit.is_partner_of(source.unit)
      and (is_far_off(source, converted) or is_far_off_plus_minus(source, converted)) {
    result is not none and result != :false_precision
  }

  claim if result == :false_precision { not is_best_plus_minus(source, converted, precision) }

  proof if converted.unit.is_partner_of(source.unit) {
    agreement.far_off_is_coarse(source, converted)
  }

  if check_for_too_few_digits(source, converted) is some(flag) { return flag }
  if has_false_precision(source, converted)
      and not is_best_plus_minus(source, converted, precision) {
    return :false_precision
  }

  none
}

fn check_for_too_few_digits(source: Measurement, converted: Measurement) -> Flag? {
  if converted.is_empty_range() { return :needs_precision }
  if is_too_coarse(source, converted) or distorts_plus_minus(source, converted) {
    return :too_coarse
  }

  none
}

// A ± can't do without the digits of its best precision, so they aren't false precision.
fn is_best_plus_minus(source: Measurement, converted: Measurement, precision: Precision) -> Bool {
  converted.form is :plus_minus(_, _)
    and source.form is :plus_minus(_, _)
    and not source.is_empty_range()
    and precision == best_plus_minus_precision(source, converted.unit, precision.notation())
}

// A ± gives up more of a range than two limits do, so it may need a finer precision.
pub fn best_plus_minus_precision(source: Measurement, unit: Unit, notation: Notation) -> Precision {
  require source.form is :plus_minus(_, _), not source.is_empty_range()
  claim result.notation() == notation

  for_limits = best_precision([source], unit, notation)
  var precision = for_limits
  while check_for_too_few_digits(source, convert_plus_minus(source, unit, precision)) is not none {
    precision = precision.finer() else return for_limits
  }

  precision
}

// `converted` is what the column would show without the override.
fn check_override(source: Measurement, typed: Measurement, converted: Measurement) -> Flag? {
  claim (result == :needs_precision) == typed.has_no_room()
  claim is_error(result) or typed.is_within(source)
  claim if result == :unsafe_override { not typed.is_within(source) }

  // **Stale overrides are flagged,** unless they have a worse error, and nothing else is.
  claim (result == :stale_override) == is_stale(source, typed)
  claim is_error(result) or (is_like_source(source, typed) and agrees(source, typed))

  // **A good override is never an error,** so it can't stop an export.
  claim (result == :unlike_source)
    == (not typed.has_no_room() and not is_like_source(source, typed))
  claim if is_like_source(source, typed) and typed.is_within(source) and agrees(source, typed) {
    is_error(result) == typed.has_no_room()
  }

  if typed.is_empty_range() { return :needs_precision }
  if typed.kind() != source.kind() or not typed.unit.is_partner_of(source.unit) {
    return :unlike_source
  }

  if oversteps(source, typed) { return :unsafe_override }

  if not is_a_rounding(source, typed)
      or has_other_size(source, typed)
      or is_too_coarse(source, typed) {
    return :stale_override
  }

  if is_rough(source, typed) and "{typed}" != "{converted}" { return :rough_override }
  if has_false_precision(source, typed) { return :false_precision }
  none
}

fn oversteps(source: Measurement, typed: Measurement) -> Bool {
  claim if typed.kind() == source.kind() { result == not typed.is_within(source) }

  is_under = source.low is some(limit)
    and typed.low is some(low)
    and typed.unit.to_base(low).is_below(source.unit.to_base(limit))
  is_over = source.high is some(limit)
    and typed.high is some(high)
    and source.unit.to_base(limit).is_below(typed.unit.to_base(high))
  is_under or is_over
}

// Whether rounding the source to the precision that was typed could have given these figures.
fn is_a_rounding(source: Measurement, typed: Measurement) -> Bool {
  claim result == is_close(source, typed) by { unfold is_close(source, typed) }

  step = typed.step()
  distances = shifts(source, typed).map(shift => shift.distance)
  match typed.form {
    :nominal(_) => distances.all(distance => distance.is_at_most(step.scaled(over: 2)))
    :minimum(_) | :maximum(_) | :limits(_, _) | :deviations(_, _, _) =>
      distances.all(distance => distance.is_below(step))
    // A margin that's the same on both sides can cost one of the limits another step.
    :plus_minus(_, _) => distances.any(distance => distance.is_below(step))
      and distances.all(distance => distance.is_below(step.scaled(times: 2)))
  }
}

// 100 +10/-0 mm and 110 +0/-10 mm have the same limits, but not the same size.
fn has_other_size(source: Measurement, typed: Measurement) -> Bool {
  claim result == not has_same_size(source, typed) by { unfold has_same_size(source, typed) }

  (some(original), some(size)) = (source.basic_size(), typed.basic_size()) else return false
  typed.step().is_at_most(source.unit.convert(original, typed.unit).distance_to(size))
}

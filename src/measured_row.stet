// A row with a measurement: what the writer entered, and what follows from it.
import ./agreement { has_far_off_figure, is_sound_override, is_stale_value }
import ./conversion { convert_each, convert_plus_minus }
import ./fidelity { best_precision }
import ./flags { Flag, check_each_conversion, check_each_override, is_error }
import ./partner_form { PartnerForm }
import ./precision { Notation, Precision }
import ./units { System, Unit, usual_partner }
import ./value { Value, typed_value_has_room }

// What the writer chose. `unit` and `precision` are the partner column's, and an override is
// printed there in place of the conversion. `other_precision` is the one that the row last had in
// the notation that isn't in use, or none if it hasn't been in that notation yet.
pub data Entry {
  name: Text,
  source: Value,
  unit: Unit,
  precision: Precision,
  other_precision: Precision? = none,
  partner_form: PartnerForm = :usual,
  override: Value? = none,
}
  where unit.is_partner_of(source.unit())
    and other_precision?.notation() != precision.notation()
    and partner_form.suits(source)

pub spec fn Entry.could_be_typed(self) -> Bool {
  @source.could_be_typed() and (@override else @source).could_be_typed()
}

pub fn Entry.new(name: Str, source: Value) -> Entry {
  unit = usual_partner(source.unit())
  Entry { name, source, unit, precision: best_precision(source.parts, unit, :decimals) }
}

// The writer's choices are kept for as long as they suit the source. An override is always kept,
// so that it's flagged if it no longer agrees.
pub fn Entry.revised(self, name: Str, source: Value) -> Entry {
  claim result.name == name and result.source == source and result.override == @override
  claim result.partner_form == if source.is_plus_minus() { @partner_form } else { :usual }

  partner_form = @partner_form.kept_for(source)
  if @unit.is_partner_of(source.unit()) {
    Entry { ..self, name, source, partner_form }
  } else {
    Entry { ..Entry(name, source), partner_form, override: @override }.adjusted(:best_fit)
  }
}

pub type Adjustment = next_unit | other_notation | other_form | finer | coarser | best_fit

pub fn Entry.adjusted(self, adjustment: Adjustment) -> Entry {
  // **No drift.** Nothing that's done to the partner column reaches the source or the override.
  claim result.source == @source and result.override == @override
  claim (result.precision.notation() != @precision.notation()) == (adjustment == :other_notation)

  // **Only one key switches the form,** on a source with ±, and it changes nothing else.
  claim (result.partner_form != @partner_form)
    == (adjustment == :other_form and @source.is_plus_minus())
  claim if adjustment == :other_form {
    result == Entry { ..self, partner_form: result.partner_form }
  }

  var unit = @unit, precision = @precision, other_precision = @other_precision
  var partner_form = @partner_form
  match adjustment {
    :next_unit => unit = next_partner(@source.unit(), unit)
    :other_notation => {
      precision = @other_precision else @best_precision_in(precision.notation().other())
      other_precision = @precision
    }
    :other_form => partner_form = partner_form.other().kept_for(@source)
    :finer => precision = precision.finer() else precision
    :coarser => precision = precision.coarser() else precision
    :best_fit => precision = @best_precision_in(precision.notation())
  }

  Entry { ..self, unit, precision, other_precision, partner_form }
}

fn Entry.best_precision_in(self, notation: Notation) -> Precision {
  @partner_form.best_precision(@source, @unit, notation)
}

fn next_partner(source: Unit, current: Unit) -> Unit {
  partners = source.partners()
  position = partners.find(current) else panic("an entry's unit is a partner of its source's")
  partners[(position + 1) % partners.size]
}

pub type MeasuredRow {
  pub readonly entry: Entry,
  pub readonly converted: Value,
  pub readonly flag: Flag?,
}
  // So every row can be saved as text, and read back.
  claim @entry.could_be_typed()

  // **No drift.** The converted figures always come straight from the source.
  claim if @entry.partner_form is :plus_minus {
    @converted.parts == [convert_plus_minus(@entry.source.parts[0], @entry.unit, @entry.precision)]
  } else {
    @converted == convert_each(@entry.source, @entry.unit, @entry.precision)
  }

  claim @converted.unit() == @entry.unit
  claim if @entry.partner_form is :plus_minus { @converted.is_plus_minus() }

  // The flag depends on nothing but the row's figures.
  claim @flag == flag_for(@entry, @converted)
  claim if @entry.override is some(typed) {
    @flag == check_each_override(
      @entry.source,
      typed,
      convert_each(@entry.source, @entry.unit, @entry.precision),
    )
  }

  // **Vanished ranges are flagged,** and nothing else is flagged as one.
  claim (@flag == :needs_precision) == (@entry.override else @converted).has_no_room()

  // **Unsafe limits are errors,** whether they were converted or typed.
  claim is_error(@flag) or (@entry.override else @converted).is_within(@entry.source)

  // **No converted figure is far off without a flag.**
  claim if @entry.override is none and has_far_off_figure(@entry.source, @converted) {
    @flag is not none
  }

  // **A stale override is flagged,** however its source came to change.
  claim (@flag == :stale_override)
    == (@entry.override is some(typed) and is_stale_value(@entry.source, typed))
  claim if @entry.override is some(typed) {
    is_error(@flag) == not is_sound_override(@entry.source, typed)
  }

pub fn MeasuredRow.new(take entry: Entry) -> MeasuredRow {
  proved require entry.could_be_typed()
  claim result.entry == entry

  converted = entry.partner_form.convert(entry.source, entry.unit, entry.precision)
  proof if entry.override is some(typed) { typed_value_has_room(typed) }
  flag = flag_for(entry, converted)
  MeasuredRow { entry, converted, flag }
}

fn flag_for(entry: Entry, converted: Value) -> Flag? {
  if entry.override is some(typed) {
    entry.partner_form.check_override(entry.source, typed, converted, entry.precision)
  } else {
    check_each_conversion(entry.source, converted, entry.precision)
  }
}

// **At its best precision, a converted ± is never false precision.**
pub proof fn best_plus_minus_has_no_false_precision(before: Entry, best: MeasuredRow) {
  require before.partner_form is :plus_minus,
    before.override is none,
    best.entry == before.adjusted(:best_fit)

  claim best.flag != :false_precision
}

// **A look changes nothing.** Switching notation and back gives the same figures and flag.
pub proof fn switching_back_restores_the_row(before: MeasuredRow, back: MeasuredRow) {
  require back.entry == before.entry.adjusted(:other_notation).adjusted(:other_notation)

  claim back.partner() == before.partner() and back.flag == before.flag
}

// **Nor does a look at the other form.**
pub proof fn switching_form_twice_restores_the_row(before: MeasuredRow, back: MeasuredRow) {
  require back.entry == before.entry.adjusted(:other_form).adjusted(:other_form)

  claim back.entry == before.entry and back.partner() == before.partner()
  claim back.flag == before.flag
}

// **An override is shown and flagged alike under either form.**
pub proof fn override_hides_the_form(before: MeasuredRow, after: MeasuredRow) {
  require before.entry.override is not none, after.entry == before.entry.adjusted(:other_form)

  claim after.partner() == before.partner() and after.flag == before.flag
}

// The figures for the partner column, or none if its range has vanished.
pub fn MeasuredRow.partner(self) -> Value? {
  claim if result is some(shown) { not shown.has_no_room() }
  claim @has_error() or (result is some(shown) and shown.is_within(@entry.source))

  if @flag == :needs_precision { none } else { @entry.override else @converted }
}

pub fn MeasuredRow.has_error(self) -> Bool { is_error(@flag) }

pub fn MeasuredRow.is_source_in(self, system: System) -> Bool {
  @entry.source.unit().system == system
}

// What stands in that system's column.
pub fn MeasuredRow.value_in(self, system: System) -> Value? {
  if @is_source_in(system) { @entry.source } else { @partner() }
}

// Which rows stop an export, and why the others are fit to publish. Only claims use this.
import ./agreement { is_sound_override }
import ./conversion { no_bad_part_passes_in_print }
import ./fraction { Fraction }
import ./measured_row { MeasuredRow }
import ./row { Row }
import ./value { Value }

// The four errors are written out, so that a slip in how the code finds a row's is caught.
pub spec fn stops_an_export(row: Row) -> Bool {
  row is :measured(measured)
    and measured.flag
      is some(:needs_precision | :unlike_source | :unsafe_override | :stale_override)
}

// This goes by the figures, and not by any flag.
pub spec fn is_fit_to_publish(row: Row) -> Bool {
  :measured(measured) = row else return true
  (source, partner) = (measured.entry.source, partner_of(measured))
  not partner.has_no_room()
    and partner.is_within(source)
    and (measured.entry.override is none or is_sound_override(source, partner))
}

pub spec fn partner_of(row: MeasuredRow) -> Value { row.entry.override else row.converted }

// **An exported partner is safe as it's printed,** figure by figure.
pub proof fn exported_partner_is_safe(row: MeasuredRow, index: Size, actual: Fraction) {
  require not stops_an_export(:measured(row)), index < row.entry.source.parts.size

  spec source = row.entry.source.parts[index]
  spec partner = partner_of(row).parts[index]

  claim if partner.wording().allows(partner.unit, actual.exact()) {
    source.wording().allows(source.unit, actual.exact())
  } by {
    no_bad_part_passes_in_print(actual, partner, source)
  }
}

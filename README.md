# dualspec

dualspec is a full-screen terminal program for technical writers whose manuals give each measurement
in both metric and inch-based units. You type each value once, in either system. That is the row's
*source*, and the program works out its *partner* in the other system. It rounds limits in the safe
direction, flags misleading precision and checks any figure that you type by hand. When the table is
ready, you export it as plain text or Markdown.

## Your first table

Build the program, and start it with the name of a file to keep the table in:

    stet build
    tmp/main pump.json

A new file gives an empty table. Type each of these lines from left to right. Enter is the key.

| Type | What it does |
|-|-|
| `a`, `Height`, Enter, `412 mm max`, Enter | This adds a maximum. |
| `a`, `Shaft`, Enter, `25 +-0.1 mm`, Enter | This adds a size with a tolerance. |
| `a`, `Outlet`, Enter, `3/8 in`, Enter | This adds a size whose source is in inches. |
| `a`, `Temperature`, Enter, `-10 to 40 C`, Enter | This adds a range. |
| `x`, Enter | This exports the table under the name that's offered, `specifications.txt`. |
| `q` | This quits. |

The working folder now has `specifications.txt`, which reads:

    Specifications

    Item         Metric          Inch-based
    -----------  --------------  ------------------
    Height       412 mm max *    16.22 in max
    Shaft         25 ±0.1 mm *    0.981 to 0.988 in
    Outlet         9.5 mm           3/8 in *
    Temperature  -10 to 40 °C *  14 to 104 °F

    * Source value. The other figure in its row is derived from it.

The table is saved as you work, so the same command opens it again. If a save fails, as it does once
something else has changed the file, your work is kept in a recovery copy in the working folder, such
as `pump.recovered-1.json`. The screen names the copy, and it opens like any table.

## Values

| Kind | Type it as | Its partner is rounded |
|-|-|-|
| Nominal size | `25 mm`, `1 3/8 in`, `1-3/8"` | to the nearest |
| Maximum | `40 C max`, `<= 5 kg` | downward |
| Minimum | `2.5 bar min`, `>= 3 ft` | upward |
| Range | `18 to 22 Nm`, `25 +-0.1 mm`, `25 +0.2/-0 mm` | inward, as two limits |
| Range with ±, after `p` | `20 +-0.25 mm` | its size to the nearest, and its tolerance inward |
| Dimensions | `120 x 80 x 40 mm max`, `8 1/2" × 11"` | figure by figure, as each would be alone |

A fraction has to be in lowest terms, and above 0 and below 1 apart from its sign and any whole part.
So `8/16 in`, `5/4 in` and the pair `30/50 psi` are refused, in a source or an override. Two values
need two rows or a range.

On a row whose source is written with ±, `p` switches the partner between `0.7776 to 0.7972 in` and
`0.7874 ±0.0098 in`. The tolerance is the widest that stays within the source's limits, so it can be
smaller than the nearest figure. `25 ±0.1 mm` gives `0.984 ±0.003 in`, since ±0.004 would allow too
much. That tolerance is off by over a tenth, so it's flagged as too coarse. `p` changes no precision,
but `b` then gives `0.9843 ±0.0038 in`, with no flag: a ± gets the extra digits that it needs, and they
aren't false precision. The row keeps its choice for as long as its source has a ±. An override is
printed in place of either form.

Dimensions are two or three lengths above zero. They share one unit, one precision and any min or max.
Their row gets the worst of their flags, but has false precision only if every figure does.

These are the units. A partner can have any unit that's across from its source's.

| Metric | Inch-based |
|-|-|
| µm, mm, cm, m, km | mil, in, ft, yd, mi |
| mm², cm², m² | in², ft² |
| mL, L | in³, US fl oz, US gal |
| g, kg | oz, lb |
| N, kN | lbf |
| N·m | lbf·in, lbf·ft |
| kPa, bar, MPa | psi |
| °C | °F |
| L/min, m³/h | US gal/min, ft³/min |
| m/s, km/h | ft/s, mph |
| kW | hp, of 550 lbf·ft a second |

Plain spellings such as `um`, `mm2`, `ft-lb`, `F`, `m3/h`, `gpm` and `cfm` work too, and so do most
capitals, such as `KG`, `KN` and `N-M`. But `G`, `ML`, `NM` and `kn` are refused, since they can mean
g-force, megaliters, nautical miles and knots. Write `g`, `mL`, `Nm` or `kN`. `40 L/min` is a nominal
flow, and `40 L/min min` is a minimum.

## Headings and text rows

`h` adds a heading. `w` adds an item and its text, for what's the same in both systems:

    Item        Metric                  Inch-based
    ----------  ----------------------  -------------------------
    Size
    Case        120 × 80 × 40 mm max *  4.72 × 3.14 × 1.57 in max
    Mass          2 kg *                4.4 lb

    Electrical
    Supply      230 V, 50 Hz            230 V, 50 Hz

A text is never converted, and can't have a `*`. One that would be accepted as a source, such as
`1.5 kW`, gets a warning. A measurement inside a longer text, such as `3 m, PVC`, isn't noticed.

## Keys

| Key | Action |
|-|-|
| ↑ ↓, `n` | Select a row, or the next one that's flagged |
| `a`, `e` or Enter, `d` | Add, edit or delete a row |
| `h`, `w` | Add a heading, or a text row |
| `[` `]` | Move the row up or down |
| `o` | Override the partner figure by hand, or clear the override |
| `u` | Switch to the next partner unit |
| `f` | Switch between decimals and workshop fractions, from 1/2 to 1/128. Each keeps its own precision |
| `p` | Switch between two limits and size ± tolerance, if the source is written with ± |
| `+` `-`, `b` | More or less precision, or the best for the source's digits and the partner's form |
| `s`, `t` | Swap the two columns, or change the title |
| `x` | Export to the working folder, as plain text (.txt) or Markdown (.md) |
| `z`, `q` | Undo, or quit |

In a dialog, Enter accepts and Esc cancels. Alt-B and Alt-F move by a word, and Alt-D deletes one. No
Alt key closes a dialog, changes the table or quits.

## Flags

| Flag | Meaning | Stops an export |
|-|-|-|
| needs precision | The range vanishes under rounding | yes |
| unsafe override | The override allows values that the source doesn't | yes |
| stale override | The override isn't a fair rounding of the source | yes |
| unlike source | The override is another kind of value, has too many or too few dimensions, or its unit doesn't suit | yes |
| rough override | It's a fair rounding, but could hide a revision, as 4 in for 100 mm | no |
| too coarse | Rounding has moved the value far, as 1 in for 30 mm | no |
| false precision | The source can't support these digits, as 3.937 in for 100 mm | no |
| unconverted | A text row's whole text is a measurement | no |

The first four are errors, and the rest are warnings. NOTES.md has the thresholds.

## What to watch for

These are limits of today's program.

- A pair such as `16/25 bar` can't be told from a fraction, so it's read as one, with no flag.
- A temperature is always a reading, so a rise of `40 C max` gives `104 °F max`, and not 72.
- A unit with two meanings gets one of them. `g` is grams, and `oz` is a mass. `mM`, `µM` and `nM` are
  read as mm, µm and N·m, and `L.min` is a minimum volume.
- A text that wouldn't be accepted as a source, such as `10-20 mm`, goes out unconverted with no flag.
- An edit keeps the row's precision, so `10 m` revised to `10.15 m` stays `33 ft` until you press `b`.
- Both ends of an override's range are judged at the finer one's digits. So on `0.5 to 25 bar`, the
  override `7.3 to 362 psi` is stale, though `7.3 to 362.5 psi` agrees.
- The window needs 16 lines to show a row.

## What's proved, and what's only tested

`stet prove` proves these for every table:

- A source that's typed just as the table prints it is read as the figures and the unit that it states.
- A converted maximum is never above its source, and a converted minimum is never below it. So a part
  that meets the converted limits, as they're printed, meets yours. That goes for a range, a ± and each
  of a set of dimensions too.
- Each converted figure comes straight from its source, and is the closest one at its precision, in
  its direction. The tolerance of a ± is the widest that's safe.
- Switching the partner's unit, notation, precision or ± never changes your source or your override.
- In a row with no override, a range that vanishes under rounding is an error, and a figure that's off
  by a tenth of its exact value or more is flagged, unless it's a temperature or should be zero.
- An override is an error if it allows more than its source does, or if it doesn't agree with its
  source by the rules in NOTES.md.
- A table is refused an export for its flags exactly when some row has an error.
- An export has every row, in order. A measurement has its source, marked with `*`, in its own system's
  column, and its partner, unmarked, in the other.
- A table that the program saves reads back the same.

The proofs rely on Stet's libraries, and say nothing of a run that crashes or runs out of memory.

You rely on tests for the rest:

- The units' sizes and symbols, and the 32 in °F, are only tested. The proofs take them as given.
- Spellings of a unit other than its symbol, such as `C` or `Nm`, are only tested. So are tidying what
  you paste and refusing text that's unclear.
- Finding the other warnings, choosing the best precision and the advice under a row are only tested.
- The screen, the keys, the dialogs and undo are only tested, and so is how an export is laid out.
- When a save is made, which file is written, and what happens if a disk fails or someone else changes
  the file are only tested. So are recovery copies.

`stet test --scripts` runs the tests.

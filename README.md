# dualspec

A full-screen table for technical writers who give each measurement in both metric and inch-based
units. You enter the source value. It converts that with exact fractions, rounds limits in the safe
direction, flags misleading precision and checks the figures that you type by hand.

    stet build
    tmp/main pump.json

The file is created if it's missing, and is saved as you work. Press `a`, and type an item's name,
Enter, its source value and Enter. Add the four starred values below, and `x` exports this:

    Specifications

    Item         Metric          Inch-based
    -----------  --------------  ------------------
    Height       412 mm max *    16.22 in max
    Shaft         25 ±0.1 mm *    0.981 to 0.988 in
    Outlet         9.5 mm           3/8 in *
    Temperature  -10 to 40 °C *  14 to 104 °F

    * Source value. The other figure in its row is derived from it.

If a save fails, as it does once something else has changed the file, your work is kept in a recovery
copy in the working folder, such as `pump.recovered-1.json`. The screen names it, and it opens like
any table.

## Values

| Kind | Type it as | Its partner is rounded |
|-|-|-|
| Nominal size | `25 mm`, `1 3/8 in`, `1-3/8"` | to the nearest |
| Maximum | `40 C max`, `<= 5 kg` | downward |
| Minimum | `2.5 bar min`, `>= 3 ft` | upward |
| Range | `18 to 22 Nm`, `25 +-0.1 mm`, `25 +0.2/-0 mm` | inward, as two limits |
| Range with ±, after `p` | `20 +-0.25 mm` | its size to the nearest, and its tolerance inward |
| Dimensions | `120 x 80 x 40 mm max`, `8 1/2" × 11"` | figure by figure, as each would be alone |

A fraction has to be in lowest terms, and above 0 and below 1 apart from its sign and any whole part.
So `8/16 in`, `5/4 in` and the pair `30/50 psi` are refused, in a source or an override. Two values
need two rows or a range. **A pair such as `16/25 bar` can't be told from a fraction,** and is read as
one, with no flag.

On a row whose source is written with ±, `p` switches the partner between `0.7776 to 0.7972 in` and
`0.7874 ±0.0098 in`. The tolerance is the widest that stays within the source's limits, so it can be
smaller than the nearest figure. `25 ±0.1 mm` gives `0.984 ±0.003 in`, since ±0.004 would allow too
much. That tolerance is off by over a tenth, so it's flagged as too coarse. `p` changes no precision,
but `b` then gives `0.9843 ±0.0038 in`, with no flag: a ± gets the extra digits that it needs, and they
aren't false precision. The row keeps its choice for as long as its source has a ±. An override is
printed in place of either form.

Dimensions are two or three lengths above zero. They share one unit, one precision and any min or max.
Their row gets the worst of their flags, but has false precision only if every figure does.

| Metric | Inch-based |
|-|-|
| µm, mm, cm, m, km | mil, in, ft, yd, mi |
| mm², cm², m² | in², ft² |
| mL, L | in³, US fl oz, US gal |
| g, kg | oz, lb |
| N, kN | lbf |
| N·m | lbf·in, lbf·ft |
| kPa, bar, MPa | psi |
| °C | °F |
| L/min, m³/h | US gal/min, ft³/min |
| m/s, km/h | ft/s, mph |
| kW | hp, of 550 lbf·ft a second |

Plain spellings such as `um`, `mm2`, `ft-lb`, `F`, `m3/h`, `gpm` and `cfm` work too, and so do most
capitals, such as `KG`, `KN` and `N-M`. But `G`, `ML`, `NM` and `kn` are refused, since they can mean
g-force, megaliters, nautical miles and knots. Write `g`, `mL`, `Nm` or `kN`. `g` always means grams,
and never g-force. `40 L/min` is a nominal flow, and `40 L/min min` is a minimum.

## Headings and text rows

`h` adds a heading. `w` adds an item and its text, for what's the same in both systems:

    Item        Metric                  Inch-based
    ----------  ----------------------  -------------------------
    Size
    Case        120 × 80 × 40 mm max *  4.72 × 3.14 × 1.57 in max
    Mass          2 kg *                4.4 lb

    Electrical
    Supply      230 V, 50 Hz            230 V, 50 Hz

A text is never converted, and can't have a `*`. One that would be accepted as a source, such as
`1.5 kW`, gets a warning. A measurement inside a longer text, such as `3 m, PVC`, isn't noticed.

## Keys

| Key | Action |
|-|-|
| ↑ ↓, `n` | Select a row, or the next one that's flagged |
| `a`, `e` or Enter, `d` | Add, edit or delete a row |
| `h`, `w` | Add a heading, or a text row |
| `[` `]` | Move the row up or down |
| `o` | Override the partner figure by hand, or clear the override |
| `u` | Switch to the next partner unit |
| `f` | Switch between decimals and workshop fractions, from 1/2 to 1/128. Each keeps its own precision |
| `p` | Switch between two limits and size ± tolerance, if the source is written with ± |
| `+` `-`, `b` | More or less precision, or the best for the source's digits and the partner's form |
| `s`, `t` | Swap the two columns, or change the title |
| `x` | Export to the working folder, as plain text (.txt) or Markdown (.md) |
| `z`, `q` | Undo, or quit |

In a dialog, Enter accepts and Esc cancels. Alt-B and Alt-F move by a word, and Alt-D deletes one. No
Alt key closes a dialog, changes the table or quits.

## Flags

| Flag | Meaning | Stops an export |
|-|-|-|
| needs precision | The range vanishes under rounding | yes |
| unsafe override | The override allows values that the source doesn't | yes |
| stale override | The override isn't a fair rounding of the source | yes |
| unlike source | The override is another kind of value, has too many or too few dimensions, or its unit doesn't suit | yes |
| rough override | It's a fair rounding, but could hide a revision, as 4 in for 100 mm | no |
| too coarse | Rounding has moved the value far, as 1 in for 30 mm | no |
| false precision | The source can't support these digits, as 3.937 in for 100 mm | no |
| unconverted | A text row's whole text is a measurement | no |

NOTES.md has the thresholds.

## What's proved, and what's tested

### Proved

**Converting**

- A converted maximum is never above its source, and a converted minimum is never below it. So
  nothing that meets the converted limits breaks the source's.
- Each converted figure is the closest one at its precision, in its direction.
- That goes for a ± partner too. The limits that it states are within the source's, its size is the
  nearest figure, and its tolerance couldn't be one step wider.
- A row's converted figures always come straight from its source. Switching the partner's unit,
  notation or precision leaves the source and any override as they were.
- Switching between decimals and fractions, and straight back, gives the same figures and flag.
- So does switching between two limits and ±, and back. That switch leaves the row's other settings
  alone, and does nothing unless its source has a ±.
- A row keeps its choice of ± when its unit, notation or precision changes. An edit keeps the choice
  if the source still has a ±, and otherwise forgets it.
- A row is flagged as needing precision exactly when the ends of its partner range meet or cross.
- A row with no override is flagged if a converted figure is off by a tenth of its exact value or
  more. For a ± that's its size, its tolerance and both of its limits. That leaves out temperatures,
  and a size or limit of zero.
- After `b`, a ± partner with no override isn't flagged as false precision. That `b` finds the right
  precision, and that no other is let off, is only tested.
- Each figure of a set of dimensions is converted as it would be alone, so the same rules hold for it.

**Printing and typing**

- Printed digits have exactly their figure's value, as a decimal or as a fraction. So the safe
  direction holds for the limits as they're printed, and that text reads as those limits.
- A typed size, minimum, maximum or tolerance, in each form under Values, is read as the figures and
  limits that it states. It's accepted if it has a unit's symbol, its fractions follow the rule there
  and, for a range, it has some width. That covers deviations only if both have a sign, as in
  `25 +2/-0 mm`, or both are whole numbers, as in `25 +2/0 mm`.
- A fraction that's accepted is printed with the whole part, numerator and denominator that were typed.
- Dimensions that are accepted have the figures that were typed, in order, and the min or max that was
  typed. Their unit is the last one, if that's a symbol. They're two or three lengths above zero.
  They're accepted if they're typed as the table prints them.

**Overrides**

- An override that allows more than its source's limits is always an error.
- One that doesn't agree with its source, by the rules in NOTES.md, is flagged as stale unless it has
  another error. That checks the 25 of `25 ±0.1 mm` as well as its limits. Nothing else is flagged as
  stale. An edited row keeps its override, to be checked.
- One that's safe, agrees, and is of the source's kind in a partner unit is never an error.
- On a row with an override, switching between two limits and ± changes neither the figures that are
  shown nor the flag.
- An override of dimensions is an error exactly if it has another number of figures than its source,
  or one of them would be an error against the source's figure in its place.

**Exporting**

- An export's table has its columns' titles, and a line for each row in order. Under each system's
  title is a measurement's source with the mark, or else its override or conversion with no mark.
- A heading leaves both of those cells empty. It's bold in Markdown, and follows an empty line in
  plain text unless it's first. A text is in both cells, with no mark added, and no text has a `*`.
- Apart from the spaces around them, a row's cells depend on no other row.
- In a row with no error, no part that meets the partner's printed limits breaks the source's printed
  limits. For dimensions, that's figure by figure.
- That table is what's written to the file.
- A table is refused an export for its flags exactly when some row has one of the four errors under
  Flags. So no vanished range is exported, nor an override that's unsafe, stale or unlike its source,
  and no warning stops an export. That `x` exports the table on the screen is only tested.

**Saving**

- A saved table is never refused, and reads back the same: its title, its order of columns, its
  headings and text rows, and each measurement's name, source, unit, both precisions, choice of ±,
  override, figures and flag.
- A save writes the table as it is now, and counts as done only once the write has succeeded. Noticing
  that a save is due is only tested.
- When the screen closes, there's a last try to save, unless the program crashes or is killed outright.
  A save that fails is followed by a try to keep a recovery copy. Whether that succeeds is only tested.

### Where the proofs stop

They cover calls that return, and say nothing of one that panics or runs out of memory. They rely on
the claims of Stet's libraries, for big numbers, text and JSON.

These are only tested:

- The units' sizes, symbols and systems, the 32 in °F, and the titles of the two systems, which the
  proofs all take as given. Also which way a tie is rounded.
- Spellings of a unit other than its symbol, such as `C`, `Nm` or `"`, and refusing `G`, `ML`, `NM`
  and `kn`.
- Tidying typed text before it's read. That's only done if it has extra spaces, a `*`, or a character
  that's neither ASCII nor printed by the table, such as `−`, `–` or `≤`.
- That a comma, a hyphen between a range's ends and other unclear text are refused, and with which
  message.
- That dimensions are accepted in other spellings, and that mixed units are refused.
- How an export's columns line up, the rule below their titles, and how its title, names, headings and
  texts are trimmed, escaped and kept to one line.
- Finding rough overrides, the other warnings about precision and unconverted texts, and choosing the
  best precision. Also which warning a set of dimensions gets.
- That adding, editing, moving or deleting a heading or a text row leaves the other rows as they were.
- That a row keeps both precisions through other keys, edits and undo.
- That undo brings back a row's choice of ±, and that a table with no ± partner is saved and exported
  as it was before there was a `p`.
- That the advice under a row clears its flag about precision, and never gives up a ±.
- The screen and its marks, and that it shows no vanished range. Also undo, and that each key and
  dialog makes the right change to the right row.
- That no Alt key closes a dialog, changes the table or quits, and that typing in a dialog changes no
  row until it's accepted.
- Which file is written, asking before one is replaced, and that an export spares the table's own.
- When a save is made, that it succeeds, and what a crash, a failing disk or a second writer does to it.
- A recovery copy's name, that it has the latest work, and that it overwrites nobody's file.
- That a path is either refused at the start, as `sheets/.` is, or keeps the work that's done under it.

That a row's partner unit suits its source, that its two precisions are in different notations, and
that only a source with ± has a ± partner, is checked at run time.

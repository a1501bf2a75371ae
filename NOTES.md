# Notes

## What must always hold
1. A converted maximum is never above my maximum, and a converted minimum is never below my minimum.
   So a part that meets the converted limits meets mine. That goes for the limits of a ± too.
2. A converted figure is as close to my value as its precision and rule 1 allow.
3. Switching units, notation, precision or the choice of ± never changes my source value or my
   override. Switching back gives the figures and the flag that I had before, even if I quit and reopen
   in between.
4. A range that vanishes under rounding is flagged as needing more precision, and is never printed.
   It has vanished if its rounded ends meet or cross.
5. A hand-typed figure that allows more than the source does, or no longer agrees with it, is
   flagged, and is never exported. That goes for a tolerance's size, as well as its limits.
6. Every exported measurement shows which of its figures is the source. A text has no such mark.
7. My work isn't lost, and survives a failed save wherever the working folder can be written. No file
   is overwritten without my say, even to keep my work.
8. Temperatures and zeros aside, no converted figure is off by a tenth of its exact value or more
   without a flag. That goes for the tolerance of a ± too.
9. A table is refused an export for its flags exactly when some row has an error. A warning doesn't
   stop an export.
10. Every figure of a set of dimensions is as safe, as close and as strictly checked for errors as it
    would be alone.
11. A heading or a text row never changes another row's figures, flag or source mark.
12. Every table that the program has ever saved reopens as I left it.
13. No fraction that I type is printed with other numbers.
14. Nothing that I press while typing in a dialog changes a row until I confirm it. An Alt key never
    closes a dialog, changes the table or quits.

## Other rules

### Typing
- Commas in numbers are refused, and so is a hyphen between a range's ends, since both can be misread.
  A typed range needs some width.
- The upper deviation comes first. A lower one with no sign is positive, so `25 +0.2/0.1 mm` is 25.1 to
  25.2 mm, and `25 +2/1 mm` is 26 to 27 mm. If there are two slashes the first is a fraction's, so
  `1 +2/1/2 in` is refused. Write `1 +2/+1/2 in`.
- `0...10 bar` and `max.5 mm` are refused, since their last point may or may not be a decimal point.
- A unit's case and punctuation are ignored, unless they make another unit. So a digit that stands
  apart (`5 ft 2`, `25 mm*2`), a one-word symbol that's split (`m·m`, but not `p.s.i.`), a stray
  degree sign (`°N`) and another prefix (`nm`, `Mm`, `Ml`, `mPa`) are refused. `G`, `ML`, `NM` and `kn`
  are refused even with a point or a `*` beside them, and the message gives the spelling to use.
- A `min` after a slash is minutes, even with a space between them, so `40 L / min` is a nominal flow.
- The unit of dimensions comes last, or follows every figure. An override that's written as dimensions
  has a source's rules, so one with four figures or a zero is refused as it's typed, and so is `2 x 5`
  in a row of masses.
- A blank heading or text is refused. It's blank if it has only spaces and characters that are printed
  as spaces. Any row's item may be blank.

### Precision
- A source's *resolution* is the step of its most precise figure. That's at most 1/64 if it has a
  fraction, and at most a quarter of a range's width. Every digit counts, so 1200 mm is good to 1 mm.
  Except for a temperature, it's also at most a tenth of a nominal size or of each limit, ignoring signs
  and leaving out a zero. For a range that's its two ends, however it's written.
- The *best* precision is the coarsest that's as fine as the resolution. A new row and `b` choose it,
  and so does `f` for a notation that the row hasn't had yet. Each dimension has its own resolution,
  and the row's best precision is the finest of the figures' own.
- While a row has the choice of ±, even under an override, its best precision is the first, from that
  one to finer ones, at which the ± is neither vanished nor too coarse. If no workshop fraction will do,
  the best fraction is the same as for two limits.
- `+`, `-` and `b` change only the precision of the notation in use. `u` keeps both notations'
  precisions, and undo puts both back. An edit of the source keeps both too, unless it needs another
  partner unit. Then the row starts again at the best decimals, which are a ±'s if it keeps that choice.
- A nominal size, or the size of a ±, that's halfway between two figures rounds away from zero.

### Flags
- False precision is a step over ten times finer than the resolution. Whole numbers are let off, and
  so are exact conversions that aren't padded with zeros, and a converted ± at its best precision.
- A figure is too coarse if it has moved by at least the resolution and by over 2%, or if its range
  has lost over half of its width. A ± partner is too coarse if the limits that it states are, or if
  its size or its tolerance breaks rule 8. It has vanished if no tolerance is left.
- From the worst, the flags of dimensions are unlike source, unsafe, stale, rough and too coarse.
- The keys that a row's advice names, pressed in order, clear a flag about the column's precision.
  The advice never names `p`.

### Overrides
- An override takes its row's unit, and its min or max, if it gives none. It keeps its own unit and
  digits when the column's change.
- An override is judged at the digits that were typed: a size within half a step, and a limit within
  one step on the safe side. One limit of a ± may be within two. One that's too coarse is stale. Each
  dimension is judged at its own digits, against the source's figure in the same place.
- If a source and its override both have a size with ± or deviations, the override's has to be less
  than that one step from the source's exact size. If either is two limits, only the limits count.
- An override is rough if it's off by at least the resolution, and isn't what the column would show.
  For a range that means the two limits, so `p` never changes an override's flag.

### The screen and exports
- On a heading or a text row, `o`, `u`, `f`, `+`, `-` and `b` do nothing, and leave nothing to undo.
  Nor does `p`, on any row whose source isn't written with ±.
- Deleting a heading leaves the rows under it.
- Undo goes back to the start of the session.
- On the screen a heading has its whole line, and the columns may cut dimensions short. The details
  begin with the selected row's item, on up to two lines, and show every figure, an override's too.
- Esc and another key that are read within 50 ms are that key with Alt. So are two that were both typed
  while a slow save held up the screen. Esc twice is always two keys, so Alt-Esc counts as Esc.
- In Markdown a heading is bold. A text starts at its column's left edge, and plays no part in lining
  up digits.

### Files
- A row's flag is worked out when its file is opened. A row with no `other_step` hasn't had the other
  notation yet, and one whose source has no ± forgets that choice.
- A file that was edited by hand is refused, with the row and the reason, if it has a source, override,
  heading or text that would be refused as it's typed, such as `8/16 in`. So is one in which a row's
  `step` and `other_step` are in the same notation. A row's partner unit may be spelled loosely, even
  as `ML`.
- A failed save is tried again. While saves fail, one recovery copy follows each change, and every way
  of ending. If someone else changes or removes it, another is started. So is one when saves fail again
  after a success.
- A copy's name is the table's without any `.json`, then `.recovered-`, the lowest free number and
  `.json`. The table's part is cut short if the whole would be over 255 bytes. No copy is deleted.
- A table that's still unsaved on quitting makes the exit code 1. The last message names its copy. If
  that can't be written either, the table is printed as JSON, and no notice or message names a copy.
- A new table gets its file at its first change, or when an export is tried. An export can't take the
  table's place, even through a link. If the table's path is a link to nothing and no file can be made,
  the name that the link ends in is refused.
- A path whose last part is `.` or `..`, even with slashes after it, is refused as a folder before the
  screen opens. The exit code is 1.
- A link in the working folder that leads out of it can't be opened. Give the table's real path.

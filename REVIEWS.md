# Reviews

## 2027-01-08, at ce05bbd

A second look, where the review at 2aeee93 didn't go. No new bug, and five more points for the owner.
No code has changed since that review, so all that it found is still open.

I drove the built program in a terminal, and tried:
- 300 sessions of 500 random keys, against a separate exact model of the rules. They mixed all the
  units, dimensions, overrides, headings, texts, edits, moves, `n` and undo. Each of about 16,000
  measurements had the model's figures and flag, warnings included, and the same after reopening.
- A limit on file size, standing in for a full disk, during a save and an export. The old files stayed
  whole, the screen said so, and the unsaved table was printed on quitting.
- Signals, Ctrl-C in a dialog, and Ctrl-Z followed by `fg`, `kill` or closing the terminal, each just
  after an edit. The edit was saved every time.
- A working folder that's renamed or removed, a table outside it, file names of 255 bytes or not in
  UTF-8, links and a folder in the recovery copy's place, and pipes in place of the terminal.
- Hand-edited files with unknown or repeated fields or control codes, invisible characters in names and
  sources, and function and Alt keys.
- Large tables. Moving a row takes 2 ms with 10,000 rows. With 100,000 it takes 77 ms, and 1,000 moves
  hold 950 MB for undo.

I didn't try a disk that's really full, or a user who lacks permission to write.

### For the owner to decide

1. **An Alt key in a dialog throws away what was typed, and acts on the selected row.** Alt with a
   letter is taken as Esc and then that letter, so that a quick Esc works. Press `a`, type
   `Shaft diameter`, and press Alt-D, which deletes a word in a shell. The dialog closes, and the row
   that was selected is deleted. Alt-B resets that row's precision, and Alt-F switches it to fractions.
   Some terminals send those two for Option-← and Option-→. Nothing is said, and the change is saved,
   though `z` undoes it. Should Alt keys be ignored in a dialog?
2. **A fair override of a range is called stale if its ends have different decimals,** and it stops the
   export. For `0.5 to 25 bar`, `7.3 to 362 psi` is stale. Yet `7.3` agrees with `0.5 bar min`, and
   `362` with `25 bar max`. Both ends are held to the finer one's step, which NOTES.md and the advice
   don't say. Should each be judged at its own digits, as dimensions are?
3. **A revision that adds digits can leave the partner as it was, with no flag.** Edit `10 m` to
   `10.15 m`, and it still gives `33 ft`, which is 9 cm short. A new row gives `33.30 ft`. An override of
   `33 ft` reads "override agrees" there, and turns rough only after `+`. This follows NOTES.md: an edit
   keeps the precision, and 2% is let off. Should a precision that's coarser than the source's be flagged
   after an edit?
4. **A private table's recovery copy isn't private.** A table with mode 600 keeps it when it's saved,
   but its copy is made with the usual 644.
5. **Molar concentrations are read as other units.** `5 mM` gives `0.20 in`, `5 µM` gives `0.20 mil`,
   and `5 nM` gives `3.7 lbf·ft`. Should they be refused, as `Mm`, `nm` and `NM` are?

## 2027-01-08, at 2aeee93

Two small bugs, no wrong conversion, and one hole in the checks.

I drove the built program in a terminal, and tried:
- 50,000 random sizes, limits and tolerances over all the units and both notations, with and without
  `p`. Every exported partner matched a separate exact calculation.
- 220 random runs of keys. `p` twice always gave the same screen, and the advice cleared all 126 flags.
- About 100 odd spellings, names in other scripts, pasted text, a figure of 3,000 digits, keys pressed
  behind a dialog, and windows down to 20 × 8.
- Two sessions on one table, a file that's cut short, replaced or linked, and exports onto a link, a
  pipe, a folder and the table itself.

I didn't try a full disk, or a user who lacks permission to write.

### Bugs

1. **A path that ends in `/.` or `/..` under a missing folder panics, and loses the session's work.**
   It takes an unlikely slip of the hand.
   - Input: with no folder `sheets`, run `tmp/main sheets/.` (or `no/..`). Add `A`, `5 mm`, and quit.
   - Right: refuse the path at the start, or keep a recovery copy, as it does for `sheets/` and
     `sheets/t.json`. Rules 7 and 8 of NOTES.md say that work survives a failed save.
   - Seen: the table opens and takes rows. The screen says "A bug stopped the last change", and never
     "Not saved". On `q` it panics with "a path with no name is a folder, and can't be opened", and
     exits with 101. No file is written, and the table isn't printed.
2. **Whole-number deviations are refused if the lower one has no sign.** Nothing wrong is printed.
   - Input: the sources `25 +2/0 mm` and `25 +2/1 mm`.
   - Right: 25 to 27 mm, and 26 to 27 mm. NOTES.md says that a lower deviation with no sign is
     positive, and `25 +0.2/0 mm` and `25 +2.0/1 mm` are both read that way.
   - Seen: the first gets "Write a fraction as 3/8 or 1 3/8.", and the second "Write a range as …".

### A hole in the checks

Nothing checks that an unsafe override stops an export. It does today. But in a throwaway copy I made
`Row.flag` give none for an unsafe override, and all 232 claims, 220 tests and 3 scripts passed. That
build exported `25 mm max *` beside `1 in max`.

Two other slips passed every claim, and were caught by tests: making `unconverted` an error, and making
`SavedState.is_behind` ignore changes after the second.

### For the owner to decide

Each of these could be meant, and could hurt. None gets a flag, unless it says so.

1. **A pair of values is read as a fraction.** A pressure switch's `30/50 psi` is exported as
   `3/5 psi *` and `4.1 kPa`. `18/22 Nm` becomes `9/11 N·m`. Should a fraction that no workshop uses
   be refused?
2. **A temperature rise is converted as a reading.** A rise of `40 C max` gives `104 °F max`, though
   it's 72 °F, so the partner allows too much. There's no way to enter a difference.
3. **A temperature's tolerance can be far off.** After `p`, `100 ±2 C` gives `212 ±3 °F` for ±3.6, and
   `20 ±1 C` with `-` gives `68 ±1 °F` for ±1.8. Both are safe. Rule 9 leaves out temperatures because
   their zero is arbitrary, but a tolerance's isn't.
4. **The same figures are flagged when converted, and not when typed.** For `25 ±0.1 mm`, `p` gives
   `0.984 ±0.003 in`, too coarse. As an override, that text is "override agrees". This bears on the
   open question in NOTES.md.
5. **A unit with two meanings gets one.** A shock of `50 g max` gives `1.76 oz max`, a bottle's `12 oz`
   gives `340 g`, and a flow typed as `10 L.min` is a minimum volume.
6. **A measurement in a text row goes out unconverted,** if it wouldn't be accepted as a source:
   `3 m, PVC`, `10-20 mm` and `1,200 mm`. A writer whose source was just refused may well put it there.
7. **A dimension can be exported as zero.** `1000 x 500 x 0.5 mm` at whole inches gives
   `39 × 20 × 0 in`. It's flagged too coarse, which doesn't stop the export.
8. **A file that's replaced after the last save isn't noticed.** Add a row, let something else put an
   older table in its place, and quit. The exit code is 0, nothing is said, and the row is in no file.

# Notes

## Open questions
- **Has a range vanished when its rounded ends meet?** Taken as yes, since no part can be made to a
  tolerance of zero. It's flagged like one whose ends cross.
- **May a table with a wrong figure be exported?** Taken as no. A vanished range or an override that
  disagrees stops the export. A warning about precision doesn't.

## What must always hold
1. A converted maximum is never above my maximum, and a converted minimum is never below my minimum.
   So a part that meets the converted limits meets mine.
2. A converted figure is as close to my value as its precision and rule 1 allow.
3. Switching units, notation or precision never changes my source value, and switching back gives
   the figure that I had before.
4. A range that vanishes under rounding is flagged as needing more precision, and is never printed.
5. A hand-typed figure that allows more than the source does, or no longer agrees with it, is
   flagged, and is never exported.
6. Every exported row shows which of its figures is the source.
7. My work isn't lost, and no file is overwritten without my say.

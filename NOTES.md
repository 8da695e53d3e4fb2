# Notes

## Open questions about the spec
None.

## Rules that must always hold
1. Whichever arm starts, the arms never hold claims on the same object, or on footprints that
   overlap.
2. Overlap is judged once any margin has widened the footprints, and is the same whichever way round
   it's asked.
   - Footprints that, as written, only touch or lie apart never overlap, unless it's their boxes
     that are compared.
   - Two that are given by edges overlap just when they share interior area. Rounding never hides an
     overlap between them that's more than 0.001 mm deep along both axes.
   - When either is given by its center, at any angle, they don't overlap at a depth of 0.001 mm or
     less, and do at more than 0.01 mm, by the numbers as written.
   - Footprints that overlap still do with `--bounding-boxes`, and with any larger margin.
   - Jaws that are closer together than twice the margin, less 0.01 mm, always overlap, with or
     without `--bounding-boxes`.
3. A claim voids all its rivals in the same step, and nothing else. A voided grasp is never claimed.
4. A failed pick releases its claim, which revives just the rivals that conflict with no other live
   claim.
5. An arm claims the best open grasp that it can reach, and never waits while there is one.
6. Every replay ends, and an arm goes without a pick only if nothing is left for it.
7. The report tells what happened: each pick, each collision avoided and each grasp lost.
8. Whichever arm starts, the planners run at once: either arm can act while the other's pick is
   under way.
9. Neither arm is favored. If the arms are exchanged in a frame, and it's moved from an odd place to
   an even one, its usual report is the same with the arms exchanged.
10. A frame that's refused only for one repeated field, or for one bare `NaN`, `Infinity` or
    `-Infinity` in place of a number, gets an error with that field's path. No error advises null or
    a string in place of such a word.
11. No replay starts if any margin that was given is wrong.

## Other rules that a user would notice
- Both arms finish a frame before either starts the next, and no claim carries over. A successful
  pick's claim lasts until then, so an arm picks at most one object from a frame.
- Neither arm tries a failed grasp again in that frame. Any number of picks may fail.
- Names that differ in a trailing space, or in how an accent is encoded, are two objects. A name
  that's blank or has a control character makes a bad frame.
- An edge, a center, a length or a width may be in quotes, and then means what the same number does
  without them. An angle can't be, and is read as a score is.
- An edge that rounds to more than about 9.2e15 mm either way makes a bad frame, as does a score
  that's too large for a float, or an unknown field anywhere.
- A repeated field is refused even if both values are the same. In quotes, `NaN` is only text, so an
  object may have that name.
- A null `degrees` or `radians` is refused, even beside the other.
- A footprint that has an `x` or a `y` is taken to be given by edges, so if it mixes the two forms,
  the error names a field of the other. One that has no field of either form is taken that way too.
- If a line isn't JSON, its error has no path, except for a bare word in place of a number. For one
  anywhere else, it gives the byte. If a line has several things wrong, it may report any of them.
- The frames before a bad one are printed, but no totals.
- A margin is judged by its value, so `2.5000`, `+2.5` and `25e-1` all mean 2.5.

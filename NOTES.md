# Notes

## Open questions about the spec
None.

## Rules that must always hold
1. Whichever arm starts, the arms never hold claims on the same object, or on footprints that
   overlap. In either form and at any angle, that includes every overlap over 0.01 mm deep.
2. Whether footprints overlap is the same whichever way round it's asked. Those that only touch or
   lie apart never do, unless it's their boxes that are compared. Two that are given by edges
   overlap just when they share interior area. When either is given by its center, they don't
   overlap at a depth of 0.001 mm or less, and do at more than 0.01 mm, by the numbers as written.
   With `--margin`, this and every other rule about overlap applies to the widened footprints.
3. A claim voids all its rivals in the same step, and nothing else. A voided grasp is never claimed.
4. A failed pick releases its claim, which revives just the rivals that conflict with no other live
   claim.
5. An arm claims the best open grasp that it can reach, and never waits while there is one.
6. Every replay ends, and an arm goes without a pick only if nothing is left for it.
7. The report tells what happened: each pick, each collision avoided and each grasp lost.
8. Whichever arm starts, the planners run at once: either arm can act while the other's pick is
   under way.
9. Neither arm is favored. If the arms are exchanged in a frame, and it's moved from an odd place to
   an even one, its usual report is the same with the arms exchanged.
10. Rounding never makes footprints overlap that, as written, only touch or lie apart. Between
    two that are given by edges, it never hides an overlap that's more than 0.001 mm deep along both
    axes.
11. Footprints that overlap without `--bounding-boxes` also overlap with it, at the same margin. The
    option changes neither which frames are refused nor anything about footprints that are given by
    edges.
12. With a margin, the arms never hold jaws that are closer together than twice that margin, less
    0.01 mm, with or without `--bounding-boxes`.
13. Footprints that overlap with one margin also overlap with any larger one. A margin of 0 changes
    nothing, and no margin changes which frames are refused.
14. A frame that's refused only for one repeated field, or for one bare `NaN`, `Infinity` or
    `-Infinity` in place of a number, gets an error with that field's path. No error advises null or
    a string in place of such a word.
15. No replay starts if any margin that was given is wrong.

## Other rules that a user would notice
- Left starts the odd frames and right the even ones, by the frame's number in the report. Starting
  is only a head start: neither arm waits for the other to claim. The report lists left first.
- An edge is rounded to the nearest 0.001 mm as it's read, by its digits as written, and an exact
  half goes away from zero. Every other rule applies to the rounded edges.
- A score is read as the nearest 64-bit float. Scores that are then equal are a tie, which the first
  listed wins.
- A center, a length and a width are read and rounded as edges are. An angle is read as a score is.
- An edge may be in quotes, and then means what the same number does without them. An angle can't.
- A margin is judged by its value, and is never rounded. So `2.5000`, `+2.5` and `25e-1` all mean
  2.5, and `2.5001` is refused.
- Between the two depths, the line is drawn at about 0.006 mm, by the rounded numbers.
- A footprint that has an `x` or a `y` is taken to be given by edges, so if it mixes the two forms,
  the error names a field of the other. One that has no field of either form is taken that way too.
- A null `degrees` or `radians` is refused, even beside the other.
- The recording gives each grasp's score, which arms reach it and whether its pick fails.
- A successful pick's claim lasts until its frame ends, so an arm picks at most one object from a
  frame. No claim carries over.
- Neither arm tries a failed grasp again in that frame.
- An arm avoids a collision when the other arm's claim keeps it from its first choice. It loses each
  grasp that it passes over because of the other arm's claim, and doesn't get to try later, unless
  it goes on to pick with a better one. That's so even if the other arm's pick then fails, so a lost
  grasp may be the one that failed, or one that's open again by the end of the frame.
- Names are compared exactly. Those that differ in case, in a trailing space or in how an accent is
  encoded are two objects, and the arms may pick both.
- Any number of picks may fail in a frame. No real frame has thousands that do, so such a frame may
  be slow.
- Both arms finish a frame before either starts the next. An object's name only matters within its
  frame.
- After a failed pick an arm backs out, so an arm that was waiting usually gets the next go.
- An arm that meets the same claim again, with the same first choice, has avoided one collision.
- The report numbers frames and grasps from 1. An error gives the line, and a JSON path that counts
  from 0. If the line isn't JSON, there's no path, except for a bare word in place of a number.
  If a line has several things wrong, the error may report any of them.
- Blank lines are skipped, and a frame may have no grasps.
- A frame is refused for an unknown or repeated field, a footprint with no area once it's rounded,
  an edge that rounds to more than about 9.2e15 mm either way, an edge or a score that isn't a
  finite number, or an object's name that's blank or has a control character. Earlier frames are
  printed, but no totals.

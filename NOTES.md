# Notes

## Open questions about the spec
- **Can a footprint be rotated?** The spec only says "rectangle". Here its sides run along the bin's
  axes. Record rotated jaws by their bounding box, which may void more rivals but never fewer.
- **How are "best", "can reach" and a failed pick known?** The spec gives no format. Here the
  recording says, for each grasp, its score, which arms reach it and whether its pick fails.
- **When does a successful pick's claim end?** The spec only releases a failed one. Here it lasts
  until the frame ends, so an arm picks at most one object from a frame. No claim carries over.
- **May a failed grasp be tried again?** Here neither arm tries it again in that frame.
- **What counts as a collision avoided, or a grasp lost?** Here an arm avoids a collision when the
  other arm's claim keeps it from its first choice. It loses each grasp that it passes over because
  of the other arm's claim, and doesn't get to try later, unless it goes on to pick with a better
  one. That's so even if the other arm's pick then fails, so a lost grasp may be the one that
  failed, or one that's open again by the end of the frame.
- **Should the arms have an even chance at a contested grasp?** Here `left` starts each frame first,
  so it nearly always wins, and the totals can't be used to compare the arms. They could take turns
  to start instead.
- **When are two names the same object?** Here only when they're identical. Names that differ in
  case, in a trailing space or in how an accent is encoded are two objects, and the arms may pick
  both. Such names could be refused, or treated as one.
- **How fine can a footprint's edges be?** Here an edge with more than three decimal places, such as
  a float's 10.000000000000002, ends the replay with an error. Rounding would accept it, but could
  change whether two footprints touch or overlap.
- **How many picks can fail in one frame?** Here any number, but the time grows with the failed
  picks times the grasps, and tens of thousands take minutes. To be quick there, a claim would have
  to stop marking each of its rivals.

## Rules that must always hold
1. The arms never hold claims on the same object, or on footprints that overlap.
2. Footprints overlap only if they share interior area, whichever way round it's asked. Touching
   isn't overlapping.
3. A claim voids all its rivals in the same step, and nothing else. A voided grasp is never claimed.
4. A failed pick releases its claim, which revives just the rivals that conflict with no other live
   claim.
5. An arm claims the best open grasp that it can reach, and never waits while there is one.
6. Every replay ends, and an arm goes without a pick only if nothing is left for it.
7. The report tells what happened: each pick, each collision avoided and each grasp lost.
8. The planners run at once: either arm can act while the other's pick is under way.

## Other rules that a user would notice
- Both arms finish a frame before either starts the next. An object's name only matters within its
  frame.
- After a failed pick an arm backs out, so an arm that was waiting usually gets the next go.
- An arm that meets the same claim again, with the same first choice, has avoided one collision.
- The report numbers frames and grasps from 1. An error gives the line, and a JSON path that counts
  from 0.
- Blank lines are skipped, and a frame may have no grasps.
- A frame is refused for an unknown or repeated field, a footprint with no area, a score that isn't
  finite, or an object's name that's blank or has a control character. Earlier frames are printed,
  but no totals.

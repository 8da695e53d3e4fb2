# Twin Arm Grasp Claims

Two robot arms, `left` and `right`, pick from one bin at the same time. This command replays
recorded vision frames through both arms' planners. It shows what each arm picks, and what keeping
out of the other's way costs it.

Each frame lists candidate grasps. A grasp names an object and a *footprint*, which is the rectangle
that the open jaws occupy. Each arm claims the best grasp that it can reach. That voids the grasp's
*rivals*, which are those on the same object or with an overlapping footprint. If the pick fails,
the claim is released, and the arm tries its next best grasp.

## Replaying a recording

Build the command, and give it a recording. With no file, it reads standard input.

    stet build
    tmp/main samples/bin.jsonl

That prints:

    frame 1
      left picked with grasp 1 (bolt)
      right picked with grasp 3 (washer)
        avoided a collision: it wanted grasp 1 (bolt) while left held grasp 1 (bolt)
        lost to left: grasp 1 (bolt), grasp 2 (nut)
    frame 2
      left picked with grasp 3 (gear)
        avoided a collision: it wanted grasp 1 (gear) while right held grasp 2 (nut)
        lost to right: grasp 1 (gear)
      right picked with grasp 2 (nut)
    frame 3
      left failed with grasp 1 (gear)
      left picked with grasp 3 (gear)
      right picked with grasp 2 (nut)
        avoided a collision: it wanted grasp 2 (nut) while left held grasp 1 (gear)
    total for 3 frames
      left: 3 picks, 1 failed pick, 1 collision avoided, 1 grasp lost
      right: 3 picks, 0 failed picks, 2 collisions avoided, 2 grasps lost

- An arm **avoids a collision** when the other arm's claim keeps it from its first choice. In frame
  1, right wanted the bolt, which left held. Meeting the same claim again, with the same first
  choice, counts only once.
- An arm **loses a grasp** when it passes it over because of the other arm's claim, never tries it,
  and picks with nothing better. In frame 1, right lost the bolt and the nut that overlaps it. In
  frame 3 it lost nothing, since it got the nut once left's pick had failed. A lost grasp still
  counts if the other arm's pick then fails, even if it's the very grasp that failed.

Left starts the odd frames and right the even ones, by the frame's number in the report, which
always lists left first. The arm that starts nearly always gets a grasp that both want, which is why
frames 2 and 3 differ, though they have the same grasps. But it's only a head start. The planners
race, so [the report may differ between runs](#comparing-runs).

The command exits with 1 at the first bad frame, with 2 for a wrong argument or a recording that
can't be read, and with 3 if output was lost.

## Writing a recording

Each line is one frame, `{"grasps":[…]}`. A frame may have no grasps, and blank lines are skipped. A
grasp looks like this:

    {"object":"gear","score":0.9,"footprint":{"x":{"from":100,"to":140},"y":{"from":50,"to":70}}}

| Field | Meaning |
|-|-|
| `object` | This names the object within its frame. `bolt` and `Bolt` are two objects. |
| `score` | Higher is better. Of equals, the one that's listed first is better. |
| `footprint` | This is in millimeters, and is given by its edges or by its center. |
| `reach` | These arms can reach it, as in `["left"]`. Both can if it's left out. |
| `pick_fails` | A pick with it fails if this is `true`, and succeeds if it's left out. |

A score is read as the nearest 64-bit float. Scores that are then equal are a tie, which the first
listed wins. So 0.1 ties with 0.10000000000000001, and 9007199254740992 with 9007199254740993.

Jaws that are turned are given by their center. One frame may have both forms.

    "footprint":{"center":{"x":120,"y":60},"length":90,"width":20,"degrees":30}

The center's `x` and `y` may be -100,000 to 100,000. The length runs along the angle and the width
across it, and each may be 1 to 10,000. The angle runs from the x axis toward the y axis. It's given
either in `degrees`, from -360 to 360, or in `radians`, from -6.2832 to 6.2832.

Edges, centers, lengths and widths are rounded to the nearest 0.001 mm as they're read, by their
digits as written. An exact half goes away from zero, so 1.0005 is 1.001. The limits and the other
rules apply to the rounded numbers.

A frame is bad if a field is missing, unknown, repeated or outside its limits, if it has a bare
`NaN` or `Infinity`, or if a footprint has no area or mixes the two forms. The error gives the line
and, where there is one, the field's path, which counts grasps from 0:

    grasp-claims: line 2: "grasps[1].footprint.degrees": is repeated

## When footprints overlap

Two footprints that are given by edges overlap if they share any interior area. When either is given
by its center, what counts is the *depth*, which is the shortest distance that one must slide to
leave them only touching. By the numbers as written, they don't overlap at a depth of 0.001 mm or
less, and do at more than 0.01 mm. In between it may go either way, but a pair always gets the same
answer.

Two options change the footprints that are compared. Neither changes which frames are refused.

- `--margin MM` makes each footprint MM millimeters wider on each of its four sides, and keeps its
  center, its angle and its square corners. So with `--margin 2`, jaws need 4 mm between them side
  by side, and up to 5.66 mm corner to corner. MM may be 0 to 1,000, with at most three decimal
  places, and is never rounded. If it's repeated, every value must be valid, and the last counts.
- `--bounding-boxes` replaces each footprint that's given by its center with the smallest rectangle
  along the bin's axes that holds it, which is still judged by depth. Any margin is added first.

In samples/turned.jsonl, two pairs of jaws lie side by side at 45 degrees, 8.28 mm apart. Both arms
pick, as they also do with `--margin 4`:

    $ tmp/main samples/turned.jsonl
    frame 1
      left picked with grasp 1 (bolt)
      right picked with grasp 2 (nut)
    total for 1 frame
      left: 1 pick, 0 failed picks, 0 collisions avoided, 0 grasps lost
      right: 1 pick, 0 failed picks, 0 collisions avoided, 0 grasps lost

But there's no room for a margin of 5, and `--bounding-boxes` prints the same as this:

    $ tmp/main --margin 5 samples/turned.jsonl
    frame 1
      left picked with grasp 1 (bolt)
      right picked nothing
        avoided a collision: it wanted grasp 2 (nut) while left held grasp 1 (bolt)
        lost to left: grasp 2 (nut)
    total for 1 frame
      left: 1 pick, 0 failed picks, 0 collisions avoided, 0 grasps lost
      right: 0 picks, 0 failed picks, 1 collision avoided, 1 grasp lost

## Comparing runs

The planners race, so the totals vary between runs of one recording with the same options, mostly in
large frames with failed picks. When you compare margins or boxes, repeat each run before you trust
a small difference.

For example, with 1,000 frames of 1,000 grasps and 30% of picks failing, five runs lost 1,532 to
1,537 grasps, and five with `--margin 0.5` lost 1,544 to 1,550. So one run each way could put that
margin's cost anywhere from 7 to 18 grasps.

## What's proved

Each promise names the file in src that claims it, where you'll find its exact terms.

### Overlap

These go by the numbers once they're read and rounded, including each sine and cosine.

| Promise | Claimed in |
|-|-|
| The answer is the same either way round, and no footprint is too large to check. | geometry/footprint.stet |
| Two footprints given by edges overlap just when they share interior area. | geometry/edges.stet |
| Any other pair doesn't overlap at a depth of 0.006 mm or less, and does at over 0.007 mm. | proofs/depth.stet |
| A box holds its jaws, with under 0.001 mm to spare on each side, and hides no overlap. | proofs/boxes.stet |
| A margin widens each side by just that much, up to the [end of an edge's range](#whats-only-tested). | proofs/margins.stet |
| Jaws that don't overlap with a margin, with or without boxes, are at least twice that far apart, less 0.007 mm. | proofs/margins.stet |
| A larger margin keeps every overlap, with or without boxes. | proofs/margins.stet |

### Rounding

| Promise | Claimed in |
|-|-|
| A number is rounded to the nearest thousandth, with a half going away from zero. | reading/rounding.stet |
| Between footprints given by edges, rounding never creates an overlap, or hides one that's over 0.001 mm deep along both axes. | proofs/rounded_edges.stet |

### Claims and picks

These hold for any frame, in whatever order the arms take their steps. A claim is *live* unless its
pick has failed, and a grasp is *open* if it hasn't been tried and isn't voided.

| Promise | Claimed in |
|-|-|
| No two live claims are rivals. An arm holds at most one, within its reach. | board.stet |
| A claim voids just its open rivals, and a voided grasp can't be claimed. | board.stet |
| A release revives just the rivals that conflict with no other live claim. | board.stet |
| An arm chooses the best open grasp in its reach. It only waits if there's none and the other's pick is under way. | choice.stet |
| An arm notes a collision just when the other's claim keeps it from its first choice. | choice.stet, planner.stet |
| Each planner takes steps until it's done, and pauses during a pick and after a failed one. | planner.stet |
| The steps come to an end. None panics, and the arms never both wait. | proofs/interleaving.stet |
| An arm picks nothing only if each grasp in reach has failed or rivals the other's pick. | proofs/interleaving.stet |
| Each pick is within reach and ends as recorded, and no grasp fails twice. | proofs/interleaving.stet |
| Each collision is counted once, and is with a rival that the other arm claimed. | proofs/interleaving.stet |
| A grasp is only lost if the arm met the other's claim on it or a rival, never tried it, and picked with nothing better. | proofs/interleaving.stet |
| Every grasp in reach that's better than the arm's pick has failed or counts as lost. | proofs/interleaving.stet |
| Each frame adds just an arm's own counts to its totals, which start at 0. | report.stet |

## What's only tested

- **Running both planners at once.** The proof takes their real steps one at a time. Starting the
  two tasks, sharing the board and waking an arm that waits are only tested, so that the command
  ends rests on tests too. Simulated runs look for conflicting claims at every step, and are
  compared with a slow model.
- **Fairness.** Neither arm is favored, both can have a pick under way, and after a failed pick an
  arm that was waiting gets the next go. That's tested in the usual order of tasks, and isn't
  promised in every order.
- **Reading and printing.** Tests cover the recording's fields and limits, finding a number's
  digits, the shortcut for one that needs no rounding, scores, errors and the report's text. They
  also check that each frame is replayed once, and that every grasp gets its margin and then its
  box.
- **Depths and distances by the numbers as written.** Turning an angle into a sine and a cosine
  isn't proved, and nor is how far rounding can move a depth. Tests slide random footprints to each
  limit, using a slow model.
- **The end of an edge's range against a box.** A margin can't push an edge further out than about
  9.2e15 mm. It's proved that this changes no overlap, except against a bounding box.
- **Size.** It took 2 to 3 s to replay 200,000 frames of 10 grasps, or one frame of a million with
  few failed picks. Turned jaws took up to 1.6 times as long. Thousands of failed picks in one frame
  are slow: 5,000 rivals took 1 s, and 20,000 took 24 s.

It's checked at run time that nothing cancels a planner.

## Finding your way in the code

| Place | What's there |
|-|-|
| src/main.stet | The command, which takes each frame through the next four rows in turn |
| src/reading | The readers, which turn a line into recorded grasps |
| src/comparison.stet, margin.stet | The options, which turn those into the grasps that are compared |
| src/planner.stet, bin.stet, choice.stet, board.stet | The two arms and their claims |
| src/report.stet | The text that's printed |
| src/geometry | Footprints, and whether two of them overlap |
| src/proofs | Promises and the terms that they use. The command runs none of this |
| src/proofs/steps | Steps toward those promises, which promise nothing themselves |
| src/tests | Tests of the whole command by topic, and in helpers/ what all tests share |
| test | Scripts that try the built command, including at size |

A module's own tests lie beside it. To check a change, run `stet prove --thorough`, and then
`stet test --thorough --scripts`. NOTES.md has the rules that must always hold, and some finer ones.

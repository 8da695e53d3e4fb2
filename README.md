# Twin Arm Grasp Claims

Replays recorded vision frames through the planners of two robot arms, `left` and `right`, which
pick from one bin at the same time. Each claims the best grasp that it can reach, which voids every
rival on the same object or with an overlapping jaw footprint. A failed pick releases its claim, and
the arm tries its next best grasp.

## Running it

    stet build
    tmp/main samples/bin.jsonl    # with no file, it reads standard input

That prints:

    frame 1
      left picked with grasp 1 (bolt)
      right picked with grasp 3 (washer)
        avoided a collision: it wanted grasp 1 (bolt) while left held grasp 1 (bolt)
        lost to left: grasp 1 (bolt), grasp 2 (nut)
    frame 2
      left picked with grasp 3 (gear)
        avoided a collision: it wanted grasp 1 (gear) while right held grasp 2 (nut)
        lost to right: grasp 1 (gear)
      right picked with grasp 2 (nut)
    frame 3
      left failed with grasp 1 (gear)
      left picked with grasp 3 (gear)
      right picked with grasp 2 (nut)
        avoided a collision: it wanted grasp 2 (nut) while left held grasp 1 (gear)
    total for 3 frames
      left: 3 picks, 1 failed pick, 1 collision avoided, 1 grasp lost
      right: 3 picks, 0 failed picks, 2 collisions avoided, 2 grasps lost

The arms take turns to start: `left` starts the odd frames and `right` the even ones, by the frame's
number in the report. So a frame with no grasps counts, and a blank line doesn't. The arm that
starts nearly always gets a grasp that both want, so a frame's result can depend on its place in the
recording: frames 2 and 3 above have the same grasps. The report always lists `left` first.

Starting is only a head start. The planners race, so the report may differ between runs, which
matters when you [compare margins or boxes](#comparing-runs).

It exits with 1 at the first bad frame, with 2 for a wrong argument or a recording that can't be
read, and with 3 if output was lost.

## The recording

Each line is one frame, `{"grasps":[…]}`, and each grasp in it looks like this:

    {"object":"gear","score":0.9,"footprint":{"x":{"from":100,"to":140},"y":{"from":50,"to":70}}}

| Field | Meaning |
|-|-|
| `object` | The object's name, which no other object in the frame has. It's compared exactly, so `bolt` and `Bolt` are two objects |
| `score` | Higher is better. Of equals, the one that's listed first is better |
| `footprint` | The open jaws' rectangle, in millimeters, by its edges or [by its center](#turned-jaws) |
| `reach` | The arms that can reach it, such as `["left"]`. Both, if it's left out |
| `pick_fails` | `true` if a pick with it fails. It succeeds, if this is left out |

An edge may have any number of decimal places, with or without an exponent. As it's read, it's
rounded to the nearest 0.001 mm, going by its digits as written. An exact half goes away from zero:
1.0005 is 1.001, and -1.0005 is -1.001. Every other rule applies to the rounded edges, so jaws that
end at 10.000000000000002 only touch jaws that begin at 9.999999999999998, and a footprint that has
no area once it's rounded is refused.

A score is read as the nearest 64-bit float. Scores that are then equal are a tie, which the first
listed wins. So 0.1 ties with 0.10000000000000001, and 9007199254740992 with 9007199254740993.

A field that's repeated makes a bad frame, even if both values are the same. The error gives the
line and the field's path, which counts grasps from 0:

    grasp-claims: line 2: "grasps[1].footprint.degrees": is repeated

So does a bare `NaN`, `Infinity` or `-Infinity`. Where a number belongs, the error gives its path,
and anywhere else its byte. In quotes it's only text, so an object may be named `"NaN"`.

    grasp-claims: line 2: "grasps[1].score": must be a finite number

### Turned jaws

A footprint may instead be a rectangle around its center. One frame may have both forms.

    "footprint":{"center":{"x":120,"y":60},"length":90,"width":20,"degrees":30}

| Field | Meaning | Limits, which are allowed |
|-|-|-|
| `center` | Its `x` and `y` | -100,000 to 100,000 |
| `length` | Its size along the angle | 1 to 10,000 |
| `width` | Its size across the angle, which may exceed the length | 1 to 10,000 |
| `degrees` | The angle, from the x axis toward the y axis | -360 to 360 |
| `radians` | The same, in place of `degrees`. There must be exactly one of the two | -6.2832 to 6.2832 |

The center, length and width are rounded as edges are, and the limits apply once they are. A value
outside its limits, a missing or unknown field, or a mix of the two forms makes a bad frame.

Two footprints that are given by edges overlap if they share any interior area. When either is given
by its center, whatever its angle, what counts is the overlap's depth: the shortest distance that
one must slide, in any direction, to leave them only touching. By the numbers as written:

- If they lie apart, touch, or overlap by 0.001 mm or less, they don't overlap.
- If the depth is more than 0.01 mm, they overlap.
- In between it may go either way, but a pair always gets the same answer.

### Comparing boxes

With `--bounding-boxes`, each footprint that's given by its center counts as the smallest rectangle
along the bin's axes that holds it, and those depths apply to that rectangle. The option changes
neither which frames are refused nor anything about footprints that are given by edges. In
samples/turned.jsonl, two pairs of jaws lie side by side at 45 degrees:

    $ tmp/main samples/turned.jsonl
    frame 1
      left picked with grasp 1 (bolt)
      right picked with grasp 2 (nut)
    total for 1 frame
      left: 1 pick, 0 failed picks, 0 collisions avoided, 0 grasps lost
      right: 1 pick, 0 failed picks, 0 collisions avoided, 0 grasps lost

    $ tmp/main --bounding-boxes samples/turned.jsonl
    frame 1
      left picked with grasp 1 (bolt)
      right picked nothing
        avoided a collision: it wanted grasp 2 (nut) while left held grasp 1 (bolt)
        lost to left: grasp 2 (nut)
    total for 1 frame
      left: 1 pick, 0 failed picks, 0 collisions avoided, 0 grasps lost
      right: 0 picks, 0 failed picks, 1 collision avoided, 1 grasp lost

### Keeping a margin

With `--margin MM`, each footprint, in either form, counts as MM millimeters wider on each of its
four sides. It keeps its center, its angle and its square corners. It's the widened footprints that
are compared, by the rules above: exactly if both are given by edges, and otherwise by the two
depths. So with `--margin 2`, jaws that lie side by side need 4 mm between them, and jaws that lie
corner to corner may need up to 5.66 mm.

MM is a decimal number from 0 to 1,000, with at most three decimal places. It's never rounded, so a
finer one is a wrong argument. A margin of 0 changes nothing. The recording's limits apply before
the margin is added, so the option doesn't change which frames are refused. If it's given more than
once, every value must be valid, and the last one counts.

With `--bounding-boxes` too, the jaws are widened first, and the box is the one that holds the
widened jaws. So it keeps at least the margin around the jaws, and more if they're at a slant.

The jaws in samples/turned.jsonl are 8.28 mm apart, which is room for a margin of 4 but not of 5:

    $ tmp/main --margin 4 samples/turned.jsonl
    frame 1
      left picked with grasp 1 (bolt)
      right picked with grasp 2 (nut)
    total for 1 frame
      left: 1 pick, 0 failed picks, 0 collisions avoided, 0 grasps lost
      right: 1 pick, 0 failed picks, 0 collisions avoided, 0 grasps lost

    $ tmp/main --margin 5 samples/turned.jsonl
    frame 1
      left picked with grasp 1 (bolt)
      right picked nothing
        avoided a collision: it wanted grasp 2 (nut) while left held grasp 1 (bolt)
        lost to left: grasp 2 (nut)
    total for 1 frame
      left: 1 pick, 0 failed picks, 0 collisions avoided, 0 grasps lost
      right: 0 picks, 0 failed picks, 1 collision avoided, 1 grasp lost

### Comparing runs

The planners race, so the totals vary between runs of one recording with the same options, mostly in
large frames with failed picks. When you compare margins or boxes, repeat each run before you trust
a small difference.

For example, with 1,000 frames of 1,000 grasps and 30% of picks failing, five runs lost 1,532 to
1,537 grasps, and five with `--margin 0.5` lost 1,544 to 1,550. So one run each way could put that
margin's cost anywhere from 7 to 18 grasps.

## What's proved

### Overlap

These go by the numbers once they're read and rounded, which include each angle's sine and cosine.
Reading them, and applying the options to every grasp, are [only tested](#whats-only-tested).

- Whether two footprints overlap is the same whichever way round it's asked, and no footprint is too
  large for that check.
- Two footprints that are given by edges overlap just when they share interior area.
- When either is turned or is a bounding box, they don't overlap at a depth of 0.006 mm or less, and
  do at more than 0.007 mm.
- A bounding box holds its jaws, with less than 0.001 mm to spare on each side. Footprints that
  overlap still do with `--bounding-boxes`, and one that's given by edges stays as it is.
- A margin widens each side by just that much, and keeps the center and the angle. A margin of 0
  changes nothing.
- With a margin, two footprints that are given by edges overlap just when the gap between them is
  less than twice the margin along both axes.
- With or without bounding boxes, jaws that don't overlap with a margin are at least twice that
  margin apart, less 0.007 mm.
- With or without bounding boxes, footprints that overlap with one margin also overlap with any
  larger one.
- A margin can't push an edge past the end of its range, about 9.2e15 mm out. Stopping there changes
  no overlap, though against a bounding box that's only tested.

### Rounding

- A number is rounded to the nearest thousandth, with an exact half going away from zero. Rounding
  only refuses one that's beyond about 9.2e15 either way.
- Between two footprints that are given by edges, rounding never makes an overlap where, as written,
  they only touch or lie apart. It never hides one that's more than 0.001 mm deep along both axes.
  With a margin, the same is true of the widened footprints.

### Claims and picks

Two grasps are rivals if they're on the same object or their footprints overlap. A claim is live
unless its pick has failed. A grasp is open if it hasn't been tried and isn't voided.

- No two live claims are rivals. An arm holds at most one, within its reach.
- A claim voids all its open rivals and changes nothing else. A voided grasp can't be claimed.
- A release revives just the rivals that conflict with no other live claim.
- An arm chooses the best open grasp that it can reach. If there's none, it waits only while the
  other arm's pick is under way, and stops only when every grasp that it can reach has failed or
  conflicts with what the other arm picked.
- An arm notes a collision avoided just when the other arm's claim keeps it from its first choice,
  and it passes over just the grasps that are better than what it gets.

The next rules hold for any frame, in whatever order the arms take their steps. A step is choosing
and claiming a grasp, or ending a pick.

- The replay ends, within 3 steps for each grasp and 6 more. The arms never both wait, an arm never
  waits for one that has finished, and no step panics.
- The arms' picks don't conflict. Each pick and failed pick is within the arm's reach and ends as
  the recording says, and no grasp fails twice.
- An arm goes without a pick only if each grasp that it can reach has failed or conflicts with the
  other arm's pick.
- Each collision that an arm avoids is counted once. Each one that's counted is between a grasp that
  the arm can reach and a rival that the other arm claimed.
- A grasp only counts as lost if the arm can reach it, never tried it, picked with nothing better,
  and met the other arm's claim on it or on a rival. That claim's pick may then have failed, so a
  lost grasp may be the one that failed, or be open again by the end of the frame.
- Every grasp within an arm's reach that's better than its pick, or every one if it has no pick, has
  either failed or counts as lost.

That proof (src/proofs/interleaving.stet) takes the planners' real steps one at a time. In the command,
two tasks take them on a shared board, and starting those tasks and sharing the board are only
tested. It's proved that each task takes steps until it's done, pauses during each pick and after
each failed one, and waits just when its arm chose to wait, until that choice changes.

Last, each arm's totals start at 0, and a frame adds just that arm's picks, failed picks, collisions
avoided and grasps lost.

## What's only tested

- The planners run at once, and a pause lets the other arm act: both can have a pick under way, and
  after a failed pick, an arm that was waiting gets the next go. That's tested in the usual order
  of tasks, and isn't promised in every order.
- Neither arm is favored: they take turns to start, and in the usual order of tasks an even frame is
  played as an odd one is, with the arms exchanged.
- The shared board passes each call on as the unshared one does, and a waiting arm is woken when it
  has something to claim or never will. So that the command ends rests on these tests as well as the
  proof. Simulated runs look for conflicting claims at every step, and compare the results with a
  slow model in which the arms take one step at a time.
- Reading the recording, replaying each frame once, and the report's text. Tests read the printed
  frames back, compare them with the model, and add them up to check the printed totals.
- That an error has the right path. Tests repeat each field of random frames in turn, and put a bare
  `NaN` or `Infinity` in place of each value.
- That a score is read as the nearest float.
- Finding an edge's digits and exponent in the JSON, and the shortcut that reads an edge which needs
  no rounding.
- That the two depths hold by the numbers as written, and that by those numbers a margin keeps jaws
  twice that far apart, less 0.01 mm. Turning an angle into a sine and a cosine isn't proved, and
  nor is the sum which says that rounding moves a depth by less than 0.0022 mm, or 0.004 mm between
  boxes. Tests slide random footprints to each depth, and to that distance, by a slow model.
- Reading turned jaws and every margin that's given, with their limits, and that `--margin` and then
  `--bounding-boxes` are applied to every grasp.
- Size: 200,000 frames of 10 grasps took 2 s, and so did one frame of a million with few failed
  picks. With every edge written as a float's full digits, those frames took up to 3 s. Each attempt
  looks at the whole frame, so thousands of failed picks in one frame are slow. A frame of rivals
  that nearly all fail took 1 s with 5,000, 24 s with 20,000 and 4 minutes with 60,000. Turned
  jaws took 1.0 to 1.6 times as long as their boxes given by edges, in long recordings and in
  crowded frames. Adding a margin takes little time, though it can make a frame more crowded.

It's checked at run time that nothing cancels a planner, and that a margin is only added to a
footprint that's within the recording's limits. The command also still checks what the proof shows
of the steps: that an arm holds no claim when it chooses, that its chosen grasp can be claimed, and
that it only ends a pick that it began.

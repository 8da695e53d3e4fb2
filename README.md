# Twin Arm Grasp Claims

Replays recorded vision frames through the planners of two robot arms, `left` and `right`, which
pick from one bin at the same time. Each claims the best grasp that it can reach, which voids every
rival on the same object or with an overlapping jaw footprint. A failed pick releases its claim, and
the arm tries its next best grasp.

## Running it

    stet build
    tmp/main samples/bin.jsonl    # with no file, it reads standard input

That prints:

    frame 1
      left picked with grasp 1 (bolt)
      right picked with grasp 3 (washer)
        avoided a collision: it wanted grasp 1 (bolt) while left held grasp 1 (bolt)
        lost to left: grasp 1 (bolt), grasp 2 (nut)
    frame 2
      left failed with grasp 1 (gear)
      left picked with grasp 3 (gear)
      right picked with grasp 2 (nut)
        avoided a collision: it wanted grasp 2 (nut) while left held grasp 1 (gear)
    total for 2 frames
      left: 2 picks, 1 failed pick, 0 collisions avoided, 0 grasps lost
      right: 2 picks, 0 failed picks, 2 collisions avoided, 2 grasps lost

The planners race, so which arm gets a contested grasp may differ between runs.

It exits with 1 at the first bad frame, with 2 for a wrong argument or a recording that can't be
read, and with 3 if output was lost.

## The recording

Each line is one frame, `{"grasps":[…]}`, and each grasp in it looks like this:

    {"object":"gear","score":0.9,"footprint":{"x":{"from":100,"to":140},"y":{"from":50,"to":70}}}

| Field | Meaning |
|-|-|
| `object` | The object's name |
| `score` | Higher is better. Of equals, the one that's listed first is better |
| `footprint` | The open jaws' rectangle, in millimeters with up to three decimal places |
| `reach` | The arms that can reach it, such as `["left"]`. Both, if it's left out |
| `pick_fails` | `true` if a pick with it fails. It succeeds, if this is left out |

## What's proved

- Two footprints overlap just when they share interior area, whichever way round it's asked.
- No two live claims are on the same object or overlap. An arm holds at most one, within its reach.
- A claim voids all its open rivals and changes nothing else. A voided grasp can't be claimed.
- A release revives just the rivals that conflict with no other live claim.
- An arm chooses the best open grasp that it can reach. If there's none, it waits only while the
  other arm's pick is under way, and stops only when every grasp that it can reach has failed or
  conflicts with what the other arm picked.
- Each choice names just the better grasps that the arm had to pass over, and a collision that it
  names is a real conflict with the other arm's claim.

## What's only tested

- The planners act on those choices, release a failed pick's claim, and always finish. Simulated
  runs look for conflicting claims at every step, and compare the results with a slow model in which
  the arms take one step at a time.
- Reading the recording, adding up the collisions and lost grasps, and printing the report.
- Size: 200,000 frames of 10 grasps took 2 s. Each attempt looks at the whole frame, so a frame of
  20,000 rivals that nearly all fail took 17 s.

It's checked at run time that an arm holds no claim when it chooses, that its chosen grasp can be
claimed, and that it only ends a pick that it began.

# Reviews

## 2027-01-07: the program at 2ff3733, with `--margin`
No bug found.

What I tried, all through the built program:
- The 24 given cases.
- 24,000 pairs of footprints, each asked both ways round, against a separate model. They were slid
  to each depth's limit, in both forms, at six margins from 0 to 1,000, with and without boxes.
  Every answer was allowed, and no jaws were held closer than twice the margin, less 0.01 mm.
- Edges at the ends of their range against turned jaws and boxes, at five margins.
- 60,000 small frames with ties, failed picks and limited reach, checked against NOTES.md's rules on
  picks, collisions and losses. The totals added up, and exchanging the arms exchanged the report.
- Odd margins, arguments, numbers, names and JSON: 2 million digits, huge exponents, deep nesting,
  byte order marks, CR LF, UTF-16 and a line cut short.
- A recording that's a link, is replaced or emptied while it's read, or arrives slowly. The report
  piped back in, a full disk, and closed input or output.
- 200,000 frames of 10 turned jaws (7 s), one frame of a million (3 s), and 300,000 ties (1 s).

For the owner to decide. All but the last two are as README.md or NOTES.md says.
1. **"Grasps lost" counts grasps that the other arm didn't keep.** Take gear 0.9 whose pick fails,
   gear 0.8 and nut 0.1, all apart, the last two only in right's reach. Left fails and picks
   nothing. Right picks the nut, and reports both gear grasps as "lost to left", though one would
   have failed and the other is open again. That inflates the total that an engineer would use to
   price a margin.
2. **Names are compared exactly.** With `bolt` and `bolt ` (a trailing space) and jaws that are
   apart, each arm picks one, with no warning. If they're one part, that's a missed conflict.
3. **Thousands of failed picks in one frame are slow, and their counts vary.** With `--margin 1000`,
   5,000 turned jaws that all fail took 2.5 s, and 20,000 took 44 s. With no margin, four runs of
   one such frame of 5,000 gave left 0, 1,619, 0 and 32 collisions avoided. Recordings in which 30%
   of picks fail gave the same report on every run.
4. **A repeated field's error names no field.** `"degrees":1,"degrees":2` gives only `line 1: has a
   duplicate key in an object`, though NOTES.md says that an error gives a JSON path. The frame is
   rightly refused, but the field is hard to find in a long line.
5. **The error for a bare `NaN` gives advice that doesn't work.** It says "send null or a string",
   and both `null` and `"NaN"` are then refused too, as an edge or a score.

## 2027-01-07: a second look at the same program, at 723fc4e
No bug found.

What I tried, all through the built program, and where the review above didn't look:
- The race on a busy machine: 12 copies at once on four cores, and three on one core, with 6 to
  100,000 grasps in a frame. None hung or panicked. For 43,000 frames of up to 10,000 grasps, each of
  the 12 reports was, to the letter, one that a separate model allows in some order of steps. That
  includes 126 frames whose reports differed between runs.
- The head start, and the waiting arm's go after a failed pick, in frames of up to 300,000 grasps.
  Both held every time, whichever arm started.
- 100,000 ways to write an edge, with halves, long runs of 9s, exponents and quotes, each checked to
  0.001 mm against exact decimals. 100,000 pairs of scores that are neighboring floats.
- 6,000 damaged frames. None that isn't JSON was accepted, and each refusal was one line.
- Escaped field names, wrong types for `reach` and `pick_fails`, unknown fields inside a footprint,
  names in other scripts, and two recordings joined with their byte order marks.
- SIGINT, SIGTERM and SIGHUP during a replay. None gave a panic, or totals for part of a recording.
- 3 million frames through a pipe (2.5 MB of memory throughout), a million grasps lost in one frame
  (2 s), 300 failed picks among 100,000 rivals (6 s), and a million unknown fields (under 1 s).

For the owner to decide, beside the five above:
1. **Run-to-run noise can be as large as a small margin's cost.** README.md says that reports may
   differ, and they do on an idle machine, once frames have a few hundred grasps and some picks
   fail. I took 1,000 frames of 1,000 random 90 by 20 mm jaws on 250 objects, in a 300 mm square,
   with 30% of picks failing. Six runs lost 1,510 to 1,521 grasps, and up to 3 frames had other
   picks. Three runs with `--margin 0.5` lost 1,520 to 1,527. So one run each way could price that
   margin at anything from -1 to 17 grasps. With 100 grasps in a frame, or no failed picks, idle
   runs gave the same picks and losses. On a busy machine, a few frames of 6 grasps differed too.
2. **Scores are rounded to 64-bit floats,** though README.md and NOTES.md say that they aren't
   rounded. Of two grasps on one object, scored 9007199254740992 and then 9007199254740993, the
   first is picked, as in a tie. It takes about 16 digits, so a score that began as a float is safe.
3. **A wrong margin passes if another follows it.** `--margin x --margin 2` and
   `--margin 2000 --margin 2` exit with 0. NOTES.md says that the last one counts, but the ticket
   calls such a value a wrong argument.

# Reviews

## 2027-01-07: the program at 2ff3733, with `--margin`
No bug found.

What I tried, all through the built program:
- The 24 given cases.
- 24,000 pairs of footprints, each asked both ways round, against a separate model. They were slid
  to each depth's limit, in both forms, at six margins from 0 to 1,000, with and without boxes.
  Every answer was allowed, and no jaws were held closer than twice the margin, less 0.01 mm.
- Edges at the ends of their range against turned jaws and boxes, at five margins.
- 60,000 small frames with ties, failed picks and limited reach, checked against NOTES.md's rules on
  picks, collisions and losses. The totals added up, and exchanging the arms exchanged the report.
- Odd margins, arguments, numbers, names and JSON: 2 million digits, huge exponents, deep nesting,
  byte order marks, CR LF, UTF-16 and a line cut short.
- A recording that's a link, is replaced or emptied while it's read, or arrives slowly. The report
  piped back in, a full disk, and closed input or output.
- 200,000 frames of 10 turned jaws (7 s), one frame of a million (3 s), and 300,000 ties (1 s).

For the owner to decide. All but the last two are as README.md or NOTES.md says.
1. **"Grasps lost" counts grasps that the other arm didn't keep.** Take gear 0.9 whose pick fails,
   gear 0.8 and nut 0.1, all apart, the last two only in right's reach. Left fails and picks
   nothing. Right picks the nut, and reports both gear grasps as "lost to left", though one would
   have failed and the other is open again. That inflates the total that an engineer would use to
   price a margin.
2. **Names are compared exactly.** With `bolt` and `bolt ` (a trailing space) and jaws that are
   apart, each arm picks one, with no warning. If they're one part, that's a missed conflict.
3. **Thousands of failed picks in one frame are slow, and their counts vary.** With `--margin 1000`,
   5,000 turned jaws that all fail took 2.5 s, and 20,000 took 44 s. With no margin, four runs of
   one such frame of 5,000 gave left 0, 1,619, 0 and 32 collisions avoided. Recordings in which 30%
   of picks fail gave the same report on every run.
4. **A repeated field's error names no field.** `"degrees":1,"degrees":2` gives only `line 1: has a
   duplicate key in an object`, though NOTES.md says that an error gives a JSON path. The frame is
   rightly refused, but the field is hard to find in a long line.
5. **The error for a bare `NaN` gives advice that doesn't work.** It says "send null or a string",
   and both `null` and `"NaN"` are then refused too, as an edge or a score.

#!/bin/sh
# Replays a long recording and some crowded frames through the built program, $PROGRAM.
set -eu

# Prints FRAMES frames of GRASPS grasps, each on its own object. The jaws are 10 mm wide and STEP mm
# apart. The scores fall along the row, and every pick fails but those of the last two grasps.
recording() {
  awk -v frames="$1" -v grasps="$2" -v step="$3" 'BEGIN {
    for (frame = 0; frame < frames; frame++) {
      printf "{\"grasps\":["
      for (i = 0; i < grasps; i++) {
        printf "%s{\"object\":\"part%d\",\"score\":%d,", (i ? "," : ""), i, grasps - i
        printf "\"pick_fails\":%s,", (i < grasps - 2 ? "true" : "false")
        printf "\"footprint\":{\"x\":{\"from\":%d,\"to\":%d},", i * step, i * step + 10
        printf "\"y\":{\"from\":0,\"to\":10}}}"
      }
      print "]}"
    }
  }'
}

expect_lines() {
  count=$(grep -c -- "$2" out) || true
  [ "$count" = "$1" ] || { echo "expected $1 lines with '$2', but got $count"; exit 1; }
}

# A long recording, in which the jaws only touch.
recording 20000 10 10 | "$PROGRAM" > out
expect_lines 1 '^total for 20,000 frames$'
expect_lines 160000 'failed with'
expect_lines 40000 'picked with'

# The arms take turns to start, so each gets about half of the grasps that both want. A real run can
# be interrupted, which may change who claims first, so a few frames may go the other way.
recording 20000 1 10 | "$PROGRAM" > out
expect_lines 20000 'picked with'
left_picks=$(grep -c 'left picked with' out) || true
[ "$left_picks" -ge 9900 ] && [ "$left_picks" -le 10100 ] ||
  { echo "expected left to get about 10,000 of 20,000 picks, but it got $left_picks"; exit 1; }

# An edge with ten million digits, which is just under a half. So the jaws only touch.
{
  printf '{"grasps":[{"object":"bolt","score":1,"footprint":{"x":{"from":0,"to":1.0004'
  head -c 10000000 /dev/zero | tr '\0' 9
  printf '},"y":{"from":0,"to":1}}},'
  echo '{"object":"nut","score":1,"footprint":{"x":{"from":1,"to":2},"y":{"from":0,"to":1}}}]}'
} | "$PROGRAM" > out
expect_lines 2 'picked with'

# The slowest kind of frame: every grasp is a rival of every other, and nearly all of them fail.
recording 1 3000 0 | "$PROGRAM" > out
expect_lines 2998 'failed with'
expect_lines 1499 'left failed with'  # The arms run at once, so they take turns.
expect_lines 1 'picked with grasp 2999 '
expect_lines 1 'picked nothing'

# Prints FRAMES frames of GRASPS turned jaws, 90 by 20 mm at 45 degrees, whose centers are STEP mm
# apart along x. The scores fall along the row, and only the last two picks succeed.
turned_recording() {
  awk -v frames="$1" -v grasps="$2" -v step="$3" 'BEGIN {
    for (frame = 0; frame < frames; frame++) {
      printf "{\"grasps\":["
      for (i = 0; i < grasps; i++) {
        printf "%s{\"object\":\"part%d\",\"score\":%d,", (i ? "," : ""), i, grasps - i
        printf "\"pick_fails\":%s,", (i < grasps - 2 ? "true" : "false")
        printf "\"footprint\":{\"center\":{\"x\":%.12f,\"y\":0},", i * step
        printf "\"length\":90,\"width\":20,\"degrees\":45}}"
      }
      print "]}"
    }
  }'
}

# A long recording, in which the jaws only touch but their boxes overlap.
turned_recording 20000 10 28.284271247462 > turned
"$PROGRAM" turned > out
expect_lines 40000 'picked with'
"$PROGRAM" --bounding-boxes turned > out
expect_lines 20000 'picked with'

# The least margin that's sure to count makes them rivals too.
"$PROGRAM" --margin 0.006 turned > out
expect_lines 20000 'picked with'

# The slowest kind of frame again.
turned_recording 1 3000 0.001 | "$PROGRAM" > out
expect_lines 2998 'failed with'
expect_lines 1 'picked with grasp 2999 '
expect_lines 1 'picked nothing'

# The largest margin, between jaws that have just room for it, and then 1 mm too little.
recording 20000 10 2010 | "$PROGRAM" --margin 1000 > out
expect_lines 40000 'picked with'
recording 20000 10 2009 | "$PROGRAM" --margin 1000 > out
expect_lines 20000 'picked with'

# It makes the slowest kind of frame out of one that's spread over 1.5 m.
turned_recording 1 3000 0.5 | "$PROGRAM" --margin 1000 --bounding-boxes > out
expect_lines 2998 'failed with'
expect_lines 1 'picked with grasp 2999 '
expect_lines 1 'picked nothing'

# A fault in the last of 200,000 grasps is found by its path.
recording 1 200000 10 > frame
expect_refusal() {
  code=0
  sed "s/\"score\":1,/$1/" frame | "$PROGRAM" > out 2>&1 || code=$?
  [ "$code" = 1 ] || { echo "expected exit code 1 for $1, but got $code"; exit 1; }
  expect_lines 1 "^grasp-claims: line 1: \"grasps\[199999\].score\": $2\$"
}

expect_refusal '"score":1,"score":1,' 'is repeated'
expect_refusal '"score":NaN,' 'must be a finite number'

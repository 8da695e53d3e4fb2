#!/bin/sh
# Tests the output and exit codes of the built program, $PROGRAM. It runs in an empty folder.
set -eu

# Runs a command, saves what it prints in the files out and err, and checks its exit code.
expect_exit() {
  expected_code=$1
  shift
  code=0
  "$@" > out 2> err || code=$?
  if [ "$code" != "$expected_code" ]; then
    echo "$*: expected exit code $expected_code, but got $code: $(cat err)"
    exit 1
  fi
}

expect_text() {
  grep -qF -- "$2" "$1" || { echo "expected '$2' in $1, but got: $(cat "$1")"; exit 1; }
}

# Either arm may be first to the bolt, and the other then takes the washer, which only touches it.
cat > recording <<'END'
{"grasps":[{"object":"bolt","score":0.9,"footprint":{"x":{"from":0,"to":40},"y":{"from":0,"to":20}}},{"object":"nut","score":0.8,"footprint":{"x":{"from":30,"to":70},"y":{"from":10,"to":30}}},{"object":"washer","score":0.6,"footprint":{"x":{"from":40,"to":80},"y":{"from":-15,"to":5}}}]}
END
expect_exit 0 "$PROGRAM" recording
expect_text out 'picked with grasp 1 (bolt)'
expect_text out 'picked with grasp 3 (washer)'
expect_text out '1 pick, 0 failed picks, 0 collisions avoided, 0 grasps lost'
expect_text out '1 pick, 0 failed picks, 1 collision avoided, 2 grasps lost'

echo '{"grasps":' >> recording
expect_exit 1 "$PROGRAM" < recording
expect_text err 'line 2: must be JSON'

expect_exit 2 "$PROGRAM" missing
expect_text err 'no such file or folder'

expect_exit 0 "$PROGRAM" --help
expect_text out usage

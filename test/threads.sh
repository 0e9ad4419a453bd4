#!/bin/sh
# Tries `compare` and `race` on real threads.
set -eu
. "$(dirname "$0")/helpers.sh"

# Each of these checks takes a workload's file, and then any options.

# The threads have to arrive at the finishing time that sweep predicts without them.
expect_as_predicted() {
  "$PROGRAM" compare "$@" > compared
  "$PROGRAM" sweep "$@" 20 > swept
  ran=$(awk '/^with takeovers/ { print $3 }' compared)
  predicted=$(awk '$1 == 20 { print $2 }' swept)
  [ -n "$ran" ] && [ "$ran" = "$predicted" ] || fail "$1 took $ran ticks, and not $predicted"
}

# Every run has to give the same timeline and log, which are left in `report`.
expect_repeatable() {
  "$PROGRAM" compare "$@" --log --timeline > report
  for _ in 1 2 3 4 5 6 7 8 9 10; do
    "$PROGRAM" compare "$@" --log --timeline | diff report -
  done
}

# Every round has to end with each unit done once. The report is left in `raced`.
expect_a_sound_race() {
  "$PROGRAM" race "$@" > raced
  grep -q 'exactly once' raced || fail "race $* gave: $(cat raced)"
}

workload 2 4 20 4000 > small
expect_as_predicted small
expect_repeatable small
grep -q 'moved after' report || fail "no task moved"
expect_a_sound_race small --rounds 500

workload 2 2 6 50000000 > long
expect_as_predicted long

workload 128 128 2000 1000 > widest
expect_as_predicted widest
expect_a_sound_race widest --rounds 3

# Only the late task can move here. The tasks are long enough for the slow core to start it before
# it's stolen, and for a racing thief to arrive before it ends.
cat > straggler <<END
core big speed=4
core little speed=1
cost transfer=20
task a units=10000000 checkpoint=500
task b units=50000000 checkpoint=5000 estimate=1000
END
expect_as_predicted straggler
expect_a_sound_race straggler --rounds 20
grep -q 'rounds: [1-9][0-9]* moved a task' raced || fail "no late task moved in a race"

# Most of these tasks keep to one kind of core, or have their own speeds.
workload 2 4 60 40000 | awk '
  /^task/ && NR % 4 == 0 { $0 = $0 " on=little" }
  /^task/ && NR % 4 == 1 { $0 = $0 " on=big speeds=big:9" }
  /^task/ && NR % 4 == 2 { $0 = $0 " speeds=big:2" }
  { print }' > choosy
expect_as_predicted choosy
expect_a_sound_race choosy --rounds 200

workload 2 4 60 40000 | gated_by_little_cores 4 > gated
expect_as_predicted gated --fast-start
expect_repeatable gated --fast-start
"$PROGRAM" compare gated --log --timeline | cmp -s report - && fail "no task got a fast start"
expect_a_sound_race gated --rounds 200 --fast-start

# One finish can wake every fast core of the widest chip.
gated_by_little_cores 150 < widest > widest_gated
expect_as_predicted widest_gated --fast-start
expect_a_sound_race widest_gated --rounds 3 --fast-start

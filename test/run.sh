#!/bin/sh
# Tries the built program, $PROGRAM, on real threads.
set -eu

fail() { echo "$*"; exit 1; }

# Prints a workload of $1 fast cores, $2 slow ones and $3 tasks of about $4 units. Every third task
# is overestimated, and every fifth comes after an earlier one.
workload() {
  awk -v fast="$1" -v slow="$2" -v tasks="$3" -v units="$4" 'BEGIN {
    print "core big speed=4 count=" fast
    print "core little speed=1 count=" slow
    print "cost steal=5 transfer=20"
    for (i = 1; i <= tasks; i++) {
      size = units + (i * 7919) % units
      printf "task t%d units=%d checkpoint=%d", i, size, units / 4
      if (i % 3 == 0) printf " estimate=%d", size * 4
      if (i % 5 == 0) printf " after=t%d", i - 4
      print ""
    }
  }'
}

# The threads have to arrive at the finishing time that sweep predicts without them. Any options
# come after the file.
expect_as_predicted() {
  "$PROGRAM" compare "$@" > compared
  "$PROGRAM" sweep "$@" 20 > swept
  ran=$(awk '/^with takeovers/ { print $3 }' compared)
  predicted=$(awk '$1 == 20 { print $2 }' swept)
  [ -n "$ran" ] && [ "$ran" = "$predicted" ] || fail "$1 took $ran ticks, and not $predicted"
}

workload 2 4 20 4000 > small
expect_as_predicted small
"$PROGRAM" compare small --log --timeline > first
grep -q 'moved after' first || fail "no task moved"
for _ in 1 2 3 4 5 6 7 8 9 10; do
  "$PROGRAM" compare small --log --timeline | diff first -
done

"$PROGRAM" race small --rounds 500 > raced
grep -q 'exactly once' raced

# Only the late task can move here. The tasks are long enough for the slow core to start it before
# it's stolen, and for a racing thief to arrive before it ends.
cat > straggler <<END
core big speed=4
core little speed=1
cost transfer=20
task a units=10000000 checkpoint=500
task b units=50000000 checkpoint=5000 estimate=1000
END
expect_as_predicted straggler
"$PROGRAM" race straggler --rounds 20 > raced
grep -q 'rounds: [1-9][0-9]* moved a task' raced || fail "no late task moved in a race"

workload 128 128 2000 1000 > widest
expect_as_predicted widest
"$PROGRAM" race widest --rounds 3 > raced
grep -q 'exactly once' raced

# Each core has a thread of its own. Only Linux lists them like this.
if [ -d /proc/self/task ]; then
  "$PROGRAM" race widest --rounds 1000 > raced &
  racer=$!
  until [ "$(ls "/proc/$racer/task" 2> /dev/null | wc -l)" -ge 256 ]; do
    kill -0 "$racer" 2> /dev/null || fail "256 cores never had 256 threads"
  done

  # A run that's interrupted ends by the signal, and reports nothing.
  kill -TERM "$racer"
  code=0
  wait "$racer" 2> /dev/null || code=$?
  [ "$code" = 143 ] && [ ! -s raced ] || fail "an interrupted run gave exit code $code"
fi

workload 2 2 6 50000000 > long
expect_as_predicted long

workload 4 4 1000000 1000 > many
"$PROGRAM" sweep many 20 > swept
grep -q 'Stealing alone takes' swept

# Tasks that come as near to the limit on the clock as the largest ones can.
awk 'BEGIN {
  print "core big speed=1000000000\ncore middle speed=2\ncore little speed=1 count=254"
  print "cost steal=1000000000000000"
  for (i = 1; i <= 1537; i++) print "task t" i " units=1000000000000000 checkpoint=1"
}' > fullest
"$PROGRAM" sweep fullest > swept
grep -q 'Stealing alone takes' swept

# As many late ones, on as many speeds as there can be. Each has a checkpoint at every unit.
awk 'BEGIN {
  for (i = 1; i <= 256; i++) print "core c" i " speed=" i
  print "cost steal=1000000000000000"
  for (i = 1; i <= 1537; i++) print "task t" i " units=1000000000000000 checkpoint=1 estimate=1"
}' > latest
"$PROGRAM" sweep latest > swept
awk '$1 == 0 && $5 != 0 { moved = 1 } END { exit !moved }' swept || fail "no huge late task moved"

# The big cores steal from the front of the little ones' queues, past many tasks that they may not
# run. The middle cores may run none, and are idle throughout.
awk 'BEGIN {
  print "core big speed=8 count=4\ncore middle speed=4 count=4\ncore little speed=1 count=4"
  print "cost steal=5 transfer=20"
  for (i = 1; i <= 200000; i++) {
    print "task t" i " units=" 1000 + i * 7919 % 1000 " checkpoint=1 on=little" (i > 80000 ? "" : ",big")
  }
}' > buried
"$PROGRAM" sweep buried 0 20 > swept
grep -q 'Stealing alone takes' swept

# Huge late tasks on many speeds, which the fastest core may never run.
awk 'BEGIN {
  print "core idler speed=1000"
  for (i = 1; i <= 40; i++) {
    print "core c" i " speed=" i
    kinds = kinds (i > 1 ? "," : "") "c" i
  }
  for (i = 1; i <= 200; i++) {
    print "task t" i " units=1000000000000000 checkpoint=1 estimate=1 on=" kinds " speeds=c" i % 40 + 1 ":20"
  }
}' > choosy
"$PROGRAM" sweep choosy > swept
awk '$1 == 0 && $5 != 0 { moved = 1 } END { exit !moved }' swept || fail "no huge choosy task moved"

# On real threads, with tasks that keep to one kind of core or have their own speeds.
workload 2 4 60 40000 | awk '
  /^task/ && NR % 4 == 0 { $0 = $0 " on=little" }
  /^task/ && NR % 4 == 1 { $0 = $0 " on=big speeds=big:9" }
  /^task/ && NR % 4 == 2 { $0 = $0 " speeds=big:2" }
  { print }' > mixed
expect_as_predicted mixed
"$PROGRAM" race mixed --rounds 200 > raced
grep -q 'exactly once' raced

# Makes every task come after one that only the little cores may run, or be such a task, so that the
# big cores are often idle when a task becomes ready. There are $1 tasks to each fork.
forks() {
  awk -v width="$1" '
    /^task/ {
      sub(/ after=.*/, "")
      if (fork) $0 = $0 " after=" fork
      if (count++ % width == 0) { $0 = $0 " on=little"; fork = $2 }
    }
    { print }'
}

workload 2 4 60 40000 | forks 4 > forked
expect_as_predicted forked --fast-start
"$PROGRAM" compare forked --log --timeline --fast-start > first
"$PROGRAM" compare forked --log --timeline | cmp -s first - && fail "no task got a fast start"
for _ in 1 2 3 4 5 6 7 8 9 10; do
  "$PROGRAM" compare forked --log --timeline --fast-start | diff first -
done

"$PROGRAM" race forked --rounds 200 --fast-start > raced
grep -q 'exactly once' raced

# One finish can wake every fast core of the widest chip.
workload 128 128 2000 1000 | forks 150 > widely_forked
expect_as_predicted widely_forked --fast-start
"$PROGRAM" race widely_forked --rounds 3 --fast-start > raced
grep -q 'exactly once' raced

forks 5 < many > many_forks
"$PROGRAM" sweep many_forks 20 --fast-start > swept
grep -q 'Stealing alone takes' swept

# Near the limit on the clock, with a huge steal for every other task.
forks 2 < fullest > fullest_forks
"$PROGRAM" sweep fullest_forks --fast-start > swept
grep -q 'Stealing alone takes' swept

if [ -w /dev/full ]; then
  code=0
  "$PROGRAM" check small > /dev/full 2> complaint || code=$?
  [ "$code" = 3 ] || fail "lost output gave exit code $code"
fi

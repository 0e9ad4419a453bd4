#!/bin/sh
# Runs the largest workloads through `sweep`. speed.sh checks how long it takes on others.
set -eu
. "$(dirname "$0")/helpers.sh"

# Sweeps a file, with any costs and options after it, and leaves the table in `swept`.
expect_a_table() {
  "$PROGRAM" sweep "$@" > swept
  grep -q 'Stealing alone takes' swept || fail "sweep $* gave: $(cat swept)"
}

# Some task also has to move when the transfer costs nothing.
expect_a_takeover() {
  expect_a_table "$@"
  awk '$1 == 0 && $5 != 0 { moved = 1 } END { exit !moved }' swept || fail "no task of $1 moved"
}

workload 4 4 1000000 1000 > many
expect_a_table many 20
gated_by_little_cores 5 < many > many_gated
expect_a_table many_gated 20 --fast-start

# Tasks that come as near to the limit on the clock as the largest ones can.
awk 'BEGIN {
  print "core big speed=1000000000\ncore middle speed=2\ncore little speed=1 count=254"
  print "cost steal=1000000000000000"
  for (i = 1; i <= 1537; i++) print "task t" i " units=1000000000000000 checkpoint=1"
}' > fullest
expect_a_table fullest

# The same, with a huge steal for every other task.
gated_by_little_cores 2 < fullest > fullest_gated
expect_a_table fullest_gated --fast-start

# As many late ones, on as many speeds as there can be. Each has a checkpoint at every unit.
awk 'BEGIN {
  for (i = 1; i <= 256; i++) print "core c" i " speed=" i
  print "cost steal=1000000000000000"
  for (i = 1; i <= 1537; i++) print "task t" i " units=1000000000000000 checkpoint=1 estimate=1"
}' > latest
expect_a_takeover latest

# The big cores steal from the front of the little ones' queues, past many tasks that they may not
# run. The middle cores may run none, and are idle throughout.
awk 'BEGIN {
  print "core big speed=8 count=4\ncore middle speed=4 count=4\ncore little speed=1 count=4"
  print "cost steal=5 transfer=20"
  for (i = 1; i <= 200000; i++) {
    print "task t" i " units=" 1000 + i * 7919 % 1000 " checkpoint=1 on=little" (i > 80000 ? "" : ",big")
  }
}' > buried
expect_a_table buried 0 20

# Huge late tasks on many speeds, which the fastest core may never run.
awk 'BEGIN {
  print "core idler speed=1000"
  for (i = 1; i <= 40; i++) {
    print "core c" i " speed=" i
    kinds = kinds (i > 1 ? "," : "") "c" i
  }
  for (i = 1; i <= 200; i++) {
    print "task t" i " units=1000000000000000 checkpoint=1 estimate=1 on=" kinds " speeds=c" i % 40 + 1 ":20"
  }
}' > choosy
expect_a_takeover choosy

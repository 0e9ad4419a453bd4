#!/bin/sh
# Checks that `sweep` stays quick. The limits are in seconds of CPU time, so that a busy machine
# doesn't matter, and leave room for one that's several times slower.
set -eu
. "$(dirname "$0")/helpers.sh"

# Sweeps the file $2 within $1 seconds, and leaves the table in `swept`. Any costs come after those.
sweep_within() {
  limit=$1
  shift
  (ulimit -c 0; ulimit -t "$limit"; exec "$PROGRAM" sweep "$@" > swept) \
    || fail "sweep $* failed, or took over $limit s"
}

# The last table has to have this row, apart from its spacing.
expect_row() {
  awk '{ $1 = $1; print }' swept | grep -qxF "$1" || fail "no row is $1 in: $(cat swept)"
}

four_kinds() {
  awk 'BEGIN { for (i = 0; i < 4; i++) print "core k" i "_ speed=" 4 - i " count=64" }'
}

many_speeds() { awk 'BEGIN { for (i = 0; i < 256; i++) print "core c" i " speed=" 1000 - 3 * i }'; }

# Prints $1 tasks of 1 to 10 million units, in $2 chains.
chains() {
  awk -v tasks="$1" -v width="$2" 'BEGIN {
    for (i = 0; i < tasks; i++) {
      printf "task t%d units=%d checkpoint=100", i, 1000000 + i * 7919 % 9000000
      print (i < width ? "" : " after=t" i - width)
    }
  }'
}

# Prints $1 tasks in rounds of $2. The first of each round joins the last round, and forks the rest.
fork_and_join() {
  chains "$1" "$1" | awk -v width="$2" '{
    i = NR - 1
    if (i % width > 0) $0 = $0 " after=t" i - i % width
    else for (back = 1; i > 0 && back < width; back++) $0 = $0 (back > 1 ? ",t" : " after=t") i - back
    print
  }'
}

# Prints $1 tasks in a grid that's $2 wide. Each comes after those above it and to its left.
wavefront() {
  chains "$1" "$2" | awk -v width="$2" '{
    i = NR - 1
    if (i % width > 0) $0 = $0 (i < width ? " after=t" : ",t") i - 1
    print
  }'
}

# Prints a small task for each `core` line of the file $1, which is pinned to that kind.
pins() { awk '/^core/ { print "task boot_" $2 " units=100 checkpoint=100 on=" $2 }' "$1"; }

# Each of these changes the tasks of a graph for the chip in `chip`.
as_it_is() { cat; }
with_pins() { pins chip; cat; }
with_tiny_tasks() { awk 'NR % 100 == 0 { $3 = "units=1" } { print }'; }
with_huge_tasks() { awk 'NR % 2 == 0 && NR <= 256 { $3 = "units=100000000000000" } { print }'; }
with_late_tasks() { awk 'NR % 2 == 0 { $0 = $0 " estimate=500000" } { print }'; }

{ four_kinds; chains 200000 512; } > chained
sweep_within 4 chained 0
expect_row "0 1,903,908,463 -11.8% 205 205"
sweep_within 30 chained

{ four_kinds; chains 200000 200000; echo "task x units=1 checkpoint=1"; } > one_tiny
sweep_within 4 one_tiny 0
expect_row "0 1,719,385,908 -0.4% 163 163"

many_speeds > chip
awk 'BEGIN {
  for (i = 0; i < 2000; i++) {
    printf "task t%d units=%d checkpoint=100\n", i, 10 ^ (2 + i % 7) + i * 7919 % 1000
  }
}' > plain
{ cat chip; pins chip; cat plain; } > pinned
sweep_within 3 pinned
expect_row "0 233,955 -50.5% 1,471 1,471"
expect_row "20 234,099 -50.5% 1,214 1,214"
mv swept with_pins
sed 's/ on=.*//' pinned > unpinned
sweep_within 3 unpinned
diff swept with_pins

# The time goes by how many tasks and requests there are, whatever the graph, the chip and the mix of
# tasks. Late tasks that fork on many speeds make over a million requests, and so get longer.
slow=
for cores in four_kinds many_speeds; do
  $cores > chip
  for graph in "chains 50000 50000" "chains 50000 512" "chains 50000 200" \
    "fork_and_join 50000 300" "wavefront 50000 250"; do
    $graph > tasks
    for change in as_it_is with_pins with_tiny_tasks with_huge_tasks with_late_tasks; do
      { cat chip; $change < tasks; } > mixed
      case "$cores $graph $change" in many_speeds*fork*late*) limit=30 ;; *) limit=3 ;; esac
      (sweep_within "$limit" mixed 0) || slow="$slow$cores, $graph, $change; "
    done
  done
done

[ -z "$slow" ] || fail "too slow: $slow"

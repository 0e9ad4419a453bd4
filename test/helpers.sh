# What the scripts in this folder share. They try the built program, which is $PROGRAM.

fail() { echo "$*"; exit 1; }

# Prints a workload of $1 fast cores, $2 slow ones and $3 tasks of about $4 units. Every third task
# is overestimated, and every fifth comes after an earlier one.
workload() {
  awk -v fast="$1" -v slow="$2" -v tasks="$3" -v units="$4" 'BEGIN {
    print "core big speed=4 count=" fast
    print "core little speed=1 count=" slow
    print "cost steal=5 transfer=20"
    for (i = 1; i <= tasks; i++) {
      size = units + (i * 7919) % units
      printf "task t%d units=%d checkpoint=%d", i, size, units / 4
      if (i % 3 == 0) printf " estimate=%d", size * 4
      if (i % 5 == 0) printf " after=t%d", i - 4
      print ""
    }
  }'
}

# Changes a workload so that only the little cores may run one task in every $1, and each task comes
# after the latest such one. The big cores are then often idle when a task becomes ready.
gated_by_little_cores() {
  awk -v width="$1" '
    /^task/ {
      sub(/ after=.*/, "")
      if (gate) $0 = $0 " after=" gate
      if (count++ % width == 0) { $0 = $0 " on=little"; gate = $2 }
    }
    { print }'
}

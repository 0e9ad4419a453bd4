#!/bin/sh
# Checks what only a real process shows: its threads, and how it ends when something goes wrong.
set -eu
. "$(dirname "$0")/helpers.sh"

workload 128 128 2000 1000 > widest

# Each core has a thread of its own. Only Linux lists them like this.
if [ -d /proc/self/task ]; then
  "$PROGRAM" race widest --rounds 1000 > raced &
  racer=$!
  until [ "$(ls "/proc/$racer/task" 2> /dev/null | wc -l)" -ge 256 ]; do
    kill -0 "$racer" 2> /dev/null || fail "256 cores never had 256 threads"
  done

  # A run that's interrupted ends by the signal, and reports nothing.
  kill -TERM "$racer"
  code=0
  wait "$racer" 2> /dev/null || code=$?
  [ "$code" = 143 ] && [ ! -s raced ] || fail "an interrupted run gave exit code $code"
fi

if [ -w /dev/full ]; then
  code=0
  "$PROGRAM" check widest > /dev/full 2> complaint || code=$?
  [ "$code" = 3 ] || fail "lost output gave exit code $code"
fi

code=0
(ulimit -n 256; exec "$PROGRAM" compare widest > compared 2> complaint) || code=$?
[ "$code" = 102 ] && [ ! -s compared ] || fail "too few file descriptors gave exit code $code"

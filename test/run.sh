#!/bin/sh
# Tries the built program, $PROGRAM, on small workloads.
set -eu

echo 'core big speed=4 count=2' | "$PROGRAM" check - | grep -qx '2 cores, 0 tasks'

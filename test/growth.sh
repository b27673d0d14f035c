#!/bin/sh
# An event has to take about as long however many jobs its worker has had. This plays many events of
# each kind after many jobs in each state, through the built program, $PROGRAM.
#
# Each run takes about a second. If an event looked at every job, it would take minutes.
set -eu

count=200000

# Prints a scenario that leaves worker 1 with `count` jobs in the state $1, and then has as many
# events of the kind $2.
scenario() {
  awk -v state="$1" -v event="$2" -v count=$count 'BEGIN {
    print "workers 2"
    if (state == "held") print 0, "crash 1 for", 13 * count
    if (state == "waiting" || state == "moved") print 0, "submit x to 1 priority 9 work", 13 * count
    if (state == "waiting") print 0, "submit y to 2 priority 9 work", 13 * count
    for (job = 0; job < count; job++) print 10 * job, "submit", job, "to 1 priority 1 work 1"

    for (job = 0; job < count; job++) {
      at = 10 * count + 2 * job
      if (event == "submit") print at, "submit", count + job, "to 1 priority 2 work 1"
      else if (event == "change") print at, "change", job, "priority 2"
      else if (event == "cancel") print at, "cancel", job
      else print at, event, "1 for 1"
    }
  }'
}

failed=0
for state in finished waiting moved held; do
  for event in submit change cancel crash isolate; do
    scenario $state $event > scenario
    timeout 30 "$PROGRAM" run scenario --summary > out || {
      echo "$event after $state jobs: exit code $?, where 124 means that it took too long"
      failed=1
    }
  done
done

exit $failed

#!/bin/sh
# Plays large scenarios with --failover through the built program, $PROGRAM. Each takes about a
# second. The first two would take minutes if a line looked at every worker.
set -eu
. "$(dirname "$0")/helpers.sh"

play() {
  command=$1
  shift
  timeout 60 "$PROGRAM" "$command" scenario --failover "$@" > out
}

# Of the most workers, only the first is up. Each job goes round to it, and starts at once.
awk 'BEGIN {
  print "workers 65535"
  for (worker = 2; worker <= 65535; worker++) print 0, "crash", worker, "for 4294967295"
  for (job = 0; job < 500000; job++) print job, "submit", job, "to 2 priority 1 work 1"
}' > scenario
play compare
for way in exchange apart; do
  expect_row "all $way 500000 0.00 0 0"
  expect_row "$way 500000 500000 0.00 0 0"
done

# Of the most workers, only the first is down, for the longest time. Its jobs' changes cost no
# messages, and the last of them still puts its job first.
awk 'BEGIN {
  print "workers 65535\n0 submit last to 1 priority 0 work 1\n3 change last priority 9"
  for (job = 0; job < 500000; job++) print 0, "submit", job, "to 1 priority 1 work 1"
  for (job = 0; job < 500000; job++) print 2, "change", job, "priority 2"
  print "0 crash 1 for 4294967295"
}' > scenario
play run --no-exchange
expect_row ' 1 last 9 1 0 4294967295 4294967296 0'
expect_row 'messages 0 sent, 0 repeated, 0 lost'

# A whole queue is canceled while its worker is down, and none of it runs, on any network.
awk 'BEGIN {
  print "workers 2\n0 submit first to 1 priority 2 work 1000\n1 crash 1 for 10"
  for (job = 0; job < 100000; job++) print 0, "submit", job, "to 1 priority 1 work 1\n2 cancel", job
}' > scenario
play run --summary --no-exchange
expect_row 'jobs 1 finished by tick 1011, 100000 canceled, 0 canceled too late'
play run --summary --loss 100 --max-delay 10000
expect_row 'jobs 1 finished by tick 1011, 100000 canceled, 0 canceled too late'

# With changes and many crashes, every job still finishes once.
"$PROGRAM" generate --jobs 200000 --span 1000000 --changes 100 --cancels 0 --crashes 50000 > scenario
play compare
for way in shared exchange apart; do expect_row "$way 200000"; done

#!/bin/sh
# Compares large scenarios through the built program, $PROGRAM. Each takes a few seconds, and would
# take hours if its time went by ticks, or by jobs times workers or bands.
set -eu
. "$(dirname "$0")/helpers.sh"

compare() { timeout 60 "$PROGRAM" compare scenario "$@" > out; }

# A million jobs all finish, in each way.
"$PROGRAM" generate --jobs 1000000 --span 10000000 --cancels 0 --crashes 10000 > scenario
compare --bands 50,90 --period 500
for way in shared exchange apart; do
  expect_row "all $way 1000000"
  expect_row "$way 1000000"
done

# The most workers, the longest handout and thousands of bands. Job N waits N pauses, and all of the
# workers are idle in every pause but for one tick of one of them, which adds up to over 2^64.
awk 'BEGIN {
  print "workers 65535"
  for (job = 0; job < 100000; job++) print 0, "submit", job, "to", job % 65535 + 1, "priority", -job, "work 1"
}' > scenario
compare --handout 4294967295 --bands="$(seq -s , -9999 0)"
expect_row '-1..-1 shared 1 4294967295.00 4294967295 4294967295 1'
expect_row 'all shared 100000 214746217266352.50 408017598057705 429492434532705 99999'
expect_row 'shared 100000 429492434532706 0.00 28146786697100722176 0'

# One job is interrupted again and again, waits a tick each time, and changes band as it does.
awk 'BEGIN {
  print "workers 1\n0 submit a to 1 priority 0 work 5"
  for (n = 1; n <= 200000; n++) print 2 * n, "crash 1 for 1\n" 2 * n, "change a priority", n % 2
}' > scenario
compare --bands 1
for way in shared exchange apart; do
  expect_row ">=1 $way 1 100000.00"
  expect_row "<1 $way 1 100000.00"
  expect_row "all $way 1 200000.00"
done

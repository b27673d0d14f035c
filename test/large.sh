#!/bin/sh
# Plays large generated scenarios through the built program, $PROGRAM.
set -eu

# Prints the whole number that's the given word of the summary line with this label.
figure() { grep "^$2" "$1" | awk -v word="$3" '{ print $word }'; }

# Every job is accounted for, and is listed as finished at most once.
"$PROGRAM" generate --jobs 200000 --span 400000 --crashes 200 > scenario
"$PROGRAM" run scenario > shared
finished=$(figure shared jobs 2)
[ $((finished + $(figure shared jobs 7))) -eq 200000 ]
awk '$1 ~ /^[0-9]+$/ { print $2 }' shared > names
[ "$(wc -l < names)" -eq "$finished" ]
[ "$(sort -u names | wc -l)" -eq "$finished" ]

# Exchanges keep the workers at least ten times as close to the shared queue's order.
"$PROGRAM" run scenario --no-exchange --summary > apart
[ $((10 * $(figure shared 'more urgent' 3))) -lt "$(figure apart 'more urgent' 3)" ]

# Another process gives the very same report.
"$PROGRAM" run scenario > again
cmp shared again

# The most workers that a scenario can have.
"$PROGRAM" generate --workers 65535 --jobs 100000 --span 50 --skew 0 --cancels 0 > scenario
"$PROGRAM" run scenario --summary > wide
[ "$(figure wide jobs 2)" -eq 100000 ]

# Many crashes of a worker that has had many jobs. This sends no messages, and takes about a second.
"$PROGRAM" generate --workers 1 --jobs 300000 --crashes 300000 --span 60000000 --cancels 0 > scenario
timeout 60 "$PROGRAM" run scenario --summary > crashes
[ "$(figure crashes jobs 2)" -eq 300000 ]

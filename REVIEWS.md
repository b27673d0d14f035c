# Reviews

## 2027-01-09, at 885b9f7 (after `--failover`)

No wrong answer, lost job or panic was found. There's one bug, of time, and three gaps for the owner to decide.

### What was tried
- The given cases and the ticket's, and README.md's examples and figures.
- 40,000 random scenarios through `run`, `run --no-exchange` and `compare`, about 70% of them with `--failover`. They had many ties, lines out of order, overlapping outages, repeated cancels, loss up to 100 and messages that overtake each other. A separate checker went over each a tick at a time: one finish for each job, the worker that took it, each start's priority and count, the shared queue, and the waits, means and idle counts of `compare`. All agreed. It didn't model the deals or the numbers of messages.
- Odd text (CRLF, a byte order mark, wide and control characters, keywords as names), bad options, unreadable files and a full disk.
- A million jobs, 65,535 workers with 200,000 crashes, 500,000 jobs held for a restart, 500,000 changes to one job, 20,001 bands and `--depth 65535`. None took over 16 seconds.

### Bug: `compare --failover` takes over a minute where `run --failover` takes no time
Worker 1 fails for good, and a job that had moved to worker 2 is canceled:

    workers 2
    0 submit long to 2 priority 9 work 20
    0 submit a to 1 priority 8 work 10
    0 submit b to 1 priority 7 work 10
    0 submit c to 1 priority 6 work 10
    8 crash 1 for 4294967295
    10 cancel c

- **Right:** an answer at once. README.md says that `compare` "takes no longer than about three runs". Here `run --failover` takes under 0.1 s, and so does `compare` without the option.
- **Seen:** `compare --failover` took 72 s, and `apart` shows 715,827,884 messages where `exchange` shows 12. `run --failover --no-exchange` is as slow. The figures themselves follow NOTES.md.

It takes a very long outage, and README.md does warn of those elsewhere. But the cost is for each job that's relayed. With `1000 crash 1 for 4294967295` added to `generate`'s 1,000 jobs, `run` took 72 s, and `run --failover` was stopped after 280 s.

### For the owner to decide
README.md or NOTES.md names each of these, so none is counted as a bug.

1. **`--failover` can run a canceled job that wouldn't run without it.**

       workers 2
       0 submit wipe to 1 priority 1 work 10
       0 crash 1 for 100
       1 cancel wipe

   `run` cancels `wipe`. `run --failover` runs it from tick 100, 99 ticks after its cancel, and does so for 73 of the seeds from 1 to 100. A priority change can be missed in the same way.

   README.md says that a relay can arrive "just after the restart, too late for the first job". It can be far later, and miss any job, if the worker that took it is isolated or crashes, or with `--loss 100`. Here `b` is canceled without the option. With it, `b` runs from tick 12, while its cancel is stuck at worker 2 until tick 1000:

       workers 2
       0 submit a to 1 priority 5 work 10
       0 submit b to 1 priority 4 work 10
       0 isolate 2 for 1000
       0 crash 1 for 2
       1 cancel b

   A team that measures what failover is worth will see these as its cost. Is that what's wanted?

2. **With three or more workers, a cancel can still wait "while its job starts next door",** which is the ticket's own complaint. With `--failover --loss 0 --repeat 0 --max-delay 1`, worker 2 takes this cancel at tick 5, and worker 3 starts `y` at tick 20, though both are up and connected throughout:

       workers 3
       0 submit l1 to 1 priority 9 work 50
       0 submit l2 to 2 priority 9 work 200
       0 submit l3 to 3 priority 9 work 20
       0 submit x to 1 priority 8 work 5
       0 submit y to 1 priority 7 work 5
       4 crash 1 for 100
       5 cancel y

3. **Long delays use memory without a warning.** Two workers, with a job of 50,000,000 ticks and another waiting behind it, took 12 s and 1.5 GB with `--min-delay` and `--max-delay` at 50000000. The limits allow 85 times that length.

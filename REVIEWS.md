# Reviews

## 2027-01-09, at 885b9f7 (after `--failover`)

No wrong answer, lost job or panic was found. There's one bug, of time, and three gaps for the owner to decide.

### What was tried
- The given cases and the ticket's, and README.md's examples and figures.
- 40,000 random scenarios through `run`, `run --no-exchange` and `compare`, about 70% of them with `--failover`. They had many ties, lines out of order, overlapping outages, repeated cancels, loss up to 100 and messages that overtake each other. A separate checker went over each a tick at a time: one finish for each job, the worker that took it, each start's priority and count, the shared queue, and the waits, means and idle counts of `compare`. All agreed. It didn't model the deals or the numbers of messages.
- Odd text (CRLF, a byte order mark, wide and control characters, keywords as names), bad options, unreadable files and a full disk.
- A million jobs, 65,535 workers with 200,000 crashes, 500,000 jobs held for a restart, 500,000 changes to one job, 20,001 bands and `--depth 65535`. None took over 16 seconds.

### Bug: `compare --failover` takes over a minute where `run --failover` takes no time
Worker 1 fails for good, and a job that had moved to worker 2 is canceled:

    workers 2
    0 submit long to 2 priority 9 work 20
    0 submit a to 1 priority 8 work 10
    0 submit b to 1 priority 7 work 10
    0 submit c to 1 priority 6 work 10
    8 crash 1 for 4294967295
    10 cancel c

- **Right:** an answer at once. README.md says that `compare` "takes no longer than about three runs". Here `run --failover` takes under 0.1 s, and so does `compare` without the option.
- **Seen:** `compare --failover` took 72 s, and `apart` shows 715,827,884 messages where `exchange` shows 12. `run --failover --no-exchange` is as slow. The figures themselves follow NOTES.md.

It takes a very long outage, and README.md does warn of those elsewhere. But the cost is for each job that's relayed. With `1000 crash 1 for 4294967295` added to `generate`'s 1,000 jobs, `run` took 72 s, and `run --failover` was stopped after 280 s.

### For the owner to decide
README.md or NOTES.md names each of these, so none is counted as a bug.

1. **`--failover` can run a canceled job that wouldn't run without it.**

       workers 2
       0 submit wipe to 1 priority 1 work 10
       0 crash 1 for 100
       1 cancel wipe

   `run` cancels `wipe`. `run --failover` runs it from tick 100, 99 ticks after its cancel, and does so for 73 of the seeds from 1 to 100. A priority change can be missed in the same way.

   README.md says that a relay can arrive "just after the restart, too late for the first job". It can be far later, and miss any job, if the worker that took it is isolated or crashes, or with `--loss 100`. Here `b` is canceled without the option. With it, `b` runs from tick 12, while its cancel is stuck at worker 2 until tick 1000:

       workers 2
       0 submit a to 1 priority 5 work 10
       0 submit b to 1 priority 4 work 10
       0 isolate 2 for 1000
       0 crash 1 for 2
       1 cancel b

   A team that measures what failover is worth will see these as its cost. Is that what's wanted?

2. **With three or more workers, a cancel can still wait "while its job starts next door",** which is the ticket's own complaint. With `--failover --loss 0 --repeat 0 --max-delay 1`, worker 2 takes this cancel at tick 5, and worker 3 starts `y` at tick 20, though both are up and connected throughout:

       workers 3
       0 submit l1 to 1 priority 9 work 50
       0 submit l2 to 2 priority 9 work 200
       0 submit l3 to 3 priority 9 work 20
       0 submit x to 1 priority 8 work 5
       0 submit y to 1 priority 7 work 5
       4 crash 1 for 100
       5 cancel y

3. **Long delays use memory without a warning.** Two workers, with a job of 50,000,000 ticks and another waiting behind it, took 12 s and 1.5 GB with `--min-delay` and `--max-delay` at 50000000. The limits allow 85 times that length.

## 2027-01-09, second review, at 9644a9f (the same code)

This one looked where the first didn't, above all at the deals and the messages. It found one bug, and three more gaps for the owner to decide. No job was lost, and nothing panicked.

### What was tried
- 30,000 random scenarios and 1,300 of `generate`'s through `run`, against a separate model that plays every tick, with the deals, handoffs, relays, retries and random choices. Every row of the completion order agreed, as did the messages sent, repeated and lost. The model was written after reading the code, so it shows no fault in the rules themselves, such as the bug below.
- Messages that are still on their way when their sender crashes or is isolated.
- `generate`'s shares and limits, and its output piped into `run` and `compare`.
- A scenario cut short at every byte, given twice, or reached through a link or a pipe, and a report given as a scenario. Closed input and output, negative bands and seeds, and `--loss 99`.
- Time: a million jobs for one of 65,535 workers, 1,000 workers with 5,000 crashes, and long queues with a large `--depth`.

Below, RELIABLE stands for `--loss 0 --repeat 0 --max-delay 1`, with which these cases don't depend on the seed.

### Bug: with `--failover`, a new job can go back to the worker that's down, and wait out its outage

    workers 2
    0 submit report to 1 priority 3 work 20
    0 submit tidy to 1 priority 1 work 5
    1 crash 1 for 1000
    1 submit alarm to 1 priority 99 work 4
    1 submit page to 1 priority 98 work 4

- **Right:** worker 2 runs `alarm` from tick 1 and `page` from tick 5, as it does with `--failover --no-exchange`. Both were submitted after the crash, and worker 2 is up throughout. The ticket's first "must hold", which is rule 10 in NOTES.md, says that "a new job is held for a restart only if every worker is down when it's submitted". README.md says "It waits only if every worker is down", and lists as tested that the worker "doesn't pass it back to the one that's down".
- **Seen:** with `run --failover` RELIABLE, `page` goes back to worker 1 in the tick of its submission. It starts at tick 1014, after two moves, and worker 2 is idle from tick 5 to 1004. That's later than without `--failover`, where it starts at 1004. `compare --failover --bands 50` RELIABLE gives the urgent jobs a worst wait of 1013 in `exchange`, and 4 in `apart`.

On the default network, `page` waits out the outage for 39 of the seeds from 1 to 100. It can happen to a lone job of priority 99 too. Leave out `page`, and give worker 1 three jobs of priority 99 in place of `report` and `tidy`: with RELIABLE, `alarm` starts at 1024, and worker 2 runs nothing until 1004.

The job has to come within a few ticks of the crash, as in the ticket's own "just after its worker crashes". So it's rare in random scenarios. The model saw it in none of 100 of `generate`'s defaults, and in 18 of 1,000 with `--workers 2 --jobs 200 --crashes 10` (`--seed 524`, `job138`, is one).

Rule 10 could be read as only about which worker takes the job first. But this is the very wait that the ticket set out to end, so it's counted as a bug.

### For the owner to decide
NOTES.md or README.md gives the rule behind each of these, so none is counted as a bug. The numbers go on from the first review's.

4. **An exchange can strand the most urgent job for the whole of another worker's outage,** with or without `--failover`. With RELIABLE, `alarm` starts at tick 1004, though the worker that it was submitted to never fails and is free from tick 10. With `--no-exchange` it starts at 10. An `isolate` does the same. The report shows 0 more urgent for every start.

       workers 2
       0 submit report to 1 priority 3 work 10
       1 submit alarm to 1 priority 99 work 4
       3 crash 2 for 1000

   This may be the price of having one owner for each job, but README.md doesn't warn a team of it.

5. **A free worker can give away an urgent job that it could start at once, and start a trivial one.** With RELIABLE, worker 2 gives `alarm` to a worker that's busy until tick 500, and runs `tidy` for 100 ticks. `alarm` comes back, and starts at 118. SPEC.md says "A worker always starts the most urgent job it owns", which holds only because it has just stopped owning it.

       workers 2
       0 submit long to 1 priority 99 work 500
       0 submit x to 1 priority 99 work 5
       0 submit y to 1 priority 99 work 5
       1 submit alarm to 2 priority 98 work 4
       1 submit tidy to 2 priority 1 work 100

6. **A large `--depth` on long queues takes minutes.** On `generate --jobs 20000 --span 0`, `run --summary` takes 0.3 s, and with `--depth 65535` it took 85 s and 117 million messages. With 100,000 jobs, `--depth 1000` was stopped after 100 s. Time does go by messages, as README.md says, but it warns only of long jobs and outages.

# urgent

One central priority queue can become a team's bottleneck, but with a queue for each worker, one worker may do trivial jobs while urgent ones pile up next door. `urgent` lets you try a middle way before you build it. It simulates workers that keep private queues and exchange their most urgent waiting jobs over an unreliable network, and it measures how far they stray from the order of one shared queue.

## Playing a scenario

Build the program from the top of the project, where all of these examples run:

    stet build -o tmp/urgent

A scenario is a text file that says how many workers there are, and what happens to them. Time is counted in ticks.

    $ cat examples/next-door.txt
    # Urgent jobs pile up at worker 1, while worker 2 has only trivial ones.
    workers 2
    0 submit outage   to 1 priority 9 work 10
    0 submit payroll  to 1 priority 8 work 10
    0 submit refunds  to 1 priority 7 work 10
    0 submit invoices to 1 priority 6 work 10
    0 submit backup   to 1 priority 5 work 10
    0 submit sitemap  to 2 priority 2 work 10
    0 submit reindex  to 2 priority 1 work 10
    0 submit cleanup  to 2 priority 1 work 10
    5 change backup priority 9
    12 cancel reindex
    24 crash 2 for 5

After the line that gives the number of workers, each line begins with its tick, and they may be written in any order. Workers are numbered from 1, and `#` begins a comment.

| Line | What happens |
|-|-|
| `TICK submit JOB to WORKER priority N work TICKS` | A new job, which takes that many ticks to run, goes to that worker. It's called the job's *own worker*, even after the job has moved. A higher priority is more urgent. |
| `TICK change JOB priority N` | The job gets a new priority. |
| `TICK cancel JOB` | The job is canceled. |
| `TICK crash WORKER for TICKS` | The worker is *down* for that long, and then restarts from its disk. |
| `TICK isolate WORKER for TICKS` | The worker is *isolated* for that long. It keeps working, but its messages are lost. |

`run` plays a scenario, and lists the jobs in the order that they ended:

    $ tmp/urgent run examples/next-door.txt
    order  job       priority  worker  moves  start  end  more urgent  note
        1  outage           9       1      0      0   10            0
        2  sitemap          2       2      0      0   10            4
        3  payroll          8       1      0     10   20            0
        4  backup           9       2      1     10   20            0
        -  refunds          7       2      1     20   24            0  interrupted by a crash
        5  invoices         6       1      0     20   30            0
        6  refunds          7       2      1     29   39            0
        7  cleanup          1       1      1     30   40            0
        -  reindex                                                     canceled

    jobs         7 finished by tick 40, 1 canceled, 0 canceled too late
    starts       8 in all, 7 in order, 1 interrupted
    more urgent  4 in all, mean 0.50, worst 4
    messages     33 sent, 1 repeated, 3 lost

`moves` is how often the job had gone from one worker to another. `more urgent` is how many jobs of a higher priority were waiting anywhere when it started. With one shared queue, that would always be 0.

`generate` prints a random scenario, and `-` reads one from standard input. On 1,000 random jobs, the mean more urgent count is about 5 with exchanges, and 40 without:

    tmp/urgent generate | tmp/urgent run - --summary
    tmp/urgent generate | tmp/urgent run - --summary --no-exchange

`run --help` lists the options for the network and the exchanges, and `generate --help` lists those for the workload. The exit code is 1 for a bad scenario, 2 for a bad option or an unreadable file, 3 if output was lost, and 141 if its reader went away. NOTES.md has the exact rules that this page leaves out.

## Comparing with one shared queue

`compare` plays a scenario three ways. In `shared`, the same workers draw on one queue without messages. `exchange` is what `run` plays, and `apart` is what `run --no-exchange` plays.

    $ tmp/urgent compare examples/next-door.txt --bands 7
    priority  queues    jobs   mean  p95  worst  worst job
    >=7       shared       4   3.75   10     10  refunds
    >=7       exchange     4  10.00   25     25  refunds
    >=7       apart        4  13.75   30     30  refunds
    <7        shared       5  18.40   30     30  cleanup
    <7        exchange     5  13.40   30     30  cleanup
    <7        apart        5  16.00   40     40  invoices
    all       shared       8  13.38   30     30  cleanup
    all       exchange     8  13.38   30     30  cleanup
    all       apart        8  16.88   40     40  invoices

    queues    finished  by tick  more urgent  idle  messages
    shared           7       40         0.00     0         0
    exchange         7       40         0.50     0        33
    apart            8       50         1.22     1         0

The first table gives the ticks that jobs waited. The second gives the mean more urgent count, and as `idle`, the ticks that available workers spent free while a job waited.

`compare` takes `run`'s options, except `--summary` and `--no-exchange`, and has the same exit codes. It adds two options:
- `--bands 50,90` divides the waits among the priorities `>=90`, `50..89` and `<50`. Each tick goes to the band that the job was in at the time.
- `--handout TICKS` makes the shared queue a bottleneck, which starts at most one job in that many ticks.

## Trying the next worker when one is down

A submission, a change or a cancel whose worker is down waits for its restart. With `--failover`, a submission goes at once to the next worker that's up, counting upward and going round to worker 1. It's held for the restart only if every worker is down. Here `alarm` starts at tick 6, and without the option it would wait until 105:

    $ cat examples/outage.txt
    # An urgent job is submitted to a worker that's down.
    workers 2
    0 submit report to 1 priority 3 work 20
    5 crash 1 for 100
    6 submit alarm to 1 priority 99 work 4
    $ tmp/urgent run examples/outage.txt --failover
    order  job     priority  worker  moves  start  end  more urgent  note
        -  report         3       1      0      0    5            0  interrupted by a crash
        1  alarm         99       2      0      6   10            0
        2  report         3       1      0    105  125            0

    jobs         2 finished by tick 125, 0 canceled, 0 canceled too late
    starts       3 in all, 3 in order, 1 interrupted
    more urgent  0 in all, mean 0.00, worst 0
    messages     0 sent, 0 repeated, 0 lost

A job that has failed over never goes to a worker that has been down ever since its submission.

A change or a cancel is still held for the job's own worker, which hears it before it starts anything. It also goes at once to the worker that has the job, if that's up, or else to the next one that's up.

In `compare`, the option applies to `exchange` and `apart`, and not to `shared`.

## What to watch for

### An exchange can strand an urgent job

A worker gives a job up before it sends it, and never takes it back. So if the receiver crashes or is isolated before the job arrives, nobody can start the job until that's over, however urgent it is. That's the price of one owner for each job, with or without `--failover`. Here `alarm` waits 1,003 ticks, though worker 1 is free from tick 10:

    $ cat examples/stranded.txt
    # Worker 2 crashes just as an urgent job is handed over to it.
    workers 2
    0 submit report to 1 priority 3 work 10
    1 submit alarm to 1 priority 99 work 4
    3 crash 2 for 1000
    $ tmp/urgent compare examples/stranded.txt --loss 0 --repeat 0 --max-delay 1
    priority  queues    jobs    mean   p95  worst  worst job
    all       shared       2    3.50     7      7  alarm
    all       exchange     2  501.50  1003   1003  alarm
    all       apart        2    4.50     9      9  alarm

    queues    finished  by tick  more urgent  idle  messages
    shared           2       14         0.00     0         0
    exchange         2     1008         0.00   997       504
    apart            2       14         0.00     2         0

`run` reports 0 more urgent for this, since it counts only at starts, and nothing starts while `alarm` waits. Use `compare` to see such a wait.

### `--failover` doesn't end every wait

- The jobs already in a down worker's queue, like `report` in examples/outage.txt, still wait for it. Nobody takes them over.
- A job that has failed over can still be stranded like any other, by a later crash or by an exchange with a worker that's isolated.
- A change or a cancel can still come too late if its job is traveling, or is at another worker that's down. And while its own worker is up, it chases the job over the network as usual.
- If the worker that takes a change has passed the job on, it sends the change after it. While that receiver is down, the retries cost messages and time.

### Some runs take a long time, or much memory

A run's time goes by its events and messages. The million jobs of `generate --jobs 1000000 --span 2000000` take `run` 31 million messages, about 20 seconds and 700 MB. `compare` takes no longer than about three runs, and on those jobs it takes about 30 seconds and little more memory.

- Summaries and retries go on all through a long job or outage. One of 4294967295 ticks can take a billion messages and over a minute. So if yours last for millions of ticks, raise `--period` and `--max-delay` to match.
- Long delays take memory. A job of 50,000,000 ticks with another waiting behind it takes 1.5 GB if `--min-delay` and `--max-delay` are as long, and the longest delays can take more memory than most machines have.
- A large `--depth` on long queues is slow. On `generate --jobs 20000 --span 0`, `--depth 65535` sends 117 million messages and takes minutes, against 583,000 and under a second by default.

## How it works

A worker with jobs waiting sends a summary of its leading ones to a random peer. The peer merges that with its own, deals the most urgent ones alternately, hands over its part and requests the rest (src/worker.stet, src/dealing.stet).

To hand a job over, a worker gives it up on disk, and then sends a numbered handoff until a receipt comes. The workers that a job has been given to, from its own worker on, are its *trail*. A worker that hears a change or a cancel applies it if it has the job, and sends it along the trail in the same way if the job has left. One that has never had the job only remembers it, in case the job arrives (src/ledger.stet).

The simulation drives the workers (src/simulation.stet) on machines that crash (src/machines.stet) and a network that loses, repeats and delays messages (src/network.stet). src/failover.stet says where a line goes when its worker is down. `compare` measures each way afterward, by going over the scenario and its runs again (src/replay.stet).

## What's proved

`stet prove` proves these for every input. The proofs don't rule out a panic. Nor do they say when a message gets through, or that it ever does, so a change or a cancel can come after its job has started. Where a rule goes by what's "on record", putting things on record is only tested, as the next section says.

**The workers together** keep these rules, for any number of them, and any loss, repetition, delay or restart (src/cluster.stet):
- At most one worker holds a job, and a job that has finished stays finished, so none finishes twice.
- Once a worker has taken a job's submission, the job is never lost: a worker holds it, or one is still sending it. It ends only by running, or by its submitter's cancel.
- A worker never makes up a change or a cancel, and never replaces a newer one with an older one.
- Once a job's newest change or cancel has reached its own worker, or any that has had the job, and all of the job's handoffs are confirmed, the worker that holds the job has it too.
- A worker that has never had a job sends no change or cancel of it.
- With exchanges off, no worker sends any message.

Those proofs are about the same workers that the simulation drives, and cover every write to a worker's disk. They assume that each write is atomic and survives a crash, and that every message came from one of these workers. They also assume that each job is submitted to just one worker, and that a change which fails over goes to some other one.

**Each worker** keeps these, where to send a message is to put it in the worker's outbox (src/worker.stet, src/ledger.stet, src/dealing.stet):
- Asked to start a job while it's free, it starts the most urgent one in its queue, by the priorities that it has heard, and never one that it knows is canceled. A restart queues the interrupted job again, unless it's known to be canceled.
- Its summary lists its `--depth` most urgent waiting jobs in order, or all of them if fewer wait.
- With exchanges on and jobs waiting, it sends a summary to another worker whenever one is due. The first is due at once, as is the first after a restart, and each other a `--period` after the last.
- Given a peer's summary, it deals the `--depth` most urgent jobs of the two workers alternately, and no others. It hands over the peer's share, except for any job that's marked as having failed over after the summary was made, and requests its own. It ignores a summary if it remembers answering that one, or a later one from that peer.
- It answers a request by handing over the requested jobs that still wait.
- It sends each handoff at once. Until a receipt comes, it keeps a timer set for a retry, and sends the handoff again at each retry and restart.
- It answers every handoff with a receipt, and a receipt ends the retries of the handoff that it's for.

**A line whose worker is down** is handled by these rules (src/failover.stet, src/machines.stet, src/simulation.stet):
- With `--failover`, the worker chosen for a submission is the first that's up, counting from the one that it named and going round. Without the option, or if all are down, it's the one that it named.
- With `--failover`, if any worker is up, one that's up records a new job at once, and nothing is held for a restart.
- With or without the option, a worker that's up has heard the newest change or cancel on record of every job that was submitted to it, and so has one that has just restarted. For one that's down, it's held.

**The more urgent count** is exact for the submissions, changes, cancels, starts, finishes and interruptions on record (src/observer.stet).

**The shared queue** keeps these rules, for the jobs and absences on record (src/shared_queue.stet, src/roster.stet):
- Each start is of the most urgent waiting job, by the lowest worker that's free and neither down nor isolated. So its more urgent count is always 0.
- After a tick's starts, no such worker is left while a job waits, unless a handout's pause is on. Only a start begins a pause, which lasts just `--handout` ticks, and nothing starts during it.
- It skips no tick that has an event, or the end of a job, an outage, an isolation or a pause.

**The waits** are exact for the changes, starts and ends on record (src/tally.stet, src/bands.stet, src/comparison.stet):
- Each tick is counted once for each waiting job in `all` and in the one band that holds its priority, and nowhere else. So a job's waits in the bands add up to its wait in `all`. A row counts a job only once it has waited or started there, and nothing that happens later loses or moves a tick.
- A row's number of jobs, total wait, p95, worst wait and worst job are exact for those waits.

The compiler also checks that reading a scenario, playing it and wording the report use no clock or other outside source, so the same scenario, options and seed give the same report.

## What's only tested

`stet test --scripts` runs the tests. A module's own tests are beside it, and the simulation's and the command's are grouped under a heading for each rule.

**The simulation that drives the workers** is tested on written scenarios (src/simulation_cases.tests) and on random ones (src/simulation.tests). They test that:
- it puts each of the scenario's lines on record, and workers are down just when the scenario says;
- it passes on submissions and messages and makes none up, wakes workers on time and records their starts, and every run ends;
- each job has one owner at every tick, and each start is of its worker's most urgent job;
- each start's more urgent count is taken for the right job at the right moment, and matches one made from just the scenario and the list of runs.

**The rest of `--failover`** is tested in the same two ways (src/failover.tests, src/simulation.tests). They test that:
- the worker that takes a new job queues it, and no submission is given again at a restart;
- a change that fails over is heard by the worker that has its job, or else by the next;
- a job that failed over is marked with its tick, and never goes to a worker that has been down ever since.

**What `compare` puts on record** is tested against slow models that go a tick at a time. One checks that the shared queue records the scenario's events, finishes and interruptions rightly and in order (src/shared_queue.tests). The other checks the waits and the idle workers, in all three ways (src/replay.tests).

**The other parts** have written tests. They cover the random choice of a peer, the time between retries, the network, reading and generating scenarios, and the reports and their means. src/main.tests runs the whole command for its options and exit codes, and src/end_to_end/ runs it for what it prints, as in the examples above.

**Size and speed** are tested by the scripts in test/, on the built program. They play large scenarios (large.sh), `compare` on a million jobs and at its limits (compare.sh), and `--failover` with the most workers and many changes in an outage (failover.sh). growth.sh tests that an event takes no longer after many jobs.

## What's checked on every run

Every run, in all three ways, checks that no job starts while it's running or after it has finished, and that each job ends up finished or canceled. It also checks that a worker never sets a retry for earlier than one that's waiting. The proof about its timer relies on that last check.

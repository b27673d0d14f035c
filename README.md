# urgent

Simulates workers with private priority queues that exchange their best waiting jobs over an unreliable network. It reports the completion order, and how many more urgent jobs were waiting at each start. With one shared queue, that number would always be 0. It also compares how long jobs wait with how long they would in that queue.

Build it with `stet build -o tmp/urgent`, and then:

    $ tmp/urgent run examples/next-door.txt
    order  job       priority  worker  moves  start  end  more urgent  note
        1  outage           9       1      0      0   10            0
        2  sitemap          2       2      0      0   10            4
        3  payroll          8       1      0     10   20            0
        4  backup           9       2      1     10   20            0
        -  refunds          7       2      1     20   24            0  interrupted by a crash
        5  invoices         6       1      0     20   30            0
        6  refunds          7       2      1     29   39            0
        7  cleanup          1       1      1     30   40            0
        -  reindex                                                     canceled

    jobs         7 finished by tick 40, 1 canceled, 0 canceled too late
    starts       8 in all, 7 in order, 1 interrupted
    more urgent  4 in all, mean 0.50, worst 4
    messages     33 sent, 1 repeated, 3 lost

To see what the exchanges are worth on 1,000 random jobs, compare these. The mean is about 5 with them, and 40 without.

    tmp/urgent generate | tmp/urgent run - --summary
    tmp/urgent generate | tmp/urgent run - --summary --no-exchange

`run --help` lists the options for the network and the exchanges, and `generate --help` those for the workload. The exit code is 1 for a bad scenario, 2 for a bad option or an unreadable file, 3 if output was lost, and 141 if its reader went away.

A run's time goes by its events and messages: a million jobs took 31 million messages, in 13 seconds and 700 MB. Summaries and retries go on all through a long job or outage, so if yours last for millions of ticks, raise `--period` and `--max-delay` to match. One of 4294967295 ticks can take a billion messages and over a minute, and with as long a delay, more memory than most machines have.

## Comparing with one shared queue

`compare` plays a scenario three ways: `shared`, where the same workers draw on one queue without messages, `exchange`, as `run` does, and `apart`, as `run --no-exchange` does.

    $ tmp/urgent compare examples/next-door.txt --bands 7
    priority  queues    jobs   mean  p95  worst  worst job
    >=7       shared       4   3.75   10     10  refunds
    >=7       exchange     4  10.00   25     25  refunds
    >=7       apart        4  13.75   30     30  refunds
    <7        shared       5  18.40   30     30  cleanup
    <7        exchange     5  13.40   30     30  cleanup
    <7        apart        5  16.00   40     40  invoices
    all       shared       8  13.38   30     30  cleanup
    all       exchange     8  13.38   30     30  cleanup
    all       apart        8  16.88   40     40  invoices

    queues    finished  by tick  more urgent  idle  messages
    shared           7       40         0.00     0         0
    exchange         7       40         0.50     0        33
    apart            8       50         1.22     1         0

The first table gives the ticks that jobs waited. The second gives the mean more urgent count, and as `idle`, the ticks that available workers spent free while a job waited. NOTES.md has the exact rules.

It takes `run`'s options, except `--summary` and `--no-exchange`, and has the same exit codes. It adds two:
- `--bands 50,90` divides the waits among the priorities `>=90`, `50..89` and `<50`. Each tick goes to the band that the job was in at the time.
- `--handout TICKS` makes the shared queue a bottleneck, which starts at most one job in that many ticks.

It takes no longer than about three runs: on a million jobs, 26 seconds where `run` took 19, and about as much memory.

## An exchange can strand an urgent job

A worker gives a job up before it sends it, and never takes it back. So if the receiver crashes or is isolated before the job arrives, nobody can start the job until that's over, however urgent it is. That's the price of one owner for each job, with or without `--failover`. Here `alarm` waits 1,003 ticks, though worker 1 is free from tick 10:

    $ cat stranded.txt
    workers 2
    0 submit report to 1 priority 3 work 10
    1 submit alarm to 1 priority 99 work 4
    3 crash 2 for 1000
    $ tmp/urgent compare stranded.txt --loss 0 --repeat 0 --max-delay 1
    priority  queues    jobs    mean   p95  worst  worst job
    all       shared       2    3.50     7      7  alarm
    all       exchange     2  501.50  1003   1003  alarm
    all       apart        2    4.50     9      9  alarm
    ...

`run` reports 0 more urgent for this, since it counts only at starts, and nothing starts while `alarm` waits. Use `compare` to see such a wait.

## Trying the next worker when one is down

A submission, a change or a cancel whose worker is down waits for its restart. With `--failover`, which `run` and `compare` both take, a submission goes at once to the next worker that's up, counting upward and going round to worker 1. It's held for the restart only if every worker is down. Here `alarm` starts at tick 6, and without the option it would wait until 105:

    $ cat outage.txt
    workers 2
    0 submit report to 1 priority 3 work 20
    5 crash 1 for 100
    6 submit alarm to 1 priority 99 work 4
    $ tmp/urgent run outage.txt --failover
    order  job     priority  worker  moves  start  end  more urgent  note
        -  report         3       1      0      0    5            0  interrupted by a crash
        1  alarm         99       2      0      6   10            0
        2  report         3       1      0    105  125            0
    ...

A job that has failed over never goes to a worker that has been down ever since its submission. In `compare`, the option applies to `exchange` and `apart`, and leaves `shared` as it is.

A change or a cancel is still held for its own worker, which hears it before it starts anything. It also goes at once to the worker that has the job, if that's up, or else to the next one that's up. NOTES.md has the exact rules.

The option doesn't end every wait:
- The jobs already in a down worker's queue, like `report`, still wait for it.
- A job that has failed over can still be stranded like any other, by a later crash or by an exchange with a worker that's isolated.
- A change or a cancel can still come too late if its job is traveling, or is at another worker that's down. And while its own worker is up, it chases the job over the network as usual.
- If the worker that takes a change has passed the job on, it sends the change after it. While that receiver is down, the retries cost messages and time.

## Scenarios

Each event begins with its tick, and they may be written in any order. A higher priority is more urgent.

    workers 3
    0 submit backup to 1 priority 2 work 10  # It takes 10 ticks to run.
    5 change backup priority 9
    7 cancel backup
    8 crash 2 for 20    # Worker 2 stops, and then restarts from its disk.
    9 isolate 3 for 30  # Worker 3 keeps working, but its messages are lost.

## How it works

A worker with jobs waiting sends a summary of its leading ones to a random peer. The peer merges that with its own, deals the most urgent ones alternately, hands over its part and requests the rest (src/worker.stet, src/dealing.stet).

To hand a job over, a worker gives it up on disk, and then sends a numbered handoff until a receipt comes. A change or a cancel follows the job's trail in the same way, and a worker that has never had the job only remembers one, in case the job arrives (src/ledger.stet).

`compare` measures each way afterward, by going over the scenario and its runs again (src/replay.stet).

## What's proved

The proofs don't rule out a panic. Nor do they say when a message gets through, or that it ever does, so a change or a cancel can come after its job has started.

**The workers together,** for any number of them, and any loss, repetition, delay or restart (src/cluster.stet):
- At most one worker holds a job, and a job that has finished stays finished, so none finishes twice.
- Once a worker has taken a job's submission, the job is never lost: a worker holds it, or one is still sending it. It ends only by running, or by its submitter's cancel.
- A worker never makes up a change or a cancel, and never replaces a newer one with an older one.
- Once a job's newest change or cancel has reached its own worker, or any that has had the job, and all of the job's handoffs are confirmed, the worker that holds the job has it too.
- A worker that has never had a job sends no change or cancel of it.
- With exchanges off, no worker sends any message.

Those proofs are about the same workers that the simulation drives, and cover every write to a worker's disk. They assume that each write is atomic and survives a crash, and that every message came from one of these workers. They also assume that each job is submitted to just one worker, and that a change which fails over goes to some other one.

**Each worker** (src/worker.stet, src/ledger.stet, src/dealing.stet):
- Asked to start a job while it's free, it starts the most urgent one in its queue, by the priorities that it has heard, and never one that it knows is canceled. A restart queues the interrupted job again, unless it's known to be canceled.
- Its summary lists its `--depth` most urgent waiting jobs in order, or all of them if fewer wait.
- With exchanges on and jobs waiting, it sends a summary to another worker whenever one is due. The first is due at once, as is the first after a restart, and each other a `--period` after the last. That the peer is chosen at random is only tested.
- Given a peer's summary, it deals the `--depth` most urgent jobs of the two workers alternately, and no others. It hands over the peer's share, except for any job that's marked as having failed over after the summary was made, and requests its own. It ignores a summary if it remembers answering that one, or a later one from that peer.
- It answers a request by handing over the requested jobs that still wait.
- It sends each handoff at once. Until a receipt comes, it keeps a timer set for a retry, and sends the handoff again at each retry and restart.
- It answers every handoff with a receipt, and a receipt ends the retries of the handoff that it's for.

Here, to send a message is to put it in the worker's outbox. Carrying it from there, and how long a retry waits, are only tested.

**Failover** (src/simulation.stet, src/failover.stet):
- With `--failover`, the worker chosen for a submission is the first that's up, counting from the one that it was meant for and going round. Without the option, or if all are down, it's the one that it was meant for.
- With `--failover`, a new job is held for a restart only if every worker is down. What's proved is that a worker that's up records the job at once. That it queues the job is only tested.
- With or without the option, a worker that's up has heard the newest change or cancel on record of every job that was submitted to it, and so has one that has just restarted. For one that's down, it's held. That each of the scenario's lines is put on record is only tested.

These are only tested, on random scenarios: that workers are down just when the scenario says, that no submission is given again at a restart, that a change which fails over is heard by the worker that has its job or else by the next, and that a job which failed over is marked with its tick and never goes to a worker that has been down ever since.

**The more urgent count** (src/observer.stet) is exact for the submissions, changes, cancels, starts, finishes and interruptions on record. That each of those is recorded, and that the count is taken for the right job at the right moment, are only tested, against a count made from the scenario and the list of runs.

**The shared queue** (src/shared_queue.stet, src/roster.stet):
- Each start is of the most urgent waiting job, by the lowest worker that's free and neither down nor isolated. So its more urgent count is always 0.
- After a tick's starts, no such worker is left while a job waits, unless a handout's pause is on. Only a start begins a pause, which lasts just `--handout` ticks, and nothing starts during it.
- It skips no tick that has an event, or the end of a job, an outage, an isolation or a pause.

These go by the jobs and absences that it has on record. That it records the scenario's events, finishes and interruptions rightly and in order is only tested, against a model that plays every tick.

**The waits** (src/tally.stet, src/bands.stet, src/comparison.stet):
- Each tick is counted once for each waiting job in `all` and in the one band that holds its priority, and nowhere else. So a job's waits in the bands add up to its wait in `all`. A row counts a job only once it has waited or started there, and nothing that happens later loses or moves a tick.
- A row's number of jobs, total wait, p95, worst wait and worst job are exact for those waits.

Those hold for the changes, starts and ends on record. Recording them, and counting idle workers, are only tested, in all three ways, against a count made a tick at a time.

The compiler also checks that reading a scenario, playing it and wording the report use no clock or other outside source, so the same scenario, options and seed give the same report.

## What's only tested or checked

The simulation that drives the workers is only tested: that it passes on their submissions and messages and makes none up, wakes them on time and records their starts, and that every run ends. Ownership, each start, outboxes and timers are tested at every tick of random scenarios. Tests also cover the time between retries, the network, the options, reading and generating scenarios, the reports and their means, that an event takes no longer after many jobs (test/growth.sh), `compare` on a million jobs and at its limits (test/compare.sh), and `--failover` with the most workers and many changes in an outage (test/failover.sh).

Every run, in all three ways, checks that no job starts while it's running or after it has finished, and that each job ends up finished or canceled. It also checks that a worker never sets a retry for earlier than one that's waiting. The proof about its timer relies on that last check.

# Notes

## Rules that must always hold
1. Two workers are never entitled to start the same job at once, even during an exchange or a restart.
2. No job is lost, and none finishes twice: in all three ways that `compare` plays, each one finishes exactly once, unless a cancel stops it.
3. A worker always starts the most urgent job that it owns, and never one that it knows is canceled.
4. The newest priority change follows a job through every move, and an older one never replaces it.
5. A worker that restarts has heard every change and cancel of the jobs submitted to it before it starts anything.
6. With `--failover`, a new job is held for a restart only if every worker is down when it's submitted, and one that failed over never goes to a worker that has been down ever since.
7. With `--no-exchange`, no message is sent.
8. The shared queue always starts the most urgent waiting job, and never leaves a worker idle except during a handout's pause.
9. The measures are exact. Each start has the true number of more urgent jobs waiting, and each tick that a job waits is counted once in `all`, and in just one band.
10. The same scenario, options and seed always give the same report.

## Other rules that a user would notice

### Scenarios
- A job's name is one word without `#`, and is used once. A change or a cancel before its job's submission is an error.
- A scenario's ticks, lengths of time and priorities have 32 bits, and the number of workers and `--depth` have 16. A run may go on to any later tick.
- Within a tick, jobs finish and workers restart first. Then come the scenario's events in the order written, then arriving messages, then starts, and last summaries and retries.
- A generated job has a priority from 1 to 100 and takes 1 to 40 ticks. Its change or cancel comes within 100 ticks, and a generated crash lasts up to 100.

### Queues and exchanges
- Of two jobs of equal priority, the one submitted first goes first.
- In a deal, the most urgent job stays where it is, unless the dealer is idle and takes it. A worker with nothing waiting answers summaries, but sends none.
- A worker that's free answers the tick's messages before it starts a job. So it can give its most urgent job away and start a trivial one, which adds to the more urgent count.
- The right to start a traveling job passes to the receiver as soon as the sender writes the move down. The receiver can't use it until the job arrives, so "the most urgent job it owns" means among those that have arrived.
- A handoff is sent again after twice `--max-delay` without a receipt, for as long as it takes.

### Crashes
- A job whose worker crashes while running it loses its work, and goes back into that worker's queue. So a job can start more than once.
- Outages that overlap last until the latest one ends. A message that reaches a worker that's down counts as lost.

### Changes and cancels
- A job's submitter reaches the job's own worker at once, without the network, and sends its changes and cancels there too. Only `--failover` takes a line to any other worker.
- A change or a cancel is held up while a worker on the job's trail is down or isolated. A worker acts on what it has heard so far, even just after a restart, and the report says when a job started on old news.
- A cancel is final: later changes to that job are ignored. It doesn't stop a job that's running. After a crash, that job starts again only if the cancel has yet to reach its worker.
- A change or a cancel of a job that has finished does nothing to it, and isn't counted as too late. It can still cost messages.

### With `--failover`
- A line that fails over needs no message. An isolated worker is up, and whether one is down is judged as the line happens, in the order within a tick that's given above.
- If every worker is down, a submission waits for the one that it named, even if another restarts sooner.
- A job has failed over if a worker other than the one named took its submission. That's its own worker from then on, and the one named isn't given it at its restart. It counts no move, and keeps its place among equal priorities.
- No worker hands such a job over in answer to a summary made in a tick before its submission. It still takes its turn in that deal, but stays where it is, and the rest of the deal goes ahead.
- A change or a cancel that fails over goes to just one other worker, and a worker "has the job" if it's waiting or running there. A second cancel fails over as the first did, but a priority change after a cancel goes to no worker.
- If that worker has passed the job on, the change follows the trail even to the job's own worker while that's down, and is retried like any handoff. If it has never had the job, it remembers the change even through a restart.
- At its restart, the job's own worker sends a held change after a job that has left, even if the job has already heard.

### The shared queue
It follows the rules above, but for messages, `--failover` and these:
- It hears submissions, changes and cancels at once, whichever worker they name, even one that's down.
- A worker that's isolated finishes its job, though it takes no other.
- A job that a crash interrupts waits again at once, for any worker, unless it's canceled.
- After a start at tick T, the next comes no sooner than T + `--handout`, even if the first is interrupted. The pause doesn't hold up the first start.

### The reports
- A job counts as waiting from its submission until it starts or is canceled, even while it travels or its worker is down, and again from the tick that a crash interrupts it. Waiting is judged after all of a tick's starts, so jobs that start in the same tick don't wait for each other.
- The reports go by each job's newest priority and its cancel as soon as they're made, whether or not its worker has heard.
- Only a strictly higher priority is "more urgent", and a start is "in order" if its count is 0.
- Runs that end in one tick are listed by worker, before any that are interrupted in it.
- A band counts a job once, with its total there, if the job waited a tick or started in that band. So a job that's canceled in the tick of its submission is in no row, unless it starts anyway.
- p95 is the smallest wait that at least 95% of a row's jobs don't exceed. Of jobs that tie for the worst wait, the first submitted is named.
- Idle adds up, over every tick in which a job is left waiting, the workers that are free and neither down nor isolated.
- `--bands` takes one or more priorities, strictly ascending, written as in a scenario, with commas and no spaces between them. A band of one priority is shown as `5..5`.
- A mean that's exactly halfway between two hundredths may round down: 1/8 is 0.13, but 41/40 is 1.02. A figure with nothing to measure is `-`.

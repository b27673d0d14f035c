# Notes

## Open questions about the spec
- With `--failover`, should the next worker send a change along the trail to the job's own worker, which is down and has it held already? For now it does, as the ticket says. So if a job has gone from worker 1 to 2 and back, one cancel in worker 1's outage is retried until that ends: 500,000 messages in a million ticks at `--max-delay 1`.

## Rules that must always hold
1. Two workers are never entitled to start the same job at once, even during an exchange or a restart, and no job finishes twice.
2. No job is lost: in all three ways that `compare` plays, each one finishes exactly once, unless it was canceled.
3. A worker always starts the most urgent job that it owns.
4. The newest priority change follows a job through every move, and an older one never replaces it.
5. A worker never starts a job that it knows is canceled.
6. The reported number of more urgent jobs waiting at each start is exact.
7. The same scenario, options and seed always give the same report.
8. The shared queue always starts the most urgent waiting job, and never leaves a worker idle except during a handout's pause.
9. Waits are exact: each tick that a job waits is counted once in `all`, and in just one band.
10. With `--failover`, a new job is held for a restart only if every worker is down when it's submitted.
11. Without `--failover`, no line goes to any worker but its own.
12. A worker that restarts has heard every change and cancel of the jobs submitted to it before it starts anything, with or without `--failover`.
13. With `--no-exchange`, no message is sent.
14. A job that failed over never goes to a worker that has been down ever since its submission.

## Other rules that a user would notice
- The right to start a traveling job passes to the receiver as soon as the sender writes the move down. The receiver can't use it until the job arrives, so "the most urgent job it owns" means among those that have arrived.
- A job whose worker crashes while running it loses its work, and goes back into that worker's queue. So a job can start more than once, though it finishes only once.
- A cancel or a priority change can come too late. It has to chase the job over the network, and a worker acts on what it has heard so far, even just after a restart. The report says when a job started on such old news.
- An older job of equal priority goes first in a queue, but isn't "more urgent": the report counts only jobs of strictly higher priority.
- A worker that's free answers the tick's messages before it starts a job. So it can give its most urgent job away and start a trivial one, which adds to the count.
- Workers don't slow down while nothing changes, and every summary and retry is simulated. So one job or outage of 4294967295 ticks can take a billion messages and over a minute, and with as long a delay, more memory than most machines have.
- A job's submitter reaches the worker that it names at once, without the network, and sends the job's changes there too. If that worker is down, they wait for it to restart, unless `--failover` is given.
- A change is held up while a worker on the job's trail is down or cut off. The jobs of a worker that's down wait for it, and nobody takes them over.
- A cancel is final: later changes to that job are ignored. It doesn't stop a job that's running. After a crash, that job starts again only if the cancel has yet to reach its worker.
- A change or a cancel of a job that has finished does nothing to it, and isn't counted as too late. It can still cost messages.
- A job counts as waiting from its submission until it starts or is canceled, even while it travels or its worker is down. It waits again from the tick that a crash interrupts it.
- The report shows and counts by each job's newest priority at that start, whether or not the worker had heard it. A start is "in order" if its count is 0.
- Jobs that start in the same tick don't count as waiting for each other.
- Within a tick, jobs finish and workers restart first. Then come the scenario's events in the order written, then arriving messages, then starts, and last summaries and retries. Runs that end in one tick are listed by worker, before any that are interrupted in it.
- In a deal, the most urgent job stays where it is, unless the dealer is idle and takes it. A worker with nothing waiting answers summaries, but sends none.
- A handoff is sent again after twice `--max-delay` without a receipt, for as long as it takes.
- Outages that overlap last until the latest one ends. A message that reaches a worker that's down counts as lost.
- A job's name is one word without `#`, and is used once. A change or a cancel before its job's submission is an error.
- A scenario's ticks, lengths of time and priorities have 32 bits, and the number of workers and `--depth` have 16. A run may go on to any later tick.
- A generated job has a priority from 1 to 100 and takes 1 to 40 ticks. Its change or cancel comes within 100 ticks, and a generated crash lasts up to 100.

With `--failover`:
- A submission whose worker is down goes to the next one that's up, counting upward and going round, with no message and no delay. An isolated worker is up. Down is judged as the line happens, in the order within a tick that's given above.
- If every worker is down, it waits for its own worker, even if another restarts sooner. A submission that another worker has taken isn't given to the first at its restart.
- A new job counts as submitted to the worker that took it, with no move and the same place among equal priorities. That's its own worker from then on, where its changes go.
- A job has failed over if a worker other than the one named took its submission. No worker hands it over in answer to a summary made in a tick before that. It still takes its turn in that deal, but stays where it is, and the rest of the deal goes ahead.
- A change or a cancel whose own worker is down is always held for its restart. That worker then sends it after a job that has left, even if the job has already heard.
- It also goes at once, with no message, to just one worker that's up: the one that has the job waiting or running as that line happens, or if none does, the next that's up.
- The worker that takes a change or a cancel applies it if it has the job, and sends it along the trail if it has had the job. Otherwise it sends nothing, and only remembers it, even through a restart, in case the job arrives.
- A second cancel goes to a worker as the first did. A priority change after a cancel goes to none.

In `compare`, `exchange` and `apart` follow the rules above. So does `shared`, but for messages, `--failover` and these:
- The shared queue hears submissions, changes and cancels at once, whichever worker they name, even one that's down.
- Its free workers, lowest number first, each take the most urgent waiting job. One that's down or isolated takes nothing, though an isolated one finishes its job.
- A job that a crash interrupts waits again at once, for any worker, unless it's canceled.
- After a start at tick T, the next comes no sooner than T + `--handout`, even if the first is interrupted. The pause doesn't hold up the first start.

`compare` measures all three alike:
- Waiting is judged after each tick's starts, and a cancel ends the wait when it's made. Each tick of it goes to the band of the job's newest priority at that tick, heard or not.
- A band counts a job once, with its total there, if the job waited a tick or started with its newest priority in that band. So a job that's canceled in the tick of its submission is in no row, unless it starts anyway.
- p95 is the smallest wait that at least 95% of a row's jobs don't exceed. Of jobs that tie for the worst wait, the first submitted is named.
- Idle adds up, over every tick in which a job is left waiting, the workers that are free and neither down nor isolated.
- `--bands` takes one or more priorities, strictly ascending, written as in a scenario, with commas and no spaces between them. A band of one priority is shown as `5..5`.
- A figure with nothing to measure is `-`.

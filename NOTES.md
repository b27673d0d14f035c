# Notes

## Open questions about the spec
- **Who owns a job that is traveling?** Here the right to start it passes to the receiver as soon as the sender writes the move down. The receiver can't use that right until the job arrives, so "the most urgent job it owns" means among those that have arrived.
- **What becomes of a job whose worker crashes while running it?** Here its work is lost, and it goes back into that worker's queue. So a job can start more than once, though it finishes only once.
- **Can a cancel or a priority change come too late?** Here it can. It has to chase the job over the network, and a worker acts on what it has heard so far, even just after a restart. The report says when a job started on such old news. The alternative is to ask the job's first worker before each start, which costs a round trip and stalls while that worker is down.
- **Is an older job of equal priority "more urgent"?** Here it goes first in a queue, but the report counts only jobs of strictly higher priority.
- **Should a worker that's free keep the job that it's about to start?** Here it answers the tick's messages first. So it can give its most urgent job away and start a trivial one, which adds to the count. The alternative is to start first, and so miss the jobs and changes that arrive in that tick.
- **Should workers slow down while nothing changes?** Here they don't, and every summary and retry is simulated. So one job or outage of 4294967295 ticks can take a billion messages and over a minute, and with as long a delay, more memory than most machines have. Backing off would end that, but would react later and change the figures.

## Rules that must always hold
1. Two workers are never entitled to start the same job at once, even during an exchange or a restart, and no job finishes twice.
2. No job is lost: each one finishes, unless it was canceled.
3. A worker always starts the most urgent job that it owns.
4. The newest priority change follows a job through every move, and an older one never replaces it.
5. A worker never starts a job that it knows is canceled.
6. The reported number of more urgent jobs waiting at each start is exact.
7. The same scenario, options and seed always give the same report.

## Other rules that a user would notice
- A job's submitter reaches the worker that it names at once, without the network, and sends the job's changes there too. If that worker is down, they wait for it to restart.
- A change is held up while a worker on the job's trail is down or cut off. The jobs of a worker that's down wait for it, and nobody takes them over.
- A cancel is final: later changes to that job are ignored. It doesn't stop a job that's running. After a crash, that job starts again only if the cancel has yet to reach its worker.
- A change or a cancel of a job that has finished does nothing, and isn't counted as too late.
- A job counts as waiting from its submission until it starts or is canceled, even while it travels or its worker is down. It waits again from the tick that a crash interrupts it.
- The report shows and counts by each job's newest priority at that start, whether or not the worker had heard it. A start is "in order" if its count is 0.
- Jobs that start in the same tick don't count as waiting for each other.
- Within a tick, jobs finish and workers restart first. Then come the scenario's events in the order written, then arriving messages, then starts, and last summaries and retries. Runs that end in one tick are listed by worker, before any that are interrupted in it.
- In a deal, the most urgent job stays where it is, unless the dealer is idle and takes it. A worker with nothing waiting answers summaries, but sends none.
- A handoff is sent again after twice `--max-delay` without a receipt, for as long as it takes.
- Outages that overlap last until the latest one ends. A message that reaches a worker that's down counts as lost.
- A job's name is one word without `#`, and is used once. A change or a cancel before its job's submission is an error.
- A scenario's ticks, lengths of time and priorities have 32 bits, and the number of workers and `--depth` have 16. A run may go on to any later tick.
- A generated job has a priority from 1 to 100 and takes 1 to 40 ticks. Its change or cancel comes within 100 ticks, and a generated crash lasts up to 100.

# Notes

## Open questions about the spec
- **Who owns a job that is traveling?** Here the right to start it passes to the receiver as soon as the sender writes the move down. The receiver can't use that right until the job arrives, so "the most urgent job it owns" means among those that have arrived.
- **What becomes of a job whose worker crashes while running it?** Here its work is lost, and it goes back into that worker's queue. So a job can start more than once, though it finishes only once.
- **Can a cancel or a priority change come too late?** Here it can. It has to chase the job over the network, and a worker acts on what it has heard so far. The report says when that happened.
- **Is an older job of equal priority "more urgent"?** Here it goes first in a queue, but the report counts only jobs of strictly higher priority.

## Rules that must always hold
1. Two workers are never entitled to start the same job at once, even during an exchange or a restart, and no job finishes twice.
2. No job is lost: each one finishes, unless it was canceled.
3. A worker always starts the most urgent job that it owns.
4. The newest priority change follows a job through every move, and an older one never replaces it.
5. A worker never starts a job that it knows is canceled.
6. The reported number of more urgent jobs waiting at each start is exact.
7. The same scenario, options and seed always give the same report.

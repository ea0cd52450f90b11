# Notes

## Open questions
- **Is a cycle of waits always a deadlock?** The spec doesn't say. Here it's one only if it would
  stay stuck even if every task outside it could run. Otherwise its tasks are behind something else.
- **What makes a wake-up "missed"?** Here it takes evidence: the history has a signal that the
  waiter never received. With no history, a wake-up that nobody can signal is "abandoned".

## Rules that must always hold
1. A task is never called stuck while enough of its alternatives could still be satisfied.
2. A task that can never go on is always called stuck.
3. Every stuck task belongs to a root group, or has a chain of real waits that leads to one.
4. A task that's only waiting behind a problem is never blamed for it, and one problem never hides
   another: if the root groups' tasks were set going, nothing would be left stuck.
5. A wake-up is never called missed unless the history shows a signal that its waiter didn't get.
6. The order of the snapshot never changes the diagnosis.

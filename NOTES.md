# Notes

## Open questions
- **Is a cycle of waits always a deadlock?** The spec doesn't say. Here it's one only if it would
  stay stuck even if every task outside it could run. Otherwise its tasks are behind something else.
- **What makes a wake-up "missed"?** Here it takes evidence: the history has another task's broadcast
  that the waiter didn't receive, or its signal that nobody received. With no such evidence, a
  wake-up that nobody can signal is "abandoned".
- **Which wake-ups does a receipt answer?** Here it's any one signal, and every broadcast for the task
  that received it, from the same time or earlier. So with signals at 1 and 2 and one receipt at 3,
  one signal was missed, whoever is waiting now. The history can't show that a signal was harmless
  because nobody needed it then, so leave such signals out. The waiter's own signals are ignored.
  A waiter's own receipt could answer every earlier signal instead. Then an old notify wouldn't make
  a deadlock look like a miss, but two signals that woke it just once wouldn't be a miss either.
- **Is a cycle with a missed wake-up in it a deadlock?** Here it's a missed wake-up if delivering
  what was missed would free the whole cycle, and the cycle's other tasks are behind that.
  Otherwise it's a deadlock, with the signals listed. Every miss in the cycle is blamed, even one
  that would be sent again once another was delivered. Blaming fewer would hide real misses.
- **Is a missed alternative a root cause?** Say that a worker awaits a job or a cancellation, and
  missed the cancellation. Outside a cycle it's only behind the stuck producer, and the miss isn't
  shown. It could be a root as well.
- **Can a task that needs both ends of a channel meet itself,** as in a join of a send and a receive?
  Here it can't, so alone it's called stuck. But any other waiter on that channel makes both ends
  count as met, even one that's stuck on something else. It could be allowed to meet itself.
- **Should `ready` excuse the end of a task that isn't listed,** such as a child process? Here the
  snapshot is refused all the same, so list that task as running.
- **May the interface change to save memory?** Each root owns its `signals`, and each obstacle its
  names, which takes gigabytes if thousands of roots share a condition. Working them out on request,
  as `behind` does, would cure that, and break callers that read those fields.
- **Can a task have two causes?** Here it can, and is then in both root groups.

## Rules that must always hold
1. A task is never called stuck while enough of its alternatives could still be satisfied.
2. A task that can never go on is always called stuck.
3. Every stuck task belongs to a root group, or has a chain of real waits that leads to one.
4. A task that's only waiting behind a problem is never blamed for it, and one problem never hides
   another: if what the roots name as abandoned or missed were provided, and the tasks of each
   deadlock and impossible wait were set going, nothing would be left stuck.
5. A wake-up is never called missed unless the history shows a signal that its waiter didn't get.
6. The order of the snapshot never changes the diagnosis.

## Other rules
- A task that can go on is taken to let go of all that it holds, and to signal all that it could, as
  often as anyone needs. So three waiters on one sender's channel all count as able to progress.
- A condition that a wait lists twice counts twice.
- An alternative that nobody can signal, such as an unused cancellation, is no root cause if the
  task could do without it. In a deadlock it's listed among the obstacles.
- A task that's blamed for an abandoned lock still waits for that lock's other holders, so it can be
  in a deadlock with them too.
- A task that awaits what only it could provide is a deadlock of one.
- Abandoned or missed conditions share a root group if they have the same cause and stop the same
  tasks.
- `behind` leaves out the tasks of other root groups, and doesn't follow chains through them. A task
  can be behind several roots.
- The history never changes which tasks are stuck, and may name tasks that aren't in the snapshot.
- A snapshot with several flaws is refused for a shared name first, then an unknown task, and then a
  false signal (a lock before a task's end). Among those of one kind, the first name is reported.
- A report shows up to its limit of roots for each cause, and the latest signals of each root.

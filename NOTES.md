# Notes

## Open questions
None.

## Rules that must always hold
1. A task is never called stuck while enough of its alternatives could still be satisfied.
2. A task that can never go on is always called stuck.
3. Every stuck task belongs to a root group, or has a chain of real waits that leads to one.
4. A task that's only waiting behind a problem is never blamed for it, and one problem never hides
   another: if what the roots name as abandoned or missed were provided, and the tasks of each
   deadlock and impossible wait were set going, nothing would be left stuck.
5. A wake-up is never called missed unless the history shows a signal that its waiter didn't get.
6. The order of the snapshot never changes the diagnosis.
7. A wake-up is never called missed for a signal that came no later than the waiter's own last
   receipt of it.
8. If a stuck task awaits a wake-up that it missed, and nothing is left that could provide it, a
   missed wake-up root says so, unless its wait is impossible.
9. Mending just the problems given for a stuck task frees it.
10. Every root is in exactly one problem, or is spare.
11. The order of the snapshot changes neither the problems, nor the answer for a task, nor their words.
12. Marking tasks as background tasks never changes which tasks are stuck, the roots, the tasks behind
    them or the report.
13. A deadlock, a missed wake-up, an impossible wait or a problem with a culprit is never left out,
    whoever its tasks are.
14. Mending the summary's problems frees every unmarked task, so it never says "0 problems to fix"
    while one is stuck.
15. A name never puts a control character into the package's words, refusals included.

## Other rules
- A task that can go on is taken to let go of all that it holds, and to signal all that it could, as
  often as anyone needs. So three waiters on one sender's channel all count as able to progress.
- A condition that a wait lists twice counts twice.
- A cycle of waits is a deadlock only if it would stay stuck even if every task outside it could
  run. Otherwise its tasks are behind something else.
- "Missed" takes evidence, and only the events that are later than the waiter's own last receipt of
  that wake-up count, or all of them if it has none. An event at the time of the receipt isn't later.
  With no evidence, a wake-up that a task needs and nobody can signal is "abandoned".
- Among those events, the evidence is another task's broadcast, or its signal that no receipt
  answers. Another task's receipt answers one signal from the same time or earlier, and no
  broadcast. The waiter's own signals are no evidence. A root still lists all its earlier signals.
- A missed wake-up that isn't ready, and that no unfinished task could signal, is a root cause for
  each stuck task that awaits it and missed it. That's so whatever other alternatives the task has,
  however many it needs, and even if it's in a deadlock too, which keeps all its tasks. A task whose
  wait is impossible is blamed for a miss only by the rule for cycles.
- A cycle is put down to its missed wake-ups if delivering them would free all of it, and its other
  tasks are then behind those. Every miss in it is blamed, even one that would be sent again once
  another was delivered, unless a task outside the cycle could send it again. If the cycle would
  outlast them, it's a deadlock, with the signals listed.
- An alternative that nobody can signal, such as an unused cancellation, is no root cause if the
  task could do without it and didn't miss it. In a deadlock it's listed among the obstacles.
- A task can have two causes, and is then in both root groups.
- A task doesn't meet itself at the two ends of a channel. But once two tasks wait at its opposite
  ends, both ends count as met for every task.
- Awaiting the end of a task that isn't listed is refused, even if `ready` has it. So list such a
  task, say a child process, as running.
- The interface stays: each root owns its `signals`, and each obstacle its names. README.md gives
  what that can cost as a limit, beside the time that nested deadlocks take.
- A task that's blamed for an abandoned lock still waits for that lock's other holders, so it can be
  in a deadlock with them too.
- A task that awaits what only it could provide is a deadlock of one.
- Abandoned or missed conditions share a root group if they have the same cause and stop the same
  tasks.
- `behind` leaves out the tasks of other root groups, and doesn't follow chains through them. A task
  can be behind several roots.
- The history never changes which tasks are stuck, and may name tasks that aren't in the snapshot.
- A snapshot with several flaws is refused for a shared name first, then an unknown task, and then a
  false signal (a lock before a task's end). Among those of one kind, the first name is reported.
- A report shows up to its limit of roots for each cause, and the latest signals of each root.
- Each deadlock, missed wake-up and impossible wait is a problem of its own, with no culprit.
- An abandoned root's culprits are the finished tasks that abandoned any of its obstacles. Abandoned
  roots of any kind that share a culprit are one problem, directly or through other roots.
- A task needs all its abandoned roots that have no culprit, unless it awaits enough other conditions:
  those that it missed, that a finished task abandoned, or that could be met if every unfinished task
  ran. Such roots are one problem if one task needs them, directly or through others. One that no
  task needs is spare.
- A problem with no culprit that's made of abandoned roots has just the tasks that need them. Its
  obstacles' lines still name every waiter.
- Mending an abandoned condition provides it to every task that awaits it, though a lock still needs
  its unfinished holders. Mending a missed wake-up delivers it just to that root's tasks. Mending a
  deadlock or an impossible wait sets its tasks going.
- A "Never provided" problem may be idle if all its tasks are marked as background tasks. Suppose that
  all the problems that aren't like that were mended. It's idle unless an unmarked task would still be
  stuck, and that task's real waits would then lead to one of its tasks.
- An idle problem is left out of the problems, the summary and its count of problems, and its roots are
  spare. One that isn't idle is in the answer of every task that reaches it.
- If any problem is idle, the summary ends with "Idle in the background: a, b.", after any "…and 3 more
  to fix." That names the idle problems' tasks, sorted and once each, up to the limit.
- In a problem's words, unmarked tasks come before marked ones, in the heading and among each line's
  waiters, and the obstacles' lines that have an unmarked waiter come first. The limit applies after
  that. Blockers, culprits, the values and the diagnosis's report keep their order.
- The summary doesn't name the tasks that could still progress.
- Two events that are alike in every field are one line under a problem, and two in the report.
- Problems are in the order of their first roots. For one task, those with shorter chains come first.
- A stuck task is given each problem that has it, or a task that it reaches, among its tasks. A step is
  a real wait on a stuck task, or a wait for an abandoned lock that the task is blamed for, which leads
  to the lock's stuck holders. These chains continue through other roots' tasks.
- A marked task is given idle problems like any others. An unmarked task is given one only if, with the
  rest of its problems mended, it would still be stuck, and its real waits would still lead to one of
  that problem's tasks.
- Of two shortest chains, the one that's given is decided at the first step that differs: by condition,
  as obstacles are ordered, and then by the blocker's name.
- Asking about a name that no task of the snapshot has is refused, even if the history has it.
- In the summary and in one task's answer, the limit covers all the problems as one list, a problem's
  obstacles taken together, its culprits, its tasks, its latest signals and the start of its chain.
- The problems, the summary and one task's answer each take about as long as explaining, or less.

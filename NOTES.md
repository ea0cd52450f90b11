# Notes

## Open questions
None.

## Rules that must always hold
1. A task is called stuck just if it can never go on, so never while enough of its alternatives could
   still be satisfied.
2. Every stuck task belongs to a root group, or has a chain of real waits that leads to one.
3. A task that's only waiting behind a problem is never blamed for it, and one problem never hides
   another: if what the roots name as abandoned or missed were provided, and the tasks of each
   deadlock and impossible wait were set going, nothing would be left stuck.
4. A wake-up is never called missed unless the history shows a signal that its waiter didn't get, and
   that came later than the waiter's own last receipt of it.
5. If a stuck task awaits a wake-up that it missed, and nothing is left that could provide it, a
   missed wake-up root says so, unless its wait is impossible.
6. The order of the snapshot never changes the diagnosis, the problems, a task's answer or their words.
7. Mending just the problems given for a stuck task frees it. Mending the summary's problems frees
   every unmarked task, so the summary never says "0 problems to fix" while one is stuck.
8. Every root is in exactly one problem, or is spare.
9. Marking background tasks never changes which tasks are stuck, the roots, the tasks behind them or
   the report. Nor does it ever leave out a deadlock, a missed wake-up, an impossible wait or a problem
   with a culprit.
10. A name never puts a control character into the package's words, refusals included.

## Other rules
### The snapshot
- A condition that a wait lists twice counts twice.
- Any task may be marked as a background task, in any state, and none is by default.
- The history never changes which tasks are stuck, and may name tasks that aren't in the snapshot.
  `why` still refuses such a name.
- A snapshot with several flaws is refused for a shared name first, then an unknown task, and then a
  false signal (a lock before a task's end). Among those of one kind, the first name is reported.

### Roots
- A cycle of waits that's no deadlock is behind something else. A task that awaits what only it could
  provide is a deadlock of one.
- An alternative that nobody can signal, such as an unused cancellation, is no root cause if the
  task could do without it and didn't miss it. In a deadlock it's listed among the obstacles.
- A task can have two causes, and is then in both root groups. One that's blamed for an abandoned lock
  still waits for that lock's other holders, so it can be in a deadlock with them too.
- Abandoned or missed conditions share a root group if they have the same cause and stop the same
  tasks.
- `behind` leaves out the tasks of other root groups, and doesn't follow chains through them. A task
  can be behind several roots.

### Missed wake-ups
- The evidence of a miss is another task's broadcast, or its signal that no receipt answers. Another
  task's receipt answers one signal from the same time or earlier, and no broadcast. Only the events
  that are later than the waiter's own last receipt of that wake-up count, or all of them if it has
  none, and one at the same time isn't later. A root still lists all its earlier signals.
- Rule 5 covers a wake-up that isn't ready, and that no unfinished task could signal. It holds whatever
  other alternatives the task has, however many it needs, and even if it's in a deadlock too, which
  keeps all its tasks.
- A cycle is put down to its missed wake-ups if delivering them would free all of it, and its other
  tasks are then behind those. Every miss in it is blamed, even one that would be sent again once
  another was delivered, unless a task outside the cycle could send it again. That's the only way in
  which a task whose wait is impossible is blamed for a miss. If the cycle would outlast the wake-ups,
  it's a deadlock, with the signals listed.

### Problems
- Each deadlock, missed wake-up and impossible wait is a problem of its own, with no culprit.
- An abandoned root's culprits are the finished tasks that abandoned any of its obstacles. Abandoned
  roots of any kind that share a culprit are one problem, directly or through other roots.
- An abandoned root with no culprit was never provided. A task needs all its roots of that kind, unless
  it awaits enough other conditions: those that it missed, that a finished task abandoned, or that
  could be met if every unfinished task ran. Such roots are one problem if one task needs them,
  directly or through others, and one that no task needs is spare. That problem has just the tasks
  that need its roots, though its obstacles' lines name every waiter.
- Problems are in the order of their first roots.
- Mending an abandoned condition provides it to every task that awaits it, though a lock still needs
  its unfinished holders. Mending a missed wake-up delivers it just to that root's tasks. Mending a
  deadlock or an impossible wait sets its tasks going.

### One task's answer
- A stuck task reaches each problem that has it, or a task that its steps lead to, among its tasks. A
  step is a real wait on a stuck task, or a wait for an abandoned lock that the task is blamed for,
  which leads to the lock's stuck holders. These chains continue through other roots' tasks.
- It's given each problem that it reaches, apart from some idle ones. Those whose chains are as long
  keep the problems' order.
- Of two shortest chains, the one that's given is decided at the first step that differs: by condition,
  as obstacles are ordered, and then by the blocker's name.

### Idle problems
- A task *needs* a problem despite some others if, once those were mended, it would still be stuck, and
  it would be one of that problem's tasks or its real waits would lead to one. Those are its real waits
  after the mending, so a task can need a worker that shares an abandoned lock with a finished task.
- A "Never provided" problem may be idle if all its tasks are marked. It is idle unless an unmarked
  task needs it despite all the problems that can't be idle. An idle problem is left out of the
  problems, the summary and its count, and its roots are spare. A marked task that reaches one is given
  it like any other. An unmarked task is given it only if it needs it despite the problems that it
  reaches and that aren't idle.

### The words
- A report shows up to its limit of roots for each cause, and the latest signals of each root. In the
  summary and in one task's answer, the limit covers all the problems as one list, a problem's
  obstacles taken together, its culprits, its tasks, its latest signals and the start of its chain.
- In a problem's words, unmarked tasks come before marked ones, in the heading and among each line's
  waiters, and the obstacles' lines that have an unmarked waiter come first. The limit applies after
  that. Blockers, culprits, the values and the diagnosis's report keep their order.
- If any problem is idle, the summary ends with "Idle in the background: a, b.", after any "…and 3 more
  to fix." That names the idle problems' tasks, sorted and once each, up to the limit.
- A control character (U+0000 to U+001F, and U+007F to U+009F) is shown as `\x` and two lowercase hex
  digits. Every other character stays as it is, even a backslash. The values keep the real names, and
  are sorted by them.
- The summary doesn't name the tasks that could still progress.
- Two events that are alike in every field are one line under a problem, and two in the report.

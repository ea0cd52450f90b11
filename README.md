# hungtest
Explains why a concurrent test hung. Give it a snapshot of the waiting tasks, and it separates the
deadlocks, abandoned channels and missed wake-ups from the tasks that are merely stuck behind them.

Add it to your program with `stet add PATH/TO/THIS/FOLDER tools/hungtest`.

```stet
import tools/hungtest { Event, Snapshot, Task, explain }

fn main() {
  tasks = [
    Task { name: "a", state: :all_of([:lock("y")]), holds: ["x"] },
    Task { name: "b", state: :all_of([:lock("x")]), holds: ["y"], could_signal: [:message("jobs")] },
    Task { name: "worker", state: :any_of([:message("jobs"), :wake_up("cancel")]) },
    Task { name: "late", state: :all_of([:wake_up("start")]) },
  ]

  history = [Event { at: 1, task: "a", action: :broadcast, condition: :wake_up("start") }]
  Console.print(explain(Snapshot { tasks, history }).report())
}
```
```text
4 tasks are stuck, with 2 root causes.

Deadlock: a, b
  b waits for the lock x, which depends on a
  a waits for the lock y, which depends on b
  Stuck behind it:
    worker waits for a message on jobs, which depends on b

Missed wake-up: late
  late waits for the wake-up start, which no task can provide
  Earlier signals:
    at 1, a broadcast the wake-up start
```
demo/main.stet is a longer example.

## Asking about your test's own task
When a test times out, `why` gives just the problems that stop its own task.

```stet
import tools/hungtest { Snapshot, Task, explain }

fn main() {
  tasks = [
    Task { name: "test", state: :all_of([:end_of("c1"), :end_of("c2")]) },
    Task { name: "c1", state: :any_of([:message("reply1"), :message("cancel")]) },
    Task { name: "c2", state: :any_of([:message("reply2"), :message("cancel")]) },
    Task { name: "server", state: :finished, could_signal: [:message("reply1"), :message("reply2")] },
    Task { name: "idle", state: :all_of([:message("jobs")]) },
  ]

  Console.print(explain(Snapshot { tasks }).why("test").report())
}
```
```text
test is stuck, with 1 problem to fix.

Abandoned by server: c1, c2
  c1 waits for a message on reply1, which was abandoned by server
  c2 waits for a message on reply2, which was abandoned by server
  How it stops test:
    test waits for the end of c1
```
`why` fails with an `UnknownTask` if no task in the snapshot has that name.

## Background workers
Mark a task with `is_background: true` if it may wait for ever by design. Any task may be marked, in
any state, and none is by default.

```stet
import tools/hungtest { Snapshot, Task, explain }

fn main() {
  tasks = [
    Task { name: "a", state: :all_of([:lock("y")]), holds: ["x"] },
    Task { name: "b", state: :all_of([:lock("x")]), holds: ["y"] },
    Task { name: "worker", state: :all_of([:message("jobs")]), is_background: true },
  ]

  Console.print(explain(Snapshot { tasks }).summary())
}
```
```text
3 tasks are stuck, with 1 problem to fix.

Deadlock: a, b
  b waits for the lock x, which depends on a
  a waits for the lock y, which depends on b

Idle in the background: worker.
```
A problem is *idle* if it's headed "Never provided", all its tasks are marked, and no unmarked task
needs it. Suppose that all the problems that can't be idle were fixed. If an unmarked task would still be
stuck, it needs each problem that its waits would then lead to. So a worker that holds your test's lock
is an ordinary problem, and fixing the summary's problems frees every unmarked task.
- An idle problem is left out of `problems()` and the summary, and its roots are spare. The summary's
  last line names its tasks, which still count as stuck.
- It's left out of a task's answer too, unless that task is marked, or would still be stuck on it once
  its own other problems were fixed. Fixing an abandoned condition provides it to every task that
  awaits it, though a lock still needs its unfinished holders. A missed wake-up goes just to the tasks
  that are blamed for it.
- A deadlock, a missed wake-up, an impossible wait or a problem with a culprit is never idle.
- Marks never change which tasks are stuck, the roots, the tasks behind them or the diagnosis's report.

In the words for any problem, unmarked tasks and their waits come before marked ones, so that a crowd
of workers can't push your test's own wait past the limit.

**A background task that could cancel may be blamed for another bug.** A snapshot can't tell whether its
cancellation was the intended way out. Say that a test awaits a reply from a dead server or a
cancellation, and a marked handler, which awaits a message that nobody sends, lists that cancellation in
`could_signal`. The one problem is then "Never provided: handler", and the server isn't named. A cycle
of locks can be hidden in the same way. To get round it, don't list that signal.

## What you supply
Each task has a name, the locks and permits that it `holds`, what it `could_signal` if it got to run,
and a state: `:running`, `:finished`, or a wait for `:all_of`, `:any_of` or `:at_least(n, …)` of
some conditions.

| Condition | It can be met if |
|-|-|
| `:lock(name)` | Every task that holds it can go on, or none holds it. It suits a wait group too. |
| `:permit(name)` | Any one task that holds it or could signal it can go on. |
| `:message(channel)`, `:room(channel)` | A task that could signal it can go on, or one task waits to send (`:room`) while another waits to receive (`:message`). |
| `:wake_up(name)` | A task that could signal it can go on. |
| `:end_of(task)` | That task has finished, or can go on. |

- **The answer is only as good as the snapshot.** If in doubt, list a signal, since leaving one out
  can make another task look stuck. A background task's cancellation is the exception, as above.
- `ready` lists the conditions that are met already, such as a spare permit, or that something
  outside the tasks could meet, such as a timer or a socket.
- A task doesn't meet itself at the two ends of a channel. If one can, as in a join of a send and a
  receive, list both `:room(channel)` and `:message(channel)` in `ready`.
- `history` is optional. Its events say that a task `:signaled` a condition for one waiter,
  `:broadcast` it for all, or `:received` it. Record the receipts too, or a wake-up that arrived
  will look missed. A task can only have missed what came later than its own last receipt of that
  wake-up, and there another task's receipt answers one signal and no broadcast. That has two limits:
  - Two signals that woke a task once aren't a miss for it, even if it needed both.
  - A harmless signal after its last receipt still counts as a miss, since the history can't tell.
    That can make a deadlock look like a missed wake-up.
- `explain` fails with a `BadSnapshot` if two tasks share a name, a task awaits the end of one that
  isn't listed (even if `ready` has it), or `could_signal` has a lock or a task's end.

## What you get
| A `Diagnosis` has | Which is |
|-|-|
| `roots` | The groups at the root of the hang. Each has a `cause`, its `tasks`, the `obstacles` that they await and the earlier `signals` of those. |
| `behind(root)` | The tasks that are merely stuck behind that group, each with the next step in its chain of waits. |
| `stuck` | Every task that can never go on. |
| `could_progress` | The other unfinished tasks. The snapshot doesn't rule out their going on, but they may still hang later. |
| `report(limit = 10)` | All that in words, with up to `limit` items of each list. |
| `problems()` | The roots, gathered into the things to fix. Each has its `roots`, its `culprits` and its `tasks`. |
| `spare_roots()` | The roots that are in no problem, such as a cancellation that no task needs, or an idle worker's queue. |
| `summary(limit = 10)` | The problems in words, without the tasks behind them. |
| `why(name)` | An `Answer` for one task. |

| An `Answer` has | Which is |
|-|-|
| `task`, `status` | The task's name, and whether it's `:finished`, `:could_progress` or `:stuck`. |
| `problems` | What to fix to free it, if it's stuck. The nearest come first. |
| `chain_to(problem)` | The shortest chain of waits from it to one of that problem's tasks. It's empty if the task is one. It's none unless the problem equals one of `problems`, whichever diagnosis it came from. |
| `report(limit = 10)` | All that in words. |

| Cause | Its tasks |
|-|-|
| `:deadlock` | Wait for each other, and would stay stuck even if every other task could run. |
| `:missed_wake_up` | Didn't get a wake-up that the history shows, and nobody can send it again. It may be just one of their alternatives, such as a cancellation. |
| `:abandoned_channel` | Need a send or a receive that no task is left to make. |
| `:abandoned_lock` | Need a lock that a finished task holds, or a permit that no task is left to give. |
| `:abandoned_wake_up` | Need a wake-up that no task is left to send, with no sign that it was missed. |
| `:impossible_wait` | Need more conditions than they list, as in `:any_of([])`. |

Each deadlock, missed wake-up and impossible wait is a problem of its own. Abandoned roots are one
problem if they share a culprit, which is a finished task that abandoned them, so a dead server is one
problem however many clients it had. Those with no culprit are "never provided". They're one problem
if one task needs them, and spare if none does or their problem is idle. NOTES.md has the exact rules.

Wherever a name is put into words, refusals included, each control character (U+0000 to U+001F, and
U+007F to U+009F) is shown as `\x` and two lowercase hex digits, so a line break is `\x0a`. Every other
character stays as it is, even a backslash. The values keep the real names, and are sorted by them.

Explaining 100,000 tasks takes about 0.2 s, and a million about 3 s. Two shapes are quadratic.
Thousands of deadlocks that are nested in one larger cycle take 2 s at 10,000 tasks. And each root
has its own copy of the signals and the tasks' names for a condition that several roots await, so
4,000 deadlocks that share 8,000 signals take 3 GB. With that many roots, pass a shorter history.

The problems, the summary and one task's answer each take about as long as explaining, or less. Each
call works its answer out afresh, so use `problems()` and not a `why` for each of many tasks. A problem
has its own copy of its roots, and a chain is only built when it's asked for. If a problem is idle, the
diagnosis also keeps a copy of the snapshot's tasks, for `why`.

## What's proved
These hold for every call that returns. They're claimed in hungtest.stet and proved.stet, and
promise.stet defines their terms. They're about the values that you get. What the report, the summary
and a task's answer print of those is only tested, except that order doesn't change it.

All of them take the snapshot at its word, and suppose the best, so a real hang can go unreported:
- A task that can go on will finish, let go of all that it holds, and signal all that it could.
- Messages and permits aren't counted, so one is enough for any number of waiters.
- Once two tasks wait at a channel's opposite ends, both ends count as met for every task.

On those terms:
- **Who is stuck.** A task is never called stuck while enough of its conditions could still be met,
  even if every unfinished task that isn't called stuck did all that it could. Every task that can
  never go on is called stuck, and `could_progress` has just the other unfinished tasks.
- **No stuck task is left out.** Each is in a root group or `behind` one, and not both. A task
  that's behind a root really waits on a stuck task, and its chain ends at that root. Setting the root
  groups' tasks going would leave nothing stuck. This rests on one fact about the graph library that's
  checked on every call and not proved. If that were wrong, `explain` would panic.
- **Roots are stuck by themselves.** A root's tasks are all stuck. Unless it's a missed wake-up, they
  would stay so even if every task outside the group could run. That doesn't keep a task that's
  merely behind a deadlock out of its group, which is only tested.
- **Missed and abandoned.** Each task of such a root awaits each of its obstacles. It's called missed
  only if the history shows that each task missed each one. It's called abandoned only if the history
  shows no such miss, and the conditions would go unmet even if every unfinished task could run.
- **Old signals aren't missed.** A task is said to have missed a wake-up only if another task sent it
  later than the task's own last receipt of it.
- **A miss isn't hidden.** If a stuck task awaits a wake-up that it missed, which isn't ready and which
  no unfinished task could signal, then a missed wake-up root has that task and that obstacle. That
  holds whatever else it awaits, unless its wait is impossible.
- **No root is lost.** Every root is in exactly one problem, or is spare. Whatever is marked,
  `problems()` keeps each root that's a deadlock, a missed wake-up or an impossible wait, or that names
  a culprit. It's only tested that the summary and a task's answer keep them too, that every deadlock
  is found, and that a root names its culprits.
- **Idle tasks.** Only a task that's stuck and marked is counted as idle. It's only tested that marks
  hide nothing but idle problems.
- **One task's status.** `why` refuses a name just if no task has it. It says that a task has finished
  just if it has, and that it's stuck just if it's in `stuck`.
- **One task's chains.** `chain_to` gives a chain just if the problem equals one of the answer's. That
  such a chain can be found is checked on every call. It leads without a break from the task to one of
  the problem's tasks. In each link, a stuck task awaits a condition that's never met, and the blocker
  is a stuck task that holds it or could signal it, or whose end it is.
- **Order.** Reordering the tasks, their conditions, holds or signals, `ready` or `history` doesn't
  change the diagnosis, its problems, a task's answer or their words. Nor does it change whether the
  snapshot is refused, or what for.
- **Refusals.** A snapshot is refused for the three reasons under "What you supply" and for no others,
  and the flaw that's named is really there.

## What's only tested
These are tested on examples, and on random snapshots of up to 27 tasks, mostly against a slow model
in tests/model.tests.
- One problem never hides another: providing just what was abandoned or missed, and setting the
  tasks of each deadlock and impossible wait going, leaves nothing stuck.
- A deadlock's tasks all wait for each other, so it has no task that's merely behind it, and it's the
  largest such set.
- A group that's called a deadlock or an impossible wait really is one, a cycle is put
  down to a missed wake-up just when that would have broken it, and an abandoned condition is called
  the right kind.
- No task that can go on could send a missed wake-up again, and a task is only behind a deadlock that
  could.
- Which conditions share a group, that a root lists all its obstacles, and that an alternative which
  a task could do without, and didn't miss, isn't blamed.
- The obstacles of a deadlock or an impossible wait, the tasks that each obstacle names, and each
  root's signals.
- Each chain is the shortest, a task is listed behind every root that it leads to, and the lists are
  in the order that's promised.
- Mending just the problems given for a stuck task frees it, and mending the summary's problems frees
  every unmarked task.
- Which roots share a problem, which of those with no culprit are spare, and each problem's culprits,
  tasks and place in the order.
- Which problems are idle. Marks change neither the roots, the tasks behind them, the report nor a
  marked task's problems and chains, and take only idle problems out of any other answer. An unmarked
  task is given an idle problem only if mending its others wouldn't free it.
- Which problems a task is given, and in what order. Each has a chain, which is the shortest, breaks
  ties as promised, and passes through an abandoned lock only from a task that's blamed for it.
- Unmarked tasks and their waits come first in a problem's words.
- All the words spell out a name's control characters, and change nothing else in it.

The wording of the report, the summary and a task's answer is tested on examples. test/large.stet runs
snapshots of 100,000 tasks, and test/growth.stet checks that work isn't repeated for each root.
test/problems.stet checks that at that size the problems, the summary and a task's answer take about as
long as explaining, and so does asking for each of an answer's chains, if they're short.
Indexes and sums are checked at run time, and it isn't proved that a call never panics or always ends.

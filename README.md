# hungtest
When a concurrent test times out, you get a heap of blocked tasks and no explanation. This package
tells you what to fix. You give it a *snapshot*, which lists each task (a thread or a coroutine), what
it holds and what it's waiting for. It finds the deadlocks, the abandoned channels and the missed
wake-ups, and sets them apart from the tasks that are merely stuck behind them.

## Ask why your test is stuck
In your Stet project's folder, run `stet add PATH/TO/THIS/FOLDER tools/hungtest`. Then pass a snapshot to
`explain`, and ask `why` about the test's own task. Here the test waits for two clients, whose server
has finished without replying. Save this as why.stet, and run it with `stet run why.stet`.

```stet
import tools/hungtest { Snapshot, Task, explain }

fn main() {
  tasks = [
    Task { name: "test", state: :all_of([:end_of("c1"), :end_of("c2")]) },
    Task { name: "c1", state: :any_of([:message("reply1"), :message("cancel")]) },
    Task { name: "c2", state: :any_of([:message("reply2"), :message("cancel")]) },
    Task { name: "server", state: :finished, could_signal: [:message("reply1"), :message("reply2")] },
    Task { name: "listener", state: :all_of([:message("jobs")]) },
  ]

  Console.print(explain(Snapshot { tasks }).why("test").report())
}
```
```text
test is stuck, with 1 problem to fix.

Abandoned by server: c1, c2
  c1 waits for a message on reply1, which was abandoned by server
  c2 waits for a message on reply2, which was abandoned by server
  How it stops test:
    test waits for the end of c1
```
The listener is stuck too, but it's left out because it doesn't stop the test. To see a whole hang with
three bugs explained, run `stet run demo/main.stet` in this folder.

## Describe your tasks
A task has a name, the locks and permits that it `holds`, what it `could_signal` if it got to run, and a
state. It's `:running`, `:finished`, or waiting for `:all_of`, `:any_of` or `:at_least(n, …)` of some
conditions.

| Condition | When it can be met |
|-|-|
| `:lock(name)` | Every task that holds it can go on, or none holds it. It suits a wait group too. |
| `:permit(name)` | Any one task that holds it or could signal it can go on. |
| `:message(channel)`, `:room(channel)` | A task that could signal it can go on, or one task waits to send (`:room`) while another waits to receive (`:message`). |
| `:wake_up(name)` | A task that could signal it can go on. |
| `:end_of(task)` | That task has finished, or can go on. |

A snapshot may have two more lists. `ready` has the conditions that are met already, or that something
outside the tasks could meet, such as a timer or a socket. `history` has earlier events, in which a task
`:signaled` a condition for one waiter, `:broadcast` it for all, or `:received` it.

Mark a task with `is_background: true` if it may wait for ever by design, as a worker on an empty queue
does. If it only lacks something that no task could provide, and no unmarked task needs it, it's called
*idle* and isn't a problem to fix. A worker that holds your test's lock is still a problem.

`explain` fails with a `BadSnapshot` if two tasks share a name, if `could_signal` has a lock or a task's
end, or if a task awaits the end of one that isn't listed. That's so even if `ready` has that end, so
list a child process as a running task. `why` fails with an `UnknownTask` if no task has the name.

## Read the results
A task is *stuck* if it can never go on. A *root* is a group of stuck tasks at the source of a hang, and
it has one of these causes.

| Cause | What it means |
|-|-|
| `:deadlock` | The tasks wait for each other, and would stay stuck even if every other task could run. |
| `:missed_wake_up` | The history shows a wake-up that they didn't get, and nobody can send it again. |
| `:abandoned_channel` | They need a send or a receive that no task is left to make. |
| `:abandoned_lock` | They need a lock that a finished task holds, or a permit that no task is left to give. |
| `:abandoned_wake_up` | They need a wake-up that no task is left to send, with no sign that it was missed. |
| `:impossible_wait` | The task needs more conditions than it lists, as in `:any_of([])`. |

A *problem* is one thing to fix, and may cover many roots. A dead server is one problem however many
clients it had, and is that problem's *culprit*. NOTES.md has the exact rules for all of these.

| Ask the diagnosis for | What you get |
|-|-|
| `why(name)` | The answer has the task's `status`, and the `problems` to fix to free it, nearest first. |
| `problems()` | Each problem that isn't idle has its `roots`, `culprits` and `tasks`. |
| `roots` | Each has its `cause`, its `tasks`, the `obstacles` that they await and earlier `signals` of those. |
| `spare_roots()` | These roots are in no problem, such as an unused cancellation or an idle worker's queue. |
| `behind(root)` | These tasks are merely stuck behind the root. Each comes with the next step in its chain of waits. |
| `stuck`, `could_progress` | These name the stuck tasks, and the other unfinished ones. |

An answer's `chain_to(problem)` gives the shortest chain of waits from its task to one of the problem's
tasks, which is empty if it's one of them. To get words, call `report()` on an answer, `summary()` on the
diagnosis for all the problems, or its `report()` for all the roots. Each shows up to ten items of a
list unless you pass another `limit`, and spells out a name's control characters, as in `\x0a`.

## Limits
**It supposes the best, so a real hang can go unreported.** A task in `could_progress` may hang later.
- A task that can go on is taken to finish, let go of all that it holds, and signal all that it could.
- Messages and permits aren't counted, so one is enough for any number of waiters.
- Once two tasks wait at a channel's opposite ends, both ends count as met for every task.

**It takes the snapshot at its word.**
- If in doubt, list a signal, since leaving one out can make another task look stuck.
- A task doesn't meet itself at the two ends of a channel. If one can, as in a join of a send and a
  receive, list both `:room(channel)` and `:message(channel)` in `ready`.

**The history can mislead.**
- Record the receipts too, or a wake-up that arrived will look missed.
- Two signals that woke a task once aren't a miss for it, even if it needed both.
- A harmless signal after a task's last receipt counts as a miss, so a deadlock can look like a missed
  wake-up.

**A mark doesn't settle everything.**
- A background task that could cancel may be blamed for another bug. Say that a test awaits a reply from
  a dead server or a cancellation, which a marked handler could signal. If the handler awaits a message
  that nobody sends, the one problem is "Never provided: handler", and the server isn't named. A cycle
  of locks can be hidden in the same way. So a background task's cancellation is one signal not to list.
- Marked workers that feed each other are a deadlock, as when each awaits a job and could queue one.
  No mark quiets a deadlock, a missed wake-up, an impossible wait or a problem with a culprit.
- A marked worker can be idle though the history shows a message for it that nobody received, since only
  a wake-up can be missed.

**Two shapes are quadratic.** Otherwise, explaining 100,000 tasks takes about 0.2 s, and a million about
3 s.
- Thousands of deadlocks that are nested in one larger cycle take 2 s at 10,000 tasks.
- When several roots await one condition, each has its own copy of its signals and its tasks' names. So
  4,000 deadlocks that share 8,000 signals take 3 GB. With that many roots, pass a shorter history.

**Each call works its answer out afresh.** The problems, the summary and one task's answer each take
about as long as explaining, or less, so use `problems()` and not a `why` for each of many tasks. A
problem has its own copy of its roots, and a chain is only built when it's asked for. If a problem is
idle, the diagnosis also keeps a copy of the snapshot's tasks.

## What's proved
Within those limits, these hold of the values from every call that returns. It isn't proved that a call
never panics or always ends, and indexes and sums are checked at run time. The claims are in
hungtest.stet, proved.stet and answer.stet, and `stet prove` checks them.
- A task is never called stuck while enough of its conditions could still be met. Every task that can
  never go on is called stuck, and `could_progress` has just the other unfinished tasks.
- Each stuck task is in a root or `behind` one, and not both, and each chain behind a root is made of
  real waits and ends there. Setting the roots' tasks going would leave nothing stuck. This rests on one
  fact about the graph library that's checked on every call. If that were wrong, `explain` would panic.
- A root's tasks are all stuck. Unless it's a missed wake-up, they'd stay so even if every other task
  could run.
- A wake-up is called missed only if the history shows that its waiter missed it, later than its last
  receipt. A condition is called abandoned only if there's no such miss, and it would go unmet even if
  every unfinished task could run. Each task of such a root awaits each of its obstacles.
- If a stuck task awaits a wake-up that it missed, and nothing could provide it, a root says so, unless
  the task's wait is impossible.
- Every root is in exactly one problem, or is spare. A deadlock, a missed wake-up, an impossible wait or
  a root that names a culprit is never spare. Only a task that's stuck and marked is counted as idle.
- `why` refuses a name just if no task has it, and otherwise gives the task's true status.
- `chain_to` gives a chain just if the problem equals one of the answer's, whichever diagnosis it came
  from. The chain leads without a break from the task to one of the problem's tasks, and each link is a
  wait that's never met, on a stuck task. That such a chain can be found is checked on every call.
- The order of a snapshot's lists changes neither the results, nor their words, nor a refusal.
- A snapshot is refused for just the three reasons above, and the flaw that's named is really there.

## What's only tested
These are tested on examples, and on random snapshots of up to 27 tasks, mostly against a slow model.
- One problem never hides another. Fixing just the problems in a task's answer frees it, and fixing the
  summary's frees every unmarked task.
- Every deadlock is found. It's the largest set of tasks that wait for each other, and has none that's
  merely behind it.
- Each root has the right cause, obstacles, culprits and signals, and an alternative that a task could
  do without, and didn't miss, isn't blamed. Nothing is called missed while a task that can go on could
  send it again.
- The right conditions share a root, and the right roots share a problem or are spare.
- The right problems are idle, and marks hide nothing else from the summary or from an answer.
- A task is given the right problems, and is listed behind every root that it leads to. Each chain is
  the shortest, and every list is in the order that's promised.
- The words put unmarked tasks first in a problem, and spell out just the control characters. The rest
  of what they say is only tested on examples.

`stet test --scripts` runs these, and the scripts in test/. Those run snapshots of 100,000 tasks, check
that work isn't repeated for each root, and compare each call's time with that of explaining.

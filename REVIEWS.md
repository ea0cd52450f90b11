# Reviews

## 2027-01-09, at e3fa526
**No bug found.** All of it was tried from a separate program that imports the package.
- 240,000 random snapshots of 2 to 11 tasks, a third with an idle problem, against a second model in
  Python. It checked who is stuck, each obstacle's names, that a deadlock is one cycle, the problems,
  the spare roots, the idle line, every task's answer and chains, and rules 4 and 9. It took the roots
  from the package, and didn't work them out itself.
- README.md's three examples, about twenty hangs made by hand, empty and odd names, and the largest
  times, counts and limits.
- Eleven shapes of 100,000 tasks, such as rings, grids, barriers, idle pools and random waits. Each was
  explained within 0.7 s, and the problems, the summary, `why` and the report each took less.

### For the owner to decide
Each of these is as README.md or NOTES.md says, and each could hurt a user. The worst come first.

1. **A hung test can get "0 problems to fix".** worker is marked, holds the lock db, and awaits a
   message on jobs that no task could signal. test is unmarked and awaits db, or the end of worker. The
   summary is "2 tasks are stuck, with 0 problems to fix. Idle in the background: worker.", and never
   names test. That follows the ticket. But `why("test")` gives "Never provided: worker", which the
   ticket says to leave out. This is the open question in NOTES.md. Should both count it?
2. **An idle worker can hide a dead server.** test awaits any of a message on reply and one on cancel.
   server has finished, and could have signaled reply. That gives "Abandoned by server: test". Now add
   handler, which is marked, could signal cancel, and awaits a message that no task could signal. The
   summary says "0 problems to fix", `why("test")` blames just handler, and not even the report names
   server. An abandoned alternative is no root while another could be met, here by a task that waits
   for ever by design. Should it be one then?
3. **One message serves any number of waiters.** s awaits room on c, and could signal nothing. r1 and
   r2 await a message on c, and test awaits both their ends. One of the two can never get a message,
   but the answer is "No task is stuck for good." So it is for a task that needs two permits when
   `ready` lists one. Should a send or a permit be counted?
4. **A healthy idle pool can still be a problem to fix.** w1 and w2 are marked, await a message on
   jobs, and could signal one, as workers do that queue more work. That's "Deadlock: w1, w2". A marked
   worker whose producer has finished normally is "Abandoned by" it. Both follow the ticket, but
   README.md's advice to list a signal if in doubt leads straight to them, and no mark quiets them.
5. **The history's two limits can point away from the fault.**
   - w is marked and awaits the wake-up cv, which no task could signal. p signaled it at 1 and 2, and w
     received it at 3. If w needed both signals, it has lost one, but it's called idle, with 0 problems.
   - a holds x and awaits the wake-up cv. b awaits x, could signal cv, and harmlessly did so before a
     began to wait. That deadlock is called "Missed wake-up: a", and the summary doesn't mention x.
6. **The two quadratic shapes.** Take n deadlocked pairs, in each of which one task also listens for a
   cancel that n finished tasks could have sent. Asking for all the answers takes 1.3 GB at 12,000
   tasks, and 5 GB at 24,000. There's no history here, so README.md's advice to shorten it can't help.
   Nested deadlocks take 2 s at 10,000 tasks and 41 s at 40,000, but only a contrived shape did that.

## 2027-01-09, at 0ff08f7
**Two bugs found,** both in one task's answer. All of it was tried from separate programs that import
the package, where the review above didn't look.
- 480,000 random snapshots of 2 to 9 tasks, against a model in Python that works out the roots itself.
  It finds deadlocks by trying every set of tasks, and misses by replaying the history. The roots, their
  signals, `behind` and the words of the report, the summary and every answer all matched, at limits of
  1, 2, 3 and 10. The model mends a problem as the package does, so it couldn't show bug 1.
- About twenty hangs made by hand, some of them fixed as the answer said and then explained again.
- 22 large shapes, such as a million events at one time, a million waits by one task, a ring of a
  million tasks, names of 500 bytes and 50,000 missed cycles. Each was explained within 4 s.

### Bugs
1. **A test is told to fix an idle worker that it doesn't need.**

   | Task | State | Could signal |
   |-|-|-|
   | producer | has finished | a message on jobs |
   | w1 | awaits a message on jobs | |
   | w2 | awaits any of a message on jobs and the wake-up reload | |
   | watcher, the only marked task | awaits a message on changes | the wake-up reload |
   | test | awaits the ends of both w1 and w2 | |

   - **The right answer** for `why("test")` is just "Abandoned by producer: w1". The ticket leaves idle
     problems out of an unmarked task's answer, and README.md keeps one only if the task "would still be
     stuck on it once its other problems were fixed". This test wouldn't be. With producer running, or
     with a message on jobs in `ready`, the package itself says "test could still progress." Nor does w2
     need a message of its own, since README.md says that one is enough for any number of waiters.
   - **It gave** "test is stuck, with 2 problems to fix.", and the second is "Never provided: watcher".
     The summary has one problem, and calls watcher idle. The same happens if jobs is a wake-up, a permit
     or room on a channel. If it's a lock that producer holds, the answer is right.
   - This isn't the open question in NOTES.md, which is about a task that does need the idle worker.
2. **`chain_to` gives a chain for a problem that the task wasn't given,** if it's from another diagnosis.
   This is minor, but a caller could ask it to see whether a fix worked. In the first snapshot, a holds x
   and awaits y, and b holds y and awaits x. In the second, b has finished, neither holds anything, and a
   awaits a message on q. In both, test awaits the end of a. Call
   `second.why("test").chain_to(first.problems()[0])`.
   - **The right answer** is none, which README.md promises "for a problem that it wasn't given". The
     deadlock is gone, and isn't among that answer's `problems`.
   - **It gave** a chain of one link, as if the deadlock still stopped test.

### For the owner to decide
These follow the tickets and README.md, and could hurt a user too. The worst come first.

1. **A background task that could cancel hides a cycle of locks.** a holds x, and awaits any of the lock
   y and the wake-up cancel. b holds y and awaits x, and test awaits both their ends. That's "Deadlock:
   a, b". Now add handler, which is marked and could signal cancel. If it awaits a message that no task
   could signal, the summary says "0 problems to fix", and not even the report names the lock y. If it's
   running, the summary is "No task is stuck for good." This is gap 2 above, for a deadlock. Should a
   marked task count as a way out of one?
2. **A shared cancellation buries the real wait under idle workers.** idle0 to idle9 are marked, and each
   awaits any of a message on its own queue and the wake-up cancel. test is unmarked, and awaits any of a
   message on reply and cancel. No task could signal any of those. They're all one problem, so nothing is
   idle. At the default limit, both the summary and `why("test")` list the ten idle queues, and neither
   mentions reply. Should a problem's unmarked tasks come first?
3. **A worker that lost a message is called idle.** w is marked, and awaits a message on jobs that no task
   could signal. The history shows that p sent one, or closed the channel, and has no receipt. Only a
   wake-up can be missed, so the summary says "0 problems to fix", and leaves that event out. Should a
   message that nobody received keep a problem from being idle?

# Reviews

## 2027-01-09, at e3fa526
**No bug found.** All of it was tried from a separate program that imports the package.
- 240,000 random snapshots of 2 to 11 tasks, a third with an idle problem, against a second model in
  Python. It checked who is stuck, each obstacle's names, that a deadlock is one cycle, the problems,
  the spare roots, the idle line, every task's answer and chains, and rules 4 and 9. It took the roots
  from the package, and didn't work them out itself.
- README.md's three examples, about twenty hangs made by hand, empty and odd names, and the largest
  times, counts and limits.
- Eleven shapes of 100,000 tasks, such as rings, grids, barriers, idle pools and random waits. Each was
  explained within 0.7 s, and the problems, the summary, `why` and the report each took less.

### For the owner to decide
Each of these is as README.md or NOTES.md says, and each could hurt a user. The worst come first.

1. **A hung test can get "0 problems to fix".** worker is marked, holds the lock db, and awaits a
   message on jobs that no task could signal. test is unmarked and awaits db, or the end of worker. The
   summary is "2 tasks are stuck, with 0 problems to fix. Idle in the background: worker.", and never
   names test. That follows the ticket. But `why("test")` gives "Never provided: worker", which the
   ticket says to leave out. This is the open question in NOTES.md. Should both count it?
2. **An idle worker can hide a dead server.** test awaits any of a message on reply and one on cancel.
   server has finished, and could have signaled reply. That gives "Abandoned by server: test". Now add
   handler, which is marked, could signal cancel, and awaits a message that no task could signal. The
   summary says "0 problems to fix", `why("test")` blames just handler, and not even the report names
   server. An abandoned alternative is no root while another could be met, here by a task that waits
   for ever by design. Should it be one then?
3. **One message serves any number of waiters.** s awaits room on c, and could signal nothing. r1 and
   r2 await a message on c, and test awaits both their ends. One of the two can never get a message,
   but the answer is "No task is stuck for good." So it is for a task that needs two permits when
   `ready` lists one. Should a send or a permit be counted?
4. **A healthy idle pool can still be a problem to fix.** w1 and w2 are marked, await a message on
   jobs, and could signal one, as workers do that queue more work. That's "Deadlock: w1, w2". A marked
   worker whose producer has finished normally is "Abandoned by" it. Both follow the ticket, but
   README.md's advice to list a signal if in doubt leads straight to them, and no mark quiets them.
5. **The history's two limits can point away from the fault.**
   - w is marked and awaits the wake-up cv, which no task could signal. p signaled it at 1 and 2, and w
     received it at 3. If w needed both signals, it has lost one, but it's called idle, with 0 problems.
   - a holds x and awaits the wake-up cv. b awaits x, could signal cv, and harmlessly did so before a
     began to wait. That deadlock is called "Missed wake-up: a", and the summary doesn't mention x.
6. **The two quadratic shapes.** Take n deadlocked pairs, in each of which one task also listens for a
   cancel that n finished tasks could have sent. Asking for all the answers takes 1.3 GB at 12,000
   tasks, and 5 GB at 24,000. There's no history here, so README.md's advice to shorten it can't help.
   Nested deadlocks take 2 s at 10,000 tasks and 41 s at 40,000, but only a contrived shape did that.

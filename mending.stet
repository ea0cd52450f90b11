// Works out what would still stop some tasks once some of the roots were mended.

import ./causes { Group }
import ./gates { Gate, release }
import ./snapshot { Task }
import ./waits { Waits }

// There's a group for each root, in the same order.
pub type Mending { waits: Waits, groups: List<Group> }

Mending is Equal

pub fn Mending.new(take waits: Waits, take groups: List<Group>) -> Mending {
  Mending { waits, groups }
}

// The stuck tasks that the chosen ones would be, or would reach by real waits, if the roots at
// these positions were mended. There are none if that would free them all.
pub fn Mending.still_reached(self, is_chosen: fn(Task) -> Bool, mended: [Size]) -> Set<Text> {
  var due = @waits.stuck_tasks().filter(task => is_chosen(@waits.tasks[task]))
  if due.is_empty() { return Set() }
  gates = @gates_after(mended)
  is_open = release(gates)
  var reached = Set<Text>(), is_seen = List.filled(gates.size, false)
  while due.pop() is some(number) {
    if is_open[number] or replace(edit is_seen[number], true) { continue }
    if @waits.is_task(number) {
      reached.add(@waits.tasks[number].name)
    } else if gates[number].is_hopeless() {
      continue
    }

    due.extend(gates[number].inputs)
  }

  reached
}

// The tasks of a deadlock or an impossible wait are set going, and a missed wake-up is delivered to
// its root's tasks. An abandoned condition is provided to every task that awaits it.
fn Mending.gates_after(self, mended: [Size]) -> List<Gate> {
  var gates = copy @waits.gates, delivered = Map<Size, Set<Size>>()
  for at in mended {
    group = @groups[at]
    if group.cause is :deadlock | :impossible_wait {
      for task in group.members { gates[task].needed = 0 }
      continue
    }

    for condition, waiters in group.waiters {
      if group.cause.is_abandonment() {
        // Only a lock has any inputs here, and it still needs those unfinished holders.
        gates[condition].needed = gates[condition].inputs.size
      } else {
        for task in waiters { delivered.get_or_insert(task, Set()).add(condition) }
      }
    }
  }

  for task, conditions in delivered {
    rest = gates[task].inputs.filter(condition => not conditions.has(condition))
    gates[task] = gates[task].with_remaining(rest)
  }

  gates
}

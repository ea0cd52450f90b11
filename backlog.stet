// Finds the tasks that are merely stuck behind a root group.
//
// Each of many roots can have the same crowd behind it, so a list for every root could be quadratic
// in size. This keeps the waits once, and follows them for the root that's asked about.

import ./snapshot { Condition }

// One step in a chain of waits: `task` awaits `condition`, which `blocker` has a part in meeting.
pub data Link { task: Text, condition: Condition, blocker: Text }

// The tasks that await a condition and are in no root group.
data Queue { condition: Condition, waiters: List<Text> }

pub type Backlog { queues: List<Queue> = [], queues_by_blocker: Map<Text, List<Size>> = Map() }

Backlog is Equal

pub fn Backlog.new() -> Backlog { Backlog {} }

pub fn Backlog.add(
  edit self,
  take condition: Condition,
  take waiters: List<Text>,
  blockers: [Text],
) {
  for blocker in blockers {
    @queues_by_blocker.get_or_insert(blocker, []).push(@queues.size)
  }

  @queues.push(Queue { condition, waiters })
}

// Returns a link for each task that has a chain of waits to one of these. The search is breadth
// first, so the chains are as short as they can be.
pub fn Backlog.behind(self, root_tasks: [Text]) -> List<Link> {
  var links = List<Link>(), reached = Set<Text>(), visited = Set<Size>()
  var blockers = Deque<Text>()
  for name in root_tasks { blockers.push_back(name) }
  while blockers.pop_front() is some(blocker) {
    numbers = @queues_by_blocker.get(blocker) else continue
    for number in numbers {
      if not visited.add(number) { continue }
      queue = @queues[number]
      for task in queue.waiters {
        if not reached.add(task) { continue }
        links.push(Link { task, condition: queue.condition, blocker })
        blockers.push_back(task)
      }
    }
  }

  links
}

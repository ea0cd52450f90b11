// Finds the tasks that are merely stuck behind a root group.
//
// Each of many roots can have the same crowd behind it, so a list for every root could be quadratic
// in size. This keeps the waits once, and follows them for the root that's asked about.

part proofs/backlog

import ./causes { Group, break_every_hold }
import ./gates { open_count }
import ./promise { is_blamed, is_listed, is_real_wait, lead_to }
import ./roots { Root, are_named }
import ./snapshot { Condition, Task }
import ./waits { Waits, are_shut }

// One step in a chain of waits: `task` awaits `condition`, which `blocker` has a part in meeting.
pub data Link { task: Text, condition: Condition, blocker: Text }

// The tasks that await a condition and are in no root group.
data Queue { condition: Condition, waiters: List<Text> }

pub type Backlog { queues: List<Queue> = [], queues_by_blocker: Map<Text, List<Size>> = Map() }
  claim every _, numbers in @queues_by_blocker {
    every number in numbers { number < @queues.size }
  }

Backlog is Equal

pub spec fn Backlog.has(self, link: Link) -> Bool {
  any number in (@queues_by_blocker.get(link.blocker) else []) {
    number < @queues.size
      and @queues[number].condition == link.condition
      and @queues[number].waiters.has(link.task)
  }
}

pub fn Backlog.of(waits: Waits, groups: [Group]) -> Backlog {
  claim are_links(result, waits, groups)

  blamed = Set.of(groups.flat_map(group => copy group.members))
  bystanders = waits.stuck_tasks().filter(task => not blamed.has(task))
  var backlog = Backlog()
  prove every task: Size { bystanders.has(task) == is_bystander(task, waits, groups) }
  queues = waits.waiters_among(bystanders)
  for condition, waiters in queues {
    invariant every link: Link {
      backlog.has(link) == any done in 0..waits.gates.size {
        not _rest.has(done) and is_link(link, done, waits, groups)
      }
    }

    // A condition that nobody's progress would meet leads to no root.
    if not waits.is_live(condition) { continue }
    blockers = waits.names(waits.blockers(condition))
    names = waits.names(waiters)
    prove every task: Size {
      waiters.has(task)
        == (is_bystander(task, waits, groups) and waits.is_unmet_wait(task, condition))
    }

    prove every task in waiters { names.has(waits.tasks[task].name) }
    prove every link: Link {
      is_link(link, condition, waits, groups)
        == (link.condition == waits.condition(condition)
          and names.has(link.task)
          and blockers.has(link.blocker))
    }

    backlog.add(waits.condition(condition), names, blockers)
  }

  backlog
}

fn Backlog.new() -> Backlog {
  claim every link: Link { not result.has(link) }

  Backlog {}
}

fn Backlog.add(edit self, take condition: Condition, take waiters: List<Text>, blockers: [Text]) {
  claim every link: Link {
    @has(link)
      == ((old self).has(link)
        or (link.condition == old condition
          and (old waiters).has(link.task)
          and blockers.has(link.blocker)))
  }

  for at, blocker in blockers {
    invariant every name: Text {
      every number: Size {
        (@queues_by_blocker.get(name) else []).has(number)
          == (((old @queues_by_blocker).get(name) else []).has(number)
            or (number == @queues.size and blockers[..at].has(name)))
      }
    }

    @queues_by_blocker.get_or_insert(blocker, []).push(@queues.size)
  }

  @queues.push(Queue { condition, waiters })
}

// Returns a link for each task that has a chain of waits to one of these. The search is breadth
// first, so the chains are as short as they can be.
pub fn Backlog.behind(self, root_tasks: [Text]) -> List<Link> {
  claim lead_to(result, root_tasks) and every link in result { @has(link) }

  // No task that waits for one of these, or for one that's listed, is left out.
  claim every link: Link {
    if @has(link) and (root_tasks.has(link.blocker) or is_listed(link.blocker, result)) {
      is_listed(link.task, result)
    }
  }

  var links = List<Link>(), reached = Set<Text>(), visited = Set<Size>()
  var blockers = Deque<Text>()
  for name in root_tasks { blockers.push_back(name) }
  while blockers.pop_front() is some(blocker) {
    invariant @is_search(root_tasks, links, reached, blockers.items())
    invariant every number in visited { @has_reached_all(number, reached) }
    invariant every name: Text {
      if root_tasks.has(name) or reached.has(name) {
        blockers.items().has(name) or @has_visited_all(name, visited)
      }
    }

    numbers = @queues_by_blocker.get(blocker) else continue
    for at, number in numbers {
      invariant @is_search(root_tasks, links, reached, blockers.items())
      invariant root_tasks.has(blocker) or reached.has(blocker)
      invariant every other in visited { @has_reached_all(other, reached) }
      invariant every other in numbers[..at] { visited.has(other) }
      invariant every name: Text {
        if root_tasks.has(name) or reached.has(name) {
          name == blocker or blockers.items().has(name) or @has_visited_all(name, visited)
        }
      }

      if not visited.add(number) { continue }
      queue = @queues[number]
      for done, task in queue.waiters {
        invariant @is_search(root_tasks, links, reached, blockers.items())
        invariant root_tasks.has(blocker) or reached.has(blocker)
        invariant every other in visited { other == number or @has_reached_all(other, reached) }
        invariant every name in queue.waiters[..done] { reached.has(name) }
        invariant every name: Text {
          if root_tasks.has(name) or reached.has(name) {
            name == blocker or blockers.items().has(name) or @has_visited_all(name, visited)
          }
        }

        if not reached.add(task) { continue }
        links.push(Link { task, condition: queue.condition, blocker })
        blockers.push_back(task)
      }
    }
  }

  links
}

// Whether the links are chains from the root, `reached` has their tasks, and `due` has no others.
spec fn Backlog.is_search(
  self,
  root_tasks: [Text],
  links: [Link],
  reached: Set<Text>,
  due: [Text],
) -> Bool {
  lead_to(links, root_tasks)
    and (every link in links { @has(link) and reached.has(link.task) })
    and (every name in reached { is_listed(name, links) })
    and every name in due { root_tasks.has(name) or reached.has(name) }
}

spec fn Backlog.has_reached_all(self, number: Size, reached: Set<Text>) -> Bool {
  number < @queues.size and every name in @queues[number].waiters { reached.has(name) }
}

spec fn Backlog.has_visited_all(self, blocker: Str, visited: Set<Size>) -> Bool {
  every number in (@queues_by_blocker.get(blocker) else []) { visited.has(number) }
}

// Follows the chains of waits that lead from one stuck task.
//
// Many tasks can await a condition that many others have a part in, so a list of every step could
// be quadratic in size. This keeps each condition once, and follows it once.

part proofs/steps

import ./backlog { Link }
import ./causes { Group }
import ./promise { is_chain, is_wait_on_stuck }
import ./snapshot { Condition }
import ./waits { Waits, are_shut }

// The steps between the stuck tasks, which are numbered by their places among those. Each list of
// numbers is in order of conditions or of names, which is what breaks ties between chains.
pub type Steps { waits: List<Wait>, waits_by_task: List<List<Size>> }

data Wait { condition: Condition, blockers: List<Size> }

Steps is Equal

pub fn Steps.of(waits: Waits, groups: [Group]) -> Steps {
  claim result.are_from(waits, waits.stuck_tasks())

  // A task that's blamed for one of its abandoned locks is blamed for them all.
  var needs_locks = List.filled(waits.tasks.size, false)
  for group in groups {
    if group.cause != :abandoned_lock { continue }
    for task in group.members { needs_locks[task] = true }
  }

  stuck = waits.stuck_tasks()
  followed: List<List<Size>> = stuck.map(task => {
    waits.unmet_conditions(task).filter(condition => waits.is_live(condition) or needs_locks[task])
  })

  var conditions = followed.flatten()
  conditions.sort()
  conditions.dedup()
  task_places = places_of(stuck, waits.tasks.size)
  condition_places = places_of(conditions, waits.gates.size)
  kept: List<Wait> = conditions.map(condition => wait_for(condition, waits, task_places))
  waits_by_task: List<List<Size>> =
    followed.map(own => own.map(condition => condition_places[condition]))
  prove every place, own in followed {
    every condition in own {
      waits.is_unmet_wait(stuck[place], condition)
        and conditions.has(condition)
        and condition_places[condition] < kept.size
        and is_wait_for(kept[condition_places[condition]], condition, waits, stuck)
    }
  }

  Steps { waits: kept, waits_by_task }
}

// For each gate below `count` that's one of these, its place among them.
fn places_of(gates: [Size], count: Size) -> List<Size> {
  claim are_places(result, gates)

  var places = List.filled(count, Size(0))
  for place, gate in gates { places[gate] = place }

  places
}

fn wait_for(condition: Size, waits: Waits, task_places: [Size]) -> Wait {
  claim every stuck: List<Size> {
    if are_places(task_places, stuck)
        and (every task in 0..waits.tasks.size { waits.is_open[task] or stuck.has(task) }) {
      is_wait_for(result, condition, waits, stuck)
    }
  }

  blockers: List<Size> = waits.blockers(condition).map(task => task_places[task])
  Wait { condition: waits.condition(condition), blockers }
}

// The tasks that one task reaches, itself first. The search is breadth first, so they come in order
// of their best chains. Those could be quadratic in size too, so each is built when it's asked for.
pub type Trail { stops: List<Stop> = [], stops_by_task: Map<Text, Size> = Map() }
  claim is_tree(@stops)
  claim every task, at in @stops_by_task { at < @stops.size and @stops[at].task == task }

data Stop { task: Text, distance: Size, last_step: Step? }

// A wait for the condition, by the task at an earlier stop.
data Step { from: Size, condition: Condition }

Trail is Equal

pub fn Trail.new() -> Trail {
  claim every task: Text { result.starts_at(task) }
  claim every link: Link { not result.has(link) }

  Trail {}
}

// `stuck` has the names of the stuck tasks, and `start` is a place among them.
pub fn Steps.follow(self, stuck: [Text], start: Size) -> Trail {
  claim start < stuck.size and result.starts_at(stuck[start])
  claim every link: Link {
    if result.has(link) { @has(link, stuck) }
  }

  var stops: List<Stop> = [Stop { task: stuck[start], distance: 0, last_step: none }]
  var is_reached = List.filled(stuck.size, false), is_followed = List.filled(@waits.size, false)
  var due = Deque<(Size, Size)>()
  is_reached[start] = true
  due.push_back((0, start))
  while due.pop_front() is some((from, task)) {
    invariant @is_search(stuck, start, stops, due.items())

    for number in @waits_by_task[task] {
      if replace(edit is_followed[number], true) { continue }
      wait = @waits[number]
      for blocker in wait.blockers {
        if replace(edit is_reached[blocker], true) { continue }
        due.push_back((stops.size, blocker))
        stops.push(Stop {
          task: stuck[blocker],
          distance: stops[from].distance + 1,
          last_step: Step { from, condition: wait.condition },
        })
      }
    }
  }

  var stops_by_task = Map<Text, Size>()
  for at, stop in stops { stops_by_task[stop.task] = at }
  Trail { stops, stops_by_task }
}

pub fn Trail.reaches(self, task: Str) -> Bool { @stops_by_task.has(task) }

// How many steps lead to the nearest of these tasks. The trail has to reach one.
pub fn Trail.distance_to(self, tasks: [Text]) -> Size { @stops[@nearest(tasks)].distance }

// The stops along the best chain to one of these tasks, after the start. The trail has to reach
// one.
pub fn Trail.route_to(self, tasks: [Text]) -> List<Size> {
  claim @is_route(result, tasks)

  var route = List<Size>(), at = @nearest(tasks)
  spec end = at
  while @stops[at].last_step is some(step) {
    invariant at < @stops.size and (if route.is_empty() { at == end } else { route[0] == end })
    invariant every done, stop in route {
      @comes_from(stop, if done + 1 < route.size { route[done + 1] } else { at })
    }

    route.push(at)
    at = step.from
  }

  route.reverse()
  route
}

// The links that lead to these stops.
pub fn Trail.links_to(self, route: [Size]) -> List<Link> {
  claim result.size == route.size
    and every at, link in result { is_link_to(@stops, route[at], link) }

  route.map(at => {
    step = @stops[at].last_step else panic("a route leaves out the start")
    Link { task: @stops[step.from].task, condition: step.condition, blocker: @stops[at].task }
  })
}

fn Trail.nearest(self, tasks: [Text]) -> Size {
  claim result < @stops.size and tasks.has(@stops[result].task)

  stops: List<Size> = tasks.filter_map(task => @stops_by_task.get(task))
  stops.min() else panic("an answer has only the problems that its trail reaches")
}

// Follows the chains of waits that lead from one stuck task.
//
// Many tasks can await a condition that many others have a part in, so a list of every step could
// be quadratic in size. This keeps each condition once, and follows it once.

import ./backlog { Link }
import ./causes { Group }
import ./snapshot { Condition }
import ./waits { Waits }

// The steps between the stuck tasks, which are numbered by their places among those. Each list of
// numbers is in order of conditions or of names, which is what breaks ties between chains.
pub type Steps { waits: List<Wait>, waits_by_task: List<List<Size>> }

data Wait { condition: Condition, blockers: List<Size> }

Steps is Equal

pub fn Steps.of(waits: Waits, groups: [Group]) -> Steps {
  stuck = waits.stuck_tasks()
  var places = List.filled(waits.tasks.size, Size(0))
  for place, task in stuck { places[task] = place }

  // A task that's blamed for one of its abandoned locks is blamed for them all.
  var needs_locks = List.filled(waits.tasks.size, false)
  for group in groups {
    if group.cause != :abandoned_lock { continue }
    for task in group.members { needs_locks[task] = true }
  }

  var kept = List<Wait>(), numbers = List<Size?>.filled(waits.gates.size, none)
  waits_by_task: List<List<Size>> = stuck.map(task => {
    followed = waits.unmet_conditions(task).filter(each => waits.is_live(each) or needs_locks[task])
    followed.map(condition => {
      if numbers[condition] is some(number) { return number }
      numbers[condition] = kept.size
      blockers = waits.blockers(condition).map(blocker => places[blocker])
      kept.push(Wait { condition: waits.condition(condition), blockers })
      kept.size - 1
    })
  })

  Steps { waits: kept, waits_by_task }
}

// The tasks that one task reaches, itself first. The search is breadth first, so they come in order
// of their best chains. Those could be quadratic in size too, so each is built when it's asked for.
pub type Trail { stops: List<Stop> = [], stops_by_task: Map<Text, Size> = Map() }

data Stop { task: Text, distance: Size, last_step: Step? }

// A wait for the condition, by the task at an earlier stop.
data Step { from: Size, condition: Condition }

Trail is Equal

pub fn Trail.new() -> Trail { Trail {} }

// `stuck` has the names of the stuck tasks, and `start` is a place among them.
pub fn Steps.follow(self, stuck: [Text], start: Size) -> Trail {
  var stops: List<Stop> = [Stop { task: stuck[start], distance: 0, last_step: none }]
  var is_reached = List.filled(stuck.size, false), is_followed = List.filled(@waits.size, false)
  var due = Deque<(Size, Size)>()
  is_reached[start] = true
  due.push_back((0, start))
  while due.pop_front() is some((from, task)) {
    for number in @waits_by_task[task] {
      if replace(edit is_followed[number], true) { continue }
      wait = @waits[number]
      for blocker in wait.blockers {
        if replace(edit is_reached[blocker], true) { continue }
        due.push_back((stops.size, blocker))
        stops.push(Stop {
          task: stuck[blocker],
          distance: stops[from].distance + 1,
          last_step: Step { from, condition: wait.condition },
        })
      }
    }
  }

  var stops_by_task = Map<Text, Size>()
  for at, stop in stops { stops_by_task[stop.task] = at }
  Trail { stops, stops_by_task }
}

// How many steps lead to the nearest of these tasks, if any is reached.
pub fn Trail.distance_to(self, tasks: [Text]) -> Size? { @stops[try @nearest(tasks)].distance }

// The stops along the best chain to one of these tasks, after the start, if any is reached.
pub fn Trail.route_to(self, tasks: [Text]) -> List<Size>? {
  var route = List<Size>(), at = try @nearest(tasks)
  while @stops[at].last_step is some(step) {
    route.push(at)
    at = step.from
  }

  route.reverse()
  route
}

// The links that lead to these stops.
pub fn Trail.links_to(self, route: [Size]) -> List<Link> {
  route.map(at => {
    step = @stops[at].last_step else panic("a route leaves out the start")
    Link { task: @stops[step.from].task, condition: step.condition, blocker: @stops[at].task }
  })
}

fn Trail.nearest(self, tasks: [Text]) -> Size? {
  stops: List<Size> = tasks.filter_map(task => @stops_by_task.get(task))
  stops.min()
}

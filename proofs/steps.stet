// Why each chain that's given for a task is unbroken, and is made of its snapshot's waits.

part of steps

// Whether each step is an unmet wait, and leads to a task that has a part in meeting it.
pub spec fn Steps.are_from(self, waits: Waits, stuck: [Size]) -> Bool {
  @waits_by_task.size == stuck.size and every place, numbers in @waits_by_task {
    every number in numbers {
      number < @waits.size and any condition in 0..waits.gates.size {
        waits.is_unmet_wait(stuck[place], condition)
          and is_wait_for(@waits[number], condition, waits, stuck)
      }
    }
  }
}

spec fn are_places(places: [Size], gates: [Size]) -> Bool {
  every gate in gates {
    gate < places.size and places[gate] < gates.size and gates[places[gate]] == gate
  }
}

spec fn is_wait_for(wait: Wait, condition: Int, waits: Waits, stuck: [Size]) -> Bool {
  waits.tasks.size <= condition < waits.gates.size
    and wait.condition == waits.conditions[condition - waits.tasks.size]
    and every place in wait.blockers {
      place < stuck.size and waits.gates[condition].inputs.has(stuck[place])
    }
}

pub spec fn Steps.has(self, link: Link, stuck: [Text]) -> Bool {
  any place, numbers in @waits_by_task {
    place < stuck.size and stuck[place] == link.task and any number in numbers {
      number < @waits.size
        and @waits[number].condition == link.condition
        and any blocker in @waits[number].blockers {
          blocker < stuck.size and stuck[blocker] == link.blocker
        }
    }
  }
}

pub proof fn steps_are_waits(
  steps: Steps,
  waits: Waits,
  ready: [Condition],
  numbers: [Size],
  stuck: List<Text>,
) {
  require steps.are_from(waits, numbers), waits.are_names(stuck, numbers)
  require waits.have_real_inputs(),
    waits.judge_conditions(ready),
    are_shut(stuck, waits.tasks, waits.is_open)
  claim every link: Link {
    if steps.has(link, stuck) { is_wait_on_stuck(link, waits.tasks, ready, stuck) }
  }
}

// Whether each stop but the first is reached from an earlier one.
spec fn is_tree(stops: [Stop]) -> Bool {
  every at, stop in stops {
    if stop.last_step is some(step) { step.from < at } else { at == 0 }
  }
}

spec fn is_link_to(stops: [Stop], at: Int, link: Link) -> Bool {
  0 <= at < stops.size
    and stops[at].last_step is some(step)
    and step.from < stops.size
    and link.task == stops[step.from].task
    and link.condition == step.condition
    and link.blocker == stops[at].task
}

pub spec fn Trail.has(self, link: Link) -> Bool {
  any at in 0..@stops.size { is_link_to(@stops, at, link) }
}

pub spec fn Trail.starts_at(self, task: Str) -> Bool { @stops.is_empty() or @stops[0].task == task }

spec fn is_at(stops: [Stop], at: Size, stuck: [Text], task: Size) -> Bool {
  at < stops.size and task < stuck.size and stops[at].task == stuck[task]
}

spec fn Steps.is_search(
  self,
  stuck: [Text],
  start: Size,
  stops: [Stop],
  due: [(Size, Size)],
) -> Bool {
  is_tree(stops)
    and is_at(stops, 0, stuck, start)
    and (every each in due { is_at(stops, each.0, stuck, each.1) })
    and every at in 0..stops.size {
      every link: Link {
        if is_link_to(stops, at, link) { @has(link, stuck) }
      }
    }
}

spec fn Trail.comes_from(self, at: Size, from: Size) -> Bool {
  at < @stops.size and @stops[at].last_step is some(step) and step.from == from
}

// Whether the stops lead from the start to one of these tasks.
pub spec fn Trail.is_route(self, route: [Size], tasks: [Text]) -> Bool {
  end = route.last() else 0
  end < @stops.size and tasks.has(@stops[end].task) and every done, at in route {
    @comes_from(at, if done == 0 { 0 } else { route[done - 1] })
  }
}

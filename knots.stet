// Finds the cycles of gates that are shut through their own fault.
//
// A knot is a set of gates that all lead to each other by their inputs, and that would all stay
// shut even if every gate outside the set opened. Two knots that overlap make a larger one, so the
// largest knots are disjoint, and don't depend on how they're searched for.

import graph { Graph }
import ./gates { Gate, release }

// Returns the largest knots, each in ascending order.
//
// Each pass takes a set that may hold knots, opens what it can, and splits the rest into cycles. A
// set that comes through whole is a knot. A few passes usually do, but if each one only splits a
// little off a large cycle, the time is quadratic.
pub fn find_knots(gates: [Gate]) -> List<List<Size>> {
  var knots = List<List<Size>>()
  var candidates = shut_cycles(gates)
  while candidates.pop() is some(members) {
    cycles = shut_cycles(isolate(gates, members))
    if cycles.any(cycle => cycle.size == members.size) {
      knots.push(members)
    } else {
      for cycle in cycles { candidates.push(cycle.map(at => members[at])) }
    }
  }

  knots
}

// The gates in `members`, renumbered by their positions there, as if all the others had opened.
pub fn isolate(gates: [Gate], members: [Size]) -> List<Gate> {
  var positions = Map<Size, Size>()
  for at, number in members { positions[number] = at }

  members.map(number => {
    gate = gates[number]
    inputs: List<Size> = gate.inputs.filter_map(input => positions.get(input))
    gate.with_remaining(inputs)
  })
}

// The strongly connected sets of the gates that can't open, each in ascending order. A single gate
// counts only if it's its own input.
fn shut_cycles(gates: [Gate]) -> List<List<Size>> {
  is_open = release(gates)
  waits = Graph.filled_by(gates.size, (edit edges, number) => {
    if is_open[number] { return }
    for input in gates[number].inputs { edges.add(input) }
  })

  components = waits.strongly_connected_components()
  var cycles = List<List<Size>>()
  for component in 0..components.count {
    members = components.members(component)
    if waits.is_on_cycle(components, members[0]) {
      cycles.push(members.sorted().map(number => Size(number)))
    }
  }

  cycles
}

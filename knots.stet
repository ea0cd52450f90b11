// Finds the cycles of gates that are shut through their own fault.
//
// A knot is a set of gates that all lead to each other by their inputs, and that would all stay
// shut even if every gate outside the set opened. Two knots that overlap make a larger one, so the
// largest knots are disjoint, and don't depend on how they're searched for.

part proofs/knots

import graph { Graph }
import ./gates { Gate, is_settled, open_count, release }

pub spec fn is_shut(number: Int, flags: [Bool]) -> Bool {
  0 <= number < flags.size and not flags[number]
}

// Whether the gate could open, but not without one of the inputs that are counted.
pub spec fn is_held(gate: Gate, shut_inputs: Int) -> Bool {
  0 <= gate.inputs.size - gate.needed < shut_inputs
}

// Whether the flags leave some gates shut, and those keep each other so.
pub spec fn is_trap(gates: [Gate], flags: [Bool]) -> Bool {
  flags.size == gates.size and flags.has(false) and every number, gate in gates {
    flags[number] or is_held(gate, gate.inputs.count(input => is_shut(input, flags)))
  }
}

// Whether the flags leave some of the members shut, and those alone keep each other so.
pub spec fn has_trap(gates: [Gate], members: [Size], flags: [Bool]) -> Bool {
  (any number in members { is_shut(number, flags) }) and every number in members {
    number < gates.size
      and if is_shut(number, flags) {
        is_held(gates[number], shut_among(gates[number].inputs, members, flags))
      }
  }
}

pub spec fn shut_among(inputs: [Size], members: [Size], flags: [Bool]) -> Int {
  inputs.count(input => members.has(input) and is_shut(input, flags))
}

// Whether the members each wait for one of them, and would stay shut even if every other gate
// opened.
pub spec fn stay_shut(gates: [Gate], members: [Size]) -> Bool {
  every number in members {
    number < gates.size
      and gates[number].inputs.count(input => not members.has(input)) < gates[number].needed
      and any input in gates[number].inputs { members.has(input) }
  }
}

// Returns the largest knots, each in ascending order.
//
// Each pass takes a set that may hold knots, opens what it can, and splits the rest into cycles. A
// set that comes through whole is a knot. A few passes usually do, but if each one only splits a
// little off a large cycle, the time is quadratic.
pub fn find_knots(gates: [Gate]) -> List<List<Size>> {
  claim every knot in result { not knot.is_empty() and stay_shut(gates, knot) }

  // Gates can't keep each other shut unless some of them do so inside a knot.
  claim every flags: List<Bool> {
    if is_trap(gates, flags) {
      any knot in result { has_trap(gates, knot, flags) }
    }
  }

  var knots = List<List<Size>>()
  var candidates = shut_cycles(gates)
  while candidates.pop() is some(members) {
    invariant every flags: List<Bool> {
      if is_trap(gates, flags) {
        is_caught(gates, knots, flags) or is_caught(gates, candidates, flags)
      }
    }

    isolated = isolate(gates, members)
    cycles = shut_cycles(isolated)
    if cycles.any(cycle => cycle.size == members.size) {
      proof isolated_stay_shut(isolated, gates, members)
      knots.push(members)
    } else {
      parts: List<List<Size>> = cycles.map(cycle => cycle.map(at => members[at]))
      prove every flags: List<Bool> {
        if has_trap(gates, members, flags) { is_caught(gates, parts, flags) }
      } by {
        parts_keep_trap(isolated, gates, members, cycles, parts, flags)
      }

      candidates.append(parts)
    }
  }

  knots
}

// The gates in `members`, renumbered by their positions there, as if all the others had opened.
pub fn isolate(gates: [Gate], members: [Size]) -> List<Gate> {
  claim is_isolation(result, gates, members)

  var positions = Map<Size, Size>()
  for at, number in members { positions[number] = at }

  members.map(number => {
    gate = gates[number]
    inputs: List<Size> = gate.inputs.filter_map(input => positions.get(input))
    proof positions_lead_back(positions, members, gate.inputs)
    gate.with_remaining(inputs)
  })
}

// The strongly connected sets of the gates that can't open, each in ascending order. A single gate
// counts only if it's its own input.
fn shut_cycles(gates: [Gate]) -> List<List<Size>> {
  claim every cycle in result { are_some_of(cycle, gates.size) }
  claim every cycle in result {
    if cycle.size == gates.size {
      every gate in gates { gate.needed > 0 and not gate.inputs.is_empty() }
    }
  }

  claim catches_traps(gates, result)

  is_open = release(gates)
  labels = component_labels(gates, is_open)
  on_cycles = List.filled_by(gates.size, number => Size(number)).filter(number => {
    not is_open[number] and gates[number].inputs.any(input => labels[input] == labels[number])
  })

  cycles = on_cycles.group_by(number => labels[number]).values()
  prove every flags: List<Bool> {
    if is_trap(gates, flags) { is_caught(gates, cycles, flags) }
  } by {
    trap_is_settled(gates, flags)
    lowest_has_trap(gates, labels, on_cycles, cycles, flags)
  }

  cycles
}

// Gives the gates the same label if they lead to each other by the inputs of shut gates.
fn component_labels(gates: [Gate], is_open: [Bool]) -> List<u32> {
  claim result.size == gates.size
  claim every number, gate in gates {
    if is_shut(number, is_open) { leads_down(gate, number, result) }
  }

  waits = Graph.filled_by(gates.size, (edit edges, number) => {
    if is_open[number] { return }
    for input in gates[number].inputs { edges.add(input) }
  })

  // The library promises this order but doesn't prove it, and no stuck task is lost if it holds.
  labels = waits.strongly_connected_components().labels
  for number, gate in gates {
    if not is_open[number] and gate.inputs.any(input => labels[input] > labels[number]) {
      panic("a component is numbered after those that it leads to")
    }
  }

  labels
}

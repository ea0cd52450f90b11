// Why splitting the shut gates into cycles never loses a trap.
//
// Of a trap's gates, take those with the lowest label. No input leads to a higher one, so those
// gates keep each other shut with no help from the rest.

part of knots

spec fn are_some_of(members: [Size], size: Int) -> Bool {
  not members.is_empty() and every number in members { number < size }
}

spec fn is_caught(gates: [Gate], sets: [List<Size>], flags: [Bool]) -> Bool {
  any members in sets { has_trap(gates, members, flags) }
}

spec fn catches_traps(gates: [Gate], sets: [List<Size>]) -> Bool {
  every flags: List<Bool> {
    if is_trap(gates, flags) { is_caught(gates, sets, flags) }
  }
}

spec fn leads_down(gate: Gate, number: Int, labels: [u32]) -> Bool {
  0 <= number < labels.size
    and every input in gate.inputs { input < labels.size and labels[input] <= labels[number] }
}

pub proof fn trap_is_settled(gates: [Gate], flags: [Bool]) {
  require is_trap(gates, flags)
  claim is_settled(gates, flags)
}

proof fn lowest_shut(labels: [u32], flags: [Bool]) {
  require labels.size == flags.size, flags.has(false)
  claim any lowest in 0..flags.size { is_lowest(lowest, labels, flags) }

  if flags[..flags.size - 1].has(false) {
    lowest_shut(labels[..flags.size - 1], flags[..flags.size - 1])
  }
}

spec fn is_lowest(lowest: Int, labels: [u32], flags: [Bool]) -> Bool {
  labels.size == flags.size
    and is_shut(lowest, flags)
    and every other in 0..flags.size { flags[other] or labels[lowest] <= labels[other] }
}

proof fn lowest_has_trap(
  gates: [Gate],
  labels: [u32],
  on_cycles: [Size],
  cycles: [List<Size>],
  flags: [Bool],
) {
  require is_trap(gates, flags), labels.size == gates.size
  require every number, gate in gates { flags[number] or leads_down(gate, number, labels) }
  require every number in on_cycles { number < gates.size }
  require every number, gate in gates {
    if not flags[number] and any input in gate.inputs { labels[input] == labels[number] } {
      on_cycles.has(number)
    }
  }

  require every number in on_cycles {
    any cycle in cycles {
      cycle == on_cycles.filter(other => labels[other] == labels[number])
    }
  }

  claim is_caught(gates, cycles, flags)

  lowest_shut(labels, flags)
  prove every lowest in 0..flags.size {
    if is_lowest(lowest, labels, flags) { is_caught(gates, cycles, flags) }
  } by {
    spec cycle = on_cycles.filter(other => labels[other] == labels[lowest])
    prove every number, gate in gates {
      if not flags[number] and labels[number] == labels[lowest] { cycle.has(number) }
    } by {
      prove any input in gate.inputs { is_shut(input, flags) }
    }

    prove every number in cycle {
      if is_shut(number, flags) {
        shut_among(gates[number].inputs, cycle, flags)
          == gates[number].inputs.count(input => is_shut(input, flags))
      }
    }

    prove on_cycles.has(lowest) and has_trap(gates, cycle, flags)
  }
}

spec fn are_positions(positions: Map<Size, Size>, members: [Size]) -> Bool {
  (every number in members { positions.has(number) })
    and every number, at in positions { at < members.size and members[at] == number }
}

spec fn member_at(members: [Size], at: Size) -> Size { members.get(at) else 0 }

proof fn positions_lead_back(positions: Map<Size, Size>, members: [Size], inputs: [Size]) {
  require are_positions(positions, members)
  claim lead_back(inputs.filter_map(input => positions.get(input)), inputs, members)

  if not inputs.is_empty() {
    positions_lead_back(positions, members, inputs[..inputs.size - 1])
  }
}

// Whether these are the positions among the members of the inputs that are there.
spec fn lead_back(positions: [Size], inputs: [Size], members: [Size]) -> Bool {
  (every at in positions { at < members.size })
    and positions.map(at => member_at(members, at)) == inputs.filter(input => members.has(input))
}

spec fn is_isolated(alone: Gate, gate: Gate, members: [Size]) -> Bool {
  lead_back(alone.inputs, gate.inputs, members)
    and alone.needed == max(gate.needed - (gate.inputs.size - alone.inputs.size), 0)
}

pub spec fn is_isolation(isolated: [Gate], gates: [Gate], members: [Size]) -> Bool {
  isolated.size == members.size and every at, number in members {
    number < gates.size and is_isolated(isolated[at], gates[number], members)
  }
}

proof fn isolated_stay_shut(isolated: [Gate], gates: [Gate], members: [Size]) {
  require is_isolation(isolated, gates, members),
    every gate in isolated { gate.needed > 0 and not gate.inputs.is_empty() }
  claim stay_shut(gates, members)
}

pub spec fn flags_of(members: [Size], flags: [Bool]) -> [Bool] {
  members.map(number => not is_shut(number, flags))
}

proof fn counts_back(
  positions: [Size],
  inputs: [Size],
  members: [Size],
  part: [Size],
  flags: [Bool],
) {
  require lead_back(positions, inputs, members)
  claim shut_among(inputs, part, flags) >= positions.count(
    at => part.has(member_at(members, at)) and is_shut(member_at(members, at), flags)
  )
  claim shut_among(inputs, members, flags)
    == positions.count(at => is_shut(at, flags_of(members, flags)))

  spec inside = positions.map(at => member_at(members, at))
  prove shut_among(inputs, part, flags) >= shut_among(inside, part, flags)
  prove shut_among(inputs, members, flags) == inside.count(input => is_shut(input, flags))
  prove inside.count(input => is_shut(input, flags))
    == positions.count(at => is_shut(member_at(members, at), flags))
}

pub proof fn isolation_keeps_trap(isolated: [Gate], gates: [Gate], members: [Size], flags: [Bool]) {
  require is_isolation(isolated, gates, members), has_trap(gates, members, flags)
  claim is_trap(isolated, flags_of(members, flags))

  prove every at, gate in isolated {
    if is_shut(members[at], flags) {
      is_held(gate, gate.inputs.count(input => is_shut(input, flags_of(members, flags))))
    }
  } by {
    counts_back(gate.inputs, gates[members[at]].inputs, members, members, flags)
  }
}

proof fn part_keeps_trap(
  isolated: [Gate],
  gates: [Gate],
  members: [Size],
  cycle: [Size],
  part: [Size],
  flags: [Bool],
) {
  require is_isolation(isolated, gates, members),
    has_trap(isolated, cycle, flags_of(members, flags))
  require part.size == cycle.size, every index, at in cycle { part[index] == members[at] }
  claim has_trap(gates, part, flags)

  prove every at in cycle {
    if is_shut(members[at], flags) {
      is_held(gates[members[at]], shut_among(gates[members[at]].inputs, part, flags))
    }
  } by {
    spec positions = isolated[at].inputs
    counts_back(positions, gates[members[at]].inputs, members, part, flags)
    prove shut_among(positions, cycle, flags_of(members, flags)) <= positions.count(
      each => part.has(member_at(members, each)) and is_shut(member_at(members, each), flags)
    )
    prove shut_among(positions, cycle, flags_of(members, flags)) <= positions.size
  }
}

proof fn parts_keep_trap(
  isolated: [Gate],
  gates: [Gate],
  members: [Size],
  cycles: [List<Size>],
  parts: [List<Size>],
  flags: [Bool],
) {
  require is_isolation(isolated, gates, members),
    has_trap(gates, members, flags),
    catches_traps(isolated, cycles)
  require members.size <= 1 << 48, parts.size == cycles.size
  require every number, cycle in cycles {
    parts[number].size == cycle.size
      and every index, at in cycle { at < members.size and parts[number][index] == members[at] }
  }

  claim is_caught(gates, parts, flags)

  isolation_keeps_trap(isolated, gates, members, flags)
  prove every number, cycle in cycles {
    if has_trap(isolated, cycle, flags_of(members, flags)) { has_trap(gates, parts[number], flags) }
  } by {
    part_keeps_trap(isolated, gates, members, cycle, parts[number], flags)
  }
}

// The release of everything that could progress, with no mention of tasks or locks.
//
// A gate opens once enough of its inputs, which are other gates, have opened. That one shape covers
// a task that awaits all, any or several conditions, and a condition that needs all or any of some
// tasks. A gate's number is its position in its list.

// An input that's listed twice counts twice.
pub data Gate { needed: Size, inputs: List<Size> }

// Whether the gate would stay shut even if all its inputs opened.
pub fn Gate.is_hopeless(self) -> Bool { @needed > @inputs.size }

// What's left of the gate once some of its inputs have opened, and only these remain.
pub fn Gate.with_remaining(self, take inputs: List<Size>) -> Gate {
  opened = @inputs.size - inputs.size
  Gate { needed: max(@needed - opened, 0), inputs }
}

// For each gate, the gates that have it as an input, once for each time that they list it.
pub fn dependents_of(gates: [Gate]) -> List<List<Size>> {
  var dependents = List.filled(gates.size, List<Size>())
  for number, gate in gates {
    for input in gate.inputs { dependents[input].push(number) }
  }

  dependents
}

// Opens every gate that can open, and returns a flag for each. It visits each input once.
pub fn release(gates: [Gate]) -> List<Bool> {
  dependents = dependents_of(gates)
  var is_open = List.filled(gates.size, false)
  var shortfalls: List<Int> = gates.map(gate => gate.needed)
  var due = List<Size>()
  for number, gate in gates {
    if gate.needed == 0 { due.push(number) }
  }

  while due.pop() is some(number) {
    is_open[number] = true
    for dependent in dependents[number] {
      shortfalls[dependent] -= 1
      if shortfalls[dependent] == 0 { due.push(dependent) }
    }
  }

  is_open
}

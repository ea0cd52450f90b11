// The release of everything that could progress, with no mention of tasks or locks.
//
// A gate opens once enough of its inputs, which are other gates, have opened. That one shape covers
// a task that awaits all, any or several conditions, and a condition that needs all or any of some
// tasks. A gate's number is its position in its list.

// An input that's listed twice counts twice.
pub data Gate { needed: Size, inputs: List<Size> }

// Whether the gate would stay shut even if all its inputs opened.
pub fn Gate.is_hopeless(self) -> Bool { @needed > @inputs.size }

// What's left of the gate once some of its inputs have opened, and only these remain.
pub fn Gate.with_remaining(self, take inputs: List<Size>) -> Gate {
  opened = @inputs.size - inputs.size
  Gate { needed: max(@needed - opened, 0), inputs }
}

// How many of the inputs are flagged as open.
pub spec fn open_count(inputs: [Size], is_open: [Bool]) -> Int {
  inputs.count(input => input < is_open.size and is_open[input])
}

// Whether the flags leave no gate shut that has enough open inputs.
pub spec fn is_settled(gates: [Gate], is_open: [Bool]) -> Bool {
  is_open.size == gates.size and every number, gate in gates {
    is_open[number] or open_count(gate.inputs, is_open) < gate.needed
  }
}

// Whether every way of settling the gates opens these too.
pub spec fn is_least(gates: [Gate], is_open: [Bool]) -> Bool {
  every other: List<Bool> {
    if is_settled(gates, other) {
      every number, flag in is_open {
        if flag { number < other.size and other[number] }
      }
    }
  }
}

// For each gate, the gates that have it as an input, once for each time that they list it.
fn dependents_of(gates: [Gate]) -> List<List<Size>> {
  claim result.size == gates.size
  claim every input in 0..gates.size {
    every number in 0..gates.size {
      result[input].count_of(number) == gates[number].inputs.count_of(input)
    }
  }

  var dependents = List.filled(gates.size, List<Size>())
  for number, gate in gates {
    invariant every input in 0..gates.size {
      every other in 0..gates.size {
        dependents[input].count_of(other)
          == if other < number { gates[other].inputs.count_of(input) } else { 0 }
      }
    }

    for at, input in gate.inputs {
      invariant every source in 0..gates.size {
        every other in 0..gates.size {
          dependents[source].count_of(other)
            == if other < number {
              gates[other].inputs.count_of(source)
            } else if other == number {
              gate.inputs[..at].count_of(source)
            } else {
              0
            }
        }
      }

      dependents[input].push(number)
    }
  }

  dependents
}

// Opens every gate that can open, and returns a flag for each. It visits each input once.
pub fn release(gates: [Gate]) -> List<Bool> {
  // No gate is left shut that could open.
  claim is_settled(gates, result)

  // And no gate is opened that needn't be, as by a cycle that opens itself.
  claim is_least(gates, result)

  dependents = dependents_of(gates)
  var is_open = List.filled(gates.size, false)
  var shortfalls: List<Int> = gates.map(gate => gate.needed)
  var due = List<Size>()
  for number, gate in gates {
    invariant every other in 0..gates.size {
      due.count_of(other) == Int(other < number and gates[other].needed == 0)
    }

    invariant every other in due { other < gates.size }

    if gate.needed == 0 { due.push(number) }
  }

  while due.pop() is some(number) {
    invariant is_open.size == gates.size and shortfalls.size == gates.size
    invariant every other in due { other < gates.size }
    invariant every other, gate in gates {
      shortfalls[other] == gate.needed - open_count(gate.inputs, is_open)
    }

    invariant every other in 0..gates.size {
      due.count_of(other) + Int(is_open[other]) == Int(shortfalls[other] <= 0)
    }

    invariant every flags: List<Bool> {
      if is_settled(gates, flags) {
        every other, flag in is_open {
          if flag { flags[other] }
        }
      }
    }

    spec before = is_open
    spec owed = shortfalls
    prove not is_open[number] and shortfalls[number] <= 0
    prove every flags: List<Bool> {
      if is_settled(gates, flags) { flags[number] }
    } by {
      more_open(gates[number].inputs, before, flags)
    }

    is_open[number] = true
    prove every gate in gates {
      open_count(gate.inputs, is_open)
        == open_count(gate.inputs, before) + gate.inputs.count_of(number)
    } by {
      one_more_open(gate.inputs, before, number)
    }

    for at, dependent in dependents[number] {
      invariant shortfalls.size == gates.size
      invariant every other in due { other < gates.size }
      invariant every other in 0..gates.size {
        shortfalls[other] == owed[other] - dependents[number][..at].count_of(other)
      }

      invariant every other in 0..gates.size {
        due.count_of(other) + Int(is_open[other]) == Int(shortfalls[other] <= 0)
      }

      shortfalls[dependent] -= 1
      if shortfalls[dependent] == 0 { due.push(dependent) }
    }
  }

  is_open
}

proof fn one_more_open(inputs: [Size], is_open: [Bool], number: Size) {
  require number < is_open.size, not is_open[number]
  claim open_count(inputs, is_open.with_item_at(number, true))
    == open_count(inputs, is_open) + inputs.count_of(number)
}

proof fn more_open(inputs: [Size], fewer: [Bool], more: [Bool]) {
  require fewer.size == more.size,
    every number, flag in fewer {
      if flag { more[number] }
    }

  claim open_count(inputs, fewer) <= open_count(inputs, more)
}

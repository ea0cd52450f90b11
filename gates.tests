fn gate(needed: Size, take inputs: List<Size>) -> Gate { Gate { needed, inputs } }

test "a gate opens once enough of its inputs have" {
  gates = [gate(2, [1, 2, 3]), gate(0, []), gate(1, []), gate(1, [1]), gate(3, [1, 2, 3])]
  expect release(gates) == [true, true, false, true, false]
}

test "gates in a ring don't open each other" {
  expect release([gate(1, [1]), gate(1, [0]), gate(1, [2])]) == [false, false, false]
}

test "an input that's listed twice counts twice" {
  expect release([gate(2, [1, 1]), gate(0, [])]) == [true, true]
}

type Few = Size where it <= 3
type Sketch { needed: Few, inputs: List<u8> } where inputs.size <= 4
type Sketches = List<Sketch> where it.size <= 7

fn gates_from(sketches: Sketches) -> List<Gate> {
  sketches.map(sketch => gate(sketch.needed, sketch.inputs.map(n => Size(Int(n) % sketches.size))))
}

fn release_by_sweeps(gates: [Gate]) -> List<Bool> {
  var is_open = List.filled(gates.size, false)
  for _ in gates {
    is_open = gates.map(gate => gate.inputs.count(input => is_open[input]) >= gate.needed)
  }

  is_open
}

test "release agrees with sweeping over all the gates again and again" (sketches: Sketches) {
  gates = gates_from(sketches)
  expect release(gates) == release_by_sweeps(gates)
}

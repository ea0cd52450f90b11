import random

fn gate(needed: Size, take inputs: List<Size>) -> Gate { Gate { needed, inputs } }

test "a cycle that's only waiting for another cycle isn't a knot" {
  expect find_knots([gate(1, [1]), gate(1, [0]), gate(1, [3, 0]), gate(1, [2])]) == [[0, 1]]
}

test "a cycle that would outlast another cycle is a knot too" {
  gates = [gate(1, [1]), gate(1, [0]), gate(2, [3, 0]), gate(1, [2])]
  expect find_knots(gates).sorted() == [[0, 1], [2, 3]]
}

test "a knot is found inside a larger cycle that isn't one" {
  gates = [gate(2, [1, 2]), gate(1, [0]), gate(1, [0, 3]), gate(1, [])]
  expect find_knots(gates) == [[0, 1]]
}

fn is_knot(gates: [Gate], members: [Size]) -> Bool {
  members.all(member => {
    outside = gates[member].inputs.count(input => not members.has(input))
    var reached = gates[member].inputs.filter(input => members.has(input))
    for _ in members {
      for input in reached.flat_map(number => copy gates[number].inputs) {
        if members.has(input) { reached.push_unique(input) }
      }
    }

    outside < gates[member].needed and members.all(other => reached.has(other))
  })
}

fn knots_by_trying_every_set(gates: [Gate]) -> List<List<Size>> {
  var sets: List<List<Size>> = [[]]
  for number, _ in gates { sets.append(sets.map(set => set + [number])) }
  knots = sets.filter(set => not set.is_empty() and is_knot(gates, set))
  knots.filter(knot => not knots.any(other => other != knot and knot.all(n => other.has(n))))
}

test "the knots are the largest sets that meet the definition" (seed: u64) {
  var rng = random.new(seed)
  for size in 1..=7 {
    gates = List.filled_by(size, _ => {
      gate(rng.below(4), List.filled_by(rng.below(4), _ => Size(rng.below(size))))
    })

    expect find_knots(gates).sorted() == knots_by_trying_every_set(gates).sorted()
  }
}

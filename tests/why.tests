// What a diagnosis says about one task.

import hungtest { Snapshot, UnknownTask, explain }
import ./hangs { broadcast, wait_group }

test "a task has finished, could progress or is stuck" {
  found = explain(wait_group())
  expect found.why("f").status == :finished
  expect found.why("spin").status == :could_progress
  expect found.why("test").status == :stuck
}

test "an unknown name is refused, even if the history has it" {
  found = explain(Snapshot { ..wait_group(), history: [broadcast("go")] })
  expect found.why("nobody") fails UnknownTask { name: "nobody" }
  expect found.why("main") fails UnknownTask { name: "main" }
  expect "{UnknownTask { name: "nobody" }}" == "no task in the snapshot is named nobody"
}

// Which flaw is reported, on random snapshots that may have several.

import hungtest { BadSnapshot, Snapshot, explain }
import ./model
import ./samples { flawed_samples, shuffled }

fn refusal(snapshot: Snapshot) -> BadSnapshot? {
  _ = explain(snapshot) catch flaw { return flaw }
  none
}

test "a flawed snapshot is refused for the first of its flaws, in any order" (
  seed: u64,
  order: u64,
) {
  for snapshot in flawed_samples(seed) {
    expect refusal(snapshot) == model.first_flaw(snapshot)
    expect refusal(shuffled(snapshot, order)) == refusal(snapshot)
  }
}

test "the flawed samples are refused for every reason" {
  refusals = flawed_samples(0).map(snapshot => refusal(snapshot))
  expect refusals.any(each => each is some(:duplicate_task(_)))
  expect refusals.any(each => each is some(:unknown_task(_)))
  expect refusals.any(each => each is some(:cannot_be_signaled(:lock(_))))
  expect refusals.any(each => each is some(:cannot_be_signaled(:end_of(_))))
}

// The rules in NOTES.md, on random snapshots.

import hungtest { explain }
import ./model
import ./samples { samples, shuffled }

test "the stuck tasks are those that no order of releases reaches" (seed: u64) {
  for snapshot in samples(seed) {
    found = explain(snapshot)
    expect found.stuck == model.stuck_despite(snapshot, [])
    expect (found.stuck + found.could_progress).sorted() == model.unfinished(snapshot)
  }
}

test "the order of the snapshot never changes the diagnosis" (seed: u64, order: u64) {
  for snapshot in samples(seed) {
    expect explain(shuffled(snapshot, order)) == explain(snapshot)
  }
}

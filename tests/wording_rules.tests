// What the words must always say, on random snapshots.

import hungtest { Problem, Snapshot, explain }
import ./model
import ./samples { samples_with_marks }

fn is_marked(snapshot: Snapshot, name: Str) -> Bool { model.named(snapshot, name).is_background }

// The names as a problem's words should list them.
fn roll_call(snapshot: Snapshot, names: [Text], limit: Size) -> Text {
  ordered = names.filter(name => not is_marked(snapshot, name))
    + names.filter(name => is_marked(snapshot, name))
  rest = if names.size > limit { " and {names.size - limit} more" } else { "" }
  "{ordered.first_items(limit).join(", ")}{rest}"
}

// The words have a paragraph for each problem that's shown, after their first.
fn expect_unmarked_first(snapshot: Snapshot, words: Str, problems: [Problem], limit: Size) {
  paragraphs = words.split_text("\n\n").list()
  for at, problem in problems.first_items(limit) {
    lines = paragraphs[at + 1].lines().filter(line => not line.starts_with("  It needs more"))
    expect lines[0].ends_with(": {roll_call(snapshot, problem.tasks, limit)}")

    all = problem.roots.flat_map(root => copy root.obstacles)
    ordered = all.filter(each => each.waiters.any(name => not is_marked(snapshot, name)))
      + all.filter(each => each.waiters.all(name => is_marked(snapshot, name)))
    for place, obstacle in ordered.first_items(limit) {
      waiters = roll_call(snapshot, obstacle.waiters, limit)
      verb = if obstacle.waiters.size == 1 { "waits" } else { "wait" }
      expect lines[place + 1].cut_text(", which").0 == "  {waiters} {verb} for {obstacle.condition}"
    }
  }
}

test "a marked task never pushes an unmarked one, or its wait, out of a problem's words" (
  seed: u64,
) {
  for snapshot in samples_with_marks(seed) {
    found = explain(snapshot)
    answers = found.stuck.map(name => found.why(name))
    for limit in [1, 2, 100] {
      expect_unmarked_first(snapshot, found.summary(limit), found.problems(), limit)
      for answer in answers {
        expect_unmarked_first(snapshot, answer.report(limit), answer.problems, limit)
      }
    }
  }
}

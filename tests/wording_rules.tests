// What the words must always say, on random snapshots.

import hungtest { Problem, Snapshot, explain }
import random
import ./model
import ./samples { flawed_samples, samples_with_marks, with_prefix }

// The names as a problem's words should list them.
fn roll_call(snapshot: Snapshot, names: [Text], limit: Size) -> Text {
  ordered = names.filter(name => not model.is_marked(snapshot, name))
    + names.filter(name => model.is_marked(snapshot, name))
  rest = if names.size > limit { " and {names.size - limit} more" } else { "" }
  "{ordered.first_items(limit).join(", ")}{rest}"
}

// The words have a paragraph for each problem that's shown, after their first.
fn expect_unmarked_first(snapshot: Snapshot, words: Str, problems: [Problem], limit: Size) {
  paragraphs = words.split_text("\n\n").list()
  for at, problem in problems.first_items(limit) {
    lines = paragraphs[at + 1].lines().filter(line => not line.starts_with("  It needs more"))
    expect lines[0].ends_with(": {roll_call(snapshot, problem.tasks, limit)}")

    all = problem.roots.flat_map(root => copy root.obstacles)
    ordered = all.filter(each => each.waiters.any(name => not model.is_marked(snapshot, name)))
      + all.filter(each => each.waiters.all(name => model.is_marked(snapshot, name)))
    for place, obstacle in ordered.first_items(limit) {
      waiters = roll_call(snapshot, obstacle.waiters, limit)
      verb = if obstacle.waiters.size == 1 { "waits" } else { "wait" }
      expect lines[place + 1].cut_text(", which").0 == "  {waiters} {verb} for {obstacle.condition}"
    }
  }
}

test "a marked task never pushes an unmarked one, or its wait, out of a problem's words" (
  seed: u64,
) {
  for snapshot in samples_with_marks(seed) {
    found = explain(snapshot)
    answers = found.stuck.map(name => found.why(name))
    for limit in [1, 2, 100] {
      expect_unmarked_first(snapshot, found.summary(limit), found.problems(), limit)
      for answer in answers {
        expect_unmarked_first(snapshot, answer.report(limit), answer.problems, limit)
      }
    }
  }
}

// All that the package can say of a snapshot, once each of its names starts with the prefix.
fn all_words(plain: Snapshot, prefix: Str) -> List<Text> {
  snapshot = with_prefix(plain, prefix)
  found = explain(snapshot) catch flaw { return ["{flaw}"] }
  var words: List<Text> = [found.report(), found.summary()]
  for root in found.roots { words.append(root.obstacles.map(each => "{each.condition}")) }
  for name in snapshot.tasks.map(task => task.name) + ["{prefix}nobody"] {
    words.push(found.why(name).report() catch unknown { "{unknown}" })
  }

  words
}

fn spelling(c: Char) -> Text {
  code = Int(c)
  digits = "0123456789abcdef".char_list()
  if code > 0x9f or 0x20 <= code < 0x7f { return "{c}" }
  "\\x{digits[code / 16]}{digits[code % 16]}"
}

// No sample has a § of its own, so it shows where the words have a name.
fn expect_spelled_out(snapshot: Snapshot, prefix: [Char]) {
  shown = prefix.map(c => spelling(c)).join("")
  expect all_words(snapshot, prefix.map(c => "{c}").join(""))
    == all_words(snapshot, "§").map(words => words.replace("§", shown))
}

test "wherever a name is in the words, just its control characters are spelled out" (
  seed: u64,
  other: Char,
) {
  var rng = random.new(seed)
  for snapshot in samples_with_marks(seed) + flawed_samples(seed) {
    expect_spelled_out(snapshot, List.filled_by(3, _ => Char(u8(rng.below(256)))) + [other])
  }
}

test "of all the characters up to U+2FFF, the words spell out just the control characters" {
  characters = List.filled_by(0x3000, code => Char.of(u32(code)) else panic("it's no surrogate"))
  expect_spelled_out(samples_with_marks(0)[0], characters)
}

// Words a diagnosis for a person to read.

import ./answer { Answer }
import ./backlog { Link }
import ./causes { Cause }
import ./diagnosis { Diagnosis }
import ./escaping { escaped }
import ./problems { Problem }
import ./roots { Obstacle, Root }
import ./snapshot { Event }

// How many items of each list a report shows. It says how many it has left out.
pub type Limit = Int where it >= 1

pub fn write(found: Diagnosis, limit: Limit) -> Text {
  var lines: List<Text> = [headline(found, found.roots.size.with_noun("root cause", "root causes"))]
  if not found.could_progress.is_empty() {
    lines.push("Could still progress: {listed(found.could_progress, limit)}.")
  }

  // The limit is for each cause, so that many roots of one kind can't push out another kind.
  for roots in found.roots.chunks_by(root => root.cause) {
    for root in roots.first_items(limit) {
      lines.push("")
      lines.append(root_lines(root, found.behind(root), limit))
    }

    if roots.size > limit {
      lines.extend(["", "…and {roots.size - limit} more of this kind."])
    }
  }

  text_of(lines)
}

pub fn write_summary(found: Diagnosis, limit: Limit) -> Text {
  outlines = found.outlines()
  var lines: List<Text> = [headline(found, problems_to_fix(outlines.size))]
  for outline in outlines.first_items(limit) {
    lines.push("")
    lines.append(problem_lines(outline.problem(), found.background, limit))
  }

  lines.append(more_to_fix(outlines.size, limit))
  if not found.idle.tasks.is_empty() {
    lines.extend(["", "Idle in the background: {listed(found.idle.tasks, limit)}."])
  }

  text_of(lines)
}

pub fn write_answer(answer: Answer, limit: Limit) -> Text {
  var lines: List<Text> = [status_line(answer)]
  for problem in answer.problems.first_items(limit) {
    (shown, length) = answer.start_of_chain(problem, limit)
    lines.push("")
    lines.append(problem_lines(problem, answer.background, limit))
    lines.append(link_lines("How it stops {answer.task}", shown, length))
  }

  lines.append(more_to_fix(answer.problems.size, limit))
  text_of(lines)
}

// Every line goes through here, so no name in one can forge another.
fn text_of(lines: [Text]) -> Text { lines.map(line => escaped(line)).join("\n") }

fn status_line(answer: Answer) -> Text {
  match answer.status {
    :finished => "{answer.task} has finished."
    :could_progress => "{answer.task} could still progress."
    :stuck => "{answer.task} is stuck, with {problems_to_fix(answer.problems.size)}."
  }
}

fn headline(found: Diagnosis, findings: Str) -> Text {
  if found.stuck.is_empty() { return "No task is stuck for good." }
  "{found.stuck.size.with_noun("task is", "tasks are")} stuck, with {findings}."
}

fn problems_to_fix(count: Size) -> Text { "{count.with_noun("problem", "problems")} to fix" }

fn more_to_fix(count: Size, limit: Limit) -> List<Text> {
  if count > limit { ["", "…and {count - limit} more to fix."] } else { [] }
}

fn root_lines(root: Root, behind: [Link], limit: Limit) -> List<Text> {
  var lines: List<Text> = ["{root.cause.title}: {listed(root.tasks, limit)}"]
  lines.append(detail_lines(root.cause, root.obstacles, root.signals, limit))
  lines.append(link_lines("Stuck behind it", behind.first_items(limit), behind.size))
  lines
}

// The unmarked tasks and their waits come first, so that background tasks can't use up the limit.
fn problem_lines(problem: Problem, background: Set<Text>, limit: Limit) -> List<Text> {
  tasks = unmarked_first(problem.tasks, background)
  obstacles = ordered_obstacles(problem, background, limit)
  var lines: List<Text> = ["{problem_title(problem, limit)}: {listed(tasks, limit)}"]
  lines.append(detail_lines(problem.roots[0].cause, obstacles, merged_signals(problem), limit))
  lines
}

// All the problem's obstacles, starting with those that have an unmarked waiter.
fn ordered_obstacles(problem: Problem, background: Set<Text>, limit: Limit) -> List<Obstacle> {
  var obstacles = problem.roots.flat_map(root => copy root.obstacles)
  obstacles.sort_by_int(obstacle => Int(obstacle.waiters.all(name => background.has(name))))

  // Those past the limit are only counted, so sorting their waiters would be wasted work.
  for edit obstacle in obstacles[..min(limit, obstacles.size)] {
    obstacle.waiters = unmarked_first(obstacle.waiters, background)
  }

  obstacles
}

// The signals of all the problem's roots, oldest first and once each.
fn merged_signals(problem: Problem) -> List<Event> {
  var signals = problem.roots.flat_map(root => copy root.signals)
  signals.sort_by(event => event.sort_key())
  signals.dedup()
  signals
}

fn unmarked_first(take names: List<Text>, background: Set<Text>) -> List<Text> {
  names.sort_by_int(name => Int(background.has(name)))
  names
}

fn problem_title(problem: Problem, limit: Limit) -> Text {
  cause = problem.roots[0].cause
  if not cause.is_abandonment() { return cause.title }
  if problem.culprits.is_empty() { return "Never provided" }
  "Abandoned by {listed(problem.culprits, limit)}"
}

// What goes under the heading of a root or a problem.
fn detail_lines(cause: Cause, obstacles: [Obstacle], signals: [Event], limit: Limit) -> List<Text> {
  var lines = List<Text>()
  if cause == :impossible_wait { lines.push("  It needs more conditions than it awaits.") }
  for obstacle in obstacles.first_items(limit) { lines.push("  {obstacle_line(obstacle, limit)}") }
  if obstacles.size > limit { lines.push("  …and {obstacles.size - limit} more") }

  // The latest signals are the likeliest to matter.
  if not signals.is_empty() { lines.push("  Earlier signals:") }
  if signals.size > limit { lines.push("    …{signals.size - limit} before these") }
  for signal in signals.last_items(limit) { lines.push("    {event_line(signal)}") }
  lines
}

// `shown` has the first links, of `count` in all.
fn link_lines(title: Str, shown: [Link], count: Size) -> List<Text> {
  var lines = List<Text>()
  if count > 0 { lines.push("  {title}:") }
  for link in shown { lines.push("    {link_line(link)}") }
  if count > shown.size { lines.push("    …and {count - shown.size} more") }
  lines
}

fn obstacle_line(obstacle: Obstacle, limit: Limit) -> Text {
  verb = if obstacle.waiters.size == 1 { "waits" } else { "wait" }
  wait = "{listed(obstacle.waiters, limit)} {verb} for {obstacle.condition}"
  if obstacle.condition is :end_of(_) { return wait }

  var reasons = List<Text>()
  if not obstacle.blockers.is_empty() {
    reasons.push("depends on {listed(obstacle.blockers, limit)}")
  }

  if not obstacle.abandoned_by.is_empty() {
    reasons.push("was abandoned by {listed(obstacle.abandoned_by, limit)}")
  }

  if reasons.is_empty() { reasons.push("no task can provide") }
  "{wait}, which {reasons.join(" and ")}"
}

fn link_line(link: Link) -> Text {
  wait = "{link.task} waits for {link.condition}"
  if link.condition is :end_of(_) { wait } else { "{wait}, which depends on {link.blocker}" }
}

fn event_line(event: Event) -> Text {
  "at {event.at}, {event.task} {event.action.name} {event.condition}"
}

fn listed(names: [Text], limit: Limit) -> Text {
  shown = names.first_items(limit).join(", ")
  if names.size > limit { "{shown} and {names.size - limit} more" } else { shown }
}

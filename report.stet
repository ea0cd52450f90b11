// Words a diagnosis for a person to read.

import ./backlog { Link }
import ./diagnosis { Diagnosis, Obstacle, Root }
import ./snapshot { Event }

// How many items of each list a report shows. It says how many it has left out.
pub type Limit = Int where it >= 1

pub fn write(found: Diagnosis, limit: Limit) -> Text {
  var lines: List<Text> = [headline(found)]
  if not found.could_progress.is_empty() {
    lines.push("Could still progress: {listed(found.could_progress, limit)}.")
  }

  // The limit is for each cause, so that many roots of one kind can't push out another kind.
  for roots in found.roots.chunks_by(root => root.cause) {
    for root in roots.first_items(limit) {
      lines.push("")
      lines.append(root_lines(root, found.behind(root), limit))
    }

    if roots.size > limit {
      lines.extend(["", "…and {roots.size - limit} more of this kind."])
    }
  }

  lines.join("\n")
}

fn headline(found: Diagnosis) -> Text {
  if found.stuck.is_empty() { return "No task is stuck for good." }
  tasks = found.stuck.size.with_noun("task is", "tasks are")
  "{tasks} stuck, with {found.roots.size.with_noun("root cause", "root causes")}."
}

fn root_lines(root: Root, behind: [Link], limit: Limit) -> List<Text> {
  var lines: List<Text> = ["{root.cause.title}: {listed(root.tasks, limit)}"]
  if root.cause == :impossible_wait { lines.push("  It needs more conditions than it awaits.") }
  for obstacle in root.obstacles.first_items(limit) {
    lines.push("  {obstacle_line(obstacle, limit)}")
  }

  if root.obstacles.size > limit { lines.push("  …and {root.obstacles.size - limit} more") }

  // The latest signals are the likeliest to matter.
  if not root.signals.is_empty() { lines.push("  Earlier signals:") }
  if root.signals.size > limit { lines.push("    …{root.signals.size - limit} before these") }
  for signal in root.signals.last_items(limit) { lines.push("    {event_line(signal)}") }

  if not behind.is_empty() { lines.push("  Stuck behind it:") }
  for link in behind.first_items(limit) { lines.push("    {link_line(link)}") }
  if behind.size > limit { lines.push("    …and {behind.size - limit} more") }
  lines
}

fn obstacle_line(obstacle: Obstacle, limit: Limit) -> Text {
  verb = if obstacle.waiters.size == 1 { "waits" } else { "wait" }
  wait = "{listed(obstacle.waiters, limit)} {verb} for {obstacle.condition}"
  if obstacle.condition is :end_of(_) { return wait }

  var reasons = List<Text>()
  if not obstacle.blockers.is_empty() {
    reasons.push("depends on {listed(obstacle.blockers, limit)}")
  }

  if not obstacle.abandoned_by.is_empty() {
    reasons.push("was abandoned by {listed(obstacle.abandoned_by, limit)}")
  }

  if reasons.is_empty() { reasons.push("no task can provide") }
  "{wait}, which {reasons.join(" and ")}"
}

fn link_line(link: Link) -> Text {
  wait = "{link.task} waits for {link.condition}"
  if link.condition is :end_of(_) { wait } else { "{wait}, which depends on {link.blocker}" }
}

fn event_line(event: Event) -> Text {
  "at {event.at}, {event.task} {event.action.name} {event.condition}"
}

fn listed(names: [Text], limit: Limit) -> Text {
  shown = names.first_items(limit).join(", ")
  if names.size > limit { "{shown} and {names.size - limit} more" } else { shown }
}

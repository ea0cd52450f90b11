// What a diagnosis says about one task.

import ./backlog { Link }
import ./problems { Problem }
import ./promise { is_chain }
import ./report { Limit }
import ./steps { Trail }

pub type Status = finished | could_progress | stuck

pub type Answer {
  pub readonly task: Text,
  pub readonly status: Status,
  // What to fix to free the task, if it's stuck. Those with shorter chains come first.
  pub readonly problems: List<Problem>,
  trail: Trail,
  // The tasks of the idle problems that the trail reaches, and that the task isn't given.
  left_out: Set<Text>,
  // The stuck tasks that are marked, which come last in the words.
  background: Set<Text>,
}
  claim @trail.starts_at(@task)

Answer is Equal

// The shortest chain of waits from the task to one of the problem's tasks. It's empty if the task
// is one of them, and none for a problem that the task wasn't given.
pub fn Answer.chain_to(self, problem: Problem) -> List<Link>? {
  claim (result is not none) == @problems.has(problem)
  claim if result is some(links) {
    is_chain(links, @task, problem.tasks) and every link in links { @has(link) }
  }

  if problem.is_idle(@left_out) { return none }
  @trail.links_to(try @trail.route_to(problem.tasks))
}

internal spec fn Answer.has(self, link: Link) -> Bool { @trail.has(link) }

// The answer in words, with up to `limit` items of each list.
pub fn Answer.report(self, limit: Limit = 10) -> Text {
  report.write_answer(self, @trail, @background, limit)
}

// No task of the snapshot has the name that was asked about.
pub data UnknownTask { name: Text }

UnknownTask is Shown {
  fn text(self) -> Text { "no task in the snapshot is named {@name}" }
}

internal fn Answer.not_stuck(task: Str, status: Status) -> Answer {
  Answer { task, status, problems: [], trail: Trail(), left_out: Set(), background: Set() }
}

// The trail reaches each of the problems, which are in their usual order.
internal fn Answer.stuck(
  task: Str,
  take problems: List<Problem>,
  take trail: Trail,
  take left_out: Set<Text>,
  take background: Set<Text>,
) -> Answer {
  proved require trail.starts_at(task)
  claim result.task == task and result.status == :stuck and identical(result.trail, old trail)

  var ranked = List<(Size, Problem)>()
  for problem in take problems {
    distance = trail.distance_to(problem.tasks) else panic("the trail reaches each problem")
    ranked.push((distance, problem))
  }

  ranked.sort_by_int(each => each.0)
  var nearest_first = List<Problem>()
  for (_, problem) in take ranked { nearest_first.push(problem) }
  Answer { task, status: :stuck, problems: nearest_first, trail, left_out, background }
}

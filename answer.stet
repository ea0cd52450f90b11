// What a diagnosis says about one task.

import ./backlog { Link }
import ./escaping { escaped }
import ./problems { Problem }
import ./promise { is_chain }
import ./report { Limit }
import ./steps { Trail }

pub type Status = finished | could_progress | stuck

pub type Answer {
  pub readonly task: Text,
  pub readonly status: Status,
  // What to fix to free the task, if it's stuck. Those with shorter chains come first.
  pub readonly problems: List<Problem>,
  // Each label's problems, by their indexes in `problems`, so that finding one needs no search.
  by_label: Map<List<Text>, List<Size>>,
  trail: Trail,
  // The stuck tasks that are marked, which come last in the words.
  internal readonly background: Set<Text>,
}
  claim @trail.starts_at(@task)
  claim is_index(@by_label, @problems)

Answer is Equal

// The shortest chain of waits from the task to one of the problem's tasks. It's empty if the task
// is one of them, and none unless the problem equals one that the task was given.
pub fn Answer.chain_to(self, problem: Problem) -> List<Link>? {
  claim (result is not none) == @problems.has(problem)
  claim if result is some(links) {
    is_chain(links, @task, problem.tasks) and every link in links { @has(link) }
  }

  alike = try @by_label.get(label_of(problem))
  if not alike.any(at => @problems[at] == problem) { return none }
  @trail.links_to(@trail.route_to(problem.tasks))
}

// The first links of the chain to one of the answer's problems, and how many it has in all.
internal fn Answer.start_of_chain(self, problem: Problem, limit: Limit) -> (List<Link>, Size) {
  route = @trail.route_to(problem.tasks)
  (@trail.links_to(route.first_items(limit)), route.size)
}

internal spec fn Answer.has(self, link: Link) -> Bool { @trail.has(link) }

// The answer in words, with up to `limit` items of each list.
pub fn Answer.report(self, limit: Limit = 10) -> Text { report.write_answer(self, limit) }

// No task of the snapshot has the name that was asked about.
pub data UnknownTask { name: Text }

UnknownTask is Shown {
  fn text(self) -> Text { "no task in the snapshot is named {escaped(@name)}" }
}

internal fn Answer.not_stuck(task: Str, status: Status) -> Answer {
  Answer { task, status, problems: [], by_label: Map(), trail: Trail(), background: Set() }
}

// The trail reaches each of the problems, which are in their usual order.
internal fn Answer.stuck(
  task: Str,
  take problems: List<Problem>,
  take trail: Trail,
  take background: Set<Text>,
) -> Answer {
  proved require trail.starts_at(task)
  claim result.task == task and result.status == :stuck and identical(result.trail, old trail)

  var ranked = List<(Size, Problem)>()
  for problem in take problems { ranked.push((trail.distance_to(problem.tasks), problem)) }
  ranked.sort_by_int(each => each.0)
  var nearest_first = List<Problem>()
  for (_, problem) in take ranked { nearest_first.push(problem) }
  by_label = index_of(nearest_first)
  Answer { task, status: :stuck, problems: nearest_first, by_label, trail, background }
}

// A problem's label is the key that an answer looks it up by: its culprits, or its tasks if it has
// none. Few problems of one diagnosis can share a label. No two have a culprit in common, and those
// with none have the same tasks only if their causes differ.
fn label_of(problem: Problem) -> [Text] {
  if problem.culprits.is_empty() { problem.tasks } else { problem.culprits }
}

fn index_of(problems: [Problem]) -> Map<List<Text>, List<Size>> {
  claim is_index(result, problems)

  List.filled_by(problems.size, at => Size(at)).group_by(at => copy label_of(problems[at]))
}

// Whether each problem's index is listed under its label.
spec fn is_index(by_label: Map<List<Text>, List<Size>>, problems: [Problem]) -> Bool {
  every at, problem in problems {
    by_label.get(label_of(problem)) is some(alike) and alike.has(at)
  }
}

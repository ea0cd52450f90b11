// Laws about several calls. This file is only here for its proofs, and users can't import it.

import ./diagnosis { all_are_listed }
import ./hungtest { Answer, Diagnosis, Limit, Link, Problem, Root, Snapshot, explain }
import ./promise {
  are_reorderings, are_valid, is_blamed, is_listed, is_real_wait, lead_to, has_finished, is_chain,
  is_wait_on_stuck, has_no_culprit, times_listed,
}
import ./proofs/reordering { reordering_back, reordering_chain, same_validity }
import ./snapshot { one_flaw_is_first, snapshot_has_one_order }

// A diagnosis, and the links behind each of its roots in turn.
pub data Explanation { found: Diagnosis, chains: List<List<Link>> }

pub fn explain_with_chains(hung: Snapshot) -> Explanation {
  claim succeeds == are_valid(hung.tasks)

  // Every stuck task is in a root group or behind one, and not both.
  claim if succeeds {
    every name in result.found.stuck {
      is_blamed(name, result.found.roots) != any links in result.chains { is_listed(name, links) }
    }
  }

  // The links behind a root are real waits, and their chains end at that root.
  claim if succeeds {
    result.chains.size == result.found.roots.size and every at, links in result.chains {
      lead_to(links, result.found.roots[at].tasks) and every link in links {
        is_real_wait(link, hung.tasks, hung.ready, result.found.stuck)
      }
    }
  }

  found = explain(hung)
  chains = found.roots.map(root => found.behind(root))
  proof all_are_listed(found, chains)
  Explanation { found, chains }
}

// Every root is in exactly one problem, or is spare. Only one with no culprit can be spare.
pub proof fn roots_are_shared_out(found: Diagnosis, root: Root) {
  claim if found.problems() returns problems {
    times_listed(root, problems) + found.spare_roots().count_of(root) == found.roots.count_of(root)
  }

  claim if found.spare_roots().has(root) { has_no_culprit(root) }
}

// A name is refused just if no task has it, and otherwise the task's status is right.
pub fn ask_about(hung: Snapshot, name: Str) -> (Diagnosis, Answer) {
  claim succeeds == (are_valid(hung.tasks) and any task in hung.tasks { task.name == name })
  claim if succeeds {
    (found, answer) = result
    (answer.status == :finished) == has_finished(name, hung.tasks)
      and (answer.status == :stuck) == found.stuck.has(name)
  }

  found = explain(hung)
  answer = found.why(name)
  (found, answer)
}

// A chain leads from the task to one of the problem's tasks, and each link is a wait on a stuck
// task.
pub fn ask_for_chain(hung: Snapshot, name: Str, problem: Problem) -> (Diagnosis, List<Link>?) {
  claim if succeeds and result.1 is some(links) {
    is_chain(links, name, problem.tasks) and every link in links {
      is_wait_on_stuck(link, hung.tasks, hung.ready, result.0.stuck)
    }
  }

  found = explain(hung)
  links = found.why(name).chain_to(problem)
  (found, links)
}

// No order of a snapshot's tasks, conditions, holds, signals, `ready` or `history` changes the
// diagnosis.
pub proof fn order_is_ignored(a: Snapshot, b: Snapshot) {
  require are_reorderings(a, b)
  claim if explain(a) returns first {
    if explain(b) returns second { identical(first, second) }
  }

  if are_valid(a.tasks) { sorts_agree(a, b) }
}

// So it changes neither the problems, nor the answer for any task, nor their words.
pub proof fn answers_ignore_order(a: Snapshot, b: Snapshot, name: Str, limit: Limit) {
  require are_reorderings(a, b)
  claim if explain(a) returns first {
    if explain(b) returns second {
      identical(first.problems(), second.problems())
        and identical(first.spare_roots(), second.spare_roots())
        and first.summary(limit) == second.summary(limit)
        and if first.why(name) returns one {
          if second.why(name) returns other {
            identical(one, other) and one.report(limit) == other.report(limit)
          }
        }
    }
  }

  order_is_ignored(a, b)
}

// Nor does it change whether a snapshot is valid, and so accepted, or what it's refused for.
pub proof fn refusal_ignores_order(a: Snapshot, b: Snapshot) {
  require are_reorderings(a, b)
  claim are_valid(a.tasks) == are_valid(b.tasks)
  claim if explain(a) fails first {
    if explain(b) fails second { first == second }
  }

  // Validity carries over in both directions.
  reordering_back(a, b)
  if are_valid(a.tasks) { same_validity(a.tasks, b.tasks) }
  if are_valid(b.tasks) { same_validity(b.tasks, a.tasks) }  // This is the way back.
  if explain(a) fails first {
    if explain(b) fails second { one_flaw_is_first(a.tasks, b.tasks, first, second) }
  }
}

proof fn sorts_agree(a: Snapshot, b: Snapshot) {
  require are_reorderings(a, b), are_valid(a.tasks)
  claim if a.in_order() returns first {
    if b.in_order() returns second { identical(first, second) }
  }

  if a.in_order() returns first {
    if b.in_order() returns second {
      same_validity(a.tasks, first.tasks)

      // The sorted snapshots are reorderings of each other, by way of a and b.
      reordering_back(a, first)
      reordering_chain(first, a, b)
      reordering_chain(first, b, second)  // This completes the chain.
      snapshot_has_one_order(first, second)
    }
  }
}

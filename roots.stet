// Describes each root group in the snapshot's own names, with its obstacles and their signals.

part proofs/roots

import ./causes { Cause, Group, break_every_hold, have_every_miss, is_sound }
import ./history { History }
import ./promise {
  has_evidence, is_called_missed, is_evident, is_missed_for_good, is_stuck_by_itself,
  leave_nothing_stuck, name_every_miss, shows_missed,
}
import ./snapshot { Condition, Event, Snapshot }
import ./waits { Waits, are_shut }

// A condition that will never be met, and the tasks on each side of it.
pub data Obstacle {
  condition: Condition,
  // The tasks in the root group that await it.
  waiters: List<Text>,
  // The stuck tasks that hold it or could signal it, or whose end it is.
  blockers: List<Text>,
  // The finished tasks that hold it or could have signaled it.
  abandoned_by: List<Text>,
}

// One cause of a hang, and the tasks that it stops directly. A task with two causes is in two
// groups.
pub data Root {
  cause: Cause,
  tasks: List<Text>,
  obstacles: List<Obstacle>,
  // The history's signals and broadcasts of the obstacles' conditions, oldest first.
  signals: List<Event>,
}

// The tasks that have a part in meeting a condition, and will never play it.
pub data Providers { stuck: List<Size>, finished: List<Size> }

// The providers of each condition that's an obstacle of one of the groups. Many groups can await
// one condition, so its providers are gone through just once.
pub fn providers_for(waits: Waits, groups: [Group]) -> Map<Size, Providers> {
  var providers = Map<Size, Providers>()
  for group in groups {
    for condition, _ in group.waiters {
      if providers.has(condition) { continue }
      providers[condition] = Providers {
        stuck: waits.blockers(condition),
        finished: waits.finished_providers(condition),
      }
    }
  }

  providers
}

pub fn describe_root(
  waits: Waits,
  history: History,
  providers: Map<Size, Providers>,
  group: Group,
) -> Root {
  claim describes(result, group, waits) and has_obstacles(result, group, waits)

  obstacles = group.waiters.entry_list().sorted_by(entry => entry.key).map(entry => Obstacle {
    condition: waits.condition(entry.key),
    waiters: waits.names(entry.value),
    blockers: waits.names(providers[entry.key].stuck),
    abandoned_by: waits.names(providers[entry.key].finished),
  })

  signals = history.signals_of(obstacles.map(obstacle => obstacle.condition))
  Root { cause: group.cause, tasks: waits.names(group.members), obstacles, signals }
}

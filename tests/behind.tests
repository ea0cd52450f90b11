// Which tasks are merely behind each root group.

import hungtest { Link }
import ./helpers { awaits, diagnose, names_behind, task }

test "the tasks behind a root come nearest first, each by its shortest chain" {
  found = diagnose([
    task("root", awaits(:message("jobs")), holds: ["state"]),
    task("near", awaits(:lock("state"))),
    task("far", awaits(:end_of("near"))),
    task("both", :all_of([:end_of("far"), :end_of("root")])),
  ])

  expect found.behind(found.roots[0]) == [
    Link { task: "both", condition: :end_of("root"), blocker: "root" },
    Link { task: "near", condition: :lock("state"), blocker: "root" },
    Link { task: "far", condition: :end_of("near"), blocker: "near" },
  ]
}

test "a task can be behind several roots" {
  found = diagnose([
    task("a", awaits(:message("x"))),
    task("b", awaits(:message("y"))),
    task("main", :all_of([:end_of("a"), :end_of("b")])),
  ])

  expect names_behind(found) == [["main"], ["main"]]
}

test "a chain stops at the first root that it reaches" {
  found = diagnose([
    task("a", awaits(:message("x"))),
    task("b", :all_of([:message("y"), :end_of("a")])),
    task("main", awaits(:end_of("b"))),
  ])

  expect names_behind(found) == [[], ["main"]]
}

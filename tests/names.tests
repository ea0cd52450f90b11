// A name can't add lines to the words, or send codes to a terminal.

import hungtest { BadSnapshot, Event, Snapshot, Task, UnknownTask, explain }
import ./helpers { awaits, diagnose, task }

const forgery = "a\nDeadlock: z"

test "a line break and an escape code are spelled out, and the values keep them" {
  found = diagnose([task(forgery, awaits(:message("\u{1b}[2J")))])
  expect found.stuck == [forgery]
  expect found.roots[0].obstacles[0].condition == :message("\u{1b}[2J")
  expect found.summary().lines() == [
    "1 task is stuck, with 1 problem to fix.",
    "",
    `Never provided: a\x0aDeadlock: z`,
    `  a\x0aDeadlock: z waits for a message on \x1b[2J, which no task can provide`,
  ]
}

test "a refusal spells out a line break in a name" {
  twins = [task(forgery, :running), task(forgery, :running)]
  expect explain(Snapshot { tasks: twins }) fails :duplicate_task(forgery)
  expect "{BadSnapshot.duplicate_task(forgery)}" == `more than one task is named a\x0aDeadlock: z`
  expect "{UnknownTask { name: forgery }}" == `no task in the snapshot is named a\x0aDeadlock: z`
}

test "a backslash and an accent in a name stay as they are" {
  expect diagnose([task(`é\n`, :finished)]).why(`é\n`).report() == `é\n has finished.`
}

test "names are compared and sorted as they really are" {
  found = diagnose([task(`\x0a`, :running), task("A", :running), task("\n", :running)])
  expect found.could_progress == ["\n", "A", `\x0a`]
  expect found.report().ends_with(`Could still progress: \x0a, A, \x0a.`)
}

test "a task's answer spells out the control characters in its signals and its chain" {
  tasks = [task("t\t", awaits(:end_of("w"))), task("w", awaits(:wake_up("go\u{7f}")))]
  history = [Event { at: 1, task: "p\u{9f}", action: :broadcast, condition: :wake_up("go\u{7f}") }]
  expect explain(Snapshot { tasks, history }).why("t\t").report().lines() == [
    `t\x09 is stuck, with 1 problem to fix.`,
    "",
    "Missed wake-up: w",
    `  w waits for the wake-up go\x7f, which no task can provide`,
    "  Earlier signals:",
    `    at 1, p\x9f broadcast the wake-up go\x7f`,
    `  How it stops t\x09:`,
    `    t\x09 waits for the end of w`,
  ]
}

fn refusal_words(take tasks: List<Task>) -> Text? {
  _ = diagnose(tasks) catch flaw { return "{flaw}" }
  none
}

test "a refusal words the first flaw that's left, with its control characters spelled out" {
  a = task("a", awaits(:end_of("x\r")), could_signal: [:end_of("a"), :lock("z\r")])
  b = task("b", :running)
  expect refusal_words([a, b, b]) == "more than one task is named b"
  expect refusal_words([a, b]) == `a task awaits the end of x\x0d, which isn't in the snapshot`
  expect refusal_words([Task { ..a, state: :running }, b])
    == `the lock z\x0d can't be listed in could_signal`
}

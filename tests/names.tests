// A name can't add lines to the words, or send codes to a terminal.

import hungtest { BadSnapshot, Snapshot, UnknownTask, explain }
import ./helpers { awaits, diagnose, task }

const forgery = "a\nDeadlock: z"

test "a line break and an escape code are spelled out, and the values keep them" {
  found = diagnose([task(forgery, awaits(:message("\u{1b}[2J")))])
  expect found.stuck == [forgery]
  expect found.roots[0].obstacles[0].condition == :message("\u{1b}[2J")
  expect found.summary().lines() == [
    "1 task is stuck, with 1 problem to fix.",
    "",
    `Never provided: a\x0aDeadlock: z`,
    `  a\x0aDeadlock: z waits for a message on \x1b[2J, which no task can provide`,
  ]
}

test "a refusal spells them out too" {
  twins = [task(forgery, :running), task(forgery, :running)]
  expect explain(Snapshot { tasks: twins }) fails :duplicate_task(forgery)
  expect "{BadSnapshot.duplicate_task(forgery)}" == `more than one task is named a\x0aDeadlock: z`
  expect "{UnknownTask { name: forgery }}" == `no task in the snapshot is named a\x0aDeadlock: z`
}

test "a backslash and an accent stay as they are" {
  expect diagnose([task(`é\n`, :finished)]).why(`é\n`).report() == `é\n has finished.`
}

test "names are compared and sorted as they really are" {
  found = diagnose([task(`\x0a`, :running), task("A", :running), task("\n", :running)])
  expect found.could_progress == ["\n", "A", `\x0a`]
  expect found.report().ends_with(`Could still progress: \x0a, A, \x0a.`)
}

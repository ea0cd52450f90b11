// What a diagnosis says about one task.

pub type Status = finished | could_progress | stuck

pub type Answer { pub readonly task: Text, pub readonly status: Status }

Answer is Equal

// No task of the snapshot has the name that was asked about.
pub data UnknownTask { name: Text }

UnknownTask is Shown {
  fn text(self) -> Text { "no task in the snapshot is named {@name}" }
}

internal fn Answer.of(task: Str, status: Status) -> Answer { Answer { task, status } }

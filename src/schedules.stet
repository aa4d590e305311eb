// When each checker may start.
import ./conditions { CheckerId }
import ./policies { Checker }

// How far a checker is from starting. One that doesn't want a file is ready as its turn comes.
pub type Stage =
  | before_turn  // One that it comes after is still needed.
  | awaits_upload(deadline: MonotonicTime)
  | awaits_file  // The upload has ended, and is yet to be copied for it.
  | ready(file: Text?)
  | done  // It has been started, or never will be.

pub type Schedule { pub readonly stages: List<Stage> }

pub fn Schedule.new(checker_count: Size) -> Schedule {
  Schedule { stages: List.filled(checker_count, Stage.before_turn) }
}

// Drops the checkers that are no longer needed, and moves on those whose turn that brings.
pub fn Schedule.give_turns(
  edit self,
  checkers: [Checker],
  is_needed: [Bool],
  is_whole: Bool,
  now: MonotonicTime,
) {
  for id, edit stage in @stages {
    if not is_needed[id] {
      stage = :done
    } else if stage is :before_turn and not checkers[id].after.any(listed => is_needed[listed]) {
      stage = match checkers[id].file_wait {
        none => :ready(none)
        some(_) if is_whole => :awaits_file
        some(limit) => :awaits_upload(now + limit)
      }
    }
  }
}

// Ends the waits for the upload that are over, and returns the checkers for which it's too late.
pub fn Schedule.end_waits(edit self, is_whole: Bool, now: MonotonicTime) -> List<CheckerId> {
  var overdue = List<CheckerId>()
  for id, edit stage in @stages {
    :awaits_upload(deadline) = stage else continue
    if is_whole and now <= deadline {
      stage = :awaits_file
    } else if now >= deadline {
      stage = :done
      overdue.push(id)
    }
  }

  overdue
}

// Returns none if nobody is waiting for the upload to end.
pub fn Schedule.next_deadline(self) -> MonotonicTime? {
  @stages.filter_map(stage => if stage is :awaits_upload(deadline) { deadline } else { none }).min()
}

pub fn Schedule.first_awaiting_file(self) -> CheckerId? {
  @stages.find_where(stage => stage is :awaits_file)
}

pub fn Schedule.give_file(edit self, id: CheckerId, path: Text) { @stages[id] = :ready(path) }

pub fn Schedule.first_ready(self) -> CheckerId? { @stages.find_where(stage => stage is :ready(_)) }

// Returns the checker's file, if it has one.
pub fn Schedule.mark_started(edit self, id: CheckerId) -> Text? {
  :ready(file) = replace(edit @stages[id], :done) else panic("only a ready checker is started")
  file
}

// When each checker may start.
import ./conditions { CheckerId }
import ./policies { Checker }

// How far a checker is from starting.
pub type Stage =
  | before_turn  // One that it comes after is still needed.
  | ready
  | done  // It has been started, or never will be.

pub type Schedule { pub readonly stages: List<Stage> }

pub fn Schedule.new(checker_count: Size) -> Schedule {
  Schedule { stages: List.filled(checker_count, Stage.before_turn) }
}

// Drops the checkers that are no longer needed, and moves on those whose turn that brings.
pub fn Schedule.give_turns(edit self, checkers: [Checker], is_needed: [Bool]) {
  for id, edit stage in @stages {
    if not is_needed[id] {
      stage = :done
    } else if stage is :before_turn and not checkers[id].after.any(listed => is_needed[listed]) {
      stage = :ready
    }
  }
}

pub fn Schedule.first_ready(self) -> CheckerId? { @stages.find_where(stage => stage is :ready) }

pub fn Schedule.mark_started(edit self, id: CheckerId) { @stages[id] = :done }

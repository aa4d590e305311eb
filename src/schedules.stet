// When each checker may start.
import ./conditions { CheckerId }
import ./policies { Checker }

// How far a checker is from starting. One that doesn't want a file is ready as its turn comes.
pub type Stage =
  | before_turn  // One that it comes after is still needed.
  | awaits_upload(deadline: MonotonicTime)
  | awaits_file  // The upload has ended, and is yet to be copied for it.
  | ready(file: Text?)
  | done  // It has been started, or isn't going to be.

pub type Schedule { pub readonly stages: List<Stage> }

// Whether each one that the checker comes after has answered or been dismissed.
pub spec fn has_turn(checker: Checker, is_needed: [Bool]) -> Bool {
  every listed in checker.after { listed < is_needed.size and not is_needed[listed] }
}

// Whether a checker is only this far along with reason, and isn't kept waiting for its turn.
spec fn is_due(stage: Stage, checker: Checker, is_needed: [Bool], is_whole: Bool) -> Bool {
  spec wants_file = checker.file_wait is not none
  match stage {
    :before_turn => not has_turn(checker, is_needed)
    :awaits_upload(_) => has_turn(checker, is_needed) and wants_file
    :awaits_file | :ready(some(_)) => has_turn(checker, is_needed) and wants_file and is_whole
    :ready(none) => has_turn(checker, is_needed) and not wants_file
    :done => true
  }
}

// Whether every stage is as it should be, and no checker that isn't needed is still to start.
pub spec fn Schedule.fits(self, checkers: [Checker], is_needed: [Bool], is_whole: Bool) -> Bool {
  @stages.size == checkers.size and is_needed.size == checkers.size and every id, stage in @stages {
    is_due(stage, checkers[id], is_needed, is_whole) and (is_needed[id] or stage is :done)
  }
}

pub fn Schedule.new(
  checkers: [Checker],
  is_needed: [Bool],
  is_whole: Bool,
  now: MonotonicTime,
) -> Schedule {
  proved require is_needed.size == checkers.size

  claim result.fits(checkers, is_needed, is_whole)
  claim every id, stage in result.stages { not is_needed[id] or stage is not :done }

  var schedule = Schedule { stages: List.filled(checkers.size, Stage.before_turn) }
  schedule.give_turns(checkers, is_needed, is_whole, now)
  schedule
}

// Drops the checkers that are no longer needed, and moves on those whose turn that brings.
pub fn Schedule.give_turns(
  edit self,
  checkers: [Checker],
  is_needed: [Bool],
  is_whole: Bool,
  now: MonotonicTime,
) {
  proved require @stages.size == checkers.size and is_needed.size == checkers.size

  claim @stages.size == checkers.size
  claim every id, stage in @stages {
    if not is_needed[id] {
      stage is :done
    } else if (old @stages)[id] is :before_turn {
      stage is not :done and is_due(stage, checkers[id], is_needed, is_whole)
    } else {
      stage == (old @stages)[id]
    }
  }

  // A wait for the upload runs from the checker's turn, and is only for one that hasn't ended.
  claim every id, stage in @stages {
    if (old @stages)[id] is :before_turn and stage is :awaits_upload(deadline) {
      not is_whole and checkers[id].file_wait is some(limit) and deadline == now + limit
    }
  }

  for id, edit stage in @stages {
    if not is_needed[id] {
      stage = :done
    } else if stage is :before_turn and not checkers[id].after.any(listed => is_needed[listed]) {
      stage = match checkers[id].file_wait {
        none => :ready(none)
        some(_) if is_whole => :awaits_file
        some(limit) => :awaits_upload(now + limit)
      }
    }
  }
}

// Puts a checker back in line for another try. It has had its turn, so it only awaits any new file.
pub fn Schedule.repeat(
  edit self,
  id: CheckerId,
  checkers: [Checker],
  is_needed: [Bool],
  is_whole: Bool,
  now: MonotonicTime,
) {
  proved require @fits(checkers, is_needed, is_whole) and id < checkers.size

  claim @fits(checkers, is_needed, is_whole)
  claim every other, stage in @stages { other == id or stage == (old @stages)[other] }
  claim not is_needed[id] or @stages[id] is not :done

  @stages[id] = :before_turn
  @give_turns(checkers, is_needed, is_whole, now)
}

// Ends the waits for the upload that are over, and returns the checkers for which it's too late.
pub fn Schedule.end_waits(edit self, is_whole: Bool, now: MonotonicTime) -> List<CheckerId> {
  claim @stages.size == (old @stages).size
  claim every id in result { id < @stages.size }
  claim every id, stage in @stages {
    if (old @stages)[id] is :awaits_upload(deadline) and (is_whole or now >= deadline) {
      spec is_in_time = is_whole and now <= deadline
      stage == (if is_in_time { Stage.awaits_file } else { Stage.done })
        and result.has(id) == not is_in_time
    } else {
      stage == (old @stages)[id] and not result.has(id)
    }
  }

  var overdue = List<CheckerId>()
  for id, edit stage in @stages {
    :awaits_upload(deadline) = stage else continue
    if is_whole and now <= deadline {
      stage = :awaits_file
    } else if now >= deadline {
      stage = :done
      overdue.push(id)
    }
  }

  overdue
}

// Returns none if nobody is waiting for the upload to end.
pub fn Schedule.next_deadline(self) -> MonotonicTime? {
  @stages.filter_map(stage => if stage is :awaits_upload(deadline) { deadline } else { none }).min()
}

pub fn Schedule.first_awaiting_file(self) -> CheckerId? {
  @stages.find_where(stage => stage is :awaits_file)
}

pub fn Schedule.give_file(edit self, id: CheckerId, path: Text) { @stages[id] = :ready(path) }

pub fn Schedule.first_ready(self) -> CheckerId? { @stages.find_where(stage => stage is :ready(_)) }

// Returns the checker's file, if it has one.
pub fn Schedule.mark_started(edit self, id: CheckerId) -> Text? {
  :ready(file) = replace(edit @stages[id], :done) else panic("only a ready checker is started")
  file
}

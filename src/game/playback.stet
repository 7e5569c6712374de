// Watching the two robots: their runs, the mark, and moving between steps and rooms.
part of game

// The two robots in the room that's being studied. There's no ghost until it has a habit, and no
// mark until the player has watched as far as the first disagreement.
pub data Runs { vacuum: Trail, ghost: Trail?, mark: StepIndex? }

// These are worked out again for every frame, so they can't be out of date.
pub fn Game.runs(self) -> Runs {
  claim if result.ghost is some(ghost) {
    match result.mark {
      some(at) => robot.agree_before(result.vacuum, ghost, at)
        and not robot.agree_before(result.vacuum, ghost, at + 1)
      none => robot.agree_before(result.vacuum, ghost, @study.watched + 1)
    }
  } else {
    result.mark is none
  }

  // Nothing is marked beyond the steps that have been watched.
  claim if result.mark is some(at) { at <= @study.watched }

  // The screen explains a mark by the two turns, under one set of lamps.
  claim if result.mark is some(at) and result.ghost is some(ghost) {
    ghost[at].senses == result.vacuum[at].senses and ghost[at].turn != result.vacuum[at].turn
  }

  // The ghost has all of the player's habits, and meets the same room and box as the vacuum.
  claim result.vacuum == @puzzle.vacuum_trail(@study)
  claim (result.ghost is none) == @habits_on_screen().is_empty()
  claim if result.ghost is some(ghost) {
    rulebook.is_obeyed(ghost, @study.room, @study.boxes, @habits_on_screen())
  }

  vacuum = @puzzle.vacuum_trail(@study)
  habits = @ghost_habits()
  if habits.is_empty() { return Runs { vacuum, ghost: none, mark: none } }

  ghost = drive(@study.room, @study.boxes, habits)
  mark = if first_disagreement(vacuum, ghost) is some(at) and at <= @study.watched {
    proof puzzle.a_ghost_leaves_by_a_turn(@puzzle, @study, habits, at)
    some(at)
  } else {
    none
  }

  Runs { vacuum, ghost, mark }
}

pub fn Game.tick(edit self) {
  // No step is skipped, and playing pauses at the first disagreement and at the end.
  claim @study.now == min(old @study.now + 1, last_step)
  claim @study.watched == max(old @study.watched, @study.now)
  claim @is_playing == (old @is_playing and @study.now < last_step and @runs().mark != @study.now)

  @study.step_forward()
  if @study.is_at_end() or @runs().mark == @study.now { @is_playing = false }
}

pub fn Game.play_or_pause(edit self) {
  @is_playing = not @is_playing
  if @is_playing and @study.is_at_end() { @study.go_to(0) }
}

pub fn Game.pause_at(edit self, step: StepIndex) {
  @is_playing = false
  @study.go_to(step)
}

pub fn Game.go_to_mark(edit self) {
  if @runs().mark is some(at) { @pause_at(at) }
}

pub fn Game.step_forward(edit self) {
  @is_playing = false
  @study.step_forward()
}

pub fn Game.step_back(edit self) {
  @is_playing = false
  @study.step_back()
}

pub fn Game.next_room(edit self) {
  @shelved.push(Frozen.of(@study))
  @study = @shelved.remove(0).into_owned()
  @is_playing = false
}

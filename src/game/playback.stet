// Watching the two robots: their runs, the mark, and moving between steps and rooms.
part of game

// The two robots in the room that's being studied. There's no ghost until it has a habit, and no
// mark until the player has watched as far as the first disagreement.
pub data Runs { vacuum: Trail, ghost: Trail?, mark: StepIndex? }

// These are worked out again for every frame, so they can't be out of date.
pub fn Game.runs(self) -> Runs {
  claim if result.ghost is some(ghost) {
    match result.mark {
      some(at) => robot.agree_before(result.vacuum, ghost, at)
        and not robot.agree_before(result.vacuum, ghost, at + 1)
      none => robot.agree_before(result.vacuum, ghost, @rooms.shown.watched + 1)
    }
  } else {
    result.mark is none
  }

  // Nothing is marked beyond the steps that have been watched.
  claim if result.mark is some(at) { at <= @rooms.shown.watched }

  // The screen explains a mark by the two turns, under one set of lamps.
  claim if result.mark is some(at) and result.ghost is some(ghost) {
    ghost[at].senses == result.vacuum[at].senses and ghost[at].turn != result.vacuum[at].turn
  }

  // The ghost has all of the player's habits, and meets the same room and box as the vacuum.
  claim result.vacuum == @puzzle.vacuum_trail(@rooms.shown)
  claim (result.ghost is none) == @habits_on_screen().is_empty()
  claim if result.ghost is some(ghost) {
    rulebook.is_obeyed(ghost, @rooms.shown.room, @rooms.shown.boxes, @habits_on_screen())
  }

  vacuum = @puzzle.vacuum_trail(@rooms.shown)
  habits = @ghost_habits()
  if habits.is_empty() { return Runs { vacuum, ghost: none, mark: none } }

  ghost = drive(@rooms.shown.room, @rooms.shown.boxes, habits)
  mark = if first_disagreement(vacuum, ghost) is some(at) and at <= @rooms.shown.watched {
    proof puzzle.a_ghost_leaves_by_a_turn(@puzzle, @rooms.shown, habits, at)
    some(at)
  } else {
    none
  }

  Runs { vacuum, ghost, mark }
}

pub fn Game.tick(edit self) {
  // No step is skipped, and playing pauses at the first disagreement and at the end.
  claim @rooms.shown.now == min(old @rooms.shown.now + 1, last_step)
  claim @rooms.shown.watched == max(old @rooms.shown.watched, @rooms.shown.now)
  claim @is_playing
    == (old @is_playing and @rooms.shown.now < last_step and @runs().mark != @rooms.shown.now)

  @rooms.shown.step_forward()
  if @rooms.shown.is_at_end() or @runs().mark == @rooms.shown.now { @is_playing = false }
}

pub fn Game.play_or_pause(edit self) {
  @is_playing = not @is_playing
  if @is_playing and @rooms.shown.is_at_end() { @rooms.shown.go_to(0) }
}

pub fn Game.pause_at(edit self, step: StepIndex) {
  @is_playing = false
  @rooms.shown.go_to(step)
}

pub fn Game.go_to_mark(edit self) {
  if @runs().mark is some(at) { @pause_at(at) }
}

pub fn Game.step_forward(edit self) {
  @is_playing = false
  @rooms.shown.step_forward()
}

pub fn Game.step_back(edit self) {
  @is_playing = false
  @rooms.shown.step_back()
}

pub fn Game.next_room(edit self) {
  @rooms.show_next()
  @is_playing = false
}

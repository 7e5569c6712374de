// Taking a test, and acting it out. Its verdict is known before the robots set off.
part of game

pub fn Game.start_test(edit self) {
  claim @is_recorded(old self, is_move: true)
  claim @guess == old @guess and @mode is :testing(_, 0)
  claim @puzzle.has_same_secret(old @puzzle)

  // The test counts at once, but the stars on the screen don't give it away.
  claim @puzzle.tests_taken == old @puzzle.tests_taken + 1
  claim @stars_on_screen() == (old @puzzle).stars()
  claim if @mode is :testing(trial, _) {
    every place in trial.rooms { @puzzle.has_dealt(place) }
  }

  // All of the player's habits are judged, in three new rooms, and only a pass solves the case.
  claim if @mode is :testing(trial, _) {
    trial.rooms.size == 3
      and (every place in trial.rooms { not (old @puzzle).has_dealt(place) })
      and (trial.verdict is :passed)
        == (every place in trial.rooms { (old @puzzle).is_matched_in(place, @guess.habits) })
      and @puzzle.status == if trial.verdict is :passed { :solved } else { old @puzzle.status }
  }

  @history.push(Frozen.of(@undo_point(:test_still_counts)))
  trial = @puzzle.take_test(@guess.habits)
  @rooms.shelve()
  @enter_test_room(trial, 0)
}

fn Game.enter_test_room(edit self, trial: Trial, at: Size) {
  @rooms.shown =
    Study.new("Test {@puzzle.tests_taken}, room {at + 1} of {test_room_count}", trial.rooms[at])
  @mode = :testing(trial, at)
  @is_playing = true
}

pub fn Game.tick_test(edit self, trial: Trial, at: Size) {
  claim @puzzle == old @puzzle

  if (at, @rooms.shown.now) == end_of(trial) {
    @finish_test(trial)
  } else if @rooms.shown.is_at_end() {
    @enter_test_room(trial, at + 1)
  } else {
    @rooms.shown.step_forward()
  }
}

pub fn Game.finish_test(edit self, trial: Trial) {
  claim @puzzle == old @puzzle
  claim match trial.verdict {
    :passed => @mode is :case_closed
    :failed(at, step) =>
      @mode is :test_failed and @rooms.shown.room == trial.rooms[at] and @rooms.shown.now == step
  }

  (at, step) = end_of(trial)
  @enter_test_room(trial, at)
  @pause_at(step)
  @mode = if trial.verdict is :passed { :case_closed } else { :test_failed }
}

// Returns the room and the step at which a test stops.
fn end_of(trial: Trial) -> (Size, StepIndex) {
  match trial.verdict {
    :passed => (test_room_count - 1, last_step)
    :failed(at, step) => (at, step)
  }
}

// The stars mustn't give away a test that's still being acted out.
pub fn Game.stars_on_screen(self) -> Stars {
  if @mode is :testing(_, _) { @puzzle.stars_before_last_test() } else { @puzzle.stars() }
}

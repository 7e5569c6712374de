// What's saved of a game, and coming back to it. src/casebook.stet keeps it in a file.
part of game

// All that a casebook holds. It has the rooms themselves, and the generator that deals the next
// ones, so the tests go on as if the player had never left.
pub type Progress {
  seed: u32,
  earlier_cases: List<ClosedCase>,
  puzzle: Puzzle,
  // Casebooks keep the player's rooms as these two fields, which `rooms` puts together.
  study: Study,
  shelved: List<Study>,
  guess: Guess,
  is_at_failed_test: Bool,
  // A casebook from before this was kept doesn't open on the help.
  is_help_unread: Bool = false,
}
  // This one is run, on each casebook that's read, so it can't use the spec that `Game` claims.
  claim @puzzle.passes_box_check(@study)
    and every other in @shelved { @puzzle.passes_box_check(other) }

pub Progress is Bytes { is_saved = true }

fn Progress.rooms(self) -> PlayerRooms {
  PlayerRooms { shown: @study, shelved: @shelved.map(other => Frozen.of(other)) }
}

// A test that's being acted out is kept as its result. A menu, an aim or a question isn't kept.
pub fn Game.progress(self) -> Progress {
  claim @has_work_of(result) and result.is_help_unread == @is_help_unread
  claim match @mode {
    :testing(trial, _) => match trial.verdict {
      :passed => not result.is_at_failed_test
      :failed(at, step) => result.is_at_failed_test
        and result.study.room == trial.rooms[at]
        and result.study.now == step
    }
    else => result.study == @rooms.shown
  }

  var settled = copy self
  if @mode is :testing(trial, _) { settled.finish_test(trial) }
  Progress {
    seed: settled.seed,
    earlier_cases: settled.earlier_cases,
    puzzle: settled.puzzle,
    study: settled.rooms.shown,
    shelved: settled.rooms.shelved.map(other => copy other.value),
    guess: settled.guess,
    is_at_failed_test: settled.mode is :test_failed,
    is_help_unread: @is_help_unread,
  }
}

pub fn Game.come_back_to(take kept: Progress) -> Game {
  claim result.has_work_of(kept) and result.rooms.shown == kept.study and not result.is_playing
  claim result.stars_on_screen() == kept.puzzle.stars() and result.history.is_empty()
  claim result.is_help_unread == kept.is_help_unread
  claim if kept.is_help_unread {
    result.mode is :reading_help
  } else if kept.is_at_failed_test {
    result.mode is :test_failed
  } else if kept.puzzle.status is :open {
    result.mode is :watching
  } else {
    result.mode is :case_closed
  }

  var state = Game {
    seed: kept.seed,
    is_practice: false,
    earlier_cases: kept.earlier_cases,
    puzzle: kept.puzzle,
    rooms: kept.rooms(),
    guess: kept.guess,
    is_playing: false,
  }

  if kept.is_at_failed_test { state.mode = :test_failed } else { state.back_to_case() }
  if kept.is_help_unread { state.begin_on_help() }
  state
}

// The case, with its secret, rooms, tests and hints, is the same, and so are the record, the habits
// and the rooms that aren't on the screen.
pub spec fn Game.has_work_of(self, kept: Progress) -> Bool {
  @seed == kept.seed
    and @puzzle == kept.puzzle
    and @earlier_cases == kept.earlier_cases
    and @guess == kept.guess
    and @rooms.shelved.map(other => other.value) == kept.shelved
}

// Compares all but what a game may forget if it's killed. It goes by their bytes, since `==` can't
// see into a puzzle's generator.
pub fn Progress.has_same_work(self, other: Progress) -> Bool {
  bytes.encode(@unwatched()) == bytes.encode(other.unwatched())
}

fn Progress.unwatched(self) -> Progress { Progress { ..self, study: @study.unwatched() } }

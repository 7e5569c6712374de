// The state of the interface, and what the player can do to it. It knows nothing about the screen.
import bytes { Bytes }
import ./guess { Guess, Menu }
import ./habit { Habit }
import ./level { CaseNumber }
import ./puzzle { ClosedCase, Hint, Puzzle, Trial, test_room_count }
import ./robot { StepIndex, Trail, drive, first_disagreement, last_step }
import ./room { Room, Spot }
import ./rulebook
import ./stars { Stars }
import ./study { Study }

part game/progress, game/undo

pub type Mode =
  | reading_help
  | watching
  | picking(Menu)
  | aiming(Spot)
  | testing(Trial, room: Size)  // The verdict is in, and the robots are acting it out.
  | test_failed
  | reading_hints  // Another is on offer, if there's one left.
  | given_hint(Hint)
  | giving_up
  | case_closed
  | reading_casebook

pub type Game {
  pub readonly seed: u32,
  pub readonly is_practice: Bool,
  // The cases before this one, oldest first.
  pub readonly earlier_cases: List<ClosedCase> = [],
  pub readonly puzzle: Puzzle,
  pub readonly study: Study,
  // The player's other rooms: their home, and each one where a test failed. They're frozen so that
  // a copy of the list is cheap.
  pub readonly shelved: List<Frozen<Study>> = [],
  pub readonly guess: Guess = Guess.new(),
  pub mode: Mode = :watching,
  // The player hasn't yet closed the help that the game began on.
  pub readonly is_help_unread: Bool = false,
  pub notice: Notice? = none,
  pub readonly is_playing: Bool = true,
  // How things stood before each move in this case and this sitting, oldest first. The whole game
  // is copied for every key, so these are frozen too.
  pub readonly history: List<Frozen<UndoPoint>> = [],
}
  // This holds however often the player rewinds, moves the box or changes rooms.
  claim @puzzle.is_box_fair(@study) and every other in @shelved { @puzzle.is_box_fair(other.value) }
  claim every before in @history { before.has_fair_boxes(@puzzle) }
  // Looking around isn't a move, and changes no habit.
  claim every pub method except [
    keep_habit,
    erase_habit,
    raise_habit,
    drop_box,
    remove_box,
    start_test,
    take_hint,
    take_back,
    next_case,
  ] {
    @history == old @history and @guess.habits == old @guess.habits
  }

pub fn Game.new(seed: u32, number: CaseNumber, is_practice: Bool) -> Game {
  dealt = Puzzle.new(seed, number)
  Game { seed, is_practice, puzzle: dealt, study: Study.new("Home", dealt.home) }
}

pub fn Game.begin_on_help(edit self) {
  @is_help_unread = true
  @mode = :reading_help
}

pub fn Game.close_help(edit self) {
  @is_help_unread = false
  @back_to_case()
}

// The two robots in the room that's being studied. There's no ghost until it has a habit, and no
// mark until the player has watched as far as the first disagreement.
pub data Runs { vacuum: Trail, ghost: Trail?, mark: StepIndex? }

// These are worked out again for every frame, so they can't be out of date.
pub fn Game.runs(self) -> Runs {
  claim if result.ghost is some(ghost) {
    match result.mark {
      some(at) => robot.agree_before(result.vacuum, ghost, at)
        and not robot.agree_before(result.vacuum, ghost, at + 1)
      none => robot.agree_before(result.vacuum, ghost, @study.watched + 1)
    }
  } else {
    result.mark is none
  }

  // Nothing is marked beyond the steps that have been watched.
  claim if result.mark is some(at) { at <= @study.watched }

  // The screen explains a mark by the two turns, under one set of lamps.
  claim if result.mark is some(at) and result.ghost is some(ghost) {
    ghost[at].senses == result.vacuum[at].senses and ghost[at].turn != result.vacuum[at].turn
  }

  // The ghost has all of the player's habits, and meets the same room and box as the vacuum.
  claim result.vacuum == @puzzle.vacuum_trail(@study)
  claim (result.ghost is none) == @habits_on_screen().is_empty()
  claim if result.ghost is some(ghost) {
    rulebook.is_obeyed(ghost, @study.room, @study.boxes, @habits_on_screen())
  }

  vacuum = @puzzle.vacuum_trail(@study)
  habits = @ghost_habits()
  if habits.is_empty() { return Runs { vacuum, ghost: none, mark: none } }

  ghost = drive(@study.room, @study.boxes, habits)
  mark = if first_disagreement(vacuum, ghost) is some(at) and at <= @study.watched {
    proof puzzle.a_ghost_leaves_by_a_turn(@puzzle, @study, habits, at)
    some(at)
  } else {
    none
  }

  Runs { vacuum, ghost, mark }
}

// These are the player's habits, with the menu's in the selected slot while it's open.
pub spec fn Game.habits_on_screen(self) -> [Habit] {
  :picking(menu) = @mode else return @guess.habits
  after = min(@guess.selected + 1, @guess.habits.size)
  @guess.habits[..@guess.selected] + [menu.draft] + @guess.habits[after..]
}

// The ghost tries out the menu's habit before it's kept.
fn Game.ghost_habits(self) -> List<Habit> {
  claim result == @habits_on_screen()

  var tried = copy @guess
  if @mode is :picking(menu) { tried.set(menu.draft) }
  tried.habits
}

pub fn Game.tick(edit self) {
  // No step is skipped, and playing pauses at the first disagreement and at the end.
  claim @study.now == min(old @study.now + 1, last_step)
  claim @study.watched == max(old @study.watched, @study.now)
  claim @is_playing == (old @is_playing and @study.now < last_step and @runs().mark != @study.now)

  @study.step_forward()
  if @study.is_at_end() or @runs().mark == @study.now { @is_playing = false }
}

pub fn Game.play_or_pause(edit self) {
  @is_playing = not @is_playing
  if @is_playing and @study.is_at_end() { @study.go_to(0) }
}

pub fn Game.pause_at(edit self, step: StepIndex) {
  @is_playing = false
  @study.go_to(step)
}

pub fn Game.go_to_mark(edit self) {
  if @runs().mark is some(at) { @pause_at(at) }
}

pub fn Game.step_forward(edit self) {
  @is_playing = false
  @study.step_forward()
}

pub fn Game.step_back(edit self) {
  @is_playing = false
  @study.step_back()
}

pub fn Game.select_previous(edit self) { @guess.select_previous() }

pub fn Game.select_next(edit self) { @guess.select_next() }

pub fn Game.open_menu(edit self) {
  @is_playing = false
  @mode = :picking(@guess.open_menu())
}

// The next slot is selected afterward, so that several habits can be entered in a row.
pub fn Game.keep_habit(edit self, menu: Menu) {
  claim @is_recorded(old self, is_move: @guess.habits != old @guess.habits)
  claim if old @guess.selected == (old @guess.habits).size {
    @guess.habits == old @guess.habits + [menu.draft]
      and (@guess.selected == @guess.habits.size or @guess.habits.size == habit.max_habits)
  }

  before = @undo_point()
  @guess.set(menu.draft)
  @guess.select_next()
  @record_if_changed(before)
  @mode = :watching
}

pub fn Game.erase_habit(edit self) {
  claim @is_recorded(old self, is_move: @guess.habits != old @guess.habits)

  before = @undo_point()
  @guess.remove()
  @record_if_changed(before)
}

pub fn Game.raise_habit(edit self) {
  claim @is_recorded(old self, is_move: @guess.habits != old @guess.habits)

  before = @undo_point()
  @guess.move_up()
  @record_if_changed(before)
}

// The box starts out over the tile that the vacuum is about to drive to.
pub fn Game.pick_up_box(edit self) {
  step = @puzzle.vacuum_trail(@study)[@study.now]
  @is_playing = false
  @mode = :aiming(step.spot.toward(step.heading) else step.spot)
}

// The player goes on aiming if the box can't go there.
pub fn Game.drop_box(edit self, spot: Spot) {
  claim @is_recorded(old self, is_move: @study != old @study)
  claim @has_same_past(old self)
  claim if not rulebook.is_solid(spot.column, spot.row, @study.room, none)
      and @puzzle.vacuum_trail(@study)[@study.now].spot != spot {
    @study.box() == spot
  }

  before = @undo_point()
  if @puzzle.drop_box(edit @study, spot) { @resume() }
  @record_if_changed(before)
}

pub fn Game.remove_box(edit self) {
  claim @is_recorded(old self, is_move: @study != old @study)
  claim @has_same_past(old self) and @study.box() is none

  if @study.box() is none { return }
  before = @undo_point()
  @puzzle.remove_box(edit @study)
  @record_if_changed(before)
  @resume()
}

// The player is at the same step, and up to it the vacuum has done just what it had before.
pub spec fn Game.has_same_past(self, before: Game) -> Bool {
  @study.now == before.study.now and every at in 0..=@study.now {
    @puzzle.vacuum_trail(@study)[at] == before.puzzle.vacuum_trail(before.study)[at]
  }
}

fn Game.resume(edit self) {
  @mode = :watching
  @is_playing = true
}

pub fn Game.next_room(edit self) {
  @shelved.push(Frozen.of(@study))
  @study = @shelved.remove(0).into_owned()
  @is_playing = false
}

pub fn Game.has_ghost(self) -> Bool { not @guess.habits.is_empty() }

// The stars mustn't give away a test that's still being acted out.
pub fn Game.stars_on_screen(self) -> Stars {
  if @mode is :testing(_, _) { @puzzle.stars_before_last_test() } else { @puzzle.stars() }
}

pub fn Game.start_test(edit self) {
  claim @is_recorded(old self, is_move: true)
  claim @guess == old @guess and @mode is :testing(_, 0)
  claim @puzzle.has_same_secret(old @puzzle)

  // The test counts at once, but the stars on the screen don't give it away.
  claim @puzzle.tests_taken == old @puzzle.tests_taken + 1
  claim @stars_on_screen() == (old @puzzle).stars()
  claim if @mode is :testing(trial, _) {
    every place in trial.rooms { @puzzle.has_dealt(place) }
  }

  // All of the player's habits are judged, in three new rooms, and only a pass solves the case.
  claim if @mode is :testing(trial, _) {
    trial.rooms.size == 3
      and (every place in trial.rooms { not (old @puzzle).has_dealt(place) })
      and (trial.verdict is :passed)
        == (every place in trial.rooms { (old @puzzle).is_matched_in(place, @guess.habits) })
      and @puzzle.status == if trial.verdict is :passed { :solved } else { old @puzzle.status }
  }

  @history.push(Frozen.of(@undo_point(:test_still_counts)))
  trial = @puzzle.take_test(@guess.habits)
  @shelved.push(Frozen.of(@study))
  @enter_test_room(trial, 0)
}

fn Game.enter_test_room(edit self, trial: Trial, at: Size) {
  @study =
    Study.new("Test {@puzzle.tests_taken}, room {at + 1} of {test_room_count}", trial.rooms[at])
  @mode = :testing(trial, at)
  @is_playing = true
}

pub fn Game.tick_test(edit self, trial: Trial, at: Size) {
  claim @puzzle == old @puzzle

  if (at, @study.now) == end_of(trial) {
    @finish_test(trial)
  } else if @study.is_at_end() {
    @enter_test_room(trial, at + 1)
  } else {
    @study.step_forward()
  }
}

pub fn Game.finish_test(edit self, trial: Trial) {
  claim @puzzle == old @puzzle
  claim match trial.verdict {
    :passed => @mode is :case_closed
    :failed(at, step) =>
      @mode is :test_failed and @study.room == trial.rooms[at] and @study.now == step
  }

  (at, step) = end_of(trial)
  @enter_test_room(trial, at)
  @pause_at(step)
  @mode = if trial.verdict is :passed { :case_closed } else { :test_failed }
}

// Returns the room and the step at which a test stops.
fn end_of(trial: Trial) -> (Size, StepIndex) {
  match trial.verdict {
    :passed => (test_room_count - 1, last_step)
    :failed(at, step) => (at, step)
  }
}

pub fn Game.take_hint(edit self) {
  claim @is_recorded(old self, is_move: true)
  claim @mode is :given_hint(hint)
    and (old @puzzle).is_next_hint(hint, @guess.habits)
    and @puzzle.hints == old @puzzle.hints + [hint]
  claim @stars_on_screen() == max((old @puzzle).stars() - 1, 1)

  @history.push(Frozen.of(@undo_point(:hint_still_counts)))
  @mode = :given_hint(@puzzle.take_hint(@guess.habits))
}

pub fn Game.give_up(edit self) {
  claim @puzzle.status is :given_up and @puzzle.has_same_secret(old @puzzle)

  @puzzle.give_up()
  @mode = :case_closed
}

pub fn Game.closed_cases(self) -> List<ClosedCase> {
  claim if @puzzle.status is :open {
    result == @earlier_cases
  } else {
    result
      == @earlier_cases + [
        ClosedCase {
          number: @puzzle.number,
          stars: @puzzle.stars(),
          tests: @puzzle.tests_taken,
          hints: @puzzle.hints.size,
        },
      ]
  }

  var cases = copy @earlier_cases
  if @puzzle.outcome() is some(latest) { cases.push(latest) }
  cases
}

pub fn Game.back_to_case(edit self) {
  @mode = if @puzzle.status is :open { :watching } else { :case_closed }
}

pub fn Game.next_case(edit self) {
  claim @closed_cases() == (old self).closed_cases()
  claim @stars_on_screen() == 3 and @history.is_empty()

  next = Game.new(@seed, level.case_after(@puzzle.number), @is_practice)
  self = Game { ..next, earlier_cases: @closed_cases() }
}

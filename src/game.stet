// The state of the interface, and what the player can do to it. It knows nothing about the screen.
import bytes { Bytes }
import ./guess { Guess, Menu }
import ./habit { Habit }
import ./level { CaseNumber }
import ./puzzle { ClosedCase, Hint, Puzzle, Trial, test_room_count }
import ./robot { StepIndex, Trail, drive, first_disagreement, last_step }
import ./room { Room, Spot }
import ./rulebook
import ./stars { Stars }
import ./study { Study }

pub type Mode =
  | reading_help
  | watching
  | picking(Menu)
  | aiming(Spot)
  | testing(Trial, room: Size)  // The verdict is in, and the robots are acting it out.
  | test_failed
  | reading_hints  // Another is on offer, if there's one left.
  | given_hint(Hint)
  | giving_up
  | case_closed
  | reading_casebook

// What z has to say. It's shown until the next key.
pub type Notice = nothing_to_take_back | test_still_counts | hint_still_counts

pub type Game {
  pub readonly seed: u32,
  pub readonly is_practice: Bool,
  // The cases before this one, oldest first.
  pub readonly earlier_cases: List<ClosedCase> = [],
  pub readonly puzzle: Puzzle,
  pub readonly study: Study,
  // The player's other rooms: their home, and each one where a test failed. They're frozen so that
  // a copy of the list is cheap.
  pub readonly shelved: List<Frozen<Study>> = [],
  pub readonly guess: Guess = Guess.new(),
  pub mode: Mode = :watching,
  // The player hasn't yet closed the help that the game began on.
  pub readonly is_help_unread: Bool = false,
  pub notice: Notice? = none,
  pub readonly is_playing: Bool = true,
  // How things stood before each move in this case and this sitting, oldest first. The whole game
  // is copied for every key, so these are frozen too.
  pub readonly history: List<Frozen<Snapshot>> = [],
}
  // This holds however often the player rewinds, moves the box or changes rooms.
  claim @puzzle.is_box_fair(@study) and every other in @shelved { @puzzle.is_box_fair(other.value) }
  claim every before in @history { before.has_fair_boxes(@puzzle) }
  // Looking around isn't a move, and changes no habit.
  claim every pub method except [
    keep_habit,
    erase_habit,
    raise_habit,
    drop_box,
    remove_box,
    start_test,
    take_hint,
    take_back,
    next_case,
  ] {
    @history == old @history and @guess.habits == old @guess.habits
  }

// All that z brings back. The puzzle isn't here, since no test or hint is ever undone, and `notice`
// says so if the move was one of those.
pub data Snapshot { guess: Guess, study: Study, shelved: List<Frozen<Study>>, notice: Notice? }

pub spec fn Snapshot.has_fair_boxes(self, dealt: Puzzle) -> Bool {
  dealt.is_box_fair(@study) and every other in @shelved { dealt.is_box_fair(other.value) }
}

pub fn Game.new(seed: u32, number: CaseNumber, is_practice: Bool) -> Game {
  dealt = Puzzle.new(seed, number)
  Game { seed, is_practice, puzzle: dealt, study: Study.new("Home", dealt.home) }
}

pub fn Game.begin_on_help(edit self) {
  @is_help_unread = true
  @mode = :reading_help
}

pub fn Game.close_help(edit self) {
  @is_help_unread = false
  @back_to_case()
}

// All that a casebook holds. It has the rooms themselves, and the generator that deals the next
// ones, so the tests go on as if the player had never left.
pub type Progress {
  seed: u32,
  earlier_cases: List<ClosedCase>,
  puzzle: Puzzle,
  study: Study,
  shelved: List<Study>,
  guess: Guess,
  is_at_failed_test: Bool,
  // A casebook from before this was kept doesn't open on the help.
  is_help_unread: Bool = false,
}
  claim @puzzle.has_fair_box(@study) and every other in @shelved { @puzzle.has_fair_box(other) }

pub Progress is Bytes { is_saved = true }

// A test that's being acted out is kept as its result. A menu, an aim or a question isn't kept.
pub fn Game.progress(self) -> Progress {
  claim @has_work_of(result) and result.is_help_unread == @is_help_unread
  claim match @mode {
    :testing(trial, _) => match trial.verdict {
      :passed => not result.is_at_failed_test
      :failed(at, step) => result.is_at_failed_test
        and result.study.room == trial.rooms[at]
        and result.study.now == step
    }
    else => result.study == @study
  }

  var settled = copy self
  if @mode is :testing(trial, _) { settled.finish_test(trial) }
  Progress {
    seed: settled.seed,
    earlier_cases: settled.earlier_cases,
    puzzle: settled.puzzle,
    study: settled.study,
    shelved: settled.shelved.map(other => copy other.value),
    guess: settled.guess,
    is_at_failed_test: settled.mode is :test_failed,
    is_help_unread: @is_help_unread,
  }
}

// The case, with its secret, rooms, tests and hints, is the same, and so are the record, the habits
// and the rooms that aren't on the screen.
pub spec fn Game.has_work_of(self, kept: Progress) -> Bool {
  @seed == kept.seed
    and @puzzle == kept.puzzle
    and @earlier_cases == kept.earlier_cases
    and @guess == kept.guess
    and @shelved.map(other => other.value) == kept.shelved
}

// Compares all but what a game may forget if it's killed. It goes by their bytes, since `==` can't
// see into a puzzle's generator.
pub fn Progress.has_same_work(self, other: Progress) -> Bool {
  bytes.encode(@unwatched()) == bytes.encode(other.unwatched())
}

fn Progress.unwatched(self) -> Progress { Progress { ..self, study: @study.unwatched() } }

pub fn Game.come_back_to(take kept: Progress) -> Game {
  claim result.has_work_of(kept) and result.study == kept.study and not result.is_playing
  claim result.stars_on_screen() == kept.puzzle.stars() and result.history.is_empty()
  claim result.is_help_unread == kept.is_help_unread
  claim if kept.is_help_unread {
    result.mode is :reading_help
  } else if kept.is_at_failed_test {
    result.mode is :test_failed
  } else if kept.puzzle.status is :open {
    result.mode is :watching
  } else {
    result.mode is :case_closed
  }

  var state = Game {
    seed: kept.seed,
    is_practice: false,
    earlier_cases: kept.earlier_cases,
    puzzle: kept.puzzle,
    study: kept.study,
    shelved: kept.shelved.map(other => Frozen.of(other)),
    guess: kept.guess,
    is_playing: false,
  }

  if kept.is_at_failed_test { state.mode = :test_failed } else { state.back_to_case() }
  if kept.is_help_unread { state.begin_on_help() }
  state
}

// The two robots in the room that's being studied. There's no ghost until it has a habit, and no
// mark until the player has watched as far as the first disagreement.
pub data Runs { vacuum: Trail, ghost: Trail?, mark: StepIndex? }

// These are worked out again for every frame, so they can't be out of date.
pub fn Game.runs(self) -> Runs {
  claim if result.ghost is some(ghost) {
    match result.mark {
      some(at) => robot.agree_before(result.vacuum, ghost, at)
        and not robot.agree_before(result.vacuum, ghost, at + 1)
      none => robot.agree_before(result.vacuum, ghost, @study.watched + 1)
    }
  } else {
    result.mark is none
  }

  // Nothing is marked beyond the steps that have been watched.
  claim if result.mark is some(at) { at <= @study.watched }

  // The screen explains a mark by the two turns, under one set of lamps.
  claim if result.mark is some(at) and result.ghost is some(ghost) {
    ghost[at].senses == result.vacuum[at].senses and ghost[at].turn != result.vacuum[at].turn
  }

  // The ghost has all of the player's habits, and meets the same room and box as the vacuum.
  claim result.vacuum == @puzzle.vacuum_trail(@study)
  claim (result.ghost is none) == @habits_on_screen().is_empty()
  claim if result.ghost is some(ghost) {
    rulebook.is_obeyed(ghost, @study.room, @study.boxes, @habits_on_screen())
  }

  vacuum = @puzzle.vacuum_trail(@study)
  habits = @ghost_habits()
  if habits.is_empty() { return Runs { vacuum, ghost: none, mark: none } }

  ghost = drive(@study.room, @study.boxes, habits)
  mark = if first_disagreement(vacuum, ghost) is some(at) and at <= @study.watched {
    proof puzzle.a_ghost_leaves_by_a_turn(@puzzle, @study, habits, at)
    some(at)
  } else {
    none
  }

  Runs { vacuum, ghost, mark }
}

// These are the player's habits, with the menu's in the selected slot while it's open.
pub spec fn Game.habits_on_screen(self) -> [Habit] {
  :picking(menu) = @mode else return @guess.habits
  after = min(@guess.selected + 1, @guess.habits.size)
  @guess.habits[..@guess.selected] + [menu.draft] + @guess.habits[after..]
}

// The ghost tries out the menu's habit before it's kept.
fn Game.ghost_habits(self) -> List<Habit> {
  claim result == @habits_on_screen()

  var tried = copy @guess
  if @mode is :picking(menu) { tried.set(menu.draft) }
  tried.habits
}

pub fn Game.tick(edit self) {
  // No step is skipped, and playing pauses at the first disagreement and at the end.
  claim @study.now == min(old @study.now + 1, last_step)
  claim @study.watched == max(old @study.watched, @study.now)
  claim @is_playing == (old @is_playing and @study.now < last_step and @runs().mark != @study.now)

  @study.step_forward()
  if @study.is_at_end() or @runs().mark == @study.now { @is_playing = false }
}

pub fn Game.play_or_pause(edit self) {
  @is_playing = not @is_playing
  if @is_playing and @study.is_at_end() { @study.go_to(0) }
}

pub fn Game.pause_at(edit self, step: StepIndex) {
  @is_playing = false
  @study.go_to(step)
}

pub fn Game.go_to_mark(edit self) {
  if @runs().mark is some(at) { @pause_at(at) }
}

pub fn Game.step_forward(edit self) {
  @is_playing = false
  @study.step_forward()
}

pub fn Game.step_back(edit self) {
  @is_playing = false
  @study.step_back()
}

pub fn Game.select_previous(edit self) { @guess.select_previous() }

pub fn Game.select_next(edit self) { @guess.select_next() }

pub fn Game.open_menu(edit self) {
  @is_playing = false
  @mode = :picking(@guess.open_menu())
}

// The next slot is selected afterward, so that several habits can be entered in a row.
pub fn Game.keep_habit(edit self, menu: Menu) {
  claim @is_recorded(old self, is_move: @guess.habits != old @guess.habits)
  claim if old @guess.selected == (old @guess.habits).size {
    @guess.habits == old @guess.habits + [menu.draft]
      and (@guess.selected == @guess.habits.size or @guess.habits.size == habit.max_habits)
  }

  before = @snapshot()
  @guess.set(menu.draft)
  @guess.select_next()
  @record_if_changed(before)
  @mode = :watching
}

pub fn Game.erase_habit(edit self) {
  claim @is_recorded(old self, is_move: @guess.habits != old @guess.habits)

  before = @snapshot()
  @guess.remove()
  @record_if_changed(before)
}

pub fn Game.raise_habit(edit self) {
  claim @is_recorded(old self, is_move: @guess.habits != old @guess.habits)

  before = @snapshot()
  @guess.move_up()
  @record_if_changed(before)
}

// The box starts out over the tile that the vacuum is about to drive to.
pub fn Game.pick_up_box(edit self) {
  step = @puzzle.vacuum_trail(@study)[@study.now]
  @is_playing = false
  @mode = :aiming(step.spot.toward(step.heading) else step.spot)
}

// The player goes on aiming if the box can't go there.
pub fn Game.drop_box(edit self, spot: Spot) {
  claim @is_recorded(old self, is_move: @study != old @study)
  claim @has_same_past(old self)
  claim if not rulebook.is_solid(spot.column, spot.row, @study.room, none)
      and @puzzle.vacuum_trail(@study)[@study.now].spot != spot {
    @study.box() == spot
  }

  before = @snapshot()
  if @puzzle.drop_box(edit @study, spot) { @resume() }
  @record_if_changed(before)
}

pub fn Game.remove_box(edit self) {
  claim @is_recorded(old self, is_move: @study != old @study)
  claim @has_same_past(old self) and @study.box() is none

  if @study.box() is none { return }
  before = @snapshot()
  @puzzle.remove_box(edit @study)
  @record_if_changed(before)
  @resume()
}

// The player is at the same step, and up to it the vacuum has done just what it had before.
pub spec fn Game.has_same_past(self, before: Game) -> Bool {
  @study.now == before.study.now and every at in 0..=@study.now {
    @puzzle.vacuum_trail(@study)[at] == before.puzzle.vacuum_trail(before.study)[at]
  }
}

fn Game.resume(edit self) {
  @mode = :watching
  @is_playing = true
}

pub fn Game.next_room(edit self) {
  @shelved.push(Frozen.of(@study))
  @study = @shelved.remove(0).into_owned()
  @is_playing = false
}

fn Game.snapshot(self, notice: Notice? = none) -> Snapshot {
  Snapshot { guess: @guess, study: @study, shelved: @shelved, notice }
}

// A key that changes nothing, or only the selection, isn't a move.
fn Game.record_if_changed(edit self, take before: Snapshot) {
  proved require before.has_fair_boxes(@puzzle)

  if @guess.habits != before.guess.habits or @study != before.study {
    @history.push(Frozen.of(before))
  }
}

// A move adds how things stood to the end of the history, and anything else leaves that alone.
pub spec fn Game.is_recorded(self, before: Game, is_move: Bool) -> Bool {
  if not is_move { return @history == before.history }
  @history.size == before.history.size + 1
    and @history[..before.history.size] == before.history
    and @history[before.history.size].guess == before.guess
    and @history[before.history.size].study == before.study
    and @history[before.history.size].shelved == before.shelved
}

// The player keeps any room where a test has failed since the move.
pub fn Game.take_back(edit self) {
  claim match (old @history).last() {
    some(newest) => @history == (old @history)[..(old @history).size - 1]
      and @guess == newest.guess
      and @study == newest.study
      and @shelved.size >= newest.shelved.size
      and @shelved[..newest.shelved.size] == newest.shelved
      and @mode is :watching
      and not @is_playing
    none => self == Game { ..old self, notice: :nothing_to_take_back }
  }

  // It's free, but it wins back no star, test or hint, and it loses no room.
  claim @puzzle == old @puzzle and @earlier_cases == old @earlier_cases
  claim @has_room((old @study).room) and every other in old @shelved { @has_room(other.room) }

  before = @history.pop() else {
    @notice = :nothing_to_take_back
    return
  }

  gained = (@shelved + [Frozen.of(@study)]).filter(one => not before.has_room(one.room))
  @guess = before.guess
  @study = before.study
  @shelved = before.shelved + gained
  @notice = before.notice
  @mode = :watching
  @is_playing = false
}

pub spec fn Game.has_room(self, place: Room) -> Bool {
  @study.room == place or any other in @shelved { other.room == place }
}

fn Snapshot.has_room(self, place: Room) -> Bool {
  @study.room == place or @shelved.any(other => other.room == place)
}

pub fn Game.has_ghost(self) -> Bool { not @guess.habits.is_empty() }

// The stars mustn't give away a test that's still being acted out.
pub fn Game.stars_on_screen(self) -> Stars {
  if @mode is :testing(_, _) { @puzzle.stars_before_last_test() } else { @puzzle.stars() }
}

pub fn Game.start_test(edit self) {
  claim @is_recorded(old self, is_move: true)
  claim @guess == old @guess and @mode is :testing(_, 0)
  claim @puzzle.has_same_secret(old @puzzle)

  // The test counts at once, but the stars on the screen don't give it away.
  claim @puzzle.tests_taken == old @puzzle.tests_taken + 1
  claim @stars_on_screen() == (old @puzzle).stars()
  claim if @mode is :testing(trial, _) {
    every place in trial.rooms { @puzzle.has_dealt(place) }
  }

  // All of the player's habits are judged, in three new rooms, and only a pass solves the case.
  claim if @mode is :testing(trial, _) {
    trial.rooms.size == 3
      and (every place in trial.rooms { not (old @puzzle).has_dealt(place) })
      and (trial.verdict is :passed)
        == (every place in trial.rooms { (old @puzzle).is_matched_in(place, @guess.habits) })
      and @puzzle.status == if trial.verdict is :passed { :solved } else { old @puzzle.status }
  }

  @history.push(Frozen.of(@snapshot(:test_still_counts)))
  trial = @puzzle.take_test(@guess.habits)
  @shelved.push(Frozen.of(@study))
  @enter_test_room(trial, 0)
}

fn Game.enter_test_room(edit self, trial: Trial, at: Size) {
  @study =
    Study.new("Test {@puzzle.tests_taken}, room {at + 1} of {test_room_count}", trial.rooms[at])
  @mode = :testing(trial, at)
  @is_playing = true
}

pub fn Game.tick_test(edit self, trial: Trial, at: Size) {
  claim @puzzle == old @puzzle

  if (at, @study.now) == end_of(trial) {
    @finish_test(trial)
  } else if @study.is_at_end() {
    @enter_test_room(trial, at + 1)
  } else {
    @study.step_forward()
  }
}

pub fn Game.finish_test(edit self, trial: Trial) {
  claim @puzzle == old @puzzle
  claim match trial.verdict {
    :passed => @mode is :case_closed
    :failed(at, step) =>
      @mode is :test_failed and @study.room == trial.rooms[at] and @study.now == step
  }

  (at, step) = end_of(trial)
  @enter_test_room(trial, at)
  @pause_at(step)
  @mode = if trial.verdict is :passed { :case_closed } else { :test_failed }
}

// Returns the room and the step at which a test stops.
fn end_of(trial: Trial) -> (Size, StepIndex) {
  match trial.verdict {
    :passed => (test_room_count - 1, last_step)
    :failed(at, step) => (at, step)
  }
}

pub fn Game.take_hint(edit self) {
  claim @is_recorded(old self, is_move: true)
  claim @mode is :given_hint(hint)
    and (old @puzzle).is_next_hint(hint, @guess.habits)
    and @puzzle.hints == old @puzzle.hints + [hint]
  claim @stars_on_screen() == max((old @puzzle).stars() - 1, 1)

  @history.push(Frozen.of(@snapshot(:hint_still_counts)))
  @mode = :given_hint(@puzzle.take_hint(@guess.habits))
}

pub fn Game.give_up(edit self) {
  claim @puzzle.status is :given_up and @puzzle.has_same_secret(old @puzzle)

  @puzzle.give_up()
  @mode = :case_closed
}

pub fn Game.closed_cases(self) -> List<ClosedCase> {
  claim if @puzzle.status is :open {
    result == @earlier_cases
  } else {
    result
      == @earlier_cases + [
        ClosedCase {
          number: @puzzle.number,
          stars: @puzzle.stars(),
          tests: @puzzle.tests_taken,
          hints: @puzzle.hints.size,
        },
      ]
  }

  var cases = copy @earlier_cases
  if @puzzle.outcome() is some(latest) { cases.push(latest) }
  cases
}

pub fn Game.back_to_case(edit self) {
  @mode = if @puzzle.status is :open { :watching } else { :case_closed }
}

pub fn Game.next_case(edit self) {
  claim @closed_cases() == (old self).closed_cases()
  claim @stars_on_screen() == 3 and @history.is_empty()

  next = Game.new(@seed, level.case_after(@puzzle.number), @is_practice)
  self = Game { ..next, earlier_cases: @closed_cases() }
}

// The state of the interface, and what the player can do to it. It knows nothing about the screen.
import bytes { Bytes }
import ./guess { Guess, Menu }
import ./habit { Habit }
import ./level { CaseNumber }
import ./puzzle { ClosedCase, Hint, Puzzle, Trial, test_room_count }
import ./robot { StepIndex, Trail, drive, first_disagreement, last_step }
import ./room { Room, Spot }
import ./rulebook
import ./stars { Stars }
import ./study { Study }

part game/playback, game/progress, game/testing, game/undo

pub type Mode =
  | reading_help
  | watching
  | picking(Menu)
  | aiming(Spot)
  | testing(Trial, room: Size)  // The verdict is in, and the robots are acting it out.
  | test_failed
  | reading_hints  // Another is on offer, if there's one left.
  | given_hint(Hint)
  | giving_up
  | case_closed
  | reading_casebook

pub type Game {
  pub readonly seed: u32,
  pub readonly is_practice: Bool,
  // The cases before this one, oldest first.
  pub readonly earlier_cases: List<ClosedCase> = [],
  pub readonly puzzle: Puzzle,
  pub readonly study: Study,
  // The player's other rooms: their home, and each one where a test failed. They're frozen so that
  // a copy of the list is cheap.
  pub readonly shelved: List<Frozen<Study>> = [],
  pub readonly guess: Guess = Guess.new(),
  pub mode: Mode = :watching,
  // The player hasn't yet closed the help that the game began on.
  pub readonly is_help_unread: Bool = false,
  pub notice: Notice? = none,
  pub readonly is_playing: Bool = true,
  // How things stood before each move in this case and this sitting, oldest first. The whole game
  // is copied for every key, so these are frozen too.
  pub readonly history: List<Frozen<UndoPoint>> = [],
}
  // This holds however often the player rewinds, moves the box or changes rooms.
  claim @puzzle.is_box_fair(@study) and every other in @shelved { @puzzle.is_box_fair(other.value) }
  claim every before in @history { before.has_fair_boxes(@puzzle) }
  // Looking around isn't a move, and changes no habit.
  claim every pub method except [
    keep_habit,
    erase_habit,
    raise_habit,
    drop_box,
    remove_box,
    start_test,
    take_hint,
    take_back,
    next_case,
  ] {
    @history == old @history and @guess.habits == old @guess.habits
  }

pub fn Game.new(seed: u32, number: CaseNumber, is_practice: Bool) -> Game {
  dealt = Puzzle.new(seed, number)
  Game { seed, is_practice, puzzle: dealt, study: Study.new("Home", dealt.home) }
}

pub fn Game.begin_on_help(edit self) {
  @is_help_unread = true
  @mode = :reading_help
}

pub fn Game.close_help(edit self) {
  @is_help_unread = false
  @back_to_case()
}

// These are the player's habits, with the menu's in the selected slot while it's open.
pub spec fn Game.habits_on_screen(self) -> [Habit] {
  :picking(menu) = @mode else return @guess.habits
  after = min(@guess.selected + 1, @guess.habits.size)
  @guess.habits[..@guess.selected] + [menu.draft] + @guess.habits[after..]
}

// The ghost tries out the menu's habit before it's kept.
fn Game.ghost_habits(self) -> List<Habit> {
  claim result == @habits_on_screen()

  var tried = copy @guess
  if @mode is :picking(menu) { tried.set(menu.draft) }
  tried.habits
}

pub fn Game.select_previous(edit self) { @guess.select_previous() }

pub fn Game.select_next(edit self) { @guess.select_next() }

pub fn Game.open_menu(edit self) {
  @is_playing = false
  @mode = :picking(@guess.open_menu())
}

// The next slot is selected afterward, so that several habits can be entered in a row.
pub fn Game.keep_habit(edit self, menu: Menu) {
  claim @is_recorded(old self, is_move: @guess.habits != old @guess.habits)
  claim if old @guess.selected == (old @guess.habits).size {
    @guess.habits == old @guess.habits + [menu.draft]
      and (@guess.selected == @guess.habits.size or @guess.habits.size == habit.max_habits)
  }

  before = @undo_point()
  @guess.set(menu.draft)
  @guess.select_next()
  @record_if_changed(before)
  @mode = :watching
}

pub fn Game.erase_habit(edit self) {
  claim @is_recorded(old self, is_move: @guess.habits != old @guess.habits)

  before = @undo_point()
  @guess.remove()
  @record_if_changed(before)
}

pub fn Game.raise_habit(edit self) {
  claim @is_recorded(old self, is_move: @guess.habits != old @guess.habits)

  before = @undo_point()
  @guess.move_up()
  @record_if_changed(before)
}

// The box starts out over the tile that the vacuum is about to drive to.
pub fn Game.pick_up_box(edit self) {
  step = @puzzle.vacuum_trail(@study)[@study.now]
  @is_playing = false
  @mode = :aiming(step.spot.toward(step.heading) else step.spot)
}

// The player goes on aiming if the box can't go there.
pub fn Game.drop_box(edit self, spot: Spot) {
  claim @is_recorded(old self, is_move: @study != old @study)
  claim @has_same_past(old self)
  claim if not rulebook.is_solid(spot.column, spot.row, @study.room, none)
      and @puzzle.vacuum_trail(@study)[@study.now].spot != spot {
    @study.box() == spot
  }

  before = @undo_point()
  if @puzzle.drop_box(edit @study, spot) { @resume() }
  @record_if_changed(before)
}

pub fn Game.remove_box(edit self) {
  claim @is_recorded(old self, is_move: @study != old @study)
  claim @has_same_past(old self) and @study.box() is none

  if @study.box() is none { return }
  before = @undo_point()
  @puzzle.remove_box(edit @study)
  @record_if_changed(before)
  @resume()
}

// The player is at the same step, and up to it the vacuum has done just what it had before.
pub spec fn Game.has_same_past(self, before: Game) -> Bool {
  @study.now == before.study.now and every at in 0..=@study.now {
    @puzzle.vacuum_trail(@study)[at] == before.puzzle.vacuum_trail(before.study)[at]
  }
}

fn Game.resume(edit self) {
  @mode = :watching
  @is_playing = true
}

pub fn Game.has_ghost(self) -> Bool { not @guess.habits.is_empty() }

pub fn Game.take_hint(edit self) {
  claim @is_recorded(old self, is_move: true)
  claim @mode is :given_hint(hint)
    and (old @puzzle).is_next_hint(hint, @guess.habits)
    and @puzzle.hints == old @puzzle.hints + [hint]
  claim @stars_on_screen() == max((old @puzzle).stars() - 1, 1)

  @history.push(Frozen.of(@undo_point(:hint_still_counts)))
  @mode = :given_hint(@puzzle.take_hint(@guess.habits))
}

pub fn Game.give_up(edit self) {
  claim @puzzle.status is :given_up and @puzzle.has_same_secret(old @puzzle)

  @puzzle.give_up()
  @mode = :case_closed
}

pub fn Game.closed_cases(self) -> List<ClosedCase> {
  claim if @puzzle.status is :open {
    result == @earlier_cases
  } else {
    result
      == @earlier_cases + [
        ClosedCase {
          number: @puzzle.number,
          stars: @puzzle.stars(),
          tests: @puzzle.tests_taken,
          hints: @puzzle.hints.size,
        },
      ]
  }

  var cases = copy @earlier_cases
  if @puzzle.outcome() is some(latest) { cases.push(latest) }
  cases
}

pub fn Game.back_to_case(edit self) {
  @mode = if @puzzle.status is :open { :watching } else { :case_closed }
}

pub fn Game.next_case(edit self) {
  claim @closed_cases() == (old self).closed_cases()
  claim @stars_on_screen() == 3 and @history.is_empty()

  next = Game.new(@seed, level.case_after(@puzzle.number), @is_practice)
  self = Game { ..next, earlier_cases: @closed_cases() }
}

// The state of the interface, and what the player can do to it. It knows nothing about the screen.
// This file has the state, the help, hints and the end of a case. Each other subject has a part.
import bytes { Bytes }
import ./guess { Guess, Menu }
import ./habit { Habit }
import ./level { CaseNumber }
import ./player_rooms { PlayerRooms }
import ./puzzle { ClosedCase, Hint, Puzzle, Trial, test_room_count }
import ./robot { StepIndex, Trail, drive, first_disagreement, last_step }
import ./room { Heading, Room, Spot }
import ./rulebook
import ./stars { Stars }
import ./study { Study }

part game/box, game/habits, game/playback, game/progress, game/testing, game/undo

pub type Mode =
  | reading_help
  | watching
  | picking(Menu)
  | aiming(Spot)
  | testing(Trial, room: Size)  // The verdict is in, and the robots are acting it out.
  | test_failed
  | reading_hints  // Another is on offer, if there's one left.
  | given_hint(Hint)
  | giving_up
  | case_closed
  | reading_casebook

pub type Game {
  pub readonly seed: u32,
  pub readonly is_practice: Bool,
  // The cases before this one, oldest first.
  pub readonly earlier_cases: List<ClosedCase> = [],
  pub readonly puzzle: Puzzle,
  pub readonly rooms: PlayerRooms,
  pub readonly guess: Guess = Guess.new(),
  pub readonly mode: Mode = :watching,
  // The player hasn't yet closed the help that the game began on.
  pub readonly is_help_unread: Bool = false,
  pub readonly notice: Notice? = none,
  pub readonly is_playing: Bool = true,
  // How things stood before each move in this case and this sitting, oldest first. The whole game
  // is copied for every key, so these are frozen.
  pub readonly history: List<Frozen<UndoPoint>> = [],
}
  // This holds however often the player rewinds, moves the box or changes rooms.
  claim @rooms.is_box_fair_in_every_room(@puzzle)
  claim every before in @history { before.rooms.is_box_fair_in_every_room(@puzzle) }
  // Looking around isn't a move, and changes no habit.
  claim every pub method except [
    keep_habit,
    erase_habit,
    raise_habit,
    drop_box,
    remove_box,
    start_test,
    take_hint,
    take_back,
    next_case,
  ] {
    @history == old @history and @guess.habits == old @guess.habits
  }

pub fn Game.new(seed: u32, number: CaseNumber, is_practice: Bool) -> Game {
  dealt = Puzzle.new(seed, number)
  rooms = PlayerRooms { shown: Study.new("Home", dealt.home) }
  Game { seed, is_practice, puzzle: dealt, rooms }
}

// Puts away whatever page, menu, question or message is open.
pub fn Game.back_to_case(edit self) {
  @mode = if @puzzle.status is :open { :watching } else { :case_closed }
}

pub fn Game.begin_on_help(edit self) {
  @is_help_unread = true
  @open_help()
}

pub fn Game.open_help(edit self) { @mode = :reading_help }

pub fn Game.close_help(edit self) {
  @is_help_unread = false
  @back_to_case()
}

pub fn Game.open_hints(edit self) { @mode = :reading_hints }

pub fn Game.take_hint(edit self) {
  claim @is_recorded(old self, is_move: true)
  claim @mode is :given_hint(hint)
    and (old @puzzle).is_next_hint(hint, @guess.habits)
    and @puzzle.hints == old @puzzle.hints + [hint]
  claim @stars_on_screen() == max((old @puzzle).stars() - 1, 1)

  @history.push(Frozen.of(@undo_point(:hint_still_counts)))
  @mode = :given_hint(@puzzle.take_hint(@guess.habits))
}

pub fn Game.offer_to_give_up(edit self) { @mode = :giving_up }

pub fn Game.give_up(edit self) {
  claim @puzzle.status is :given_up and @puzzle.has_same_secret(old @puzzle)

  @puzzle.give_up()
  @mode = :case_closed
}

pub fn Game.open_casebook(edit self) { @mode = :reading_casebook }

pub fn Game.closed_cases(self) -> List<ClosedCase> {
  claim if @puzzle.status is :open {
    result == @earlier_cases
  } else {
    result
      == @earlier_cases + [
        ClosedCase {
          number: @puzzle.number,
          stars: @puzzle.stars(),
          tests: @puzzle.tests_taken,
          hints: @puzzle.hints.size,
        },
      ]
  }

  var cases = copy @earlier_cases
  if @puzzle.outcome() is some(latest) { cases.push(latest) }
  cases
}

pub fn Game.next_case(edit self) {
  claim @closed_cases() == (old self).closed_cases()
  claim @stars_on_screen() == 3 and @history.is_empty()

  next = Game.new(@seed, level.case_after(@puzzle.number), @is_practice)
  self = Game { ..next, earlier_cases: @closed_cases() }
}

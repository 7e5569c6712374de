// The state of the interface, and what the player can do to it. It knows nothing about the screen.
import ./guess { Guess, Menu }
import ./level { CaseNumber }
import ./puzzle { Puzzle }
import ./robot { StepIndex, Trail }
import ./study { Study }

pub type Mode = watching | picking(Menu)

pub data Game {
  seed: u32,
  puzzle: Puzzle,
  study: Study,
  guess: Guess = Guess.new(),
  mode: Mode = :watching,
  is_playing: Bool = true,
}

pub fn Game.new(seed: u32, number: CaseNumber) -> Game {
  dealt = Puzzle.new(seed, number)
  Game { seed, puzzle: dealt, study: Study.new("Home", dealt.home) }
}

pub fn Game.vacuum_trail(self) -> Trail { @puzzle.vacuum_trail(@study) }

pub fn Game.tick(edit self) {
  @study.step_forward()
  if @study.is_at_end() { @is_playing = false }
}

pub fn Game.play_or_pause(edit self) {
  @is_playing = not @is_playing
  if @is_playing and @study.is_at_end() { @study.go_to(0) }
}

pub fn Game.pause_at(edit self, step: StepIndex) {
  @is_playing = false
  @study.go_to(step)
}

pub fn Game.step_forward(edit self) {
  @is_playing = false
  @study.step_forward()
}

pub fn Game.step_back(edit self) {
  @is_playing = false
  @study.step_back()
}

pub fn Game.open_menu(edit self) {
  @is_playing = false
  @mode = :picking(@guess.open_menu())
}

// The next slot is selected afterward, so that several habits can be entered in a row.
pub fn Game.keep_habit(edit self, menu: Menu) {
  @guess.set(menu.draft)
  @guess.select_next()
  @mode = :watching
}

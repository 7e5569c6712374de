// Plays the game through its keys and its screen, with no terminal.
import extra/term_ui as ui
import ./casebook
import ./game { Game }
import ./habit { Habit }
import ./layout { stars_on }
import ./view

pub const up = "\x1b[A"
pub const down = "\x1b[B"
pub const escape = "\x1b"
pub const right = "\x1b[C"
pub const left = "\x1b[D"
pub const home_key = "\x1b[H"
pub const end_key = "\x1b[F"

pub data Player { state: Game, session: ui.Session }

// With seed 1, the first case's secret is to turn left at every bump.
pub fn Player.new(seed: u32 = 1, number: Int = 1, size: (Int, Int) = (80, 24)) -> Player {
  Player.of(Game.new(seed, number, is_practice: true), size)
}

pub fn Player.paused(seed: u32 = 1, number: Int = 1) -> Player {
  var player = Player.new(seed, number)
  player.press("s")
  player
}

pub fn Player.with_casebook(seed: u32) -> Player {
  Player.of(Game.new(seed, 1, is_practice: false))
}

pub fn Player.of(take state: Game, size: (Int, Int) = (80, 24)) -> Player {
  var player = Player { state, session: ui.Session.new(size) }
  _ = player.screen()
  player
}

// Nothing is kept but the bytes of a casebook.
pub fn Player.leave_and_come_back(edit self) {
  self = Player.of(Game.come_back_to(casebook.decode(casebook.encode(@state.progress()))))
}

pub fn Player.screen(edit self) -> Text {
  frame =
    @session.render((edit provider) => with ui.View = edit provider { view.show(edit @state) })
  frame.text()
}

pub fn Player.press(edit self, keys: Str) {
  @session.send_keys(keys, uses_alt: false)
  _ = @screen()
}

pub fn Player.resize(edit self, size: (Int, Int)) {
  @session.resize(size)
  _ = @screen()
}

// Reads the stars from the top line.
pub fn Player.stars(edit self) -> Int { stars_on(@screen()) }

// Lets the timers run this many times.
pub fn Player.wait(edit self, ticks: Int) {
  for _ in 0..ticks {
    @session.advance(@session.next_timeout() else 1s)
    _ = @screen()
  }
}

// Picks a habit from the menu, into the empty slot that's selected.
pub fn Player.add_habit(edit self, wanted: Habit) {
  columns =
    [Int(wanted.timing), Int(wanted.lamp), Int(wanted.turn)].map(moves => down.repeat(moves))
  @press("\r{columns.join(right)}\r")
}

// These words aren't taken from the game's tables, so that a slip there shows.
pub fn in_words(one: Habit) -> Text {
  timing = match one.timing {
    :each_time => "every"
    :second => "every 2nd"
    :third => "every 3rd"
    :later => "step after"
    :ending => "end of"
  }

  turn = match one.turn {
    :left => "turn left"
    :right => "turn right"
    :around => "reverse"
    :straight => "go straight"
  }

  "{timing} {one.lamp.name} → {turn}"
}

// Gives up in another game with the same seed.
pub fn secret_of(seed: u32, number: Int) -> List<Habit> {
  var spy = Player.new(seed, number)
  spy.press("gy")
  spy.state.puzzle.answer() else panic("giving up shows the secret")
}

// The screen as a whole: how it fits the window, and that each tile is drawn as it should be. What
// the keys do is tested in game.tests and game/.
import ./habit { Habits }
import ./player { Player, down, left, right, secret_of }
import ./robot { StepIndex }
import ./room { whole_floor }
import ./scene { Scene }

test "a small window says so, and the game waits" {
  var you = Player.new(size: (79, 24))
  you.wait(3)
  expect you.screen().contains("needs a window of 80 by 24") and you.state.rooms.shown.now == 0
  you.press("q")
  expect you.session.has_quit()
}

test "a window that shrinks takes no keys, and one that grows has the same screen in its middle" {
  var you = Player.paused()
  you.press("{right.repeat(8)}\r{down}")
  before = you.screen()
  expect before.contains("»every 2nd")

  you.resize((80, 23))
  you.press("\rgy")
  expect you.screen().contains("needs a window of 80 by 24")
  you.resize((80, 24))
  expect you.screen() == before

  you.resize((100, 30))
  moved = before.lines().map(line => if line == "" { "" } else { "{" ".repeat(10)}{line}" })
  expect you.screen().trim_end() == "\n\n\n{moved.join("\n")}".trim_end()
}

test "a screen of any size can be drawn" (width: u8, height: u8) {
  var you = Player.new(size: (Int(width), Int(height)))
  expect you.screen().contains("Lamps") == (width >= 80 and height >= 24)
}

test "every tile and every column of the tape is true, through a whole run and back" {
  set_time_limit(120s)
  number = each(2, 4, 7)
  secret = secret_of(4, number)
  habits = secret[..secret.size - 1]
  var you = Player.new(4, number)
  for one in habits { you.add_habit(one) }

  var shown = Scene { room: you.state.puzzle.home }
  for at in 0..120 {
    (shown.now, shown.watched) = (at, at)
    shown.expect_on(you.screen(), shown.robots(secret, habits))
    you.press(right)
  }

  for at in reverse 0..120 {
    shown.now = at
    shown.expect_on(you.screen(), shown.robots(secret, habits))
    you.press(left)
  }
}

test "the box is in plain sight on any tile, whatever else is there" (
  seed: u32,
  habits: Habits,
  step: StepIndex,
) {
  set_time_limit(120s)
  secret = secret_of(seed, 2)
  var you = Player.new(seed, 2)
  for one in habits { you.add_habit(one) }
  you.state.pause_at(step)

  // Each drop replaces the one before.
  var shown = Scene { room: you.state.puzzle.home, now: step, watched: step }
  vacuum = copy shown.robots(secret, habits).vacuum[step]
  for spot in whole_floor.spots() {
    if spot == vacuum.spot or not shown.room.is_open(spot) { continue }
    you.state.drop_box(spot)
    for at in step..120 { shown.boxes[at] = spot }
    shown.expect_on(you.screen(), shown.robots(secret, habits))
  }
}

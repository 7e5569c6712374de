import ./habit { Habit, Habits }
import ./player { Player, down, left, right, secret_of, up }
import ./robot { StepIndex }
import ./room { whole_floor }
import ./samples { bump_left, bump_right }
import ./scene { Scene }

test "a small window says so, and the game waits" {
  var you = Player.new(size: (79, 24))
  you.wait(3)
  expect you.screen().contains("needs a window of 80 by 24") and you.state.rooms.shown.now == 0
  you.press("q")
  expect you.session.has_quit()
}

test "a window that shrinks takes no keys, and one that grows has the same screen in its middle" {
  var you = Player.paused()
  you.press("{right.repeat(8)}\r{down}")
  before = you.screen()
  expect before.contains("»every 2nd")

  you.resize((80, 23))
  you.press("\rgy")
  expect you.screen().contains("needs a window of 80 by 24")
  you.resize((80, 24))
  expect you.screen() == before

  you.resize((100, 30))
  moved = before.lines().map(line => if line == "" { "" } else { "{" ".repeat(10)}{line}" })
  expect you.screen().trim_end() == "\n\n\n{moved.join("\n")}".trim_end()
}

test "a screen of any size can be drawn" (width: u8, height: u8) {
  var you = Player.new(size: (Int(width), Int(height)))
  expect you.screen().contains("Lamps") == (width >= 80 and height >= 24)
}

test "a matching ghost crosses three rooms, wins, and the secret is shown" {
  var you = Player.new()
  you.add_habit(bump_left)
  you.press("t")
  for number in 1..=3 {
    expect you.screen().contains("Test 1, room {number} of 3")
    you.wait(119)
    expect not you.screen().contains("Solved") and not you.screen().contains("was thinking")
    you.wait(1)
  }

  expect you.screen().contains("Solved!") and you.screen().contains("It took you 1 test.")
  expect you.screen().contains("│   every bump        → turn left      ")
  you.press("n")
  expect you.screen().contains("Case 2:") and you.state.guess.habits.is_empty()
}

test "a failed test stops at the mark, whether it's watched or skipped" {
  var you = Player.new()
  you.add_habit(bump_right)
  you.press("t")
  if each(true, false) { you.press("\r") } else { you.wait(120) }
  expect you.screen().contains("Not yet!") and you.state.runs().mark == you.state.rooms.shown.now
  expect you.screen().contains("the vacuum turns left, but your ghost turns right")
}

test "the room of a failed test can be studied, and the next test has other rooms" {
  var you = Player.new()
  you.add_habit(bump_right)
  you.press("t\r\r")
  failed_in = copy you.state.rooms.shown.room
  you.press("\t")
  expect you.screen().contains("╭ Home")
  you.press("\t")
  expect you.screen().contains("╭ Test 1, room 1 of 3")

  you.press("{up}x")
  you.add_habit(bump_left)
  you.press("t")
  expect you.state.rooms.shown.room != failed_in
  you.press("\r")
  expect you.screen().contains("It took you 2 tests.")
}

test "there's no test without a ghost, and the habits can't change during one" {
  var you = Player.new()
  you.press("t")
  expect you.state.puzzle.tests_taken == 0
  you.add_habit(bump_left)
  you.press("{up}txb")
  expect you.state.guess.habits == [bump_left] and you.state.mode is :testing(_, _)
}

test "giving up asks first, and then shows the secret without a win" {
  var you = Player.new()
  you.press("g\rn")
  expect not you.screen().contains("every bump") and you.state.puzzle.status == :open
  you.press("gy")
  expect you.screen().contains("every bump") and not you.screen().contains("Solved")
  you.press("n")
  expect you.screen().contains("Case 2:")
}

test "the help fits the screen, and the vacuum waits while it's open" {
  var you = Player.new()
  you.press("?")
  you.wait(3)
  expect you.screen().contains("∴ crumbs") and you.screen().contains("enter play")
  expect not you.screen().contains("…")
  you.press("\r")
  you.wait(1)
  expect you.screen().contains("step 2 of")
}

test "the help gives the prices, and the keys for hints and the casebook" {
  var you = Player.new()
  expect you.screen().contains("h hint  c casebook")
  you.press("?")
  words = you.screen().replace("│", "").words().list().join(" ")
  expect words.contains("three stars. Each failed test and each hint (h) costs one")
  expect words.contains("earns at least one. Giving up earns none. Boxes are free.")
  expect words.contains("Your casebook (c)")
}

test "the help gives the rules that rulebook.stet states" {
  var you = Player.new()
  you.press("?")
  expect you.screen()
    .words()
    .list()
    .join(" ")
    .contains(
      each(
        "│ bump its last drive was blocked │",
        "│ rug it's on a rug │",
        "│ crumbs it has just sucked up crumbs │",
        "│ wall something solid was on its left as it arrived │",
        "│ every on each step that the lamp is lit │",
        "│ every 2nd when the lamp is lit and its count is 2, 4 or 6 │",
        "│ every 3rd when the lamp is lit and its count is 3 or 6 │",
        "│ step after when the lamp was lit on the step before │",
        "│ end of when the lamp was lit on the step before, and now isn't │",
      )
    )
}

test "every tile and every column of the tape is true, through a whole run and back" {
  set_time_limit(120s)
  number = each(2, 4, 7)
  secret = secret_of(4, number)
  habits = secret[..secret.size - 1]
  var you = Player.new(4, number)
  for one in habits { you.add_habit(one) }

  var shown = Scene { room: you.state.puzzle.home }
  for at in 0..120 {
    (shown.now, shown.watched) = (at, at)
    shown.expect_on(you.screen(), shown.robots(secret, habits))
    you.press(right)
  }

  for at in reverse 0..120 {
    shown.now = at
    shown.expect_on(you.screen(), shown.robots(secret, habits))
    you.press(left)
  }
}

test "the box is in plain sight on any tile, whatever else is there" (
  seed: u32,
  habits: Habits,
  step: StepIndex,
) {
  set_time_limit(120s)
  secret = secret_of(seed, 2)
  var you = Player.new(seed, 2)
  for one in habits { you.add_habit(one) }
  you.state.pause_at(step)

  // Each drop replaces the one before.
  var shown = Scene { room: you.state.puzzle.home, now: step, watched: step }
  vacuum = copy shown.robots(secret, habits).vacuum[step]
  for spot in whole_floor.spots() {
    if spot == vacuum.spot or not shown.room.is_open(spot) { continue }
    you.state.drop_box(spot)
    for at in step..120 { shown.boxes[at] = spot }
    shown.expect_on(you.screen(), shown.robots(secret, habits))
  }
}

import ./habit { Habit, Habits }
import ./player { Player, down, escape, left, right, secret_of, up }
import ./robot { StepIndex }
import ./room { whole_floor }
import ./samples { bump_left, bump_right }
import ./scene { Scene }

test "the vacuum roams by itself, and leaves a trail" {
  var you = Player.new()
  you.wait(26)
  screen = you.screen()
  expect screen.contains("Case 1: Fresh from the Shop") and screen.contains("step 27 of 120")
  expect screen.contains("│ │ ░░░ ∴  ·  ∴ table  ·  ·  · ░░░░░░░░░│")
  expect screen.contains("│ ╭───────────────────────────────────╮ │")
  expect screen.contains("│[▼] ·  ·  ∴")
}

test "a lamp lights on the step of the bump" {
  var you = Player.new()
  you.press(right.repeat(3))
  expect you.screen().contains("○ bump")
  you.press(right)
  expect you.screen().contains("● bump")
}

test "space pauses, and the arrows step without passing either end" {
  var you = Player.new()
  you.wait(2)
  you.press(" ")
  you.wait(5)
  expect you.screen().contains("step 3 of 120, paused")
  you.press(left.repeat(5))
  expect you.screen().contains("step 1 of")
  you.press("e{right}")
  expect you.screen().contains("step 120 of")
}

test "playing stops at the end, and space then starts again" {
  var you = Player.new()
  you.wait(130)
  expect you.screen().contains("step 120 of 120, paused")
  you.press(" ")
  you.wait(1)
  expect you.screen().contains("step 2 of 120 ")
}

test "a small window says so, and the game waits" {
  var you = Player.new(size: (79, 24))
  you.wait(3)
  expect you.screen().contains("needs a window of 80 by 24") and you.state.rooms.shown.now == 0
  you.press("q")
  expect you.session.has_quit()
}

test "a window that shrinks takes no keys, and one that grows has the same screen in its middle" {
  var you = Player.paused()
  you.press("{right.repeat(8)}\r{down}")
  before = you.screen()
  expect before.contains("»every 2nd")

  you.resize((80, 23))
  you.press("\rgy")
  expect you.screen().contains("needs a window of 80 by 24")
  you.resize((80, 24))
  expect you.screen() == before

  you.resize((100, 30))
  moved = before.lines().map(line => if line == "" { "" } else { "{" ".repeat(10)}{line}" })
  expect you.screen().trim_end() == "\n\n\n{moved.join("\n")}".trim_end()
}

test "a screen of any size can be drawn" (width: u8, height: u8) {
  var you = Player.new(size: (Int(width), Int(height)))
  expect you.screen().contains("Lamps") == (width >= 80 and height >= 24)
}

test "a ghost with the right habit rides along with the vacuum" {
  var you = Player.new()
  you.add_habit(bump_left)
  you.press("e")
  expect you.screen().contains("Your ghost matches as far as step 120.")
  expect not you.screen().contains("×")
  you.press("s")
  expect you.screen().contains("(►)")
}

test "playing pauses at the first disagreement, which is marked in the room and on the tape" {
  var you = Player.new()
  you.add_habit(bump_right)
  expect not you.screen().contains("×")
  you.press(" ")
  you.wait(20)
  screen = you.screen()
  expect screen.contains("step 5 of 120, paused") and screen.contains("▲×▽│")
  expect screen.contains("ghost   · · · · R×")
  expect screen.contains("At step 5 the vacuum turns left, but your ghost turns right.")
}

test "the mark appears when its step is reached, and not a step sooner" {
  var you = Player.new()
  you.add_habit(bump_right)
  you.press("{right.repeat(3)}d")
  expect you.screen().contains("step 4 of 120") and not you.screen().contains("×")
  expect you.screen().contains("Your ghost matches as far as step 4.")
  you.press("{right}s")
  expect you.screen().contains("× At step 5")
}

test "the ghost goes its own way after the mark, and d goes back there" {
  var you = Player.new()
  you.add_habit(bump_right)
  you.press(right.repeat(8))
  expect you.screen().contains("(▽)") and you.screen().contains(" × │")
  you.press("d")
  expect you.screen().contains("step 5 of 120")
}

test "the ghost tries a habit while the menu is still open" {
  var you = Player.new()
  you.press("{right.repeat(8)}\r")
  expect you.screen().contains("ghost   · · · · L · L · ·")
  you.press("{left}{down}")
  expect you.screen().contains("ghost   · · · · R×")
  you.press(escape)
  expect you.state.runs().ghost is none
}

test "a box that's dropped in the vacuum's way is bumped on the next step" {
  var you = Player.new()
  you.press("{right}b")
  expect you.screen().contains("[►]»·«")
  you.press("b")
  expect you.screen().contains("[►]BOX")
  you.wait(1)
  expect you.screen().contains("[▲]BOX") and you.screen().contains("● bump")
}

test "the ghost meets the box too" {
  var you = Player.new()
  you.add_habit(bump_left)
  you.press("bbe")
  expect you.screen().contains("Your ghost matches as far as step 120.")
}

test "a box that's dropped on a stuck ghost is seen when the vacuum bumps into it" {
  var you = Player.new(53)
  you.add_habit(Habit { timing: :each_time, lamp: :rug, turn: :left })
  you.press("{right.repeat(8)}bb{right}")
  expect you.screen().contains("● bump")
  expect ["△", "▷", "▽", "◁"].any(ghost => you.screen().contains("B{ghost}X"))
}

test "the box can't be dropped on the vacuum or on furniture" {
  var you = Player.new()
  you.press("b{left.repeat(each(1, 4))}\r")
  expect you.screen().contains("Something is already there.")
    and you.state.rooms.shown.box() is none
}

test "the box isn't there before it was dropped, or after it's taken away" {
  var you = Player.new()
  you.press("e{left.repeat(117)}b{up.repeat(3)}\r")
  expect you.screen().contains("BOX") and you.screen().contains("Steps 1 to 3.")
  you.press(left)
  expect not you.screen().contains("BOX")
  you.press("{right.repeat(3)}bx")
  expect not you.screen().contains("BOX")
  you.press(left)
  expect you.screen().contains("BOX")
}

test "a matching ghost crosses three rooms, wins, and the secret is shown" {
  var you = Player.new()
  you.add_habit(bump_left)
  you.press("t")
  for number in 1..=3 {
    expect you.screen().contains("Test 1, room {number} of 3")
    you.wait(119)
    expect not you.screen().contains("Solved") and not you.screen().contains("was thinking")
    you.wait(1)
  }

  expect you.screen().contains("Solved!") and you.screen().contains("It took you 1 test.")
  expect you.screen().contains("│   every bump        → turn left      ")
  you.press("n")
  expect you.screen().contains("Case 2:") and you.state.guess.habits.is_empty()
}

test "a failed test stops at the mark, whether it's watched or skipped" {
  var you = Player.new()
  you.add_habit(bump_right)
  you.press("t")
  if each(true, false) { you.press("\r") } else { you.wait(120) }
  expect you.screen().contains("Not yet!") and you.state.runs().mark == you.state.rooms.shown.now
  expect you.screen().contains("the vacuum turns left, but your ghost turns right")
}

test "the room of a failed test can be studied, and the next test has other rooms" {
  var you = Player.new()
  you.add_habit(bump_right)
  you.press("t\r\r")
  failed_in = copy you.state.rooms.shown.room
  you.press("\t")
  expect you.screen().contains("╭ Home")
  you.press("\t")
  expect you.screen().contains("╭ Test 1, room 1 of 3")

  you.press("{up}x")
  you.add_habit(bump_left)
  you.press("t")
  expect you.state.rooms.shown.room != failed_in
  you.press("\r")
  expect you.screen().contains("It took you 2 tests.")
}

test "there's no test without a ghost, and the habits can't change during one" {
  var you = Player.new()
  you.press("t")
  expect you.state.puzzle.tests_taken == 0
  you.add_habit(bump_left)
  you.press("{up}txb")
  expect you.state.guess.habits == [bump_left] and you.state.mode is :testing(_, _)
}

test "giving up asks first, and then shows the secret without a win" {
  var you = Player.new()
  you.press("g\rn")
  expect not you.screen().contains("every bump") and you.state.puzzle.status == :open
  you.press("gy")
  expect you.screen().contains("every bump") and not you.screen().contains("Solved")
  you.press("n")
  expect you.screen().contains("Case 2:")
}

test "the help fits the screen, and the vacuum waits while it's open" {
  var you = Player.new()
  you.press("?")
  you.wait(3)
  expect you.screen().contains("∴ crumbs") and you.screen().contains("enter play")
  expect not you.screen().contains("…")
  you.press("\r")
  you.wait(1)
  expect you.screen().contains("step 2 of")
}

test "the help gives the prices, and the keys for hints and the casebook" {
  var you = Player.new()
  expect you.screen().contains("h hint  c casebook")
  you.press("?")
  words = you.screen().replace("│", "").words().list().join(" ")
  expect words.contains("three stars. Each failed test and each hint (h) costs one")
  expect words.contains("earns at least one. Giving up earns none. Boxes are free.")
  expect words.contains("Your casebook (c)")
}

test "the help gives the rules that rulebook.stet states" {
  var you = Player.new()
  you.press("?")
  expect you.screen()
    .words()
    .list()
    .join(" ")
    .contains(
      each(
        "│ bump its last drive was blocked │",
        "│ rug it's on a rug │",
        "│ crumbs it has just sucked up crumbs │",
        "│ wall something solid was on its left as it arrived │",
        "│ every on each step that the lamp is lit │",
        "│ every 2nd when the lamp is lit and its count is 2, 4 or 6 │",
        "│ every 3rd when the lamp is lit and its count is 3 or 6 │",
        "│ step after when the lamp was lit on the step before │",
        "│ end of when the lamp was lit on the step before, and now isn't │",
      )
    )
}

test "every tile and every column of the tape is true, through a whole run and back" {
  set_time_limit(120s)
  number = each(2, 4, 7)
  secret = secret_of(4, number)
  habits = secret[..secret.size - 1]
  var you = Player.new(4, number)
  for one in habits { you.add_habit(one) }

  var shown = Scene { room: you.state.puzzle.home }
  for at in 0..120 {
    (shown.now, shown.watched) = (at, at)
    shown.expect_on(you.screen(), shown.robots(secret, habits))
    you.press(right)
  }

  for at in reverse 0..120 {
    shown.now = at
    shown.expect_on(you.screen(), shown.robots(secret, habits))
    you.press(left)
  }
}

test "the box is in plain sight on any tile, whatever else is there" (
  seed: u32,
  habits: Habits,
  step: StepIndex,
) {
  set_time_limit(120s)
  secret = secret_of(seed, 2)
  var you = Player.new(seed, 2)
  for one in habits { you.add_habit(one) }
  you.state.pause_at(step)

  // Each drop replaces the one before.
  var shown = Scene { room: you.state.puzzle.home, now: step, watched: step }
  vacuum = copy shown.robots(secret, habits).vacuum[step]
  for spot in whole_floor.spots() {
    if spot == vacuum.spot or not shown.room.is_open(spot) { continue }
    you.state.drop_box(spot)
    for at in step..120 { shown.boxes[at] = spot }
    shown.expect_on(you.screen(), shown.robots(secret, habits))
  }
}

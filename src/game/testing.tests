// Taking a test, and how it's acted out.
import ../judge
import ../player { Player, secret_of, up }
import ../samples { bump_left, bump_right }
import ../scene { Scene }

test "a matching ghost crosses three rooms, wins, and the secret is shown" {
  var you = Player.new()
  you.add_habit(bump_left)
  you.press("t")
  for number in 1..=3 {
    expect you.screen().contains("Test 1, room {number} of 3")
    you.wait(119)
    expect not you.screen().contains("Solved") and not you.screen().contains("was thinking")
    you.wait(1)
  }

  expect you.screen().contains("Solved!") and you.screen().contains("It took you 1 test.")
  expect you.screen().contains("│   every bump        → turn left      ")
  you.press("n")
  expect you.screen().contains("Case 2:") and you.state.guess.habits.is_empty()
}

test "a failed test stops at the mark, whether it's watched or skipped" {
  var you = Player.new()
  you.add_habit(bump_right)
  you.press("t")
  if each(true, false) { you.press("\r") } else { you.wait(120) }
  expect you.screen().contains("Not yet!") and you.state.runs().mark == you.state.rooms.shown.now
  expect you.screen().contains("the vacuum turns left, but your ghost turns right")
}

test "the room of a failed test can be studied, and the next test has other rooms" {
  var you = Player.new()
  you.add_habit(bump_right)
  you.press("t\r\r")
  failed_in = copy you.state.rooms.shown.room
  you.press("\t")
  expect you.screen().contains("╭ Home")
  you.press("\t")
  expect you.screen().contains("╭ Test 1, room 1 of 3")

  you.press("{up}x")
  you.add_habit(bump_left)
  you.press("t")
  expect you.state.rooms.shown.room != failed_in
  you.press("\r")
  expect you.screen().contains("It took you 2 tests.")
}

test "there's no test without a ghost, and the habits can't change during one" {
  var you = Player.new()
  you.press("t")
  expect you.state.puzzle.tests_taken == 0
  you.add_habit(bump_left)
  you.press("{up}txb")
  expect you.state.guess.habits == [bump_left] and you.state.mode is :testing(_, _)
}

test "a habit counts in every slot, whether it's the one that's needed or the one that's wrong" {
  // This is due only when the bump lamp is dark, where the first case's vacuum goes straight
  // anyway.
  idle = Habit { timing: :ending, lamp: :bump, turn: :straight }
  wrong = Habit { timing: :each_time, lamp: :crumbs, turn: :around }
  (slot, is_right) = (each(2..=5), each(true, false))

  var you = Player.new()
  for _ in 1..slot {
    you.add_habit(if is_right { idle } else { bump_left })
  }

  you.add_habit(if is_right { bump_left } else { wrong })
  you.press("t\r")
  expect you.state.guess.habits.size == slot
  expect you.screen().contains(if is_right { "Solved!" } else { "Not yet!" })
}

// Finds a first case, and a habit too many, that fail in this one of the test's rooms.
fn failing_in(wanted: Size) -> (u32, List<Habit>, List<Room>) {
  for seed in 0..50 {
    var dealt = Puzzle.new(u32(seed), 1)
    (secret, rooms) = (secret_of(u32(seed), 1), dealt.take_test([]).rooms)
    for extra in habit.all_habits() {
      if judge.verdict(rooms, secret, secret + [extra]) is :failed(at, _) and at == wanted {
        return (u32(seed), secret + [extra], rooms)
      }
    }
  }

  panic("no guess fails in that room")
}

test "a test is acted out room by room, as far as the step where it fails" {
  set_time_limit(120s)
  last_room = each(0..3)
  (seed, habits, rooms) = failing_in(last_room)
  secret = secret_of(seed, 1)
  var you = Player.new(seed)
  for one in habits { you.add_habit(one) }
  you.press("t")
  for number, place in rooms[..last_room + 1] {
    for at in 0..120 {
      shown = Scene { room: place, now: at, watched: at }
      (screen, robots) = (you.screen(), shown.robots(secret, habits))
      expect screen.contains("room {number + 1} of 3") and screen.count("Room passed") == number
      shown.expect_on(screen, robots, has_footer: false)
      you.wait(1)
      if robots.mark == at { break }
    }
  }

  expect you.screen().contains("Not yet!") and you.state.rooms.shown.room == rooms[last_room]
}

test "a test that's passed is acted out in the rooms that were judged" {
  var you = Player.new()
  you.add_habit(bump_left)
  you.press("t")
  :testing(trial, _) = copy you.state.mode else panic("t starts a test")
  for place in trial.rooms {
    expect you.state.rooms.shown.room == place
    you.wait(120)
  }
}

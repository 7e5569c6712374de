// Whole games, played through the keys and the screen.
import ./habit { Turn }
import ./judge
import ./layout { answer_listed }
import ./player { Player, escape, in_words, right, secret_of }
import ./room { Room }
import ./samples { bump_left }
import ./scene { Scene }
import ./senses { Lamp }

test "every level is won by picking its secret from the menu" {
  seed = u32(each(0..3))
  var you = Player.new(seed)
  for number in 1..=8 {
    for one in secret_of(seed, number) { you.add_habit(one) }
    you.press("t\r")
    expect you.screen().contains("Case {number}:") and you.screen().contains("Solved!")
    you.press("n")
  }
}

test "a habit counts in every slot, whether it's the one that's needed or the one that's wrong" {
  // This is due only when the bump lamp is dark, where the first case's vacuum goes straight
  // anyway.
  idle = Habit { timing: :ending, lamp: :bump, turn: :straight }
  wrong = Habit { timing: :each_time, lamp: :crumbs, turn: :around }
  (slot, is_right) = (each(2..=5), each(true, false))

  var you = Player.new()
  for _ in 1..slot {
    you.add_habit(if is_right { idle } else { bump_left })
  }

  you.add_habit(if is_right { bump_left } else { wrong })
  you.press("t\r")
  expect you.state.guess.habits.size == slot
  expect you.screen().contains(if is_right { "Solved!" } else { "Not yet!" })
}

// Finds a first case, and a habit too many, that fail in this one of the test's rooms.
fn failing_in(wanted: Size) -> (u32, List<Habit>, List<Room>) {
  for seed in 0..50 {
    var dealt = Puzzle.new(u32(seed), 1)
    (secret, rooms) = (secret_of(u32(seed), 1), dealt.take_test([]).rooms)
    for extra in habit.all_habits() {
      if judge.verdict(rooms, secret, secret + [extra]) is :failed(at, _) and at == wanted {
        return (u32(seed), secret + [extra], rooms)
      }
    }
  }

  panic("no guess fails in that room")
}

test "a test is acted out room by room, as far as the step where it fails" {
  set_time_limit(120s)
  last_room = each(0..3)
  (seed, habits, rooms) = failing_in(last_room)
  secret = secret_of(seed, 1)
  var you = Player.new(seed)
  for one in habits { you.add_habit(one) }
  you.press("t")
  for number, place in rooms[..last_room + 1] {
    for at in 0..120 {
      shown = Scene { room: place, now: at, watched: at }
      (screen, robots) = (you.screen(), shown.robots(secret, habits))
      expect screen.contains("room {number + 1} of 3") and screen.count("Room passed") == number
      shown.expect_on(screen, robots, has_footer: false)
      you.wait(1)
      if robots.mark == at { break }
    }
  }

  expect you.screen().contains("Not yet!") and you.state.rooms.shown.room == rooms[last_room]
}

test "a test that's passed is acted out in the rooms that were judged" {
  var you = Player.new()
  you.add_habit(bump_left)
  you.press("t")
  :testing(trial, _) = copy you.state.mode else panic("t starts a test")
  for place in trial.rooms {
    expect you.state.rooms.shown.room == place
    you.wait(120)
  }
}

test "once the secret has been shown, there's no test to win with it" {
  var you = Player.new()
  you.add_habit(bump_left)
  you.press("gy{each("t", "\rt", "?\rt", "{escape}t", "b{escape}t")}\r")
  expect you.state.puzzle.status == :given_up and you.state.puzzle.tests_taken == 0
}

// Returns what a row of the tape has in its newest column.
fn newest_on_tape(screen: Str, label: Str, step: Int) -> Char {
  line =
    screen.lines().last_where(one => one.starts_with("│ {label} ")) else panic("no {label} row")
  line.char_list()[10 + 2 * min(step, 33)]
}

// Follows the words of the help page. `now` and `before` have the count of each lamp that's lit.
fn turn_by_hand(secret: [Habit], now: Map<Lamp, Char>, before: Map<Lamp, Char>) -> Turn {
  for one in secret {
    is_due = match one.timing {
      :each_time => now.has(one.lamp)
      :second => now.get(one.lamp) is some('2' | '4' | '6')
      :third => now.get(one.lamp) is some('3' | '6')
      :later => before.has(one.lamp)
      :ending => before.has(one.lamp) and not now.has(one.lamp)
    }

    if is_due { return one.turn }
  }

  :straight
}

test "what the tape shows is enough to work out every turn from the secret" {
  set_time_limit(120s)
  number = each(2..=9)
  secret = secret_of(4, number)
  var you = Player.new(4, number), before = Map<Lamp, Char>()
  for step in 0..120 {
    screen = you.screen()
    var now = Map<Lamp, Char>()
    for lamp in Lamp.all {
      cell = newest_on_tape(screen, lamp.name, step)
      expect screen.contains("● {lamp.name}") == cell.is_digit()
      if cell.is_digit() { now[lamp] = cell }
    }

    expect newest_on_tape(screen, "vacuum", step) == match turn_by_hand(secret, now, before) {
      :left => 'L'
      :right => 'R'
      :around => 'U'
      :straight => '·'
    }

    before = now
    you.press(right)
  }
}

test "no keys put the box on the vacuum, cut off the screen or leak the secret" (
  choices: List<u8>,
) {
  set_time_limit(120s)
  var you = Player.new()
  you.add_habit(bump_left)
  for choice in choices.first_items(60) {
    events = you.session.active_events().filter(event => event is not :key(:char('q'), _))
    you.session.send_event(events[choice % events.size])
    _ = you.screen()
    you.wait(1)

    screen = you.screen()
    expect not screen.contains("…")
    expect not screen.contains("panic")
    expect not screen.contains("What the vacuum was") or you.state.puzzle.status is not :open
    for at, step in you.state.runs().vacuum { expect you.state.rooms.shown.boxes[at] != step.spot }
  }
}

test "an order that the home can't tell from the secret's wins with three stars" {
  // The habit at `swapped` changes places with the next.
  (seed, number, swapped, words) = each(
    (u32(83), 7, 1, "end of crumbs → reverse, every rug → turn right"),
    (u32(93), 5, 0, "every crumbs → turn left, step after crumbs → reverse"),
    (u32(62), 4, 0, "every 2nd crumbs → reverse, every 2nd wall → turn right"),
  )

  secret = secret_of(seed, number)
  var mine = copy secret
  mine.swap(swapped, swapped + 1)
  expect mine[swapped..swapped + 2].map(in_words).join(", ") == words

  var you = Player.new(seed, number)
  for one in mine { you.add_habit(one) }
  you.press("t\r")
  expect you.screen().contains("It took you 1 test.") and you.stars() == 3
  expect answer_listed(you.screen()) == secret.map(in_words)
}

test "an order that one drop of the box would expose can still fail" {
  var you = Player.new(28, 2)
  you.add_habit(Habit { ..bump_left, lamp: :rug })
  you.add_habit(Habit { ..bump_left, turn: :around })
  you.press("e")
  expect you.screen().contains("Your ghost matches as far as step 120.")
  you.press("s{right.repeat(9)}bb{right}")
  expect you.screen().contains("× At step 11 ")
  you.press("t\r")
  expect you.screen().contains("Test 1, room 1 of 3") and you.screen().contains("× At step 117 ")
  expect you.screen().contains("Not yet!") and you.stars() == 2
}

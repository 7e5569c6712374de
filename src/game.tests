// Whole cases, from the deal to a win or to giving up. A test of one subject, such as the box, goes
// beside that part of the game, in game/. One of how something is drawn goes beside its view.
import ./layout { answer_listed, tape_lines }
import ./player { Player, down, escape, in_words, left, right, secret_of, up }
import ./samples { bump_left }

test "the first case goes as README.md shows" {
  var state = Game.new(1, 1, is_practice: true)
  state.begin_on_help()
  var you = Player.of(state)
  you.press("\rs")
  expect you.screen().contains("It has one plain habit.")
  you.press(right.repeat(8))
  expect you.screen().contains("╭ Steps 1 to 9.")
  expect tape_lines(you.screen()) == [
    "│ bump            1   2   │                                                    │",
    "│ rug             ┊   ┊   │                                                    │",
    "│ crumbs    1     ┊   ┊   │                                                    │",
    "│ wall            ┊   ┊   │                                                    │",
    "│ vacuum  · · · · L · L · ·                                                    │",
    "│ ghost                                                                        │",
  ]

  you.press("\r{left}{down}\r")
  expect you.screen().contains("× At step 5 the vacuum turns left, but your ghost turns right.")
  you.press("{up}\r{left}{up}\r")
  expect you.screen().contains("Your ghost matches as far as step 9.")
  you.press("bb")
  you.wait(1)
  expect you.screen().contains("BOX(▼)") and you.screen().contains("● bump")
  you.press("e")
  expect you.screen().contains("Your ghost matches as far as step 120.")
  you.press("t\r")
  expect you.screen().contains("Solved! Your ghost matched every step in all 3 rooms.")
  expect you.screen().contains("It took you 1 test. You've earned 3 stars.")
}

test "every level is won by picking its secret from the menu" {
  seed = u32(each(0..3))
  var you = Player.new(seed)
  for number in 1..=8 {
    for one in secret_of(seed, number) { you.add_habit(one) }
    you.press("t\r")
    expect you.screen().contains("Case {number}:") and you.screen().contains("Solved!")
    you.press("n")
  }
}

test "giving up asks first, and then shows the secret without a win" {
  var you = Player.new()
  you.press("g\rn")
  expect not you.screen().contains("every bump") and you.state.puzzle.status == :open
  you.press("gy")
  expect you.screen().contains("every bump") and not you.screen().contains("Solved")
  you.press("n")
  expect you.screen().contains("Case 2:")
}

test "once the secret has been shown, there's no test to win with it" {
  var you = Player.new()
  you.add_habit(bump_left)
  you.press("gy{each("t", "\rt", "?\rt", "{escape}t", "b{escape}t")}\r")
  expect you.state.puzzle.status == :given_up and you.state.puzzle.tests_taken == 0
}

test "no keys put the box on the vacuum, cut off the screen or leak the secret" (
  choices: List<u8>,
) {
  set_time_limit(120s)
  var you = Player.new()
  you.add_habit(bump_left)
  for choice in choices.first_items(60) {
    events = you.session.active_events().filter(event => event is not :key(:char('q'), _))
    you.session.send_event(events[choice % events.size])
    _ = you.screen()
    you.wait(1)

    screen = you.screen()
    expect not screen.contains("…")
    expect not screen.contains("panic")
    expect not screen.contains("What the vacuum was") or you.state.puzzle.status is not :open
    for at, step in you.state.runs().vacuum { expect you.state.rooms.shown.boxes[at] != step.spot }
  }
}

test "an order that the home can't tell from the secret's wins with three stars" {
  // The habit at `swapped` changes places with the next.
  (seed, number, swapped, words) = each(
    (u32(83), 7, 1, "end of crumbs → reverse, every rug → turn right"),
    (u32(93), 5, 0, "every crumbs → turn left, step after crumbs → reverse"),
    (u32(62), 4, 0, "every 2nd crumbs → reverse, every 2nd wall → turn right"),
  )

  secret = secret_of(seed, number)
  var mine = copy secret
  mine.swap(swapped, swapped + 1)
  expect mine[swapped..swapped + 2].map(in_words).join(", ") == words

  var you = Player.new(seed, number)
  for one in mine { you.add_habit(one) }
  you.press("t\r")
  expect you.screen().contains("It took you 1 test.") and you.stars() == 3
  expect answer_listed(you.screen()) == secret.map(in_words)
}

test "an order that one drop of the box would expose can still fail" {
  var you = Player.new(28, 2)
  you.add_habit(Habit { ..bump_left, lamp: :rug })
  you.add_habit(Habit { ..bump_left, turn: :around })
  you.press("e")
  expect you.screen().contains("Your ghost matches as far as step 120.")
  you.press("s{right.repeat(9)}bb{right}")
  expect you.screen().contains("× At step 11 ")
  you.press("t\r")
  expect you.screen().contains("Test 1, room 1 of 3") and you.screen().contains("× At step 117 ")
  expect you.screen().contains("Not yet!") and you.stars() == 2
}

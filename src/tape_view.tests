import ./habit { Habit }
import ./player { Player, left, right, secret_of }
import ./samples { bump_right }

test "the tape has each lamp's count above the turn that followed" {
  var you = Player.new()
  you.wait(12)
  screen = you.screen()
  expect screen.contains("│ bump            1   2           │  ")
  expect screen.contains("│ vacuum  · · · · L · L · · · · · ·  ")
}

test "the tape doesn't show steps that haven't been watched, and keeps those that have" {
  var you = Player.new()
  you.wait(9)
  expect you.screen().contains("Steps 1 to 10.")
  you.press("s")
  expect you.screen().contains("Steps 1 to 10.")
}

test "the tape scrolls to keep the current step in view" {
  var you = Player.new()
  you.press("e")
  expect you.screen().contains("Steps 87 to 120.")
  you.press(left.repeat(60))
  expect you.screen().contains("Steps 39 to 72.")
  you.press("s")
  expect you.screen().contains("Steps 1 to 34.")
}

test "the ghost's row points back to a mark that has scrolled away" {
  var you = Player.new()
  you.add_habit(bump_right)
  you.press("e")
  expect you.screen().contains("ghost   « × at step 5 ")
}

// Returns what a row of the tape has in its newest column.
fn newest_on_tape(screen: Str, label: Str, step: Int) -> Char {
  line =
    screen.lines().last_where(one => one.starts_with("│ {label} ")) else panic("no {label} row")
  line.char_list()[10 + 2 * min(step, 33)]
}

// Follows the words of the help page. `now` and `before` have the count of each lamp that's lit.
fn turn_by_hand(secret: [Habit], now: Map<Lamp, Char>, before: Map<Lamp, Char>) -> Turn {
  for one in secret {
    is_due = match one.timing {
      :each_time => now.has(one.lamp)
      :second => now.get(one.lamp) is some('2' | '4' | '6')
      :third => now.get(one.lamp) is some('3' | '6')
      :later => before.has(one.lamp)
      :ending => before.has(one.lamp) and not now.has(one.lamp)
    }

    if is_due { return one.turn }
  }

  :straight
}

test "what the tape shows is enough to work out every turn from the secret" {
  set_time_limit(120s)
  number = each(2..=9)
  secret = secret_of(4, number)
  var you = Player.new(4, number), before = Map<Lamp, Char>()
  for step in 0..120 {
    screen = you.screen()
    var now = Map<Lamp, Char>()
    for lamp in Lamp.all {
      cell = newest_on_tape(screen, lamp.name, step)
      expect screen.contains("● {lamp.name}") == cell.is_digit()
      if cell.is_digit() { now[lamp] = cell }
    }

    expect newest_on_tape(screen, "vacuum", step) == match turn_by_hand(secret, now, before) {
      :left => 'L'
      :right => 'R'
      :around => 'U'
      :straight => '·'
    }

    before = now
    you.press(right)
  }
}

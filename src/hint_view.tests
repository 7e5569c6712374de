import ./habit { Habit, Habits }
import ./layout { first_keys_row, hints_listed, tape_title_row }
import ./player { Player, escape, in_words, secret_of, up }
import ./samples { bump_right, wallflower }

const third_bump_reverse = Habit { timing: :third, lamp: :bump, turn: :around }

test "hints name the pairings that the player lacks, until they've named them all" {
  var you = Player.new(11, 4)
  you.add_habit(third_bump_reverse)
  you.press("h{each("n", escape)}")
  expect you.stars() == 3 and you.screen().contains("Steps 1 to")
  you.press("hy")
  expect you.screen().contains("begins \"every 2nd rug\".") and you.stars() == 2
  you.press("hy")
  expect you.screen().contains("begins \"every wall\".") and you.stars() == 1
  you.press("hy")
  expect you.screen().contains("There's nothing new") and you.stars() == 1
  you.press("\r{up}xhy")
  expect you.screen().contains("begins \"every 3rd bump\".")

  you.press("\rhy")
  expect you.screen().contains("there are no more") and not you.screen().contains("Take a hint")
  expect hints_listed(you.screen()) == [
    "Hint 1: every 2nd rug",
    "Hint 2: every wall",
    "Hint 4: every 3rd bump",
    "1 hint found nothing new at the time.",
  ]

  you.press(escape)
  for one in wallflower { you.add_habit(one) }
  you.press("t\r")
  expect you.screen().contains("Solved!") and you.stars() == 1
  expect you.state.puzzle.tests_taken == 1 and you.state.puzzle.hints.size == 4
}

test "once the only habit has been named, the only key that's listed goes back to work" {
  var you = Player.paused()
  you.press("h")
  expect you.screen().contains("You haven't taken any in this case.")
  you.press("y")
  expect you.screen().contains("One of its habits begins \"every bump\".")
  expect you.screen().contains("Its turn is yours to work out.")

  you.press("h")
  before = you.screen()
  expect before.contains("there are no more")
  expect before.lines()[first_keys_row..].join("").trim() == "esc back to work"
  you.press("y")
  expect you.screen() == before and you.stars() == 2
}

test "the offer is the same whether or not there's anything new to tell" {
  var stuck = Player.new(11, 4), nearly = Player.new(11, 4)
  for one in wallflower { nearly.add_habit(one) }
  stuck.press("h")
  nearly.press("h")
  expect stuck.screen().contains("Take a hint? It costs a star")
  expect stuck.screen().lines()[tape_title_row..] == nearly.screen().lines()[tape_title_row..]
}

test "a y that's held down takes one hint" {
  var you = Player.new(11, 4)
  you.press("hyyy")
  expect you.state.puzzle.hints.size == 1
}

test "there's a hint after a failed test, but none during a test or in a closed case" {
  (keys, hints) = each(("t\r", 1), ("t", 0), ("gy", 0))
  var you = Player.new()
  you.add_habit(bump_right)
  you.press("{keys}hy")
  expect you.state.puzzle.hints.size == hints
}

test "any number of hints fit on the screen" {
  var you = Player.new(2, 7)
  secret = secret_of(2, 7)
  for one in secret { you.add_habit(one) }
  for _ in secret { you.press("{"hy".repeat(3)}\r{up}xhy") }
  expect hints_listed(you.screen()).size == 5 and not you.screen().contains("…")
  expect you.screen().contains("12 hints found nothing new")
}

fn without_turn(one: Habit) -> Text { in_words(one).cut_text(" →").0 }

test "the hints are the secret's habits in order, less the turns and what's been guessed" (
  seed: u32,
  habits: Habits,
) {
  set_time_limit(120s)
  number = Int(seed % 7) + 1
  var you = Player.new(seed, number)
  for one in habits { you.add_habit(one) }

  lacking = secret_of(seed, number)
    .map(without_turn)
    .filter(words => not habits.map(without_turn).has(words))
  for at, words in lacking {
    you.press("hy")
    expect you.screen().contains("One of its habits begins \"{words}\".")
    expect hints_listed(you.screen())[at] == "Hint {at + 1}: {words}"
  }

  you.press("hy")
  is_all_told = lacking.size == you.state.puzzle.level().habit_count
  expect you.screen().contains(if is_all_told { "no more" } else { "There's nothing new" })
}

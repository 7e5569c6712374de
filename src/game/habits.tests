// Changing the ghost's habits.
import ../player { Player, down, escape, left, right, up }
import ../samples { bump_left, second_rug_reverse }

test "the ghost tries a habit while the menu is still open" {
  var you = Player.new()
  you.press("{right.repeat(8)}\r")
  expect you.screen().contains("ghost   · · · · L · L · ·")
  you.press("{left}{down}")
  expect you.screen().contains("ghost   · · · · R×")
  you.press(escape)
  expect you.state.runs().ghost is none
}

test "the menu goes round at its edges, and replaces the selected habit" {
  var you = Player.new()
  you.add_habit(bump_left)
  you.press("{up}\r{up}{left}{up}\r")
  expect you.state.guess.habits == [Habit { timing: :ending, lamp: :bump, turn: :straight }]
}

test "habits can be moved up and deleted" {
  var you = Player.new()
  you.add_habit(bump_left)
  you.add_habit(second_rug_reverse)
  you.press("xu")
  expect you.state.guess.habits == [bump_left, second_rug_reverse]
  you.press("{up}uu")
  expect you.state.guess.habits == [second_rug_reverse, bump_left]
  you.press("x")
  expect you.state.guess.habits == [bump_left]
}

test "a full list has no empty slot to select" {
  var you = Player.new()
  for _ in 0..5 { you.add_habit(bump_left) }
  you.press(down)
  expect you.state.guess.selected == 4 and not you.screen().contains("add a habit")
  expect you.screen().contains("otherwise")
}

// Watching the two robots, and the mark where they part.
import ../player { Player, left, right }
import ../samples { bump_left, bump_right }

test "the vacuum roams by itself, and leaves a trail" {
  var you = Player.new()
  you.wait(26)
  screen = you.screen()
  expect screen.contains("Case 1: Fresh from the Shop") and screen.contains("step 27 of 120")
  expect screen.contains("│ │ ░░░ ∴  ·  ∴ table  ·  ·  · ░░░░░░░░░│")
  expect screen.contains("│ ╭───────────────────────────────────╮ │")
  expect screen.contains("│[▼] ·  ·  ∴")
}

test "a lamp lights on the step of the bump" {
  var you = Player.new()
  you.press(right.repeat(3))
  expect you.screen().contains("○ bump")
  you.press(right)
  expect you.screen().contains("● bump")
}

test "space pauses, and the arrows step without passing either end" {
  var you = Player.new()
  you.wait(2)
  you.press(" ")
  you.wait(5)
  expect you.screen().contains("step 3 of 120, paused")
  you.press(left.repeat(5))
  expect you.screen().contains("step 1 of")
  you.press("e{right}")
  expect you.screen().contains("step 120 of")
}

test "playing stops at the end, and space then starts again" {
  var you = Player.new()
  you.wait(130)
  expect you.screen().contains("step 120 of 120, paused")
  you.press(" ")
  you.wait(1)
  expect you.screen().contains("step 2 of 120 ")
}

test "a ghost with the right habit rides along with the vacuum" {
  var you = Player.new()
  you.add_habit(bump_left)
  you.press("e")
  expect you.screen().contains("Your ghost matches as far as step 120.")
  expect not you.screen().contains("×")
  you.press("s")
  expect you.screen().contains("(►)")
}

test "playing pauses at the first disagreement, which is marked in the room and on the tape" {
  var you = Player.new()
  you.add_habit(bump_right)
  expect not you.screen().contains("×")
  you.press(" ")
  you.wait(20)
  screen = you.screen()
  expect screen.contains("step 5 of 120, paused") and screen.contains("▲×▽│")
  expect screen.contains("ghost   · · · · R×")
  expect screen.contains("At step 5 the vacuum turns left, but your ghost turns right.")
}

test "the mark appears when its step is reached, and not a step sooner" {
  var you = Player.new()
  you.add_habit(bump_right)
  you.press("{right.repeat(3)}d")
  expect you.screen().contains("step 4 of 120") and not you.screen().contains("×")
  expect you.screen().contains("Your ghost matches as far as step 4.")
  you.press("{right}s")
  expect you.screen().contains("× At step 5")
}

test "the ghost goes its own way after the mark, and d goes back there" {
  var you = Player.new()
  you.add_habit(bump_right)
  you.press(right.repeat(8))
  expect you.screen().contains("(▽)") and you.screen().contains(" × │")
  you.press("d")
  expect you.screen().contains("step 5 of 120")
}

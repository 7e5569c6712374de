import ./player { Player, left }
import ./samples { bump_right }

test "the tape has each lamp's count above the turn that followed" {
  var you = Player.new()
  you.wait(12)
  screen = you.screen()
  expect screen.contains("│ bump            1   2           │  ")
  expect screen.contains("│ vacuum  · · · · L · L · · · · · ·  ")
}

test "the tape doesn't show steps that haven't been watched, and keeps those that have" {
  var you = Player.new()
  you.wait(9)
  expect you.screen().contains("Steps 1 to 10.")
  you.press("s")
  expect you.screen().contains("Steps 1 to 10.")
}

test "the tape scrolls to keep the current step in view" {
  var you = Player.new()
  you.press("e")
  expect you.screen().contains("Steps 87 to 120.")
  you.press(left.repeat(60))
  expect you.screen().contains("Steps 39 to 72.")
  you.press("s")
  expect you.screen().contains("Steps 1 to 34.")
}

test "the ghost's row points back to a mark that has scrolled away" {
  var you = Player.new()
  you.add_habit(bump_right)
  you.press("e")
  expect you.screen().contains("ghost   « × at step 5 ")
}

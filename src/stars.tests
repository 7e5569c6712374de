import ./player { Player, up }
import ./samples { bump_left, bump_right, rug_reverse, wallflower }

test "a failed test costs a star once it has been acted out, and a passed one is free" {
  var you = Player.new(11, 4)
  you.add_habit(rug_reverse)
  you.press("t")
  expect you.screen().contains("Testing.")
  while you.screen().contains("Testing.") {
    expect you.stars() == 3
    you.wait(1)
  }

  expect you.screen().contains("Not yet!") and you.stars() == 2
  you.press("\r{up}x")
  for one in wallflower { you.add_habit(one) }
  you.press("t")
  expect you.stars() == 2
  you.press("\r")
  expect you.screen().contains("Solved!") and you.stars() == 2
  expect you.screen().contains("You've earned 2 stars.")
}

test "a solved case earns at least one star, and the next is worth three again" {
  (failures, earned) = each((0, 3), (1, 2), (2, 1), (3, 1), (6, 1))
  var you = Player.new()
  you.add_habit(bump_right)
  you.press("{"t\r\r".repeat(failures)}{up}x")
  expect you.stars() == earned
  you.add_habit(bump_left)
  you.press("t\r")
  expect you.screen().contains("Solved!") and you.stars() == earned
  you.press("n")
  expect you.stars() == 3
}

test "boxes are free, and giving up earns nothing" {
  var you = Player.new()
  you.press("bbbxg")
  expect you.stars() == 3 and you.screen().contains("Giving up earns no stars.")
  you.press("y")
  expect you.stars() == 0
}

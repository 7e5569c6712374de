import ./layout { cases_listed }
import ./player { Player, down, escape, up }
import ./samples { bump_left, bump_right }

test "the casebook lists the closed cases, newest first, with the total of their stars" {
  var you = Player.new(11)
  you.press("bb")
  you.add_habit(bump_left)
  you.press("t\r")
  expect you.screen().contains("Solved!") and you.stars() == 3
  you.press("ngy{each("", "n")}c")
  expect cases_listed(you.screen())
    == ["2 A Fussy Cleaner ☆☆☆ 0 0", "1 Fresh from the Shop ★★★ 1 0"]
  expect you.screen().contains("Casebook: 3 stars in all")
}

test "a case is listed with its tests and its hints" {
  var you = Player.new()
  you.add_habit(bump_right)
  you.press("t\r\r{up}xhy\r")
  you.add_habit(bump_left)
  you.press("t\rc")
  expect cases_listed(you.screen()) == ["1 Fresh from the Shop ★☆☆ 2 1"]
  expect you.screen().contains("Casebook: 1 star in all")
}

test "an open case isn't listed, even after a failed test" {
  var you = Player.new()
  you.add_habit(bump_right)
  you.press(each("c", "t\rc"))
  expect you.screen().contains("You haven't closed a case yet.")
}

test "Esc goes back to the case as it was, whether it's open or closed" {
  var you = Player.new()
  you.press(each("", "gy"))
  before = you.screen()
  you.press("c")
  you.wait(3)
  you.press(escape)
  expect you.screen() == before
}

test "the casebook can't give away a test that's being acted out" {
  var you = Player.new()
  you.add_habit(bump_left)
  you.press("tc")
  expect you.screen().contains("Testing.") and not you.screen().contains("Casebook")
}

test "a long list scrolls, and stays inside 80 by 24 in a larger window" {
  var you = Player.new(size: each((80, 24), (120, 50)))
  you.press("{"gyn".repeat(21)}c")
  expect you.screen().contains(" 21  The Eccentric") and not you.screen().contains("Fresh from")
  you.press(down.repeat(2))
  expect you.screen().contains("Fresh from") and not you.screen().contains(" 21  The Eccentric")
  expect you.screen().contains("esc back")
}

test "the highest case's number fits" {
  var you = Player.new(1, 4_294_967_295)
  you.press("gyc")
  expect cases_listed(you.screen()) == ["4294967295 The Eccentric ☆☆☆ 0 0"]
  expect you.screen().contains("Case 4294967295: The Eccentric ☆☆☆")
}

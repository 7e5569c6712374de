// Dropping the box and taking it away.
import ../player { Player, left, right, up }
import ../samples { bump_left }

test "a box that's dropped in the vacuum's way is bumped on the next step" {
  var you = Player.new()
  you.press("{right}b")
  expect you.screen().contains("[►]»·«")
  you.press("b")
  expect you.screen().contains("[►]BOX")
  you.wait(1)
  expect you.screen().contains("[▲]BOX") and you.screen().contains("● bump")
}

test "the ghost meets the box too" {
  var you = Player.new()
  you.add_habit(bump_left)
  you.press("bbe")
  expect you.screen().contains("Your ghost matches as far as step 120.")
}

test "a box that's dropped on a stuck ghost is seen when the vacuum bumps into it" {
  var you = Player.new(53)
  you.add_habit(Habit { timing: :each_time, lamp: :rug, turn: :left })
  you.press("{right.repeat(8)}bb{right}")
  expect you.screen().contains("● bump")
  expect ["△", "▷", "▽", "◁"].any(ghost => you.screen().contains("B{ghost}X"))
}

test "the box can't be dropped on the vacuum or on furniture" {
  var you = Player.new()
  you.press("b{left.repeat(each(1, 4))}\r")
  expect you.screen().contains("Something is already there.")
    and you.state.rooms.shown.box() is none
}

test "the box isn't there before it was dropped, or after it's taken away" {
  var you = Player.new()
  you.press("e{left.repeat(117)}b{up.repeat(3)}\r")
  expect you.screen().contains("BOX") and you.screen().contains("Steps 1 to 3.")
  you.press(left)
  expect not you.screen().contains("BOX")
  you.press("{right.repeat(3)}bx")
  expect not you.screen().contains("BOX")
  you.press(left)
  expect you.screen().contains("BOX")
}

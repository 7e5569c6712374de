// Keys that stand in for others, and keys that must do nothing.
import ./player { Player, end_key, home_key }
import ./samples { bump_right }

test "End and Home go to the last step and the first, just as e and s do" {
  var you = Player.paused(), other = Player.paused()
  for (key, letter, step) in [(end_key, "e", 120), (home_key, "s", 1)] {
    you.press(" {key}")
    other.press(" {letter}")
    expect you.screen().contains("step {step} of 120, paused") and you.screen() == other.screen()
  }
}

test "once I've given up, the keys for working on the case do nothing, but I can look around" {
  var you = Player.paused()
  you.add_habit(bump_right)
  you.press("t\r\rgy")
  before = you.screen()
  expect before.contains("The vacuum wins this one.")
  expect before.contains("× At step 9 the vacuum turns left, but your ghost turns right.")
  for key in "?hbtxuzg\r".chars {
    you.press("{key}")
    expect you.screen() == before
  }

  you.press("\t")
  expect you.screen().contains("╭ Home") and you.screen().contains("What the vacuum was thinking")
  you.press("ed")
  expect you.screen().contains("step 5 of 120")
}

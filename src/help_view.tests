// What the help page says.
import ./player { Player }

test "the help fits the screen, and the vacuum waits while it's open" {
  var you = Player.new()
  you.press("?")
  you.wait(3)
  expect you.screen().contains("∴ crumbs") and you.screen().contains("enter play")
  expect not you.screen().contains("…")
  you.press("\r")
  you.wait(1)
  expect you.screen().contains("step 2 of")
}

test "the help gives the prices, and the keys for hints and the casebook" {
  var you = Player.new()
  expect you.screen().contains("h hint  c casebook")
  you.press("?")
  words = you.screen().replace("│", "").words().list().join(" ")
  expect words.contains("three stars. Each failed test and each hint (h) costs one")
  expect words.contains("earns at least one. Giving up earns none. Boxes are free.")
  expect words.contains("Your casebook (c)")
}

test "the help gives the rules that rulebook.stet states" {
  var you = Player.new()
  you.press("?")
  expect you.screen()
    .words()
    .list()
    .join(" ")
    .contains(
      each(
        "│ bump its last drive was blocked │",
        "│ rug it's on a rug │",
        "│ crumbs it has just sucked up crumbs │",
        "│ wall something solid was on its left as it arrived │",
        "│ every on each step that the lamp is lit │",
        "│ every 2nd when the lamp is lit and its count is 2, 4 or 6 │",
        "│ every 3rd when the lamp is lit and its count is 3 or 6 │",
        "│ step after when the lamp was lit on the step before │",
        "│ end of when the lamp was lit on the step before, and now isn't │",
      )
    )
}

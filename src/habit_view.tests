import ./layout { answer_listed }
import ./level
import ./player { Player, down, escape, in_words, secret_of, up }
import ./samples { second_rug_reverse }

test "every habit can be picked from the menu, and is listed in full" {
  wanted = Habit { timing: each(Timing.all), lamp: each(Lamp.all), turn: each(Turn.all) }
  var you = Player.new()
  you.add_habit(wanted)
  expect you.state.guess.habits == [wanted]

  words = you.screen().words().list().join(" ")
  expect words.contains("{wanted.timing.words} {wanted.lamp.name} → {wanted.turn.words}")
  expect words.contains(in_words(wanted))

  // The menu points at those same words when it's opened on the habit.
  you.press("{up}\r")
  parts = [wanted.timing.words, wanted.lamp.name, wanted.turn.words]
  expect parts.all(part => you.screen().contains("»{part} ")) and you.screen().count("»") == 3
}

test "the menu opens on the selected habit and explains it, and Esc leaves it as it was" {
  var you = Player.new()
  you.add_habit(second_rug_reverse)
  you.press("{up}\r")
  expect you.screen().contains("It reverses when the lamp is lit and its count is 2, 4 or 6.")
  you.press("{down}{escape}")
  expect you.state.guess.habits == [second_rug_reverse] and you.screen().contains("Your habits")
}

test "no habit's explanation is cut off" {
  var you = Player.new()
  you.add_habit(Habit { timing: each(Timing.all), lamp: each(Lamp.all), turn: :straight })
  you.press("{up}\r")
  expect not you.screen().contains("…")
}

test "a case shows its own clue, and at its end the whole secret in order" {
  number = each(1..=7)
  var you = Player.new(2, number)
  expect you.screen().contains(level.Level.all[number - 1].clue)
  you.press("gy")
  expect answer_listed(you.screen()) == secret_of(2, number).map(in_words)
}

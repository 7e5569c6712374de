// Taking moves back with z.
import ../layout { clue_row, hints_listed, last_row, lines_except, panel_lines }
import ../player { Player, down, escape, left, right, up }
import ../samples { wallflower }

const a = wallflower[0]
const b = wallflower[1]
const c = wallflower[2]
const nothing = "There's nothing to take back."

// Starts case 4 of seed 11, paused at step 1, and enters these habits.
fn player_with(habits: [Habit]) -> Player {
  var you = Player.paused(11, 4)
  for one in habits { you.add_habit(one) }
  you
}

fn Player.is_paused_at(edit self, step: Int) -> Bool {
  @screen().contains("step {step} of 120, paused")
}

test "an erased habit comes back in its place, and so does the step that I was on" {
  var you = player_with([a, b, c])
  you.press("e{up}{up}")
  before = you.screen()
  you.press("x")
  expect you.screen().contains("× At step 6 ")
  you.press("dz")
  expect you.screen() == before and you.is_paused_at(120) and you.stars() == 3
  expect you.state.guess.habits == [a, b, c] and before.contains("» every 2nd rug")
  expect not before.contains("×")
}

test "a raise, an edit and three new habits are taken back one at a time" {
  var you = player_with([a, b, c])
  you.press("e{up.repeat(3)}\r{left}{down}{down}\r{down}u")
  reversing = Habit { ..a, turn: :around }
  expect you.state.guess.habits == [reversing, c, b]
  you.press("z")
  expect you.state.guess.habits == [reversing, b, c] and you.screen().contains("× At step 12 ")
  you.press("z")
  expect you.state.guess.habits == [a, b, c] and not you.screen().contains("×")
  for count in reverse 0..3 {
    you.press("z")
    expect you.state.guess.habits == wallflower[..count]
  }

  expect you.is_paused_at(1) and you.state.runs().ghost is none
  expect not you.screen().contains(nothing)
  you.press("z")
  expect you.screen().contains(nothing)
}

test "an early box is taken back, with the later box and the tape that it wiped" {
  var you = player_with([])
  you.press("{right.repeat(19)}bb{right.repeat(40)}{left.repeat(55)}bb")
  expect you.screen().contains("Steps 1 to 5.")
  you.press("z")
  expect you.is_paused_at(5) and you.state.rooms.shown.watched == 59
  for step in 5..=21 {
    expect you.is_paused_at(step) and you.screen().contains("BOX") == (step >= 20)
    if step == 21 { expect you.screen().contains("● bump") }
    you.press(right)
  }

  you.press("z")
  expect you.is_paused_at(20) and you.screen().contains("Steps 1 to 20.")
  expect you.state.rooms.shown.boxes.all(box => box is none)
}

test "looking around isn't a move, and nor is a key that changes nothing" {
  var you = player_with([a])
  you.press("xu{up}u\r\r{right.repeat(9)}")
  you.press("bx\r")  // The vacuum faces a wall, so the aim starts on it.
  expect you.screen().contains("Something is already there.")
  you.press("{escape}?\r\thnc{escape}gn\r{down}{escape}z")
  expect you.screen() == player_with([]).screen() and you.is_paused_at(1)
}

test "there's no limit to how far back I can go" {
  set_time_limit(120s)
  var you = player_with([a, b])
  you.press("{up}{"u{down}".repeat(500)}{"z".repeat(499)}")
  expect you.state.guess.habits == [b, a]
  you.press("z")
  expect you.state.guess.habits == [a, b]
  you.press("zz")
  expect you.state.guess.habits.is_empty()
}

test "raising a habit above its twin isn't a move" {
  var you = player_with([a, a])
  you.press("{up}uz")
  expect you.state.guess.habits == [a]
}

test "dropping the box where it is already is a move only if it wipes the tape" {
  var you = player_with([])
  you.press("{right.repeat(4)}bb")
  box = you.state.rooms.shown.box() else panic("it was dropped")
  you.state.drop_box(box)
  you.press("{right.repeat(3)}{left.repeat(3)}")
  before = you.screen()
  you.state.drop_box(box)
  you.press("z")
  expect you.screen() == before and before.contains("Steps 1 to 8.")
  you.press("z")
  expect you.state.rooms.shown.box() is none
}

test "z goes back to the room of the move, and puts the other rooms back too" {
  var you = player_with([a])
  you.press("t\r\r\t{right.repeat(4)}bb \t")
  there = you.screen()
  you.press("\t")
  home = you.screen()
  you.press("bxe\tez")
  expect you.screen() == home and home.contains("╭ Home") and home.contains("BOX")
  you.press("\t")
  expect you.screen() == there
}

test "z doesn't go back past the start of the case" {
  var you = player_with([a])
  you.press("gyn")
  you.add_habit(b)
  you.press("zzz")
  expect you.screen().contains("Case 5:") and you.state.guess.habits.is_empty()
  expect you.state.rooms.shown.room == you.state.puzzle.home and you.screen().contains(nothing)
}

test "z works wherever h does, and the screen shows it there" {
  (keys, works) = each(
    ("", true),
    (" ", true),
    ("t\r", true),
    ("t\r\re", true),
    ("hy", true),
    ("\r", false),
    ("b", false),
    ("h", false),
    ("g", false),
    ("c", false),
    ("?", false),
    ("t", false),
    ("gy", false),
  )

  var you = player_with([a])
  you.press(keys)
  before = you.screen()
  expect before.contains("z undo") == works and before.contains(" h hint") == works
  expect not before.contains("…")
  you.press("zz")
  if works {
    expect you.state.guess.habits.is_empty() and you.is_paused_at(1)
    expect you.screen().contains("╭ Home") and you.state.mode is :watching
  } else {
    expect you.screen() == before
  }
}

test "with nothing to take back, the screen says so until my next key, and the vacuum plays on" {
  key = each(" ", right, "b", "?", "k", escape, "\x1b[5~", "\x01")
  var you = Player.new(11, 4), other = Player.new(11, 4)
  you.press(each("z", "zz"))
  you.wait(3)
  other.wait(3)
  (mine, theirs) = (you.screen(), other.screen())
  expect mine.lines()[clue_row].contains(nothing) and mine.contains(" h hint  c casebook")
  expect lines_except(mine, clue_row) == lines_except(theirs, clue_row)
  expect mine.contains("step 4 of 120 ")

  you.press(key)
  other.press(key)
  expect you.screen() == other.screen()
}

test "z doesn't go back past coming back, and then leaves a failed test's result on the screen" {
  var you = Player.with_casebook(11)
  you.add_habit(a)
  you.press("t\r")
  you.leave_and_come_back()
  before = you.screen()
  you.press("z")
  expect lines_except(you.screen(), last_row) == lines_except(before, last_row)
  expect before.contains("Not yet!")
  expect you.screen().lines()[last_row].contains(nothing)
  you.press("k")
  expect you.screen() == before
}

test "z goes back to before a test, which still counts, and its room stays mine" {
  var you = player_with([a, b])
  you.press("{right.repeat(4)}{up}x")
  before = you.screen()
  you.press("t\r")
  failed_in = copy you.state.rooms.shown.room
  you.press(each("z", "\rez", "\tez"))
  expect panel_lines(you.screen()) == panel_lines(before) and you.stars() == 2
  expect you.screen().contains("You're back before your test, but it still counts.")

  you.press("z")
  expect you.state.guess.habits == [a, b] and not you.screen().contains("still counts")
  you.press("zzz")
  expect you.screen().contains(nothing) and you.stars() == 2
  you.press("\t")
  expect you.screen().contains("╭ Test 1") and you.state.rooms.shown.room == failed_in
  you.press("\t")
  expect you.screen().contains("╭ Home")
}

test "the test after z has new rooms, and the case earns no more for it" {
  var you = player_with([a]), other = player_with([a])
  you.press("t\rzt\r")
  other.press("t\r\rt\r")
  expect you.screen() == other.screen() and you.screen().contains("╭ Test 2")

  you.press("z")
  for one in [b, c] { you.add_habit(one) }
  you.press("t\r")
  expect you.screen().contains("It took you 3 tests. You've earned 1 star.")
}

test "z goes back to before a hint, which still counts and is still listed" {
  var you = player_with([a])
  you.press("{up}x{right.repeat(4)}hy{each("z", "\rez")}")
  expect you.is_paused_at(5) and you.stars() == 2 and you.state.guess.habits.is_empty()
  expect you.screen().contains("You're back before your hint, but it still counts.")
  you.press("zh")
  expect you.state.guess.habits == [a] and you.stars() == 2
  expect hints_listed(you.screen()) == ["Hint 1: every 3rd bump"]
}

test "every key fits on the screen, with a mark, another room and a notice" {
  var you = player_with([a])
  you.press("et\rz")
  expect you.screen().contains("d go to ×  tab next room  b box  z undo")
  expect you.screen().contains("still counts.") and not you.screen().contains("…")
}

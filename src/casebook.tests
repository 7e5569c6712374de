// The bytes of a casebook, and the game that comes back from them. No file is used here.
import ./layout { hints_listed }
import ./player { Player, down, left, right, up }
import ./samples { bump_left, bump_right, rug_reverse }

test "I come back paused, to the same step, habit, box, tape and mark" {
  var you = Player.with_casebook(11)
  you.add_habit(rug_reverse)
  you.press("{right.repeat(9)}bb{right.repeat(30)}{left.repeat(15)}")
  before = you.screen()
  expect before.contains("step 25 of 120, paused") and before.contains("BOX")
  expect before.contains("× At step") and you.stars() == 3

  you.leave_and_come_back()
  you.wait(3)
  expect you.screen() == before and you.state.rooms.shown.watched == 39
}

test "an open menu, aim, question or page is cancelled" {
  var you = Player.with_casebook(1)
  you.add_habit(bump_right)
  you.press("{right}{up}")
  before = you.screen()
  you.press(each("\r{down}", "b{down}", "g", "h", "c", "?", " "))
  you.leave_and_come_back()
  expect you.screen() == before
}

test "if I leave during a test, I come back to its result" {
  (mine, ticks) = each((bump_right, 0), (bump_right, 1), (bump_left, 0), (bump_left, 200))
  var you = Player.with_casebook(1), stays = Player.with_casebook(1)
  stays.add_habit(mine)
  stays.press("t\r")
  you.add_habit(mine)
  you.press("t")
  you.wait(ticks)
  expect you.screen().contains("Testing.")

  for _ in 0..2 {
    you.leave_and_come_back()
    expect you.screen() == stays.screen()
  }

  you.press("\t")
  expect you.screen().contains("╭ Home") and not you.screen().contains("Not yet!")
}

test "my hints come back, and the next one follows on" {
  var you = Player.with_casebook(11)
  you.press("{"gyn".repeat(3)}hy")
  you.leave_and_come_back()
  you.press("hy")
  expect hints_listed(you.screen()) == ["Hint 1: every 3rd bump", "Hint 2: every 2nd rug"]
}

fn sample() -> List<u8> {
  var you = Player.with_casebook(1)
  you.press("gynbbhy\r")
  you.add_habit(bump_right)
  encode(you.state.progress())
}

test "a casebook that's cut short, added to or changed in any byte is refused" {
  whole = sample()
  for at in 0..whole.size {
    wanted: Refusal = if at < heading.size { :not_a_casebook } else { :damaged }
    expect refusal_of(whole[..at]) == wanted
    for bit in [u8(1), 128] {
      var changed = copy whole
      changed[at] ^= bit
      expect refusal_of(changed) == wanted
    }
  }

  expect refusal_of(whole) is none and refusal_of(concat([whole, "\n"])) == :damaged
}

fn refusal_of(contents: [u8]) -> Refusal? {
  _ = decode(contents) catch e { return e }
  none
}

// The game wrote this before it had z.
pub const old_casebook: [u8] = embed "before_undo.casebook"

// After the heading and the checksum, a record has a byte for its number of fields, then the name
// of each, and then their values (`stet doc BYTES`).
fn field_values(contents: [u8], field_count: Size) -> [u8] {
  (checksum_size, count_size, name_size) = (4, 1, 2)
  contents[heading.size + checksum_size + count_size + field_count * name_size..]
}

test "an old casebook opens with all of its work, and gains only the field for the help" {
  var you = Player.of(Game.come_back_to(decode(old_casebook)))
  written = encode(you.state.progress())
  expect written == encode(decode(old_casebook))

  // Fields are in the order of their names' hashes, which puts the new one first.
  is_help_unread = bytes.encode(false)
  expect field_values(written, field_count: 8)
    == concat([is_help_unread, field_values(old_casebook, field_count: 7)])
  expect you.screen().contains("Case 2:") and you.screen().contains("╭ Test 1") and you.stars() == 1
  expect you.state.guess.habits == [rug_reverse, bump_left]
  you.press("\t")
  expect you.screen().contains("╭ Home") and you.screen().contains("BOX")
}

// The game wrote this in today's layout, with a hint, a box at home and three failed tests.
const recent_casebook: [u8] = embed "failed_test.casebook"

test "a casebook in today's layout opens with all of its rooms, and is written back byte for byte" {
  var you = Player.of(Game.come_back_to(decode(recent_casebook)))
  expect encode(you.state.progress()) == recent_casebook
  expect you.screen().contains("╭ Test 3") and you.screen().contains("Not yet!")
  for name in ["Home", "Test 1", "Test 2", "Test 3"] {
    you.press("\t")
    expect you.screen().contains("╭ {name}") and you.screen().contains("BOX") == (name == "Home")
  }
}

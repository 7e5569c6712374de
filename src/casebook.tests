import system { Disks, FakeDisk, FakeEnv }
import ./layout { hints_listed }
import ./player { Player, down, left, right, up }
import ./samples { bump_left, bump_right, rug_reverse }

with Env = FakeEnv.new(), Fs, Disk, Disks, FileInfo, FileControl = FakeDisk.new()

test "I come back paused, to the same step, habit, box, tape and mark" {
  var you = Player.with_casebook(11)
  you.add_habit(rug_reverse)
  you.press("{right.repeat(9)}bb{right.repeat(30)}{left.repeat(15)}")
  before = you.screen()
  expect before.contains("step 25 of 120, paused") and before.contains("BOX")
  expect before.contains("× At step") and you.stars() == 3

  you.leave_and_come_back()
  you.wait(3)
  expect you.screen() == before and you.state.rooms.shown.watched == 39
}

test "an open menu, aim, question or page is cancelled" {
  var you = Player.with_casebook(1)
  you.add_habit(bump_right)
  you.press("{right}{up}")
  before = you.screen()
  you.press(each("\r{down}", "b{down}", "g", "h", "c", "?", " "))
  you.leave_and_come_back()
  expect you.screen() == before
}

test "if I leave during a test, I come back to its result" {
  (mine, ticks) = each((bump_right, 0), (bump_right, 1), (bump_left, 0), (bump_left, 200))
  var you = Player.with_casebook(1), stays = Player.with_casebook(1)
  stays.add_habit(mine)
  stays.press("t\r")
  you.add_habit(mine)
  you.press("t")
  you.wait(ticks)
  expect you.screen().contains("Testing.")

  for _ in 0..2 {
    you.leave_and_come_back()
    expect you.screen() == stays.screen()
  }

  you.press("\t")
  expect you.screen().contains("╭ Home") and not you.screen().contains("Not yet!")
}

test "my hints come back, and the next one follows on" {
  var you = Player.with_casebook(11)
  you.press("{"gyn".repeat(3)}hy")
  you.leave_and_come_back()
  you.press("hy")
  expect hints_listed(you.screen()) == ["Hint 1: every 3rd bump", "Hint 2: every 2nd rug"]
}

fn sample() -> List<u8> {
  var you = Player.with_casebook(1)
  you.press("gynbbhy\r")
  you.add_habit(bump_right)
  encode(you.state.progress())
}

test "a casebook that's cut short, added to or changed in any byte is refused" {
  whole = sample()
  for at in 0..whole.size {
    wanted: Refusal = if at < heading.size { :not_a_casebook } else { :damaged }
    expect refusal_of(whole[..at]) == wanted
    for bit in [u8(1), 128] {
      var changed = copy whole
      changed[at] ^= bit
      expect refusal_of(changed) == wanted
    }
  }

  expect refusal_of(whole) is none and refusal_of(concat([whole, "\n"])) == :damaged
}

fn refusal_of(contents: [u8]) -> Refusal? {
  _ = decode(contents) catch e { return e }
  none
}

// The game wrote this before it had z.
pub const old_casebook: [u8] = embed "before_undo.casebook"

test "an old casebook opens with all of its work, and is written back as it was" {
  var you = Player.of(Game.come_back_to(decode(old_casebook)))
  written = encode(you.state.progress())
  expect written == encode(decode(old_casebook))

  // Only the checksum and the list of fields differ, as there's now one for the help.
  expect written[heading.size + 22..] == old_casebook[heading.size + 19..]
  expect you.screen().contains("Case 2:") and you.screen().contains("╭ Test 1") and you.stars() == 1
  expect you.state.guess.habits == [rug_reverse, bump_left]
  you.press("\t")
  expect you.screen().contains("╭ Home") and you.screen().contains("BOX")
}

// The game wrote this in today's layout, with a hint, a box at home and three failed tests.
const recent_casebook: [u8] = embed "failed_test.casebook"

test "a casebook in today's layout opens with all of its rooms, and is written back byte for byte" {
  var you = Player.of(Game.come_back_to(decode(recent_casebook)))
  expect encode(you.state.progress()) == recent_casebook
  expect you.screen().contains("╭ Test 3") and you.screen().contains("Not yet!")
  for name in ["Home", "Test 1", "Test 2", "Test 3"] {
    you.press("\t")
    expect you.screen().contains("╭ {name}") and you.screen().contains("BOX") == (name == "Home")
  }
}

// Sets a variable to one kind of value, and returns that if it's a full path.
fn set_place(name: Str) -> Text? {
  kind = each(0..7)
  if kind == 0 { return none }
  Env.vars[name] = ["/{name}", "", "data", ".", "../up", "~/data"][kind - 1]
  if kind == 1 { "/{name}" } else { none }
}

test "the usual casebook is under the first variable that's a full path, from any folder" {
  (xdg, windows, home) = (set_place("XDG_DATA_HOME"), set_place("LOCALAPPDATA"), set_place("HOME"))
  wanted = xdg else windows else home.map(full => "{full}/.local/share")
  io.make_folders("/start/one")
  io.make_folders("/start/other")
  for start in ["/start/one", "/start/other"] {
    _ = Disks.enters(start)
    if wanted is some(folder) {
      expect usual_path().display() == "{folder}/vacuum/casebook"
    } else {
      expect usual_path() fails :bad_setting(_)
    }
  }

  expect io.walk("/start", _ => true).size == 2
}

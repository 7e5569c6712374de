// Runs the real main several times on one simulated machine, to see what its casebook keeps.
import file_details
import io
import server/scenarios { HostProcess, read_file_bytes, remove_file, write_file }
import ./casebook
import ./game { Game }
import ./layout { cases_listed, habits_listed, stars_on }
import ./machine {
  Stop, all_files, begin, begin_with_seed, casebook_at, come_back, expect_refusal, launch,
  launch_until, on_a_machine, on_a_machine_with, pick_rug_reverse, press, quit, saved_bytes,
  screen_of, stop, usual_place,
}
import ./player { down, escape, left, right, up }

test "a casebook is begun at case 1, and quitting says where it is but not its seed"
    with scenarios {
  (setting, arguments, place) = each(
    ("HOME=/home/me", "", usual_place),
    ("XDG_DATA_HOME=/data", "", "/data/vacuum/casebook"),
    ("XDG_DATA_HOME=/data", "--casebook mine", "mine"),
  )

  on_a_machine_with([setting], () => {
    app = begin(arguments)
    expect screen_of(app).contains("Case 1:") and not screen_of(app).contains("Practice")
    quit(app)
    expect app.terminal_output().trim().ends_with("Your casebook is saved in {place}")
    expect not app.terminal_output().contains("seed") and read_file_bytes(place) is not none
  })
}

test "I come back to the screen that I left, by q, Ctrl-C or a signal" with scenarios {
  how = each(Stop.quit, :interrupt, :terminate, :hang_up)
  on_a_machine(() => {
    app = begin_with_seed(11)
    press(app, "{pick_rug_reverse}{right.repeat(9)}bb{right.repeat(30)}", "step 40 of 120")
    press(app, left.repeat(15), "step 25 of 120, paused")
    before = screen_of(app)
    expect before.contains("every rug") and before.contains("Steps 4 to 37.")
    expect before.contains("BOX") and before.contains("× At step") and stars_on(before) == 3
    stop(app, how)
    expect app.wait_for_exit(1s) is not none
    again = come_back()
    scenarios.wait(2s)
    expect screen_of(again) == before
  })
}

test "forty cases are all there when I come back" with scenarios {
  set_time_limit(120s)
  on_a_machine(() => {
    app = begin()
    press(app, "gyn".repeat(40), "Case 41:")
    quit(app)

    again = come_back()
    press(again, "c", "Casebook: 0 stars")
    expect screen_of(again).contains("Case 41:")
    expect cases_listed(screen_of(again))[0].starts_with("40 The Eccentric ☆☆☆ 0 0")
    press(again, down.repeat(21), " 1  Fresh from the Shop")
  })
}

test "practice is marked, and neither reads nor writes a casebook" with scenarios {
  (arguments, has_book) = (each("--seed 11", "--case 1", "--seed 11 --case 1"), each(true, false))
  on_a_machine(() => {
    if has_book { write_file(usual_place, "hello") }
    files = all_files()
    app = begin(arguments)
    press(app, "hy\rgync", "Casebook: 0 stars")
    expect screen_of(app).contains("Practice")
    quit(app)
    expect app.terminal_output().contains("To come back to this case: vacuum --seed")
    expect all_files() == files
  })
}

test "Ctrl-C in practice gives the seed that was drawn, and that leads back to the same screen"
    with scenarios {
  on_a_machine(() => {
    app = begin("--case 3")
    press(app, "s", "step 1 of 120, paused")
    before = screen_of(app)
    stop(app, :interrupt)
    expect app.wait_for_exit(1s) == 130

    printed = app.terminal_output()
    arguments = (printed.cut_text("To come back to this case: vacuum ").1 else "").trim()
    expect arguments.words().list() is ["--seed", seed, "--case", "3"] and seed.to_u64() is not none
    again = launch_until("How to play", arguments)
    press(again, "\rs", "step 1 of 120, paused")
    expect screen_of(again) == before
  })
}

test "a casebook that's cut in half is refused, and so is any other file" with scenarios {
  on_a_machine(() => {
    quit(begin())
    whole = saved_bytes()
    write_file(usual_place, whole[..whole.size / 2])
    expect_refusal("", "vacuum: {usual_place}: this casebook is damaged")
    for text in ["hello", "hello\n".repeat(50), ""] {
      write_file("other", text)
      expect_refusal("--casebook other", "vacuum: other: this isn't a casebook")
    }

    expect_refusal("--casebook /home/me", "vacuum: can't open the casebook: ")
    expect_refusal("--casebook nowhere/book", "vacuum: can't open the casebook: ")
  })
}

test "a casebook that a game has open is refused by any name, until that's killed" with scenarios {
  on_a_machine(() => {
    app = begin()
    scenarios.main_host().run_function(() => file_details.make_symlink(usual_place, "link"))
    for keys in ["", "hy"] {
      press(app, keys, if keys == "" { "★★★" } else { "★★☆" })
      for arguments in ["", "--casebook {usual_place}", "--casebook link"] {
        expect_refusal(arguments, "another game has this casebook open")
      }
    }

    quit(begin("--casebook another"))
    stop(app, :kill)
    expect stars_on(screen_of(come_back("--casebook link"))) == 2
  })
}

test "of two games that begin a casebook at once, one is refused" with scenarios {
  on_a_machine(() => {
    apps = [launch(), launch()]
    scenarios.wait(1s)
    expect apps.count(app => app.exit_code() == 1) == 1
    expect apps.count(app => screen_of(app).contains("How to play")) == 1
  })
}

// Kills the game, or cuts the power, and starts it again at once.
fn crash(app: HostProcess, how: Stop) -> HostProcess {
  stop(app, how)
  come_back()
}

// Takes a test that fails, and returns the screen of its result.
fn fail_test(app: HostProcess, number: Int) -> Text {
  press(app, "t", "Test {number}, room 1 of 3")
  press(app, "\r", "Not yet!")
  screen_of(app)
}

fn saved_game() -> Game { Game.come_back_to(casebook.decode(saved_bytes())) }

test "a test counts though the game is killed as it's acted out" with scenarios {
  how = each(Stop.kill, :power_cut)
  on_a_machine(() => {
    stays = begin_with_seed(11)
    press(stays, pick_rug_reverse, "u raise")
    first = fail_test(stays, 1)
    press(stays, "\r", "u raise")
    second = fail_test(stays, 2)
    quit(stays)
    never_left = saved_game()

    app = begin_with_seed(11)
    press(app, "{pick_rug_reverse}t", "Testing.")
    again = crash(app, how)
    expect screen_of(again) == first and stars_on(first) == 2
    press(again, "\t", "╭ Home")
    press(again, "\t", "╭ Test 1, room 1 of 3")
    expect fail_test(again, 2) == second

    // The rooms of the next test are the same too, down to those that aren't shown.
    var (one, other) = (copy never_left.puzzle, copy saved_game().puzzle)
    expect one.take_test([]).rooms == other.take_test([]).rooms
  })
}

test "a hint and giving up both count as soon as they show" with scenarios {
  how = each(Stop.kill, :power_cut)
  on_a_machine(() => {
    app = begin()
    press(app, "hy", "One of its habits begins")
    hinted = crash(app, how)
    expect stars_on(screen_of(hinted)) == 2
    press(hinted, "h", "Hint 1: every bump")
    press(hinted, "n{pick_rug_reverse}gy", "What the vacuum was thinking")

    closed = crash(hinted, how)
    before = screen_of(closed)
    expect before.contains("What the vacuum was thinking") and stars_on(before) == 0
    closed.type_text("t")
    expect scenarios.consistently(1s, () => screen_of(closed) == before)
    press(closed, "n", "Case 2:")

    next = crash(closed, how)
    press(next, "c", "Casebook")
    expect cases_listed(screen_of(next)) == ["1 Fresh from the Shop ☆☆☆ 0 1"]
  })
}

test "a game that's killed keeps each change to its habits, boxes and rooms" with scenarios {
  on_a_machine(() => {
    var app = begin_with_seed(11)
    for keys in [
      pick_rug_reverse,
      "\r\r",
      "{up}u",
      "x",
      "{right}bb ",
      "t\r\r",
      "\t",
      "bx ",
      "e\t",
    ] {
      app.type_text(keys)
      scenarios.wait(100ms)
      before = screen_of(app)
      app = crash(app, :kill)
      expect screen_of(app) == before
    }
  })
}

test "a habit that z brings back is saved as soon as it shows, but the moves before it aren't"
    with scenarios {
  how = each(Stop.kill, :power_cut)
  on_a_machine(() => {
    app = begin()
    press(app, "{pick_rug_reverse}\r\r{up}{up}x", "» every bump")
    expect not screen_of(app).contains("every rug")
    press(app, "z", "every rug")

    again = crash(app, how)
    press(again, "z", "There's nothing to take back.")
    expect habits_listed(screen_of(again))
      == ["» every rug → reverse", "every bump → turn left", "(add a habit)"]
  })
}

test "z and a kill don't bring back a star, or lose the room of a test" with scenarios {
  on_a_machine(() => {
    app = begin_with_seed(11)
    press(app, "{pick_rug_reverse}bb hy\r", "★★☆")
    _ = fail_test(app, 1)
    press(app, "zzzzz", "There's nothing to take back.")

    again = crash(app, :kill)
    expect screen_of(again).contains("╭ Home") and stars_on(screen_of(again)) == 1
    expect not screen_of(again).contains("BOX") and not screen_of(again).contains("every rug")
    press(again, "\t", "╭ Test 1")
    press(again, "h", "Hint 1: every bump")
  })
}

test "a new casebook's first case can't be dealt again by killing the game" with scenarios {
  on_a_machine(() => {
    app = begin()
    before = screen_of(app)
    expect screen_of(crash(app, :kill)) == before
  })
}

test "watching writes nothing" with scenarios {
  on_a_machine(() => {
    app = begin()
    before = saved_bytes()
    press(app, " ", "step 3 of")
    press(app, "esh{escape}", "Steps 1 to 34")
    expect saved_bytes() == before
  })
}

test "if saving fails, the game stops before it shows what it couldn't record" with scenarios {
  fault = each(scenarios.DiskFault.full, :error)
  (keys, sign) = each(
    ("t\r", "Test 1"),
    ("hyh", "every bump"),
    ("gy", "What the vacuum was"),
    ("gyn", "Case 2"),
    ("z", "pick a habit"),
  )

  on_a_machine(() => {
    app = begin_with_seed(11)
    press(app, pick_rug_reverse, "u raise")
    before = saved_bytes()
    shown = app.terminal_output().size
    scenarios.set_disk_fault(fault, checks_next_run: false)
    app.type_text(keys)
    expect app.wait_for_exit(1s) == 1

    (drawn, some(printed)) = app.terminal_output()[shown..].cut_text("\x1b[?1049l") else {
      panic("the terminal is put back")
    }

    expect not drawn.contains(sign) and not drawn.contains("☆")
    expect printed.contains("vacuum: can't save the casebook: ")
      and not printed.contains("is saved")
    expect saved_bytes() == before
    scenarios.set_disk_fault(:ok)
    expect stars_on(screen_of(come_back())) == 3
  })
}

test "a signal that comes during a save doesn't lose it" with scenarios {
  on_a_machine(() => {
    app = begin()
    scenarios.set_disk_fault(:slow(200ms))
    app.type_text("hy")
    scenarios.wait(100ms)
    stop(app, :terminate)
    expect app.wait_for_exit(5s) is not none and not app.terminal_output().contains("can't save")
    expect stars_on(screen_of(come_back())) == 2
  })
}

// The game stops as it does for a failed save, and says why.
fn expect_stop_for_change(app: HostProcess) {
  expect app.wait_for_exit(1s) == 1
  printed = app.terminal_output().cut_text("\x1b[?1049l").1 else panic("the terminal is put back")
  expect printed.contains("something else changed the casebook") and not printed.contains("saved")
}

fn rename(from: Path, to: Path) {
  scenarios.main_host().run_function(() => io.rename(from, to))
}

test "a backup that's restored during play isn't written over" with scenarios {
  is_renamed = each(false, true)
  backup = casebook_at(11, 41)
  on_a_machine(() => {
    app = begin("--casebook book")
    write_file(if is_renamed { "backup" } else { "book" }, backup)
    if is_renamed { rename("backup", "book") }
    stop(app, :quit)
    expect_stop_for_change(app)
    expect app.terminal_output().contains("vacuum: can't save book: something else changed")
    expect saved_bytes("book") == backup
    expect screen_of(come_back("--casebook book")).contains("Case 41:")
  })
}

test "notes that are put in the casebook's place are kept, and no hint is shown" with scenarios {
  on_a_machine(() => {
    app = begin()
    write_file(usual_place, "my notes")
    app.type_text("hy")
    expect_stop_for_change(app)
    expect not app.terminal_output().contains("every bump")
    expect scenarios.read_file(usual_place) == "my notes"
    expect_refusal("", "this isn't a casebook")
  })
}

test "a casebook that's deleted, or replaced by a copy of itself, is still saved" with scenarios {
  is_deleted = each(true, false)
  on_a_machine(() => {
    app = begin("--casebook book")
    write_file("twin", saved_bytes("book"))
    if is_deleted { remove_file("book") } else { rename("twin", "book") }
    press(app, "hy", "One of its habits begins")
    quit(app)

    again = come_back("--casebook book")
    press(again, "h", "Hint 1: every bump")
    expect stars_on(screen_of(again)) == 2
  })
}

test "a second game's work is kept, though the lock that kept it out was deleted" with scenarios {
  on_a_machine(() => {
    first = begin()
    remove_file("{usual_place}.lock")
    second = come_back()
    press(second, "gyngyn", "Case 3:")
    quit(second)

    stop(first, :quit)
    expect_stop_for_change(first)
    expect screen_of(come_back()).contains("Case 3:")
  })
}

type Meddling = emptied | cut_short | added_to | one_bit | older_save | other_game | folder

// Changes the casebook behind the game's back. `older` is what the game had before its last save.
fn meddle(how: Meddling, older: [u8]) {
  var contents = saved_bytes()
  match how {
    :emptied => contents.clear()
    :cut_short => contents.truncate(contents.size - 1)
    :added_to => contents.push('\n')
    :one_bit => contents[contents.size / 2] ^= 1
    :older_save => contents = copy older
    :other_game => contents = casebook_at(12, 1)
    :folder => {
      scenarios.main_host().run_function(() => io.remove(usual_place))
      return write_file("{usual_place}/notes", "my notes")
    }
  }

  write_file(usual_place, contents)
}

test "whatever changed the casebook, and whatever saves it next, no file is touched"
    with scenarios {
  set_time_limit(120s)
  how = each(Meddling.all)
  keys = each("q", "\x03", "t", "hy", "gy", "bb", "\r\r", "z")
  on_a_machine(() => {
    app = begin_with_seed(11)
    older = saved_bytes()
    press(app, pick_rug_reverse, "u raise")
    meddle(how, older)
    files = all_files()

    // Looking around saves nothing, so the game goes on.
    press(app, "e", "step 120 of 120")
    app.type_text(keys)
    expect_stop_for_change(app)
    expect all_files() == files
  })
}

test "a change is kept if the game has only read the casebook, and a signal stops it"
    with scenarios {
  how = each(Meddling.all)
  on_a_machine(() => {
    quit(begin())
    app = come_back()
    meddle(how, older: [])
    files = all_files()
    stop(app, :terminate)
    expect app.wait_for_exit(1s) is not none and all_files() == files
    expect app.terminal_output().contains("something else changed the casebook")
  })
}

test "a change is kept though it comes while a save is waiting for a slow disk" with scenarios {
  is_deleted = each(false, true)
  on_a_machine(() => {
    app = begin()
    if is_deleted { remove_file(usual_place) }
    scenarios.set_disk_fault(:slow(200ms))
    app.type_text("hy")
    scenarios.wait(100ms)
    write_file(usual_place, "my notes")
    expect_stop_for_change(app)
    expect scenarios.read_file(usual_place) == "my notes"
  })
}

fn start_in_narrow_window() -> HostProcess {
  app = launch()
  app.resize(60, 24)
  press(app, "", "needs a window of 80 by 24")
  app
}

test "a new casebook opens on the help until I've closed it, though I began in a narrow window"
    with scenarios {
  on_a_machine(() => {
    quit(start_in_narrow_window())
    for keys in ["q", "\rq"] {
      app = launch_until("How to play")
      app.type_text(keys)
      expect app.wait_for_exit(1s) == 0
    }

    again = come_back()
    expect screen_of(again).contains("Case 1:") and not again.terminal_output().contains("How")
  })
}

test "the vacuum sets off as the help closes, but only at a new casebook's very first start"
    with scenarios {
  is_first_start = each(true, false)
  on_a_machine(() => {
    if not is_first_start {
      earlier = launch_until("How to play")
      stop(earlier, :interrupt)
      expect earlier.wait_for_exit(1s) == 130
      expect earlier.terminal_output().trim().ends_with("Your casebook is saved in {usual_place}")
    }

    app = launch_until("How to play")
    press(app, "\r", "step 1 of 120")
    scenarios.wait(1s)
    expect screen_of(app)
      .contains(if is_first_start { "step 4 of 120 " } else { "step 1 of 120, paused" })
  })
}

table Typed  | keys: Str | closes_help: Bool {
  nothing    | ""        | false
  other_keys | "gyhtz"   | false
  enter      | "\r"      | true
  space      | " "       | true
  esc        | "\x1b"    | true
  reopened   | "??"      | true
}

data Visit { is_narrow: Bool, typed: Typed, stop: Stop }

test "each start shows the help just if I've never closed it, however I left" (visits: [Visit; 4])
    with scenarios {
  set_time_limit(120s)
  on_a_machine(() => {
    var has_closed_help = false
    for visit in visits {
      app = if visit.is_narrow { start_in_narrow_window() } else { launch() }
      if not visit.is_narrow {
        press(app, "", "Case 1:")
        expect screen_of(app).contains("How to play") == not has_closed_help
        has_closed_help = has_closed_help or visit.typed.closes_help
      }

      app.type_text(visit.typed.keys)
      scenarios.wait(1s)
      stop(app, visit.stop)
      scenarios.wait(1s)
    }
  })
}

const old_casebook: [u8] = embed "before_undo.casebook"

test "a casebook from an older game opens without the help, and is saved over" with scenarios {
  on_a_machine(() => {
    write_file(usual_place, old_casebook)
    app = come_back()
    expect screen_of(app).contains("Case 2:") and not app.terminal_output().contains("How")
    press(app, "gyn", "Case 3:")
    quit(app)
    expect screen_of(come_back()).contains("Case 3:")
  })
}

// The machine comes with an empty folder called data.
fn is_working_folder_untouched() -> Bool {
  scenarios.main_host().run_function(() => {
    io.list_names(".") == ["data"] and io.list_names("data").is_empty()
  })
}

test "a relative XDG_DATA_HOME counts as not set" with scenarios {
  on_a_machine_with(["XDG_DATA_HOME=data", "HOME=/home/me"], () => {
    app = begin()
    press(app, "gyn", "Case 2:")
    quit(app)
    expect app.terminal_output().trim().ends_with("Your casebook is saved in {usual_place}")
    expect is_working_folder_untouched()
    expect screen_of(come_back()).contains("Case 2:")
  })
}

test "if HOME is relative too, there's no place for a casebook" with scenarios {
  on_a_machine_with(["XDG_DATA_HOME=data", "HOME=me"], () => {
    expect_refusal("", "vacuum: there's no place for a casebook: HOME: it isn't set to a full path")
    expect is_working_folder_untouched()
  })
}

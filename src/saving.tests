// What a casebook keeps from one run of the game to the next, and what's done if it can't be opened
// or saved. Practice, which has none, is here too.
import file_details
import server/scenarios { HostProcess, write_file }
import ./casebook
import ./game { Game }
import ./layout { cases_listed, habits_listed, stars_on }
import ./machine {
  Stop, all_files, begin, begin_with_seed, come_back, expect_refusal, launch, launch_until,
  on_a_machine, pick_rug_reverse, press, quit, saved_bytes, screen_of, stop, usual_place,
}
import ./player { down, escape, left, right, up }

// Kills the game, or cuts the power, and starts it again at once.
fn crash(app: HostProcess, how: Stop) -> HostProcess {
  stop(app, how)
  come_back()
}

// Takes a test that fails, and returns the screen of its result.
fn fail_test(app: HostProcess, number: Int) -> Text {
  press(app, "t", "Test {number}, room 1 of 3")
  press(app, "\r", "Not yet!")
  screen_of(app)
}

fn saved_game() -> Game { Game.come_back_to(casebook.decode(saved_bytes())) }

test "I come back to the screen that I left, by q, Ctrl-C or a signal" with scenarios {
  how = each(Stop.quit, :interrupt, :terminate, :hang_up)
  on_a_machine(() => {
    app = begin_with_seed(11)
    press(app, "{pick_rug_reverse}{right.repeat(9)}bb{right.repeat(30)}", "step 40 of 120")
    press(app, left.repeat(15), "step 25 of 120, paused")
    before = screen_of(app)
    expect before.contains("every rug") and before.contains("Steps 4 to 37.")
    expect before.contains("BOX") and before.contains("× At step") and stars_on(before) == 3
    stop(app, how)
    expect app.wait_for_exit(1s) is not none
    again = come_back()
    scenarios.wait(2s)
    expect screen_of(again) == before
  })
}

test "forty cases are all there when I come back" with scenarios {
  set_time_limit(120s)
  on_a_machine(() => {
    app = begin()
    press(app, "gyn".repeat(40), "Case 41:")
    quit(app)

    again = come_back()
    press(again, "c", "Casebook: 0 stars")
    expect screen_of(again).contains("Case 41:")
    expect cases_listed(screen_of(again))[0].starts_with("40 The Eccentric ☆☆☆ 0 0")
    press(again, down.repeat(21), " 1  Fresh from the Shop")
  })
}

test "practice is marked, and neither reads nor writes a casebook" with scenarios {
  (arguments, has_book) = (each("--seed 11", "--case 1", "--seed 11 --case 1"), each(true, false))
  on_a_machine(() => {
    if has_book { write_file(usual_place, "hello") }
    files = all_files()
    app = begin(arguments)
    press(app, "hy\rgync", "Casebook: 0 stars")
    expect screen_of(app).contains("Practice")
    quit(app)
    expect app.terminal_output().contains("To come back to this case: vacuum --seed")
    expect all_files() == files
  })
}

test "Ctrl-C in practice gives the seed that was drawn, and that leads back to the same screen"
    with scenarios {
  on_a_machine(() => {
    app = begin("--case 3")
    press(app, "s", "step 1 of 120, paused")
    before = screen_of(app)
    stop(app, :interrupt)
    expect app.wait_for_exit(1s) == 130

    printed = app.terminal_output()
    arguments = (printed.cut_text("To come back to this case: vacuum ").1 else "").trim()
    expect arguments.words().list() is ["--seed", seed, "--case", "3"] and seed.to_u64() is not none
    again = launch_until("How to play", arguments)
    press(again, "\rs", "step 1 of 120, paused")
    expect screen_of(again) == before
  })
}

test "a casebook that's cut in half is refused, and so is any other file" with scenarios {
  on_a_machine(() => {
    quit(begin())
    whole = saved_bytes()
    write_file(usual_place, whole[..whole.size / 2])
    expect_refusal("", "vacuum: {usual_place}: this casebook is damaged")
    for text in ["hello", "hello\n".repeat(50), ""] {
      write_file("other", text)
      expect_refusal("--casebook other", "vacuum: other: this isn't a casebook")
    }

    expect_refusal("--casebook /home/me", "vacuum: can't open the casebook: ")
    expect_refusal("--casebook nowhere/book", "vacuum: can't open the casebook: ")
  })
}

test "a casebook that a game has open is refused by any name, until that's killed" with scenarios {
  on_a_machine(() => {
    app = begin()
    scenarios.main_host().run_function(() => file_details.make_symlink(usual_place, "link"))
    for keys in ["", "hy"] {
      press(app, keys, if keys == "" { "★★★" } else { "★★☆" })
      for arguments in ["", "--casebook {usual_place}", "--casebook link"] {
        expect_refusal(arguments, "another game has this casebook open")
      }
    }

    quit(begin("--casebook another"))
    stop(app, :kill)
    expect stars_on(screen_of(come_back("--casebook link"))) == 2
  })
}

test "of two games that begin a casebook at once, one is refused" with scenarios {
  on_a_machine(() => {
    apps = [launch(), launch()]
    scenarios.wait(1s)
    expect apps.count(app => app.exit_code() == 1) == 1
    expect apps.count(app => screen_of(app).contains("How to play")) == 1
  })
}

test "a test counts though the game is killed as it's acted out" with scenarios {
  how = each(Stop.kill, :power_cut)
  on_a_machine(() => {
    stays = begin_with_seed(11)
    press(stays, pick_rug_reverse, "u raise")
    first = fail_test(stays, 1)
    press(stays, "\r", "u raise")
    second = fail_test(stays, 2)
    quit(stays)
    never_left = saved_game()

    app = begin_with_seed(11)
    press(app, "{pick_rug_reverse}t", "Testing.")
    again = crash(app, how)
    expect screen_of(again) == first and stars_on(first) == 2
    press(again, "\t", "╭ Home")
    press(again, "\t", "╭ Test 1, room 1 of 3")
    expect fail_test(again, 2) == second

    // The rooms of the next test are the same too, down to those that aren't shown.
    var (one, other) = (copy never_left.puzzle, copy saved_game().puzzle)
    expect one.take_test([]).rooms == other.take_test([]).rooms
  })
}

test "a hint and giving up both count as soon as they show" with scenarios {
  how = each(Stop.kill, :power_cut)
  on_a_machine(() => {
    app = begin()
    press(app, "hy", "One of its habits begins")
    hinted = crash(app, how)
    expect stars_on(screen_of(hinted)) == 2
    press(hinted, "h", "Hint 1: every bump")
    press(hinted, "n{pick_rug_reverse}gy", "What the vacuum was thinking")

    closed = crash(hinted, how)
    before = screen_of(closed)
    expect before.contains("What the vacuum was thinking") and stars_on(before) == 0
    closed.type_text("t")
    expect scenarios.consistently(1s, () => screen_of(closed) == before)
    press(closed, "n", "Case 2:")

    next = crash(closed, how)
    press(next, "c", "Casebook")
    expect cases_listed(screen_of(next)) == ["1 Fresh from the Shop ☆☆☆ 0 1"]
  })
}

test "a game that's killed keeps each change to its habits, boxes and rooms" with scenarios {
  on_a_machine(() => {
    var app = begin_with_seed(11)
    for keys in [
      pick_rug_reverse,
      "\r\r",
      "{up}u",
      "x",
      "{right}bb ",
      "t\r\r",
      "\t",
      "bx ",
      "e\t",
    ] {
      app.type_text(keys)
      scenarios.wait(100ms)
      before = screen_of(app)
      app = crash(app, :kill)
      expect screen_of(app) == before
    }
  })
}

test "a habit that z brings back is saved as soon as it shows, but the moves before it aren't"
    with scenarios {
  how = each(Stop.kill, :power_cut)
  on_a_machine(() => {
    app = begin()
    press(app, "{pick_rug_reverse}\r\r{up}{up}x", "» every bump")
    expect not screen_of(app).contains("every rug")
    press(app, "z", "every rug")

    again = crash(app, how)
    press(again, "z", "There's nothing to take back.")
    expect habits_listed(screen_of(again))
      == ["» every rug → reverse", "every bump → turn left", "(add a habit)"]
  })
}

test "z and a kill don't bring back a star, or lose the room of a test" with scenarios {
  on_a_machine(() => {
    app = begin_with_seed(11)
    press(app, "{pick_rug_reverse}bb hy\r", "★★☆")
    _ = fail_test(app, 1)
    press(app, "zzzzz", "There's nothing to take back.")

    again = crash(app, :kill)
    expect screen_of(again).contains("╭ Home") and stars_on(screen_of(again)) == 1
    expect not screen_of(again).contains("BOX") and not screen_of(again).contains("every rug")
    press(again, "\t", "╭ Test 1")
    press(again, "h", "Hint 1: every bump")
  })
}

test "a new casebook's first case can't be dealt again by killing the game" with scenarios {
  on_a_machine(() => {
    app = begin()
    before = screen_of(app)
    expect screen_of(crash(app, :kill)) == before
  })
}

test "watching writes nothing" with scenarios {
  on_a_machine(() => {
    app = begin()
    before = saved_bytes()
    press(app, " ", "step 3 of")
    press(app, "esh{escape}", "Steps 1 to 34")
    expect saved_bytes() == before
  })
}

test "if saving fails, the game stops before it shows what it couldn't record" with scenarios {
  fault = each(scenarios.DiskFault.full, :error)
  (keys, sign) = each(
    ("t\r", "Test 1"),
    ("hyh", "every bump"),
    ("gy", "What the vacuum was"),
    ("gyn", "Case 2"),
    ("z", "pick a habit"),
  )

  on_a_machine(() => {
    app = begin_with_seed(11)
    press(app, pick_rug_reverse, "u raise")
    before = saved_bytes()
    shown = app.terminal_output().size
    scenarios.set_disk_fault(fault, checks_next_run: false)
    app.type_text(keys)
    expect app.wait_for_exit(1s) == 1

    (drawn, some(printed)) = app.terminal_output()[shown..].cut_text("\x1b[?1049l") else {
      panic("the terminal is put back")
    }

    expect not drawn.contains(sign) and not drawn.contains("☆")
    expect printed.contains("vacuum: can't save the casebook: ")
      and not printed.contains("is saved")
    expect saved_bytes() == before
    scenarios.set_disk_fault(:ok)
    expect stars_on(screen_of(come_back())) == 3
  })
}

test "a signal that comes during a save doesn't lose it" with scenarios {
  on_a_machine(() => {
    app = begin()
    scenarios.set_disk_fault(:slow(200ms))
    app.type_text("hy")
    scenarios.wait(100ms)
    stop(app, :terminate)
    expect app.wait_for_exit(5s) is not none and not app.terminal_output().contains("can't save")
    expect stars_on(screen_of(come_back())) == 2
  })
}

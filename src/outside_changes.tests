// What happens when something else changes the casebook during play.
import io
import server/scenarios { HostProcess, remove_file, write_file }
import ./layout { stars_on }
import ./machine {
  all_files, begin, begin_with_seed, casebook_at, come_back, expect_refusal, on_a_machine,
  pick_rug_reverse, press, quit, saved_bytes, screen_of, stop, usual_place,
}

// The game stops as it does for a failed save, and says why.
fn expect_stop_for_change(app: HostProcess) {
  expect app.wait_for_exit(1s) == 1
  printed = app.terminal_output().cut_text("\x1b[?1049l").1 else panic("the terminal is put back")
  expect printed.contains("something else changed the casebook") and not printed.contains("saved")
}

fn rename(from: Path, to: Path) {
  scenarios.main_host().run_function(() => io.rename(from, to))
}

type Meddling = emptied | cut_short | added_to | one_bit | older_save | other_game | folder

// Changes the casebook behind the game's back. `older` is what the game had before its last save.
fn meddle(how: Meddling, older: [u8]) {
  var contents = saved_bytes()
  match how {
    :emptied => contents.clear()
    :cut_short => contents.truncate(contents.size - 1)
    :added_to => contents.push('\n')
    :one_bit => contents[contents.size / 2] ^= 1
    :older_save => contents = copy older
    :other_game => contents = casebook_at(12, 1)
    :folder => {
      scenarios.main_host().run_function(() => io.remove(usual_place))
      return write_file("{usual_place}/notes", "my notes")
    }
  }

  write_file(usual_place, contents)
}

test "a backup that's restored during play isn't written over" with scenarios {
  is_renamed = each(false, true)
  backup = casebook_at(11, 41)
  on_a_machine(() => {
    app = begin("--casebook book")
    write_file(if is_renamed { "backup" } else { "book" }, backup)
    if is_renamed { rename("backup", "book") }
    stop(app, :quit)
    expect_stop_for_change(app)
    expect app.terminal_output().contains("vacuum: can't save book: something else changed")
    expect saved_bytes("book") == backup
    expect screen_of(come_back("--casebook book")).contains("Case 41:")
  })
}

test "notes that are put in the casebook's place are kept, and no hint is shown" with scenarios {
  on_a_machine(() => {
    app = begin()
    write_file(usual_place, "my notes")
    app.type_text("hy")
    expect_stop_for_change(app)
    expect not app.terminal_output().contains("every bump")
    expect scenarios.read_file(usual_place) == "my notes"
    expect_refusal("", "this isn't a casebook")
  })
}

test "a casebook that's deleted, or replaced by a copy of itself, is still saved" with scenarios {
  is_deleted = each(true, false)
  on_a_machine(() => {
    app = begin("--casebook book")
    write_file("twin", saved_bytes("book"))
    if is_deleted { remove_file("book") } else { rename("twin", "book") }
    press(app, "hy", "One of its habits begins")
    quit(app)

    again = come_back("--casebook book")
    press(again, "h", "Hint 1: every bump")
    expect stars_on(screen_of(again)) == 2
  })
}

test "a second game's work is kept, though the lock that kept it out was deleted" with scenarios {
  on_a_machine(() => {
    first = begin()
    remove_file("{usual_place}.lock")
    second = come_back()
    press(second, "gyngyn", "Case 3:")
    quit(second)

    stop(first, :quit)
    expect_stop_for_change(first)
    expect screen_of(come_back()).contains("Case 3:")
  })
}

test "whatever changed the casebook, and whatever saves it next, no file is touched"
    with scenarios {
  set_time_limit(120s)
  how = each(Meddling.all)
  keys = each("q", "\x03", "t", "hy", "gy", "bb", "\r\r", "z")
  on_a_machine(() => {
    app = begin_with_seed(11)
    older = saved_bytes()
    press(app, pick_rug_reverse, "u raise")
    meddle(how, older)
    files = all_files()

    // Looking around saves nothing, so the game goes on.
    press(app, "e", "step 120 of 120")
    app.type_text(keys)
    expect_stop_for_change(app)
    expect all_files() == files
  })
}

test "a change is kept if the game has only read the casebook, and a signal stops it"
    with scenarios {
  how = each(Meddling.all)
  on_a_machine(() => {
    quit(begin())
    app = come_back()
    meddle(how, older: [])
    files = all_files()
    stop(app, :terminate)
    expect app.wait_for_exit(1s) is not none and all_files() == files
    expect app.terminal_output().contains("something else changed the casebook")
  })
}

test "a change is kept though it comes while a save is waiting for a slow disk" with scenarios {
  is_deleted = each(false, true)
  on_a_machine(() => {
    app = begin()
    if is_deleted { remove_file(usual_place) }
    scenarios.set_disk_fault(:slow(200ms))
    app.type_text("hy")
    scenarios.wait(100ms)
    write_file(usual_place, "my notes")
    expect_stop_for_change(app)
    expect scenarios.read_file(usual_place) == "my notes"
  })
}

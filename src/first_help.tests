// When a casebook opens on the help page.
import server/scenarios { HostProcess, write_file }
import ./casebook { old_casebook }
import ./machine {
  Stop, come_back, launch, launch_until, on_a_machine, press, quit, screen_of, stop, usual_place,
}

fn start_in_narrow_window() -> HostProcess {
  app = launch()
  app.resize(60, 24)
  press(app, "", "needs a window of 80 by 24")
  app
}

table Typed  | keys: Str | closes_help: Bool {
  nothing    | ""        | false
  other_keys | "gyhtz"   | false
  enter      | "\r"      | true
  space      | " "       | true
  esc        | "\x1b"    | true
  reopened   | "??"      | true
}

data Visit { is_narrow: Bool, typed: Typed, stop: Stop }

test "a new casebook opens on the help until I've closed it, though I began in a narrow window"
    with scenarios {
  on_a_machine(() => {
    quit(start_in_narrow_window())
    for keys in ["q", "\rq"] {
      app = launch_until("How to play")
      app.type_text(keys)
      expect app.wait_for_exit(1s) == 0
    }

    again = come_back()
    expect screen_of(again).contains("Case 1:") and not again.terminal_output().contains("How")
  })
}

test "the vacuum sets off as the help closes, but only at a new casebook's very first start"
    with scenarios {
  is_first_start = each(true, false)
  on_a_machine(() => {
    if not is_first_start {
      earlier = launch_until("How to play")
      stop(earlier, :interrupt)
      expect earlier.wait_for_exit(1s) == 130
      expect earlier.terminal_output().trim().ends_with("Your casebook is saved in {usual_place}")
    }

    app = launch_until("How to play")
    press(app, "\r", "step 1 of 120")
    scenarios.wait(1s)
    expect screen_of(app)
      .contains(if is_first_start { "step 4 of 120 " } else { "step 1 of 120, paused" })
  })
}

test "each start shows the help just if I've never closed it, however I left" (visits: [Visit; 4])
    with scenarios {
  set_time_limit(120s)
  on_a_machine(() => {
    var has_closed_help = false
    for visit in visits {
      app = if visit.is_narrow { start_in_narrow_window() } else { launch() }
      if not visit.is_narrow {
        press(app, "", "Case 1:")
        expect screen_of(app).contains("How to play") == not has_closed_help
        has_closed_help = has_closed_help or visit.typed.closes_help
      }

      app.type_text(visit.typed.keys)
      scenarios.wait(1s)
      stop(app, visit.stop)
      scenarios.wait(1s)
    }
  })
}

test "a casebook from an older game opens without the help, and is saved over" with scenarios {
  on_a_machine(() => {
    write_file(usual_place, old_casebook)
    app = come_back()
    expect screen_of(app).contains("Case 2:") and not app.terminal_output().contains("How")
    press(app, "gyn", "Case 3:")
    quit(app)
    expect screen_of(come_back()).contains("Case 3:")
  })
}

// The bottom of the screen: two lines on how things stand, and then the keys that work now.
import extra/term_ui as ui
import ./game { Game, Notice, Runs }
import ./habit_view
import ./hint_view
import ./look { muted, run, strong }
import ./puzzle { test_room_count }

pub fn draw(state: Game, runs: Runs) {
  match state.mode {
    :reading_help => key_line(["enter play", "q quit"])
    :watching => {
      ui.row(() => {
        if state.notice is some(notice) {
          notice_line(notice)
        } else {
          ui.label(" {state.puzzle.level().clue}")
        }

        ui.spacer()
        key_line(["h hint", "c casebook"])
      })

      ghost_line(state, runs)
      key_line(playback_hints(state, runs) + ["b box", "z undo"])
      key_line(guess_hints(state) + ["g give up", "? help", "q quit"])
    }
    :picking(menu) => {
      habit_view.explain(menu)
      key_line(["←→ column", "↑↓ choose", "enter keep", "esc cancel"])
    }
    :aiming(spot) => {
      ui.label(" Drop the box in the vacuum's way, or beside its path, and see what it does.")
      is_free = state.puzzle.has_space_for_box(state.rooms.shown, spot)
      ui.label(if is_free { "" } else { " Something is already there." }, style: look.wrong)
      key_line(["←↑↓→ aim", "b/enter drop", "esc cancel"])
      if state.rooms.shown.box() is not none { key_line(["x take the box away"]) }
    }
    :testing(_, at) => {
      ui.label(
        " Your ghost has to match every step in {test_room_count} rooms that you haven't seen."
      )
      ui.styled_text([run(" Room passed. ".repeat(at), look.correct), run(" Testing.")])
      key_line(["enter skip to the result"])
    }
    :test_failed => {
      ui.label(
        " Not yet! This room is now yours to study, and the next test will have new ones.",
        style: strong,
      )
      ghost_line(state, runs)
      key_line(["enter back to work", "tab next room", "z undo", "h hint", "c casebook"])
      if state.notice is some(notice) { notice_line(notice) }
    }
    :reading_hints => if state.puzzle.has_hints_left() {
      hint_view.offer()
      key_line(["y take a hint", "n/esc no thanks"])
    } else {
      hint_view.no_offer()
      key_line(["esc back to work"])
    }
    :given_hint(hint) => {
      hint_view.explain(hint)
      key_line(["enter back to work", "z undo", "h hint"])
    }
    :giving_up => {
      ui.label(" Give up on this case, and see what the vacuum was thinking?", style: strong)
      ui.label(" Giving up earns no stars.")
      key_line(["y give up", "n keep trying"])
    }
    :case_closed => {
      outcome_lines(state, runs)
      key_line(playback_hints(state, runs))
      key_line(["n next case", "c casebook", "q quit"])
    }
    :reading_casebook => key_line(["↑↓ scroll", "esc back", "q quit"])
  }
}

fn notice_line(notice: Notice) {
  message = match notice {
    :nothing_to_take_back => "There's nothing to take back."
    :test_still_counts => "You're back before your test, but it still counts."
    :hint_still_counts => "You're back before your hint, but it still counts."
  }

  ui.label(" {message}", style: strong)
}

fn outcome_lines(state: Game, runs: Runs) {
  if state.puzzle.status is :solved {
    ui.label(
      " Solved! Your ghost matched every step in all {test_room_count} rooms.",
      style: look.correct,
    )
    tests = state.puzzle.tests_taken.with_noun("test", "tests")
    ui.label(
      " It took you {tests}. You've earned {state.puzzle.stars().with_noun("star", "stars")}."
    )
  } else {
    ui.label(" The vacuum wins this one. Play the run again to see its habits at work.")
    if state.has_ghost() { ghost_line(state, runs) } else { ui.label("") }
  }
}

fn playback_hints(state: Game, runs: Runs) -> List<Str> {
  var hints: List<Str> = [
    if state.is_playing { "space pause" } else { "space play " },
    "←→ step",
    "s/e start/end",
  ]
  if runs.mark is not none { hints.push("d go to ×") }
  if not state.rooms.shelved.is_empty() { hints.push("tab next room") }
  hints
}

fn guess_hints(state: Game) -> List<Str> {
  if not state.has_ghost() { return ["enter pick a habit"] }
  is_adding = state.guess.selected == state.guess.habits.size
  ["↑↓ select", if is_adding { "enter add " } else { "enter edit" }, "x erase", "u raise", "t test"]
}

fn ghost_line(state: Game, runs: Runs) {
  ghost = runs.ghost else return ui.label(
    " When you've spotted a habit, press Enter to give it to your ghost.",
    style: muted,
  )

  if runs.mark is some(at) {
    (actual, guessed) = (runs.vacuum[at].turn, ghost[at].turn)
    ui.label(
      " × At step {at + 1} the vacuum {actual.told}, but your ghost {guessed.told}.",
      style: look.wrong,
    )
  } else {
    ui.label(
      " Your ghost matches as far as step {state.rooms.shown.watched + 1}.",
      style: look.correct,
    )
  }
}

// The first word of each hint is its key.
fn key_line(hints: [Str]) {
  runs = hints.flat_map(hint => {
    at = hint.find_or_end(' ')
    [run(" {hint[..at]}", strong), run("{hint[at..]} ", muted)]
  })

  ui.styled_text(runs, wraps: false)
}

// The bottom of the screen: two lines on how things stand, and then the keys that work now.
import extra/term_ui as ui
import ./game { Game, Notice, Runs }
import ./guess { Menu }
import ./habit_view
import ./hint_view
import ./look { muted, run, strong }
import ./puzzle { Hint, test_room_count }
import ./room { Spot }

pub fn draw(state: Game, runs: Runs) {
  match state.mode {
    :reading_help => key_line(["enter play", "q quit"])
    :watching => watching_footer(state, runs)
    :picking(menu) => menu_footer(menu)
    :aiming(spot) => aiming_footer(state, spot)
    :testing(_, at) => testing_footer(rooms_passed: at)
    :test_failed => failed_test_footer(state, runs)
    :reading_hints => hint_offer_footer(state)
    :given_hint(hint) => given_hint_footer(hint)
    :giving_up => giving_up_footer()
    :case_closed => closed_case_footer(state, runs)
    :reading_casebook => key_line(["↑↓ scroll", "esc back", "q quit"])
  }
}

fn watching_footer(state: Game, runs: Runs) {
  ui.row(() => {
    if state.notice is some(notice) {
      notice_line(notice)
    } else {
      ui.label(" {state.puzzle.level().clue}")
    }

    ui.spacer()
    key_line(["h hint", "c casebook"])
  })

  ghost_line(state, runs)
  key_line(playback_key_labels(state, runs) + ["b box", "z undo"])
  key_line(guess_key_labels(state) + ["g give up", "? help", "q quit"])
}

fn menu_footer(menu: Menu) {
  habit_view.explain(menu)
  key_line(["←→ column", "↑↓ choose", "enter keep", "esc cancel"])
}

fn aiming_footer(state: Game, spot: Spot) {
  ui.label(" Drop the box in the vacuum's way, or beside its path, and see what it does.")
  is_free = state.puzzle.has_space_for_box(state.rooms.shown, spot)
  ui.label(if is_free { "" } else { " Something is already there." }, style: look.wrong)
  key_line(["←↑↓→ aim", "b/enter drop", "esc cancel"])
  if state.rooms.shown.box() is not none { key_line(["x take the box away"]) }
}

fn testing_footer(rooms_passed: Size) {
  ui.label(" Your ghost has to match every step in {test_room_count} rooms that you haven't seen.")
  ui.styled_text([run(" Room passed. ".repeat(rooms_passed), look.correct), run(" Testing.")])
  key_line(["enter skip to the result"])
}

fn failed_test_footer(state: Game, runs: Runs) {
  ui.label(
    " Not yet! This room is now yours to study, and the next test will have new ones.",
    style: strong,
  )
  ghost_line(state, runs)
  key_line(["enter back to work", "tab next room", "z undo", "h hint", "c casebook"])
  if state.notice is some(notice) { notice_line(notice) }
}

fn hint_offer_footer(state: Game) {
  if state.puzzle.has_hints_left() {
    hint_view.offer()
    key_line(["y take a hint", "n/esc no thanks"])
  } else {
    hint_view.no_offer()
    key_line(["esc back to work"])
  }
}

fn given_hint_footer(hint: Hint) {
  hint_view.explain(hint)
  key_line(["enter back to work", "z undo", "h hint"])
}

fn giving_up_footer() {
  ui.label(" Give up on this case, and see what the vacuum was thinking?", style: strong)
  ui.label(" Giving up earns no stars.")
  key_line(["y give up", "n keep trying"])
}

fn closed_case_footer(state: Game, runs: Runs) {
  outcome_lines(state, runs)
  key_line(playback_key_labels(state, runs))
  key_line(["n next case", "c casebook", "q quit"])
}

fn notice_line(notice: Notice) {
  message = match notice {
    :nothing_to_take_back => "There's nothing to take back."
    :test_still_counts => "You're back before your test, but it still counts."
    :hint_still_counts => "You're back before your hint, but it still counts."
  }

  ui.label(" {message}", style: strong)
}

fn outcome_lines(state: Game, runs: Runs) {
  if state.puzzle.status is :solved {
    ui.label(
      " Solved! Your ghost matched every step in all {test_room_count} rooms.",
      style: look.correct,
    )
    tests = state.puzzle.tests_taken.with_noun("test", "tests")
    ui.label(
      " It took you {tests}. You've earned {state.puzzle.stars().with_noun("star", "stars")}."
    )
  } else {
    ui.label(" The vacuum wins this one. Play the run again to see its habits at work.")
    if state.has_ghost() { ghost_line(state, runs) } else { ui.label("") }
  }
}

fn playback_key_labels(state: Game, runs: Runs) -> List<Str> {
  // "play" is padded to the width of "pause", so that the keys after it don't jump.
  space = if state.is_playing { "space pause" } else { "space play " }
  var labels: List<Str> = [space, "←→ step", "s/e start/end"]
  if runs.mark is not none { labels.push("d go to ×") }
  if not state.rooms.shelved.is_empty() { labels.push("tab next room") }
  labels
}

fn guess_key_labels(state: Game) -> List<Str> {
  if not state.has_ghost() { return ["enter pick a habit"] }

  // "add" is padded to the width of "edit", so that the keys after it don't jump.
  enter = if state.guess.selected == state.guess.habits.size { "enter add " } else { "enter edit" }
  ["↑↓ select", enter, "x erase", "u raise", "t test"]
}

fn ghost_line(state: Game, runs: Runs) {
  ghost = runs.ghost else return ui.label(
    " When you've spotted a habit, press Enter to give it to your ghost.",
    style: muted,
  )

  if runs.mark is some(at) {
    (actual, guessed) = (runs.vacuum[at].turn, ghost[at].turn)
    ui.label(
      " × At step {at + 1} the vacuum {actual.told}, but your ghost {guessed.told}.",
      style: look.wrong,
    )
  } else {
    ui.label(
      " Your ghost matches as far as step {state.rooms.shown.watched + 1}.",
      style: look.correct,
    )
  }
}

// The first word of each label is its key.
fn key_line(labels: [Str]) {
  runs = labels.flat_map(label => {
    at = label.find_or_end(' ')
    [run(" {label[..at]}", strong), run("{label[at..]} ", muted)]
  })

  ui.styled_text(runs, wraps: false)
}

// What the screen shows, and what each key does.
import extra/term_ui as ui
import extra/tui { Key, Run, Style }
import ./game { Game, Runs }
import ./guess { Menu }
import ./habit_view
import ./look { muted, run, strong }
import ./robot { last_step, step_count }
import ./room { Heading, Spot }
import ./room_view
import ./senses { Lamp, Senses }
import ./tape_view

const columns = 80
const rows = 24
const step_time = 280ms

// This runs again after every key or timer, so the state changes only inside a handler.
pub fn show(edit state: Game) {
  ui.with_size((screen_columns, screen_rows) => {
    if screen_columns < columns or screen_rows < rows {
      ui.text(
        "The game needs a window of {columns} by {rows}. Make this larger, or press q to quit."
      )
    } else {
      ui.column(padding: ((screen_columns - columns) / 2, (screen_rows - rows) / 2), () => {
        draw(state)
      })

      handle_keys(edit state)
    }
  })

  if ui.is_pressed(:char('q')) { ui.quit() }
}

fn handle_keys(edit state: Game) {
  match copy state.mode {
    :watching => {
      playback_keys(edit state)
      guess_keys(edit state)
    }
    :picking(menu) => menu_keys(edit state, menu)
    :aiming(spot) => box_keys(edit state, spot)
  }
}

fn playback_keys(edit state: Game) {
  if state.is_playing and ui.every("step", step_time) { state.tick() }
  if ui.is_pressed(:char(' ')) { state.play_or_pause() }
  if ui.is_pressed(:left) { state.step_back() }
  if ui.is_pressed(:right) { state.step_forward() }
  if ui.is_pressed(:char('s')) or ui.is_pressed(:home) { state.pause_at(0) }
  if ui.is_pressed(:char('e')) or ui.is_pressed(:end) { state.pause_at(last_step) }
  if ui.is_pressed(:char('d')) { state.go_to_mark() }
  if ui.is_pressed(:char('b')) { state.pick_up_box() }
}

fn guess_keys(edit state: Game) {
  if ui.is_pressed(:up) { state.guess.select_previous() }
  if ui.is_pressed(:down) { state.guess.select_next() }
  if ui.is_pressed(:enter) { state.open_menu() }
  if ui.is_pressed(:char('x')) { state.guess.remove() }
  if ui.is_pressed(:char('u')) { state.guess.move_up() }
}

fn menu_keys(edit state: Game, menu: Menu) {
  if ui.is_pressed(:left) { state.mode = :picking(menu.across(-1)) }
  if ui.is_pressed(:right) { state.mode = :picking(menu.across(1)) }
  if ui.is_pressed(:up) { state.mode = :picking(menu.down(-1)) }
  if ui.is_pressed(:down) { state.mode = :picking(menu.down(1)) }
  if ui.is_pressed(:enter) { state.keep_habit(menu) }
  if ui.is_pressed(:escape) { state.mode = :watching }
}

table arrow_key(heading: Heading) -> Key {
  :north => :up
  :east  => :right
  :south => :down
  :west  => :left
}

fn box_keys(edit state: Game, spot: Spot) {
  for heading in Heading.all {
    if ui.is_pressed(arrow_key(heading)) { state.mode = :aiming(spot.toward(heading) else spot) }
  }

  if ui.is_pressed(:enter) or ui.is_pressed(:char('b')) { state.drop_box(spot) }
  if ui.is_pressed(:char('x')) { state.remove_box() }
  if ui.is_pressed(:escape) { state.mode = :watching }
}

fn draw(state: Game) {
  runs = state.runs()
  title_line(state)
  ui.row(() => {
    room_view.panel(state.study, runs, if state.mode is :aiming(spot) { spot } else { none })
    ui.column(width: :fill, () => {
      lamp_panel(state, runs.vacuum[state.study.now].senses)
      match state.mode {
        :watching | :aiming(_) => habit_view.list_panel(state.guess)
        :picking(menu) => habit_view.menu_panel(menu)
      }
    })
  })

  tape_view.panel(state.study, runs)
  match state.mode {
    :watching => {
      ui.label(" {state.puzzle.level().clue}")
      ghost_line(state, runs)
      key_line([
        ("space", "play/pause"),
        ("←→", "step"),
        ("s/e", "start/end"),
        ("d", "disagreement"),
        ("b", "box"),
      ])
      key_line([
        ("↑↓", "select"),
        ("enter", "pick habit"),
        ("x", "delete"),
        ("u", "move up"),
        ("q", "quit"),
      ])
    }
    :picking(menu) => {
      habit_view.explain(menu)
      key_line([("←→", "column"), ("↑↓", "choose"), ("enter", "keep"), ("esc", "cancel")])
    }
    :aiming(spot) => {
      ui.label(" Drop the box in the vacuum's way, or beside its path, and see what it does.")
      is_free = state.puzzle.has_space_for_box(state.study, spot)
      ui.label(if is_free { "" } else { " Something is already there." }, style: look.wrong)
      removal: List<(Str, Str)> = if state.study.box() is none {
        []
      } else {
        [("x", "take it away")]
      }

      key_line([("←↑↓→", "aim"), ("b/enter", "drop"), ("esc", "cancel")] + removal)
    }
  }
}

fn title_line(state: Game) {
  ui.row(padding: (1, 0), () => {
    ui.label("What Is the Vacuum Thinking", style: Style { color: look.vacuum_color, bold: true })
    ui.spacer()
    ui.label("Case {state.puzzle.number}: {state.puzzle.level().title}", style: strong)
  })
}

fn lamp_panel(state: Game, sensed: Senses) {
  paused = if state.is_playing { "" } else { ", paused" }
  ui.panel("Lamps at step {state.study.now + 1} of {step_count}{paused}", () => {
    ui.styled_text(Lamp.all.flat_map(lamp => lamp_runs(lamp, sensed)), wraps: false)
  })
}

fn lamp_runs(lamp: Lamp, sensed: Senses) -> List<Run> {
  if not sensed.reading(lamp).is_lit { return [run(" ○ {lamp.name} ", muted)] }
  [run(" ● {lamp.name} ", Style { color: look.lamp_color(lamp), bold: true, reverse: true })]
}

fn ghost_line(state: Game, runs: Runs) {
  ghost = runs.ghost else return ui.label(
    " When you've spotted a habit, press Enter to give it to your ghost.",
    style: muted,
  )

  if runs.mark is some(at) {
    (actual, guessed) = (runs.vacuum[at].turn, ghost[at].turn)
    ui.label(
      " × At step {at + 1} the vacuum {actual.told}, but your ghost {guessed.told}.",
      style: look.wrong,
    )
  } else {
    ui.label(" Your ghost matches as far as step {state.study.watched + 1}.", style: look.correct)
  }
}

fn key_line(keys: [(Str, Str)]) {
  runs = keys.flat_map(((key, action)) => [run(" {key}", strong), run(" {action} ", muted)])
  ui.styled_text(runs, wraps: false)
}

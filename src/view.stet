// Lays out the screen.
import extra/term_ui as ui
import extra/tui { Run, Style }
import ./casebook_view
import ./footer_view
import ./game { Game, Runs }
import ./habit_view
import ./help_view
import ./hint_view
import ./keys
import ./look { muted, run, strong }
import ./robot { step_count }
import ./room_view
import ./senses { Lamp, Senses }
import ./tape_view

const columns = 80
const rows = 24

// This runs again after every key or timer, so the state changes only inside a handler.
pub fn show(edit state: Game) {
  ui.with_size((screen_columns, screen_rows) => {
    if screen_columns < columns or screen_rows < rows {
      ui.text(
        "The game needs a window of {columns} by {rows}. Make this larger, or press q to quit."
      )
    } else {
      ui.column(padding: ((screen_columns - columns) / 2, (screen_rows - rows) / 2), () => {
        draw(state)
      })

      keys.handle(edit state)
    }
  })

  if ui.is_pressed(:char('q')) { ui.quit() }
}

fn draw(state: Game) {
  runs = state.runs()
  title_line(state)
  match state.mode {
    :reading_help => help_view.panel()
    :reading_casebook => casebook_view.panel(state.closed_cases())
    else => panels(state, runs)
  }

  footer_view.draw(state, runs)
}

fn panels(state: Game, runs: Runs) {
  ui.row(() => {
    room_view.panel(state.rooms.shown, runs, if state.mode is :aiming(spot) { spot } else { none })
    ui.column(width: :fill, () => {
      lamp_panel(state, runs.vacuum[state.rooms.shown.now].senses)
      if state.mode is :picking(menu) {
        habit_view.menu_panel(menu)
      } else {
        habit_view.list_panel(state.guess, is_editable: state.mode is :watching)
      }
    })
  })

  if state.mode is :case_closed and state.puzzle.answer() is some(secret) {
    habit_view.answer_panel(secret)
  } else if state.mode is :reading_hints | :given_hint(_) {
    hint_view.panel(state.puzzle.hints)
  } else {
    tape_view.panel(state.rooms.shown, runs)
  }
}

fn title_line(state: Game) {
  ui.row(gap: 1, padding: (1, 0), () => {
    ui.label("What Is the Vacuum Thinking", style: Style { color: look.vacuum_color, bold: true })
    ui.spacer()
    if state.is_practice { ui.label("Practice", style: Style { reverse: true }) }
    ui.label("Case {state.puzzle.number}: {state.puzzle.level().title}", style: strong)
    ui.styled_text([look.star_run(state.stars_on_screen())], wraps: false)
  })
}

fn lamp_panel(state: Game, sensed: Senses) {
  paused = if state.is_playing { "" } else { ", paused" }
  ui.panel("Lamps at step {state.rooms.shown.now + 1} of {step_count}{paused}", () => {
    ui.styled_text(Lamp.all.flat_map(lamp => lamp_runs(lamp, sensed)), wraps: false)
  })
}

fn lamp_runs(lamp: Lamp, sensed: Senses) -> List<Run> {
  if not sensed.reading(lamp).is_lit { return [run(" ○ {lamp.name} ", muted)] }
  [run(" ● {lamp.name} ", Style { color: look.lamp_color(lamp), bold: true, reverse: true })]
}

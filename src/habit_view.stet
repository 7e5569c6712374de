// The panel that lists the player's habits, and the menu that takes its place.
import extra/term_ui as ui
import extra/tui { Run, Style }
import ./guess { Guess, Menu, Part }
import ./habit { Habit, Pairing, Timing, Turn, max_habits }
import ./look { muted, run, strong }
import ./senses { Lamp }
import ./tape_view

// The list has a row for each slot, and one for "otherwise". The menu takes its place.
const list_height = max_habits + 1 + look.border_rows

pub fn list_panel(guessed: Guess, is_editable: Bool) {
  ui.panel("Your habits: the first due decides", height: :fixed(list_height), () => {
    for at, one in guessed.habits {
      ui.styled_text(
        [cursor(is_editable and at == guessed.selected)] + habit_runs(one),
        wraps: false,
      )
    }

    if is_editable and guessed.habits.size < max_habits {
      ui.styled_text([cursor(guessed.selected == guessed.habits.size), run("(add a habit)", muted)])
    }

    otherwise_line()
  })
}

fn otherwise_line() { ui.label("   otherwise         → go straight", style: muted) }

fn cursor(is_selected: Bool) -> Run {
  run(if is_selected { " » " } else { "   " }, strong)
}

fn habit_runs(one: Habit) -> List<Run> { pairing_runs(one.pairing()) + [run("→ {one.turn.words}")] }

pub fn pairing_runs(pairing: Pairing) -> List<Run> {
  [
    run("{pairing.timing.words} "),
    run(pairing.lamp.name.pad_end(17 - pairing.timing.words.size), Style {
      color: look.lamp_color(pairing.lamp),
      bold: true,
    }),
  ]
}

pub fn menu_panel(menu: Menu) {
  ui.panel(
    "Pick a habit",
    height: :fixed(list_height),
    border_style: Style { color: look.ghost_color },
    () => ui.row(() => {
      menu_column(menu, :timing, Timing.all.map(timing => timing.words), Int(menu.draft.timing))
      menu_column(menu, :lamp, Lamp.all.map(lamp => lamp.name), Int(menu.draft.lamp))
      menu_column(menu, :turn, Turn.all.map(turn => turn.words), Int(menu.draft.turn))
    }),
  )
}

fn menu_column(menu: Menu, part: Part, choices: [Str], chosen: Int) {
  ui.column(() => {
    ui.label("  {part.title}", style: Style { ..muted, dim: menu.part != part })
    for at, choice in choices {
      if at == chosen {
        ui.label(" »{choice} ", style: Style {
          color: look.ghost_color,
          bold: true,
          reverse: menu.part == part,
        })
      } else {
        ui.label("  {choice} ")
      }
    }
  })
}

// Says in full what the menu's habit would do.
pub fn explain(menu: Menu) {
  Habit { timing, lamp, turn } = menu.draft
  ui.label(" It {turn.told} {timing.meaning}.")
  ui.label(" The {lamp.name} lamp is lit if {lamp.meaning}.")
}

pub fn answer_panel(secret: [Habit]) {
  ui.panel(
    "What the vacuum was thinking",
    height: :fixed(tape_view.panel_height),
    border_style: Style { color: look.vacuum_color },
    () => {
      for one in secret {
        ui.styled_text([cursor(false)] + habit_runs(one), wraps: false)
      }

      otherwise_line()
    },
  )
}

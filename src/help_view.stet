// The page that explains the game.
import extra/term_ui as ui
import extra/tui { Style }
import ./habit { Timing }
import ./look { run, strong }
import ./puzzle { test_room_count }
import ./senses { Lamp }

const term_width = 12

pub fn panel() {
  ui.panel("How to play", padding: (1, 0), () => {
    ui.text(
      "The vacuum obeys a few secret habits, such as \"every 2nd bump → turn left\". Watch it, drop a box in its way, and pick habits for your ghost. You win when the ghost matches its every step in {test_room_count} rooms that you haven't seen."
    )

    ui.column(() => {
      ui.label("At each step it reads its lamps, turns, and drives one tile. Lamps light if:")
      for lamp in Lamp.all {
        term(lamp.name, lamp.meaning, Style { color: look.lamp_color(lamp), bold: true })
      }

      ui.label("It counts each lamp's lit steps, 1 to 6 and round again, as the tape shows.")
    })

    ui.column(() => {
      ui.label("A habit watches one lamp, and is due:")
      for timing in Timing.all { term(timing.words, timing.meaning, strong) }
      ui.label("The first habit that's due picks the turn. If none is, it goes straight.")
    })

    ui.text(
      "A case is worth three stars. Each failed test and each hint (h) costs one, but a solved case earns at least one. Giving up earns none. Boxes are free. Your casebook (c) lists the cases that you've closed."
    )

    ui.styled_text([
      run("[►]", Style { color: look.vacuum_color, bold: true }),
      run(" vacuum   "),
      run("(▷)", Style { color: look.ghost_color, bold: true }),
      run(" ghost   "),
      run("×", look.wrong),
      run(" first disagreement   ░░░ rug   ∴ crumbs"),
    ])
  })
}

fn term(name: Str, meaning: Str, style: Style) {
  ui.styled_text([run("  {name.pad_end(term_width)}", style), run(meaning)])
}

// The tape: a column for each step that the player has watched, with the lamps that were lit and
// the turn that followed. A lit lamp shows its count, so the robot's memory is on the tape too.
import extra/term_ui as ui
import extra/tui { Frame, Style }
import ./game { Runs }
import ./habit { Turn }
import ./look { muted }
import ./robot { Step }
import ./senses { Lamp }
import ./study { Study }

const label_width = 9
const step_width = 2
const visible_steps = 34

// When the player steps back, this many later steps stay in view.
const steps_ahead = 12

const vacuum_row = Lamp.all.size
const ghost_row = vacuum_row + 1
const row_count = ghost_row + 1

// The hints and the answer take the tape's place, so they're this high too.
pub const panel_height = row_count + look.border_rows

table letter(turn: Turn) -> Str {
  :left     => "L"
  :right    => "R"
  :around   => "U"
  :straight => "·"
}

pub fn panel(shown: Study, runs: Runs) {
  last = min(shown.now + steps_ahead, shown.watched)
  first = max(last + 1 - visible_steps, 0)
  end = min(first + visible_steps, shown.watched + 1)
  ui.panel("Steps {first + 1} to {end}. L is left, R is right and U is reverse", () => {
    ui.canvas(height: :fixed(row_count), (edit frame) => {
      draw_labels(edit frame)
      if runs.mark is some(mark) and mark < first {
        frame.put(label_width, ghost_row, "« × at step {mark + 1}", look.wrong)
      }

      for at in first..end {
        column = label_width + (at - first) * step_width
        draw_step(edit frame, column, runs.vacuum[at], at == shown.now)
        draw_ghost_turn(edit frame, column, runs, at)
      }
    })
  })
}

fn draw_labels(edit frame: Frame) {
  for row, lamp in Lamp.all {
    frame.put(1, row, lamp.name, Style { color: look.lamp_color(lamp) })
  }

  frame.put(1, vacuum_row, "vacuum", Style { color: look.vacuum_color, bold: true })
  frame.put(1, ghost_row, "ghost", Style { color: look.ghost_color, bold: true })
}

fn draw_step(edit frame: Frame, column: Int, step: Step, is_now: Bool) {
  for row, lamp in Lamp.all {
    reading = step.senses.reading(lamp)
    if reading.is_lit {
      frame.put(column, row, "{reading.count}", Style {
        color: look.lamp_color(lamp),
        bold: true,
        reverse: is_now,
      })
    } else if is_now {
      frame.put(column, row, "│", Style {})
    } else if step.turn is not :straight {
      // This leads the eye from a turn up to its lamps.
      frame.put(column, row, "┊", muted)
    }
  }

  frame.put(column, vacuum_row, letter(step.turn), Style {
    color: look.vacuum_color,
    bold: true,
    reverse: is_now,
  })
}

// The ghost's row ends at the mark, since after that its lamps aren't the ones above.
fn draw_ghost_turn(edit frame: Frame, column: Int, runs: Runs, at: Int) {
  ghost = runs.ghost else return
  turn = letter(ghost[at].turn)
  if runs.mark is some(mark) and at >= mark {
    if at == mark {
      frame.put(column, ghost_row, "{turn}×", Style { ..look.wrong, reverse: true })
    }
  } else {
    frame.put(column, ghost_row, turn, Style { color: look.ghost_color, bold: true })
  }
}

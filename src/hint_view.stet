// The hints that the player has taken, and the offer of another.
import extra/term_ui as ui
import ./habit_view
import ./look { muted, run, strong }
import ./puzzle { Hint }
import ./tape_view

// There's no limit to the hints that find nothing new, so they share a line.
pub fn panel(hints: [Hint]) {
  ui.panel("Your hints", height: :fixed(tape_view.panel_height), () => {
    if hints.is_empty() {
      ui.label(" You haven't taken any in this case.", style: muted)
    }

    for at, hint in hints {
      if hint is :named(pairing) {
        ui.styled_text([run(" Hint {at + 1}: ")] + habit_view.pairing_runs(pairing), wraps: false)
      }
    }

    empty = hints.count(hint => hint is :nothing_new)
    if empty > 0 {
      ui.label(" {empty.with_noun("hint", "hints")} found nothing new at the time.")
    }
  })
}

pub fn offer() {
  ui.label(" Take a hint? It costs a star, though a solved case always earns one.", style: strong)
  ui.label(" It names a timing and lamp that you lack. If there's none, it still counts.")
}

pub fn no_offer() {
  ui.label(" Your hints have named all of its habits, so there are no more.", style: strong)
  ui.label(" The turns and the order are yours to work out.")
}

pub fn explain(hint: Hint) {
  match hint {
    :named(pairing) => {
      words = "{pairing.timing.words} {pairing.lamp.name}"
      ui.label(" One of its habits begins \"{words}\".", style: strong)
      ui.label(" Its turn is yours to work out.")
    }
    :nothing_new => {
      ui.label(" There's nothing new to tell you.", style: strong)
      ui.label(" Each of its timings and lamps is paired in your habits or an earlier hint.")
    }
  }
}

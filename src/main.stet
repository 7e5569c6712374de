// vacuum [--seed N] [--case N]
//
// Runs the game on the terminal until the player quits.
import cli
import io
import screen_io { ScreenIo }
import terminal
import extra/term_ui as ui
import ./game { Game }
import ./level { CaseNumber }
import ./view

// What Is the Vacuum Thinking: watch a robot vacuum, and work out its secret habits.
data Options {
  seed: u32?,                  // deal the same cases as another game with this seed
  first_case: CaseNumber = 1,  // begin at this case. They get harder up to case 7
}

Options is cli.Cli { seed as "--seed N", first_case as "--case N" }

// How long the program has to finish after a signal such as SIGTERM.
const time_to_stop = 5s

// Takes over the terminal, runs the view until it ends, and then puts the terminal back.
fn run_on_screen(edit state: Game) -> ui.Ending {
  (ending, received) = terminal.full_screen(time_to_stop, screen => with ScreenIo = screen.io() {
    options = ui.Options { uses_mouse: false, uses_alt: false }
    ui.run(edit state, options, (edit draft, edit provider) => with ui.View = edit provider {
      view.show(edit draft)
    })
  })

  // If a signal stopped the program, it exits by that signal once main has returned.
  if received is some(signal) { Signals.exit_with_signal(signal) }
  ending
}

fn main() -> u8 {
  options = cli.read<Options>("vacuum") catch e { return cli.report(e) }
  seed = options.seed else u32(Random.below(1_000_000))
  var state = Game.new(seed, options.first_case, is_practice: true)
  state.mode = :reading_help
  ending = run_on_screen(edit state) catch e {
    return io.report(1, "vacuum: can't use the terminal: {e}")
  }

  Console.print("To come back to this case: vacuum --seed {seed} --case {state.puzzle.number}")
  match ending {
    :quit => 0
    :interrupted => 130  // as a shell reports Ctrl-C
  }
}

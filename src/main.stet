// vacuum [--seed N]
//
// Runs the game on the terminal until the player quits.
import cli
import io
import random
import screen_io { ScreenIo }
import terminal
import extra/term_ui as ui
import ./furnish
import ./room { Room }
import ./view

// What Is the Vacuum Thinking: watch a robot vacuum, and work out its secret habits.
data Options {
  seed: u32?,  // deal the same cases as another game with this seed
}

Options is cli.Cli { seed as "--seed N" }

// How long the program has to finish after a signal such as SIGTERM.
const time_to_stop = 5s

// Takes over the terminal, runs the view until it ends, and then puts the terminal back.
fn run_on_screen(edit shown: Room) -> ui.Ending {
  (ending, received) = terminal.full_screen(time_to_stop, screen => with ScreenIo = screen.io() {
    ui.run(edit shown, (edit draft, edit provider) => with ui.View = edit provider {
      view.show(draft)
    })
  })

  // If a signal stopped the program, it exits by that signal once main has returned.
  if received is some(signal) { Signals.exit_with_signal(signal) }
  ending
}

fn main() -> u8 {
  options = cli.read<Options>("vacuum") catch e { return cli.report(e) }
  var rng = random.new(options.seed else u32(Random.below(1_000_000)))
  var shown = furnish.random_room(edit rng)
  ending = run_on_screen(edit shown) catch e {
    return io.report(1, "vacuum: can't use the terminal: {e}")
  }

  match ending {
    :quit => 0
    :interrupted => 130  // as a shell reports Ctrl-C
  }
}

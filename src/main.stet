// vacuum [--casebook FILE]
// vacuum [--seed N] [--case N]
//
// Runs the game on the terminal until the player quits.
import cli
import file_changes { Snapshot }
import io
import screen_io { ScreenIo }
import terminal
import extra/term_ui as ui
import ./casebook { Casebook }
import ./game { Game }
import ./level { CaseNumber }
import ./view

// No file is ever written without a check of what it holds.
claim never uses files except [files.read, io.lock, io.make_folders, Snapshot.replace_if_unchanged]
claim never uses Snapshot.replace_if_unchanged except [Casebook.save]

// What Is the Vacuum Thinking: watch a robot vacuum, and work out its secret habits.
data Options {
  casebook: cli.File? = none,  // keep your cases in this file, and not in the usual one
  seed: u32?,                  // practice, with the same cases as another game with this seed
  first_case: CaseNumber?,     // practice, from this case. They get harder up to case 7
}
  where casebook is none or (seed is none and first_case is none),
    "--casebook can't be given with --seed or --case, since practice isn't saved"

Options is cli.Cli {
  casebook as "--casebook FILE", seed as "--seed N", first_case as "--case N"
}

// How long the program has to finish after a signal such as SIGTERM.
const time_to_stop = 5s

// Practice has no casebook.
data Sitting { state: Game, book: Casebook? = none, failure: casebook.Failure? = none }

// A pass draws before it handles its key, so what the key did is saved before any pass draws it.
fn show_and_save(edit sitting: Sitting) {
  if sitting.failure is not none { return }
  view.show(edit sitting.state)
  if edit sitting.book is some(book) {
    book.save_new_work(sitting.state) catch e {
      sitting.failure = e
      ui.quit()
    }
  }
}

// Takes over the terminal, runs the view until it ends, puts the terminal back and returns the exit
// code.
fn run_on_screen(edit sitting: Sitting) -> u8 {
  (ending, received) = terminal.full_screen(time_to_stop, screen => with ScreenIo = screen.io() {
    options = ui.Options { uses_mouse: false, uses_alt: false }
    ui.run(edit sitting, options, (edit draft, edit provider) => with ui.View = edit provider {
      show_and_save(edit draft)
    })
  })

  // If a signal stopped the program, it exits by that signal once main has returned.
  if received is some(signal) { Signals.exit_with_signal(signal) }
  match ending {
    :quit => 0
    :interrupted => 130  // as a shell reports Ctrl-C
  }
}

fn Sitting.save_at_end(edit self) {
  if @failure is some(e) { fail e }
  if edit @book is some(book) { book.save(@state) }
}

fn Sitting.say_how_to_come_back(self) {
  if @book is some(book) {
    Console.print("Your casebook is saved in {book.path}")
  } else {
    Console.print(
      "To come back to this case: vacuum --seed {@state.seed} --case {@state.puzzle.number}"
    )
  }
}

// Returns the exit code.
fn play(take sitting: Sitting) -> u8 {
  code = run_on_screen(edit sitting) catch e {
    return io.report(1, "vacuum: can't use the terminal: {e}")
  }

  sitting.save_at_end()
  sitting.say_how_to_come_back()
  code
}

fn first_game(seed: u32, number: CaseNumber, is_practice: Bool) -> Game {
  var state = Game.new(seed, number, is_practice)
  state.begin_on_help()
  state
}

fn practice(options: Options) -> u8 {
  seed = options.seed else u32(Random.below(1_000_000))
  play(Sitting { state: first_game(seed, options.first_case else 1, is_practice: true) })
}

fn play_from_casebook(options: Options) -> u8 {
  path = options.casebook?.path() else casebook.usual_path()
  (book, _lock) = casebook.open(path)
  state = book.saved_game() else first_game(u32(Random.below(1 << 32)), 1, is_practice: false)
  play(Sitting { state, book })
}

pub fn main() -> u8 {
  options = cli.read<Options>("vacuum") catch e { return cli.report(e) }
  is_practice = options.seed is not none or options.first_case is not none
  (if is_practice { practice(options) } else { play_from_casebook(options) }) catch e {
    io.report(1, e.message())
  }
}

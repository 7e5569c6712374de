// These tests run the real main on a fake terminal. Time is simulated, so waiting takes no time.
import sockets { FakeSignals }
import system { FakeDisk, FakeEnv, FakeLog, FakeStdin, FakeStdout }
import unix { FakeTerminal }
import extra/tui
import ./player { Player }

with Env = FakeEnv.new(),
  Fs, Disk, FileInfo, FileControl = FakeDisk.new(),
  Log = FakeLog.new(),
  Signals = FakeSignals.new(),
  Stdin = FakeStdin { input: [], stays_open: true },
  Stdout, Console = FakeStdout.new(),
  Terminal = FakeTerminal.new()

test "q quits, and the terminal is put back" {
  // If the q were lost, the program would rightly keep running.
  run_as_written()
  Env.arguments = ["--casebook", "book"]
  Stdin.after(2s, "q")
  expect main() == 0 and Terminal.mode is :normal
  expect Stdout.out.contains("Vacuum")
}

test "the game opens on its help, and says how to come back to the case that was reached" {
  run_as_written()
  Env.arguments = ["--seed", "42", "--case", "3"]
  Stdin.after(1s, "\rgynq")
  expect main() == 0 and Stdout.out.contains("How")
  expect Stdout.out.contains("vacuum --seed 42 --case 4")
}

test "the command for coming back is accepted, even after the highest case" {
  run_as_written()
  Env.arguments = ["--seed", "42", "--case", "4294967295"]
  Stdin.after(1s, "\rgynq")
  expect main() == 0

  printed = Stdout.out.utf8_lossy()
  command = printed.cut_text("To come back to this case: vacuum").1 else panic("it's printed")
  Env.arguments = command.words().map(word => "{word}")
  options = cli.read<Options>("vacuum")
  expect options.seed == 42 and options.first_case == 7 and options.casebook is none
}

test "a seed and a case lead back to the game that had reached that case" {
  run_as_written()
  Env.arguments = ["--seed", "42", "--case", "3"]
  Stdin.after(1s, "\rgy")
  Stdin.after(2s, "q")
  expect main() == 0

  // This is the last screen before the terminal was put back.
  var shown = tui.Pane.new(80, 24, 0)
  _ = shown.push(Stdout.out.cut_bytes("\x1b[?1049l").0)
  var you = Player.new(42)
  you.press("gyngyngy")
  you.wait(3)  // The vacuum took three steps in the second before the q.
  expect shown.frame(0).text().words().list() == you.screen().words().list()
}

test "a case or a seed that's out of range is refused" {
  Env.arguments = each(
    ["--case", "0"],
    ["--case", "4294967296"],
    ["--seed", "-1"],
    ["--seed", "4294967296"],
  ).map(word => "{word}")
  expect main() == 2
}

test "a casebook can't be given for practice" {
  Env.arguments = ["--casebook", "book", each("--seed", "--case"), "1"].map(word => "{word}")
  expect main() == 2 and Fs.files.is_empty()
}

test "Ctrl-C isn't a success" {
  run_as_written()
  Env.arguments = ["--casebook", "book"]
  Stdin.after(1s, "\x03")
  expect main() == 130
}

test "the terminal is put back after SIGTERM" {
  run_as_written()  // If the signal were lost, the program would rightly keep running.
  Env.arguments = ["--casebook", "book"]
  Signals.after(1s, :term)
  _ = main()
  expect Terminal.mode is :normal and Signals.exit_signal == :term
}

test "it says so if there's no terminal" {
  Env.arguments = ["--casebook", "book"]
  Terminal.attached = false
  expect main() == 1 and Log.lines.any(line => line.contains("can't use the terminal"))
}

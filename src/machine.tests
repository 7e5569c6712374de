// Runs the real main several times on one simulated machine, which keeps its files in between.
import extra/tui
import server/scenarios { HostProcess, read_file_bytes, start_command, write_file }
import ./casebook
import ./game { Game }
import ./main
import ./player { down, right }

pub const usual_place = "/home/me/.local/share/vacuum/casebook"
pub const pick_rug_reverse = "\r{right}{down}{right}{down}{down}\r"

pub fn on_a_machine(scene: fn()) { on_a_machine_with(["HOME=/home/me"], scene) }

pub fn on_a_machine_with(settings: [Str], scene: fn()) {
  scenarios.run(main.main, autostart: false, settings: settings, scene: scene)
}

pub fn all_files() -> Map<Text, List<u8>> {
  scenarios.main_host().edit_disk(disk => copy disk.files)
}

pub fn saved_bytes(path: Str = usual_place) -> List<u8> {
  read_file_bytes(path) else panic("it was saved")
}

// Returns the bytes of a casebook that has just reached this case.
pub fn casebook_at(seed: u32, number: Int) -> List<u8> {
  casebook.encode(Game.new(seed, number, is_practice: false).progress())
}

pub fn screen_of(app: HostProcess) -> Text {
  var pane = tui.Pane.new(80, 24, 0)
  _ = pane.push(app.terminal_output().bytes)
  pane.frame(0).text()
}

// This looks often, since `becomes_true` could miss the whole of a test that's acted out.
pub fn press(app: HostProcess, keys: Str, expected: Str) {
  app.type_text(keys)
  for _ in 0..100 {
    scenarios.wait(20ms)
    if screen_of(app).contains(expected) { return }
  }

  expect screen_of(app).contains(expected)
}

pub fn launch(arguments: Str = "") -> HostProcess { start_command(arguments, has_terminal: true) }

pub fn launch_until(expected: Str, arguments: Str = "") -> HostProcess {
  app = launch(arguments)
  press(app, "", expected)
  app
}

// Begins a casebook, or practice, and closes the help.
pub fn begin(arguments: Str = "") -> HostProcess {
  app = launch_until("How to play", arguments)
  press(app, "\r ", "step 1 of 120, paused")
  app
}

pub fn begin_with_seed(seed: u32) -> HostProcess {
  write_file(usual_place, casebook_at(seed, 1))
  come_back()
}

pub fn come_back(arguments: Str = "") -> HostProcess { launch_until(", paused", arguments) }

pub fn expect_refusal(arguments: Str, message: Str) {
  files = all_files()
  app = launch(arguments)
  expect app.wait_for_exit(1s) == 1
  expect app.terminal_output().contains(message) and not app.terminal_output().contains("\x1b")
  expect all_files() == files
}

pub type Stop = quit | interrupt | terminate | hang_up | kill | power_cut

// This doesn't wait for the game to end.
pub fn stop(app: HostProcess, how: Stop) {
  match how {
    :quit => app.type_text("q")
    :interrupt => app.type_text("\x03")
    :terminate => app.signal(:term)
    :hang_up => app.signal(:hup)
    :kill => app.signal(:kill)
    :power_cut => scenarios.power_loss()
  }
}

pub fn quit(app: HostProcess) {
  stop(app, :quit)
  expect app.wait_for_exit(1s) == 0
}

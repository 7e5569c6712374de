// Wins the first case in the built program, PROGRAM, on a terminal of its own. Then it fills the
// casebook, and checks that a real lock keeps a second game out until the first is killed.
import exec
import net
import settings
import tasks
import extra/tui

// Plays the program's output on `screen`, which is a terminal emulator, until that shows `text`.
fn wait_for(terminal: net.Conn, edit screen: tui.Pane, text: Str) {
  while not screen.frame(0).text().contains(text) {
    output = tasks.limit_waits(60s, () => terminal.next()) catch _ { none }
    _ = screen.push(output else panic("it didn't show {text}, but {screen.frame(0).text()}"))
  }
}

fn start() -> exec.Child {
  program = settings.text("PROGRAM") else panic("PROGRAM isn't set")
  options = exec.Start {
    input: :terminal,
    output: :terminal,
    rows: 24,
    columns: 80,
    input_permit: exec.any_input(),
  }

  :started(child) = exec.start("{program} --casebook book", options) else panic("it didn't start")
  child
}

fn expect_exit(child: exec.Child, code: Int) {
  terminal = Exec.stream(child, :input) else panic("it has no terminal")

  // Read to the end, since it can't end while the terminal's buffer is full.
  while tasks.limit_waits(10s, () => terminal.next()) is not none {}
  if not (exec.wait_for_end(child) is :exited(actual) and actual == code) {
    panic("it didn't exit with {code}")
  }
}

fn main() {
  child = start()
  terminal = Exec.stream(child, :input) else panic("it has no terminal")
  var screen = tui.Pane.new(80, 24, 0)
  wait_for(terminal, edit screen, "How to play")
  terminal.add("\r".bytes)
  wait_for(terminal, edit screen, "Steps 1 to")
  terminal.add("e".bytes)
  wait_for(terminal, edit screen, "Steps 87 to 120")
  terminal.add("\r".bytes)
  wait_for(terminal, edit screen, "esc cancel")

  // The first secret is a left or a right turn at every bump, and the menu opens on the left one.
  tape = screen.frame(0).text().lines().filter(line => line.starts_with("│ vacuum")).join("")
  if tape.contains("R") { terminal.add("\x1b[D\x1b[B".bytes) }
  terminal.add("\rt".bytes)
  wait_for(terminal, edit screen, "room 2 of 3")
  terminal.add("\r".bytes)
  wait_for(terminal, edit screen, "Solved!")

  // Case 41 gets 200 tests, which a ghost with one habit fails.
  terminal.add("n{"gyn".repeat(39)}\r\r{"t\r\r".repeat(199)}t".bytes)
  wait_for(terminal, edit screen, "Test 200,")

  // z goes back past them all to the empty list, and the next test is still the 201st.
  terminal.add("\r{"z".repeat(202)}".bytes)
  wait_for(terminal, edit screen, "There's nothing to take back.")
  terminal.add("\r\rt".bytes)
  wait_for(terminal, edit screen, "Test 201,")

  expect_exit(start(), 1)
  _ = Exec.signal(child, :kill, false)
  _ = exec.wait_for_end(child)
  come_back()
}

fn come_back() {
  child = start()
  terminal = Exec.stream(child, :input) else panic("it has no terminal")
  var screen = tui.Pane.new(80, 24, 0)
  for text in ["Case 41: The Eccentric ★☆☆", "Test 201,", "Not yet!"] {
    wait_for(terminal, edit screen, text)
  }

  terminal.add("c".bytes)
  wait_for(terminal, edit screen, "Casebook: 3 stars in all")
  terminal.add("q".bytes)
  expect_exit(child, 0)
}

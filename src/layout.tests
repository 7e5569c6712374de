// Where each thing is on a screen of 80 by 24, and how to read it back. The rows aren't taken from
// the views, so that a slip there shows.

const title_row = 0

// The room is on the left. Beside it are the lamps, and under those the player's habits.
pub const room_title_row = 1
pub const lamps_row = 2
const first_habit_row = 5
const room_bottom_row = 11

// The hints or the answer may take the tape's place.
pub const tape_title_row = 12
const tape_bottom_row = 19

// These count from the top of the tape, which begins with a row for each lamp.
pub const tape_vacuum_row = 4
pub const tape_ghost_row = 5

// These are in the footer. What z has to say takes the clue's place.
pub const clue_row = 20
pub const ghost_line_row = 21
pub const first_keys_row = 22
pub const last_row = 23

// The casebook's page takes the place of all the panels, and has a line of headings.
const casebook_title_row = 1
const first_case_row = 3
const casebook_bottom_row = 22

pub fn floor_lines(screen: Str) -> List<Str> {
  copy screen.lines()[room_title_row + 1..room_bottom_row]
}

// Returns what's inside the tape's panel, or whichever one is in its place.
pub fn tape_lines(screen: Str) -> List<Str> {
  copy screen.lines()[tape_title_row + 1..tape_bottom_row]
}

// Returns all that's between the title and the footer.
pub fn panel_lines(screen: Str) -> List<Str> { copy screen.lines()[room_title_row..clue_row] }

pub fn lines_except(screen: Str, row: Size) -> List<Str> {
  var lines = screen.lines()
  if row < lines.size { lines.remove(row) }
  lines
}

pub fn stars_on(screen: Str) -> Int {
  title = screen.lines()[title_row]
  expect title.count("★") + title.count("☆") == 3
  title.count("★")
}

// Returns the player's slots, in order and with single spaces, such as "» every bump → turn left".
pub fn habits_listed(screen: Str) -> List<Text> {
  habits_in(screen.lines()[first_habit_row..room_bottom_row])
}

// Returns the secret's habits, in the same form.
pub fn answer_listed(screen: Str) -> List<Text> {
  expect screen.lines()[tape_title_row].contains("What the vacuum was thinking")
  habits_in(tape_lines(screen))
}

fn habits_in(lines: [Str]) -> List<Text> {
  lines
    .flat_map(line => line.split_text("│").list())
    .filter(
      cell => cell.contains("→") and not cell.contains("otherwise") or cell.contains("(add a")
    )
    .map(cell => cell.words().list().join(" "))
}

// Returns the lines of the panel of hints, with single spaces.
pub fn hints_listed(screen: Str) -> List<Text> {
  expect screen.lines()[tape_title_row].contains("Your hints")
  without_borders(tape_lines(screen))
}

// Returns the casebook's lines that are in sight, such as "1 Fresh from the Shop ★★★ 1 0".
pub fn cases_listed(screen: Str) -> List<Text> {
  expect screen.lines()[casebook_title_row].contains("Casebook")
  without_borders(screen.lines()[first_case_row..casebook_bottom_row])
}

fn without_borders(lines: [Str]) -> List<Text> {
  lines
    .map(line => line.replace("│", "").words().list().join(" "))
    .filter(line => not line.is_empty())
}

// Says what the screen has to show, and reads it back a tile and a column at a time. It takes the
// two runs from `drive`, which is proved, and shares nothing with the game's state or its views.
import ./habit { Habit, Turn }
import ./layout {
  floor_lines, ghost_line_row, lamps_row, room_title_row, tape_ghost_row, tape_lines,
  tape_title_row, tape_vacuum_row,
}
import ./robot { Boxes, StepIndex, Trail, drive, no_boxes }
import ./room { Room, Spot, whole_floor }
import ./senses { Lamp }

pub data Scene { room: Room, boxes: Boxes = no_boxes, now: StepIndex = 0, watched: StepIndex = 0 }

pub data Robots { vacuum: Trail, ghost: Trail?, mark: StepIndex? }

pub fn Scene.robots(self, secret: [Habit], habits: [Habit]) -> Robots {
  vacuum = drive(@room, @boxes, secret)
  if habits.is_empty() { return Robots { vacuum, ghost: none, mark: none } }

  ghost = drive(@room, @boxes, habits)
  for at in 0..=@watched {
    if vacuum[at] != ghost[at] { return Robots { vacuum, ghost, mark: at } }
  }

  Robots { vacuum, ghost, mark: none }
}

pub fn Scene.expect_on(self, screen: Str, robots: Robots, has_footer: Bool = true) {
  lines = screen.lines()
  expect lines[room_title_row].contains("step {@now + 1} of 120")
  for lamp in Lamp.all {
    expect lines[lamps_row].contains("● {lamp.name}")
      == robots.vacuum[@now].senses.reading(lamp).is_lit
  }

  floor = floor_lines(screen).map(line => line.char_list())
  for spot in whole_floor.spots() {
    @expect_tile(robots, spot, text_of(floor[spot.row][1 + 3 * spot.column..][..3]))
  }

  @expect_tape(robots, lines[tape_title_row], tape_lines(screen).map(line => line.char_list()))
  if has_footer { @expect_footer(robots, lines[ghost_line_row]) }
}

fn text_of(cells: [Char]) -> Text { cells.map(cell => "{cell}").join("") }

fn Scene.expect_tile(self, robots: Robots, spot: Spot, tile: Str) {
  // The box comes first, since the vacuum's bumps make no sense if anything hides it.
  if @boxes[@now] == spot {
    expect tile == "B{@ghost_on(robots, spot) else "O"}X"
  } else if @robot_tile(robots, spot) is some(wanted) {
    expect tile == wanted
  } else if robots.mark is some(mark) and robots.vacuum[mark].spot == spot {
    expect tile == " × "
  } else if not @room.is_open(spot) {
    expect tile.bytes.all(cell => cell.is_letter() or cell == ' ')
  } else if @is_on_ghost_trail(robots, spot) {
    expect tile == " ∘ "
  } else {
    @expect_floor(robots.vacuum[..@now + 1].map(step => step.spot), spot, tile)
  }
}

// Returns the ghost's arrow, if it's on that tile.
fn Scene.ghost_on(self, robots: Robots, spot: Spot) -> Text? {
  ghost = (try robots.ghost)[@now]
  if ghost.spot == spot { ["△", "▷", "▽", "◁"][Int(ghost.heading)] } else { none }
}

fn Scene.robot_tile(self, robots: Robots, spot: Spot) -> Text? {
  vacuum = robots.vacuum[@now]
  arrow = ["▲", "►", "▼", "◄"][Int(vacuum.heading)]
  if robots.ghost is some(trail) and @ghost_on(robots, spot) is some(ghost_arrow) {
    if vacuum.spot != spot { return "({ghost_arrow})" }
    if vacuum.heading == trail[@now].heading { return "({arrow})" }
    return if robots.mark == @now { "{arrow}×{ghost_arrow}" } else { "{arrow} {ghost_arrow}" }
  }

  if vacuum.spot == spot { "[{arrow}]" } else { none }
}

fn Scene.is_on_ghost_trail(self, robots: Robots, spot: Spot) -> Bool {
  (some(ghost), some(mark)) = (robots.ghost, robots.mark) else return false
  mark < @now and ghost[mark..@now].last_items(8).any(step => step.spot == spot)
}

// `path` is where the vacuum has been so far. Its trail joins the tiles that it drove between
// lately.
fn Scene.expect_floor(self, path: [Spot], spot: Spot, tile: Str) {
  recent = path.last_items(30)
  if not recent.has(spot) {
    has_crumbs = @room.crumbs.has(spot) and not path.has(spot)
    expect tile == if @room.has_rug(spot) { "░░░" } else if has_crumbs { " ∴ " } else { " · " }
    return
  }

  var joined = List<Spot>()
  for at in 1..recent.size {
    if recent[at] == spot { joined.push(recent[at - 1]) }
    if recent[at - 1] == spot { joined.push(recent[at]) }
  }

  middle = "{tile.char_list()[1]}"
  expect "┼├┴╰┤│╯╵".contains(middle) == joined.any(other => other.row < spot.row)
  expect "┼├┬╭┤│╮╷".contains(middle) == joined.any(other => other.row > spot.row)
  expect tile.starts_with("─") == joined.any(other => other.column < spot.column)
  expect tile.ends_with("─") == joined.any(other => other.column > spot.column)
}

table words_for(turn: Turn) -> (Char, Str) {
  :left     => ('L', "turns left")
  :right    => ('R', "turns right")
  :around   => ('U', "reverses")
  :straight => ('·', "goes straight")
}

// The tape's title says which steps it has. They include the current one, and none that's
// unwatched.
fn Scene.expect_tape(self, robots: Robots, title: Str, rows: [List<Char>]) {
  numbers = title.words().filter_map(word => word.trim_suffix(".").to_int())
  (first, last) = (numbers[0] - 1, numbers[1] - 1)
  expect first <= @now <= last <= @watched
  for at in first..=last {
    (step, column) = (robots.vacuum[at], 10 + 2 * (at - first))
    for row, lamp in Lamp.all {
      reading = step.senses.reading(lamp)
      expect rows[row][column].to_digit(10)
        == if reading.is_lit { some(reading.count) } else { none }
    }

    expect rows[tape_vacuum_row][column] == words_for(step.turn).0
  }

  for row in rows[..tape_ghost_row] { expect text_of(row[11 + 2 * (last - first)..79]).is_blank() }
  expect text_of(rows[tape_ghost_row][10..79]).trim() == ghost_row(robots, first, last)
}

fn ghost_row(robots: Robots, first: Int, last: Int) -> Text {
  ghost = robots.ghost else return ""
  if robots.mark is some(mark) and mark < first { return "« × at step {mark + 1}" }

  end = min(robots.mark else last, last)
  turns = ghost[first..end + 1].map(step => "{words_for(step.turn).0}").join(" ")
  if robots.mark == end { "{turns}×" } else { turns }
}

fn Scene.expect_footer(self, robots: Robots, line: Str) {
  if robots.ghost is some(ghost) and robots.mark is some(at) {
    (actual, guessed) = (words_for(robots.vacuum[at].turn).1, words_for(ghost[at].turn).1)
    expect line.trim() == "× At step {at + 1} the vacuum {actual}, but your ghost {guessed}."
  } else if robots.ghost is not none {
    expect line.trim() == "Your ghost matches as far as step {@watched + 1}."
  } else {
    expect line.contains("When you've spotted a habit")
  }
}

// The rules that the help page gives, written out for the claims. Nothing here calls the game's own
// functions or reads its tables, so a slip in those can't change the rules too. Keep it that way,
// however alike the two look.
import ./habit { Habit, Turn }
import ./robot { Boxes, Step }
import ./room { Area, Heading, Room, Spot }
import ./senses { Lamp, Reading, Senses }

pub spec fn reading_of(sensed: Senses, lamp: Lamp) -> Reading {
  match lamp {
    :bump => sensed.bump
    :rug => sensed.rug
    :crumbs => sensed.crumbs
    :wall => sensed.wall
  }
}

// A lamp remembers whether it was lit, and counts its lit steps from 1 to 6 and round again.
pub spec fn is_next_reading(before: Reading, after: Reading, is_lit: Bool) -> Bool {
  after.is_lit == is_lit
    and after.was_lit == before.is_lit
    and after.count
      == if not is_lit { before.count } else if before.count == 6 { 1 } else { before.count + 1 }
}

spec fn is_due(one: Habit, sensed: Senses) -> Bool {
  lamp = reading_of(sensed, one.lamp)
  match one.timing {
    :each_time => lamp.is_lit
    // A lit lamp's count is never 0 in a run.
    :second => lamp.is_lit and lamp.count is 0 | 2 | 4 | 6
    :third => lamp.is_lit and lamp.count is 0 | 3 | 6
    :later => lamp.was_lit
    :ending => lamp.was_lit and not lamp.is_lit
  }
}

// The first habit that's due picks the turn. If none is, the robot goes straight.
pub spec fn picked_turn(habits: [Habit], sensed: Senses) -> Turn {
  if habits.find_where(one => is_due(one, sensed)) is some(at) {
    habits[at].turn
  } else {
    :straight
  }
}

// This is all that a robot does: it's switched on, and then each step follows from the one before.
pub spec fn is_obeyed(trail: [Step], place: Room, boxes: Boxes, habits: [Habit]) -> Bool {
  trail.size == robot.step_count and is_first_step(trail[0], place) and every at in 1..trail.size {
    is_next_step(trail[at - 1], trail[at], place, boxes[at - 1], habits)
  }
}

// Every lamp is dark and uncounted, so no habit is due.
pub spec fn is_first_step(step: Step, place: Room) -> Bool {
  step.spot == place.start
    and step.heading == place.heading
    and step.turn == :straight
    and step.crumbs_left == place.crumbs
    and is_blank(step.senses.bump)
    and is_blank(step.senses.rug)
    and is_blank(step.senses.crumbs)
    and is_blank(step.senses.wall)
}

spec fn is_blank(lamp: Reading) -> Bool { not lamp.is_lit and not lamp.was_lit and lamp.count == 0 }

pub spec fn is_next_step(from: Step, to: Step, place: Room, box: Spot?, habits: [Habit]) -> Bool {
  has_driven(from, to, place, box)
    and has_sensed(from, to, place, box)
    and to.crumbs_left == from.crumbs_left.filter(crumb => crumb != to.spot)
    and to.turn == picked_turn(habits, to.senses)
    and has_turned(from.heading, to.turn, to.heading)
}

// It drives one tile ahead, unless that's solid.
spec fn has_driven(from: Step, to: Step, place: Room, box: Spot?) -> Bool {
  (across, down) = direction(from.heading)
  (column, row) = (from.spot.column + across, from.spot.row + down)
  if is_solid(column, row, place, box) {
    to.spot == from.spot
  } else {
    to.spot.column == column and to.spot.row == row
  }
}

spec fn has_sensed(from: Step, to: Step, place: Room, box: Spot?) -> Bool {
  (across, down) = direction(from.heading)
  (column, row) = (to.spot.column, to.spot.row)
  is_on_rug = any rug in place.rugs { covers(rug, column, row) }
  is_solid_on_left = is_solid(column + down, row - across, place, box)
  is_next_reading(from.senses.bump, to.senses.bump, to.spot == from.spot)
    and is_next_reading(from.senses.rug, to.senses.rug, is_on_rug)
    and is_next_reading(from.senses.crumbs, to.senses.crumbs, from.crumbs_left.has(to.spot))
    and is_next_reading(from.senses.wall, to.senses.wall, is_solid_on_left)
}

spec fn has_turned(before: Heading, turn: Turn, after: Heading) -> Bool {
  (across, down) = direction(before)
  direction(after) == match turn {
    :left => (down, -across)
    :right => (-down, across)
    :around => (-across, -down)
    :straight => (across, down)
  }
}

// Columns go across the screen to the right, and rows go down it.
spec fn direction(heading: Heading) -> (Int, Int) {
  match heading {
    :north => (0, -1)
    :east => (1, 0)
    :south => (0, 1)
    :west => (-1, 0)
  }
}

// The walls, the furniture and the box are solid, and nothing else is.
pub spec fn is_solid(column: Int, row: Int, place: Room, box: Spot?) -> Bool {
  not (0 <= column < room.columns and 0 <= row < room.rows)
    or (any piece in place.furniture { covers(piece.area, column, row) })
    or (box is some(spot) and spot.column == column and spot.row == row)
}

spec fn covers(area: Area, column: Int, row: Int) -> Bool {
  0 <= column - area.column < area.width and 0 <= row - area.row < area.height
}

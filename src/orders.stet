// Which orders of the vacuum's habits a player can't tell apart at home.
import ./habit { Habit }
import ./robot { Boxes, agree_before, drive, no_boxes, step_count }
import ./room { Room, Spot }
import ./rulebook

// A ghost with these habits matches the vacuum's whole run at home, both with no box and after
// every possible single drop of it.
pub spec fn is_never_exposed(home: Room, secret: [Habit], guess: [Habit]) -> Bool {
  every boxes: Boxes {
    if boxes == no_boxes or is_one_drop(boxes, home, secret) {
      agree_before(drive(home, boxes, secret), drive(home, boxes, guess), step_count)
    }
  }
}

// At some step the box lands on a tile that has neither furniture nor the vacuum, and stays there.
spec fn is_one_drop(boxes: Boxes, home: Room, secret: [Habit]) -> Bool {
  any first in 0..step_count {
    boxes[first] is some(spot)
      and not rulebook.is_solid(spot.column, spot.row, home, none)
      and spot != drive(home, no_boxes, secret)[first].spot
      and every at in 0..step_count {
        boxes[at] == if at < first { none } else { some(spot) }
      }
  }
}

// Which orders of the vacuum's habits a player can't tell apart at home.
import ./habit { Habit, choose }
import ./robot { Boxes, Step, StepIndex, agree_before, drive, last_step, no_boxes, step_count }
import ./room { Room, Spot }
import ./rulebook

// Returns the orders of the secret's habits that nothing at home exposes, its own among them.
pub fn unexposed(home: Room, secret: [Habit]) -> List<List<Habit>> {
  claim every order: List<Habit> {
    if is_permutation(order, secret) and is_never_exposed(home, secret, order) { result.has(order) }
  }

  trail = drive(home, no_boxes, secret)
  var orders = all_orders(secret).filter(order => explains(order, trail))
  prove every order: List<Habit> {
    if is_never_exposed(home, secret, order) { explains(order, trail) }
  } by {
    what_follows_explains(home, no_boxes, secret, order)
  }

  // A box changes nothing until the vacuum first feels it, so it's enough to try the drops that
  // it feels at once.
  for at in 0..last_step {
    if orders.size == 1 { break }  // Only the secret's own is left.
    for spot in robot.tiles_felt(trail[at], trail[at + 1]) {
      if home.is_open(spot) and spot != trail[at].spot {
        boxed = drive(home, dropped(spot, at), secret)
        prove is_one_drop(dropped(spot, at), home, secret)
        orders.retain(order => explains(order, boxed))
      }
    }
  }

  orders
}

// Returns whether these habits would have picked every turn of the run.
pub fn explains(habits: [Habit], trail: [Step]) -> Bool {
  trail.all(step => choose(habits, step.senses) == step.turn)
}

fn all_orders(habits: [Habit]) -> List<List<Habit>> {
  claim every order: List<Habit> {
    if is_permutation(order, habits) { result.has(order) }
  }

  if habits.is_empty() { return [[]] }
  var orders = List<List<Habit>>()
  for at, first in habits {
    invariant every order: List<Habit> {
      if is_permutation(order, habits) and order.size > 0 and habits[..at].has(order[0]) {
        orders.has(order)
      }
    }

    others = habits[..at] + habits[at + 1..]
    begun = all_orders(others).map(rest => [first] + rest)
    prove every order: List<Habit> {
      if is_permutation(order, habits) and order.size > 0 and order[0] == first { begun.has(order) }
    } by {
      prove is_permutation(order[1..], others)
      prove order == [first] + order[1..]
    }

    orders.append(begun)
  }

  orders
}

fn dropped(spot: Spot, first: StepIndex) -> Boxes {
  claim every at in 0..step_count {
    result[at] == if at < first { none } else { some(spot) }
  }

  var boxes = no_boxes
  for at in first..step_count { boxes[at] = spot }
  boxes
}

// A ghost with these habits matches the vacuum's whole run at home, both with no box and after
// every possible single drop of it.
pub spec fn is_never_exposed(home: Room, secret: [Habit], guess: [Habit]) -> Bool {
  every boxes: Boxes {
    if boxes == no_boxes or is_one_drop(boxes, home, secret) {
      agree_before(drive(home, boxes, secret), drive(home, boxes, guess), step_count)
    }
  }
}

// At some step the box lands on a tile that has neither furniture nor the vacuum, and stays there.
spec fn is_one_drop(boxes: Boxes, home: Room, secret: [Habit]) -> Bool {
  any first in 0..step_count {
    boxes[first] is some(spot)
      and not rulebook.is_solid(spot.column, spot.row, home, none)
      and spot != drive(home, no_boxes, secret)[first].spot
      and every at in 0..step_count {
        boxes[at] == if at < first { none } else { some(spot) }
      }
  }
}

// A ghost that follows the vacuum to the end has picked each of its turns.
proof fn what_follows_explains(home: Room, boxes: Boxes, secret: [Habit], guess: [Habit]) {
  spec vacuum = drive(home, boxes, secret)

  claim if agree_before(vacuum, drive(home, boxes, guess), step_count) { explains(guess, vacuum) }

  prove every at in 0..step_count {
    if agree_before(vacuum, drive(home, boxes, guess), step_count) {
      choose(guess, vacuum[at].senses) == vacuum[at].turn
    }
  } by {
    robot.only_a_turn_parts_them(home, boxes, secret, guess, at)
  }
}

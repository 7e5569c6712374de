// How a robot crosses a room. The vacuum and the ghost are both driven by `drive`.
import ./habit { Habit, Turn, choose }
import ./room { Heading, Room, Spot }
import ./senses { Senses }

// A run lasts for one charge of the battery.
pub const step_count = 120
pub const last_step = step_count - 1

pub type StepIndex = Int where 0 <= it < step_count

// At each step a robot reads its lamps and turns. `heading` is the way that it faces after `turn`,
// which is the way that it will try to drive.
pub data Step { spot: Spot, senses: Senses, turn: Turn, heading: Heading, crumbs_left: List<Spot> }

pub type Trail = List<Step> where it.size == step_count

// Where the box is as the robot leaves each step.
pub type Boxes = [Spot?; step_count]

pub const no_boxes: Boxes = [none; step_count]

table turned(heading: Heading, turn: Turn) -> Heading {
  _      | :straight => heading
  :north | :left     => :west
  :north | :right    => :east
  :north | :around   => :south
  :east  | :left     => :north
  :east  | :right    => :south
  :east  | :around   => :west
  :south | :left     => :east
  :south | :right    => :west
  :south | :around   => :north
  :west  | :left     => :south
  :west  | :right    => :north
  :west  | :around   => :east
}

// A robot always turns as its habits say, from its senses alone.
pub fn drive(place: Room, boxes: Boxes, habits: [Habit]) -> Trail {
  claim is_run(result, place, boxes, habits)

  var trail: List<Step> = [decide(switch_on(place), habits)]
  for at in 1..step_count {
    invariant trail.size == at and is_run(trail, place, boxes, habits)

    trail.push(decide(roll(trail[at - 1], place, boxes[at - 1]), habits))
  }

  trail
}

pub spec fn is_run(trail: [Step], place: Room, boxes: Boxes, habits: [Habit]) -> Bool {
  0 < trail.size <= step_count
    and trail[0] == decide(switch_on(place), habits)
    and every at in 1..trail.size {
      trail[at] == decide(roll(trail[at - 1], place, boxes[at - 1]), habits)
    }
}

// A robot that has read its lamps, and hasn't turned yet.
data Arrival { spot: Spot, senses: Senses, heading: Heading, crumbs_left: List<Spot> }

fn switch_on(place: Room) -> Arrival {
  Arrival {
    spot: place.start,
    senses: Senses {},
    heading: place.heading,
    crumbs_left: place.crumbs,
  }
}

// Drives one tile ahead, unless something is in the way, and reads the lamps.
fn roll(from: Step, place: Room, box: Spot?) -> Arrival {
  ahead = from.spot.toward(from.heading)
  is_blocked = is_solid(place, box, ahead)
  spot = if is_blocked { from.spot } else { ahead }
  senses = from.senses.next(
    bump: is_blocked,
    rug: place.has_rug(spot),
    crumbs: from.crumbs_left.has(spot),
    wall: is_solid(place, box, spot.toward(turned(from.heading, :left))),
  )

  crumbs_left = from.crumbs_left.filter(crumb => crumb != spot)
  Arrival { spot, senses, heading: from.heading, crumbs_left }
}

fn is_solid(place: Room, box: Spot?, spot: Spot) -> Bool { not place.is_open(spot) or box == spot }

fn decide(arrival: Arrival, habits: [Habit]) -> Step {
  turn = choose(habits, arrival.senses)
  Step {
    spot: arrival.spot,
    senses: arrival.senses,
    turn,
    heading: turned(arrival.heading, turn),
    crumbs_left: arrival.crumbs_left,
  }
}

// Returns the first step at which two robots are in different places or face different ways.
pub fn first_disagreement(vacuum: Trail, ghost: Trail) -> StepIndex? {
  claim (result is none) == agree_before(vacuum, ghost, step_count)
  claim if result is some(at) {
    agree_before(vacuum, ghost, at) and not agree_before(vacuum, ghost, at + 1)
  }

  for at in 0..step_count {
    if vacuum[at].spot != ghost[at].spot or vacuum[at].heading != ghost[at].heading { return at }
  }

  none
}

pub spec fn agree_before(vacuum: [Step], ghost: [Step], end: Int) -> Bool {
  end <= vacuum.size and end <= ghost.size and every at in 0..end {
    vacuum[at].spot == ghost[at].spot and vacuum[at].heading == ghost[at].heading
  }
}

// How a robot crosses a room. The vacuum and the ghost are both driven by `drive`.
import ./habit { Habit, Turn, choose }
import ./room { Heading, Room, Spot }
import ./rulebook
import ./senses { Senses }

// A run lasts for one charge of the battery.
pub const step_count = 120
pub const last_step = step_count - 1

pub type StepIndex = Int where 0 <= it < step_count

// At each step a robot reads its lamps and turns. `heading` is the way that it faces after `turn`,
// which is the way that it will try to drive.
pub data Step { spot: Spot, senses: Senses, turn: Turn, heading: Heading, crumbs_left: List<Spot> }

pub type Trail = List<Step> where it.size == step_count

// Where the box is as the robot leaves each step.
pub type Boxes = [Spot?; step_count]

pub const no_boxes: Boxes = [none; step_count]

table turned(heading: Heading, turn: Turn) -> Heading {
  _      | :straight => heading
  :north | :left     => :west
  :north | :right    => :east
  :north | :around   => :south
  :east  | :left     => :north
  :east  | :right    => :south
  :east  | :around   => :west
  :south | :left     => :east
  :south | :right    => :west
  :south | :around   => :north
  :west  | :left     => :south
  :west  | :right    => :north
  :west  | :around   => :east
}

pub fn drive(place: Room, boxes: Boxes, habits: [Habit]) -> Trail {
  // It moves, senses and turns exactly as the help page says, and has no other secrets.
  claim rulebook.is_obeyed(result, place, boxes, habits)

  // The rulebook only says whether one step may follow another. This gives each as a function of
  // the one before, which is how the lemmas below show that two runs are the same.
  claim is_run(result, place, boxes, habits)

  // The next two name the harm without the rulebook, so they'd catch a slip that it shared with
  // the code. It's never in a wall or in furniture.
  claim every step in result { is_on_floor(step.spot, place) }

  // It stays where it is, or drives one tile the way that it faces, and never into the box.
  claim every at in 1..step_count { is_fair_move(result[at - 1], result[at].spot, boxes[at - 1]) }

  var trail: List<Step> = [decide(switch_on(place), habits)]
  for at in 1..step_count {
    invariant trail.size == at and is_run(trail, place, boxes, habits)

    trail.push(decide(roll(trail[at - 1], place, boxes[at - 1]), habits))
  }

  trail
}

pub spec fn is_run(trail: [Step], place: Room, boxes: Boxes, habits: [Habit]) -> Bool {
  0 < trail.size <= step_count
    and trail[0] == decide(switch_on(place), habits)
    and every at in 1..trail.size {
      trail[at] == decide(roll(trail[at - 1], place, boxes[at - 1]), habits)
    }
}

spec fn is_on_floor(spot: Spot, place: Room) -> Bool {
  0 <= spot.column < room.columns and 0 <= spot.row < room.rows and every piece in place.furniture {
    spot.column < piece.area.column
      or spot.column >= piece.area.column + piece.area.width
      or spot.row < piece.area.row
      or spot.row >= piece.area.row + piece.area.height
  }
}

spec fn is_fair_move(from: Step, to: Spot, box: Spot?) -> Bool {
  to == from.spot
    or (to.column == from.spot.column + from.heading.across
      and to.row == from.spot.row + from.heading.down
      and box != some(to))
}

// A robot that has read its lamps, and hasn't turned yet.
data Arrival { spot: Spot, senses: Senses, heading: Heading, crumbs_left: List<Spot> }

fn switch_on(place: Room) -> Arrival {
  Arrival {
    spot: place.start,
    senses: Senses {},
    heading: place.heading,
    crumbs_left: place.crumbs,
  }
}

// Drives one tile ahead, unless something is in the way, and reads the lamps.
fn roll(from: Step, place: Room, box: Spot?) -> Arrival {
  ahead = from.spot.toward(from.heading)
  is_blocked = is_solid(place, box, ahead)
  spot = if ahead is some(next) and not is_blocked { next } else { from.spot }
  senses = from.senses.next(
    bump: is_blocked,
    rug: place.has_rug(spot),
    crumbs: from.crumbs_left.has(spot),
    wall: is_solid(place, box, spot.toward(turned(from.heading, :left))),
  )

  crumbs_left = from.crumbs_left.filter(crumb => crumb != spot)
  Arrival { spot, senses, heading: from.heading, crumbs_left }
}

// Returns the tiles that a robot feels between one step and the next: the one ahead, and the one on
// its left as it arrives. A box anywhere else would have made no difference.
pub fn tiles_felt(from: Step, to: Step) -> List<Spot> {
  [from.spot.toward(from.heading), to.spot.toward(turned(from.heading, :left))].filter_map(
    tile => tile
  )
}

fn is_solid(place: Room, box: Spot?, neighbor: Spot?) -> Bool {
  if neighbor is some(spot) { not place.is_open(spot) or box == spot } else { true }
}

fn decide(arrival: Arrival, habits: [Habit]) -> Step {
  turn = choose(habits, arrival.senses)
  Step {
    spot: arrival.spot,
    senses: arrival.senses,
    turn,
    heading: turned(arrival.heading, turn),
    crumbs_left: arrival.crumbs_left,
  }
}

// Returns the first step at which two robots are in different places or face different ways.
pub fn first_disagreement(vacuum: Trail, ghost: Trail) -> StepIndex? {
  claim (result is none) == agree_before(vacuum, ghost, step_count)
  claim if result is some(at) {
    agree_before(vacuum, ghost, at) and not agree_before(vacuum, ghost, at + 1)
  }

  for at in 0..step_count {
    if vacuum[at].spot != ghost[at].spot or vacuum[at].heading != ghost[at].heading { return at }
  }

  none
}

pub spec fn agree_before(vacuum: [Step], ghost: [Step], end: Int) -> Bool {
  end <= vacuum.size and end <= ghost.size and every at in 0..end {
    vacuum[at].spot == ghost[at].spot and vacuum[at].heading == ghost[at].heading
  }
}

// Two lists of habits give the same run if they make the same choices along it, whatever they'd do
// elsewhere and however they're phrased.
pub proof fn phrasing_is_ignored(place: Room, boxes: Boxes, secret: [Habit], guess: [Habit]) {
  claim if drive(place, boxes, secret).all(step => choose(guess, step.senses) == step.turn) {
    drive(place, boxes, guess) == drive(place, boxes, secret)
  }

  runs_agree(
    drive(place, boxes, secret),
    drive(place, boxes, guess),
    place,
    boxes,
    boxes,
    secret,
    guess,
    last_step,
  )
}

// Two robots that have agreed so far have the same lamps, so they can part only by turning
// differently. And if they do turn differently, they part.
pub proof fn only_a_turn_parts_them(
  place: Room,
  boxes: Boxes,
  secret: [Habit],
  guess: [Habit],
  at: StepIndex,
) {
  spec vacuum = drive(place, boxes, secret)
  spec ghost = drive(place, boxes, guess)

  claim if agree_before(vacuum, ghost, at) {
    vacuum[at].senses == ghost[at].senses
      and vacuum[at].spot == ghost[at].spot
      and (vacuum[at].turn == ghost[at].turn) == (vacuum[at].heading == ghost[at].heading)
      and vacuum[at].crumbs_left == ghost[at].crumbs_left
  }

  if at > 0 { only_a_turn_parts_them(place, boxes, secret, guess, at - 1) }
}

// Moving the box at one step changes nothing up to that step.
pub proof fn the_past_is_kept(
  place: Room,
  before: Boxes,
  after: Boxes,
  habits: [Habit],
  at: StepIndex,
) {
  require every earlier in 0..at { before[earlier] == after[earlier] }

  claim every step in 0..=at {
    drive(place, before, habits)[step] == drive(place, after, habits)[step]
  }

  // Each step follows from the one before it and the box, so the runs agree by induction.
  runs_agree(
    drive(place, before, habits),
    drive(place, after, habits),
    place,
    before,
    after,
    habits,
    habits,
    at,
  )
}

// A robot never gets onto the box's tile, for as long as the box stays there.
pub proof fn the_box_is_solid(
  place: Room,
  boxes: Boxes,
  habits: [Habit],
  box: Spot,
  first: StepIndex,
  last: StepIndex,
) {
  require every at in first..last { boxes[at] == box }

  claim if drive(place, boxes, habits)[first].spot != box {
    every at in first..=last { drive(place, boxes, habits)[at].spot != box }
  }

  if last > first { the_box_is_solid(place, boxes, habits, box, first, last - 1) }
}

proof fn runs_agree(
  a: Trail,
  b: Trail,
  place: Room,
  a_boxes: Boxes,
  b_boxes: Boxes,
  a_habits: [Habit],
  b_habits: [Habit],
  last: StepIndex,
) {
  require is_run(a, place, a_boxes, a_habits), is_run(b, place, b_boxes, b_habits)
  require every at in 0..last { a_boxes[at] == b_boxes[at] }

  claim if a.all(step => choose(b_habits, step.senses) == step.turn) {
    every at in 0..=last { a[at] == b[at] }
  }

  if last > 0 {
    runs_agree(a, b, place, a_boxes, b_boxes, a_habits, b_habits, last - 1)
  }
}

// Decides whether a guess passes a test. It looks at what the two robots do, and never at how their
// habits are phrased.
import ./habit { Habit, choose }
import ./robot { StepIndex, agree_before, drive, first_disagreement, no_boxes, step_count }
import ./room { Room }

// `room` is a position in the list of test rooms.
pub type Verdict = passed | failed(room: Size, step: StepIndex)

pub fn verdict(rooms: [Room], secret: [Habit], guess: [Habit]) -> Verdict {
  claim (result is :passed) == every place in rooms { follows(place, secret, guess, step_count) }
  claim if result is :failed(at, step) {
    at < rooms.size
      and (every earlier in 0..at { follows(rooms[earlier], secret, guess, step_count) })
      and follows(rooms[at], secret, guess, step)
      and not follows(rooms[at], secret, guess, step + 1)
  }

  for at, place in rooms {
    vacuum = drive(place, no_boxes, secret)
    if first_disagreement(vacuum, drive(place, no_boxes, guess)) is some(step) {
      return :failed(at, step)
    }
  }

  :passed
}

// The ghost matches the vacuum in this room, for this many steps.
pub spec fn follows(place: Room, secret: [Habit], guess: [Habit], steps: Int) -> Bool {
  agree_before(drive(place, no_boxes, secret), drive(place, no_boxes, guess), steps)
}

pub proof fn the_secret_passes(rooms: [Room], secret: [Habit]) {
  claim verdict(rooms, secret, secret) is :passed
}

// A guess fails if there's even one step of the test at which it would turn another way.
pub proof fn one_wrong_turn_fails(
  rooms: [Room],
  secret: [Habit],
  guess: [Habit],
  place: Room,
  at: StepIndex,
) {
  require rooms.has(place)

  spec step = drive(place, no_boxes, secret)[at]

  claim if choose(guess, step.senses) != step.turn { verdict(rooms, secret, guess) is not :passed }

  // The ghost's turn there is its guess's choice. Without this step, the search is a long one.
  spec ghost = drive(place, no_boxes, guess)[at]
  prove ghost.turn == choose(guess, ghost.senses)
  robot.only_a_turn_parts_them(place, no_boxes, secret, guess, at)
}

// A guess passes if it would turn as the vacuum did at each step of the test, whatever else it
// says.
pub proof fn any_phrasing_passes(rooms: [Room], secret: [Habit], guess: [Habit]) {
  require every place in rooms {
    every step in drive(place, no_boxes, secret) { choose(guess, step.senses) == step.turn }
  }

  claim verdict(rooms, secret, guess) is :passed

  prove every place in rooms { follows(place, secret, guess, step_count) } by {
    robot.phrasing_is_ignored(place, no_boxes, secret, guess)
  }
}

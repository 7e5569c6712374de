// Deals secrets, and rooms that are fair places to watch or test them. Both are drawn at random
// until one passes its check.
import random { Rng }
import ./furnish
import ./habit { Habit, Habits, all_habits, choose }
import ./judge
import ./level { Level }
import ./orders
import ./robot { Step, Trail, drive, no_boxes }
import ./room { Room }
import ./rulebook

// Once could be a coincidence, and a player needs a pattern.
const min_showings = 3
const min_tiles_visited = 32
const max_steps_in_one_place = 4

// Without this, a vacuum could tour the room once and then circle on a rug until the end.
const stretch_steps = 20
const min_tiles_in_a_stretch = 8

// A secret is kept only if it suits several of a sample of rooms, so that `fresh_room` will soon
// find as many more as the player needs.
const sample_size = 40
const min_suitable_rooms = 5

pub fn random_secret(edit rng: Rng, level: Level) -> Habits {
  claim result.size == level.habit_count

  allowed = all_habits().filter(candidate => level.allows(candidate))
  sample = List.filled_by(sample_size, _ => furnish.random_room(edit rng))
  loop {
    secret = rng.sample(allowed, level.habit_count)
    if level.fits_clue(secret)
        and sample.count(place => suits(place, secret)) >= min_suitable_rooms {
      return secret
    }
  }
}

// A ghost with any of the lists of habits in `must_pass` follows the vacuum across the room.
pub fn fresh_room(
  edit rng: Rng,
  secret: [Habit],
  seen: [Room],
  must_pass: [List<Habit>] = [],
) -> Room {
  claim not seen.has(result) and suits(result, secret)
  claim shows_every_habit(result, secret)
  claim every habits in must_pass { judge.follows(result, secret, habits, robot.step_count) }

  loop {
    place = furnish.random_room(edit rng)
    if not seen.has(place) and suits(place, secret) {
      trail = drive(place, no_boxes, secret)
      if must_pass.all(habits => orders.explains(habits, trail)) {
        prove every habits in must_pass {
          judge.follows(place, secret, habits, robot.step_count)
        } by {
          robot.phrasing_is_ignored(place, no_boxes, secret, habits)
        }

        return place
      }
    }
  }
}

// A room suits a secret if the vacuum gets around in it, and shows each of its habits.
pub fn suits(place: Room, secret: [Habit]) -> Bool {
  claim if result { shows_every_habit(place, secret) }

  trail = drive(place, no_boxes, secret)
  is_lively(trail) and needs_every_habit(trail, secret)
}

pub fn needs_every_habit(trail: Trail, secret: [Habit]) -> Bool {
  claim result == every at in 0..secret.size { turns_missed(trail, secret.without(at)) >= 3 }

  for at in 0..secret.size {
    invariant every done in 0..at { turns_missed(trail, secret.without(done)) >= min_showings }

    others = secret[..at] + secret[at + 1..]
    showings = trail.count(step => choose(others, step.senses) != step.turn)
    prove others == secret.without(at)
    prove showings == turns_missed(trail, others)
    if showings < min_showings { return false }
  }

  true
}

// At three steps or more, the vacuum would turn another way without any one of its habits. The 3 is
// what README.md promises, so it isn't taken from `min_showings`.
pub spec fn shows_every_habit(place: Room, secret: [Habit]) -> Bool {
  every at in 0..secret.size {
    turns_missed(drive(place, no_boxes, secret), secret.without(at)) >= 3
  }
}

spec fn turns_missed(trail: [Step], habits: [Habit]) -> Int {
  trail.count(step => rulebook.picked_turn(habits, step.senses) != step.turn)
}

// So a ghost that lacks one of the habits can't follow the vacuum across such a room.
pub proof fn no_habit_can_be_left_out(place: Room, secret: Habits, at: Size) {
  require shows_every_habit(place, secret), at < secret.size

  claim not judge.follows(place, secret, secret.without(at), robot.step_count)

  spec trail = drive(place, no_boxes, secret)
  spec others = secret.without(at)
  if trail.find_where(step => rulebook.picked_turn(others, step.senses) != step.turn)
      is some(step) {
    robot.only_a_turn_parts_them(place, no_boxes, secret, others, step)
  }
}

fn is_lively(trail: Trail) -> Bool {
  spots = trail.map(step => step.spot)
  Set.of(spots).size >= min_tiles_visited
    and spots.chunks(stretch_steps).all(stretch => Set.of(stretch).size >= min_tiles_in_a_stretch)
    and spots.chunks_by(spot => spot).all(stay => stay.size <= max_steps_in_one_place)
}

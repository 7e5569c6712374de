// One case. Its secret is private to this module, so the screen can show only what the vacuum does.
import random
import ./deal
import ./habit { Habits }
import ./level { CaseNumber, Level }
import ./robot { Trail, drive }
import ./room { Room, Spot }
import ./study { Study }

pub type Puzzle { pub readonly number: CaseNumber, pub readonly home: Room, secret: Habits }

// A seed and a number always give the same case.
pub fn Puzzle.new(seed: u32, number: CaseNumber) -> Puzzle {
  var rng = random.stream(seed, number)
  secret = deal.random_secret(edit rng, Level.of_case(number))
  Puzzle { number, home: deal.fresh_room(edit rng, secret, []), secret }
}

pub fn Puzzle.level(self) -> Level { Level.of_case(@number) }

pub fn Puzzle.vacuum_trail(self, shown: Study) -> Trail { drive(shown.room, shown.boxes, @secret) }

pub fn Puzzle.has_space_for_box(self, shown: Study, spot: Spot) -> Bool {
  shown.room.is_open(spot) and @vacuum_trail(shown)[shown.now].spot != spot
}

// Drops the box on a tile, and returns false if the vacuum or furniture is there.
pub fn Puzzle.drop_box(self, edit shown: Study, spot: Spot) -> Bool {
  claim result == (shown.room.is_open(spot) and @vacuum_trail(old shown)[shown.now].spot != spot)
  claim if result { shown.box() == spot } else { shown == old shown }

  // The past is as it was, and the vacuum never shares the box's tile from then on.
  claim every at in 0..=shown.now { @vacuum_trail(shown)[at] == @vacuum_trail(old shown)[at] }
  claim if result {
    every at in shown.now..robot.step_count { @vacuum_trail(shown)[at].spot != spot }
  }

  if not @has_space_for_box(shown, spot) { return false }
  shown.set_box(spot)
  proof robot.the_past_is_kept(shown.room, (old shown).boxes, shown.boxes, @secret, shown.now)
  proof robot.the_box_is_solid(shown.room, shown.boxes, @secret, spot, shown.now, robot.last_step)
  true
}

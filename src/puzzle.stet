// One case. Its secret is private to this module, so the screen can show only what the vacuum does.
import random
import ./deal
import ./habit { Habits }
import ./level { CaseNumber, Level }
import ./robot { Trail, drive }
import ./room { Room }
import ./study { Study }

pub type Puzzle { pub readonly number: CaseNumber, pub readonly home: Room, secret: Habits }

// A seed and a number always give the same case.
pub fn Puzzle.new(seed: u32, number: CaseNumber) -> Puzzle {
  var rng = random.stream(seed, number)
  secret = deal.random_secret(edit rng, Level.of_case(number))
  Puzzle { number, home: deal.fresh_room(edit rng, secret, []), secret }
}

pub fn Puzzle.level(self) -> Level { Level.of_case(@number) }

pub fn Puzzle.vacuum_trail(self, shown: Study) -> Trail { drive(shown.room, shown.boxes, @secret) }

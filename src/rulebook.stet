// The rules that the help page gives, written out for the claims. Nothing here calls the game's own
// functions or reads its tables, so a slip in those can't change the rules too. Keep it that way,
// however alike the two look.
import ./habit { Habit, Turn }
import ./senses { Lamp, Reading, Senses }

pub spec fn reading_of(sensed: Senses, lamp: Lamp) -> Reading {
  match lamp {
    :bump => sensed.bump
    :rug => sensed.rug
    :crumbs => sensed.crumbs
    :wall => sensed.wall
  }
}

// A lamp remembers whether it was lit, and counts its lit steps from 1 to 6 and round again.
pub spec fn is_next_reading(before: Reading, after: Reading, is_lit: Bool) -> Bool {
  after.is_lit == is_lit
    and after.was_lit == before.is_lit
    and after.count
      == if not is_lit { before.count } else if before.count == 6 { 1 } else { before.count + 1 }
}

spec fn is_due(one: Habit, sensed: Senses) -> Bool {
  lamp = reading_of(sensed, one.lamp)
  match one.timing {
    :each_time => lamp.is_lit
    // A lit lamp's count is never 0 in a run.
    :second => lamp.is_lit and lamp.count is 0 | 2 | 4 | 6
    :third => lamp.is_lit and lamp.count is 0 | 3 | 6
    :later => lamp.was_lit
    :ending => lamp.was_lit and not lamp.is_lit
  }
}

// The first habit that's due picks the turn. If none is, the robot goes straight.
pub spec fn picked_turn(habits: [Habit], sensed: Senses) -> Turn {
  if habits.find_where(one => is_due(one, sensed)) is some(at) {
    habits[at].turn
  } else {
    :straight
  }
}

// Habits, and how a list of them picks a turn. The vacuum's secret and the player's guess are both
// such lists.
import ./rulebook
import ./senses { Lamp, Reading, Senses }

pub table Timing | words: Str   | meaning: Str {
  each_time      | "every"      | "on each step that the lamp is lit"
  second         | "every 2nd"  | "when the lamp is lit and its count is 2, 4 or 6"
  third          | "every 3rd"  | "when the lamp is lit and its count is 3 or 6"
  later          | "step after" | "when the lamp was lit on the step before"
  ending         | "end of"     | "when the lamp was lit on the step before, and now isn't"
}

pub table Turn | words: Str    | told: Str {
  left         | "turn left"   | "turns left"
  right        | "turn right"  | "turns right"
  around       | "reverse"     | "reverses"
  straight     | "go straight" | "goes straight"
}

pub data Habit { timing: Timing, lamp: Lamp, turn: Turn }

// A habit without its turn, which is all that a hint tells.
pub data Pairing { timing: Timing, lamp: Lamp }

pub fn Habit.pairing(self) -> Pairing { Pairing { timing: @timing, lamp: @lamp } }

fn Timing.is_due(self, reading: Reading) -> Bool {
  match self {
    :each_time => reading.is_lit
    :second => reading.is_lit and reading.count % 2 == 0
    :third => reading.is_lit and reading.count % 3 == 0
    :later => reading.was_lit
    :ending => reading.was_lit and not reading.is_lit
  }
}

pub fn Habit.is_due(self, sensed: Senses) -> Bool {
  // It's due just when the rulebook would let it pick the turn, if it were the only habit.
  claim result == (rulebook.picked_turn([Habit { ..self, turn: :left }], sensed) == :left)

  @timing.is_due(sensed.reading(@lamp))
}

// Returns the position of the habit that decides, which is the first that's due.
pub fn deciding(habits: [Habit], sensed: Senses) -> Size? {
  habits.find_where(each => each.is_due(sensed))
}

pub fn choose(habits: [Habit], sensed: Senses) -> Turn {
  claim result == rulebook.picked_turn(habits, sensed)

  if deciding(habits, sensed) is some(at) { habits[at].turn } else { :straight }
}

// Returns every habit that the menu can make.
pub fn all_habits() -> List<Habit> {
  Timing.all.flat_map(timing => {
    Lamp.all.flat_map(lamp => Turn.all.map(turn => Habit { timing, lamp, turn }))
  })
}

// The player has this many slots. It's more than any secret needs, so a wordier guess fits too.
pub const max_habits = 5

pub type Habits = List<Habit> where it.size <= max_habits

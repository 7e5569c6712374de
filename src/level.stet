// The levels, which bring in the menu's choices one at a time.
import ./habit { Habit }

pub table Level | title: Str            | habit_count: Size | clue: Str {
  unboxing      | "Fresh from the Shop" | 1                 | "It has one plain habit."
  picky         | "A Fussy Cleaner"     | 2                 | "It has two plain habits. Watch the floor."
  counting      | "It Can Count"        | 2                 | "It has two habits, and it's counting something."
  hugging       | "The Wallflower"      | 3                 | "It has three habits, and one is about walls."
  slow          | "Second Thoughts"     | 3                 | "It has three habits, and one comes a step late."
  parting       | "Hard to Let Go"      | 3                 | "It has three habits, and one waits for a lamp to go out."
  eccentric     | "The Eccentric"       | 4                 | "It has four habits, which could be anything on the menu."
}

// The game and `--case` share this type, so any case that's reached can be come back to.
pub type CaseNumber = Int where 1 <= it <= 4_294_967_295

// The last level goes on for as long as the player likes, so it starts over if the numbers run out.
pub fn case_after(number: CaseNumber) -> CaseNumber {
  CaseNumber.of(number + 1) else Level.all.size
}

pub fn Level.of_case(number: CaseNumber) -> Level { Level.all[min(number, Level.all.size) - 1] }

// Returns whether a secret at this level may include the habit.
pub fn Level.allows(self, candidate: Habit) -> Bool {
  (timing, lamp) = (candidate.timing, candidate.lamp)
  if candidate.turn is :straight { return self is :eccentric }
  match self {
    :unboxing | :picky => timing is :each_time and lamp is not :wall
    :counting => timing is :each_time | :second | :third and lamp is not :wall
    :hugging => timing is :each_time | :second | :third
    :slow => timing is not :ending
    :parting | :eccentric => true
  }
}

// Returns whether the secret has what the level's clue promises.
pub fn Level.fits_clue(self, secret: [Habit]) -> Bool {
  secret.size == @habit_count and match self {
    :unboxing | :picky | :eccentric => true
    :counting => secret.any(one => one.timing is :second | :third)
    :hugging => secret.any(one => one.lamp is :wall)
    :slow => secret.any(one => one.timing is :later)
    :parting => secret.any(one => one.timing is :ending)
  }
}

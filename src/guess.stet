// The player's list of habits, and the menu that they're picked from.
import bytes { Bytes }
import ./habit { Habit, Habits, Timing, Turn, max_habits }
import ./senses { Lamp }

// `selected` is a habit's position, or the empty slot after the last one.
pub type Guess { pub readonly habits: Habits = [], pub readonly selected: Size = 0 }
  claim @selected <= @habits.size and @selected < max_habits

pub Guess is Bytes

pub fn Guess.new() -> Guess { Guess {} }

pub fn Guess.select_previous(edit self) {
  if @selected > 0 { @selected -= 1 }
}

pub fn Guess.select_next(edit self) {
  if @selected < @habits.size and @selected + 1 < max_habits { @selected += 1 }
}

// Puts a habit in the selected slot.
pub fn Guess.set(edit self, picked: Habit) {
  claim @selected == old @selected
  claim @habits
    == if @selected < (old @habits).size {
      (old @habits).with_item_at(@selected, picked)
    } else {
      old @habits + [picked]
    }

  if @selected < @habits.size { @habits[@selected] = picked } else { @habits.push(picked) }
}

pub fn Guess.remove(edit self) {
  if @selected < @habits.size { @habits.remove(@selected) }
}

pub fn Guess.move_up(edit self) {
  if 0 < @selected < @habits.size {
    @habits.swap(@selected - 1, @selected)
    @selected -= 1
  }
}

pub table Part | title: Str {
  timing       | "When"
  lamp         | "Lamp"
  turn         | "Then"
}

// The menu has a column for each part of a habit.
pub data Menu { draft: Habit, part: Part = :timing }

const first_choices = Habit { timing: :each_time, lamp: :bump, turn: :left }

pub fn Guess.open_menu(self) -> Menu { Menu { draft: @habits.get(@selected) else first_choices } }

// Both kinds of move go round from one end to the other.
pub fn Menu.across(self, moves: Int) -> Menu {
  Menu { ..self, part: cycle(Part.all, Int(@part) + moves) }
}

pub fn Menu.down(self, moves: Int) -> Menu {
  draft = match @part {
    :timing => Habit { ..@draft, timing: cycle(Timing.all, Int(@draft.timing) + moves) }
    :lamp => Habit { ..@draft, lamp: cycle(Lamp.all, Int(@draft.lamp) + moves) }
    :turn => Habit { ..@draft, turn: cycle(Turn.all, Int(@draft.turn) + moves) }
  }

  Menu { ..self, draft }
}

fn cycle<T: Copy>(choices: [T], at: Int) -> T { choices[at.floor_mod(choices.size)] }

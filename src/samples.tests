// The habits and the room that several files of tests use.
import ./habit { Habit, Timing, Turn }
import ./room { Room, Spot }
import ./senses { Lamp }

pub fn habit_of(timing: Timing, lamp: Lamp, turn: Turn) -> Habit { Habit { timing, lamp, turn } }

pub const bump_left = habit_of(:each_time, :bump, :left)
pub const bump_right = habit_of(:each_time, :bump, :right)
pub const rug_reverse = habit_of(:each_time, :rug, :around)
pub const second_rug_reverse = habit_of(:second, :rug, :around)

// This solves case 4 of seed 11.
pub const wallflower: List<Habit> = [
  habit_of(:third, :bump, :left),
  habit_of(:second, :rug, :right),
  habit_of(:each_time, :wall, :right),
]

pub const bare_room = Room { start: Spot { column: 6, row: 4 }, heading: :east }

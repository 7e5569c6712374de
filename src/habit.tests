import ./samples { habit_of }

// Returns a letter for each turn, as the bump lamp is lit at each * and dark at each dot.
fn turns_for(habits: [Habit], bumps: Str) -> Text {
  var sensed = Senses {}, letters = ""
  for mark in bumps.chars {
    sensed = sensed.next(bump: mark == '*', rug: false, crumbs: false, wall: false)
    letters.add(match choose(habits, sensed) {
      :left => "L"
      :right => "R"
      :around => "U"
      :straight => "."
    })
  }

  letters
}

test "each timing picks its own steps" {
  bumps = ".*..**.***..*.**."
  expect turns_for([habit_of(:each_time, :bump, :left)], bumps) == ".L..LL.LLL..L.LL."
  expect turns_for([habit_of(:second, :bump, :left)], bumps) == "....L..L.L....L.."
  expect turns_for([habit_of(:third, :bump, :left)], bumps) == ".....L...L.....L."
  expect turns_for([habit_of(:later, :bump, :left)], bumps) == "..L..LL.LLL..L.LL"
  expect turns_for([habit_of(:ending, :bump, :left)], bumps) == "..L...L...L..L..L"
}

test "the higher habit wins, and a lamp is counted even when its habit doesn't decide" {
  second = habit_of(:second, :bump, :left)
  always_right = habit_of(:each_time, :bump, :right)
  expect turns_for([second, always_right], "******") == "RLRLRL"
  expect turns_for([always_right, second], "******") == "RRRRRR"
  expect turns_for([habit_of(:third, :bump, :straight), second], "********") == ".L.L...L"
}

test "with no habits it goes straight" (sensed: Senses) { expect choose([], sensed) == :straight }

test "a habit watches only its own lamp" {
  (lit, watched) = (each(Lamp.all), each(Lamp.all))
  sensed = Senses {}.next(lit == :bump, lit == :rug, lit == :crumbs, lit == :wall)
  habit = Habit { timing: :each_time, lamp: watched, turn: :left }
  expect habit.is_due(sensed) == (lit == watched)
}

test "the short memory counts as a full tally would, however long the run" (bumps: List<Bool>) {
  var sensed = Senses {}, tally = 0
  for is_lit in bumps + List.filled(20, true) {
    sensed = sensed.next(bump: is_lit, rug: false, crumbs: false, wall: false)
    if is_lit { tally += 1 }
    expect habit_of(:second, :bump, :left).is_due(sensed) == (is_lit and tally % 2 == 0)
    expect habit_of(:third, :bump, :left).is_due(sensed) == (is_lit and tally % 3 == 0)
  }
}

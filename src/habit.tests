// Returns a letter for each turn, as the bump lamp is lit at each * and dark at each dot.
fn turns_for(habits: [Habit], bumps: Str) -> Text {
  var sensed = Senses {}, letters = ""
  for mark in bumps.chars {
    sensed = sensed.next(bump: mark == '*', rug: false, crumbs: false, wall: false)
    letters.add(match choose(habits, sensed) {
      :left => "L"
      :right => "R"
      :around => "U"
      :straight => "."
    })
  }

  letters
}

fn at_bump(timing: Timing, turn: Turn) -> Habit { Habit { timing, lamp: :bump, turn } }

test "each timing picks its own steps" {
  bumps = ".*..**.***..*.**."
  expect turns_for([at_bump(:each_time, :left)], bumps) == ".L..LL.LLL..L.LL."
  expect turns_for([at_bump(:second, :left)], bumps) == "....L..L.L....L.."
  expect turns_for([at_bump(:third, :left)], bumps) == ".....L...L.....L."
  expect turns_for([at_bump(:later, :left)], bumps) == "..L..LL.LLL..L.LL"
  expect turns_for([at_bump(:ending, :left)], bumps) == "..L...L...L..L..L"
}

test "the higher habit wins, and a lamp is counted even when its habit doesn't decide" {
  second = at_bump(:second, :left)
  always_right = at_bump(:each_time, :right)
  expect turns_for([second, always_right], "******") == "RLRLRL"
  expect turns_for([always_right, second], "******") == "RRRRRR"
  expect turns_for([at_bump(:third, :straight), second], "********") == ".L.L...L"
}

test "with no habits it goes straight" (sensed: Senses) { expect choose([], sensed) == :straight }

test "a habit watches only its own lamp" {
  (lit, watched) = (each(Lamp.all), each(Lamp.all))
  sensed = Senses {}.next(lit == :bump, lit == :rug, lit == :crumbs, lit == :wall)
  habit = Habit { timing: :each_time, lamp: watched, turn: :left }
  expect habit.is_due(sensed) == (lit == watched)
}

test "the short memory counts as a full tally would, however long the run" (bumps: List<Bool>) {
  var sensed = Senses {}, tally = 0
  for is_lit in bumps + List.filled(20, true) {
    sensed = sensed.next(bump: is_lit, rug: false, crumbs: false, wall: false)
    if is_lit { tally += 1 }
    expect at_bump(:second, :left).is_due(sensed) == (is_lit and tally % 2 == 0)
    expect at_bump(:third, :left).is_due(sensed) == (is_lit and tally % 3 == 0)
  }
}

import random
import ./deal
import ./judge
import ./level { Level }
import ./puzzle { Puzzle }
import ./room { whole_floor }
import ./study { Study }

// Tries every order against every drop that the game allows, with no short cuts.
fn unexposed_by_hand(dealt: Puzzle, secret: [Habit]) -> List<List<Habit>> {
  var left: List<List<Habit>> = [[]]
  for _ in secret {
    left =
      left.flat_map(begun => secret.filter(one => not begun.has(one)).map(one => begun + [one]))
  }

  left.retain(order => judge.verdict([dealt.home], secret, order) is :passed)
  for step in 0..120 {
    for spot in whole_floor.spots() {
      if left.size == 1 { return left }
      var shown = Study.new("Home", dealt.home)
      shown.go_to(step)
      if not dealt.drop_box(edit shown, spot) { continue }
      vacuum = dealt.vacuum_trail(shown)
      left.retain(order => {
        order == secret
          or robot.first_disagreement(vacuum, drive(dealt.home, shown.boxes, order)) is none
      })
    }
  }

  left
}

// Checks that a case's tests have the rooms that its seed draws, less just those that would fail an
// unexposed order. Returns how many rooms were passed over.
fn check_tests(seed: u32, number: Int) -> Int {
  var rng = random.stream(seed, number)
  secret = deal.random_secret(edit rng, Level.of_case(number))
  var seen: List<Room> = [deal.fresh_room(edit rng, secret, [])]

  var dealt = Puzzle.new(seed, number), passed_over = 0
  expect dealt.home == seen[0]
  must_pass = unexposed_by_hand(dealt, secret)
  expect Set.of(unexposed(dealt.home, secret)) == Set.of(must_pass)
  for _ in 0..5 {
    for place in dealt.take_test([]).rooms {
      var next = deal.fresh_room(edit rng, secret, seen)
      while must_pass.any(order => judge.verdict([next], secret, order) is not :passed) {
        next = deal.fresh_room(edit rng, secret, seen)
        passed_over += 1
      }

      expect place == next
      seen.push(place)
    }
  }

  passed_over
}

test "tests pass over just the rooms that would fail an order that no drop exposes" {
  set_time_limit(120s)
  (seed, number) = each((83, 7), (146, 7), (93, 5), (62, 4))
  expect check_tests(u32(seed), number) > 0
}

test "at every level, the short cut finds the orders that trying every drop does" {
  set_time_limit(120s)
  _ = check_tests(u32(each(0..2)), each(1..=7))
}

test "an order counts as exposed if only a box beside the vacuum's path shows it" {
  set_time_limit(120s)
  (seed, number) = each((4, 4), (14, 5), (37, 6))
  _ = check_tests(u32(seed), number)
}

test "a seed and a number give the same case, and the next number gives another" {
  expect Puzzle.new(5, 7).secret == Puzzle.new(5, 7).secret
  expect Puzzle.new(5, 7).home == Puzzle.new(5, 7).home
  expect Puzzle.new(5, 7).secret != Puzzle.new(5, 8).secret
}

test "the secret is hidden until it's found, and each test has new rooms" {
  var dealt = Puzzle.new(3, each(1..=7))
  secret = copy dealt.secret
  first = dealt.take_test(secret[1..])
  expect first.verdict is :failed(0, _) and dealt.answer() is none

  second = dealt.take_test(secret)
  expect second.verdict is :passed and dealt.answer() == secret and dealt.tests_taken == 2
  expect Set.of([dealt.home] + first.rooms + second.rooms).size == 7
}

test "test rooms are dealt without looking at the guess" (guess: Habits) {
  var one = Puzzle.new(3, 2), other = Puzzle.new(3, 2)
  expect one.take_test(guess).rooms == other.take_test(copy other.secret).rooms
}

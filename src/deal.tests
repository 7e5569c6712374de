import ./robot { first_disagreement }
import ./room { Spot }
import ./samples { bare_room, bump_left }

test "every level deals secrets that fit its clue, with rooms where each habit is needed" {
  set_time_limit(120s)
  level = each(Level.all)
  for seed in 0..5 {
    var rng = random.new(seed)
    secret = random_secret(edit rng, level)
    expect secret.size == level.habit_count and level.fits_clue(secret)
    expect secret.all(one => level.allows(one))

    place = fresh_room(edit rng, secret, [])
    vacuum = drive(place, no_boxes, secret)
    for left_out in secret {
      ghost = drive(place, no_boxes, secret.filter(one => one != left_out))
      expect first_disagreement(vacuum, ghost) is not none
    }
  }
}

// Reads a clue as a player would, and not by `allows` or `fits_clue`.
fn is_true_of(clue: Str, secret: [Habit]) -> Bool {
  promises = [
    ("plain", secret.all(one => one.timing is :each_time and one.lamp is not :wall)),
    ("floor", secret.any(one => one.lamp is :rug | :crumbs)),
    ("counting", secret.any(one => one.timing is :second | :third)),
    ("walls", secret.any(one => one.lamp is :wall)),
    ("a step late", secret.any(one => one.timing is :later)),
    ("lamp to go out", secret.any(one => one.timing is :ending)),
  ]

  clue.starts_with("It has {["no", "one", "two", "three", "four"][secret.size]} ")
    and promises.all(((words, is_kept)) => is_kept or not clue.contains(words))
}

test "a level's clue is true of its secrets" {
  set_time_limit(120s)
  level = each(Level.all)
  for seed in 10..18 {
    var rng = random.new(seed)
    expect is_true_of(level.clue, random_secret(edit rng, level))
  }
}

test "the vacuum keeps getting around in every room that's dealt" {
  set_time_limit(120s)
  var rng = random.new(each(0..4))
  secret = random_secret(edit rng, each(Level.all))
  for _ in 0..10 {
    spots = drive(fresh_room(edit rng, secret, []), no_boxes, secret).map(step => step.spot)
    expect Set.of(spots).size >= 32
    for at in 0..120 by 20 { expect Set.of(spots[at..at + 20]).size >= 8 }
    for at in 0..116 { expect Set.of(spots[at..at + 5]).size > 1 }
  }
}

test "the levels bring in the menu's choices a few at a time" {
  allowed = Level.all.map(level => all_habits().count(one => level.allows(one)))
  expect allowed == [9, 9, 27, 36, 48, 60, 80]
}

test "a room that was seen is passed over, even if it's drawn again" {
  var rng = random.new(1), same_rng = random.new(1)
  first = fresh_room(edit rng, [bump_left], [])
  expect fresh_room(edit same_rng, [bump_left], [first]) != first
}

test "a room doesn't suit a habit that never shows in it, or one that a higher habit hides" {
  expect suits(bare_room, [bump_left])
  expect not suits(bare_room, [bump_left, Habit { ..bump_left, lamp: :rug }])
  expect not suits(bare_room, [bump_left, Habit { ..bump_left, timing: :second, turn: :right }])
}

test "a habit has to show three times, since once or twice could be a coincidence" {
  // The vacuum turns at each of these crumbs, which leads it to the next.
  secret = [bump_left, Habit { ..bump_left, lamp: :crumbs }]
  crumbs = [Spot { column: 8, row: 4 }, Spot { column: 8, row: 2 }, Spot { column: 4, row: 2 }]
  count = each(1..=3)
  place = Room { ..bare_room, crumbs: copy crumbs[..count] }
  trail = drive(place, no_boxes, secret)
  expect is_lively(trail) and trail.count(step => step.senses.crumbs.is_lit) == count
  expect suits(place, secret) == (count == 3)
}

test "a room doesn't suit a vacuum that gets stuck, or only paces" {
  expect not suits(bare_room, [])
  expect not suits(bare_room, [Habit { ..bump_left, turn: :around }])
}

test "the cases go through the levels, and then stay at the last" {
  expect Level.of_case(1) == :unboxing and Level.of_case(6) == :parting
  expect Level.of_case(7) == :eccentric and Level.of_case(1_000_000) == :eccentric
}

test "a room doesn't suit a vacuum that gets around at first, and then circles on a rug" {
  secret = [bump_left, Habit { timing: :later, lamp: :rug, turn: :left }]
  rug = room.Area { column: 5, row: 7, width: 4, height: 2 }
  place = Room { rugs: [rug], start: Spot { column: 0, row: 4 }, heading: :east }
  spots = drive(place, no_boxes, secret).map(step => step.spot)
  expect Set.of(spots).size >= min_tiles_visited and Set.of(spots[60..]).size <= 4
  expect not suits(place, secret)
}

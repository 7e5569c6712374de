import random
import ./deal
import ./room { Area }
import ./samples { bare_room, bump_left, bump_right, habit_of, rug_reverse }

const rug_room = Room { ..bare_room, rugs: [Area { column: 9, row: 3, width: 2, height: 2 }] }

test "other phrasings of the secret pass" {
  crumbs_left = habit_of(:each_time, :crumbs, :left)
  secret = [bump_left, crumbs_left]
  var rng = random.new(1)
  rooms = List.filled_by(3, _ => deal.fresh_room(edit rng, secret, []))
  expect verdict(rooms, secret, [crumbs_left, bump_left]) == :passed
  expect verdict(rooms, secret, [habit_of(:second, :bump, :left), bump_left, crumbs_left])
    == :passed
  expect verdict(rooms, secret, [bump_left, bump_right, crumbs_left]) == :passed
  expect verdict(rooms, secret, [bump_left]) is :failed(0, _)
  expect verdict(rooms, secret, []) is :failed(0, _)
}

test "a habit that the vacuum lacks fails only in a room that brings it out" {
  guess = [bump_left, rug_reverse]
  expect verdict([bare_room, bare_room], [bump_left], guess) == :passed
  expect verdict([bare_room, bare_room, rug_room], [bump_left], guess) == :failed(2, 3)
}

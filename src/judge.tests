import random
import ./deal
import ./room { Area, Spot }
import ./senses { Lamp }

fn rule(timing: habit.Timing, lamp: Lamp, turn: habit.Turn) -> Habit {
  Habit { timing, lamp, turn }
}

const bump_left = rule(:each_time, :bump, :left)
const bare_room = Room { start: Spot { column: 6, row: 4 }, heading: :east }
const rug_room = Room { ..bare_room, rugs: [Area { column: 9, row: 3, width: 2, height: 2 }] }

test "other phrasings of the secret pass" {
  crumbs_left = rule(:each_time, :crumbs, :left)
  secret = [bump_left, crumbs_left]
  var rng = random.new(1)
  rooms = List.filled_by(3, _ => deal.fresh_room(edit rng, secret, []))
  expect verdict(rooms, secret, [crumbs_left, bump_left]) == :passed
  expect verdict(rooms, secret, [rule(:second, :bump, :left), bump_left, crumbs_left]) == :passed
  expect verdict(rooms, secret, [bump_left, rule(:each_time, :bump, :right), crumbs_left])
    == :passed
  expect verdict(rooms, secret, [bump_left]) is :failed(0, _)
  expect verdict(rooms, secret, []) is :failed(0, _)
}

test "a habit that the vacuum lacks fails only in a room that brings it out" {
  guess = [bump_left, rule(:each_time, :rug, :around)]
  expect verdict([bare_room, bare_room], [bump_left], guess) == :passed
  expect verdict([bare_room, bare_room, rug_room], [bump_left], guess) == :failed(2, 3)
}

import random
import ./furnish
import ./room { Area, Furniture }
import ./samples { bump_left, bump_right, habit_of, rug_reverse }
import ./senses { Lamp }

fn tile(column: room.Column, row: room.Row) -> Spot { Spot { column, row } }

// Along the top wall there are crumbs, a rug and then the cat.
const hallway = Room {
  furniture: [Furniture { kind: :cat, area: Area { column: 6, row: 0, width: 1, height: 1 } }],
  rugs: [Area { column: 3, row: 0, width: 2, height: 2 }],
  crumbs: [tile(1, 0)],
  start: tile(0, 0),
  heading: :east,
}

fn lamp_row(trail: [Step], lamp: Lamp) -> Text {
  trail.map(step => if step.senses.reading(lamp).is_lit { "*" } else { "." }).join("")
}

test "the lamps tell what the robot meets, and crumbs are sucked up only once" {
  trail = drive(hallway, no_boxes, [habit_of(:each_time, :bump, :around)])[..14]
  expect trail.map(step => step.spot.column) == [0, 1, 2, 3, 4, 5, 5, 4, 3, 2, 1, 0, 0, 1]
  expect lamp_row(trail, :bump) == "......*.....*."
  expect lamp_row(trail, :rug) == "...**..**....."
  expect lamp_row(trail, :crumbs) == ".*............"
  expect lamp_row(trail, :wall) == ".******......*"
}

test "it can turn left after a second bump" {
  place = Room { start: tile(11, 4), heading: :east }
  trail = drive(place, no_boxes, [Habit { timing: :second, lamp: :bump, turn: :left }])
  expect trail[..5].map(step => step.spot)
    == [tile(11, 4), tile(12, 4), tile(12, 4), tile(12, 4), tile(12, 3)]
}

test "it can reverse at a rug" {
  trail = drive(hallway, no_boxes, [rug_reverse])
  expect trail[..6].map(step => step.spot.column) == [0, 1, 2, 3, 2, 1]
}

test "a box blocks the way and lights the wall lamp, but only while it's there" {
  var boxes = no_boxes
  boxes[0] = tile(3, 4)
  boxes[1] = tile(3, 3)
  trail = drive(Room { start: tile(2, 4), heading: :east }, boxes, [])[..4]
  expect trail.map(step => step.spot.column) == [2, 2, 3, 4]
  expect lamp_row(trail, :bump) == ".*.." and lamp_row(trail, :wall) == "..*."
}

test "furniture on its left lights the wall lamp, and furniture on its right doesn't" {
  sofa = Furniture { kind: :sofa, area: Area { column: 4, row: 4, width: 4, height: 1 } }
  below = Room { furniture: [sofa], start: tile(2, 5), heading: :east }
  above = Room { ..below, start: tile(2, 3) }
  expect lamp_row(drive(below, no_boxes, [])[..8], :wall) == "..****.."
  expect lamp_row(drive(above, no_boxes, [])[..8], :wall) == "........"
}

test "with no habits it never turns, however many crumbs are left" {
  crumbs = List.filled_by(12, at => tile(at + 1, 4))
  trail = drive(Room { crumbs, start: tile(0, 4), heading: :east }, no_boxes, [])
  expect trail.all(step => step.heading == :east) and trail[12].crumbs_left.is_empty()
}

test "turns are quarter turns, as seen from above" {
  heading = each(Heading.all)
  right = turned(heading, :right)
  expect (right.across, right.down) == (-heading.down, heading.across)
  expect turned(right, :left) == heading and turned(right, :right) == turned(heading, :around)
}

test "the first disagreement is where the turns first differ" {
  vacuum = drive(hallway, no_boxes, [bump_right])
  expect first_disagreement(vacuum, drive(hallway, no_boxes, [bump_left])) == 6
  expect first_disagreement(vacuum, vacuum) is none
}

test "a robot stays on the floor" (seed: u32, habits: List<Habit>) {
  var rng = random.new(seed)
  place = furnish.random_room(edit rng)
  for step in drive(place, no_boxes, habits) {
    expect 0 <= step.spot.column < 13 and 0 <= step.spot.row < 9
    expect not place.furniture.any(piece => piece.area.spots().has(step.spot))
  }
}

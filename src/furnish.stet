// Makes up rooms.
import random { Rng }
import ./room { Area, Furniture, Heading, Height, Kind, Room, Width, whole_floor }

const furniture_count = 4
const rug_count = 2
const crumb_count = 11

pub fn random_room(edit rng: Rng) -> Room {
  var taken = List<Area>(), furniture = List<Furniture>(), rugs = List<Area>()
  for kind in rng.sample(Kind.all, furniture_count) {
    if place(edit rng, edit taken, kind.width, kind.height) is some(area) {
      furniture.push(Furniture { kind, area })
    }
  }

  for _ in 0..rug_count {
    (width, height) = (rng.between(2, 4), rng.between(2, 3))
    if place(edit rng, edit taken, width, height) is some(area) { rugs.push(area) }
  }

  bare_floor = whole_floor.spots().filter(spot => not taken.any(area => area.has(spot)))
  var crumbs = rng.sample(bare_floor, crumb_count + 1)
  start = crumbs.pop() else panic("the furniture and the rugs can't cover the whole floor")
  heading = Heading.all[rng.below(Heading.all.size)]
  Room { furniture, rugs, crumbs, start, heading }
}

// Takes an area of this size, or returns none if there's no space left for one. There's always a
// gap between two areas, so furniture can't shut off a part of the floor.
fn place(edit rng: Rng, edit taken: List<Area>, width: Width, height: Height) -> Area? {
  corners = Area { ..whole_floor, width: room.columns - width + 1, height: room.rows - height + 1 }
  choices = corners.spots()
    .map(corner => Area { column: corner.column, row: corner.row, width, height })
    .filter(area => not taken.any(other => touches(area, other)))
  area = try rng.choice(choices)
  taken.push(area)
  area
}

fn touches(a: Area, b: Area) -> Bool {
  a.column <= b.column + b.width
    and b.column <= a.column + a.width
    and a.row <= b.row + b.height
    and b.row <= a.row + a.height
}

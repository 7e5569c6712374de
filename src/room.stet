// A room is a grid of tiles with walls around it. It never changes: the crumbs that are left belong
// to each robot, and the box belongs to the experiment.

pub const columns = 13
pub const rows = 9

pub type Column = Int where 0 <= it < columns
pub type Row = Int where 0 <= it < rows
pub type Width = Int where 1 <= it <= columns
pub type Height = Int where 1 <= it <= rows

// A tile, counted from the top left.
pub data Spot { column: Column, row: Row }

pub table Heading | across: Int | down: Int {
  north           | 0           | -1
  east            | 1           | 0
  south           | 0           | 1
  west            | -1          | 0
}

// Returns the next tile that way, or none if there's a wall.
pub fn Spot.toward(self, heading: Heading) -> Spot? {
  Spot { column: try Column.of(@column + heading.across), row: try Row.of(@row + heading.down) }
}

pub data Area { column: Column, row: Row, width: Width, height: Height }
  where column + width <= columns and row + height <= rows

pub fn Area.has(self, spot: Spot) -> Bool {
  @column <= spot.column < @column + @width and @row <= spot.row < @row + @height
}

pub fn Area.spots(self) -> List<Spot> {
  var spots = List<Spot>()
  for row in @row..@row + @height {
    for column in @column..@column + @width { spots.push(Spot { column, row }) }
  }

  spots
}

pub const whole_floor = Area { column: 0, row: 0, width: columns, height: rows }

pub table Kind | label: Str | width: Width | height: Height {
  sofa         | "sofa"     | 4            | 1
  bed          | "bed"      | 2            | 3
  piano        | "piano"    | 3            | 2
  dining       | "table"    | 2            | 2
  desk         | "desk"     | 3            | 1
  shelf        | "books"    | 2            | 1
  plant        | "ivy"      | 1            | 1
  cat          | "cat"      | 1            | 1
}

pub data Furniture { kind: Kind, area: Area }

pub data Room {
  furniture: List<Furniture> = [],
  rugs: List<Area> = [],
  crumbs: List<Spot> = [],
  start: Spot,
  heading: Heading,
} where is_clear(furniture, start)

fn is_clear(furniture: [Furniture], spot: Spot) -> Bool {
  not furniture.any(piece => piece.area.has(spot))
}

// Returns whether a robot could stand there, if there were no box.
pub fn Room.is_open(self, spot: Spot) -> Bool { is_clear(@furniture, spot) }

pub fn Room.has_rug(self, spot: Spot) -> Bool { @rugs.any(rug => rug.has(spot)) }

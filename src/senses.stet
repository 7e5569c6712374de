// The sensor lamps and the memory of them. That's all that a robot knows, and the screen shows all
// of it.
import ./rulebook { is_next_reading }

pub table Lamp | meaning: Str {
  bump         | "its last drive was blocked"
  rug          | "it's on a rug"
  crumbs       | "it has just sucked up crumbs"
  wall         | "something solid was on its left as it arrived"
}

// How many times a lamp has been lit. It starts at 0, and goes round from 6 to 1, which is enough
// to know every second time and every third.
pub type Count = Int where 0 <= it <= 6

pub data Reading { is_lit: Bool = false, was_lit: Bool = false, count: Count = 0 }

fn Reading.next(self, is_lit: Bool) -> Reading {
  Reading { is_lit, was_lit: @is_lit, count: if is_lit { @count % 6 + 1 } else { @count } }
}

pub data Senses {
  bump: Reading = Reading {},
  rug: Reading = Reading {},
  crumbs: Reading = Reading {},
  wall: Reading = Reading {},
}

pub fn Senses.reading(self, lamp: Lamp) -> Reading {
  match lamp {
    :bump => @bump
    :rug => @rug
    :crumbs => @crumbs
    :wall => @wall
  }
}

// Returns the senses a step later, when these lamps are lit.
pub fn Senses.next(self, bump: Bool, rug: Bool, crumbs: Bool, wall: Bool) -> Senses {
  claim is_next_reading(@bump, result.bump, bump) and is_next_reading(@rug, result.rug, rug)
  claim is_next_reading(@crumbs, result.crumbs, crumbs)
    and is_next_reading(@wall, result.wall, wall)

  Senses {
    bump: @bump.next(bump),
    rug: @rug.next(rug),
    crumbs: @crumbs.next(crumbs),
    wall: @wall.next(wall),
  }
}

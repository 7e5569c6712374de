// What a case is worth.

pub const max_stars = 3

pub type Stars = Int where 0 <= it <= max_stars

// Returns what solving a case earns, once this many things have each cost a star.
pub fn worth(costs: Int) -> Stars {
  require costs >= 0

  max(max_stars - costs, 1)
}

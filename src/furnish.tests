test "the same seed gives the same room" (seed: u32) {
  var one = random.new(seed), other = random.new(seed)
  expect random_room(edit one) == random_room(edit other)
}

test "a room has furniture, rugs and crumbs, and none on another" (seed: u32) {
  var rng = random.new(seed)
  made = random_room(edit rng)
  expect made.furniture.size == 4 and made.crumbs.size == 11

  covered = made.furniture.flat_map(piece => piece.area.spots())
    + made.rugs.flat_map(rug => rug.spots())
    + made.crumbs
    + [made.start]
  expect Set.of(covered).size == covered.size
}

test "all of the floor can be reached from the start" (seed: u32) {
  var rng = random.new(seed)
  made = random_room(edit rng)
  var reached = Set.of([made.start]), frontier: List<room.Spot> = [made.start]
  while frontier.pop() is some(spot) {
    for heading in Heading.all {
      if spot.toward(heading) is some(next) and made.is_open(next) and not reached.has(next) {
        reached.add(next)
        frontier.push(next)
      }
    }
  }

  expect reached.size == whole_floor.spots().count(spot => made.is_open(spot))
}

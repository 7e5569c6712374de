// Aiming the box, dropping it and taking it away.
part of game

// The box starts out over the tile that the vacuum is about to drive to.
pub fn Game.pick_up_box(edit self) {
  step = @puzzle.vacuum_trail(@rooms.shown)[@rooms.shown.now]
  @is_playing = false
  @aim_beside(step.spot, step.heading)
}

// The aim stops at the walls.
pub fn Game.aim_beside(edit self, spot: Spot, way: Heading) {
  @mode = :aiming(spot.toward(way) else spot)
}

// The player goes on aiming if the box can't go there.
pub fn Game.drop_box(edit self, spot: Spot) {
  claim @is_recorded(old self, is_move: @rooms.shown != old @rooms.shown)
  claim @has_same_past(old self)
  claim if not rulebook.is_solid(spot.column, spot.row, @rooms.shown.room, none)
      and @puzzle.vacuum_trail(@rooms.shown)[@rooms.shown.now].spot != spot {
    @rooms.shown.box() == spot
  }

  before = @undo_point()
  if @puzzle.drop_box(edit @rooms.shown, spot) { @resume() }
  @record_if_changed(before)
}

pub fn Game.remove_box(edit self) {
  claim @is_recorded(old self, is_move: @rooms.shown != old @rooms.shown)
  claim @has_same_past(old self) and @rooms.shown.box() is none

  if @rooms.shown.box() is none { return }
  before = @undo_point()
  @puzzle.remove_box(edit @rooms.shown)
  @record_if_changed(before)
  @resume()
}

// The player is at the same step, and up to it the vacuum has done just what it had before.
pub spec fn Game.has_same_past(self, before: Game) -> Bool {
  @rooms.shown.now == before.rooms.shown.now and every at in 0..=@rooms.shown.now {
    @puzzle.vacuum_trail(@rooms.shown)[at] == before.puzzle.vacuum_trail(before.rooms.shown)[at]
  }
}

fn Game.resume(edit self) {
  @mode = :watching
  @is_playing = true
}

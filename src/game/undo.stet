// Remembering each move, and taking it back with z.
part of game

// What z has to say. It's shown until the next key.
pub type Notice = nothing_to_take_back | test_still_counts | hint_still_counts

// All that z brings back. The puzzle isn't here, since no test or hint is ever undone, and `notice`
// says so if the move was one of those.
pub data UndoPoint { guess: Guess, rooms: PlayerRooms, notice: Notice? }

fn Game.undo_point(self, notice: Notice? = none) -> UndoPoint {
  UndoPoint { guess: @guess, rooms: @rooms, notice }
}

// A key that changes nothing, or only the selection, isn't a move.
fn Game.record_if_changed(edit self, take before: UndoPoint) {
  proved require before.rooms.is_box_fair_in_every_room(@puzzle)

  if @guess.habits != before.guess.habits or @rooms.shown != before.rooms.shown {
    @history.push(Frozen.of(before))
  }
}

// A move adds how things stood to the end of the history, and anything else leaves that alone.
pub spec fn Game.is_recorded(self, before: Game, is_move: Bool) -> Bool {
  if not is_move { return @history == before.history }
  @history.size == before.history.size + 1
    and @history[..before.history.size] == before.history
    and @history[before.history.size].guess == before.guess
    and @history[before.history.size].rooms == before.rooms
}

// The player keeps any room where a test has failed since the move.
pub fn Game.take_back(edit self) {
  claim match (old @history).last() {
    some(newest) => @history == (old @history)[..(old @history).size - 1]
      and @guess == newest.guess
      and @rooms.shown == newest.rooms.shown
      and @rooms.shelved.size >= newest.rooms.shelved.size
      and @rooms.shelved[..newest.rooms.shelved.size] == newest.rooms.shelved
      and @mode is :watching
      and not @is_playing
    none => self == Game { ..old self, notice: :nothing_to_take_back }
  }

  // It's free, but it wins back no star, test or hint, and it loses no room.
  claim @puzzle == old @puzzle and @earlier_cases == old @earlier_cases
  claim @has_room((old @rooms.shown).room)
    and every other in old @rooms.shelved { @has_room(other.room) }

  before = @history.pop() else {
    @notice = :nothing_to_take_back
    return
  }

  @guess = before.guess
  @rooms.go_back_to(before.rooms)
  @notice = before.notice
  @mode = :watching
  @is_playing = false
}

pub fn Game.put_notice_away(edit self) { @notice = none }

pub spec fn Game.has_room(self, place: Room) -> Bool {
  @rooms.shown.room == place or any other in @rooms.shelved { other.room == place }
}

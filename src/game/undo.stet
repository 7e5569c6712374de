// Remembering each move, and taking it back with z.
part of game

// What z has to say. It's shown until the next key.
pub type Notice = nothing_to_take_back | test_still_counts | hint_still_counts

// All that z brings back. The puzzle isn't here, since no test or hint is ever undone, and `notice`
// says so if the move was one of those.
pub data UndoPoint { guess: Guess, study: Study, shelved: List<Frozen<Study>>, notice: Notice? }

pub spec fn UndoPoint.has_fair_boxes(self, dealt: Puzzle) -> Bool {
  dealt.is_box_fair(@study) and every other in @shelved { dealt.is_box_fair(other.value) }
}

fn Game.undo_point(self, notice: Notice? = none) -> UndoPoint {
  UndoPoint { guess: @guess, study: @study, shelved: @shelved, notice }
}

// A key that changes nothing, or only the selection, isn't a move.
fn Game.record_if_changed(edit self, take before: UndoPoint) {
  proved require before.has_fair_boxes(@puzzle)

  if @guess.habits != before.guess.habits or @study != before.study {
    @history.push(Frozen.of(before))
  }
}

// A move adds how things stood to the end of the history, and anything else leaves that alone.
pub spec fn Game.is_recorded(self, before: Game, is_move: Bool) -> Bool {
  if not is_move { return @history == before.history }
  @history.size == before.history.size + 1
    and @history[..before.history.size] == before.history
    and @history[before.history.size].guess == before.guess
    and @history[before.history.size].study == before.study
    and @history[before.history.size].shelved == before.shelved
}

// The player keeps any room where a test has failed since the move.
pub fn Game.take_back(edit self) {
  claim match (old @history).last() {
    some(newest) => @history == (old @history)[..(old @history).size - 1]
      and @guess == newest.guess
      and @study == newest.study
      and @shelved.size >= newest.shelved.size
      and @shelved[..newest.shelved.size] == newest.shelved
      and @mode is :watching
      and not @is_playing
    none => self == Game { ..old self, notice: :nothing_to_take_back }
  }

  // It's free, but it wins back no star, test or hint, and it loses no room.
  claim @puzzle == old @puzzle and @earlier_cases == old @earlier_cases
  claim @has_room((old @study).room) and every other in old @shelved { @has_room(other.room) }

  before = @history.pop() else {
    @notice = :nothing_to_take_back
    return
  }

  gained = (@shelved + [Frozen.of(@study)]).filter(one => not before.has_room(one.room))
  @guess = before.guess
  @study = before.study
  @shelved = before.shelved + gained
  @notice = before.notice
  @mode = :watching
  @is_playing = false
}

pub spec fn Game.has_room(self, place: Room) -> Bool {
  @study.room == place or any other in @shelved { other.room == place }
}

fn UndoPoint.has_room(self, place: Room) -> Bool {
  @study.room == place or @shelved.any(other => other.room == place)
}

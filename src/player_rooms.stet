// The rooms that the player can study in a case: their home, and each one where a test failed.
import ./puzzle { Puzzle }
import ./room { Room }
import ./study { Study }

// `shown` is on the screen, and Tab goes through `shelved` in order. Those are frozen so that a
// copy of the list is cheap.
pub data PlayerRooms { shown: Study, shelved: List<Frozen<Study>> = [] }

pub spec fn PlayerRooms.is_box_fair_in_every_room(self, dealt: Puzzle) -> Bool {
  dealt.is_box_fair(@shown) and every other in @shelved { dealt.is_box_fair(other.value) }
}

// Keeps the room on the screen, last under Tab, so that another can be shown.
pub fn PlayerRooms.shelve(edit self) { @shelved.push(Frozen.of(@shown)) }

pub fn PlayerRooms.show_next(edit self) {
  @shelve()
  @shown = @shelved.remove(0).into_owned()
}

// Puts each room back as it was. Any that has been gained since then is kept, and comes last.
pub fn PlayerRooms.go_back_to(edit self, before: PlayerRooms) {
  gained = (@shelved + [Frozen.of(@shown)]).filter(one => not before.has(one.room))
  @shown = before.shown
  @shelved = before.shelved + gained
}

fn PlayerRooms.has(self, place: Room) -> Bool {
  @shown.room == place or @shelved.any(other => other.room == place)
}

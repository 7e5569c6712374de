// One room as the player studies it: the step that's on the screen, how far they've watched, and
// where they've put the box.
import bytes { Bytes }
import ./robot { Boxes, StepIndex, last_step, no_boxes, step_count }
import ./room { Room, Spot }

pub type Study {
  pub readonly name: Text,
  pub readonly room: Room,
  pub readonly boxes: Boxes = no_boxes,
  pub readonly now: StepIndex = 0,
  pub readonly watched: StepIndex = 0,
}
  claim @now <= @watched

pub Study is Bytes

pub fn Study.new(name: Str, place: Room) -> Study {
  claim result.room == place and result.watched == 0 and result.boxes.all(box => box is none)

  Study { name, room: place }
}

pub fn Study.is_at_end(self) -> Bool { @now == last_step }

pub fn Study.go_to(edit self, step: StepIndex) {
  claim self == Study { ..old self, now: step, watched: max(old @watched, step) }

  @now = step
  @watched = max(@watched, step)
}

pub fn Study.step_forward(edit self) {
  if @now < last_step { @go_to(@now + 1) }
}

pub fn Study.step_back(edit self) {
  if @now > 0 { @go_to(@now - 1) }
}

pub fn Study.unwatched(self) -> Study { Study { ..self, now: 0, watched: 0 } }

pub fn Study.box(self) -> Spot? { @boxes[@now] }

// Moves the box, or takes it away, for the rest of the run. What follows is then still to be
// watched.
pub fn Study.set_box(edit self, box: Spot?) {
  claim every at in 0..step_count {
    @boxes[at] == if at < @now { (old @boxes)[at] } else { box }
  }

  claim @now == old @now and @watched == @now and @room == old @room

  for at in @now..step_count { @boxes[at] = box }
  @watched = @now
}

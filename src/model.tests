// Plays long random games through the keys, beside a plain model of README.md and NOTES.md, and
// checks the whole screen after each move.
import random { Rng }
import ./habit { Habit, all_habits }
import ./layout { clue_row, habits_listed }
import ./player { Player, down, escape, in_words, left, right, secret_of, up }
import ./robot { no_boxes }
import ./room { Heading, Room, Spot }
import ./samples { bump_left }
import ./scene { Robots, Scene }

data Model {
  secret: List<Habit>,
  habits: List<Habit> = [],
  selected: Size = 0,
  shown: Scene,
  shelved: List<Scene> = [],
  seen: List<Room>,
  is_playing: Bool = true,
  is_solved: Bool = false,
  stars: Int = 3,
  hinted: List<Habit> = [],
  // The tests and hints that z hasn't gone back past.
  paid_moves: List<Text> = [],
  // The whole model, less its own past, as it was before each move that z can take back.
  past: List<Model> = [],
  notice: Text = "",
}

type Move =
  | forward
  | back
  | start
  | end
  | to_mark
  | space
  | wait
  | next_room
  | drop_box
  | remove_box
  | pick_any
  | pick_from_secret
  | select_previous
  | select_next
  | erase
  | raise
  | take_test
  | take_hint
  | take_back
  | take_back_several
  | leave
  | leave_in_test

fn Model.robots(self) -> Robots { @shown.robots(@secret, @habits) }

fn Model.slots(self) -> List<Text> {
  var slots = @habits.map(in_words)
  if slots.size < 5 { slots.push("(add a habit)") }
  slots[@selected] = "» {slots[@selected]}"
  slots
}

fn Model.go_to(edit self, step: Int) {
  @shown.now = step.clamp(0, 119)
  @shown.watched = max(@shown.watched, @shown.now)
}

fn Model.pause_at(edit self, step: Int) {
  @go_to(step)
  @is_playing = false
}

// Makes the move in the model, and has the player make it in the game.
fn Model.make(edit self, move: Move, edit you: Player, edit rng: Rng) {
  count = rng.between(1, 9)
  if move is not :wait { @notice = "" }
  before = Model { ..self, past: [] }
  match move {
    :forward => {
      you.press(right.repeat(count))
      @pause_at(@shown.now + count)
    }
    :back => {
      you.press(left.repeat(count))
      @pause_at(@shown.now - count)
    }
    :start => {
      you.press("s")
      @pause_at(0)
    }
    :end => {
      you.press("e")
      @pause_at(119)
    }
    :to_mark => {
      you.press("d")
      if @robots().mark is some(at) { @pause_at(at) }
    }
    :space => {
      you.press(" ")
      @is_playing = not @is_playing
      if @is_playing and @shown.now == 119 { @go_to(0) }
    }
    :wait => for _ in 0..count {
      you.wait(1)
      if @is_playing { @go_to(@shown.now + 1) }
      if @shown.now == 119 or @robots().mark == @shown.now { @is_playing = false }
    }
    :next_room => {
      you.press("\t")
      @shelved.push(@shown)
      (@shown, @is_playing) = (@shelved.remove(0), false)
    }
    :drop_box => @drop_box(edit you, List.filled_by(count % 3, _ => Heading.all[rng.below(4)]))
    :remove_box => {
      you.press("bx{escape}")
      @is_playing = false
      if @shown.boxes[@shown.now] is not none { @move_box(none) }
    }
    :pick_any => @pick(edit you, all_habits()[rng.below(80)])
    :pick_from_secret => @pick(edit you, copy @secret[@selected % @secret.size])
    :select_previous => {
      you.press(up)
      @selected = max(@selected - 1, 0)
    }
    :select_next => {
      you.press(down)
      @select_next()
    }
    :erase => {
      you.press("x")
      if @selected < @habits.size { @habits.remove(@selected) }
    }
    :raise => {
      you.press("u")
      if 0 < @selected < @habits.size {
        @selected -= 1
        @habits.swap(@selected, @selected + 1)
      }
    }
    :take_test | :leave_in_test => {
      you.press("t")
      if not @habits.is_empty() { @take_test(edit you, leaves: move is :leave_in_test) }
    }
    :take_hint => @take_hint(edit you)
    :take_back => @take_back(edit you)
    :take_back_several => for _ in 0..count { @take_back(edit you) }
    :leave => {
      you.press(["", "\r{down}", "b", "g", "h", "c", "?"][count % 7])
      you.leave_and_come_back()
      @is_playing = false
    }
  }

  has_changed_case = match move {
    :pick_any | :pick_from_secret | :erase | :raise => @habits != before.habits
    :drop_box | :remove_box => @shown != before.shown
    :take_test | :leave_in_test | :take_hint => @paid_moves != before.paid_moves
    else => false
  }

  if move is :leave or (move is :leave_in_test and has_changed_case) {
    @past = []
  } else if has_changed_case {
    @past.push(before)
  }
}

fn Model.take_back(edit self, edit you: Player) {
  you.press("z")
  then = @past.pop() else {
    @notice = "nothing to take back"
    return
  }

  // A test or a hint isn't undone, so the rooms that have been dealt since then are still mine.
  dealt_since = @seen[then.seen.size..]
  kept = (@shelved + [@shown]).filter(one => dealt_since.has(one.room))
  (@habits, @selected, @shown) = (then.habits, then.selected, then.shown)
  (@shelved, @is_playing) = (then.shelved + kept, false)
  paid_since = @paid_moves.split_off(then.paid_moves.size)
  @notice = if paid_since is [paid] { "your {paid}, but it still counts" } else { "" }
}

fn Model.lose_star(edit self) {
  if @stars > 1 { @stars -= 1 }
}

fn Model.take_hint(edit self, edit you: Player) {
  you.press("hy")
  if @hinted.size == @secret.size {
    expect you.screen().contains("no more")
  } else {
    known = (@habits + @hinted).map(one => (one.timing, one.lamp))
    if @secret.first_where(one => not known.has((one.timing, one.lamp))) is some(told) {
      expect you.screen().contains("begins \"{in_words(told).cut_text(" →").0}\"")
      @hinted.push(told)
    } else {
      expect you.screen().contains("There's nothing new")
    }

    @lose_star()
    @paid_moves.push("hint")
  }

  you.press(escape)
}

fn Model.select_next(edit self) { @selected = min(@selected + 1, min(@habits.size, 4)) }

// The aim starts on the tile ahead of the vacuum, and stops at the walls.
fn Model.drop_box(edit self, edit you: Player, ways: [Heading]) {
  vacuum = copy @robots().vacuum[@shown.now]
  var aim: Spot = vacuum.spot
  for way in [vacuum.heading] + ways { aim = aim.toward(way) else aim }

  you.press("b{ways.map(way => [up, right, down, left][Int(way)]).join("")}\r{escape}")
  @is_playing = false
  if aim != vacuum.spot and @shown.room.is_open(aim) { @move_box(aim) }
}

fn Model.move_box(edit self, box: Spot?) {
  for at in @shown.now..120 { @shown.boxes[at] = box }
  (@shown.watched, @is_playing) = (@shown.now, true)
}

// The menu opens on the selected habit, or else on the first choice in each column.
fn Model.pick(edit self, edit you: Player, wanted: Habit) {
  if @selected == @habits.size { @habits.push(bump_left) }
  was = @habits[@selected]
  moves = [
    Int(wanted.timing) - Int(was.timing),
    Int(wanted.lamp) - Int(was.lamp),
    Int(wanted.turn) - Int(was.turn),
  ]

  you.press("\r{moves.map(by => (if by < 0 { up } else { down }).repeat(by.abs())).join(right)}\r")
  (@habits[@selected], @is_playing) = (wanted, false)
  @select_next()
}

fn Model.take_test(edit self, edit you: Player, leaves: Bool) {
  :testing(trial, _) = copy you.state.mode else panic("t starts a test")
  expect trial.rooms.size == 3
  for place in trial.rooms {
    expect @seen.all(other => other.furniture != place.furniture)
    @seen.push(place)
  }

  @paid_moves.push("test")
  expect you.stars() == @stars
  if leaves { you.leave_and_come_back() } else { you.press("\r") }
  for place in trial.rooms {
    whole_run = Scene { room: place, boxes: no_boxes, watched: 119 }
    if whole_run.robots(@secret, @habits).mark is some(at) {
      expect you.screen().contains("Not yet!")
      you.press("\r")
      @lose_star()
      @shelved.push(@shown)
      @shown = Scene { room: place }
      return @pause_at(at)
    }
  }

  @is_solved = true
}

test "the game agrees with a plain model, whatever the player does" (seed: u32) {
  set_time_limit(120s)
  var rng = random.new(seed)
  number = rng.between(1, 7)
  var you = Player.new(seed, number)
  home = copy you.state.puzzle.home
  var model = Model { secret: secret_of(seed, number), shown: Scene { room: home }, seen: [home] }
  for _ in 0..90 {
    model.make(Move.all[rng.below(Move.all.size)], edit you, edit rng)
    screen = you.screen()
    expect screen.contains("Solved!") == model.is_solved
    expect screen.contains("What the vacuum was thinking") == model.is_solved
    expect you.state.guess.habits == model.habits
    expect you.stars() == model.stars
    if model.is_solved { return }

    expect screen.contains(", paused") != model.is_playing
    clue = you.state.puzzle.level().clue
    expect screen.lines()[clue_row].contains(if model.notice == "" { clue } else { model.notice })
    expect habits_listed(screen) == model.slots()
    model.shown.expect_on(screen, model.robots())
  }
}

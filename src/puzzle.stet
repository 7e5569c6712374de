// One case. Its secret is private to this module, so the screen can show only what the vacuum does.
import bytes { Bytes }
import random { Rng }
import ./deal
import ./habit { Habit, Habits, Pairing }
import ./judge { Verdict }
import ./level { CaseNumber, Level }
import ./orders
import ./robot { StepIndex, Trail, drive }
import ./room { Room, Spot }
import ./rulebook
import ./stars { Stars }
import ./study { Study }

pub const test_room_count = 3

pub type Status = open | solved | given_up

pub type Hint = named(Pairing) | nothing_new

pub type Puzzle {
  pub readonly number: CaseNumber,
  pub readonly home: Room,
  pub readonly status: Status = :open,
  pub readonly tests_taken: Size = 0,
  pub readonly hints: List<Hint> = [],
  // Being a `Habits`, it fits in the player's slots.
  secret: Habits,
  // Every room that has been dealt in this case.
  rooms: List<Room>,
  rng: Rng,
}
  claim @rooms.has(@home)
  // A test needs a habit, and the player always has a slot to spare.
  claim 1 <= @secret.size <= 4 and @secret.size < habit.max_habits
  claim every place in @rooms { deal.shows_every_habit(place, @secret) }
  // The reader of a casebook can't run that claim, so it runs this one.
  claim every place in @rooms {
    deal.needs_every_habit(drive(place, robot.no_boxes, @secret), @secret)
  }
  claim if @status is :solved { @tests_taken > 0 }
  // Every hint is true of the secret.
  claim every hint in @hints {
    if hint is :named(told) {
      any one in @secret { one.timing == told.timing and one.lamp == told.lamp }
    }
  }
  claim every method { @secret == old @secret }
  // No test or hint is undone, no room is forgotten, and a closed case stays as it is.
  claim every method {
    @tests_taken >= old @tests_taken
      and @hints.size >= (old @hints).size
      and @hints[..(old @hints).size] == old @hints
      and (every place in old @rooms { @rooms.has(place) })
      and (old @status is :open or self == old self)
  }

pub Puzzle is Bytes

// A seed and a number always give the same case.
pub fn Puzzle.new(seed: u32, number: CaseNumber) -> Puzzle {
  var rng = random.stream(seed, number)
  secret = deal.random_secret(edit rng, Level.of_case(number))
  home = deal.fresh_room(edit rng, secret, [])
  Puzzle { number, home, secret, rooms: [home], rng }
}

pub fn Puzzle.level(self) -> Level { Level.of_case(@number) }

// Returns what an open case is worth, or what a closed one has earned.
pub fn Puzzle.stars(self) -> Stars {
  spec failed_tests = @tests_taken - if @status is :solved { 1 } else { 0 }

  claim result == if @status is :given_up { 0 } else { max(3 - failed_tests - @hints.size, 1) }

  match @status {
    :open => stars.worth(@tests_taken + @hints.size)
    :solved => @stars_before_last_test()
    :given_up => 0
  }
}

// Every test before the last one failed, whatever that one's verdict.
pub fn Puzzle.stars_before_last_test(self) -> Stars {
  require @tests_taken > 0

  stars.worth(@tests_taken - 1 + @hints.size)
}

pub fn Puzzle.vacuum_trail(self, shown: Study) -> Trail {
  claim rulebook.is_obeyed(result, shown.room, shown.boxes, @secret)

  drive(shown.room, shown.boxes, @secret)
}

// Where a ghost first leaves the vacuum, it sees the same lamps and takes another turn.
pub proof fn a_ghost_leaves_by_a_turn(dealt: Puzzle, shown: Study, guess: [Habit], at: StepIndex) {
  spec vacuum = dealt.vacuum_trail(shown)
  spec ghost = drive(shown.room, shown.boxes, guess)

  claim if robot.agree_before(vacuum, ghost, at) and not robot.agree_before(vacuum, ghost, at + 1) {
    vacuum[at].senses == ghost[at].senses and vacuum[at].turn != ghost[at].turn
  }

  robot.only_a_turn_parts_them(shown.room, shown.boxes, dealt.secret, guess, at)
}

pub fn Puzzle.has_space_for_box(self, shown: Study, spot: Spot) -> Bool {
  shown.room.is_open(spot) and @vacuum_trail(shown)[shown.now].spot != spot
}

// Drops the box on a tile, and returns false if the vacuum or furniture is there.
pub fn Puzzle.drop_box(self, edit shown: Study, spot: Spot) -> Bool {
  claim result == (shown.room.is_open(spot) and @vacuum_trail(old shown)[shown.now].spot != spot)
  claim if result { shown.box() == spot } else { shown == old shown }
  claim shown.now == (old shown).now and shown.room == (old shown).room

  // The past is as it was, and the vacuum never shares the box's tile from then on.
  claim every at in 0..=shown.now { @vacuum_trail(shown)[at] == @vacuum_trail(old shown)[at] }
  claim if result {
    every at in shown.now..robot.step_count { @vacuum_trail(shown)[at].spot != spot }
  }

  claim if @is_box_fair(old shown) { @is_box_fair(shown) }

  if not @has_space_for_box(shown, spot) { return false }
  shown.set_box(spot)

  // Only the boxes from this step on have changed, and from here the box stays put.
  proof robot.the_past_is_kept(shown.room, (old shown).boxes, shown.boxes, @secret, shown.now)
  proof robot.the_box_is_solid(shown.room, shown.boxes, @secret, spot, shown.now, robot.last_step)
  true
}

// Takes the box away for the rest of the run.
pub fn Puzzle.remove_box(self, edit shown: Study) {
  claim shown.box() is none and shown.now == (old shown).now and shown.room == (old shown).room
  claim every at in 0..=shown.now { @vacuum_trail(shown)[at] == @vacuum_trail(old shown)[at] }
  claim if @is_box_fair(old shown) { @is_box_fair(shown) }

  shown.set_box(none)
  proof robot.the_past_is_kept(shown.room, (old shown).boxes, shown.boxes, @secret, shown.now)
}

// This is `is_box_fair` in a form that the reader of a casebook can run.
pub fn Puzzle.passes_box_check(self, shown: Study) -> Bool {
  claim result == @is_box_fair(shown)

  for at, step in @vacuum_trail(shown) {
    if shown.boxes[at] is some(box) and (box == step.spot or not shown.room.is_open(box)) {
      return false
    }
  }

  true
}

// At no step of the run is the box on the vacuum, or on furniture.
pub spec fn Puzzle.is_box_fair(self, shown: Study) -> Bool {
  every at in 0..robot.step_count {
    if shown.boxes[at] is some(box) {
      box != drive(shown.room, shown.boxes, @secret)[at].spot
        and not rulebook.is_solid(box.column, box.row, shown.room, none)
    }
  }
}

pub data Trial { rooms: List<Room>, verdict: Verdict }

// Tests a guess in rooms that are new to this case. They're dealt without looking at the guess.
pub fn Puzzle.take_test(edit self, guess: [Habit]) -> Trial {
  require @status is :open
  claim @hints == old @hints and @number == old @number
  claim result.rooms.size == test_room_count and @rooms == old @rooms + result.rooms
  claim every at, place in result.rooms {
    not (old @rooms).has(place) and not result.rooms[..at].has(place) and deal.suits(place, @secret)
  }

  claim every place in result.rooms { deal.shows_every_habit(place, @secret) }
  claim result.verdict == judge.verdict(result.rooms, @secret, guess)
  claim @tests_taken == old @tests_taken + 1
  claim @status == if result.verdict is :passed { :solved } else { old @status }

  // The vacuum's own habits never fail over an order that the home couldn't have shown.
  claim if is_permutation(guess, @secret) and orders.is_never_exposed(@home, @secret, guess) {
    result.verdict is :passed
  }

  must_pass = orders.unexposed(@home, @secret)
  for _ in 0..test_room_count {
    place = deal.fresh_room(edit @rng, @secret, @rooms, must_pass)
    @rooms.push(place)
  }

  rooms = copy @rooms.last_items(test_room_count)
  verdict = judge.verdict(rooms, @secret, guess)
  @tests_taken += 1
  if verdict is :passed { @status = :solved }
  Trial { rooms, verdict }
}

// A ghost with these habits matches every step that the vacuum takes in this room.
pub spec fn Puzzle.is_matched_in(self, place: Room, guess: [Habit]) -> Bool {
  judge.follows(place, @secret, guess, robot.step_count)
}

pub spec fn Puzzle.has_dealt(self, place: Room) -> Bool { @rooms.has(place) }

pub spec fn Puzzle.has_same_secret(self, other: Puzzle) -> Bool { @secret == other.secret }

// This doesn't look at the guess, so an offer doesn't say what the hint would be.
pub fn Puzzle.has_hints_left(self) -> Bool {
  claim result == any one in @secret { @is_news(one, []) }

  @secret.any(one => not @is_hinted(one))
}

// Neither these habits nor a hint has this one's timing and lamp.
spec fn Puzzle.is_news(self, one: Habit, guess: [Habit]) -> Bool {
  (every mine in guess { mine.timing != one.timing or mine.lamp != one.lamp })
    and not @hints.has(:named(Pairing { timing: one.timing, lamp: one.lamp }))
}

// The hint has the timing and lamp of the first habit that's news, or says that none is.
pub spec fn Puzzle.is_next_hint(self, hint: Hint, guess: [Habit]) -> Bool {
  match hint {
    :named(told) => any at in 0..@secret.size {
      @secret[at].timing == told.timing
        and @secret[at].lamp == told.lamp
        and @is_news(@secret[at], guess)
        and every earlier in 0..at { not @is_news(@secret[earlier], guess) }
    }
    :nothing_new => every one in @secret { not @is_news(one, guess) }
  }
}

fn Puzzle.is_hinted(self, one: Habit) -> Bool { @hints.has(:named(one.pairing())) }

pub fn Puzzle.take_hint(edit self, guess: [Habit]) -> Hint {
  require @status is :open
  claim (old self).is_next_hint(result, guess)
  claim self == Puzzle { ..old self, hints: old @hints + [result] }

  first_new = @secret.find_where(one => {
    not @is_hinted(one) and not guess.any(mine => mine.pairing() == one.pairing())
  })

  hint: Hint = if first_new is some(at) { :named(@secret[at].pairing()) } else { :nothing_new }
  @hints.push(hint)
  hint
}

pub fn Puzzle.give_up(edit self) {
  require @status is :open

  @status = :given_up
}

// A line of the casebook.
pub data ClosedCase { number: CaseNumber, stars: Stars, tests: Size, hints: Size }

pub fn Puzzle.outcome(self) -> ClosedCase? {
  if @status is :open { return none }
  ClosedCase { number: @number, stars: @stars(), tests: @tests_taken, hints: @hints.size }
}

// Returns the secret, once the case is over.
pub fn Puzzle.answer(self) -> Habits? {
  claim (result is none) == (@status is :open)
  claim if result is some(habits) { habits == @secret }

  if @status is :open { none } else { @secret }
}

// Giving the ghost its habits, from the menu.
part of game

pub fn Game.has_ghost(self) -> Bool { not @guess.habits.is_empty() }

// These are the player's habits, with the menu's in the selected slot while it's open.
pub spec fn Game.habits_on_screen(self) -> [Habit] {
  :picking(menu) = @mode else return @guess.habits
  after = min(@guess.selected + 1, @guess.habits.size)
  @guess.habits[..@guess.selected] + [menu.draft] + @guess.habits[after..]
}

// The ghost tries out the menu's habit before it's kept.
fn Game.ghost_habits(self) -> List<Habit> {
  claim result == @habits_on_screen()

  var tried = copy @guess
  if @mode is :picking(menu) { tried.set(menu.draft) }
  tried.habits
}

pub fn Game.select_previous(edit self) { @guess.select_previous() }

pub fn Game.select_next(edit self) { @guess.select_next() }

pub fn Game.open_menu(edit self) {
  @is_playing = false
  @show_menu(@guess.open_menu())
}

pub fn Game.show_menu(edit self, menu: Menu) { @mode = :picking(menu) }

// The next slot is selected afterward, so that several habits can be entered in a row.
pub fn Game.keep_habit(edit self, menu: Menu) {
  claim @is_recorded(old self, is_move: @guess.habits != old @guess.habits)
  claim if old @guess.selected == (old @guess.habits).size {
    @guess.habits == old @guess.habits + [menu.draft]
      and (@guess.selected == @guess.habits.size or @guess.habits.size == habit.max_habits)
  }

  before = @undo_point()
  @guess.set(menu.draft)
  @guess.select_next()
  @record_if_changed(before)
  @mode = :watching
}

pub fn Game.erase_habit(edit self) {
  claim @is_recorded(old self, is_move: @guess.habits != old @guess.habits)

  before = @undo_point()
  @guess.remove()
  @record_if_changed(before)
}

pub fn Game.raise_habit(edit self) {
  claim @is_recorded(old self, is_move: @guess.habits != old @guess.habits)

  before = @undo_point()
  @guess.move_up()
  @record_if_changed(before)
}

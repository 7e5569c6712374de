// What each key and timer does.
import extra/term_ui as ui
import extra/tui { Key }
import ./game { Game, Mode }
import ./guess { Menu }
import ./robot { last_step }
import ./room { Heading, Spot }

const step_time = 280ms
const test_step_time = 30ms
const keys_that_close_help: [Key; 4] = [:enter, :escape, :char(' '), :char('?')]
const keys_that_close_a_message: [Key; 2] = [:enter, :escape]
const keys_that_say_no: [Key; 2] = [:char('n'), :escape]

pub fn handle(edit state: Game) {
  // Any key puts a notice away, and then does what it usually does.
  if state.notice is not none {
    ui.intercept_keys(_ => {
      state.put_notice_away()
      false
    })
  }

  mode = copy state.mode
  own_keys(edit state, mode)
  shared_keys(edit state, mode)
}

fn own_keys(edit state: Game, mode: Mode) {
  match mode {
    :reading_help => if is_any_pressed(keys_that_close_help) { state.close_help() }
    :watching => {
      playback_keys(edit state)
      guess_keys(edit state)
      if ui.is_pressed(:char('b')) { state.pick_up_box() }
      if state.has_ghost() and ui.is_pressed(:char('t')) { state.start_test() }
      if ui.is_pressed(:char('g')) { state.offer_to_give_up() }
      if ui.is_pressed(:char('?')) { state.open_help() }
    }
    :picking(menu) => menu_keys(edit state, menu)
    :aiming(spot) => box_keys(edit state, spot)
    :testing(trial, at) => {
      if ui.every("test", test_step_time) { state.tick_test(trial, at) }
      if ui.is_pressed(:enter) { state.finish_test(trial) }
    }
    :test_failed => {
      if ui.is_pressed(:tab) {
        state.next_room()
        state.back_to_case()
      }

      if is_any_pressed(keys_that_close_a_message) { state.back_to_case() }
    }
    :reading_hints => {
      if state.puzzle.has_hints_left() and ui.is_pressed(:char('y')) { state.take_hint() }
      if is_any_pressed(keys_that_say_no) { state.back_to_case() }
    }
    :given_hint(_) => if is_any_pressed(keys_that_close_a_message) { state.back_to_case() }
    :giving_up => {
      if ui.is_pressed(:char('y')) { state.give_up() }
      if is_any_pressed(keys_that_say_no) { state.back_to_case() }
    }
    :case_closed => {
      playback_keys(edit state)
      if ui.is_pressed(:char('n')) { state.next_case() }
    }
    :reading_casebook => if ui.is_pressed(:escape) { state.back_to_case() }
  }
}

// z, h and c each do the same thing in several modes, and z works wherever h does.
fn shared_keys(edit state: Game, mode: Mode) {
  if mode is :watching | :test_failed | :given_hint(_) {
    if ui.is_pressed(:char('z')) { state.take_back() }
    if ui.is_pressed(:char('h')) { state.open_hints() }
  }

  if mode is :watching | :test_failed | :case_closed {
    if ui.is_pressed(:char('c')) { state.open_casebook() }
  }
}

fn is_any_pressed(keys: [Key]) -> Bool { keys.any(key => ui.is_pressed(key)) }

fn playback_keys(edit state: Game) {
  if state.is_playing and ui.every("step", step_time) { state.tick() }
  if ui.is_pressed(:char(' ')) { state.play_or_pause() }
  if ui.is_pressed(:left) { state.step_back() }
  if ui.is_pressed(:right) { state.step_forward() }
  if ui.is_pressed(:char('s')) or ui.is_pressed(:home) { state.pause_at(0) }
  if ui.is_pressed(:char('e')) or ui.is_pressed(:end) { state.pause_at(last_step) }
  if ui.is_pressed(:char('d')) { state.go_to_mark() }
  if ui.is_pressed(:tab) { state.next_room() }
}

fn guess_keys(edit state: Game) {
  if ui.is_pressed(:up) { state.select_previous() }
  if ui.is_pressed(:down) { state.select_next() }
  if ui.is_pressed(:enter) { state.open_menu() }
  if ui.is_pressed(:char('x')) { state.erase_habit() }
  if ui.is_pressed(:char('u')) { state.raise_habit() }
}

fn menu_keys(edit state: Game, menu: Menu) {
  if ui.is_pressed(:left) { state.show_menu(menu.across(-1)) }
  if ui.is_pressed(:right) { state.show_menu(menu.across(1)) }
  if ui.is_pressed(:up) { state.show_menu(menu.down(-1)) }
  if ui.is_pressed(:down) { state.show_menu(menu.down(1)) }
  if ui.is_pressed(:enter) { state.keep_habit(menu) }
  if ui.is_pressed(:escape) { state.back_to_case() }
}

table arrow_key(heading: Heading) -> Key {
  :north => :up
  :east  => :right
  :south => :down
  :west  => :left
}

fn box_keys(edit state: Game, spot: Spot) {
  for heading in Heading.all {
    if ui.is_pressed(arrow_key(heading)) { state.aim_beside(spot, heading) }
  }

  if ui.is_pressed(:enter) or ui.is_pressed(:char('b')) { state.drop_box(spot) }
  if ui.is_pressed(:char('x')) { state.remove_box() }
  if ui.is_pressed(:escape) { state.back_to_case() }
}

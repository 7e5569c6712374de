// What the screen shows, and what each key does.
import extra/term_ui as ui
import ./room { Room }
import ./room_view

pub fn show(shown: Room) {
  ui.label("What Is the Vacuum Thinking")
  ui.panel("Room", width: :fixed(room_view.width + 2), () => {
    ui.canvas(height: :fixed(room_view.height), (edit frame) => {
      room_view.draw_room(edit frame, shown, shown.crumbs)
    })
  })

  if ui.is_pressed(:char('q'), help: "quit") { ui.quit() }
  ui.key_help()
}

// A Session runs the view with no terminal.
import ./room { Area, Furniture, Spot }

test "the screen shows the furniture, the rugs and the crumbs" {
  shown = Room {
    furniture: [Furniture { kind: :sofa, area: Area { column: 0, row: 0, width: 4, height: 1 } }],
    rugs: [Area { column: 5, row: 0, width: 2, height: 2 }],
    crumbs: [Spot { column: 8, row: 0 }],
    start: Spot { column: 6, row: 4 },
    heading: :east,
  }

  var session = ui.Session.new((80, 24))
  frame = session.render((edit provider) => with ui.View = edit provider { show(shown) })
  expect frame.text().contains("│    sofa     · ░░░░░░ ·  ∴  ·  ·  ·  · │")
}

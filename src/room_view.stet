// Draws a room from above. Everything has a shape of its own, so colors aren't needed to read it.
import extra/term_ui as ui
import extra/tui { Color, Frame, Style }
import ./look
import ./robot { Step, Trail }
import ./room { Furniture, Heading, Kind, Room, Spot, whole_floor }
import ./study { Study }

const tile_width = 3

// The trail goes back this many steps, and fades through these colors.
const trail_length = 30
const trail_colors: [Color; 3] = [:numbered(80), :numbered(37), :numbered(30)]

const floor_color: Color = :numbered(234)
const rug_color: Color = :numbered(52)

table furniture_color(kind: Kind) -> Color {
  :sofa or :bed              => :numbered(67)
  :piano                     => :numbered(103)
  :dining or :desk or :shelf => :numbered(137)
  :plant                     => :numbered(71)
  :cat                       => :numbered(173)
}

table vacuum_arrow(heading: Heading) -> Str {
  :north => "▲"
  :east  => "►"
  :south => "▼"
  :west  => "◄"
}

table trail_joint(north: Bool, east: Bool, south: Bool, west: Bool) -> Str {
  true  | true  | true  | true  => "─┼─"
  true  | true  | true  | false => " ├─"
  true  | true  | false | true  => "─┴─"
  true  | true  | false | false => " ╰─"
  true  | false | true  | true  => "─┤ "
  true  | false | true  | false => " │ "
  true  | false | false | true  => "─╯ "
  true  | false | false | false => " ╵ "
  false | true  | true  | true  => "─┬─"
  false | true  | true  | false => " ╭─"
  false | true  | false | true  => "───"
  false | true  | false | false => " ╶─"
  false | false | true  | true  => "─╮ "
  false | false | true  | false => " ╷ "
  false | false | false | true  => "─╴ "
  false | false | false | false => " · "
}

pub fn panel(shown: Study, vacuum: Trail) {
  ui.panel(shown.name, width: :fixed(room.columns * tile_width + 2), () => {
    ui.canvas(height: :fixed(room.rows), (edit frame) => {
      step = vacuum[shown.now]
      draw_room(edit frame, shown.room, step.crumbs_left)
      draw_trail(edit frame, shown.room, vacuum[..shown.now + 1].last_items(trail_length))
      style = Style { color: look.vacuum_color, background: floor_color, bold: true, reverse: true }
      put_tile(edit frame, step.spot, "[{vacuum_arrow(step.heading)}]", style)
    })
  })
}

fn draw_trail(edit frame: Frame, shown: Room, steps: [Step]) {
  var links = Set<(Spot, Spot)>()
  for at in 1..steps.size {
    links.add((steps[at - 1].spot, steps[at].spot))
    links.add((steps[at].spot, steps[at - 1].spot))
  }

  for at, step in steps {
    ways = Heading.all.filter(
      way => step.spot.toward(way) is some(next) and links.has((step.spot, next))
    )
    joint = trail_joint(ways.has(:north), ways.has(:east), ways.has(:south), ways.has(:west))
    age = steps.size - 1 - at
    put_on_floor(
      edit frame,
      shown,
      step.spot,
      joint,
      trail_colors[age * trail_colors.size / trail_length],
    )
  }
}

fn draw_room(edit frame: Frame, shown: Room, crumbs: [Spot]) {
  for spot in whole_floor.spots() {
    if shown.has_rug(spot) {
      put_on_floor(edit frame, shown, spot, "░░░", :numbered(131))
    } else if crumbs.has(spot) {
      put_on_floor(edit frame, shown, spot, " ∴ ", :numbered(221))
    } else {
      put_on_floor(edit frame, shown, spot, " · ", :numbered(238))
    }
  }

  for piece in shown.furniture { draw_furniture(edit frame, piece) }
}

fn draw_furniture(edit frame: Frame, piece: Furniture) {
  area = piece.area
  style = Style { color: furniture_color(piece.kind), background: floor_color, reverse: true }
  for spot in area.spots() { put_tile(edit frame, spot, "   ", style) }

  margin = (area.width * tile_width - piece.kind.label.size) / 2
  frame.put(area.column * tile_width + margin, area.row + area.height / 2, piece.kind.label, style)
}

fn put_on_floor(edit frame: Frame, shown: Room, spot: Spot, text: Str, color: Color) {
  background = if shown.has_rug(spot) { rug_color } else { floor_color }
  put_tile(edit frame, spot, text, Style { color, background })
}

fn put_tile(edit frame: Frame, spot: Spot, text: Str, style: Style) {
  frame.put(spot.column * tile_width, spot.row, text, style)
}

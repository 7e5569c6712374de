// Draws a room from above. Everything has a shape of its own, so colors aren't needed to read it.
import extra/tui { Color, Frame, Style }
import ./room { Furniture, Kind, Room, Spot, whole_floor }

const tile_width = 3
pub const width = room.columns * tile_width
pub const height = room.rows

const floor_color: Color = :numbered(234)
const rug_color: Color = :numbered(52)

table furniture_color(kind: Kind) -> Color {
  :sofa or :bed              => :numbered(67)
  :piano                     => :numbered(103)
  :dining or :desk or :shelf => :numbered(137)
  :plant                     => :numbered(71)
  :cat                       => :numbered(173)
}

pub fn draw_room(edit frame: Frame, shown: Room, crumbs: [Spot]) {
  for spot in whole_floor.spots() {
    if shown.has_rug(spot) {
      put_on_floor(edit frame, shown, spot, "░░░", :numbered(131))
    } else if crumbs.has(spot) {
      put_on_floor(edit frame, shown, spot, " ∴ ", :numbered(221))
    } else {
      put_on_floor(edit frame, shown, spot, " · ", :numbered(238))
    }
  }

  for piece in shown.furniture { draw_furniture(edit frame, piece) }
}

fn draw_furniture(edit frame: Frame, piece: Furniture) {
  area = piece.area
  style = Style { color: furniture_color(piece.kind), background: floor_color, reverse: true }
  for spot in area.spots() { put_tile(edit frame, spot, "   ", style) }

  margin = (area.width * tile_width - piece.kind.label.size) / 2
  frame.put(area.column * tile_width + margin, area.row + area.height / 2, piece.kind.label, style)
}

fn put_on_floor(edit frame: Frame, shown: Room, spot: Spot, text: Str, color: Color) {
  background = if shown.has_rug(spot) { rug_color } else { floor_color }
  put_tile(edit frame, spot, text, Style { color, background })
}

fn put_tile(edit frame: Frame, spot: Spot, text: Str, style: Style) {
  frame.put(spot.column * tile_width, spot.row, text, style)
}

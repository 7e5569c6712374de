// Draws a room from above. Everything has a shape of its own, so colors aren't needed to read it.
import extra/term_ui as ui
import extra/tui { Color, Frame, Style }
import ./game { Runs }
import ./look
import ./robot { Step }
import ./room { Furniture, Heading, Kind, Room, Spot, whole_floor }
import ./study { Study }

const tile_width = 3

// The trail goes back this many steps, and fades through these colors.
const trail_length = 30
const trail_colors: [Color; 3] = [:numbered(80), :numbered(37), :numbered(30)]
const ghost_trail_length = 8

const floor_color: Color = :numbered(234)
const rug_color: Color = :numbered(52)
const box_color: Color = :numbered(220)

table furniture_color(kind: Kind) -> Color {
  :sofa or :bed              => :numbered(67)
  :piano                     => :numbered(103)
  :dining or :desk or :shelf => :numbered(137)
  :plant                     => :numbered(71)
  :cat                       => :numbered(173)
}

table vacuum_arrow(heading: Heading) -> Str {
  :north => "▲"
  :east  => "►"
  :south => "▼"
  :west  => "◄"
}

table ghost_arrow(heading: Heading) -> Str {
  :north => "△"
  :east  => "▷"
  :south => "▽"
  :west  => "◁"
}

table trail_joint(north: Bool, east: Bool, south: Bool, west: Bool) -> Str {
  true  | true  | true  | true  => "─┼─"
  true  | true  | true  | false => " ├─"
  true  | true  | false | true  => "─┴─"
  true  | true  | false | false => " ╰─"
  true  | false | true  | true  => "─┤ "
  true  | false | true  | false => " │ "
  true  | false | false | true  => "─╯ "
  true  | false | false | false => " ╵ "
  false | true  | true  | true  => "─┬─"
  false | true  | true  | false => " ╭─"
  false | true  | false | true  => "───"
  false | true  | false | false => " ╶─"
  false | false | true  | true  => "─╮ "
  false | false | true  | false => " ╷ "
  false | false | false | true  => "─╴ "
  false | false | false | false => " · "
}

// `aim` is the tile that the player is holding the box over.
pub fn panel(shown: Study, runs: Runs, aim: Spot?) {
  ui.panel(shown.name, width: :fixed(room.columns * tile_width + 2), () => {
    ui.canvas(height: :fixed(room.rows), (edit frame) => {
      vacuum = runs.vacuum[shown.now]
      draw_room(edit frame, shown.room, vacuum.crumbs_left)
      draw_trail(edit frame, shown.room, runs.vacuum[..shown.now + 1].last_items(trail_length))
      if runs.ghost is some(ghost) and runs.mark is some(mark) {
        for at in max(mark, shown.now - ghost_trail_length)..shown.now {
          put_on_floor(edit frame, shown.room, ghost[at].spot, " ∘ ", look.ghost_color)
        }

        put_tile(edit frame, ghost[mark].spot, " × ", solid(look.wrong.color))
      }

      if shown.box() is some(spot) { put_tile(edit frame, spot, "BOX", solid(box_color)) }
      draw_robots(
        edit frame,
        vacuum,
        runs.ghost.map(ghost => ghost[shown.now]),
        shown.box(),
        runs.mark == shown.now,
      )
      if aim is some(spot) { draw_aim(edit frame, spot) }
    })
  })
}

fn draw_aim(edit frame: Frame, spot: Spot) {
  frame.put(spot.column * tile_width, spot.row, "»", solid(box_color))
  frame.put(spot.column * tile_width + 2, spot.row, "«", solid(box_color))
}

// When the ghost is on one tile with the vacuum or the box, they share its three cells.
fn draw_robots(edit frame: Frame, vacuum: Step, ghost_step: Step?, box: Spot?, is_marked: Bool) {
  (vacuum_style, ghost_style) = (solid(look.vacuum_color), solid(look.ghost_color))
  arrow = vacuum_arrow(vacuum.heading)
  put_tile(edit frame, vacuum.spot, "[{arrow}]", vacuum_style)

  ghost = ghost_step else return
  (column, row) = (ghost.spot.column * tile_width, ghost.spot.row)
  if box == ghost.spot {
    frame.put(column + 1, row, ghost_arrow(ghost.heading), ghost_style)
  } else if ghost.spot != vacuum.spot {
    put_tile(edit frame, ghost.spot, "({ghost_arrow(ghost.heading)})", ghost_style)
  } else if ghost.heading == vacuum.heading {
    frame.put(column, row, "( )", ghost_style)
    frame.put(column + 1, row, arrow, vacuum_style)
  } else {
    frame.put(column, row, "{arrow} ", vacuum_style)
    if is_marked { frame.put(column + 1, row, "×", solid(look.wrong.color)) }
    frame.put(column + 2, row, ghost_arrow(ghost.heading), ghost_style)
  }
}

fn solid(color: Color) -> Style {
  Style { color, background: floor_color, bold: true, reverse: true }
}

fn draw_trail(edit frame: Frame, shown: Room, steps: [Step]) {
  var links = Set<(Spot, Spot)>()
  for at in 1..steps.size {
    links.add((steps[at - 1].spot, steps[at].spot))
    links.add((steps[at].spot, steps[at - 1].spot))
  }

  for at, step in steps {
    ways = Heading.all.filter(
      way => step.spot.toward(way) is some(next) and links.has((step.spot, next))
    )
    joint = trail_joint(ways.has(:north), ways.has(:east), ways.has(:south), ways.has(:west))
    age = steps.size - 1 - at
    put_on_floor(
      edit frame,
      shown,
      step.spot,
      joint,
      trail_colors[age * trail_colors.size / trail_length],
    )
  }
}

fn draw_room(edit frame: Frame, shown: Room, crumbs: [Spot]) {
  for spot in whole_floor.spots() {
    if shown.has_rug(spot) {
      put_on_floor(edit frame, shown, spot, "░░░", :numbered(131))
    } else if crumbs.has(spot) {
      put_on_floor(edit frame, shown, spot, " ∴ ", :numbered(221))
    } else {
      put_on_floor(edit frame, shown, spot, " · ", :numbered(238))
    }
  }

  for piece in shown.furniture { draw_furniture(edit frame, piece) }
}

fn draw_furniture(edit frame: Frame, piece: Furniture) {
  area = piece.area
  style = Style { color: furniture_color(piece.kind), background: floor_color, reverse: true }
  for spot in area.spots() { put_tile(edit frame, spot, "   ", style) }

  margin = (area.width * tile_width - piece.kind.label.size) / 2
  frame.put(area.column * tile_width + margin, area.row + area.height / 2, piece.kind.label, style)
}

fn put_on_floor(edit frame: Frame, shown: Room, spot: Spot, text: Str, color: Color) {
  background = if shown.has_rug(spot) { rug_color } else { floor_color }
  put_tile(edit frame, spot, text, Style { color, background })
}

fn put_tile(edit frame: Frame, spot: Spot, text: Str, style: Style) {
  frame.put(spot.column * tile_width, spot.row, text, style)
}

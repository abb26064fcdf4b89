// Draws the room from above. Lines are made of Braille dots, which are about square, since a cell
// has two across and four down.
import vectors { vec2 }
import extra/tui { Frame, Style }
import ./cuts
import ./framing { Framing, Span, frame_width }
import ./geometry { Edge, Heading, Vector, direction, rounded }
import ./looks
import ./plan { Item, Plan, Room }
import ./rays
import ./review { Review }
import ./scene { Scene }
import ./shots { Shot }

const arrows = ["↑", "↗", "→", "↘", "↓", "↙", "←", "↖"]
const blank_braille = 0x2800
const dot_bits: [[u8; 2]; 4] = [[0x01, 0x08], [0x02, 0x10], [0x04, 0x20], [0x40, 0x80]]

data Cell { dots: u8 = 0, style: Style = Style {} }

// `margin` is the number of dots to the left of the room. `cells` is keyed by column and row.
type Paper { room: Room, dot_size: F64, margin: Int, cells: Map<(Int, Int), Cell> }

pub fn draw(edit frame: Frame, found: Review, selected: Size?) {
  if frame.columns == 0 or frame.rows == 0 { return }

  layout = found.layout
  shapes = Scene.of(layout)
  var paper = Paper.new(layout.room, frame.columns, frame.rows)
  paper.draw_speaker_lines(found)

  // To keep the sketch clear, selecting a camera hides the edges of the other shots, and the path
  // of a reflection is drawn only if the selection has a part in it.
  is_focused = found.shots.any(shot => selected == shot.camera)
  for shot in found.shots {
    view = Framing.new(layout.items[shot.camera].at, layout.items[shot.camera].heading, shot.optics)
    if not is_focused or selected == shot.camera { paper.draw_frame_edges(shapes, view, shot) }
    for seen in shot.equipment {
      if seen.mirror is some(mirror)
          and selected is some(index)
          and [shot.camera, mirror, seen.item].has(index) {
        paper.draw_bounce(
          shapes,
          view,
          shot.pieces.filter(piece => piece.shows(seen)),
          layout.items[seen.item],
        )
      }
    }
  }

  paper.draw_shapes(layout, shapes)
  paper.print(edit frame)

  for item in layout.items { paper.label(edit frame, item, is_selected: false) }
  for item in layout.items { paper.arrow(edit frame, item) }
  if selected is some(index) {
    paper.label(edit frame, layout.items[index], is_selected: true)
    paper.arrow(edit frame, layout.items[index])
  }
}

fn Paper.new(room: Room, columns: Size, rows: Size) -> Paper {
  dot_size = max(F64(room.width) / F64(columns * 2 - 1), F64(room.depth) / F64(rows * 4 - 1))
  spare_dots = columns * 2 - 1 - rounded(F64(room.width) / dot_size)
  Paper { room, dot_size, margin: spare_dots / 4 * 2, cells: Map() }
}

fn Paper.draw_speaker_lines(edit self, found: Review) {
  items = found.layout.items
  for pair in cuts.speaker_pairs(items) {
    from = items[pair.first].at.vector()
    along = (items[pair.second].at.vector() - from).normalize() else continue
    beyond = along.scale(F64(@room.width + @room.depth))
    color: tui.Color = if found.cuts.any(cut => cut.crossed.has(pair)) { :red } else { :green }
    @line(from - beyond, from + beyond, Style { color }, spacing: 2.0)
  }
}

fn Paper.draw_frame_edges(edit self, shapes: Scene, view: Framing, shot: Shot) {
  for side in [0, frame_width] {
    end = sight_end(shapes, view, Span { left: side, right: side }) else continue
    @line(view.eye.vector(), end, Style { color: looks.color(:camera(shot.optics)), dim: true })
  }
}

// `pieces` are the parts of the picture in which one mirror shows the item.
fn Paper.draw_bounce(edit self, shapes: Scene, view: Framing, pieces: [shots.Piece], item: Item) {
  bounce = sight_end(shapes, view, pieces[pieces.size / 2].span) else panic("it ends on a mirror")
  style = Style { color: looks.color(item.kind) }
  @line(view.eye.vector(), bounce, style, spacing: 2.0)
  @line(item.at.vector(), bounce, style, spacing: 2.0)
}

fn sight_end(shapes: Scene, view: Framing, span: Span) -> Vector? {
  aim = view.aim(span)
  edge = (try rays.direct(shapes, view.eye, aim).barrier).edge
  (step, along) = (vec2(F64(aim.x), F64(aim.y)), edge.to.vector() - edge.from.vector())
  view.eye.vector()
    + step.scale((edge.from.vector() - view.eye.vector()).cross(along) / step.cross(along))
}

fn Paper.draw_shapes(edit self, layout: Plan, shapes: Scene) {
  for body in shapes.bodies {
    for edge in body.outline {
      @edge(edge, Style { color: looks.color(layout.items[body.item].kind) })
    }
  }

  for barrier in shapes.barriers {
    if barrier.surface is :mirror(index) {
      // It's drawn twice as thick, so that it shows on a wall even without color.
      mirror = layout.items[index]
      (style, ahead) =
        (Style { color: looks.color(mirror.kind) }, direction(mirror.heading).scale(@dot_size))
      @edge(barrier.edge, style)
      @line(barrier.edge.from.vector() + ahead, barrier.edge.to.vector() + ahead, style)
    } else {
      @edge(barrier.edge, Style {})
    }
  }
}

fn Paper.edge(edit self, edge: Edge, style: Style) {
  @line(edge.from.vector(), edge.to.vector(), style)
}

fn Paper.line(edit self, from: Vector, to: Vector, style: Style, spacing: F64 = 1.0) {
  along = to - from
  steps = max(rounded((max(along.x.abs(), along.y.abs()) / @dot_size / spacing).ceil()), 1)
  for step in 0..=steps { @plot(from + along.scale(F64(step) / F64(steps)), style) }
}

// A cell has one style, so a dot in another replaces what was there.
fn Paper.plot(edit self, point: Vector, style: Style) {
  if not (0.0 <= point.x <= F64(@room.width) and 0.0 <= point.y <= F64(@room.depth)) { return }

  (x, y) = @dot_at(point)
  edit cell = @cells.get_or_insert((x / 2, y / 4), Cell {})
  if cell.style != style { cell = Cell { style } }
  cell.dots |= dot_bits[y % 4][x % 2]
}

fn Paper.dot_at(self, point: Vector) -> (Int, Int) {
  (@margin + rounded(point.x / @dot_size), rounded(point.y / @dot_size))
}

fn Paper.cell_at(self, point: Vector) -> (Int, Int) {
  (x, y) = @dot_at(point)
  (x.floor_div(2), y.floor_div(4))
}

fn Paper.print(self, edit frame: Frame) {
  for (column, row), cell in @cells {
    glyph = Char.of(blank_braille + u32(cell.dots)) else panic("Braille has all 256 patterns")
    frame.put(column, row, "{glyph}", cell.style)
  }
}

fn arrow_for(heading: Heading) -> Str { arrows[geometry.octant(heading)] }

fn Paper.arrow(self, edit frame: Frame, item: Item) {
  if scene.radius(item.kind) is none { return }
  (column, row) = @cell_at(item.at.vector())
  frame.put(column, row, arrow_for(item.heading), Style {
    color: looks.color(item.kind),
    bold: true,
  })
}

// A label goes below a body, and in front of a wall or a mirror. It's moved to stay in view.
fn Paper.label(self, edit frame: Frame, item: Item, is_selected: Bool) {
  text = looks.tag(item) + if item.kind is :mirror(_) { arrow_for(item.heading) } else { "" }
  width = tui.display_width(text)
  var (column, row) = @cell_at(item.at.vector())
  if scene.radius(item.kind) is some(radius) {
    reach = direction(180).scale(F64(radius))
    below = @cell_at(item.at.vector() + reach).1 + 1
    row = if below < frame.rows { below } else { @cell_at(item.at.vector() - reach).1 - 1 }
  } else {
    column += rounded(direction(item.heading).x * F64(width / 2 + 2))
    row += rounded(direction(item.heading).y)
  }

  style = Style { color: looks.color(item.kind), bold: true, reverse: is_selected }
  frame.put(
    max(min(column - width / 2, frame.columns - width), 0),
    row.clamp(0, frame.rows - 1),
    text,
    style,
  )
}

// Draws one camera's picture as a frame of film: equipment along the top, people below it, and the
// walls and mirrors behind them in the lower border. A reflection is shaded, and not solid.
import extra/tui { Frame, Style }
import ./framing { Span, frame_width }
import ./looks
import ./plan { Item }
import ./scene { Surface }
import ./shots { Shot, Sighting }
import ./wording

pub const height = 4

pub fn draw(edit frame: Frame, items: [Item], shot: Shot, is_selected: Bool) {
  width = frame.columns - 2
  if width < 1 { return }

  border = if is_selected {
    Style { color: looks.color(:camera(shot.optics)) }
  } else {
    looks.muted
  }

  frame.put(0, 0, "┌{"─".repeat(width)}┐", border)
  for row in 1..=2 { frame.put(0, row, "│{" ".repeat(width)}│", border) }
  frame.put(0, 3, "└{"─".repeat(width)}┘", border)

  title = tui.truncate(" {items[shot.camera].name}: {wording.lens(shot.optics)} ", width)
  frame.put(1, 0, title, Style {
    color: looks.color(:camera(shot.optics)),
    bold: true,
    reverse: is_selected,
  })

  draw_row(edit frame, 1, width, items, shot, shot.equipment)
  draw_row(edit frame, 2, width, items, shot, shot.subjects)
  draw_backdrop(edit frame, 3, width, items, shot)
}

fn draw_row(
  edit frame: Frame,
  row: Int,
  width: Size,
  items: [Item],
  shot: Shot,
  found: [Sighting],
) {
  // The furthest is painted first, so that nearer ones cover it.
  var cells = List<Sighting?>()
  cells.grow_to(width, none)
  for seen in found.sorted_by(seen => -shot.sight_line(items, seen.glimpse()).length()) {
    for piece in shot.pieces {
      if piece.shows(seen) { paint(edit cells, piece.span, seen) }
    }
  }

  each_run(cells, (column, size, seen) => {
    item = items[seen.item]
    style = Style { color: looks.color(item.kind) }
    frame.put(column, row, (if seen.mirror is none { "█" } else { "░" }).repeat(size), style)

    gaze = if item.kind.is_person() { shot.gaze(items, seen).mark } else { "" }
    label = fitted([looks.tag(item) + gaze, looks.initial(item) + gaze, looks.initial(item)], size)
    put_centered(edit frame, column, row, size, label, Style {
      ..style,
      reverse: seen.mirror is none,
    })
  })
}

fn draw_backdrop(edit frame: Frame, row: Int, width: Size, items: [Item], shot: Shot) {
  var cells = List<Surface?>()
  cells.grow_to(width, none)
  for piece in shot.pieces {
    if piece.backdrop is some(surface) and surface is not :outer_wall {
      paint(edit cells, piece.span, surface)
    }
  }

  each_run(cells, (column, size, surface) => {
    if surface is :wall(index) | :mirror(index) {
      style = Style { color: looks.color(items[index].kind) }
      frame.put(column, row, (if surface is :wall(_) { "▄" } else { "═" }).repeat(size), style)
      put_centered(edit frame, column, row, size, fitted([looks.tag(items[index])], size), style)
    }
  })
}

// Even the thinnest span gets a cell.
fn paint<T: Plain>(edit cells: List<T?>, span: Span, value: T) {
  width = cells.size
  for at in span.left * width / frame_width..(span.right * width).ceil_div(frame_width) {
    cells[at] = value
  }
}

// Calls `visit` with the column, the size and the value of each run of equal cells.
fn each_run<T: Plain + Equal>(cells: [T?], visit: fn(Int, Size, T)) {
  var start = 0
  for end in 1..=cells.size {
    if end < cells.size and cells[end] == cells[start] { continue }
    if cells[start] is some(value) { visit(start + 1, end - start, value) }
    start = end
  }
}

// Returns the first label that fits, if any does.
fn fitted(labels: [Text], size: Size) -> Text {
  labels.first_where(label => tui.display_width(label) <= size) else ""
}

fn put_centered(edit frame: Frame, column: Int, row: Int, size: Size, label: Str, style: Style) {
  frame.put(column + (size - tui.display_width(label)) / 2, row, label, style)
}

// What each camera's picture contains.
//
// The picture is cut at every landmark of the scene. Nothing changes within a piece, so one ray
// for each finds even a sliver that shows through a gap.
import ./framing { Column, Framing, Span, frame_width }
import ./geometry { Vector }
import ./plan { Item, Lens, Plan }
import ./rays
import ./scene { Scene, Surface }

// A piece of the picture, the items in it, and what's behind them.
pub data Piece { span: Span, direct: List<Size>, backdrop: Surface? }

// An item in the picture. `span` runs from its leftmost visible point to its rightmost.
pub data Sighting { item: Size, span: Span }

// Each list runs from left to right. `camera` and the items are indexes into the plan's items.
pub data Shot {
  camera: Size,
  lens: Lens,
  pieces: List<Piece>,
  subjects: List<Sighting>,
  equipment: List<Sighting>,
}

pub fn all(layout: Plan) -> List<Shot> {
  shapes = Scene.of(layout)
  landmarks = shapes.landmarks()
  var found = List<Shot>()
  for camera, item in layout.items {
    :camera(lens) = item.kind else continue
    frame = Framing.new(item.at, item.heading, lens)
    pieces = spans_between(frame, landmarks).map(span => piece_at(shapes, camera, frame, span))
    found.push(Shot {
      camera,
      lens,
      subjects: subjects(layout.items, pieces),
      equipment: equipment(layout.items, pieces),
      pieces,
    })
  }

  found
}

fn spans_between(frame: Framing, landmarks: [Vector]) -> List<Span> {
  var columns: List<Column> = [0, frame_width]
  columns.append(landmarks.filter_map(point => frame.column_of(point)))
  columns.sort()
  columns.dedup()
  List.filled_by(columns.size - 1, i => Span { left: columns[i], right: columns[i + 1] })
}

fn piece_at(shapes: Scene, camera: Size, frame: Framing, span: Span) -> Piece {
  leg = rays.direct(shapes, frame.eye, frame.aim(span))
  Piece { span, direct: leg.items.filter(item => item != camera), backdrop: leg.barrier?.surface }
}

fn subjects(items: [Item], pieces: [Piece]) -> List<Sighting> {
  left_to_right(sightings(pieces).filter(seen => items[seen.item].kind.is_person()))
}

fn equipment(items: [Item], pieces: [Piece]) -> List<Sighting> {
  left_to_right(sightings(pieces).filter(seen => items[seen.item].kind.is_equipment()))
}

fn sightings(pieces: [Piece]) -> List<Sighting> {
  var found = List<Sighting>()
  for piece in pieces {
    for item in piece.direct { widen(edit found, Sighting { item, span: piece.span }) }
  }

  found
}

// Joins `next` to the sighting that it continues, if there is one.
fn widen(edit found: List<Sighting>, next: Sighting) {
  if found.find_where(seen => seen.item == next.item) is some(at) {
    found[at].span.right = next.span.right
  } else {
    found.push(next)
  }
}

fn left_to_right(found: [Sighting]) -> List<Sighting> {
  found.sorted_by(seen => seen.span.left + seen.span.right)
}

// What each camera's picture contains.
//
// The picture is cut at every landmark of the scene, and at its image in each mirror. Nothing
// changes within a piece, so one ray for each finds even a sliver that shows through a gap.
import ./framing { Column, Framing, Span, frame_width }
import ./geometry { Edge, Point, Vector }
import ./plan { Item, Optics, Plan }
import ./rays { Aim, Reflection }
import ./scene { Barrier, Scene, Surface }

part shot_rules

// A piece of the picture, the items in it, and what's behind them.
pub data Piece { span: Span, direct: List<Size>, backdrop: Surface?, reflection: Reflection? }

// An item as one line of sight meets it, directly or in one mirror.
pub data Glimpse { item: Size, mirror: Size? }

// All that the picture has of an item, directly or in one mirror. `span` runs from its leftmost
// visible point to its rightmost.
pub data Sighting { item: Size, mirror: Size?, span: Span }

pub fn Sighting.glimpse(self) -> Glimpse { Glimpse { item: @item, mirror: @mirror } }

// Each list runs from left to right. `camera` and the items are indexes into the plan's items.
pub data Shot {
  camera: Size,
  optics: Optics,
  pieces: List<Piece>,
  subjects: List<Sighting>,
  equipment: List<Sighting>,
}

// Which way someone looks, in the picture.
pub table Gaze | words: Str            | mark: Str {
  left         | "looks left"          | "←"
  right        | "looks right"         | "→"
  at_lens      | "looks into the lens" | "•"
  away         | "is seen from behind" | "↑"
}

// Someone who faces less than 3° off the line of sight looks to neither side. This is a hair under
// that, so that rounding doesn't decide for a turn of exactly 3°.
const straight_gaze = 3.0 - 1e-9

pub fn Piece.shows(self, seen: Sighting) -> Bool {
  mirror = seen.mirror else return @direct.has(seen.item)
  @reflection is some(image) and image.mirror == mirror and image.items.has(seen.item)
}

// Returns the mirrors in which the item shows, in the order in which they were added.
pub fn Shot.mirrors_showing(self, item: Size) -> List<Size> {
  claim every mirror: Size { result.has(mirror) == is_pictured(@pieces, item, mirror) }
  claim every i in 1..result.size { result[i - 1] < result[i] }

  var mirrors = List<Size>()
  for piece in @pieces {
    if piece.reflection is some(image) and image.items.has(item) { mirrors.push(image.mirror) }
  }

  mirrors.sort()
  mirrors.dedup()
  mirrors
}

// Returns the vector to the item from the camera, or for a reflection from the camera's image.
pub fn Shot.sight_line(self, items: [Item], seen: Glimpse) -> Vector {
  var eye = items[@camera].at.vector()
  if seen.mirror is some(mirror) {
    eye = scene.glass_of(items[mirror]).traced_edge().line().image_of(eye)
  }

  items[seen.item].at.vector() - eye
}

pub fn Shot.gaze(self, items: [Item], seen: Sighting) -> Gaze {
  sight = @sight_line(items, seen.glimpse())
  facing = geometry.direction(items[seen.item].heading)
  if sight.length_squared() == 0.0 { return :away }

  degrees = sight.cross(facing).atan2(sight.dot(facing)).to_degrees()
  if degrees.abs() < straight_gaze { return :away }
  if degrees.abs() > 180.0 - straight_gaze { return :at_lens }

  // A mirror swaps left and right.
  if (degrees > 0.0) == (seen.mirror is none) { :right } else { :left }
}

pub fn all(layout: Plan) -> List<Shot> {
  claim every shot in result { hides_what_walls_hide(layout.items, Scene.of(layout), shot) }
  claim every shot in result { has_everyone(layout.items, shot.pieces, shot.subjects) }
  claim every shot in result { has_all_equipment(layout.items, shot.pieces, shot.equipment) }
  claim every shot in result { are_true_subjects(layout.items, shot.pieces, shot.subjects) }
  claim every shot in result { is_true_equipment(layout.items, shot.pieces, shot.equipment) }
  claim every shot in result {
    is_each_once(shot.subjects) and is_left_to_right(shot.subjects)
  }

  claim is_one_per_camera(layout.items, result)
  claim every shot in result { is_true_picture(layout.items, Scene.of(layout), shot) }

  shapes = Scene.of(layout)
  landmarks = shapes.landmarks()
  var found = List<Shot>()
  for camera, item in layout.items {
    if item.kind is :camera(optics) {
      found.push(shoot(layout.items, shapes, landmarks, camera, optics))
    }
  }

  found
}

fn shoot(items: [Item], shapes: Scene, landmarks: [Vector], camera: Size, optics: Optics) -> Shot {
  require camera < items.size

  claim result.camera == camera and result.optics == optics
  claim hides_what_walls_hide(items, shapes, result)
  claim is_each_once(result.subjects) and is_left_to_right(result.subjects)
  claim has_everyone(items, result.pieces, result.subjects)
  claim has_all_equipment(items, result.pieces, result.equipment)
  claim are_true_subjects(items, result.pieces, result.subjects)
  claim is_true_equipment(items, result.pieces, result.equipment)
  claim is_true_picture(items, shapes, result)

  frame = Framing.new(items[camera].at, items[camera].heading, optics)
  spans = spans_between(shapes, frame, landmarks)
  pieces = spans.map(span => piece_at(shapes, camera, frame, span))
  prove pieces.map(piece => piece.span) == spans
  Shot {
    camera,
    optics,
    subjects: subjects(items, pieces),
    equipment: equipment(items, pieces),
    pieces,
  }
}

fn spans_between(shapes: Scene, frame: Framing, landmarks: [Vector]) -> List<Span> {
  claim fill_frame(result)

  var columns: List<Column> = [0, frame_width]
  columns.append(landmarks.filter_map(point => frame.column_of(point)))
  for barrier in shapes.barriers {
    if barrier.mirror_facing(frame.eye) is none { continue }
    glass = barrier.edge.line()
    for point in landmarks {
      image = glass.image_of(point)
      if is_toward(frame.eye, barrier.edge, image) and frame.column_of(image) is some(column) {
        columns.push(column)
      }
    }
  }

  columns.sort()
  columns.dedup()
  List.filled_by(columns.size - 1, i => Span { left: columns[i], right: columns[i + 1] })
}

// Whether, seen from `eye`, the point is between the ends of a mirror that faces it.
fn is_toward(eye: Point, mirror: Edge, point: Vector) -> Bool {
  sight = point - eye.vector()
  sight.cross(mirror.to.vector() - eye.vector())
    <= 0.0
    <= sight.cross(mirror.from.vector() - eye.vector())
}

fn piece_at(shapes: Scene, camera: Size, frame: Framing, span: Span) -> Piece {
  claim every item in result.direct { rays.is_exposed(shapes, frame.eye, item) }
  claim result.span == span
  claim is_true_piece(shapes, camera, frame.eye, frame.aim(span), result)

  sight = rays.look(shapes, frame.eye, frame.aim(span))
  Piece {
    span,
    // A camera sees itself only in a mirror.
    direct: sight.direct.items.filter(item => item != camera),
    backdrop: sight.direct.barrier?.surface,
    reflection: sight.reflection(),
  }
}

fn subjects(items: [Item], pieces: [Piece]) -> List<Sighting> {
  claim is_each_once(result) and is_left_to_right(result)
  claim every seen in result { is_pictured(pieces, seen.item, seen.mirror) }

  claim has_everyone(items, pieces, result)
  claim are_true_subjects(items, pieces, result)

  all_seen = sightings(pieces)
  var found = List<Sighting>()
  for index, item in items {
    invariant every seen in found {
      seen.item < index and is_pictured(pieces, seen.item, seen.mirror)
    }

    if item.kind.is_person() and main_sighting(all_seen, index) is some(seen) { found.push(seen) }
  }

  left_to_right(found)
}

// Someone who shows several times is placed where they're seen directly, or else in the mirror
// that's furthest to the left.
fn main_sighting(found: [Sighting], item: Size) -> Sighting? {
  if found.first_where(seen => seen.item == item and seen.mirror is none) is some(direct) {
    return direct
  }

  found.first_where(seen => seen.item == item)
}

fn equipment(items: [Item], pieces: [Piece]) -> List<Sighting> {
  claim every seen in result { is_pictured(pieces, seen.item, seen.mirror) }

  claim has_all_equipment(items, pieces, result)
  claim is_true_equipment(items, pieces, result)

  left_to_right(sightings(pieces).filter(seen => items[seen.item].kind.is_equipment()))
}

fn sightings(pieces: [Piece]) -> List<Sighting> {
  claim every item: Size, mirror: Size? {
    is_listed(result, item, mirror) == is_pictured(pieces, item, mirror)
  }

  claim every seen in result { is_in_place(pieces, seen) }

  var found = List<Sighting>()
  for at, piece in pieces {
    invariant has_no_repeats(found)
    invariant every item: Size, mirror: Size? {
      listed_span(found, item, mirror) == extent(pieces[..at], item, mirror)
    }

    widen_all(edit found, piece.direct, none, piece.span)
    if piece.reflection is some(image) {
      widen_all(edit found, image.items, image.mirror, piece.span)
    }
  }

  found
}

fn widen_all(edit found: List<Sighting>, items: [Size], via: Size?, span: Span) {
  proved require has_no_repeats(found)
  claim has_no_repeats(found)
  claim every item: Size, mirror: Size? {
    listed_span(found, item, mirror)
      == if mirror == via and items.has(item) {
        joined(listed_span(old found, item, mirror), span)
      } else {
        listed_span(old found, item, mirror)
      }
  }

  claim every item: Size, mirror: Size? {
    is_listed(found, item, mirror)
      == (is_listed(old found, item, mirror) or mirror == via and items.has(item))
  }

  for next in items {
    widen(edit found, Sighting { item: next, mirror: via, span })
  }
}

// Joins `next` to the sighting that it continues, if there is one.
fn widen(edit found: List<Sighting>, next: Sighting) {
  proved require has_no_repeats(found)
  claim has_no_repeats(found)
  claim every item: Size, mirror: Size? {
    listed_span(found, item, mirror)
      == if item == next.item and mirror == next.mirror {
        joined(listed_span(old found, item, mirror), next.span)
      } else {
        listed_span(old found, item, mirror)
      }
  }

  claim every item: Size, mirror: Size? {
    is_listed(found, item, mirror)
      == (is_listed(old found, item, mirror) or item == next.item and mirror == next.mirror)
  }

  if found.find_where(seen => seen.item == next.item and seen.mirror == next.mirror) is some(at) {
    found[at].span.right = next.span.right
  } else {
    found.push(next)
  }
}

fn left_to_right(found: [Sighting]) -> List<Sighting> {
  found.sorted_by(seen => seen.span.left + seen.span.right)
}

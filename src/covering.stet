// Who's in front of whom in a shot.
import ./framing { Framing, Span }
import ./geometry { Edge, Vector, rounded }
import ./plan { Item }
import ./rays { Aim }
import ./scene { Scene }
import ./shots { Piece, Reflection, Shot, Sighting }

// Returns the foremost of the people who cover the subject's middle. If that isn't in the picture,
// it goes by the middle of what shows. It may be the reflection of someone who's listed elsewhere.
pub fn blocker(items: [Item], shapes: Scene, shot: Shot, subject: Sighting) -> Sighting? {
  piece = at_own_middle(items, shapes, shot, subject) else at_visible_middle(shot, subject)
  var there = piece.direct.map(item => Sighting { item, mirror: none, span: piece.span })
  if piece.reflection is some(image) {
    there.append(image.items.map(item => Sighting { item, mirror: image.mirror, span: piece.span }))
  }

  there.retain(seen => items[seen.item].kind.is_person())
  foremost = try there.min_by(seen => depth(items, shot, seen))
  if depth(items, shot, foremost) < depth(items, shot, subject) { foremost } else { none }
}

// Returns what's on the line of sight to the subject's middle, or none if the frame, a wall or the
// mirror's edge cuts that off. It traces that very line, so the lens has no say in what's found.
fn at_own_middle(items: [Item], shapes: Scene, shot: Shot, subject: Sighting) -> Piece? {
  (camera, middle) = (items[shot.camera], items[subject.item].at)
  eye = camera.at.vector()
  glass = subject.mirror.map(mirror => scene.glass_of(items[mirror]).traced_edge().line())
  apparent = glass?.image_of(middle.vector()) else middle.vector()
  column = try Framing.new(camera.at, camera.heading, shot.optics).column_of(apparent)

  aim = Aim.along(apparent - eye)
  leg = rays.direct(shapes, camera.at, aim)
  end = try leg.barrier
  var reflection: Reflection? = none
  if subject.mirror is some(mirror) {
    if end.mirror_facing(camera.at) != mirror or end.edge.separates(camera.at, middle) {
      return none
    }

    onward = rays.reflected(shapes, camera.at, aim, end.edge)
    if is_between((try onward.barrier).edge, end.edge.line().image_of(eye), middle.vector()) {
      return none
    }

    reflection = Reflection { mirror, items: onward.items }
  } else if end.edge.separates(camera.at, middle) {
    return none
  }

  span = Span { left: column, right: column }
  Piece { span, direct: leg.items, backdrop: end.surface, reflection }
}

// Whether the points are on opposite sides of the edge's line.
fn is_between(edge: Edge, point: Vector, other: Vector) -> Bool {
  along = edge.to.vector() - edge.from.vector()
  along.cross(point - edge.from.vector()) * along.cross(other - edge.from.vector()) < 0.0
}

// Returns the piece at the middle of what shows, or if a wall hides that, the nearest that shows.
fn at_visible_middle(shot: Shot, subject: Sighting) -> Piece {
  middle = (subject.span.left + subject.span.right) / 2
  showing = shot.pieces.filter(piece => piece.shows(subject))
  showing.min_by(next => max(next.span.left - middle, middle - next.span.right))
    else panic("a subject is in the picture")
}

// Whatever is on this side of a mirror is in front of all that's in it.
fn depth(items: [Item], shot: Shot, seen: Sighting) -> (Bool, Int) {
  (seen.mirror is not none, rounded(shot.sight_line(items, seen).length()))
}

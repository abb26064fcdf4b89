// Who's in front of whom in a shot.
import ./framing { Framing }
import ./geometry { rounded }
import ./plan { Item }
import ./rays { Aim, Reflection }
import ./scene { Scene }
import ./shots { Glimpse, Shot, Sighting }

// Returns the foremost of the people who cover the subject's middle. If that isn't in the picture,
// it goes by the middle of what shows. It may be the reflection of someone who's listed elsewhere.
pub fn blocker(items: [Item], shapes: Scene, shot: Shot, subject: Sighting) -> Glimpse? {
  there = at_own_middle(items, shapes, shot, subject) else at_visible_middle(shot, subject)
  people = there.filter(seen => items[seen.item].kind.is_person())
  foremost = try people.min_by(seen => depth(items, shot, seen))
  if depth(items, shot, foremost) < depth(items, shot, subject.glimpse()) { foremost } else { none }
}

// Returns what's on the line of sight to the subject's middle, or none if the frame, a wall or the
// mirror's edge cuts that off. It traces that very line, so the lens has no say in what's found.
fn at_own_middle(items: [Item], shapes: Scene, shot: Shot, subject: Sighting) -> List<Glimpse>? {
  aim = try aim_at_middle(items, shot, subject)
  sight = rays.look(shapes, items[shot.camera].at, aim, follows_mirror: subject.mirror is not none)
  if not sight.gets_to(items[subject.item].at, subject.mirror) { return none }
  glimpses(sight.direct.items, sight.reflection())
}

// Returns none if the middle is out of frame.
fn aim_at_middle(items: [Item], shot: Shot, subject: Sighting) -> Aim? {
  var middle = items[subject.item].at.vector()
  if subject.mirror is some(mirror) {
    middle = scene.glass_of(items[mirror]).traced_edge().line().image_of(middle)
  }

  camera = items[shot.camera]
  _ = try Framing.new(camera.at, camera.heading, shot.optics).column_of(middle)
  Aim.along(middle - camera.at.vector())
}

// Returns what's at the middle of what shows, or if a wall hides that, at the nearest that shows.
fn at_visible_middle(shot: Shot, subject: Sighting) -> List<Glimpse> {
  middle = (subject.span.left + subject.span.right) / 2
  showing = shot.pieces.filter(piece => piece.shows(subject))
  nearest = showing.min_by(next => max(next.span.left - middle, middle - next.span.right))
    else panic("a subject is in the picture")
  glimpses(nearest.direct, nearest.reflection)
}

fn glimpses(direct: [Size], reflection: Reflection?) -> List<Glimpse> {
  near = direct.map(item => Glimpse { item, mirror: none })
  image = reflection else return near
  near + image.items.map(item => Glimpse { item, mirror: image.mirror })
}

// Whatever is on this side of a mirror is in front of all that's in it.
fn depth(items: [Item], shot: Shot, seen: Glimpse) -> (Bool, Int) {
  (seen.mirror is not none, rounded(shot.sight_line(items, seen).length()))
}

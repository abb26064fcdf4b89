// Two shots of a speaker jump if they're too much alike, both in angle and in size.
import ./geometry { rounded }
import ./plan { Item }
import ./shots { Shot, Sighting }
import ./sizes

// `degrees` is how far apart the cameras are, rounded down.
pub data Jump { speaker: Size, degrees: Int }

// Cameras that are this many degrees apart never jump.
const enough_degrees = 30

// Returns them in the order in which the speakers were added.
pub fn between(items: [Item], shot: Shot, other: Shot) -> List<Jump> {
  var found = List<Jump>()
  for speaker, item in items {
    if item.kind is not :speaker { continue }
    seen = shot.subjects.first_where(next => next.item == speaker) else continue
    again = other.subjects.first_where(next => next.item == speaker) else continue
    if seen.mirror != again.mirror { continue }

    width = sizes.measure(items, shot, seen).width
    if not are_alike(width, sizes.measure(items, other, again).width) { continue }

    degrees = degrees_apart(items, shot, seen, other, again)
    if degrees < enough_degrees { found.push(Jump { speaker, degrees }) }
  }

  found
}

// Whether the larger is less than one and a half times the smaller.
fn are_alike(width: Size, other: Size) -> Bool { 2 * max(width, other) < 3 * min(width, other) }

// The angle between the cameras as the speaker sees them, rounded down. In a mirror, the speaker
// sees the cameras' images at the same angle as the speaker's image sees the cameras.
fn degrees_apart(items: [Item], shot: Shot, seen: Sighting, other: Shot, again: Sighting) -> Int {
  (sight, other_sight) = (shot.sight_line(items, seen), other.sight_line(items, again))
  rounded(sight.cross(other_sight).abs().atan2(sight.dot(other_sight)).to_degrees().floor())
}

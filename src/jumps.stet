// Two shots of a speaker jump if they're too much alike, both in angle and in size.
import ./geometry { rounded }
import ./plan { Item }
import ./reversals { Reversals }
import ./shots { Shot, Sighting }
import ./sizes

// `degrees` is how far apart the cameras are, rounded down.
pub data Jump { speaker: Size, degrees: Int }

// Cameras that are this many degrees apart never jump.
const enough_degrees = 30

// Leaves out those who are `reversed`, since a verdict names each speaker once.
pub fn between(items: [Item], shot: Shot, other: Shot, reversed: Reversals) -> List<Jump> {
  proved require shots.is_each_once(shot.subjects) and shots.is_each_once(other.subjects)
  claim every speaker: Size {
    names(result, speaker)
      == (is_jump_cut(items, shot, other, speaker) and not reversed.has(speaker))
  }

  // They're in the order in which the speakers were added.
  claim every i in 1..result.size { result[i - 1].speaker < result[i].speaker }

  var found = List<Jump>()
  for speaker in 0..items.size {
    invariant every done: Size {
      names(found, done)
        == (done < speaker and is_jump_cut(items, shot, other, done) and not reversed.has(done))
    }

    if reversed.has(speaker) { continue }
    if jump_on(items, shot, other, speaker) is some(jump) { found.push(jump) }
  }

  found
}

fn jump_on(items: [Item], shot: Shot, other: Shot, speaker: Size) -> Jump? {
  proved require shots.is_each_once(shot.subjects) and shots.is_each_once(other.subjects)
  claim (result is not none) == is_jump_cut(items, shot, other, speaker)

  if items[speaker].kind is not :speaker { return none }
  seen = try shot.subjects.first_where(next => next.item == speaker)
  again = try other.subjects.first_where(next => next.item == speaker)
  if seen.mirror != again.mirror { return none }

  width = sizes.measure(items, shot, seen).width
  if not are_alike(width, sizes.measure(items, other, again).width) { return none }

  degrees = degrees_apart(items, shot, seen, other, again)
  if degrees < enough_degrees { Jump { speaker, degrees } } else { none }
}

// Whether the larger is less than one and a half times the smaller.
fn are_alike(width: Size, other: Size) -> Bool { 2 * max(width, other) < 3 * min(width, other) }

// The angle between the cameras as the speaker sees them, rounded down. In a mirror, the speaker
// sees the cameras' images at the same angle as the speaker's image sees the cameras.
fn degrees_apart(items: [Item], shot: Shot, seen: Sighting, other: Shot, again: Sighting) -> Int {
  sight = shot.sight_line(items, seen.glimpse())
  other_sight = other.sight_line(items, again.glimpse())
  rounded(sight.cross(other_sight).abs().atan2(sight.dot(other_sight)).to_degrees().floor())
}

pub spec fn names(found: [Jump], speaker: Size) -> Bool {
  any jump in found { jump.speaker == speaker }
}

// The harm: both shots list a speaker by the same way, from less than 30° apart, and neither width
// is as much as one and a half times the other.
pub spec fn is_jump_cut(items: [Item], shot: Shot, other: Shot, speaker: Size) -> Bool {
  items.get(speaker)?.kind == :speaker and are_too_alike(items, shot, other, speaker)
}

spec fn are_too_alike(items: [Item], shot: Shot, other: Shot, speaker: Size) -> Bool {
  opaque
  any seen in shot.subjects {
    any again in other.subjects {
      seen.item == speaker
        and again.item == speaker
        and seen.mirror == again.mirror
        and degrees_apart(items, shot, seen, other, again) < 30
        and 2 * sizes.measure(items, shot, seen).width
          < 3 * sizes.measure(items, other, again).width
        and 2 * sizes.measure(items, other, again).width
          < 3 * sizes.measure(items, shot, seen).width
    }
  }
}

// Compares shots with a slow model that bounces a ray of light for each sampled column. It takes
// the shapes from the scene, and shares no other code with the program.
import vectors { vec2 }
import ./geometry { Edge, Vector }
import ./plan { Item }
import ./scene { Barrier, Scene }
import ./sets { random_plan }
import ./shots { Shot }

// An item, and the mirror that it's seen in.
type Seen = (Size, Size?)

// Distances that differ by less than this many millimeters are a tie.
const tie = 0.000_001

fn distance_to(edge: Edge, from: Vector, toward: Vector) -> F64? {
  (start, along) = (edge.from.vector() - from, edge.to.vector() - edge.from.vector())
  distance = start.cross(along) / toward.cross(along)
  share = start.cross(toward) / toward.cross(along)
  if distance > tie and 0.0 <= share <= 1.0 { distance } else { none }
}

fn shine(shapes: Scene, from: Vector, toward: Vector, via: Size?) -> List<Seen> {
  var limit = F64.infinity(), nearest: Barrier? = none
  for barrier in shapes.barriers {
    if distance_to(barrier.edge, from, toward) is some(distance) and distance < limit - tie {
      (limit, nearest) = (distance, barrier)
    }
  }

  var found = List<Seen>()
  for body in shapes.bodies {
    if body.outline.any(edge => distance_to(edge, from, toward) is some(d) and d < limit - tie) {
      found.push((body.item, via))
    }
  }

  if via is none and nearest is some(barrier) and barrier.surface is :mirror(mirror) {
    along = (barrier.edge.to.vector() - barrier.edge.from.vector()).normalize_or_zero()
    normal = vec2(along.y, -along.x)
    if toward.dot(normal) < 0.0 {
      bounced = toward - normal.scale(2.0 * toward.dot(normal))
      found.append(shine(shapes, from + toward.scale(limit), bounced, mirror))
    }
  }

  found
}

fn seen_at(shapes: Scene, camera: Item, shot: Shot, column: Int) -> List<Seen> {
  angle = F64(camera.heading).to_radians() + (F64(column) / 1000.0 - 18.0).atan2(F64(shot.lens))
  found = shine(shapes, camera.at.vector(), vec2(angle.sin(), -angle.cos()), none)
  found.filter(((item, mirror)) => item != shot.camera or mirror is not none)
}

fn check_shot(items: [Item], shapes: Scene, shot: Shot) {
  var everything = Set<Seen>(), covered = 0
  for piece in shot.pieces {
    expect piece.span.left == covered
    covered = piece.span.right

    var shown: List<Seen> = piece.direct.map(item => (item, none))
    if piece.reflection is some(image) {
      for item in image.items { shown.push((item, image.mirror)) }
    }

    everything.extend(shown)

    // The cuts between pieces are rounded to whole columns, so the two nearest may go either way.
    (first, last) = (piece.span.left + 2, piece.span.right - 2)
    for column in first..=last by 100 {
      expect seen_at(shapes, items[shot.camera], shot, column) == shown
    }

    if first <= last {
      expect seen_at(shapes, items[shot.camera], shot, last) == shown
    }
  }

  expect covered == 36_000

  gear = everything.keys().filter(seen => items[seen.0].kind is :camera(_) | :lamp | :stand)
  expect shot.equipment.size == gear.size
  expect gear.all(seen => shot.equipment.any(listed => (listed.item, listed.mirror) == seen))

  people = Set.of(
    everything.keys().map(seen => seen.0).filter(item => items[item].kind is :speaker | :bystander)
  )
  expect shot.subjects.map(seen => seen.item).sorted() == people.keys().sorted()
}

test "every shot agrees with a model that bounces light" (seed: u64) {
  layout = random_plan(seed)
  for shot in shots.all(layout) { check_shot(layout.items, Scene.of(layout), shot) }
}

test "of two subjects in plain view, the one who's listed first stands to the left" (seed: u64) {
  layout = random_plan(seed)
  for shot in shots.all(layout) {
    eye = layout.items[shot.camera].at
    plain = shot.subjects.filter(
      seen => seen.mirror is none and eye.distance_to(layout.items[seen.item].at) > 220
    )
    for i in 1..plain.size {
      first = layout.items[plain[i - 1].item].at.vector() - eye.vector()
      second = layout.items[plain[i].item].at.vector() - eye.vector()

      // If they overlap in the picture, it depends on which parts of them show.
      overlap = (221.0 / first.length()).asin() + (221.0 / second.length()).asin()
      ahead = geometry.direction(layout.items[shot.camera].heading)
      expect bearing(ahead, first) < bearing(ahead, second) + overlap
    }
  }
}

fn bearing(ahead: Vector, toward: Vector) -> F64 { ahead.cross(toward).atan2(ahead.dot(toward)) }

// Compares shots with a slow model that bounces a ray of light for each sampled column.
import ./geometry { Vector }
import ./model { Model, Seen }
import ./plan { Item }
import ./sets { random_plan }
import ./shots { Shot }

fn check_shot(items: [Item], room: Model, shot: Shot) {
  var everything = Set<Seen>(), covered = 0
  for piece in shot.pieces {
    expect piece.span.left == covered
    covered = piece.span.right

    var shown: List<Seen> = piece.direct.map(item => (item, none))
    if piece.reflection is some(image) {
      for item in image.items { shown.push((item, image.mirror)) }
    }

    everything.extend(shown)

    // The cuts between pieces are rounded to whole columns, so the two nearest may go either way.
    (first, last) = (piece.span.left + 2, piece.span.right - 2)
    for column in first..=last by 100 { expect room.seen_at(shot.camera, column) == shown }

    if first <= last { expect room.seen_at(shot.camera, last) == shown }
  }

  expect covered == 36_000

  gear = everything.keys().filter(seen => items[seen.0].kind is :camera(_) | :lamp | :stand)
  expect shot.equipment.size == gear.size
  expect gear.all(seen => shot.equipment.any(listed => (listed.item, listed.mirror) == seen))

  people = Set.of(
    everything.keys().map(seen => seen.0).filter(item => items[item].kind is :speaker | :bystander)
  )
  expect shot.subjects.map(seen => seen.item).sorted() == people.keys().sorted()
}

test "every shot agrees with a model that bounces light" (seed: u64) {
  layout = random_plan(seed)
  for shot in shots.all(layout) { check_shot(layout.items, Model.of(layout), shot) }
}

test "of two subjects in plain view, the one who's listed first stands to the left" (seed: u64) {
  layout = random_plan(seed)
  for shot in shots.all(layout) {
    eye = layout.items[shot.camera].at
    plain = shot.subjects.filter(
      seen => seen.mirror is none and eye.distance_to(layout.items[seen.item].at) > 220
    )
    for i in 1..plain.size {
      first = layout.items[plain[i - 1].item].at.vector() - eye.vector()
      second = layout.items[plain[i].item].at.vector() - eye.vector()

      // If they overlap in the picture, it depends on which parts of them show.
      overlap = (221.0 / first.length()).asin() + (221.0 / second.length()).asin()
      ahead = geometry.direction(layout.items[shot.camera].heading)
      expect bearing(ahead, first) < bearing(ahead, second) + overlap
    }
  }
}

fn bearing(ahead: Vector, toward: Vector) -> F64 { ahead.cross(toward).atan2(ahead.dot(toward)) }

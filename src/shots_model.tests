// Compares shots with a slow model that bounces a ray of light for each sampled column.
import random
import ./geometry { Vector }
import ./model { Model, Seen }
import ./plan { Item, Optics, Plan, Sensor }
import ./sets { any_size_plan, camera, random_plan }
import ./shots { Shot }

fn check_shot(items: [Item], room: Model, shot: Shot) {
  var everything = Set<Seen>(), covered = 0
  for piece in shot.pieces {
    expect piece.span.left == covered
    covered = piece.span.right

    var shown: List<Seen> = piece.direct.map(item => (item, none))
    if piece.reflection is some(image) {
      for item in image.items { shown.push((item, image.mirror)) }
    }

    everything.extend(shown)

    // The cuts between pieces are rounded to whole columns, so the two nearest may go either way.
    (first, last) = (piece.span.left + 2, piece.span.right - 2)
    for column in first..=last by 100 { expect room.seen_at(shot.camera, column) == shown }

    if first <= last { expect room.seen_at(shot.camera, last) == shown }
  }

  expect covered == 36_000

  gear = everything.keys().filter(seen => items[seen.0].kind is :camera(_) | :lamp | :stand)
  expect shot.equipment.size == gear.size
  expect gear.all(seen => shot.equipment.any(listed => (listed.item, listed.mirror) == seen))

  people = Set.of(
    everything.keys().map(seen => seen.0).filter(item => items[item].kind is :speaker | :bystander)
  )
  expect shot.subjects.map(seen => seen.item).sorted() == people.keys().sorted()

  // `everything` is in the order in which things first show, from the left.
  for listed in shot.subjects {
    ways = everything.keys().filter(seen => seen.0 == listed.item).map(seen => seen.1)
    expect listed.mirror == if ways.has(none) { none } else { ways[0] }
  }

  expect shot.subjects.map(seen => (seen.span.left + seen.span.right, seen.item)).is_sorted()
  expect shot.equipment.map(seen => seen.span.left + seen.span.right).is_sorted()
}

// Something far away can fall between the sampled columns, so this looks straight at each thing.
fn check_nothing_is_missed(items: [Item], room: Model, shot: Shot) {
  for seen in room.ways_to_be_seen() {
    column = room.column_of(shot.camera, seen) else continue
    if not [-2, -1, 0, 1, 2].all(step => room.seen_at(shot.camera, column + step).has(seen)) {
      continue
    }

    if items[seen.0].kind is :speaker | :bystander {
      expect shot.subjects.any(listed => listed.item == seen.0)
    } else {
      expect shot.equipment.any(
        listed => (listed.item, listed.mirror) == seen
          and listed.span.left <= column <= listed.span.right
      )
    }
  }
}

fn check_shots(layout: Plan) {
  room = Model.of(layout)
  for shot in shots.all(layout) {
    check_shot(layout.items, room, shot)
    check_nothing_is_missed(layout.items, room, shot)
  }
}

test "every shot agrees with a model that bounces light" (seed: u64) {
  check_shots(random_plan(seed))
}

test "they agree in a room of any size, through any lens" (seed: u64) {
  check_shots(any_size_plan(seed))
}

test "they agree on the end of a wall that falls on half a millimeter" {
  check_shots(sets.plan_of([
    sets.item("Camera", camera(400), 500, 2408, 90),
    sets.item("Wall", :wall(465), 3000, 2641, 270),
    sets.item("Lamp", :lamp, 4000, 2408),
  ]))
}

test "the rooms of any size reach the limits, with something to see in a mirror" {
  var reached = Set<(Int, Optics)>()
  for seed in 0..3000 {
    layout = any_size_plan(u64(seed))
    for shot in shots.all(layout) {
      if shot.equipment.any(seen => seen.mirror is not none) {
        reached.extend([(layout.room.width, shot.optics), (layout.room.depth, shot.optics)])
      }
    }
  }

  for (side, lens) in [(1000, 8), (1000, 400), (50_000, 8), (50_000, 400)] {
    for sensor in Sensor.all { expect reached.has((side, Optics { lens, sensor })) }
  }
}

test "the smallest thing is found in a mirror, twice across the largest room" {
  hall = sets.plan_of(
    [
      sets.item("Camera", camera(each(8, 400), each(Sensor.all)), 500, 49_500, 45),
      sets.item("Stand", :stand, 200, 49_200),
      sets.item("Mirror", :mirror(600), 49_500, 500, 225),
    ],
    plan.Room { width: 50_000, depth: 50_000 },
  )
  expect shots.all(hall)[0].equipment.map(seen => (seen.item, seen.mirror)) == [(1, 2), (0, 2)]
  check_shots(hall)
}

test "of two subjects in plain view, the one who's listed first stands to the left" (seed: u64) {
  for layout in [random_plan(seed), any_size_plan(seed)] { check_order(layout) }
}

fn check_order(layout: Plan) {
  for shot in shots.all(layout) {
    eye = layout.items[shot.camera].at
    plain = shot.subjects.filter(
      seen => seen.mirror is none and eye.distance_to(layout.items[seen.item].at) > 220
    )
    for i in 1..plain.size {
      first = layout.items[plain[i - 1].item].at.vector() - eye.vector()
      second = layout.items[plain[i].item].at.vector() - eye.vector()

      // If they overlap in the picture, it depends on which parts of them show.
      overlap = half_width(first) + half_width(second)
      ahead = geometry.direction(layout.items[shot.camera].heading)
      expect bearing(ahead, first) < bearing(ahead, second) + overlap
    }
  }
}

fn bearing(ahead: Vector, toward: Vector) -> F64 { ahead.cross(toward).atan2(ahead.dot(toward)) }

// The angle from a person's middle to their edge. It's a right angle if they touch the lens.
fn half_width(toward: Vector) -> F64 { min(221.0 / toward.length(), 1.0).asin() }

test "someone who touches the lens is in order too" {
  check_order(sets.interview([sets.item("Cy", :speaker, 2656, 3644)]))
}

// Puts a partition right across the room, and backs many things up to the outer walls.
fn divided(layout: Plan, edit rng: random.Rng, is_across_x: Bool) -> Plan {
  room = layout.room
  var items = layout.items
  for edit item in items {
    if rng.chance(0.2) { item.at.x = rng.below(2) * room.width }
    if rng.chance(0.2) { item.at.y = rng.below(2) * room.depth }
    if rng.chance(0.7) {
      if is_across_x { item.at.y = room.depth } else { item.at.x = 0 }
    }
  }

  (length, heading) = if is_across_x { (room.depth, 90) } else { (room.width, 0) }
  items.push(sets.item("Partition", :wall(length), room.width / 2, room.depth / 2, heading))
  sets.plan_of(items, room)
}

test "a partition across the room hides all that's beyond it, wherever the camera is" (seed: u64) {
  var rng = random.new(seed)
  is_across_x = rng.chance(0.5)
  layout = divided(random_plan(seed), edit rng, is_across_x)
  beyond = layout.items.map(item => if is_across_x { item.at.x - 2500 } else { item.at.y - 2000 })
  for shot in shots.all(layout) {
    for seen in shot.subjects + shot.equipment {
      // Nothing reaches more than 220 mm from its middle.
      expect beyond[seen.item] * beyond[shot.camera].sign() > -220
    }
  }

  check_shots(layout)
}

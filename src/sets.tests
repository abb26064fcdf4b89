// Helpers that build plans for the other tests.
import random
import ./geometry { Coordinate, Heading, Point }
import ./plan { Item, Kind, Lens, Optics, Plan, Sensor }

pub fn camera(lens: Lens, sensor: Sensor = :full_frame) -> Kind { :camera(Optics { lens, sensor }) }

pub fn item(name: Str, kind: Kind, x: Coordinate, y: Coordinate, heading: Heading = 0) -> Item {
  Item { name, kind, at: Point { x, y }, heading }
}

pub fn plan_of(items: [Item], room: plan.Room = plan.Room { width: 5000, depth: 4000 }) -> Plan {
  var built = Plan.new(room)
  for next in items {
    built.add(next) catch e { panic("{e.message}") }
  }

  built
}

// An interview with two mistakes: Camera 1 sees a lamp in the mirror, and Camera 3 is over the
// line.
pub fn kitchen(first_sensor: Sensor = :full_frame) -> Plan {
  plan_of([
    item("Camera 1", camera(28, first_sensor), 2500, 3800, 0),
    item("Camera 2", camera(85), 4000, 2700, 299),
    item("Camera 3", camera(85), 500, 700, 107),
    item("Ann", :speaker, 1800, 1500, 90),
    item("Ben", :speaker, 3200, 1500, 270),
    item("Lamp 1", :lamp, 3300, 3200, 315),
    item("Stand 1", :stand, 400, 3500, 0),
    item("Mirror 1", :mirror(1000), 2700, 0, 180),
    item("Wall 1", :wall(1200), 600, 2900, 0),
  ])
}

// Ann and Ben face each other, and Wide sees both directly: Ann looking right, and then Ben looking
// left.
pub fn interview(others: [Item], ann: Kind = :speaker, ben: Kind = :speaker) -> Plan {
  var items: List<Item> = [
    item("Ann", ann, 1800, 1500, 90),
    item("Ben", ben, 3200, 1500, 270),
    item("Wide", camera(28), 2500, 3800, 0),
  ]
  items.extend(others)
  plan_of(items)
}

// Side is on Wide's side of the line, but has its back to the speakers and films them in a mirror.
pub fn side_and_mirror(lens: Lens = 35, heading: Heading = 165) -> List<Item> {
  [item("Side", camera(lens), 1000, 3000, heading), item("Mirror", :mirror(2000), 1500, 4000, 0)]
}

// Ann faces south, to the cameras.
pub fn portrait(cameras: [Item], ann: Kind = :speaker) -> Plan {
  var items: List<Item> = [item("Ann", ann, 2500, 1000, 180)]
  items.extend(cameras)
  plan_of(items)
}

// A and B have the same lens, and are 10° apart.
pub fn side_by_side(ann: Kind = :speaker) -> Plan {
  portrait([item("A", camera(50), 2000, 3000, 14), item("B", camera(50), 1600, 3000, 24)], ann)
}

// A films Ann in Glass, and so does B, unless it's turned to her.
pub fn mirrored_portrait(b: Kind = camera(85), b_heading: Heading = 63) -> Plan {
  plan_of([
    item("Ann", :speaker, 3000, 1000, 180),
    item("Glass", :mirror(2000), 5000, 1500, 270),
    item("A", camera(85), 3000, 2500, 69),
    item("B", b, 3000, 3000, b_heading),
  ])
}

// Two guests sit side by side and face the room, which has a camera in each far corner.
pub fn sofa(guest: Kind) -> Plan {
  plan_of([
    item("Ann", guest, 2000, 1000, 180),
    item("Ben", guest, 3000, 1000, 180),
    item("Left", camera(35), 500, 3500, 39),
    item("Right", camera(35), 4500, 3500, 321),
  ])
}

// Side has Ann's reflection in the middle of its picture. At 80° it also has her shoulder.
pub fn shoulder_and_reflection(side_heading: Heading) -> Plan {
  plan_of([
    item("Ann", :speaker, 3000, 1500, 90),
    item("Glass", :mirror(2000), 5000, 1500, 270),
    item("Wide", camera(50), 3000, 3800, 0),
    item("Side", camera(50), 1500, 2500, side_heading),
  ])
}

// Side has Ann both directly and in Glass, and Ben only in Glass.
pub fn west_mirror_room() -> Plan {
  plan_of([
    item("Ann", :speaker, 1000, 1000, 135),
    item("Ben", :speaker, 2500, 1000, 270),
    item("Glass", :mirror(2000), 0, 1500, 90),
    item("Wide", camera(24), 2500, 3500, 0),
    item("Side", camera(24), 3500, 2500, 270),
  ])
}

// Ann is filmed over Ben's shoulder.
pub fn over_shoulder(lens: Lens, heading: Heading) -> Plan {
  plan_of([
    item("Close", camera(lens), 2500, 3100, heading),
    item("Ann", :speaker, 2500, 1500, 180),
    item("Ben", :speaker, 2700, 2300, 0),
  ])
}

fn any_sensor(edit rng: random.Rng) -> Sensor { Sensor.all[rng.below(Sensor.all.size)] }

// What a random room is filled from. The camera is first, and speakers and mirrors come up twice as
// often as the rest.
fn kinds_to_draw(a_camera: Kind, length: plan.Length) -> List<Kind> {
  [
    a_camera,
    :speaker,
    :speaker,
    :bystander,
    :lamp,
    :stand,
    :mirror(length),
    :mirror(length),
    :wall(length),
  ]
}

// Returns a cluttered room. Half of them are laid out on a coarse grid, where things line up,
// touch and coincide.
pub fn random_plan(seed: u64) -> Plan {
  var rng = random.new(seed), items = List<Item>()
  (step, turn) = if rng.chance(0.5) { (500, 45) } else { (1, 1) }
  for number in 0..rng.between(4, 16) {
    length: plan.Length = rng.between(2, 30) * 100
    kinds = kinds_to_draw(camera(rng.between(8, 50), any_sensor(edit rng)), length)
    kind = kinds[if number < 2 { 0 } else { rng.below(kinds.size) }]
    (x, y) = (rng.between(0, 5000 / step) * step, rng.between(0, 4000 / step) * step)
    items.push(item("Item {number}", kind, x, y, rng.below(360 / turn) * turn))
  }

  plan_of(items)
}

// Returns a room of any size, with any optics and lengths. Left to chance, a large room or a long
// lens would show next to nothing, so things are often put close together, and turned to another.
pub fn any_size_plan(seed: u64) -> Plan {
  var rng = random.new(seed)
  room = plan.Room { width: spread(edit rng, 1000, 50_000), depth: spread(edit rng, 1000, 50_000) }
  var items = List<Item>()
  for number in 0..rng.between(5, 12) {
    length: plan.Length = spread(edit rng, 200, max(room.width, room.depth))
    kinds = kinds_to_draw(camera(spread(edit rng, 8, 400), any_sensor(edit rng)), length)
    var (x, y) = (rng.between(0, room.width), rng.between(0, room.depth))
    if rng.chance(0.3) and rng.choice(items) is some(neighbor) {
      x = (neighbor.at.x + rng.between(-900, 900)).clamp(0, room.width)
      y = (neighbor.at.y + rng.between(-900, 900)).clamp(0, room.depth)
    }

    kind = kinds[if number < 2 { 0 } else { rng.below(kinds.size) }]
    items.push(item("Item {number}", kind, x, y, rng.below(360)))
  }

  for index in 0..items.size {
    target = items[rng.below(items.size)].at
    if items[index].at.heading_to(target) is some(heading) {
      items[index].heading = geometry.turned(heading, rng.between(-2, 2))
    }
  }

  plan_of(items, room)
}

// Each order of magnitude is as likely as the next, and both limits come up often.
fn spread(edit rng: random.Rng, low: Int, high: Int) -> Int {
  share = (rng.float() * 1.4 - 0.1).clamp(0.0, 1.0)
  geometry.rounded(F64(low) * (F64(high) / F64(low)).pow(share))
}

// A plan in which several cameras see the same few people, often in mirrors. In half of them,
// everyone sits in a row at the north end, so that no line runs between the cameras.
pub fn mirrored_plan(seed: u64) -> Plan {
  var rng = random.new(seed), items = List<Item>()
  is_in_row = rng.chance(0.5)
  for number in 0..rng.between(5, 11) {
    name = "Item {number}"
    (x, y, heading) = (rng.between(0, 5000), rng.between(1200, 4000), rng.below(360))
    items.push(
      if rng.chance(0.5) {
        item(name, camera(rng.between(8, 35), any_sensor(edit rng)), x, y, heading)
      } else {
        kind: plan.Kind = if rng.chance(0.8) { :speaker } else { :bystander }
        item(name, kind, x, if is_in_row { 1000 } else { y }, heading)
      }
    )
  }

  items.push(item("North", :mirror(rng.between(1000, 5000)), 2500, 0, 180))
  items.push(item("South", :mirror(rng.between(1000, 5000)), 2500, 4000, 0))
  items.push(item("West", :mirror(rng.between(1000, 4000)), 0, 2000, 90))
  plan_of(items)
}

// One of those, or a cluttered room, with a crowd in it and longer lenses. So people often cover
// each other, and are cut off by the frame, a wall or a mirror's edge.
pub fn crowded_plan(seed: u64) -> Plan {
  var rng = random.new(seed)
  var items = (if rng.chance(0.5) { mirrored_plan(seed) } else { random_plan(seed) }).items
  for edit next in items {
    if next.kind is :camera(_) {
      next.kind = camera(rng.between(24, 135), any_sensor(edit rng))
    }
  }

  for number in 0..8 {
    kind: Kind = if number < 2 { :wall(rng.between(200, 1000)) } else { :bystander }
    (x, y) = (rng.between(0, 5000), rng.between(0, 4000))
    items.push(item("Extra {number}", kind, x, y, rng.below(360)))
  }

  plan_of(items)
}

// A mirrored plan with its cameras huddled round the first, and much like it, so that they often
// jump.
pub fn huddled_plan(seed: u64) -> Plan {
  var rng = random.new(seed), items = mirrored_plan(seed).items
  lead = copy (items.first_where(next => next.kind is :camera(_)) else return plan_of(items))
  for edit next in items {
    if next.kind is not :camera(_) { continue }
    next.kind = camera(rng.between(10, 18), any_sensor(edit rng))
    next.at.x = (lead.at.x + rng.between(-800, 800)).clamp(0, 5000)
    next.at.y = (lead.at.y + rng.between(-800, 800)).clamp(1200, 4000)
    next.heading = geometry.turned(lead.heading, rng.between(-20, 20))
  }

  plan_of(items)
}

// Characters for names. Some join with the space beside them, or change the width of what they
// follow.
pub const odd_chars =
  "a │田\u{301}\u{600}\u{d4e}\u{903}\u{200d}\u{fe0f}\u{20e3}\u{1100}\u{1161}❤👩🏽🇳\u{a0}"

// Helpers that build plans for the other tests.
import random
import ./geometry { Coordinate, Heading, Point }
import ./plan { Item, Kind, Plan }

pub fn item(name: Str, kind: Kind, x: Coordinate, y: Coordinate, heading: Heading = 0) -> Item {
  Item { name, kind, at: Point { x, y }, heading }
}

// The room is 5 m wide and 4 m deep.
pub fn plan_of(items: [Item]) -> Plan {
  var built = Plan.new()
  for next in items {
    built.add(next) catch e { panic("{e.message}") }
  }

  built
}

// Returns a cluttered room. Half of them are laid out on a coarse grid, where things line up,
// touch and coincide.
pub fn random_plan(seed: u64) -> Plan {
  var rng = random.new(seed), items = List<Item>()
  (step, turn) = if rng.chance(0.5) { (500, 45) } else { (1, 1) }
  for number in 0..rng.between(4, 16) {
    length: plan.Length = rng.between(2, 30) * 100
    kinds: List<Kind> = [
      :camera(rng.between(8, 50)),
      :speaker,
      :speaker,
      :bystander,
      :lamp,
      :stand,
      :mirror(length),
      :mirror(length),
      :wall(length),
    ]
    kind = kinds[if number < 2 { 0 } else { rng.below(kinds.size) }]
    (x, y) = (rng.between(0, 5000 / step) * step, rng.between(0, 4000 / step) * step)
    items.push(item("Item {number}", kind, x, y, rng.below(360 / turn) * turn))
  }

  plan_of(items)
}

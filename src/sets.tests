// Helpers that build plans for the other tests.
import ./geometry { Coordinate, Heading, Point }
import ./plan { Item, Kind, Plan }

pub fn item(name: Str, kind: Kind, x: Coordinate, y: Coordinate, heading: Heading = 0) -> Item {
  Item { name, kind, at: Point { x, y }, heading }
}

// The room is 5 m wide and 4 m deep.
pub fn plan_of(items: [Item]) -> Plan {
  var built = Plan.new()
  for next in items {
    built.add(next) catch e { panic("{e.message}") }
  }

  built
}

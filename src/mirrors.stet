// Finds the mirrors that are partly inside a wall, where no real one could be.
import ./geometry { Vector, hair }
import ./plan { Plan, Room }
import ./scene { Panel }

// Where a wall meets a mirror's glass, and which sides of the glass it reaches out to.
data Contact { at: Vector, is_in_front: Bool, is_behind: Bool }

// Returns indexes into the plan's items, in the order in which they were added.
pub fn buried(layout: Plan) -> List<Size> {
  walls = layout.items.filter(item => item.kind is :wall(_)).filter_map(item => Panel.of(item))
  var found = List<Size>()
  for index, item in layout.items {
    if item.kind is :mirror(_)
        and Panel.of(item) is some(glass)
        and (glass.true_ends().any(end => is_beyond(layout.room, end)) or crosses(glass, walls)) {
      found.push(index)
    }
  }

  found
}

fn is_beyond(room: Room, point: Vector) -> Bool {
  min(point.x, point.y) < -hair or max(point.x - F64(room.width), point.y - F64(room.depth)) > hair
}

// Whether there's wall on both sides of the glass at one spot. At a joint, that's two walls.
fn crosses(glass: Panel, walls: [Panel]) -> Bool {
  contacts = walls.filter_map(wall => contact(glass, wall))
  contacts.any(
    front => front.is_in_front
      and contacts.any(back => back.is_behind and (back.at - front.at).length() <= hair)
  )
}

// Returns none unless the glass goes on past the wall on both sides.
fn contact(glass: Panel, wall: Panel) -> Contact? {
  [left, right] = glass.true_ends()
  (before, after) = (wall.height_of(left), wall.height_of(right))
  if min(before, after) >= -hair or max(before, after) <= hair { return none }

  [start, end] = wall.true_ends()
  (first, second) = (glass.height_of(start), glass.height_of(end))
  (back, front) = (min(first, second), max(first, second))
  if back > hair or front < -hair { return none }

  Contact {
    at: left + (right - left).scale(before / (before - after)),
    is_in_front: front > hair,
    is_behind: back < -hair,
  }
}

// Finds what pokes through a wall or a mirror, where the real thing couldn't be.
import ./geometry { Edge, Vector, hair, sweep }
import ./plan { Plan, Room }
import ./scene { Body, Panel, Scene }

// The mirrors that poke through a wall, in the order in which they were added, and the people and
// equipment that poke through an inner wall or a mirror. The numbers are indexes into the plan's
// items.
pub data Poking { mirrors: List<Size>, bodies: List<Poke> }

pub data Poke { item: Size, barrier: Size }

// Where a wall meets a mirror's glass, and which sides of the glass it reaches out to.
data Contact { at: Vector, is_in_front: Bool, is_behind: Bool }

pub fn Poking.of(layout: Plan, shapes: Scene) -> Poking {
  Poking { mirrors: poking_mirrors(layout), bodies: poking_bodies(shapes) }
}

fn poking_mirrors(layout: Plan) -> List<Size> {
  walls = layout.items.filter(item => item.kind is :wall(_)).filter_map(item => Panel.of(item))
  var found = List<Size>()
  for index, item in layout.items {
    if item.kind is not :mirror(_) { continue }
    glass = scene.glass_of(item)
    if glass.true_ends().any(end => is_beyond(layout.room, end)) or crosses(glass, walls) {
      found.push(index)
    }
  }

  found
}

fn is_beyond(room: Room, point: Vector) -> Bool {
  min(point.x, point.y) < -hair or max(point.x - F64(room.width), point.y - F64(room.depth)) > hair
}

// Whether there's wall on both sides of the glass at one spot. At a joint, that's two walls.
fn crosses(glass: Panel, walls: [Panel]) -> Bool {
  contacts = walls.filter_map(wall => contact(glass, wall))
  contacts.any(
    front => front.is_in_front
      and contacts.any(back => back.is_behind and (back.at - front.at).length() <= hair)
  )
}

// Returns none unless the glass goes on past the wall on both sides.
fn contact(glass: Panel, wall: Panel) -> Contact? {
  [left, right] = glass.true_ends()
  (before, after) = (wall.height_of(left), wall.height_of(right))
  if min(before, after) >= -hair or max(before, after) <= hair { return none }

  [start, end] = wall.true_ends()
  (first, second) = (glass.height_of(start), glass.height_of(end))
  (back, front) = (min(first, second), max(first, second))
  if back > hair or front < -hair { return none }

  Contact {
    at: left + (right - left).scale(before / (before - after)),
    is_in_front: front > hair,
    is_behind: back < -hair,
  }
}

// A body's middle may look hidden on the sketch, though part of it is on the other side.
fn poking_bodies(shapes: Scene) -> List<Poke> {
  var found = List<Poke>()
  for next in shapes.barriers {
    if next.surface is :wall(barrier) | :mirror(barrier) {
      for body in shapes.bodies {
        if is_cut(body, next.edge) { found.push(Poke { item: body.item, barrier }) }
      }
    }
  }

  found
}

// An outline is convex and runs clockwise. So an edge goes inside it if there are corners on both
// sides of the edge's line, and no side of the outline has the whole edge to its left.
fn is_cut(body: Body, edge: Edge) -> Bool {
  body.outline.any(side => sweep(edge.from, edge.to, side.from) < 0)
    and body.outline.any(side => sweep(edge.from, edge.to, side.from) > 0)
    and body.outline.all(
      side => [edge.from, edge.to].any(end => sweep(side.from, side.to, end) > 0)
    )
}

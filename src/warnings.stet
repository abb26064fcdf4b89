// What a shot's lists leave unexplained.
import ./geometry { Point }
import ./plan { Item }
import ./scene { Scene }
import ./shots { Shot }

// Both are indexes into the plan's items.
pub data Overlap { item: Size, barrier: Size }

// Returns whatever stands in a wall or a mirror. Its middle may look hidden on the sketch, but part
// of it is on the other side.
pub fn overlaps(shapes: Scene) -> List<Overlap> {
  var found = List<Overlap>()
  for next in shapes.barriers {
    if next.surface is :wall(barrier) | :mirror(barrier) {
      for body in shapes.bodies {
        if is_cut(body, next.edge) { found.push(Overlap { item: body.item, barrier }) }
      }
    }
  }

  found
}

// This tries the diagonals too, since a wall may pass exactly through two corners.
fn is_cut(body: scene.Body, edge: geometry.Edge) -> Bool {
  corners: List<Point> = body.outline.map(side => side.from)
  corners.any(from => corners.any(to => edge.crossing(geometry.Edge { from, to }) is not none))
}

pub fn about(items: [Item], stuck: [Overlap], shot: Shot) -> List<Text> {
  var found = List<Text>()
  direct = shot.subjects.filter(seen => seen.mirror is none)
  for far in direct {
    middle = (far.span.left + far.span.right) / 2
    distance = shot.sight_line(items, far).length()
    blocker = direct.first_where(
      near => near.span.left <= middle <= near.span.right
        and shot.sight_line(items, near).length() < distance
    ) else continue
    found.push("{items[blocker.item].name} is in front of {items[far.item].name}.")
  }

  shown = shot.subjects + shot.equipment
  for overlap in stuck {
    if overlap.item == shot.camera or shown.any(seen => seen.item == overlap.item) {
      found.push("{items[overlap.item].name} pokes through {items[overlap.barrier].name}.")
    }
  }

  found
}

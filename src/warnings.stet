// What a shot's lists leave unexplained.
import ./covering
import ./geometry { Edge, sweep }
import ./plan { Item }
import ./scene { Body, Scene }
import ./shots { Shot }
import ./wording

// Both are indexes into the plan's items.
pub data Overlap { item: Size, barrier: Size }

// Returns whatever stands in a wall or a mirror. Its middle may look hidden on the sketch, but part
// of it is on the other side.
pub fn overlaps(shapes: Scene) -> List<Overlap> {
  var found = List<Overlap>()
  for next in shapes.barriers {
    if next.surface is :wall(barrier) | :mirror(barrier) {
      for body in shapes.bodies {
        if is_cut(body, next.edge) { found.push(Overlap { item: body.item, barrier }) }
      }
    }
  }

  found
}

// An outline is convex and runs clockwise. So an edge goes inside it if there are corners on both
// sides of the edge's line, and no side of the outline has the whole edge to its left.
fn is_cut(body: Body, edge: Edge) -> Bool {
  body.outline.any(side => sweep(edge.from, edge.to, side.from) < 0)
    and body.outline.any(side => sweep(edge.from, edge.to, side.from) > 0)
    and body.outline.all(
      side => [edge.from, edge.to].any(end => sweep(side.from, side.to, end) > 0)
    )
}

pub fn about(items: [Item], shapes: Scene, stuck: [Overlap], shot: Shot) -> List<Text> {
  var found = List<Text>()
  for far in shot.subjects {
    near = covering.blocker(items, shapes, shot, far) else continue
    found.push(
      "{wording.name_as_seen(items, near)} is in front of {wording.name_as_seen(items, far.glimpse())}."
    )
  }

  shown = shot.subjects + shot.equipment
  for overlap in stuck {
    if overlap.item == shot.camera or shown.any(seen => seen.item == overlap.item) {
      found.push("{items[overlap.item].name} pokes through {items[overlap.barrier].name}.")
    }
  }

  for seen in shot.subjects {
    if seen.mirror is not none { continue }
    mirrors = shot.mirrors_showing(seen.item)
    if not mirrors.is_empty() {
      found.push("{items[seen.item].name} also shows in {wording.names(items, mirrors)}.")
    }
  }

  found
}

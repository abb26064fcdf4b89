part of rays

// Which side of the ray a point is on.
spec fn side(ray: Ray, point: Point) -> Int {
  ray.dx * (point.y * ray.scale - ray.y) - ray.dy * (point.x * ray.scale - ray.x)
}

// The ray meets the edge's line at t = offset / slant.
spec fn offset(ray: Ray, edge: Edge) -> Int {
  (edge.from.x * ray.scale - ray.x) * (edge.to.y - edge.from.y)
    - (edge.from.y * ray.scale - ray.y) * (edge.to.x - edge.from.x)
}

spec fn slant(ray: Ray, edge: Edge) -> Int {
  ray.dx * (edge.to.y - edge.from.y) - ray.dy * (edge.to.x - edge.from.x)
}

// The same fraction, with a denominator that isn't negative.
spec fn top(ray: Ray, edge: Edge) -> Int {
  opaque
  if slant(ray, edge) > 0 { offset(ray, edge) } else { -offset(ray, edge) }
}

spec fn bottom(ray: Ray, edge: Edge) -> Int {
  opaque
  if slant(ray, edge) > 0 { slant(ray, edge) } else { -slant(ray, edge) }
}

spec fn meets(ray: Ray, edge: Edge) -> Bool {
  opaque

  claim if result { bottom(ray, edge) > 0 }

  (side(ray, edge.from) <= 0 <= side(ray, edge.to)
      or side(ray, edge.to) <= 0 <= side(ray, edge.from))
    and slant(ray, edge) != 0
    and ray.start.over * bottom(ray, edge) < top(ray, edge) * ray.start.under
}

// Whether the ray meets the edge no later than at t = over / under.
spec fn meets_by(ray: Ray, edge: Edge, over: Int, under: Int) -> Bool {
  opaque
  meets(ray, edge) and top(ray, edge) * under <= over * bottom(ray, edge)
}

// The eye is at the origin, and the wall runs from a to b. The ray along d crosses the edge from p
// to q, whose ends are both in the wall's shadow. That crossing is a weighted mean of p and q, so
// it's in the shadow too: the ray passes between a and b, and does so first.
proof fn shadow_is_convex(
  ax: Int,
  ay: Int,
  bx: Int,
  by: Int,
  px: Int,
  py: Int,
  qx: Int,
  qy: Int,
  dx: Int,
  dy: Int,
) {
  require ax * by - ay * bx > 0
  require ax * py - ay * px >= 0, px * by - py * bx >= 0
  require ax * qy - ay * qx >= 0, qx * by - qy * bx >= 0
  require ax * py - ay * px + px * by - py * bx >= ax * by - ay * bx
  require ax * qy - ay * qx + qx * by - qy * bx >= ax * by - ay * bx
  require dx * py - dy * px <= 0 <= dx * qy - dy * qx, px * qy - py * qx > 0
  claim dx * ay - dy * ax <= 0 <= dx * by - dy * bx
  claim (ax * by - ay * bx) * (dx * (qy - py) - dy * (qx - px))
    <= (px * qy - py * qx) * (dx * (by - ay) - dy * (bx - ax))

  // The crossing's share of each end.
  spec p_weight = dx * qy - dy * qx
  spec q_weight = dy * px - dx * py

  // The ray isn't to the left of a.
  prove (px * qy - py * qx) * (dy * ax - dx * ay) >= 0 by {
    // p isn't, and its share isn't negative.
    mul_nonnegative(ax * py - ay * px, p_weight)

    // The same goes for q as for p.
    mul_nonnegative(ax * qy - ay * qx, q_weight)
  }

  // Nor is it to the right of b.
  prove (px * qy - py * qx) * (dx * by - dy * bx) >= 0 by {
    mul_nonnegative(px * by - py * bx, p_weight)
    mul_nonnegative(qx * by - qy * bx, q_weight)
  }
}

spec fn starts_at(ray: Ray, eye: Point) -> Bool {
  ray.x == eye.x
    and ray.y == eye.y
    and ray.scale == 1
    and ray.start.over == 0
    and ray.start.under == 1
}

spec fn reversed(edge: Edge) -> Edge { Edge { from: edge.to, to: edge.from } }

proof fn either_way(ray: Ray, edge: Edge) {
  claim slant(ray, reversed(edge)) == -slant(ray, edge)
  claim bottom(ray, reversed(edge)) == bottom(ray, edge)
  claim if slant(ray, edge) != 0 { top(ray, reversed(edge)) == top(ray, edge) }
  claim meets(ray, reversed(edge)) == meets(ray, edge)
}

// This is the case in which the wall and the edge both run from left to right.
proof fn rightward_wall_is_first(ray: Ray, eye: Point, wall: Edge, edge: Edge) {
  require starts_at(ray, eye), meets(ray, edge), slant(ray, edge) > 0
  require is_in_shadow(eye, wall.from, wall.to, edge.from),
    is_in_shadow(eye, wall.from, wall.to, edge.to)
  claim meets_by(ray, wall, top(ray, edge), bottom(ray, edge))

  prove top(ray, edge) == offset(ray, edge) and bottom(ray, edge) == slant(ray, edge)
  prove offset(ray, edge) == turn(eye, edge.from, edge.to)
  prove offset(ray, wall) == turn(eye, wall.from, wall.to)

  shadow_is_convex(
    wall.from.x - eye.x,
    wall.from.y - eye.y,
    wall.to.x - eye.x,
    wall.to.y - eye.y,
    edge.from.x - eye.x,
    edge.from.y - eye.y,
    edge.to.x - eye.x,
    edge.to.y - eye.y,
    ray.dx,
    ray.dy,
  )
  prove offset(ray, wall) * slant(ray, edge) <= offset(ray, edge) * slant(ray, wall)
}

proof fn wall_is_first(ray: Ray, eye: Point, wall: Edge, edge: Edge) {
  require starts_at(ray, eye), meets(ray, edge)
  require is_behind(eye, wall, edge.from), is_behind(eye, wall, edge.to)
  claim meets_by(ray, wall, top(ray, edge), bottom(ray, edge))

  either_way(ray, wall)
  either_way(ray, edge)
  prove turn(eye, wall.to, wall.from) == -turn(eye, wall.from, wall.to)
  spec rightward_wall = if turn(eye, wall.from, wall.to) > 0 { wall } else { reversed(wall) }
  spec rightward_edge = if slant(ray, edge) > 0 { edge } else { reversed(edge) }
  rightward_wall_is_first(ray, eye, rightward_wall, rightward_edge)
}

// Whether the ray gets to the edge before it meets any barrier.
spec fn is_clear_to(ray: Ray, edge: Edge, barriers: [Barrier]) -> Bool {
  meets(ray, edge) and every barrier in barriers {
    not meets_by(ray, barrier.edge, top(ray, edge), bottom(ray, edge))
  }
}

// Whether the ray meets no barrier before `limit`.
spec fn is_open_until(ray: Ray, limit: Reach?, barriers: [Barrier]) -> Bool {
  every barrier in barriers { not meets_before(ray, barrier.edge, limit) }
}

spec fn meets_before(ray: Ray, edge: Edge, limit: Reach?) -> Bool {
  opaque
  meets(ray, edge)
    and (if limit is some(end) {
      top(ray, edge) * end.under < end.over * bottom(ray, edge)
    } else {
      true
    })
}

proof fn nearer_is_open(ray: Ray, near: Reach, limit: Reach?, barriers: [Barrier]) {
  require is_open_until(ray, limit, barriers)
  require if limit is some(end) { near.over * end.under < end.over * near.under }
  claim is_open_until(ray, near, barriers)
}

spec fn reaches(ray: Ray, body: Body, barriers: [Barrier]) -> Bool {
  any edge in body.outline { is_clear_to(ray, edge, barriers) }
}

proof fn reached_is_not_hidden(ray: Ray, eye: Point, body: Body, barriers: [Barrier]) {
  require starts_at(ray, eye), reaches(ray, body, barriers)
  claim not is_hidden(eye, body, barriers)

  if body.outline.first_where(next => is_clear_to(ray, next, barriers)) is some(edge) {
    prove every barrier in barriers {
      if is_behind(eye, barrier.edge, edge.from) and is_behind(eye, barrier.edge, edge.to) { false }
    } by {
      wall_is_first(ray, eye, barrier.edge, edge)
    }
  }
}

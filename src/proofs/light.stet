// Shows that the crossings which the code works out are the hits that light.stet defines.
part of rays

spec fn crossing(ray: Ray, edge: Edge) -> Fraction {
  require meets(ray, edge)

  Fraction { over: top(ray, edge), under: bottom(ray, edge) }
}

proof fn length_is_positive(x: Int, y: Int) {
  require x != 0 or y != 0
  claim x * x + y * y > 0
}

proof fn signs_agree(a: Int, a_factor: Int, b: Int, b_factor: Int) {
  require a * a_factor == b * b_factor, a_factor != 0, b_factor > 0
  claim (a == 0) == (b == 0)
  claim (a > 0) == if a_factor > 0 { b > 0 } else { b < 0 }
}

// The ray leaves the origin along d, and at t it's on the line that runs from p along m. How far
// past p that is has the sign of the side of the ray that p is on.
proof fn past_by_side(px: Int, py: Int, mx: Int, my: Int, dx: Int, dy: Int, t: Fraction) {
  spec across = dx * my - dy * mx
  spec past = (dx * t.over - px * t.under) * mx + (dy * t.over - py * t.under) * my
  spec aside = dy * px - dx * py

  require across != 0, t.over * across == t.under * (px * my - py * mx)

  claim (past == 0) == (aside == 0)
  claim (past > 0) == if across > 0 { aside > 0 } else { aside < 0 }

  signs_agree(past, across, aside, t.under * (mx * mx + my * my))
}

proof fn on_edge_by_sides(ray: Ray, edge: Edge, t: Fraction) {
  require slant(ray, edge) != 0
  claim is_on(edge, spot_at(ray, t))
    == (t.over * slant(ray, edge) == t.under * offset(ray, edge)
      and if slant(ray, edge) > 0 {
        side(ray, edge.from) <= 0 <= side(ray, edge.to)
      } else {
        side(ray, edge.to) <= 0 <= side(ray, edge.from)
      })

  spec (mx, my) = (edge.to.x - edge.from.x, edge.to.y - edge.from.y)
  if t.over * slant(ray, edge) == t.under * offset(ray, edge) {
    past_by_side(
      edge.from.x * ray.scale - ray.x,
      edge.from.y * ray.scale - ray.y,
      mx,
      my,
      ray.dx,
      ray.dy,
      t,
    )
    past_by_side(
      edge.to.x * ray.scale - ray.x,
      edge.to.y * ray.scale - ray.y,
      mx,
      my,
      ray.dx,
      ray.dy,
      t,
    )
  }
}

spec fn is_same(t: Fraction, other: Fraction) -> Bool {
  t.over * other.under == other.over * t.under
}

proof fn order_is_transitive(a: Fraction, b: Fraction, c: Fraction) {
  claim if is_less(a, c) { is_less(a, b) or is_less(b, c) }
}

proof fn hit_is_crossing(ray: Ray, edge: Edge, t: Fraction) {
  require ray.scale > 0
  claim hits(ray, edge, t) == (meets(ray, edge) and is_same(t, crossing(ray, edge)))

  if slant(ray, edge) != 0 {
    on_edge_by_sides(ray, edge, t)
    signs_agree(side(ray, edge.to) - side(ray, edge.from), 1, slant(ray, edge), ray.scale)
    spec exact = Fraction { over: top(ray, edge), under: bottom(ray, edge) }
    order_is_transitive(start_of(ray), t, exact)
    order_is_transitive(start_of(ray), exact, t)
  }
}

proof fn ever_hits_if_meets(ray: Ray, edge: Edge) {
  require ray.scale > 0

  about ever_hits(ray, edge)
  claim ever_hits(ray, edge) == meets(ray, edge)

  if meets(ray, edge) { hit_is_crossing(ray, edge, crossing(ray, edge)) }
}

spec fn meets_sooner(ray: Ray, edge: Edge, other: Edge) -> Bool {
  meets(ray, edge) and (not meets(ray, other) or is_less(crossing(ray, edge), crossing(ray, other)))
}

proof fn sooner_by_crossings(ray: Ray, edge: Edge, other: Edge) {
  require ray.scale > 0

  about hits_sooner(ray, edge, other)
  claim hits_sooner(ray, edge, other) == meets_sooner(ray, edge, other)

  if meets_sooner(ray, edge, other) {
    prove every later: Fraction {
      if hits(ray, other, later) { is_less(crossing(ray, edge), later) }
    } by {
      hit_is_crossing(ray, other, later)
    }
  }
}

spec fn is_first_stop(ray: Ray, stop: Stop?, barriers: [Barrier]) -> Bool {
  is_open_until(ray, stop?.reach, barriers)
    and if stop is some(first) {
      barriers.has(first.barrier)
        and meets(ray, first.barrier.edge)
        and first.reach.over == top(ray, first.barrier.edge)
        and first.reach.under == bottom(ray, first.barrier.edge)
    } else {
      true
    }
}

proof fn before_stop_is_clear(ray: Ray, stop: Stop?, barriers: [Barrier], body: Body) {
  require ray.scale > 0, is_first_stop(ray, stop, barriers)
  claim falls_on(ray, body, barriers)
    == any edge in body.outline { meets_before(ray, edge, stop?.reach) }
  claim if falls_on(ray, body, barriers) { reaches(ray, body, barriers) }
}

proof fn image_ray_is_bounce(eye: Point, aim: Aim, mirror: Edge, onward: Ray) {
  spec ray = line_of_sight(eye, aim)
  spec mx = mirror.to.x - mirror.from.x
  spec my = mirror.to.y - mirror.from.y
  spec ex = eye.x - mirror.from.x
  spec ey = eye.y - mirror.from.y
  spec straight = mx * mx - my * my
  spec across = 2 * mx * my

  require meets(ray, mirror), start_of(onward) == crossing(ray, mirror)
  require onward.scale == mx * mx + my * my
  require onward.x == mirror.from.x * onward.scale + straight * ex + across * ey
  require onward.y == mirror.from.y * onward.scale + across * ex - straight * ey
  require onward.dx == straight * aim.x + across * aim.y
  require onward.dy == across * aim.x - straight * aim.y

  claim onward.scale > 0 and is_bounce(ray, mirror, onward)

  spec t = start_of(onward)
  hit_is_crossing(ray, mirror, t)
  length_is_positive(mx, my)

  // A point and its image differ by a multiple of its distance from the glass, which here is 0.
  spec off_glass = (ex * t.under + aim.x * t.over) * my - (ey * t.under + aim.y * t.over) * mx
  prove off_glass == 0

  // So the ray from the eye's image is at the same spot as the ray from the eye.
  prove spot_at(onward, t).x == spot_at(ray, t).x * onward.scale - 2 * my * off_glass
    and spot_at(onward, t).y == spot_at(ray, t).y * onward.scale + 2 * mx * off_glass
}

proof fn enters_at(room: Room, ray: Ray, t: Fraction) {
  claim if is_less(start_of(ray), t) and is_inside(room, spot_at(ray, t)) { enters(room, ray) }
}

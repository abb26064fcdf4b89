// What it means to see something, in terms of points on lines. The claims about rays are stated in
// these words, which share nothing with the way that the code finds a crossing.
part of rays

spec data Fraction { over: Int, under: Int } where under > 0

// The exact point (x, y) / scale, which needn't be a whole number of millimeters.
spec data Spot { x: Int, y: Int, scale: Int }

spec fn is_less(t: Fraction, other: Fraction) -> Bool {
  t.over * other.under < other.over * t.under
}

spec fn start_of(ray: Ray) -> Fraction { Fraction { over: ray.start.over, under: ray.start.under } }

spec fn spot_at(ray: Ray, t: Fraction) -> Spot {
  Spot {
    x: ray.x * t.under + ray.dx * t.over,
    y: ray.y * t.under + ray.dy * t.over,
    scale: ray.scale * t.under,
  }
}

// The spot is in line with the edge, and not past either end.
spec fn is_on(edge: Edge, spot: Spot) -> Bool {
  (along_x, along_y) = (edge.to.x - edge.from.x, edge.to.y - edge.from.y)
  (from_x, from_y) = (spot.x - edge.from.x * spot.scale, spot.y - edge.from.y * spot.scale)
  (to_x, to_y) = (spot.x - edge.to.x * spot.scale, spot.y - edge.to.y * spot.scale)
  from_x * along_y == from_y * along_x
    and from_x * along_x + from_y * along_y >= 0
    and to_x * along_x + to_y * along_y <= 0
}

// The ray is on the edge at t. An edge has no thickness, so one that's seen end-on isn't hit.
spec fn hits(ray: Ray, edge: Edge, t: Fraction) -> Bool {
  opaque
  is_less(start_of(ray), t)
    and is_on(edge, spot_at(ray, t))
    and ray.dx * (edge.to.y - edge.from.y) != ray.dy * (edge.to.x - edge.from.x)
}

// The ray hits the edge before it hits the other one, if it ever does.
spec fn hits_sooner(ray: Ray, edge: Edge, other: Edge) -> Bool {
  opaque
  any t: Fraction {
    hits(ray, edge, t) and every later: Fraction {
      if hits(ray, other, later) { is_less(t, later) }
    }
  }
}

spec fn ever_hits(ray: Ray, edge: Edge) -> Bool {
  opaque
  any t: Fraction { hits(ray, edge, t) }
}

// The ray gets to the body's outline without touching any wall or mirror.
spec fn falls_on(ray: Ray, body: Body, barriers: [Barrier]) -> Bool {
  opaque
  any edge in body.outline {
    ever_hits(ray, edge) and every barrier in barriers { hits_sooner(ray, edge, barrier.edge) }
  }
}

spec fn finds(shapes: Scene, ray: Ray, item: Size) -> Bool {
  any body in shapes.bodies { body.item == item and falls_on(ray, body, shapes.barriers) }
}

// The ray hits this barrier and no other before it, or else it hits none.
spec fn ends_on(shapes: Scene, ray: Ray, end: Barrier?) -> Bool {
  if end is some(first) {
    shapes.barriers.has(first)
      and ever_hits(ray, first.edge)
      and every barrier in shapes.barriers { not hits_sooner(ray, barrier.edge, first.edge) }
  } else {
    every barrier in shapes.barriers { not ever_hits(ray, barrier.edge) }
  }
}

spec fn line_of_sight(eye: Point, aim: Aim) -> Ray {
  Ray { x: eye.x, y: eye.y, dx: aim.x, dy: aim.y, scale: 1, start: Reach { over: 0, under: 1 } }
}

spec fn is_inside(room: Room, spot: Spot) -> Bool {
  0 < spot.x < room.width * spot.scale and 0 < spot.y < room.depth * spot.scale
}

// One that starts on an outer wall may point out of the room, or along that wall.
spec fn enters(room: Room, ray: Ray) -> Bool {
  opaque
  any t: Fraction {
    is_less(start_of(ray), t) and is_inside(room, spot_at(ray, t))
  }
}

pub spec fn sees(shapes: Scene, eye: Point, aim: Aim, item: Size) -> Bool {
  opaque
  enters(shapes.room, line_of_sight(eye, aim)) and finds(shapes, line_of_sight(eye, aim), item)
}

pub spec fn sight_ends_on(shapes: Scene, eye: Point, aim: Aim, end: Barrier?) -> Bool {
  opaque
  ray = line_of_sight(eye, aim)
  if enters(shapes.room, ray) { ends_on(shapes, ray, end) } else { end is none }
}

spec fn is_same_spot(spot: Spot, other: Spot) -> Bool {
  spot.x * other.scale == other.x * spot.scale and spot.y * other.scale == other.y * spot.scale
}

// The law of reflection: `onward` starts where the ray hits the mirror. It goes along the glass as
// fast as the ray did, and away from it as fast as the ray came.
spec fn is_bounce(ray: Ray, mirror: Edge, onward: Ray) -> Bool {
  opaque
  (x, y) = (mirror.to.x - mirror.from.x, mirror.to.y - mirror.from.y)
  onward.scale > 0
    and hits(ray, mirror, start_of(onward))
    and is_same_spot(spot_at(ray, start_of(onward)), spot_at(onward, start_of(onward)))
    and (onward.dx * x + onward.dy * y) * ray.scale == (ray.dx * x + ray.dy * y) * onward.scale
    and (onward.dx * y - onward.dy * x) * ray.scale == (ray.dy * x - ray.dx * y) * onward.scale
}

// These are exactly the items that the line of sight finds once it has bounced off the mirror.
spec fn are_reflected(shapes: Scene, eye: Point, aim: Aim, mirror: Edge, items: [Size]) -> Bool {
  opaque
  any onward: Ray {
    is_bounce(line_of_sight(eye, aim), mirror, onward)
      and every item: Size { items.has(item) == finds(shapes, onward, item) }
  }
}

// The eye is on the side that reflects.
spec fn is_in_front(eye: Point, mirror: Edge) -> Bool { turn(mirror.from, mirror.to, eye) < 0 }

// There's a reflection exactly if the line of sight ends on the front of a mirror, and it names
// that mirror.
pub spec fn is_true_reflection(
  shapes: Scene,
  eye: Point,
  aim: Aim,
  end: Barrier?,
  reflection: Reflection?,
) -> Bool {
  if end is some(glass) and glass.surface is :mirror(mirror) and is_in_front(eye, glass.edge) {
    reflection is some(image)
      and image.mirror == mirror
      and are_reflected(shapes, eye, aim, glass.edge, image.items)
  } else {
    reflection is none
  }
}

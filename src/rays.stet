// Follows one line of sight through a scene. The arithmetic is exact, so that no rounding lets a
// ray through a wall or through the joint of two.
import ./geometry { Edge, Point, Vector, rounded, sweep }
import ./plan { Room }
import ./scene { Barrier, Body, Scene }

part light, proofs/rays, proofs/light

// Wide enough for the aim of the longest lens on the smallest sensor.
const max_step = 2_000_000
type Step = Int where -max_step <= it <= max_step

pub data Aim { x: Step, y: Step }

// This is exact for an offset in whole millimeters. Any other is scaled up to lose little.
pub fn Aim.along(offset: Vector) -> Aim {
  step = offset.scale((F64(max_step) / offset.length().ceil()).floor())
  Aim { x: rounded(step.x), y: rounded(step.y) }
}

// How far along a ray something is, as an exact fraction of the ray's step.
data Reach { over: i128, under: i128 } where under > 0

// The points ((x, y) + t * (dx, dy)) / scale, for every t beyond `start`.
data Ray { x: Int, y: Int, dx: Int, dy: Int, scale: Int, start: Reach }

data Stop { barrier: Barrier, reach: Reach }

// The items that a ray passes through, and the barrier that ends it. There are neither if it starts
// on an outer wall, and doesn't go into the room.
pub type Leg { pub readonly items: List<Size>, pub readonly barrier: Barrier?, ray: Ray }

// A whole line of sight. It has a second leg if the first ends on the front of a mirror.
pub type Sight { pub readonly direct: Leg, bounce: Bounce? }

data Bounce { mirror: Size, leg: Leg }

pub data Reflection { mirror: Size, items: List<Size> }

// Positive if the path through the three points bends to the right.
spec fn turn(a: Point, b: Point, c: Point) -> Int {
  (b.x - a.x) * (c.y - a.y) - (b.y - a.y) * (c.x - a.x)
}

// The point is between the wall's left and right ends as the eye sees them, and not on its near
// side.
spec fn is_in_shadow(eye: Point, left: Point, right: Point, point: Point) -> Bool {
  turn(eye, left, right) > 0
    and turn(eye, left, point) >= 0
    and turn(eye, point, right) >= 0
    and turn(left, right, point) <= 0
}

spec fn is_behind(eye: Point, wall: Edge, point: Point) -> Bool {
  is_in_shadow(eye, wall.from, wall.to, point) or is_in_shadow(eye, wall.to, wall.from, point)
}

// Whether every corner of the body is behind one wall or mirror.
spec fn is_hidden(eye: Point, body: Body, barriers: [Barrier]) -> Bool {
  any barrier in barriers {
    every edge in body.outline {
      is_behind(eye, barrier.edge, edge.from) and is_behind(eye, barrier.edge, edge.to)
    }
  }
}

pub spec fn is_exposed(shapes: Scene, eye: Point, item: Size) -> Bool {
  any body in shapes.bodies {
    body.item == item and not is_hidden(eye, body, shapes.barriers)
  }
}

// A caller that has no use for the second leg can save tracing it.
pub fn look(shapes: Scene, eye: Point, aim: Aim, follows_mirror: Bool = true) -> Sight {
  claim every item in result.direct.items { is_exposed(shapes, eye, item) }
  claim every item: Size {
    result.direct.items.has(item) == sees(shapes, eye, aim, item)
  }

  claim sight_ends_on(shapes, eye, aim, result.direct.barrier)
  claim if follows_mirror {
    is_true_reflection(shapes, eye, aim, result.direct.barrier, result.reflection())
  }

  leg = direct(shapes, eye, aim)
  var bounce: Bounce? = none
  if follows_mirror and leg.barrier is some(end) and end.mirror_facing(eye) is some(mirror) {
    bounce = Bounce { mirror, leg: reflected(shapes, eye, aim, end.edge) }
  }

  Sight { direct: leg, bounce }
}

pub fn Sight.reflection(take self) -> Reflection? {
  bounce = try take @bounce
  Reflection { mirror: bounce.mirror, items: take bounce.leg.items }
}

// Whether it gets as far as the point that it was aimed at, directly or else by way of `mirror`.
// The first leg counts either way, since a point that's behind the glass isn't reflected.
pub fn Sight.gets_to(self, point: Point, mirror: Size?) -> Bool {
  if not @direct.gets_to(point) { return false }
  mirror is none
    or @bounce is some(bounce) and bounce.mirror == mirror and bounce.leg.gets_to(point)
}

// Whether the point is on this side of the barrier that ends the leg, or right on it.
fn Leg.gets_to(self, point: Point) -> Bool {
  edge = @barrier?.edge else return false
  far_side = cross(edge.to.x - edge.from.x, edge.to.y - edge.from.y, @ray.dx, @ray.dy)
  sweep(edge.from, edge.to, point).sign() != far_side.sign()
}

pub fn direct(shapes: Scene, eye: Point, aim: Aim) -> Leg {
  require shapes.room.holds(eye)

  // Wherever it's aimed, a ray never finds something that's wholly behind a wall.
  claim every item in result.items { is_exposed(shapes, eye, item) }

  // It finds all that's in view along it, and nothing else, however many walls there are.
  claim every item: Size { result.items.has(item) == sees(shapes, eye, aim, item) }
  claim sight_ends_on(shapes, eye, aim, result.barrier)

  ray = Ray.new(eye, aim)

  // A wall that the eye is on can't stop a ray, which would go round the ends of the inner walls.
  if not points_inward(shapes.room, eye, aim) { return Leg { items: [], barrier: none, ray } }

  prove every body in shapes.bodies {
    if reaches(ray, body, shapes.barriers) { not is_hidden(eye, body, shapes.barriers) }
  } by {
    reached_is_not_hidden(ray, eye, body, shapes.barriers)
  }

  ray.follow(shapes)
}

// Whether a step of half a millimeter that way ends clear of the outer walls.
fn points_inward(room: Room, eye: Point, aim: Aim) -> Bool {
  require room.holds(eye)
  claim result == enters(room, line_of_sight(eye, aim))

  // That much of even the longest aim is at most half a millimeter.
  proof enters_at(room, line_of_sight(eye, aim), Fraction { over: 1, under: 4_000_000 })
  0 < 2 * eye.x + aim.x.sign() < 2 * room.width and 0 < 2 * eye.y + aim.y.sign() < 2 * room.depth
}

// Follows the same line of sight onward from `mirror`, which is where `direct` said that it ends.
fn reflected(shapes: Scene, eye: Point, aim: Aim, mirror: Edge) -> Leg {
  claim are_reflected(shapes, eye, aim, mirror, result.items)

  start = Ray.new(eye, aim).reach_of(mirror) else panic("the ray reaches the mirror")

  // It's a ray from the eye's image, which counts only once it has come out through the glass.
  (along_x, along_y) = (mirror.to.x - mirror.from.x, mirror.to.y - mirror.from.y)
  scale = along_x * along_x + along_y * along_y
  (x, y) = flipped(eye.x - mirror.from.x, eye.y - mirror.from.y, along_x, along_y)
  (dx, dy) = flipped(aim.x, aim.y, along_x, along_y)
  ray = Ray { x: mirror.from.x * scale + x, y: mirror.from.y * scale + y, dx, dy, scale, start }
  proof image_ray_is_bounce(eye, aim, mirror, ray)
  ray.follow(shapes)
}

// Reflects a vector in an axis. To stay whole, it's multiplied by the axis's length squared.
fn flipped(x: Int, y: Int, axis_x: Int, axis_y: Int) -> (Int, Int) {
  (straight, across) = (axis_x * axis_x - axis_y * axis_y, 2 * axis_x * axis_y)
  (straight * x + across * y, across * x - straight * y)
}

fn Ray.new(eye: Point, aim: Aim) -> Ray {
  Ray { x: eye.x, y: eye.y, dx: aim.x, dy: aim.y, scale: 1, start: Reach { over: 0, under: 1 } }
}

fn Ray.follow(self, shapes: Scene) -> Leg {
  proved require @scale > 0
  claim every item in result.items {
    any body in shapes.bodies { body.item == item and reaches(self, body, shapes.barriers) }
  }

  claim every item: Size { result.items.has(item) == finds(shapes, self, item) }
  claim ends_on(shapes, self, result.barrier)

  stop = @first_stop(shapes.barriers)
  var items = List<Size>()
  for body in shapes.bodies {
    proof before_stop_is_clear(self, stop, shapes.barriers, body)
    if @passes_through(body, stop?.reach) { items.push(body.item) }
  }

  Leg { items, barrier: stop?.barrier, ray: self }
}

fn Ray.first_stop(self, barriers: [Barrier]) -> Stop? {
  claim is_first_stop(self, result, barriers)

  var nearest: Stop? = none
  for at, barrier in barriers {
    if @reach_of(barrier.edge) is some(reach) and reach.is_within(nearest?.reach) {
      proof nearer_is_open(self, reach, nearest?.reach, barriers[..at])
      nearest = Stop { barrier, reach }
    }
  }

  nearest
}

fn Ray.passes_through(self, body: Body, limit: Reach?) -> Bool {
  claim result == any edge in body.outline { meets_before(self, edge, limit) }

  body.outline.any(edge => @reach_of(edge) is some(reach) and reach.is_within(limit))
}

// Returns where the ray crosses the edge, whose ends count. One that's seen end-on is missed.
fn Ray.reach_of(self, edge: Edge) -> Reach? {
  claim (result is not none) == meets(self, edge)
  claim if result is some(found) {
    found.over == top(self, edge) and found.under == bottom(self, edge)
  }

  (from_x, from_y) = (edge.from.x * @scale - @x, edge.from.y * @scale - @y)
  (to_x, to_y) = (edge.to.x * @scale - @x, edge.to.y * @scale - @y)
  from_side = cross(@dx, @dy, from_x, from_y)
  to_side = cross(@dx, @dy, to_x, to_y)
  if from_side < 0 and to_side < 0 or from_side > 0 and to_side > 0 { return none }

  (along_x, along_y) = (edge.to.x - edge.from.x, edge.to.y - edge.from.y)
  over = cross(from_x, from_y, along_x, along_y)
  under = cross(@dx, @dy, along_x, along_y)
  if under == 0 { return none }

  reach = if under > 0 { Reach { over, under } } else { Reach { over: -over, under: -under } }
  if @start.is_before(reach) { reach } else { none }
}

fn Reach.is_before(self, other: Reach) -> Bool {
  claim result == (@over * other.under < other.over * @under)

  // After a reflection in a large room, those products don't fit in 128 bits. So this scales down
  // the fraction that has the larger denominator.
  if other.under <= @under {
    (@over.mul_div(other.under, @under, :floor) else panic("it only shrinks")) < other.over
  } else {
    @over < (other.over.mul_div(@under, other.under, :ceiling) else panic("it only shrinks"))
  }
}

fn Reach.is_within(self, limit: Reach?) -> Bool {
  end = limit else return true
  @is_before(end)
}

fn cross(ax: Int, ay: Int, bx: Int, by: Int) -> i128 { i128(ax) * by - i128(ay) * bx }

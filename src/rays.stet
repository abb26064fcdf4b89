// Follows one line of sight through a scene. The arithmetic is exact, so that no rounding lets a
// ray through a wall or through the joint of two.
import ./geometry { Edge, Point }
import ./scene { Barrier, Body, Scene }

type Step = Int where -1_000_000 <= it <= 1_000_000

pub data Aim { x: Step, y: Step }

// How far along a ray something is, as an exact fraction of the ray's step.
data Reach { over: i128, under: i128 } where under > 0

// The points (x, y) + t * (dx, dy), for every t beyond `start`.
data Ray { x: Int, y: Int, dx: Int, dy: Int, start: Reach }

data Stop { barrier: Barrier, reach: Reach }

// The items that a ray passes through, and the barrier that ends it. There's no barrier if it
// starts on an outer wall and leaves the room.
pub data Leg { items: List<Size>, barrier: Barrier? }

pub fn direct(shapes: Scene, eye: Point, aim: Aim) -> Leg { Ray.new(eye, aim).follow(shapes) }

fn Ray.new(eye: Point, aim: Aim) -> Ray {
  Ray { x: eye.x, y: eye.y, dx: aim.x, dy: aim.y, start: Reach { over: 0, under: 1 } }
}

fn Ray.follow(self, shapes: Scene) -> Leg {
  stop = @first_stop(shapes.barriers)
  var items = List<Size>()
  for body in shapes.bodies {
    if @passes_through(body, stop?.reach) { items.push(body.item) }
  }

  Leg { items, barrier: stop?.barrier }
}

fn Ray.first_stop(self, barriers: [Barrier]) -> Stop? {
  var nearest: Stop? = none
  for barrier in barriers {
    if @reach_of(barrier.edge) is some(reach) and reach.is_within(nearest?.reach) {
      nearest = Stop { barrier, reach }
    }
  }

  nearest
}

fn Ray.passes_through(self, body: Body, limit: Reach?) -> Bool {
  body.outline.any(edge => @reach_of(edge) is some(reach) and reach.is_within(limit))
}

// Returns where the ray crosses the edge, whose ends count. One that's seen end-on is missed.
fn Ray.reach_of(self, edge: Edge) -> Reach? {
  (from_x, from_y) = (edge.from.x - @x, edge.from.y - @y)
  (to_x, to_y) = (edge.to.x - @x, edge.to.y - @y)
  from_side = cross(@dx, @dy, from_x, from_y)
  to_side = cross(@dx, @dy, to_x, to_y)
  if from_side < 0 and to_side < 0 or from_side > 0 and to_side > 0 { return none }

  (along_x, along_y) = (edge.to.x - edge.from.x, edge.to.y - edge.from.y)
  over = cross(from_x, from_y, along_x, along_y)
  under = cross(@dx, @dy, along_x, along_y)
  if under == 0 { return none }

  reach = if under > 0 { Reach { over, under } } else { Reach { over: -over, under: -under } }
  if @start.is_before(reach) { reach } else { none }
}

fn Reach.is_before(self, other: Reach) -> Bool { @over * other.under < other.over * @under }

fn Reach.is_within(self, limit: Reach?) -> Bool {
  end = limit else return true
  @is_before(end)
}

fn cross(ax: Int, ay: Int, bx: Int, by: Int) -> i128 { i128(ax) * by - i128(ay) * bx }

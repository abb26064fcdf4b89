// The shapes that a plan's items have on the floor.
import ./geometry { Edge, Line, Point, Vector, direction, sweep, turned }
import ./plan { Item, Kind, Plan, Room }

// The glass is this far in front of a mirror's place, so one that's put on a wall hangs clear of
// it.
const mirror_thickness = 10.0

// The numbers here and in a Body are indexes into the plan's items.
pub type Surface = outer_wall | wall(Size) | mirror(Size)

// Something that can't be seen through.
pub data Barrier { surface: Surface, edge: Edge }

// A person or a piece of equipment. It hides nothing, since a sketch doesn't say how tall it is.
pub data Body { item: Size, outline: List<Edge> }

pub data Scene { room: Room, barriers: List<Barrier>, bodies: List<Body> }

// A wall or a mirror's glass, just where it is. It's `ahead` of its item's place, and `half` runs
// from its middle to the end on the item's own right. `facing` has a length of 1.
pub type Panel { place: Point, facing: Vector, ahead: Vector, half: Vector }

pub fn Panel.of(item: Item) -> Panel? {
  match item.kind {
    :wall(length) => Panel.new(item, length, 0.0)
    :mirror(length) => Panel.new(item, length, mirror_thickness)
    :speaker | :bystander | :camera(_) | :lamp | :stand => none
  }
}

pub fn glass_of(mirror: Item) -> Panel { Panel.of(mirror) else panic("a mirror has glass") }

fn Panel.new(item: Item, length: Int, ahead: F64) -> Panel {
  facing = direction(item.heading)
  half = direction(turned(item.heading, 90)).scale(F64(length) / 2.0)
  Panel { place: item.at, facing, ahead: facing.scale(ahead), half }
}

// Rays are exact, so the edge that they meet has its ends rounded to millimeters. Whatever has to
// agree with the picture goes by this too: gazes, angles, and who's in front of whom.
pub fn Panel.traced_edge(self) -> Edge {
  Edge { from: @place.offset(@ahead - @half), to: @place.offset(@ahead + @half) }
}

// Rounding turns an edge a little, which can change a distance by a centimeter, or hide an end
// that's just inside a wall. So whatever a tape measure could check goes by the true line and ends.
pub fn Panel.true_line(self) -> Line { Line { through: @middle(), along: @half } }

pub fn Panel.true_ends(self) -> [Vector; 2] { [@middle() - @half, @middle() + @half] }

// How far the point is in front of the true line. It's negative if the point is behind.
pub fn Panel.height_of(self, point: Vector) -> F64 { (point - @middle()).dot(@facing) }

fn Panel.middle(self) -> Vector { @place.vector() + @ahead }

pub table radius(kind: Kind) -> Int? {
  :speaker or :bystander => 220
  :camera(_) or :lamp    => 150
  :stand                 => 80
  :mirror(_) or :wall(_) => none
}

// Returns the mirror that this is, unless `eye` can see only its back.
pub fn Barrier.mirror_facing(self, eye: Point) -> Size? {
  if @surface is :mirror(item) and sweep(eye, @edge.from, @edge.to) < 0 { item } else { none }
}

pub fn Scene.of(layout: Plan) -> Scene {
  // Nothing in the plan is left out.
  claim result.room == layout.room
  claim every index, item in layout.items { has_shape(result.barriers, result.bodies, index, item) }
  claim every wall in outer_walls(layout.room) { result.barriers.has(wall) }

  // Each shape bears the number of the item that it was made from.
  claim every barrier in result.barriers { is_barrier_of(layout, barrier) }
  claim every body in result.bodies { is_body_of(layout, body) }

  var walls = outer_walls(layout.room), mirrors = List<Barrier>(), bodies = List<Body>()
  for index, item in layout.items {
    if Panel.of(item) is some(panel) {
      edge = panel.traced_edge()
      if item.kind is :mirror(_) {
        mirrors.push(Barrier { surface: :mirror(index), edge })
      } else {
        walls.push(Barrier { surface: :wall(index), edge })
      }
    } else if radius(item.kind) is some(size) {
      bodies.push(Body { item: index, outline: octagon(item.at, size) })
    }
  }

  // Where two barriers meet, the earlier one stops a ray. Walls are first so that no reflection
  // can slip through the joint.
  Scene { room: layout.room, barriers: walls + mirrors, bodies }
}

spec fn has_shape(barriers: [Barrier], bodies: [Body], index: Size, item: Item) -> Bool {
  match item.kind {
    :wall(_) => any barrier in barriers { barrier.surface == :wall(index) }
    :mirror(_) => any barrier in barriers { barrier.surface == :mirror(index) }
    :speaker | :bystander | :camera(_) | :lamp | :stand => any body in bodies { body.item == index }
  }
}

spec fn is_barrier_of(layout: Plan, barrier: Barrier) -> Bool {
  match barrier.surface {
    :outer_wall => outer_walls(layout.room).has(barrier)
    :wall(index) => layout.items.get(index) is some(item)
      and item.kind is :wall(length)
      and barrier.edge == Panel.new(item, length, 0.0).traced_edge()
    :mirror(index) => layout.items.get(index) is some(item)
      and item.kind is :mirror(length)
      and barrier.edge == Panel.new(item, length, mirror_thickness).traced_edge()
  }
}

spec fn is_body_of(layout: Plan, body: Body) -> Bool {
  layout.items.get(body.item) is some(item)
    and radius(item.kind) is some(size)
    and body.outline == octagon(item.at, size)
}

// Returns every corner, and every point where a barrier cuts through something. As a ray sweeps
// across the scene, what it meets can change only when it passes one of these.
pub fn Scene.landmarks(self) -> List<Vector> {
  var edges = @bodies.flat_map(body => body.outline)
  var points = edges.map(edge => edge.from.vector())
  for barrier in @barriers {
    points.extend([barrier.edge.from.vector(), barrier.edge.to.vector()])
    points.append(edges.filter_map(edge => edge.crossing(barrier.edge)))
    edges.push(barrier.edge)
  }

  points
}

fn outer_walls(room: Room) -> List<Barrier> {
  corners = [
    Point { x: 0, y: 0 },
    Point { x: room.width, y: 0 },
    Point { x: room.width, y: room.depth },
    Point { x: 0, y: room.depth },
  ]
  polygon(corners).map(edge => Barrier { surface: :outer_wall, edge })
}

fn octagon(middle: Point, size: Int) -> List<Edge> {
  polygon(List.filled_by(8, i => middle.offset(direction(i * 45).scale(F64(size)))))
}

fn polygon(corners: [Point]) -> List<Edge> {
  List.filled_by(corners.size, i => Edge { from: corners[i], to: corners[(i + 1) % corners.size] })
}

test "rounding its ends turns even the smallest mirror by less than half a degree" {
  heading = each(0..360)
  mirror = Item { name: "Hand", kind: :mirror(200), at: Point { x: 0, y: 0 }, heading }
  edge = glass_of(mirror).traced_edge()
  skew = (edge.to.vector() - edge.from.vector()).dot(direction(heading)) / 200.0
  expect skew.abs().to_degrees() < 0.5
}

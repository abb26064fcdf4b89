// Points and headings on the floor, in whole millimeters and degrees. As on the sketch, x runs to
// the east (right) and y to the south (down).
import vectors { Vec2, vec2 }

// Wide enough for the end of the longest wall, sticking out of the largest room.
pub type Coordinate = Int where -80_000 <= it <= 80_000

pub data Point { x: Coordinate, y: Coordinate }
pub data Edge { from: Point, to: Point }

// Degrees clockwise from north, which is the top of the sketch.
pub type Heading = Int where 0 <= it < 360

pub type Vector = Vec2<F64>

// A line that has no ends, and needn't pass through whole millimeters.
pub data Line { through: Vector, along: Vector }

// Lengths that differ by no more than this many millimeters are equal, but for floating point.
pub const hair = 1e-7

pub fn Point.vector(self) -> Vector { vec2(F64(@x), F64(@y)) }

// Rounds to the nearest millimeter.
pub fn Point.offset(self, step: Vector) -> Point {
  Point { x: @x + rounded(step.x), y: @y + rounded(step.y) }
}

pub fn Point.distance_to(self, other: Point) -> Int {
  rounded((other.vector() - @vector()).length())
}

// Returns none if the two points are the same.
pub fn Point.heading_to(self, other: Point) -> Heading? {
  if self == other { return none }
  turned(0, rounded(F64(other.x - @x).atan2(F64(@y - other.y)).to_degrees()))
}

pub fn turned(heading: Heading, degrees: Int) -> Heading {
  (heading + degrees.floor_mod(360)) % 360
}

// The nearest of the eight compass points, where north is 0 and north-east is 1.
pub fn octant(heading: Heading) -> Size { (heading + 22) / 45 % 8 }

// Seen from `eye`, this is positive if `second` is to the right of `first`, negative if it's to the
// left, and 0 if the three are in line.
pub fn sweep(eye: Point, first: Point, second: Point) -> Int {
  (first.x - eye.x) * (second.y - eye.y) - (first.y - eye.y) * (second.x - eye.x)
}

// Whether the points are on opposite sides of the edge's line, which goes on past both ends. A
// point that's on the line is on neither side.
pub fn Edge.separates(self, point: Point, other: Point) -> Bool {
  (side, other_side) = (sweep(@from, @to, point), sweep(@from, @to, other))
  side < 0 < other_side or other_side < 0 < side
}

// Returns none unless each edge passes right through the other.
pub fn Edge.crossing(self, other: Edge) -> Vector? {
  if not @separates(other.from, other.to) or not other.separates(@from, @to) { return none }

  (before, after) = (sweep(other.from, other.to, @from), sweep(other.from, other.to, @to))
  @from.vector() + (@to.vector() - @from.vector()).scale(F64(before) / F64(before - after))
}

pub fn Edge.line(self) -> Line {
  Line { through: @from.vector(), along: @to.vector() - @from.vector() }
}

// Returns where the point appears to be, in a mirror on this line.
pub fn Line.image_of(self, point: Vector) -> Vector {
  foot = @through + @along.scale((point - @through).dot(@along) / @along.length_squared())
  foot + foot - point
}

// Returns a vector of length 1.
pub fn direction(heading: Heading) -> Vector {
  angle = F64(heading).to_radians()
  vec2(angle.sin(), -angle.cos())
}

pub fn rounded(number: F64) -> Int {
  number.round().to_int() else panic("a measurement of a room is finite")
}

// Rounds to the nearest, and a half goes up.
pub fn centimeters(millimeters: Size) -> Size { (millimeters + 5) / 10 }

test "headings go clockwise from the top of the sketch" {
  middle = Point { x: 100, y: 100 }
  expect middle.heading_to(Point { x: 100, y: 0 }) == 0
  expect middle.heading_to(Point { x: 200, y: 100 }) == 90
  expect middle.heading_to(Point { x: 0, y: 200 }) == 225
  expect middle.heading_to(middle) is none
  expect turned(350, 15) == 5 and turned(5, -15) == 350
}

test "walking along a heading leads to a point on that heading" {
  heading: Heading = each(0..360)
  end = direction(heading).scale(1000.0)
  expect Point { x: 0, y: 0 }.heading_to(Point { x: rounded(end.x), y: rounded(end.y) }) == heading
}

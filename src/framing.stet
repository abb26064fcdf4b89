// Converts between places across a camera's picture and directions in the room.
import ./geometry { Heading, Point, Vector, direction, rounded, turned }
import ./plan { Optics }
import ./rays { Aim }

// A full-frame sensor, in micrometers. A smaller one's picture is enlarged to this.
pub const frame_width = 36_000

// A place across the picture, from its left edge.
pub type Column = Int where 0 <= it <= frame_width
pub data Span { left: Column, right: Column }

pub type Framing { pub readonly eye: Point, forward: Vector, right: Vector, focal_length: F64 }

// The lens that has the same view on full frame, in micrometers.
fn full_frame_lens(optics: Optics) -> Int {
  // Nothing is lost to rounding.
  claim result * optics.sensor.width == optics.lens * frame_width

  optics.lens * frame_width / optics.sensor.width
}

pub fn Framing.new(eye: Point, heading: Heading, optics: Optics) -> Framing {
  Framing {
    eye,
    forward: direction(heading),
    right: direction(turned(heading, 90)),
    focal_length: F64(full_frame_lens(optics)),
  }
}

// A smaller sensor frames just what a longer lens would.
pub proof fn equivalent_optics_frame_the_same(
  eye: Point,
  heading: Heading,
  optics: Optics,
  other: Optics,
) {
  require plan.are_equivalent(optics, other)

  claim identical(Framing.new(eye, heading, optics), Framing.new(eye, heading, other))
}

// Returns where a point falls in the picture, or none if it's out of frame.
pub fn Framing.column_of(self, point: Vector) -> Column? {
  offset = point - @eye.vector()
  depth = offset.dot(@forward)
  if depth <= 0.0 { return none }

  column = F64(frame_width / 2) + offset.dot(@right) / depth * @focal_length
  Column.of(try column.round().to_int())
}

// Returns the direction that's pictured in the middle of the span.
pub fn Framing.aim(self, span: Span) -> Aim {
  step =
    @forward.scale(2.0 * @focal_length) + @right.scale(F64(span.left + span.right - frame_width))
  Aim { x: rounded(step.x), y: rounded(step.y) }
}

// The angle from one edge of the picture to the other, in degrees.
pub fn field_of_view(optics: Optics) -> Int {
  rounded(2.0 * F64(frame_width / 2).atan2(F64(full_frame_lens(optics))).to_degrees())
}

expect [18, 35, 85].map(lens => field_of_view(Optics { lens })) == [90, 54, 24]
expect plan.Sensor.all.map(sensor => field_of_view(Optics { lens: 50, sensor })) == [40, 27, 20]

test "a camera that faces south has the east on its left" {
  south = Framing.new(Point { x: 100, y: 0 }, 180, Optics { lens: 18 })
  expect south.column_of(Point { x: 150, y: 100 }.vector()) == 9000
  expect south.column_of(Point { x: 201, y: 100 }.vector()) is none
  expect south.column_of(Point { x: 100, y: -50 }.vector()) is none
  expect south.aim(Span { left: 0, right: 0 }) == Aim { x: 36_000, y: 36_000 }
}

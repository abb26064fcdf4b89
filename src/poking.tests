// What a shot says of all this is tested in warnings.tests.
import vectors { vec2 }
import ./sets { item, plan_of }

// An octagon lies between two circles, and the inner one is 92% of its size.
test "a wall that reaches into something is reported from any side, and a clear one isn't" {
  (kind, radius): (plan.Kind, F64) = each((:speaker, 220.0), (:lamp, 150.0), (:stand, 80.0))
  heading = each(0..12) * 15
  along = geometry.direction(heading + 90)
  for x in -360..=360 by 20 {
    for y in -360..=360 by 20 {
      wall = item("Wall", :wall(200), 2000, 2000, heading)
      shapes = Scene.of(plan_of([wall, item("Thing", kind, 2000 + x, 2000 + y)]))
      middle = vec2(F64(x), F64(y))
      gap = (middle - along.scale(middle.dot(along).clamp(-100.0, 100.0))).length()

      // The ends and the corners are rounded to millimeters.
      if gap < 0.92 * radius - 1.5 {
        expect poking_bodies(shapes) == [Poke { item: 1, barrier: 0 }]
      }

      if gap > radius + 1.5 { expect poking_bodies(shapes) == [] }
    }
  }
}

import ./sets { camera, item, plan_of, random_plan }

test "each thing is drawn where it stands, with its name and the way that it faces" {
  layout = plan_of([
    item("Ann", :speaker, 1000, 1000, 90),
    item("Lamp 2", :lamp, 4000, 3000, 315),
    item("Mirror 1", :mirror(800), 2500, 0, 180),
  ])
  var frame = Frame.new((51, 21))
  draw(edit frame, Review.of(layout), none)
  picture = frame.text()
  lines = picture.lines()
  expect lines[5].char_list()[10] == '→' and lines[7].contains("Ann")
  expect lines[15].char_list()[40] == '↖' and lines[17].contains("L2")
  expect lines[1].contains("M1↓")
}

test "the edge of a picture ends on the wall that it meets" {
  shapes = Scene.of(plan_of([item("Wall", :wall(2000), 1500, 3000)]))
  view = Framing.new(geometry.Point { x: 2500, y: 4000 }, 0, plan.Optics { lens: 18 })
  expect sight_end(shapes, view, Span { left: 0, right: 0 }) == vec2(1500.0, 3000.0)
  expect sight_end(shapes, view, Span { left: frame_width, right: frame_width })
    == vec2(5000.0, 1500.0)
}

test "any plan can be drawn at any size" (seed: u64, columns: u8, rows: u8) {
  var frame = Frame.new((columns, rows))
  draw(edit frame, Review.of(random_plan(seed)), 0)
}

fn sketch_with(kind: plan.Kind) -> Text {
  var frame = Frame.new((51, 21))
  draw(edit frame, Review.of(plan_of([item("A", kind, 2500, 3800)])), 0)
  frame.text()
}

test "a smaller sensor's picture has the edges of a longer lens's" {
  expect sketch_with(camera(50, :super_35)) == sketch_with(camera(75))
  expect sketch_with(camera(50, :micro_four_thirds)) == sketch_with(camera(100))
  expect sketch_with(camera(50, :super_35)) != sketch_with(camera(50))
}

import ./sets { camera, item, kitchen, plan_of, random_plan }

fn drawn(layout: plan.Plan, columns: Int = 38) -> Text {
  var frame = Frame.new((columns, height))
  draw(edit frame, layout.items, shots.all(layout)[0], is_selected: false)
  frame.text()
}

test "a frame shows the speakers, and the lamp above the mirror that it's in" {
  expect drawn(kitchen()) == """
    ┌ Camera 1: 28 mm, 65° wide ─────────┐
    │C3               C1 L1              │
    │      █Ann→██          █Ben←██      │
    └───────────────═══M1════────────────┘
    """
}

test "a nearer person covers a further one" {
  layout = plan_of([
    item("Wide", camera(35), 2500, 3800),
    item("Ann", :speaker, 2500, 2800, 180),
    item("Ben", :speaker, 2500, 1000, 180),
  ])
  expect drawn(layout).contains("█Ann•█") and not drawn(layout).contains("B")
}

test "any shot can be drawn at any width" (seed: u64, columns: u8) {
  _ = drawn(random_plan(seed), columns)
}

test "a smaller sensor narrows the frame, and is named in its title" {
  expect drawn(kitchen(:super_35)) == """
    ┌ Camera 1: 28 mm S35, 46° wide ─────┐
    │                 C1  L1░            │
    │ ██Ann→███                ██Ben←███ │
    └──────────────═════M1═════──────────┘
    """
}

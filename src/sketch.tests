import ./sets { item, plan_of, random_plan }

test "each thing is drawn where it stands, with its name and the way that it faces" {
  layout = plan_of([
    item("Ann", :speaker, 1000, 1000, 90),
    item("Lamp 2", :lamp, 4000, 3000, 315),
    item("Mirror 1", :mirror(800), 2500, 0, 180),
  ])
  var frame = Frame.new((51, 21))
  draw(edit frame, layout, none)
  picture = frame.text()
  lines = picture.lines()
  expect lines[5].char_list()[10] == '→' and lines[7].contains("Ann")
  expect lines[15].char_list()[40] == '↖' and lines[17].contains("L2")
  expect lines[1].contains("M1↓")
}

test "any plan can be drawn at any size" (seed: u64, columns: u8, rows: u8) {
  var frame = Frame.new((columns, rows))
  draw(edit frame, random_plan(seed), 0)
}

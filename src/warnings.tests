import ./sets { item, plan_of }

fn warned(first: Item, second: Item) -> Text {
  layout = plan_of([item("Wide", :camera(18), 2500, 3800), first, second])
  about(layout.items, overlaps(Scene.of(layout)), shots.all(layout)[0]).join(" ")
}

test "a person who covers another's face is named, but not one who covers a shoulder" {
  ben = item("Ben", :speaker, 2500, 1000)
  expect warned(item("Ann", :speaker, 2400, 2800), ben) == "Ann is in front of Ben."
  expect warned(item("Ann", :speaker, 2250, 2800), ben) == ""
}

test "someone in a mirror can be covered on the way to the glass, or on the way back" {
  (ann, warning) = each(
    (item("Ann", :speaker, 1500, 2000), "Ann is in front of Ben in Glass."),
    (item("Ann", :speaker, 3500, 2000), "Ann in Glass is in front of Ben in Glass."),
  )
  layout = plan_of([
    item("Close", :camera(85), 1000, 3000, 27),
    item("Glass", :mirror(1000), 2500, 0, 180),
    item("Ben", :speaker, 4000, 3000),
    ann,
  ])
  expect about(layout.items, [], shots.all(layout)[0]) == [warning]
}

test "a lamp that shows because it stands in a wall is explained" {
  wall = item("Wall", :wall(2000), 2500, 2000)
  expect warned(wall, item("Key", :lamp, 2500, each(1900, 2000))) == "Key pokes through Wall."
  expect warned(wall, item("Key", :lamp, 2500, each(1850, 2150))) == ""
}

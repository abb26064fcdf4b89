import ./sets { item }

// Ann and Ben sit on the line y = 200.
fn flags(others: [Item]) -> List<Bool> {
  var items: List<Item> = [item("Ann", :speaker, 200, 200), item("Ben", :speaker, 300, 200)]
  items.extend(others)
  all(items).map(cut => cut.is_flagged())
}

fn camera(x: geometry.Coordinate, y: geometry.Coordinate) -> Item { item("C", :camera(35), x, y) }

test "only cameras on opposite sides are flagged" {
  expect flags([camera(100, 300), camera(400, 300), camera(250, 100)]) == [false, true, true]
  expect flags([camera(100, 300)]) == []
}

test "the line goes on past the speakers, and a centimeter over it counts" {
  expect flags([camera(10, 199), camera(10, 201)]) == [true]
}

test "a camera on the line cuts with both sides" {
  expect flags([camera(10, 200), camera(250, 100), camera(250, 300)]) == [false, false, true]
}

test "a third speaker has a line with each of the others, and a bystander has none" {
  expect flags([item("Cy", :bystander, 250, 100), camera(100, 300), camera(400, 300)]) == [false]

  items = [
    item("Ann", :speaker, 200, 200),
    item("Ben", :speaker, 300, 200),
    item("Cy", :speaker, 250, 100),
    camera(100, 300),
    camera(250, 300),
  ]
  expect all(items)
    == [Cut { cameras: Pair { first: 3, second: 4 }, crossed: [Pair { first: 0, second: 2 }] }]
}

test "two speakers on one spot have no line" {
  items = [
    item("Ann", :speaker, 200, 200),
    item("Ben", :speaker, 200, 200),
    camera(0, 0),
    camera(400, 400),
  ]
  expect not all(items)[0].is_flagged()
}

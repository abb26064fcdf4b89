import ./sets { camera, item, plan_of }

fn judged(items: [Item]) -> List<Cut> { all(items, shots.all(plan_of(items))) }

// Ann and Ben sit on the line y = 2000.
fn flags(others: [Item]) -> List<Bool> {
  var items: List<Item> = [item("Ann", :speaker, 2000, 2000), item("Ben", :speaker, 3000, 2000)]
  items.extend(others)
  judged(items).map(cut => cut.is_flagged())
}

fn placed(x: geometry.Coordinate, y: geometry.Coordinate) -> Item {
  item("C {x} {y}", camera(35), x, y)
}

test "only cameras on opposite sides are flagged" {
  expect flags([placed(1000, 3000), placed(4000, 3000), placed(2500, 1000)]) == [false, true, true]
  expect flags([placed(1000, 3000)]) == []
}

test "the line goes on past the speakers, and a centimeter over it counts" {
  expect flags([placed(100, 1990), placed(100, 2010)]) == [true]
}

test "a camera on the line cuts with both sides" {
  expect flags([placed(100, 2000), placed(2500, 1000), placed(2500, 3000)]) == [false, false, true]
}

test "a third speaker has a line with each of the others, and a bystander has none" {
  expect flags([item("Cy", :bystander, 2500, 1000), placed(1000, 3000), placed(4000, 3000)])
    == [false]

  items = [
    item("Ann", :speaker, 2000, 2000),
    item("Ben", :speaker, 3000, 2000),
    item("Cy", :speaker, 2500, 1000),
    placed(1000, 3000),
    placed(2500, 3000),
  ]
  expect judged(items) == [
    Cut {
      cameras: Pair { first: 3, second: 4 },
      crossed: [Pair { first: 0, second: 2 }],
      reversed: Reversals {},
      jumped: [],
    },
  ]
}

test "two speakers on one spot have no line" {
  items = [
    item("Ann", :speaker, 2000, 2000),
    item("Ben", :speaker, 2000, 2000),
    placed(0, 0),
    placed(4000, 4000),
  ]
  expect not judged(items)[0].is_flagged()
}

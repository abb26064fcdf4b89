import ./plan { Item }
import ./sets { item, plan_of }

fn looking_north(items: [Item]) -> Leg {
  direct(Scene.of(plan_of(items)), Point { x: 2500, y: 3900 }, Aim { x: 0, y: -1 })
}

test "a ray passes through people and ends on the far wall" {
  leg = looking_north([
    item("Ann", :speaker, 2500, 2000),
    item("Aside", :lamp, 2660, 1000),
    item("Behind", :lamp, 2650, 1000),
  ])
  expect leg.items == [0, 2] and leg.barrier?.surface == :outer_wall
}

test "the nearest wall stops it" {
  leg = looking_north([
    item("Far", :wall(1000), 2500, 1000),
    item("Near", :wall(1000), 2500, 3000),
    item("Ann", :speaker, 2500, 2000),
  ])
  expect leg.items == [] and leg.barrier?.surface == :wall(1)
}

test "it can't slip between two walls that meet" {
  leg = looking_north([
    item("Left", :wall(1000), 2000, 3000),
    item("Right", :wall(1000), 3000, 3000),
    item("Ann", :speaker, 2500, 2000),
  ])
  expect leg.items == []
}

test "a lamp that touches the back of a wall is hidden, and one that pokes through isn't" {
  wall = item("Wall", :wall(1000), 2500, 3000)
  expect looking_north([wall, item("Key", :lamp, 2500, 2850)]).items == []
  expect looking_north([wall, item("Key", :lamp, 2500, 2860)]).items == [1]
}

test "a mirror that's put on a wall hangs on the side that it faces" {
  wall = item("Wall", :wall(1000), 2500, 3000)
  expect looking_north([wall, item("Glass", :mirror(600), 2500, 3000, 180)]).barrier?.surface
    == :mirror(1)
  expect looking_north([wall, item("Glass", :mirror(600), 2500, 3000, 0)]).barrier?.surface
    == :wall(0)
}

test "a line of sight gets as far as the barrier that ends each leg, and no further" {
  shapes = Scene.of(plan_of([
    item("Glass", :mirror(1000), 2500, 990, 180),
    item("Wall", :wall(1000), 2500, 3500, each(0, 180)),
  ]))
  sight = look(shapes, Point { x: 2500, y: 3000 }, Aim { x: 0, y: -1 })
  places = [999, 1000, 3500, 3501].map(y => Point { x: 2500, y })
  expect places[..2].map(place => sight.gets_to(place, none)) == [false, true]
  expect places.map(place => sight.gets_to(place, 0)) == [false, true, true, false]
  expect not sight.gets_to(places[1], 1)
}

import ./plan { Item }
import ./sets { item, plan_of }

fn looking_north(items: [Item]) -> Leg {
  direct(Scene.of(plan_of(items)), Point { x: 250, y: 390 }, Aim { x: 0, y: -1 })
}

test "a ray passes through people and ends on the far wall" {
  leg = looking_north([
    item("Ann", :speaker, 250, 200),
    item("Aside", :lamp, 266, 100),
    item("Behind", :lamp, 265, 100),
  ])
  expect leg.items == [0, 2] and leg.barrier?.surface == :outer_wall
}

test "the nearest wall stops it" {
  leg = looking_north([
    item("Far", :wall(100), 250, 100),
    item("Near", :wall(100), 250, 300),
    item("Ann", :speaker, 250, 200),
  ])
  expect leg.items == [] and leg.barrier?.surface == :wall(1)
}

test "it can't slip between two walls that meet" {
  leg = looking_north([
    item("Left", :wall(100), 200, 300),
    item("Right", :wall(100), 300, 300),
    item("Ann", :speaker, 250, 200),
  ])
  expect leg.items == []
}

test "a lamp that touches the back of a wall is hidden, and one that pokes through isn't" {
  wall = item("Wall", :wall(100), 250, 300)
  expect looking_north([wall, item("Key", :lamp, 250, 285)]).items == []
  expect looking_north([wall, item("Key", :lamp, 250, 286)]).items == [1]
}

test "a mirror that's put on a wall hangs on the side that it faces" {
  wall = item("Wall", :wall(100), 250, 300)
  expect looking_north([wall, item("Glass", :mirror(60), 250, 300, 180)]).barrier?.surface
    == :mirror(1)
  expect looking_north([wall, item("Glass", :mirror(60), 250, 300, 0)]).barrier?.surface == :wall(0)
}

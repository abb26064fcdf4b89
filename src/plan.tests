import ./sets { item, plan_of }

test "a new item gets the first number that's free" {
  var lit = plan_of([item("Lamp 1", :lamp, 0, 0), item("Lamp 2", :lamp, 5000, 4000)])
  expect lit.free_name(:lamp) == "Lamp 3" and lit.free_name(:camera(35)) == "Camera 1"
  lit.remove(0)
  expect lit.free_name(:lamp) == "Lamp 1"
}

test "nothing can be left outside the room" {
  var lit = plan_of([item("Key", :lamp, 4500, 1000)])
  expect lit.add(item("Fill", :lamp, 5010, 0)) fails :outside_room
  expect lit.replace(0, item("Key", :lamp, 4500, -10)) fails :outside_room
  expect lit.resize(Room { width: 4400, depth: 4000 }) fails :in_the_way
  lit.resize(Room { width: 4500, depth: 1000 })
  expect lit.items == [item("Key", :lamp, 4500, 1000)]
}

test "two things can't share a name" {
  var lit = plan_of([item("Key", :lamp, 500, 500), item("Fill", :lamp, 900, 500)])
  expect lit.add(item("Key", :stand, 100, 100)) fails :name_taken
  expect lit.replace(1, item("Key", :lamp, 900, 500)) fails :name_taken
}

test "a name is one printable line" {
  expect is_name("Zoë") and is_name("田中 さん")
  expect not is_name(each("", " ", "Ann ", "A\nB", "A\tB", "\x1b[2J"))
}

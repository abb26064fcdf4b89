import ./sets { item, plan_of }

// The camera is at the south wall, and takes in 45 degrees on each side of north.
fn filmed(others: [Item]) -> Plan {
  var items: List<Item> = [item("Wide", :camera(18), 250, 380)]
  items.extend(others)
  plan_of(items)
}

fn names(layout: Plan, found: [Sighting]) -> Text {
  found.map(seen => layout.items[seen.item].name).join(", ")
}

fn subjects_of(layout: Plan, shot: Size = 0) -> Text { names(layout, all(layout)[shot].subjects) }
fn equipment_of(layout: Plan) -> Text { names(layout, all(layout)[0].equipment) }

test "subjects run from left to right, whichever way the camera faces" {
  layout = filmed([
    item("Ben", :speaker, 320, 200),
    item("Ann", :speaker, 180, 200),
    item("Cy", :bystander, 250, 150),
    item("Reverse", :camera(18), 250, 20, 180),
  ])
  expect subjects_of(layout) == "Ann, Cy, Ben"
  expect subjects_of(layout, 1) == "Ben, Cy, Ann"
  expect equipment_of(layout) == "Reverse"
}

test "a longer lens takes in less, and a shoulder is enough to be in the shot" {
  layout = filmed([
    item("Tight", :camera(85), 250, 380),
    item("Ann", :speaker, 180, 200),
    item("Ben", :speaker, 305, 200),
  ])
  expect subjects_of(layout) == "Ann, Ben" and subjects_of(layout, 1) == "Ben"
}

test "a wall hides what's wholly behind it, but not what sticks out" {
  layout = filmed([
    item("Wall", :wall(100), 250, 280),
    item("Ann", :speaker, 250, 180),
    item("Ben", :speaker, 340, 180),
    item("Key", :lamp, 200, 100),
  ])
  expect subjects_of(layout) == "Ben" and equipment_of(layout) == ""
}

test "two walls that meet hide what neither would alone" {
  layout = filmed([
    item("Left", :wall(100), 200, 280),
    item("Right", :wall(100), 300, 280),
    item("Ann", :speaker, 250, 180),
  ])
  expect subjects_of(layout) == ""
}

test "a lamp is found through a gap of one centimeter" {
  layout = filmed([
    item("Left", :wall(100), 200, 60),
    item("Right", :wall(100), 301, 60),
    item("Key", :lamp, 255, 20),
  ])
  expect equipment_of(layout) == "Key"
}

test "someone who shows on both sides of a pillar is listed once" {
  layout = filmed([item("Pillar", :wall(20), 250, 150), item("Ann", :speaker, 250, 100)])
  expect subjects_of(layout) == "Ann"
}

test "a lamp behind a speaker's head is reported" {
  layout = filmed([item("Ann", :speaker, 250, 300), item("Back", :lamp, 250, 50)])
  expect equipment_of(layout) == "Back"
}

import ./sets { item, plan_of }

// The camera is at the south wall, and takes in 45 degrees on each side of north.
fn filmed(others: [Item]) -> Plan {
  var items: List<Item> = [item("Wide", :camera(18), 2500, 3800)]
  items.extend(others)
  plan_of(items)
}

fn names(layout: Plan, found: [Sighting]) -> Text {
  found.map(seen => layout.items[seen.item].name).join(", ")
}

fn subjects_of(layout: Plan, shot: Size = 0) -> Text { names(layout, all(layout)[shot].subjects) }
fn equipment_of(layout: Plan) -> Text { names(layout, all(layout)[0].equipment) }

test "subjects run from left to right, whichever way the camera faces" {
  layout = filmed([
    item("Ben", :speaker, 3200, 2000),
    item("Ann", :speaker, 1800, 2000),
    item("Cy", :bystander, 2500, 1500),
    item("Reverse", :camera(18), 2500, 200, 180),
  ])
  expect subjects_of(layout) == "Ann, Cy, Ben"
  expect subjects_of(layout, 1) == "Ben, Cy, Ann"
  expect equipment_of(layout) == "Reverse"
}

test "a longer lens takes in less, and a shoulder is enough to be in the shot" {
  layout = filmed([
    item("Tight", :camera(85), 2500, 3800),
    item("Ann", :speaker, 1800, 2000),
    item("Ben", :speaker, 3050, 2000),
  ])
  expect subjects_of(layout) == "Ann, Ben" and subjects_of(layout, 1) == "Ben"
}

test "a wall hides what's wholly behind it, but not what sticks out" {
  layout = filmed([
    item("Wall", :wall(1000), 2500, 2800),
    item("Ann", :speaker, 2500, 1800),
    item("Ben", :speaker, 3400, 1800),
    item("Key", :lamp, 2000, 1000),
  ])
  expect subjects_of(layout) == "Ben" and equipment_of(layout) == ""
}

test "two walls that meet hide what neither would alone" {
  layout = filmed([
    item("Left", :wall(1000), 2000, 2800),
    item("Right", :wall(1000), 3000, 2800),
    item("Ann", :speaker, 2500, 1800),
  ])
  expect subjects_of(layout) == ""
}

test "a lamp is found through a gap of one centimeter" {
  layout = filmed([
    item("Left", :wall(1000), 2000, 600),
    item("Right", :wall(1000), 3010, 600),
    item("Key", :lamp, 2550, 200),
  ])
  expect equipment_of(layout) == "Key"
}

test "someone who shows on both sides of a pillar is listed once" {
  layout = filmed([item("Pillar", :wall(200), 2500, 1500), item("Ann", :speaker, 2500, 1000)])
  expect subjects_of(layout) == "Ann"
}

test "a lamp behind a speaker's head is reported" {
  layout = filmed([item("Ann", :speaker, 2500, 3000), item("Back", :lamp, 2500, 500)])
  expect equipment_of(layout) == "Back"
}

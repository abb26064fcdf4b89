import ./reading { named }
import ./sets { camera, item, plan_of }

// The camera is at the south wall, and takes in 45 degrees on each side of north.
fn filmed(others: [Item]) -> Plan {
  var items: List<Item> = [item("Wide", camera(18), 2500, 3800)]
  items.extend(others)
  plan_of(items)
}

fn listed(layout: Plan, found: [Sighting]) -> Text {
  found.map(seen => named(layout.items, seen.item, seen.mirror)).join(", ")
}

fn subjects_of(layout: Plan, shot: Size = 0) -> Text { listed(layout, all(layout)[shot].subjects) }
fn equipment_of(layout: Plan) -> Text { listed(layout, all(layout)[0].equipment) }

test "subjects run from left to right, whichever way the camera faces" {
  layout = filmed([
    item("Ben", :speaker, 3200, 2000),
    item("Ann", :speaker, 1800, 2000),
    item("Cy", :bystander, 2500, 1500),
    item("Reverse", camera(18), 2500, 200, 180),
  ])
  expect subjects_of(layout) == "Ann, Cy, Ben"
  expect subjects_of(layout, 1) == "Ben, Cy, Ann"
  expect equipment_of(layout) == "Reverse"
}

test "a longer lens takes in less, and a shoulder is enough to be in the shot" {
  layout = filmed([
    item("Tight", camera(85), 2500, 3800),
    item("Ann", :speaker, 1800, 2000),
    item("Ben", :speaker, 3050, 2000),
  ])
  expect subjects_of(layout) == "Ann, Ben" and subjects_of(layout, 1) == "Ben"
}

test "a wall hides what's wholly behind it, but not what sticks out" {
  layout = filmed([
    item("Wall", :wall(1000), 2500, 2800),
    item("Ann", :speaker, 2500, 1800),
    item("Ben", :speaker, 3400, 1800),
    item("Key", :lamp, 2000, 1000),
  ])
  expect subjects_of(layout) == "Ben" and equipment_of(layout) == ""
}

test "two walls that meet hide what neither would alone" {
  layout = filmed([
    item("Left", :wall(1000), 2000, 2800),
    item("Right", :wall(1000), 3000, 2800),
    item("Ann", :speaker, 2500, 1800),
  ])
  expect subjects_of(layout) == ""
}

test "a camera that stands against the room's wall doesn't see round a partition" {
  layout = plan_of([
    item("Camera", camera(35), 1000, 4000, 90),
    item("Partition", :wall(4000), 2500, 2000, 90),
    item("Ann", :speaker, 4000, 3800),
    item("Key", :lamp, 3500, 3900),
    item("Glass", :mirror(1000), 4500, 4000, 270),
  ])
  expect subjects_of(layout) == "" and equipment_of(layout) == ""
}

test "a lamp is found through a gap of one centimeter" {
  layout = filmed([
    item("Left", :wall(1000), 2000, 600),
    item("Right", :wall(1000), 3010, 600),
    item("Key", :lamp, 2550, 200),
  ])
  expect equipment_of(layout) == "Key"
}

test "someone who shows on both sides of a pillar is listed once" {
  layout = filmed([item("Pillar", :wall(200), 2500, 1500), item("Ann", :speaker, 2500, 1000)])
  expect subjects_of(layout) == "Ann"
}

test "a lamp behind a speaker's head is reported" {
  layout = filmed([item("Ann", :speaker, 2500, 3000), item("Back", :lamp, 2500, 500)])
  expect equipment_of(layout) == "Back"
}

// The camera is at x = 2500, so this shows it what's beside it at x = 4500.
fn glass(heading: geometry.Heading = 180) -> Item {
  item("Glass", :mirror(400), 3500, 1000, heading)
}

test "a lamp that's out of frame is reported with the mirror that shows it" {
  layout =
    filmed([item("Other", :mirror(400), 1500, 1000, 180), glass(), item("Key", :lamp, 4500, 3800)])
  expect equipment_of(layout) == "Key in Glass"
}

test "the back of a mirror reflects nothing, and hides what's behind it" {
  layout = filmed([glass(0), item("Key", :lamp, 4500, 3800), item("Boom", :stand, 3750, 300)])
  expect equipment_of(layout) == ""
}

test "a wall blocks a reflection on the way to the mirror, or on the way back" {
  wall = item("Wall", :wall(700), each(3000, 4000), 2400)
  expect equipment_of(filmed([glass(), item("Key", :lamp, 4500, 3800), wall])) == ""
}

test "a wall behind the mirror doesn't block it" {
  wall = item("Wall", :wall(3000), 3500, each(500, 1000))
  expect equipment_of(filmed([glass(), item("Key", :lamp, 4500, 3800), wall])) == "Key in Glass"
}

test "a camera sees itself, even in two mirrors that overlap" {
  layout =
    filmed([item("Hall", :mirror(600), 2500, 0, 180), item("Spare", :mirror(600), 2600, 0, 180)])
  expect equipment_of(layout) == "Wide in Hall"
}

test "equipment is reported for each way that it shows, and a person only once" {
  (west, east) =
    (item("West", :mirror(3000), 1500, 2000, 90), item("East", :mirror(3000), 3500, 2000, 270))
  expect equipment_of(filmed([west, east, item("Key", :lamp, 2500, 500)]))
    == "Key in West, Key, Key in East"

  layout = filmed([west, east, item("Ann", :speaker, 2200, 500), item("Ben", :speaker, 2800, 500)])
  expect subjects_of(layout) == "Ann, Ben"
}

test "someone who shows only in a mirror is a subject there" {
  layout = filmed([glass(), item("Ann", :speaker, 4500, 3700), item("Ben", :speaker, 3300, 2800)])
  expect subjects_of(layout) == "Ann in Glass, Ben"
}

test "a second reflection isn't followed" {
  periscope: List<Item> = [
    item("First", :mirror(400), 2500, 1000, 135),
    item("Second", :mirror(900), 4500, 1000, 225),
  ]
  expect equipment_of(filmed(periscope + [item("Key", :lamp, 3500, 1000)]))
    == "Key in First, Key, Key in Second"
  expect equipment_of(filmed(periscope + [item("Key", :lamp, 4500, 3500)])) == ""
}

test "the largest room, mirror and lens fit the arithmetic" {
  var hall = Plan.new(plan.Room { width: 50_000, depth: 50_000 })
  hall.add(item("Long", camera(each(8, 400), each(plan.Sensor.all)), 200, 49_800, 45))
  hall.add(item("Huge", :mirror(50_000), 49_000, 1000, 225))
  hall.add(item("Wall", :wall(50_000), 0, 50_000, 45))
  expect equipment_of(hall) == "Long in Huge"
}

test "crossing the line reverses a gaze, and so does a mirror at the side" {
  layout = filmed([
    item("Ann", :speaker, 2500, 1000, 90),
    item("Reverse", camera(18), 2500, 200, 180),
    item("Front", camera(18), 4000, 1000, 270),
    item("Back", camera(18), 2000, 1000, 90),
    item("Aside", camera(85), 2500, 3000, 315),
    item("West", :mirror(600), 1500, 2000, 90),
  ])
  gazes = all(layout).map(shot => shot.gaze(layout.items, shot.subjects[0]))
  expect gazes == [:right, :left, :at_lens, :away, :left]
}

test "a turn of 3° is a look to the side, whichever way the camera faces" {
  (x, y, heading): (geometry.Coordinate, geometry.Coordinate, geometry.Heading) =
    each((2000, 3000, 0), (1000, 3000, 45), (1000, 2000, 90), (2000, 1000, 180), (3000, 2000, 270))
  gazes = [-3, -2, 2, 3, 177, 178, 182, 183].map(turn => {
    layout = plan_of([
      item("Close", camera(50), x, y, heading),
      item("Ann", :speaker, 2000, 2000, geometry.turned(heading, turn)),
    ])
    taken = all(layout)
    taken[0].gaze(layout.items, taken[0].subjects[0])
  })

  expect gazes == [:left, :away, :away, :right, :right, :at_lens, :at_lens, :left]
}

test "someone on the camera's own spot faces away from it" {
  layout = filmed([item("Ann", :speaker, 2500, 3800, each(0..8) * 45)])
  taken = all(layout)
  expect taken[0].gaze(layout.items, taken[0].subjects[0]) == :away
}

import ./geometry
import ./reading { entries }
import ./sets {
  camera, item, kitchen, mirrored_portrait, plan_of, portrait, random_plan, shoulder_and_reflection,
  west_mirror_room,
}

// What a file of the plan's cards holds, for any test.
pub fn cards_of(layout: Plan) -> List<u8> { printout(Review.of(layout)).into_bytes() }

test "the printout has every card, with a blank line after each" {
  found = Review.of(kitchen())
  expect printout(found)
    == "{room_card(kitchen())}\n{found.shots.map(shot => "{camera_card(found, shot)}\n").join("")}"
}

test "a camera's card has all that its operator needs" {
  found = Review.of(kitchen())
  expect camera_card(found, found.shots[0]).trim_end() == """
    ┌──────────────────────────────────────────────────────────────────────┐
    │ Camera 1                                                             │
    ├──────────────────────────────────────────────────────────────────────┤
    │ Place  2.50 m east, 3.80 m south of the north-west corner            │
    │ Aim    N 0°                                                          │
    │ Lens   28 mm, 65° wide on full frame                                 │
    │                                                                      │
    │ Subjects, left to right                                              │
    │ - Ann, 2.40 m away, looks right, wide shot (3.09 m across)           │
    │ - Ben, 2.40 m away, looks left, wide shot (3.09 m across)            │
    │                                                                      │
    │ Equipment in the shot                                                │
    │ - Camera 3                                                           │
    │ - Camera 1 in Mirror 1                                               │
    │ - Lamp 1 in Mirror 1                                                 │
    │                                                                      │
    │ Cuts (✗ crosses the speakers' line, ! reverses or jumps)             │
    │ - ✗ Camera 1 + Camera 3 cross Ann–Ben                                │
    │ - ✓ Camera 1 + Camera 2 cut together                                 │
    │                                                                      │
    │ Watch out                                                            │
    │ - Ben also shows in Mirror 1.                                        │
    └──────────────────────────────────────────────────────────────────────┘
    """
}

test "the room's card gives everything a mark" {
  card = room_card(kitchen())
  expect kitchen().items.all(placed => card.contains("- {placed.name}: "))
  expect card.contains(
    "{"- Lamp 1: lamp".pad_end(68)} │\n│   3.30 m east, 3.20 m south · facing NW 315°"
  )
}

test "any plan has a card for the room, and one for each camera" (seed: u64) {
  layout = random_plan(seed)
  expect all(Review.of(layout)).count("┌")
    == 1 + layout.items.count(placed => placed.kind is :camera(_))
}

test "a card warns of a reflection when only a shoulder is in direct view" {
  layout = shoulder_and_reflection(80)
  expect entries(layout, "Side", "Subjects")
    == ["Ann, 1.80 m away, looks right, medium close-up (1.30 m across)"]
  expect entries(layout, "Side", "Watch out") == ["Ann also shows in Glass."]
  expect entries(layout, "Wide", "Watch out") == []
}

test "someone who shows only in a mirror is listed there, with no warning" {
  layout = shoulder_and_reflection(86)
  expect entries(layout, "Side", "Subjects").map(entry => "{entry.cut(',').0}") == ["Ann in Glass"]
  expect entries(layout, "Side", "Watch out") == []
}

test "of two people in a mirror, the warning is for the one who's also in direct view" {
  expect entries(west_mirror_room(), "Side", "Watch out").filter(entry => entry.contains("also"))
    == ["Ann also shows in Glass."]
}

test "every card warns of a mirror that's turned into its wall, before anything else" {
  var layout = kitchen()
  layout.replace(7, Item { ..layout.items[7], heading: 195 })
  warning = "Mirror 1 pokes through a wall."
  expect entries(layout, "Camera 1", "Watch out") == [warning, "Ann also shows in Mirror 1."]
  expect entries(layout, each("Camera 2", "Camera 3"), "Watch out").first() == warning
}

test "a mirror may hang flat on a wall, or touch one, but not go through it" {
  (x, y, heading, pokes): (geometry.Coordinate, geometry.Coordinate, geometry.Heading, Bool) = each(
    (2500, 1000, 180, false),
    (2500, 1000, 195, true),
    (500, 0, 180, false),
    (400, 0, 180, true),
  )
  layout = plan_of([
    item("Wide", camera(28), 2500, 3800),
    item("Wall", :wall(3000), 2500, 1000),
    item("Glass", :mirror(1000), x, y, heading),
  ])
  expect entries(layout, "Wide", "Watch out")
    == if pokes { ["Glass pokes through a wall."] } else { [] }
}

test "a card warns that Ben covers Ann's middle through any lens, while that's in the picture" {
  expect entries(sets.over_shoulder(each(100, 135, 200), 357), "Close", "Watch out")
    == ["Ben is in front of Ann."]

  aside = sets.over_shoulder(135, 350)
  expect entries(aside, "Close", "Subjects").map(entry => "{entry.cut(',').0}") == ["Ann"]
  expect entries(aside, "Close", "Watch out") == []
}

test "on Super 35, the kitchen's first camera loses Camera 3, and keeps what's in the mirror" {
  layout = kitchen(:super_35)
  expect all(Review.of(layout)).contains("│ Lens   28 mm, 46° wide on Super 35 ")
  expect room_card(layout).contains("│ - Camera 1: 28 mm S35, 46° wide ")
  expect entries(layout, "Camera 1", "Subjects") == [
    "Ann, 2.40 m away, looks right, medium shot (2.06 m across)",
    "Ben, 2.40 m away, looks left, medium shot (2.06 m across)",
  ]
  expect entries(layout, "Camera 1", "Equipment") == ["Camera 1 in Mirror 1", "Lamp 1 in Mirror 1"]
}

test "a card gives the shot's size for anyone, talking or silent" {
  (kind, size) = each(
    (camera(135), "extreme close-up (0.53"),
    (camera(85), "close-up (0.85"),
    (camera(50), "medium close-up (1.44"),
    (camera(24, :micro_four_thirds), "medium shot (1.50"),
    (camera(35), "medium shot (2.06"),
    (camera(24), "wide shot (3.00"),
  )
  layout = portrait([item("A", kind, 2500, 3000)], each(:speaker, :bystander))
  expect entries(layout, "A", "Subjects")
    == ["Ann, 2.00 m away, looks into the lens, {size} m across)"]
}

test "a reflection's width goes by the way through the mirror, as the card rounds it" {
  expect entries(mirrored_portrait(), "A", "Subjects")
    == ["Ann in Glass, 4.25 m away, looks right, medium shot (1.80 m across)"]

  // The exact distance, 4.454 m, would make this 1.89 m.
  expect entries(mirrored_portrait(), "B", "Subjects")
    == ["Ann in Glass, 4.45 m away, looks right, medium shot (1.88 m across)"]
  expect entries(mirrored_portrait(camera(35), 0), "B", "Subjects")
    == ["Ann, 2.00 m away, looks into the lens, medium shot (2.06 m across)"]
}

test "a distance of 2.025 m is 2.03 m" {
  half = portrait([item("A", camera(35), 2500, 3025)])
  expect entries(half, "A", "Subjects")[0].starts_with("Ann, 2.03 m away")
}

test "a half goes up by way of a mirror too, whichever way that faces" {
  (east, south, heading): (Int, Int, geometry.Heading) =
    each((0, -1, 0), (1, 0, 90), (0, 1, 180), (-1, 0, 270))

  // The light goes 1 m along the glass, and 1.875 m to it and back, which makes 2.125 m.
  (ahead, printed) = each((885, "2.13"), (884, "2.12"))
  (x, y) = (2500 + 500 * south, 2000 + 500 * east)
  layout = plan_of([
    item("Glass", :mirror(2000), 2500, 2000, heading),
    item("A", camera(24), x + 1010 * east, y + 1010 * south, geometry.turned(heading, 180)),
    item("Ann", :speaker, 5000 - x + ahead * east, 4000 - y + ahead * south),
  ])
  expect entries(layout, "A", "Subjects")[0].starts_with("Ann in Glass, {printed} m away")
}

test "someone on the camera's own spot has a size too" {
  expect entries(portrait([item("A", camera(35), 2500, 1000)]), "A", "Subjects")
    == ["Ann, 0.00 m away, is seen from behind, extreme close-up (0.00 m across)"]
}

// Returns the cards without their lenses, after each camera has been given the sensor. Its lens is
// `steps` times a number from 4 to 100, which its old lens decides.
fn cards_on(layout: Plan, sensor: plan.Sensor, steps: Int) -> List<Text> {
  var items = layout.items
  for edit next in items {
    if next.kind is :camera(optics) { next.kind = camera(max(optics.lens / 4, 4) * steps, sensor) }
  }

  printed = all(Review.of(plan_of(items, layout.room)))
  printed.lines().filter(line => not line.contains(" mm")).map(line => "{line}")
}

test "a smaller sensor's cards say just what a longer lens's would" (seed: u64) {
  for layout in [sets.mirrored_plan(seed), sets.any_size_plan(seed)] {
    expect cards_on(layout, :super_35, 2) == cards_on(layout, :full_frame, 3)
    expect cards_on(layout, :micro_four_thirds, 2) == cards_on(layout, :full_frame, 4)
  }
}

import ./plan { Plan }
import ./review { Review }
import ./sets { camera, item, mirrored_portrait, plan_of, portrait, side_by_side }
import ./wording

fn verdict(layout: Plan) -> Text {
  [cut] = Review.of(layout).cuts else panic("it has two cameras")
  wording.verdict(layout.items, cut)
}

const tick = "✓ A + B cut together"

test "two cameras side by side jump, unless their subject is silent" {
  expect verdict(side_by_side()) == "! A + B: a jump cut on Ann (10°)"
  expect verdict(side_by_side(:bystander)) == tick
}

test "it takes 30° to get away from a jump, and the angle is rounded down" {
  a = item("A", camera(50), 2500, 3000, 0)
  (x, heading, expected): (geometry.Coordinate, geometry.Heading, Str) = each(
    (2500, 0, "! A + B: a jump cut on Ann (0°)"),
    (1400, 29, "! A + B: a jump cut on Ann (28°)"),
    (1346, 30, "! A + B: a jump cut on Ann (29°)"),
    (3654, 330, "! A + B: a jump cut on Ann (29°)"),
    (1345, 30, tick),
    (3655, 330, tick),
    (1300, 31, tick),
  )
  expect verdict(portrait([a, item("B", camera(50), x, 3000, heading)])) == expected
}

test "cameras in line on either side of a speaker are 180° apart" {
  expect verdict(portrait([
    item("A", camera(50), 2500, 2000, 0),
    item("B", camera(50), 2500, 0, 180),
  ])) == tick
}

test "it takes one and a half times the width, whatever the sizes are called" {
  a = item("A", camera(24), 2500, 3000, 0)
  expect verdict(portrait([a, item("B", camera(35), 1940, 2920, 16)]))
    == "! A + B: a jump cut on Ann (16°)"
  expect verdict(portrait([a, item("B", camera(24, :super_35), 1940, 2920, 16)])) == tick
}

fn two_speakers(ann_heading: geometry.Heading) -> Plan {
  plan_of([
    item("Ann", :speaker, 2500, 1000, ann_heading),
    item("Ben", :speaker, 3500, 1000, 270),
    item("A", camera(24), 2100, 3500, 20),
    item("B", camera(24), 2900, 3500, 0),
  ])
}

test "each speaker is named once, in the first part that applies" {
  expect verdict(two_speakers(90)) == "! A + B: a jump cut on Ann (18°), Ben (15°)"
  expect verdict(two_speakers(180)) == "! A + B: the gaze flips for Ann; a jump cut on Ben (15°)"
}

test "two shots in one mirror jump, and a reflection doesn't with a direct view" {
  expect verdict(mirrored_portrait()) == "! A + B: a jump cut on Ann (6°)"
  expect verdict(mirrored_portrait(camera(35), 0)) == tick
}

test "shots in two mirrors don't jump, however alike they are" {
  layout = plan_of([
    item("Ann", :speaker, 3000, 1000, 180),
    item("North", :mirror(400), 5000, 1600, 270),
    item("South", :mirror(400), 5000, 2050, 270),
    item("A", camera(85), 3000, 2100, 75),
    item("B", camera(85), 3000, 3100, 62),
  ])
  expect shots.all(layout).map(shot => shot.subjects.map(seen => seen.mirror)) == [[1], [2]]
  expect verdict(layout) == tick
}

test "a crossed line names no jump cuts" {
  layout = plan_of([
    item("Ann", :speaker, 1500, 2000, 90),
    item("Ben", :speaker, 2500, 2000, 270),
    item("A", camera(35), 4500, 1700, 265),
    item("B", camera(35), 4500, 2300, 275),
  ])
  taken = shots.all(layout)
  expect between(layout.items, taken[0], taken[1], Reversals {}).size == 2
  expect verdict(layout) == "✗ A + B cross Ann–Ben"
}

test "a camera on the speaker's own spot has no angle to them, and makes no jump" {
  a = item("A", camera(35), 2500, 1000)
  expect verdict(portrait([a, item("B", camera(35), 2500, each(1000, 1010, 3000))])) == tick
}

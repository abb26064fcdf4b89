// Examples of the verdict on two cameras: mirrors that reverse, gazes that flip, and jump cuts.
// review.tests holds the verdicts in random rooms against a model.
import ./geometry
import ./jumps
import ./plan { Item, Plan }
import ./reading { entries, named, printed_cards }
import ./reversals { Reversals }
import ./review { Review }
import ./sets {
  camera, interview, item, mirrored_portrait, plan_of, portrait, shoulder_and_reflection,
  side_and_mirror, side_by_side, sofa, west_mirror_room,
}
import ./shots
import ./wording

// Expects this verdict and no other, in the list of cuts and on both cameras' cards.
fn check_verdict(layout: Plan, verdict: Str) {
  (items, found) = (layout.items, Review.of(layout))
  expect found.cuts.map(cut => wording.verdict(items, cut)) == [verdict]
  expect printed_cards(found)[1..].map(card => card.section("Cuts").entries)
    == [[verdict], [verdict]]

  // It doesn't matter which shot comes first.
  [shot, other] = found.shots else panic("it has two cameras")
  expect reversals.between(items, shot, other) == reversals.between(items, other, shot)
}

// How each shot lists its subjects, and which way they look.
fn listed(layout: Plan) -> List<Text> {
  shots.all(layout).map(shot => {
    shot.subjects
      .map(
        seen => "{named(layout.items, seen.item, seen.mirror)} {shot.gaze(layout.items, seen).mark}"
      )
      .join(", ")
  })
}

test "speakers are named once each, in the order in which they were added" {
  layout = interview(side_and_mirror())
  expect listed(layout) == ["Ann →, Ben ←", "Ben in Mirror →, Ann in Mirror ←"]
  check_verdict(layout, "! Wide + Side: a mirror reverses Ann, Ben")
}

test "a mirror reverses only the speakers whom both shots list" {
  check_verdict(interview(side_and_mirror(135, 167)), "! Wide + Side: a mirror reverses Ann")
}

fn north_mirror() -> Item { item("Mirror", :mirror(2000), 2500, 0, 180) }

test "a mirror that keeps two speakers' gazes but swaps their order reverses both" {
  layout = interview([item("Side", camera(70), 4500, 3000, 324), north_mirror()])
  check_verdict(layout, "! Wide + Side: a mirror reverses Ann, Ben")
}

test "a mirror that keeps the gazes and the order reverses nobody" {
  layout = interview([item("Side", camera(50), 2500, 1700, 0), north_mirror()])
  check_verdict(layout, "✓ Wide + Side cut together")
}

test "silent people are never reversed" {
  others = side_and_mirror()
  check_verdict(interview(others, ben: :bystander), "! Wide + Side: a mirror reverses Ann")
  check_verdict(interview(others, :bystander, :bystander), "✓ Wide + Side cut together")
}

test "looking into the lens, or being seen from behind, is neither left nor right" {
  (heading, mark): (geometry.Heading, Str) = each((0, "•"), (180, "↑"))
  layout = plan_of([
    item("Ann", :speaker, 2500, 1500, heading),
    item("Direct", camera(50), 500, 1500, 90),
    item("Bounced", camera(50), 2500, 500, 0),
    item("Mirror", :mirror(2000), 2500, 0, 180),
  ])
  expect listed(layout) == [if heading == 0 { "Ann ←" } else { "Ann →" }, "Ann in Mirror {mark}"]
  check_verdict(layout, "✓ Direct + Bounced cut together")
}

test "a shoulder in direct view decides the verdict, and without it the reflection does" {
  check_verdict(shoulder_and_reflection(80), "✓ Wide + Side cut together")
  check_verdict(shoulder_and_reflection(86), "! Wide + Side: a mirror reverses Ann")
}

test "opposite orders aren't a reversal if all are seen directly" {
  layout = plan_of([
    item("Ann", :speaker, 1800, 1500, 90),
    item("Ben", :speaker, 3200, 1500, 270),
    item("North", camera(18), 2500, 100, 180),
    item("In line", camera(18), 500, 1500, 90),
  ])
  expect listed(layout) == ["Ben →, Ann ←", "Ann ↑, Ben •"]
  check_verdict(layout, "✓ North + In line cut together")
}

test "opposite gazes are a flip, and no mirror's doing, if both are seen directly" {
  layout = plan_of([
    item("Ann", :speaker, 2500, 1500, 180),
    item("West", camera(35), 1500, 3500, 27),
    item("East", camera(35), 3500, 3500, 333),
  ])
  expect listed(layout) == ["Ann →", "Ann ←"]
  check_verdict(layout, "! West + East: the gaze flips for Ann")
}

test "two guests on a sofa flip their gazes between the far corners, unless they're silent" {
  check_verdict(sofa(:speaker), "! Left + Right: the gaze flips for Ann, Ben")
  check_verdict(sofa(:bystander), "✓ Left + Right cut together")
}

test "a lone speaker's gaze can flip, but not if they look into a lens" {
  ann = item("Ann", :speaker, 2500, 1000, 180)
  ben = item("Ben", :bystander, 2500, 3000, 0)
  side = item("Side", camera(85), 3400, 3000, 336)
  check_verdict(
    plan_of([ann, ben, item("Wide", camera(50), 1800, 3000, 19), side]),
    "! Wide + Side: the gaze flips for Ann",
  )
  check_verdict(
    plan_of([ann, item("Wide", camera(50), 2500, 3000, 0), side]),
    "✓ Wide + Side cut together",
  )
}

test "a verdict names those whom a mirror reverses, and then those whose gaze flips" {
  layout = plan_of([
    item("Ann", :speaker, 1000, 1000, 180),
    item("Ben", :speaker, 4000, 1000, 180),
    item("Glass", :mirror(2000), 2500, 0, 180),
    item("Wide", camera(24), 2500, 3500, 0),
    item("Side", camera(50), 500, 3000, 30),
  ])
  check_verdict(layout, "! Wide + Side: a mirror reverses Ben; the gaze flips for Ann")
}

test "someone whom a mirror reverses isn't named again for their gaze" {
  check_verdict(west_mirror_room(), "! Wide + Side: a mirror reverses Ann, Ben")
}

const tick = "✓ A + B cut together"

test "two cameras side by side jump, unless their subject is silent" {
  check_verdict(side_by_side(), "! A + B: a jump cut on Ann (10°)")
  check_verdict(side_by_side(:bystander), tick)
}

test "it takes 30° to get away from a jump, and the angle is rounded down" {
  a = item("A", camera(50), 2500, 3000, 0)
  (x, heading, expected): (geometry.Coordinate, geometry.Heading, Str) = each(
    (2500, 0, "! A + B: a jump cut on Ann (0°)"),
    (1400, 29, "! A + B: a jump cut on Ann (28°)"),
    (1346, 30, "! A + B: a jump cut on Ann (29°)"),
    (3654, 330, "! A + B: a jump cut on Ann (29°)"),
    (1345, 30, tick),
    (3655, 330, tick),
    (1300, 31, tick),
  )
  check_verdict(portrait([a, item("B", camera(50), x, 3000, heading)]), expected)
}

test "cameras in line on either side of a speaker are 180° apart" {
  check_verdict(
    portrait([item("A", camera(50), 2500, 2000, 0), item("B", camera(50), 2500, 0, 180)]),
    tick,
  )
}

test "it takes one and a half times the width, whatever the sizes are called" {
  a = item("A", camera(24), 2500, 3000, 0)
  check_verdict(
    portrait([a, item("B", camera(35), 1940, 2920, 16)]),
    "! A + B: a jump cut on Ann (16°)",
  )
  check_verdict(portrait([a, item("B", camera(24, :super_35), 1940, 2920, 16)]), tick)
}

fn two_speakers(ann_heading: geometry.Heading) -> Plan {
  plan_of([
    item("Ann", :speaker, 2500, 1000, ann_heading),
    item("Ben", :speaker, 3500, 1000, 270),
    item("A", camera(24), 2100, 3500, 20),
    item("B", camera(24), 2900, 3500, 0),
  ])
}

test "each speaker is named once, in the first part that applies" {
  check_verdict(two_speakers(90), "! A + B: a jump cut on Ann (18°), Ben (15°)")
  check_verdict(two_speakers(180), "! A + B: the gaze flips for Ann; a jump cut on Ben (15°)")
}

test "two shots in one mirror jump, and a reflection doesn't with a direct view" {
  check_verdict(mirrored_portrait(), "! A + B: a jump cut on Ann (6°)")
  check_verdict(mirrored_portrait(camera(35), 0), tick)
}

test "shots in two mirrors don't jump, however alike they are" {
  layout = plan_of([
    item("Ann", :speaker, 3000, 1000, 180),
    item("North", :mirror(400), 5000, 1600, 270),
    item("South", :mirror(400), 5000, 2050, 270),
    item("A", camera(85), 3000, 2100, 75),
    item("B", camera(85), 3000, 3100, 62),
  ])
  expect shots.all(layout).map(shot => shot.subjects.map(seen => seen.mirror)) == [[1], [2]]
  check_verdict(layout, tick)
}

test "a crossed line names no jump cuts" {
  layout = plan_of([
    item("Ann", :speaker, 1500, 2000, 90),
    item("Ben", :speaker, 2500, 2000, 270),
    item("A", camera(35), 4500, 1700, 265),
    item("B", camera(35), 4500, 2300, 275),
  ])
  taken = shots.all(layout)
  expect jumps.between(layout.items, taken[0], taken[1], Reversals {}).size == 2
  check_verdict(layout, "✗ A + B cross Ann–Ben")
}

test "a camera on the speaker's own spot has no angle to them, and makes no jump" {
  a = item("A", camera(35), 2500, 1000)
  check_verdict(portrait([a, item("B", camera(35), 2500, each(1000, 1010, 3000))]), tick)
}

test "a jump cut is on both cards, with the widths that decide it" {
  (sensor, across, verdict): (plan.Sensor, Str, Str) = each(
    (:full_frame, "1.58", "! A + B: a jump cut on Ann (10°)"),
    (:super_35, "1.05", "! A + B: a jump cut on Ann (10°)"),
    (:micro_four_thirds, "0.79", "✓ A + B cut together"),
  )
  var layout = side_by_side()
  layout.replace(2, Item { ..layout.items[2], kind: camera(50, sensor) })
  expect entries(layout, "A", "Subjects")[0].ends_with("(1.48 m across)")
  expect entries(layout, "B", "Subjects")[0].ends_with("({across} m across)")
  check_verdict(layout, verdict)
}

test "a distance of 2.0248 m is 2.02 m, which makes a jump cut" {
  layout = portrait([item("Near", camera(35), 1800, 2900, 20), item("Far", camera(70), 2500, 3700)])
  expect entries(layout, "Near", "Subjects")
    == ["Ann, 2.02 m away, looks right, medium shot (2.08 m across)"]
  check_verdict(layout, "! Near + Far: a jump cut on Ann (20°)")
}

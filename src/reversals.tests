import ./geometry
import ./wording
import ./sets { camera, interview, item, plan_of, side_and_mirror }

// Returns how each shot lists its subjects, the names of those whom a mirror reverses, and the
// names of those whose gaze flips.
fn compared(layout: plan.Plan) -> (List<Text>, Text, Text) {
  (items, taken) = (layout.items, shots.all(layout))
  listed = taken.map(shot => {
    shot.subjects
      .map(seen => "{wording.name_as_seen(items, seen.glimpse())} {shot.gaze(items, seen).mark}")
      .join(", ")
  })

  reversed = between(items, taken[0], taken[1])
  expect between(items, taken[1], taken[0]) == reversed
  (listed, wording.names(items, reversed.mirrored), wording.names(items, reversed.flipped))
}

test "speakers are named once each, in the order in which they were added" {
  expect compared(interview(side_and_mirror()))
    == (["Ann →, Ben ←", "Ben in Mirror →, Ann in Mirror ←"], "Ann, Ben", "")
}

test "looking into the lens, or being seen from behind, is neither left nor right" {
  (heading, mark): (geometry.Heading, Str) = each((0, "•"), (180, "↑"))
  (listed, mirrored, flipped) = compared(plan_of([
    item("Ann", :speaker, 2500, 1500, heading),
    item("Direct", camera(50), 500, 1500, 90),
    item("Bounced", camera(50), 2500, 500, 0),
    item("Mirror", :mirror(2000), 2500, 0, 180),
  ]))
  expect listed == [if heading == 0 { "Ann ←" } else { "Ann →" }, "Ann in Mirror {mark}"]
  expect mirrored == "" and flipped == ""
}

test "opposite gazes are a flip, and no mirror's doing, if both are seen directly" {
  expect compared(plan_of([
    item("Ann", :speaker, 2500, 1500, 180),
    item("West", camera(35), 1500, 3500, 27),
    item("East", camera(35), 3500, 3500, 333),
  ])) == (["Ann →", "Ann ←"], "", "Ann")
}

test "opposite orders aren't a reversal if all are seen directly" {
  expect compared(plan_of([
    item("Ann", :speaker, 1800, 1500, 90),
    item("Ben", :speaker, 3200, 1500, 270),
    item("North", camera(18), 2500, 100, 180),
    item("In line", camera(18), 500, 1500, 90),
  ])) == (["Ben →, Ann ←", "Ann ↑, Ben •"], "", "")
}

import vectors { vec2 }
import ./model { Model, Seen }
import ./sets { any_size_plan, camera, item, mirrored_plan, plan_of, random_plan }

fn warned(first: Item, second: Item) -> Text {
  layout = plan_of([item("Wide", camera(18), 2500, 3800), first, second])
  about(layout.items, overlaps(Scene.of(layout)), shots.all(layout)[0]).join(" ")
}

test "a person who covers another's face is named, but not one who covers a shoulder" {
  ben = item("Ben", :speaker, 2500, 1000)
  expect warned(item("Ann", :speaker, 2400, 2800), ben) == "Ann is in front of Ben."
  expect warned(item("Ann", :speaker, 2250, 2800), ben) == ""
}

test "someone in a mirror can be covered on the way to the glass, or on the way back" {
  (ann, warning) = each(
    (item("Ann", :speaker, 1500, 2000), "Ann is in front of Ben in Glass."),
    (item("Ann", :speaker, 3500, 2000), "Ann in Glass is in front of Ben in Glass."),
  )
  layout = plan_of([
    item("Close", camera(85), 1000, 3000, 27),
    item("Glass", :mirror(1000), 2500, 0, 180),
    item("Ben", :speaker, 4000, 3000),
    ann,
  ])
  expect about(layout.items, [], shots.all(layout)[0]) == [warning]
}

test "someone who stands behind a small mirror doesn't cover anyone in it" {
  layout = plan_of([
    item("Close", camera(85), 1000, 3000, 27),
    item("Glass", :mirror(200), 2000, 1000, 180),
    item("Ann", :speaker, 2150, 700),
    item("Ben", :speaker, 3000, 3000),
  ])
  shot = shots.all(layout)[0]
  expect shot.subjects.size == 2 and about(layout.items, [], shot) == []
}

fn named(items: [Item], seen: Seen) -> Text {
  items[seen.0].name + if seen.1 is some(mirror) { " in {items[mirror].name}" } else { "" }
}

test "there's a warning exactly if light from a subject's middle meets someone else" (seed: u64) {
  layout = if seed % 2 == 0 { mirrored_plan(seed) } else { random_plan(seed) }
  (items, room) = (layout.items, Model.of(layout))
  for shot in shots.all(layout) {
    for subject in shot.subjects {
      far: Seen = (subject.item, subject.mirror)
      middle = (subject.span.left + subject.span.right) / 2

      // An edge of something that's within two columns may be rounded either way.
      there = room.seen_at(shot.camera, middle)
      is_clear = every step in -2..=2 { room.seen_at(shot.camera, middle + step) == there }
      if not (is_clear and there.has(far)) { continue }

      near = room.foremost(shot.camera, middle) else panic("the subject is there")
      is_level = near.1 == far.1
        and room.distance(shot.camera, far).round() == room.distance(shot.camera, near).round()
      ending = " is in front of {named(items, far)}."
      given = about(items, [], shot).filter(warning => warning.ends_with(ending))
      expect given == if is_level { [] } else { [named(items, near) + ending] }
    }
  }
}

// The pieces of a picture are held against the model of light in shots_model.tests.
test "the last warnings name each mirror that shows someone who's also in direct view" (seed: u64) {
  for layout in [mirrored_plan(seed), random_plan(seed), any_size_plan(seed)] {
    (items, stuck) = (layout.items, overlaps(Scene.of(layout)))
    for shot in shots.all(layout) {
      var expected = List<Text>()
      for person in shot.subjects.map(seen => seen.item) {
        if not shot.pieces.any(piece => piece.direct.has(person)) { continue }

        var mirrors = List<Text>()
        for mirror, glass in items {
          if shot.pieces.any(piece => piece.shows(Sighting {
            item: person,
            mirror,
            span: piece.span,
          })) {
            mirrors.push(glass.name)
          }
        }

        if not mirrors.is_empty() {
          expected.push("{items[person].name} also shows in {mirrors.join(", ")}.")
        }
      }

      given = about(items, stuck, shot)
      expect given == given.filter(warning => not warning.contains(" also shows in ")) + expected
    }
  }
}

test "a silent person's mirrors are named in the order in which they were added" {
  layout = plan_of([
    item("Wide", camera(18), 2500, 3800),
    item("Cy", :bystander, 2500, 2000),
    item("East", :mirror(4000), 3500, 2000, 270),
    item("West", :mirror(4000), 1800, 2000, 90),
  ])
  expect about(layout.items, [], shots.all(layout)[0]) == ["Cy also shows in East, West."]
}

test "a lamp that shows because it stands in a wall is explained" {
  wall = item("Wall", :wall(2000), 2500, 2000)
  expect warned(wall, item("Key", :lamp, 2500, each(1900, 2000))) == "Key pokes through Wall."
  expect warned(wall, item("Key", :lamp, 2500, each(1850, 2150))) == ""
}

test "a person who stands on the very end of a wall pokes through it" {
  wall = item("Wall", :wall(1000), 3200, each(1999, 2000, 2001))
  expect warned(wall, item("Ann", :speaker, 2500, 2000)) == "Ann pokes through Wall."
}

// An octagon lies between two circles, and the inner one is 92% of its size.
test "a wall that reaches into something is reported from any side, and a clear one isn't" {
  (kind, radius): (plan.Kind, F64) = each((:speaker, 220.0), (:lamp, 150.0), (:stand, 80.0))
  heading = each(0..12) * 15
  along = geometry.direction(heading + 90)
  for x in -360..=360 by 20 {
    for y in -360..=360 by 20 {
      wall = item("Wall", :wall(200), 2000, 2000, heading)
      shapes = Scene.of(plan_of([wall, item("Thing", kind, 2000 + x, 2000 + y)]))
      middle = vec2(F64(x), F64(y))
      gap = (middle - along.scale(middle.dot(along).clamp(-100.0, 100.0))).length()

      // The ends and the corners are rounded to millimeters.
      if gap < 0.92 * radius - 1.5 { expect overlaps(shapes) == [Overlap { item: 1, barrier: 0 }] }
      if gap > radius + 1.5 { expect overlaps(shapes) == [] }
    }
  }
}

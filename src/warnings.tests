import ./model { Model, Seen }
import ./plan { Plan }
import ./reading { named }
import ./review { Review }
import ./sets { any_size_plan, camera, crowded_plan, item, mirrored_plan, plan_of, random_plan }
import ./shots { Sighting }
import ./geometry

// Returns the first camera's warnings.
fn warned(items: [Item]) -> List<Text> {
  found = Review.of(plan_of(items))
  found.warnings_for(found.shots[0])
}

fn wide() -> Item { item("Wide", camera(18), 2500, 3800) }

test "the four kinds of warning come in order" {
  expect warned([
    wide(),
    item("Ann", :speaker, 2500, 1500, 180),
    item("Ben", :speaker, 2500, 2500, 0),
    item("Wall", :wall(1000), 4000, 1000),
    item("Key", :lamp, 4000, 1000),
    item("Glass", :mirror(1000), 2500, 0, 180),
    item("Hall", :mirror(1000), 5000, 3500, 285),
  ])
    == [
      "Hall pokes through a wall.",
      "Ben is in front of Ann.",
      "Key pokes through Wall.",
      "Ann also shows in Glass.",
      "Ben also shows in Glass.",
    ]
}

test "someone in direct view is judged by that alone, even if their reflection is covered" {
  layout = plan_of([
    wide(),
    item("Glass", :mirror(3000), 2500, 0, 180),
    item("Ann", :speaker, 1500, 2000, 90),
    item("Ben", :speaker, 2100, 1500, 270),
  ])
  expect Model.of(layout).seen_with_middle(0, (2, 1), 0.0)?.has((3, none)) == true

  found = Review.of(layout)
  expect found.shots[0].subjects.map(seen => (seen.item, seen.mirror)) == [(2, none), (3, none)]
  expect found.warnings_for(found.shots[0])
    == ["Ann also shows in Glass.", "Ben also shows in Glass."]
}

test "of two people who overlap and are equally far away, neither is in front" {
  ann = item("Ann", :speaker, 2400, 1500, 180)
  expect warned([wide(), ann, item("Ben", :speaker, 2600, 1500, 180)]) == []
  expect warned([wide(), ann, item("Ben", :speaker, 2600, 1600, 180)])
    == ["Ben is in front of Ann."]
}

test "a person who covers another's face is named, but not one who covers a shoulder" {
  ben = item("Ben", :speaker, 2500, 1000)
  expect warned([wide(), item("Ann", :speaker, 2400, 2800), ben]) == ["Ann is in front of Ben."]
  expect warned([wide(), item("Ann", :speaker, 2250, 2800), ben]) == []
}

test "someone in a mirror can be covered on the way to the glass, or on the way back" {
  (ann, warning) = each(
    (item("Ann", :speaker, 1500, 2000), "Ann is in front of Ben in Glass."),
    (item("Ann", :speaker, 3500, 2000), "Ann in Glass is in front of Ben in Glass."),
  )
  expect warned([
    item("Close", camera(85), 1000, 3000, 27),
    item("Glass", :mirror(1000), 2500, 0, 180),
    item("Ben", :speaker, 4000, 3000),
    ann,
  ]) == [warning]
}

test "someone who stands behind a small mirror doesn't cover anyone in it" {
  layout = plan_of([
    item("Close", camera(85), 1000, 3000, 27),
    item("Glass", :mirror(200), 2000, 1000, 180),
    item("Ann", :speaker, 2150, 700),
    item("Ben", :speaker, 3000, 3000),
  ])
  expect shots.all(layout)[0].subjects.size == 2 and warned(layout.items) == []
}

fn covering_warnings(items: [Item]) -> List<Text> {
  warned(items).filter(warning => warning.contains(" is in front of "))
}

test "someone's own middle decides in a mirror too, however tight the shot" {
  expect covering_warnings([
    item("Close", camera(each(100, 200, 300)), 1000, 3000, 26),
    item("Glass", :mirror(1000), 2500, 0, 180),
    item("Ann", :speaker, 4000, 3000),
    item("Ben", :speaker, 2130, 1200),
  ]) == ["Ben is in front of Ann in Glass."]
}

test "a wall that leaves only Ann's middle and one side changes nothing" {
  var items = sets.over_shoulder(50, 0).items
  items.push(item("Wall", :wall(1000), each(1990, 3010), 1900))
  expect covering_warnings(items) == ["Ben is in front of Ann."]
}

test "if a wall hides Ann's middle, the middle of what shows decides" {
  var items = sets.over_shoulder(50, 0).items
  (x, expected): (geometry.Coordinate, Int) = each((2010, 1), (2990, 0))
  items.push(item("Wall", :wall(1000), x, 1900))
  expect covering_warnings(items).size == expected
}

// What's on the line of sight that decides whether the subject is covered. That's the one to their
// own middle if it's in the picture, and else to the middle of what shows. Returns none if the line
// is so near an edge of something that it may be rounded either way.
fn deciding_line(room: Model, camera: Size, subject: Sighting) -> List<Seen>? {
  far: Seen = (subject.item, subject.mirror)
  own = room.seen_with_middle(camera, far, 0.0)
  nudge = if subject.mirror is none { 1e-9 } else { 1e-6 }
  if [-nudge, nudge].any(angle => room.seen_with_middle(camera, far, angle) != own) { return none }
  if own is not none { return own }

  middle = (subject.span.left + subject.span.right) / 2
  there = room.seen_at(camera, middle)
  is_clear = every step in -2..=2 { room.seen_at(camera, middle + step) == there }
  if is_clear { there } else { none }
}

fn check_covering(layout: Plan) {
  (items, room, found) = (layout.items, Model.of(layout), Review.of(layout))
  for shot in found.shots {
    for subject in shot.subjects {
      far: Seen = (subject.item, subject.mirror)
      there = deciding_line(room, shot.camera, subject) else continue
      if not there.has(far) { continue }

      near = room.foremost(shot.camera, there) else panic("the subject is there")
      is_level = near.1 == far.1
        and room.distance(shot.camera, far).round() == room.distance(shot.camera, near).round()
      ending = " is in front of {named(items, far.0, far.1)}."
      given = found.warnings_for(shot).filter(warning => warning.ends_with(ending))
      expect given == if is_level { [] } else { [named(items, near.0, near.1) + ending] }
    }
  }
}

test "there's a warning exactly if light from a subject's middle meets someone else" (seed: u64) {
  for layout in [crowded_plan(seed), mirrored_plan(seed), random_plan(seed), any_size_plan(seed)] {
    check_covering(layout)
  }
}

// The pieces of a picture are held against the model of light in shots_model.tests.
test "the last warnings name each mirror that shows someone who's also in direct view" (seed: u64) {
  for layout in [mirrored_plan(seed), random_plan(seed), any_size_plan(seed)] {
    (items, found) = (layout.items, Review.of(layout))
    for shot in found.shots {
      var expected = List<Text>()
      for person in shot.subjects.map(seen => seen.item) {
        if not shot.pieces.any(piece => piece.direct.has(person)) { continue }

        var mirrors = List<Text>()
        for mirror, glass in items {
          if shot.pieces.any(piece => piece.shows(Sighting {
            item: person,
            mirror,
            span: piece.span,
          })) {
            mirrors.push(glass.name)
          }
        }

        if not mirrors.is_empty() {
          expected.push("{items[person].name} also shows in {mirrors.join(", ")}.")
        }
      }

      given = found.warnings_for(shot)
      expect given == given.filter(warning => not warning.contains(" also shows in ")) + expected
    }
  }
}

test "a silent person's mirrors are named in the order in which they were added" {
  expect warned([
    wide(),
    item("Cy", :bystander, 2500, 2000),
    item("East", :mirror(4000), 3500, 2000, 270),
    item("West", :mirror(4000), 1800, 2000, 90),
  ]) == ["Cy also shows in East, West."]
}

test "a lamp that shows because it stands in a wall is explained" {
  wall = item("Wall", :wall(2000), 2500, 2000)
  expect warned([wide(), wall, item("Key", :lamp, 2500, each(1900, 2000))])
    == ["Key pokes through Wall."]
  expect warned([wide(), wall, item("Key", :lamp, 2500, each(1850, 2150))]) == []
}

test "a person who stands on the very end of a wall pokes through it" {
  wall = item("Wall", :wall(1000), 3200, each(1999, 2000, 2001))
  expect warned([wide(), wall, item("Ann", :speaker, 2500, 2000)]) == ["Ann pokes through Wall."]
}

test "every shot's first warnings name just the mirrors that are partly in a wall" (seed: u64) {
  for layout in [mirrored_plan(seed), random_plan(seed), any_size_plan(seed)] {
    (found, room) = (Review.of(layout), Model.of(layout))
    var expected = List<Text>()
    for index, placed in layout.items {
      if placed.kind is :mirror(_) and room.pokes_through_wall(index) {
        expected.push("{placed.name} pokes through a wall.")
      }
    }

    for shot in found.shots {
      given = found.warnings_for(shot)
      expect given == expected + given.filter(warning => not warning.ends_with(" a wall."))
    }
  }
}

fn is_said_to_poke(glass: Item, walls: [Item] = []) -> Bool {
  var items: List<Item> = [item("Away", camera(400), 4800, 3800, 135), glass]
  items.extend(walls)
  warned(items).has("{glass.name} pokes through a wall.")
}

// At 1°, the 1.2 m mirror is in by less than half a millimeter.
test "a mirror that's turned on any wall is warned of as soon as an end is in it" {
  (length, turn): (plan.Length, Int) = (each(200, 1000, 1200), each(-89..=89))
  angle = F64(turn).to_radians()
  is_in = F64(length / 2) * angle.sin().abs() > 10.0 * angle.cos()
  places: List<(geometry.Coordinate, geometry.Coordinate, geometry.Heading)> = [
    (2500, 0, 180),
    (5000, 2000, 270),
    (2500, 4000, 0),
    (0, 2000, 90),
    (2500, 2000, 37),
  ]
  for (x, y, flat) in places {
    glass = item("Glass", :mirror(length), x, y, geometry.turned(flat, turn))
    expect is_said_to_poke(glass, [item("Wall", :wall(2000), 2500, 2000, 37)]) == is_in
  }
}

test "a mirror that faces out of the room has its glass in the wall" {
  expect is_said_to_poke(item("Glass", :mirror(1000), 2500, 0, 0))
  expect not is_said_to_poke(item("Glass", :mirror(1000), 2500, 10, 0))
}

test "a mirror that touches an inner wall isn't in it, until it's a millimeter further" {
  wall = item("Wall", :wall(2000), 2500, 2000)
  further = each(0, 1)
  glass = each(
    item("Glass", :mirror(1000), 2500, 2500 - further, 90),
    item("Glass", :mirror(1000), 2500, 1500 + further, 270),
    item("Glass", :mirror(1000), 3490 - further, 2000, 90),
    item("Glass", :mirror(1000), 3510 - further, 2000, 270),
  )
  expect is_said_to_poke(glass, [wall]) == (further == 1)
  expect not is_said_to_poke(item("Glass", :mirror(1000), 2500, 2010, 0), [wall])
}

test "a mirror can't slip through the joint of two walls, but may touch their corner" {
  (glass, west) =
    (item("Glass", :mirror(1000), 2490, 2000, 90), item("West", :wall(1000), 2000, 2000))
  expect is_said_to_poke(glass, [west, item("East", :wall(1000), 3000, 2000)])
  expect not is_said_to_poke(glass, [west, item("East", :wall(1000), 3000, 2100)])
  expect not is_said_to_poke(glass, [west, item("South", :wall(1000), 2500, 2500, 90)])
}

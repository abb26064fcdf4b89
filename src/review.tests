// Compares the verdicts, as they're worded and listed, with a model that reads the shots as a crew
// reads two cards.
import random
import ./geometry
import ./plan { Item }
import ./sets { item, plan_of, random_plan }
import ./wording

// A plan in which several cameras see the same few people, often in mirrors. In half of them,
// everyone sits in a row at the north end, so that no line runs between the cameras.
fn mirrored_plan(seed: u64) -> Plan {
  var rng = random.new(seed), items = List<Item>()
  is_in_row = rng.chance(0.5)
  for number in 0..rng.between(5, 11) {
    name = "Item {number}"
    (x, y, heading) = (rng.between(0, 5000), rng.between(1200, 4000), rng.below(360))
    items.push(
      if rng.chance(0.5) {
        item(name, :camera(rng.between(8, 35)), x, y, heading)
      } else {
        kind: plan.Kind = if rng.chance(0.8) { :speaker } else { :bystander }
        item(name, kind, x, if is_in_row { 1000 } else { y }, heading)
      }
    )
  }

  items.push(item("North", :mirror(rng.between(1000, 5000)), 2500, 0, 180))
  items.push(item("South", :mirror(rng.between(1000, 5000)), 2500, 4000, 0))
  items.push(item("West", :mirror(rng.between(1000, 4000)), 0, 2000, 90))
  plan_of(items)
}

// How a card lists someone.
data Listing { place: Size, gaze: shots.Gaze, is_in_mirror: Bool }

fn listing(items: [Item], shot: Shot, person: Size) -> Listing? {
  place = try shot.subjects.find_where(seen => seen.item == person)
  seen = shot.subjects[place]
  Listing { place, gaze: shot.gaze(items, seen), is_in_mirror: seen.mirror is not none }
}

fn reversed_names(items: [Item], speakers: [Size], shot: Shot, other: Shot) -> List<Text> {
  var reversed = Set<Size>()
  for speaker in speakers {
    before = listing(items, shot, speaker) else continue
    after = listing(items, other, speaker) else continue
    gazes = [before.gaze, after.gaze]
    if gazes.has(:left) and gazes.has(:right) and [before, after].any(seen => seen.is_in_mirror) {
      reversed.add(speaker)
    }

    for partner in speakers {
      partner_before = listing(items, shot, partner) else continue
      partner_after = listing(items, other, partner) else continue
      if before.place < partner_before.place
          and after.place > partner_after.place
          and [before, after, partner_before, partner_after].any(seen => seen.is_in_mirror) {
        reversed.extend([speaker, partner])
      }
    }
  }

  speakers.filter(speaker => reversed.has(speaker)).map(speaker => items[speaker].name)
}

fn crossed_names(items: [Item], speakers: [Size], camera: Item, other: Item) -> List<Text> {
  var names = List<Text>()
  for index, speaker in speakers {
    for partner in speakers[index + 1..] {
      (from, to) = (items[speaker].at, items[partner].at)
      if geometry.sweep(camera.at, from, to) * geometry.sweep(other.at, from, to) < 0 {
        names.push("{items[speaker].name}–{items[partner].name}")
      }
    }
  }

  names
}

fn expected_verdicts(items: [Item], taken: [Shot]) -> List<Text> {
  var speakers = List<Size>()
  for index, placed in items {
    if placed.kind is :speaker { speakers.push(index) }
  }

  var crossings = List<Text>(), reversals_found = List<Text>(), ticks = List<Text>()
  for index, shot in taken {
    for other in taken[index + 1..] {
      cameras = "{items[shot.camera].name} + {items[other.camera].name}"
      lines = crossed_names(items, speakers, items[shot.camera], items[other.camera])
      names = reversed_names(items, speakers, shot, other)
      if not lines.is_empty() {
        crossings.push("✗ {cameras} cross {lines.join(", ")}")
      } else if not names.is_empty() {
        reversals_found.push("! {cameras}: a mirror reverses {names.join(", ")}")
      } else {
        ticks.push("✓ {cameras} cut together")
      }
    }
  }

  crossings + reversals_found + ticks
}

test "every two cameras get the verdict that their places and their shots call for" (seed: u64) {
  for layout in [mirrored_plan(seed), random_plan(seed)] {
    found = Review.of(layout)
    expect found.cuts.map(cut => wording.verdict(layout.items, cut))
      == expected_verdicts(layout.items, found.shots)
  }
}

// Compares the verdicts, as they're worded and listed, with a model that reads the shots as a crew
// reads two cards.
import ./geometry
import ./model { Model }
import ./plan { Item }
import ./sets { any_size_plan, mirrored_plan, random_plan }
import ./wording

// How a card lists someone.
data Listing { place: Size, gaze: Char, is_in_mirror: Bool }

fn listing(room: Model, shot: Shot, person: Size) -> Listing? {
  place = try shot.subjects.find_where(seen => seen.item == person)
  seen = shot.subjects[place]
  Listing {
    place,
    gaze: room.gaze(shot.camera, (person, seen.mirror)),
    is_in_mirror: seen.mirror is not none,
  }
}

fn reversed_speakers(room: Model, speakers: [Size], shot: Shot, other: Shot) -> List<Size> {
  var reversed = Set<Size>()
  for speaker in speakers {
    before = listing(room, shot, speaker) else continue
    after = listing(room, other, speaker) else continue
    gazes = [before.gaze, after.gaze]
    if gazes.has('←') and gazes.has('→') and [before, after].any(seen => seen.is_in_mirror) {
      reversed.add(speaker)
    }

    for partner in speakers {
      partner_before = listing(room, shot, partner) else continue
      partner_after = listing(room, other, partner) else continue
      if before.place < partner_before.place
          and after.place > partner_after.place
          and [before, after, partner_before, partner_after].any(seen => seen.is_in_mirror) {
        reversed.extend([speaker, partner])
      }
    }
  }

  speakers.filter(speaker => reversed.has(speaker))
}

fn gaze_flips(room: Model, speaker: Size, shot: Shot, other: Shot) -> Bool {
  listings = [listing(room, shot, speaker), listing(room, other, speaker)]
  ['←', '→'].all(
    gaze => listings.any(next => next is some(seen) and not seen.is_in_mirror and seen.gaze == gaze)
  )
}

// What follows the colon of a !.
fn complaints(items: [Item], room: Model, speakers: [Size], shot: Shot, other: Shot) -> List<Text> {
  reversed = reversed_speakers(room, speakers, shot, other)
  flipped =
    speakers.filter(speaker => gaze_flips(room, speaker, shot, other) and not reversed.has(speaker))
  var parts = List<Text>()
  for (words, named) in [("a mirror reverses", reversed), ("the gaze flips for", flipped)] {
    if not named.is_empty() {
      parts.push("{words} {named.map(at => items[at].name).join(", ")}")
    }
  }

  parts
}

fn crossed_names(items: [Item], speakers: [Size], camera: Item, other: Item) -> List<Text> {
  var names = List<Text>()
  for index, speaker in speakers {
    for partner in speakers[index + 1..] {
      (from, to) = (items[speaker].at, items[partner].at)
      if geometry.sweep(camera.at, from, to) * geometry.sweep(other.at, from, to) < 0 {
        names.push("{items[speaker].name}–{items[partner].name}")
      }
    }
  }

  names
}

fn expected_verdicts(layout: Plan, taken: [Shot]) -> List<Text> {
  (items, room) = (layout.items, Model.of(layout))
  var speakers = List<Size>()
  for index, placed in items {
    if placed.kind is :speaker { speakers.push(index) }
  }

  var crossings = List<Text>(), reversals_found = List<Text>(), ticks = List<Text>()
  for index, shot in taken {
    for other in taken[index + 1..] {
      cameras = "{items[shot.camera].name} + {items[other.camera].name}"
      lines = crossed_names(items, speakers, items[shot.camera], items[other.camera])
      parts = complaints(items, room, speakers, shot, other)
      if not lines.is_empty() {
        crossings.push("✗ {cameras} cross {lines.join(", ")}")
      } else if not parts.is_empty() {
        reversals_found.push("! {cameras}: {parts.join("; ")}")
      } else {
        ticks.push("✓ {cameras} cut together")
      }
    }
  }

  crossings + reversals_found + ticks
}

test "every two cameras get the verdict that their places and their shots call for" (seed: u64) {
  for layout in [mirrored_plan(seed), random_plan(seed), any_size_plan(seed)] {
    found = Review.of(layout)
    expect found.cuts.map(cut => wording.verdict(layout.items, cut))
      == expected_verdicts(layout, found.shots)
  }
}

test "everyone looks the way that they'd move in the picture" (seed: u64) {
  for layout in [mirrored_plan(seed), random_plan(seed), any_size_plan(seed)] {
    room = Model.of(layout)
    for shot in shots.all(layout) {
      for seen in shot.subjects {
        expect shot.gaze(layout.items, seen).mark
          == "{room.gaze(shot.camera, (seen.item, seen.mirror))}"
      }
    }
  }
}

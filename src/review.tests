// Compares the verdicts, as they're worded and listed, with a model that reads the shots as a crew
// reads two cards.
import ./geometry
import ./model { Model }
import ./plan { Item }
import ./sets { any_size_plan, huddled_plan, mirrored_plan, random_plan }
import ./wording

// How a card lists someone.
data Listing { place: Size, gaze: Char, is_in_mirror: Bool }

fn listing(room: Model, shot: Shot, person: Size) -> Listing? {
  place = try shot.subjects.find_where(seen => seen.item == person)
  seen = shot.subjects[place]
  Listing {
    place,
    gaze: room.gaze(shot.camera, (person, seen.mirror)),
    is_in_mirror: seen.mirror is not none,
  }
}

fn reversed_speakers(room: Model, speakers: [Size], shot: Shot, other: Shot) -> List<Size> {
  var reversed = Set<Size>()
  for speaker in speakers {
    before = listing(room, shot, speaker) else continue
    after = listing(room, other, speaker) else continue
    gazes = [before.gaze, after.gaze]
    if gazes.has('←') and gazes.has('→') and [before, after].any(seen => seen.is_in_mirror) {
      reversed.add(speaker)
    }

    for partner in speakers {
      partner_before = listing(room, shot, partner) else continue
      partner_after = listing(room, other, partner) else continue
      if before.place < partner_before.place
          and after.place > partner_after.place
          and [before, after, partner_before, partner_after].any(seen => seen.is_in_mirror) {
        reversed.extend([speaker, partner])
      }
    }
  }

  speakers.filter(speaker => reversed.has(speaker))
}

fn gaze_flips(room: Model, speaker: Size, shot: Shot, other: Shot) -> Bool {
  listings = [listing(room, shot, speaker), listing(room, other, speaker)]
  ['←', '→'].all(
    gaze => listings.any(next => next is some(seen) and not seen.is_in_mirror and seen.gaze == gaze)
  )
}

// Returns the angle that's printed, if the shots are a jump cut on the speaker.
fn jump_angle(room: Model, speaker: Size, shot: Shot, other: Shot) -> F64? {
  mirror = (try shot.subjects.first_where(seen => seen.item == speaker)).mirror
  if not other.subjects.any(seen => seen.item == speaker and seen.mirror == mirror) { return none }

  angle = room.angle(shot.camera, other.camera, (speaker, mirror))
  first = room.width(shot.camera, (speaker, mirror))
  second = room.width(other.camera, (speaker, mirror))
  if angle < 30.0 and first < 1.5 * second and second < 1.5 * first { angle.floor() } else { none }
}

// What follows the colon of a !.
fn complaints(items: [Item], room: Model, speakers: [Size], shot: Shot, other: Shot) -> List<Text> {
  reversed = reversed_speakers(room, speakers, shot, other)
  flipped =
    speakers.filter(speaker => gaze_flips(room, speaker, shot, other) and not reversed.has(speaker))
  var parts = List<Text>()
  for (words, named) in [("a mirror reverses", reversed), ("the gaze flips for", flipped)] {
    if not named.is_empty() {
      parts.push("{words} {named.map(at => items[at].name).join(", ")}")
    }
  }

  jumped = speakers
    .filter(speaker => not reversed.has(speaker) and not flipped.has(speaker))
    .filter_map(speaker => "{items[speaker].name} ({try jump_angle(room, speaker, shot, other)}°)")
  if not jumped.is_empty() { parts.push("a jump cut on {jumped.join(", ")}") }

  parts
}

fn crossed_names(items: [Item], speakers: [Size], camera: Item, other: Item) -> List<Text> {
  var names = List<Text>()
  for index, speaker in speakers {
    for partner in speakers[index + 1..] {
      (from, to) = (items[speaker].at, items[partner].at)
      if geometry.sweep(camera.at, from, to) * geometry.sweep(other.at, from, to) < 0 {
        names.push("{items[speaker].name}–{items[partner].name}")
      }
    }
  }

  names
}

fn expected_verdicts(layout: Plan, taken: [Shot]) -> List<Text> {
  (items, room) = (layout.items, Model.of(layout))
  var speakers = List<Size>()
  for index, placed in items {
    if placed.kind is :speaker { speakers.push(index) }
  }

  var crossings = List<Text>(), reversals_found = List<Text>(), ticks = List<Text>()
  for index, shot in taken {
    for other in taken[index + 1..] {
      cameras = "{items[shot.camera].name} + {items[other.camera].name}"
      lines = crossed_names(items, speakers, items[shot.camera], items[other.camera])
      parts = complaints(items, room, speakers, shot, other)
      if not lines.is_empty() {
        crossings.push("✗ {cameras} cross {lines.join(", ")}")
      } else if not parts.is_empty() {
        reversals_found.push("! {cameras}: {parts.join("; ")}")
      } else {
        ticks.push("✓ {cameras} cut together")
      }
    }
  }

  crossings + reversals_found + ticks
}

test "every two cameras get the verdict that their places and their shots call for" (seed: u64) {
  for layout in [mirrored_plan(seed), huddled_plan(seed), random_plan(seed), any_size_plan(seed)] {
    found = Review.of(layout)
    expect found.cuts.map(cut => wording.verdict(layout.items, cut))
      == expected_verdicts(layout, found.shots)
  }
}

test "the huddled rooms have jumps in mirrors, and verdicts with all three parts" {
  var found = List<Review>()
  for seed in 0..300 { found.push(Review.of(huddled_plan(u64(seed)))) }
  expect found.any(next => next.cuts.any(cut => {
    shot = next.shots.first_where(own => own.camera == cut.cameras.first) else panic("it has one")
    shot.subjects.any(
      seen => seen.mirror is not none and cut.jumped.any(jump => jump.speaker == seen.item)
    )
  }))

  expect found.any(
    next => next.cuts.any(cut => wording.verdict(next.layout.items, cut).count(";") == 2)
  )
}

test "everyone looks the way that they'd move in the picture" (seed: u64) {
  for layout in [mirrored_plan(seed), random_plan(seed), any_size_plan(seed)] {
    room = Model.of(layout)
    for shot in shots.all(layout) {
      for seen in shot.subjects {
        expect shot.gaze(layout.items, seen).mark
          == "{room.gaze(shot.camera, (seen.item, seen.mirror))}"
      }
    }
  }
}

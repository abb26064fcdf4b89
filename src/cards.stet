// What the setup cards say. There's one for the room, and one for each camera's operator.
import ./boxes { Line, boxed }
import ./plan { Item, Plan }
import ./review { Review }
import ./shots { Shot }
import ./sizes
import ./wording { meters }

pub fn all(found: Review) -> Text {
  var cards: List<Text> = [room_card(found.layout)]
  cards.append(found.shots.map(shot => camera_card(found, shot)))
  cards.join("\n")
}

// The cards as they leave the program, with a blank line after each. Printing and saving both write
// just this, so the file is what `--cards` prints.
pub fn printout(found: Review) -> Text { "{all(found)}\n" }

fn room_card(layout: Plan) -> Text {
  var lines: List<Line> = [
    Line {
      text: "North is the top of the sketch. Measure from the north-west corner to the middle of each thing. Angles go clockwise from north.",
    },
  ]
  lines += section("People", marks(layout, kind => kind.is_person()))
  lines += section("Equipment", marks(layout, kind => kind.is_equipment()))
  lines += section("Mirrors and walls", marks(layout, kind => kind is :mirror(_) | :wall(_)))
  boxed("Room, {wording.room_size(layout.room)}", lines)
}

fn marks(layout: Plan, is_wanted: fn(plan.Kind) -> Bool) -> List<Text> {
  layout.items
    .filter(item => is_wanted(item.kind))
    .map(item => "{wording.title(item)}\n{wording.mark(item)}")
}

fn camera_card(found: Review, shot: Shot) -> Text {
  items = found.layout.items
  camera = items[shot.camera]
  var lines: List<Line> = [
    Line { lead: "Place  ", text: "{wording.place(camera)} of the north-west corner" },
    Line { lead: "Aim    ", text: wording.bearing(camera.heading) },
    Line { lead: "Lens   ", text: wording.lens_in_full(shot.optics) },
  ]
  lines += section("Subjects, left to right", shot.subjects.map(seen => subject(items, shot, seen)))
  lines += section(
    "Equipment in the shot",
    shot.equipment.map(seen => wording.name_as_seen(items, seen.glimpse())),
  )

  own_cuts =
    found.cuts.filter(cut => cut.cameras.first == shot.camera or cut.cameras.second == shot.camera)
  lines += section(
    "Cuts (✗ crosses the speakers' line, ! reverses or jumps)",
    own_cuts.map(cut => wording.verdict(items, cut)),
  )

  warnings = found.warnings_for(shot)
  if not warnings.is_empty() { lines += section("Watch out", warnings) }
  boxed(camera.name, lines)
}

fn subject(items: [Item], shot: Shot, seen: shots.Sighting) -> Text {
  measure = sizes.measure(items, shot, seen)
  [
    wording.name_as_seen(items, seen.glimpse()),
    "{meters(measure.distance * 10)} away",
    shot.gaze(items, seen).words,
    "{measure.size().words} ({meters(measure.width * 10)} across)",
  ].join(", ")
}

fn section(heading: Str, entries: [Text]) -> List<Line> {
  var lines: List<Line> = [Line {}, Line { text: heading }]
  if entries.is_empty() { lines.push(Line { lead: "  ", text: "None" }) }
  lines + entries.map(text => Line { lead: "- ", text })
}

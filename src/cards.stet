// The setup cards: one for the room, and one for each camera's operator.
import unicode
import extra/tui
import ./plan { Item, Plan }
import ./review { Review }
import ./shots { Shot }
import ./sizes
import ./wording { meters }

const text_width = 68
const rule: Text = "─".repeat(text_width + 2)

// What wraps is lined up after the lead.
data Line { lead: Text = "", text: Text = "" }

pub fn all(found: Review) -> Text {
  var cards: List<Text> = [room_card(found.layout)]
  cards.append(found.shots.map(shot => camera_card(found, shot)))
  cards.join("\n")
}

// Whether a file holds some plan's cards and nothing else, going by their shape.
pub fn is_printout(contents: [u8]) -> Bool {
  text = contents.utf8() else return false
  borders: List<Text> = ["", "┌{rule}┐", "├{rule}┤", "└{rule}┘"]
  text.starts_with("┌{rule}┐\n│ Room, ")
    and text.lines().all(line => borders.has(line) or is_row(line))
}

fn is_row(line: Str) -> Bool {
  text = line.strip_prefix("│ ")?.strip_suffix(" │") else return false
  width = tui.display_width(text)

  // Earlier builds printed a row as it was wrapped, with no padding, even if it stuck out.
  width == text_width
    or width > text_width and not text.ends_with(" ") and wrapped(text, text_width).size == 1
}

fn room_card(layout: Plan) -> Text {
  var lines: List<Line> = [
    Line {
      text: "North is the top of the sketch. Measure from the north-west corner to the middle of each thing. Angles go clockwise from north.",
    },
  ]
  lines += section("People", marks(layout, kind => kind.is_person()))
  lines += section("Equipment", marks(layout, kind => kind.is_equipment()))
  lines += section("Mirrors and walls", marks(layout, kind => kind is :mirror(_) | :wall(_)))
  boxed("Room, {wording.room_size(layout.room)}", lines)
}

fn marks(layout: Plan, is_wanted: fn(plan.Kind) -> Bool) -> List<Text> {
  layout.items
    .filter(item => is_wanted(item.kind))
    .map(item => "{wording.title(item)}\n{wording.mark(item)}")
}

fn camera_card(found: Review, shot: Shot) -> Text {
  items = found.layout.items
  camera = items[shot.camera]
  var lines: List<Line> = [
    Line { lead: "Place  ", text: "{wording.place(camera)} of the north-west corner" },
    Line { lead: "Aim    ", text: wording.bearing(camera.heading) },
    Line { lead: "Lens   ", text: wording.lens_in_full(shot.optics) },
  ]
  lines += section("Subjects, left to right", shot.subjects.map(seen => subject(items, shot, seen)))
  lines += section(
    "Equipment in the shot",
    shot.equipment.map(seen => wording.name_as_seen(items, seen.glimpse())),
  )

  own_cuts =
    found.cuts.filter(cut => cut.cameras.first == shot.camera or cut.cameras.second == shot.camera)
  lines += section(
    "Cuts (✗ crosses the speakers' line, ! reverses or jumps)",
    own_cuts.map(cut => wording.verdict(items, cut)),
  )

  warnings = found.warnings_for(shot)
  if not warnings.is_empty() { lines += section("Watch out", warnings) }
  boxed(camera.name, lines)
}

fn subject(items: [Item], shot: Shot, seen: shots.Sighting) -> Text {
  measure = sizes.measure(items, shot, seen)
  [
    wording.name_as_seen(items, seen.glimpse()),
    "{meters(measure.distance * 10)} away",
    shot.gaze(items, seen).words,
    "{measure.size().words} ({meters(measure.width * 10)} across)",
  ].join(", ")
}

fn section(heading: Str, entries: [Text]) -> List<Line> {
  var lines: List<Line> = [Line {}, Line { text: heading }]
  if entries.is_empty() { lines.push(Line { lead: "  ", text: "None" }) }
  lines + entries.map(text => Line { lead: "- ", text })
}

fn boxed(title: Str, lines: [Line]) -> Text {
  "┌{rule}┐\n{rows(Line { text: title })}├{rule}┤\n{lines.map(line => rows(line)).join("")}└{rule}┘\n"
}

fn rows(line: Line) -> Text {
  width = text_width - line.lead.size
  var printed = ""
  for index, row in wrapped(line.text, width).flat_map(next => fitted(next, width)) {
    lead = if index == 0 { line.lead } else { " ".repeat(line.lead.size) }
    printed.add("│ {lead}{unicode.pad_end(row, width)} │\n")
  }

  printed
}

// A row may come out too wide. It may end in wide spaces, have soft hyphens, which are given no
// room, or be one long run of joined letters.
fn wrapped(text: Str, width: Size) -> List<Text> {
  var found = tui.wrap([tui.Run { text }], width)
  if found.is_empty() { return [""] }
  for edit runs in found { tui.trim_row_end(edit runs) }
  found.map(runs => runs.map(run => run.text).join(""))
}

// Breaks a row wherever it would stick out, and drops the spaces at each break.
fn fitted(row: Str, width: Size) -> List<Text> {
  require width >= 2

  var parts = List<Text>(), rest = row
  while unicode.display_width(rest) > width {
    var head = unicode.truncate(rest, width, ellipsis: "")

    // Even joined letters have to be parted. None is more than two columns wide.
    if head.is_empty() {
      for char in rest.char_list().first_items(width / 2) { head.push_char(char) }
    }

    rest = unicode.trim(rest[head.size..])
    parts.push(head)
    if rest.is_empty() { return parts }
  }

  parts.push(rest)
  parts
}

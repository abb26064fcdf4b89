// The phrases that describe a plan, which the screen and the cards share.
import ./cuts { Cut }
import ./geometry { Heading }
import ./framing { field_of_view }
import ./plan { Item, Kind, Optics, Room }
import ./shots { Glimpse }

const compass_points = ["N", "NE", "E", "SE", "S", "SW", "W", "NW"]

// Rounds to the nearest centimeter.
pub fn meters(millimeters: Int) -> Text {
  require millimeters >= 0

  centimeters = geometry.centimeters(millimeters)
  "{centimeters / 100}.{(centimeters % 100).zero_pad(2)} m"
}

pub fn bearing(heading: Heading) -> Text { "{compass_points[geometry.octant(heading)]} {heading}°" }

pub fn room_size(room: Room) -> Text { "{meters(room.width)} × {meters(room.depth)}" }

pub fn lens(optics: Optics) -> Text {
  sensor = if optics.sensor.short_name is some(name) { " {name}" } else { "" }
  "{optics.lens} mm{sensor}, {field_of_view(optics)}° wide"
}

pub fn lens_in_full(optics: Optics) -> Text {
  "{optics.lens} mm, {field_of_view(optics)}° wide on {optics.sensor.full_name}"
}

fn kind(of: Kind) -> Text {
  match of {
    :speaker => "speaker"
    :bystander => "silent"
    :camera(optics) => lens(optics)
    :lamp => "lamp"
    :stand => "stand"
    :mirror(length) => "{meters(length)} mirror"
    :wall(length) => "{meters(length)} wall"
  }
}

pub fn place(item: Item) -> Text { "{meters(item.at.x)} east, {meters(item.at.y)} south" }

pub fn title(item: Item) -> Text { "{item.name}: {kind(item.kind)}" }
pub fn mark(item: Item) -> Text { "{place(item)} · facing {bearing(item.heading)}" }

pub fn name_as_seen(items: [Item], seen: Glimpse) -> Text {
  mirror = seen.mirror else return items[seen.item].name
  "{items[seen.item].name} in {items[mirror].name}"
}

pub fn names(items: [Item], named: [Size]) -> Text { named.map(at => items[at].name).join(", ") }

fn reasons(items: [Item], cut: Cut) -> Text {
  var parts = List<Text>()
  if not cut.reversed.mirrored.is_empty() {
    parts.push("a mirror reverses {names(items, cut.reversed.mirrored)}")
  }

  if not cut.reversed.flipped.is_empty() {
    parts.push("the gaze flips for {names(items, cut.reversed.flipped)}")
  }

  if not cut.jumped.is_empty() {
    angles = cut.jumped.map(jump => "{items[jump.speaker].name} ({jump.degrees}°)")
    parts.push("a jump cut on {angles.join(", ")}")
  }

  parts.join("; ")
}

pub fn verdict(items: [Item], cut: Cut) -> Text {
  spec is_spoiled = not cut.reversed.is_empty() or not cut.jumped.is_empty()
  claim result.starts_with("✗") == not cut.crossed.is_empty()
  claim result.starts_with("!") == (cut.crossed.is_empty() and is_spoiled)
  claim result.starts_with("✓") == (cut.crossed.is_empty() and not is_spoiled)

  cameras = "{items[cut.cameras.first].name} + {items[cut.cameras.second].name}"
  match cut.verdict() {
    :crosses_line => {
      lines = cut.crossed.map(line => "{items[line.first].name}–{items[line.second].name}")
      "✗ {cameras} cross {lines.join(", ")}"
    }
    :reverses_or_jumps => "! {cameras}: {reasons(items, cut)}"
    :cuts_together => "✓ {cameras} cut together"
  }
}

expect meters(0) == "0.00 m" and meters(1050) == "1.05 m" and meters(1995) == "2.00 m"
expect bearing(22) == "N 22°" and bearing(23) == "NE 23°" and bearing(350) == "N 350°"

// How tightly a shot frames a subject. A plan has no heights, so this goes by width alone.
import ./geometry { Point, centimeters, hair, rounded }
import ./plan { Item, Optics }
import ./scene
import ./shots { Shot, Sighting }

pub table ShotSize | words: Str         | mark: Str {
  extreme_close_up | "extreme close-up" | "ECU"
  close_up         | "close-up"         | "CU"
  medium_close_up  | "medium close-up"  | "MCU"
  medium           | "medium shot"      | "MS"
  wide             | "wide shot"        | "WS"
}

// In centimeters, as a card prints them. `distance` is the one to focus at, which for a reflection
// is by way of the mirror, and `width` is the picture's at that distance.
pub data Measure { distance: Size, width: Size }

pub fn measure(items: [Item], shot: Shot, seen: Sighting) -> Measure {
  claim result.width == width_at(result.distance, shot.optics)
  claim if seen.mirror is none {
    is_nearest_centimeter(result.distance, items[shot.camera].at, items[seen.item].at)
  }

  distance = centimeters(whole_millimeters(items, items[shot.camera].at, seen))
  Measure { distance, width: width_at(distance, shot.optics) }
}

// The true distance, rounded down, which never takes it past a half centimeter.
fn whole_millimeters(items: [Item], eye: Point, seen: Sighting) -> Size {
  at = items[seen.item].at
  if seen.mirror is some(mirror) {
    image = scene.glass_of(items[mirror]).true_line().image_of(at.vector())
    return rounded(((image - eye.vector()).length() + hair).floor())
  }

  (east, south) = (at.x - eye.x, at.y - eye.y)
  (east * east + south * south).isqrt()
}

// The points are less than 5 mm further apart than that, and at most 5 mm closer together.
spec fn is_nearest_centimeter(distance: Int, from: Point, to: Point) -> Bool {
  squared = (to.x - from.x) * (to.x - from.x) + (to.y - from.y) * (to.y - from.y)
  (least, limit) = (max(10 * distance - 5, 0), 10 * distance + 5)
  least * least <= squared < limit * limit
}

pub fn Measure.size(self) -> ShotSize { size_for(@width) }

fn width_at(distance: Size, optics: Optics) -> Size {
  // It's the nearest whole number to distance × sensor ÷ lens, and a half goes up.
  claim -optics.lens < 2 * (result * optics.lens - distance * optics.sensor.width) <= optics.lens

  (2 * distance * optics.sensor.width + optics.lens) / (2 * optics.lens)
}

// At any distance, a smaller sensor gives the width, and so the size, that a longer lens would.
pub proof fn equivalent_optics_are_as_wide(distance: Size, optics: Optics, other: Optics) {
  require plan.are_equivalent(optics, other)

  claim width_at(distance, optics) == width_at(distance, other)
}

table size_for(width: Size) -> ShotSize {
  0..=59    => :extreme_close_up
  60..=99   => :close_up
  100..=149 => :medium_close_up
  150..=249 => :medium
  else      => :wide
}

expect [0, 59, 60, 99, 100, 149, 150, 249, 250].map(width => size_for(width).mark)
  == ["ECU", "ECU", "CU", "CU", "MCU", "MCU", "MS", "MS", "WS"]

// 59.5 cm rounds up to a close-up, and 59.4 cm doesn't.
expect width_at(119, Optics { lens: 72 }) == 60 and width_at(165, Optics { lens: 100 }) == 59

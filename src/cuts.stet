// The 180-degree rule: a cut between cameras on opposite sides of the line through two speakers
// reverses the way that they look.
import ./geometry { Edge, Point, sweep }
import ./plan { Item, Kind }

// Two indexes into a plan's items. `first` is the lower.
pub data Pair { first: Size, second: Size }

// `crossed` has each two speakers whose line runs between the cameras.
pub data Cut { cameras: Pair, crossed: List<Pair> }

pub fn Cut.is_flagged(self) -> Bool { not @crossed.is_empty() }

fn crosses_line(speaker: Point, partner: Point, camera: Point, other: Point) -> Bool {
  // It's true just when one camera has the speaker on the partner's left and the other on the
  // right.
  claim result
    == (sweep(camera, speaker, partner) > 0 and sweep(other, partner, speaker) > 0
      or sweep(camera, partner, speaker) > 0 and sweep(other, speaker, partner) > 0)

  Edge { from: speaker, to: partner }.separates(camera, other)
}

fn pairs(items: [Item], is_wanted: fn(Kind) -> Bool) -> List<Pair> {
  var found = List<Pair>()
  for first in 0..items.size {
    if not is_wanted(items[first].kind) { continue }
    for second in first + 1..items.size {
      if is_wanted(items[second].kind) { found.push(Pair { first, second }) }
    }
  }

  found
}

pub fn speaker_pairs(items: [Item]) -> List<Pair> { pairs(items, kind => kind is :speaker) }

// Returns a cut for every two cameras.
pub fn all(items: [Item]) -> List<Cut> {
  lines = speaker_pairs(items)
  pairs(items, kind => kind is :camera(_)).map(cameras => Cut {
    cameras,
    crossed: lines.filter(
      line => crosses_line(
        items[line.first].at,
        items[line.second].at,
        items[cameras.first].at,
        items[cameras.second].at,
      )
    ),
  })
}

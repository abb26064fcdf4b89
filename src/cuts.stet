// Judges the cut between each two cameras. By the 180-degree rule, one between opposite sides of
// the line through two speakers reverses the way that they look. Any other can still be spoiled by
// a mirror, by a gaze that flips, or by a jump.
import ./geometry { Edge, Point, sweep }
import ./jumps { Jump }
import ./plan { Item, Kind }
import ./reversals { Reversals }
import ./shots { Shot }

// Two indexes into a plan's items. `first` is the lower.
pub data Pair { first: Size, second: Size }

// `crossed` has each two speakers whose line runs between the cameras. If there are none,
// `reversed` has each speaker who is turned round anyway, and `jumped` each other one who jumps.
pub data Cut { cameras: Pair, crossed: List<Pair>, reversed: Reversals, jumped: List<Jump> }

// In the order in which cuts are listed.
pub type Verdict = crosses_line | reverses_or_jumps | cuts_together

pub fn Cut.verdict(self) -> Verdict {
  if not @crossed.is_empty() { return :crosses_line }
  if @reversed.is_empty() and @jumped.is_empty() { :cuts_together } else { :reverses_or_jumps }
}

pub fn Cut.is_flagged(self) -> Bool { @verdict() is not :cuts_together }

// Whether a camera at `eye` has to pan right to get from one point to the other.
spec fn pans_right(eye: Point, from: Point, to: Point) -> Bool {
  opaque
  (from.x - eye.x) * (to.y - eye.y) > (from.y - eye.y) * (to.x - eye.x)
}

// The harm: the speaker is on the partner's left for one camera, and on their right for the other.
spec fn swaps_sides(speaker: Point, partner: Point, camera: Point, other: Point) -> Bool {
  pans_right(camera, speaker, partner) and pans_right(other, partner, speaker)
    or pans_right(camera, partner, speaker) and pans_right(other, speaker, partner)
}

spec fn are_speakers(items: [Item], pair: Pair) -> Bool {
  pair.first < pair.second < items.size
    and items[pair.first].kind is :speaker
    and items[pair.second].kind is :speaker
}

spec fn are_cameras(items: [Item], pair: Pair) -> Bool {
  pair.first < pair.second < items.size
    and items[pair.first].kind is :camera(_)
    and items[pair.second].kind is :camera(_)
}

fn crosses_line(speaker: Point, partner: Point, camera: Point, other: Point) -> Bool {
  claim result == swaps_sides(speaker, partner, camera, other)

  Edge { from: speaker, to: partner }.separates(camera, other)
}

fn pairs(is_wanted: [Bool]) -> List<Pair> {
  claim every pair: Pair { result.has(pair) == is_wanted_pair(is_wanted, pair) }
  claim result.all_distinct(pair => pair)

  var found = List<Pair>()
  for first in 0..is_wanted.size {
    for second in first + 1..is_wanted.size {
      invariant every pair: Pair {
        found.has(pair)
          == (is_wanted_pair(is_wanted, pair)
            and (pair.first < first or pair.first == first and pair.second < second))
      }

      if is_wanted[first] and is_wanted[second] { found.push(Pair { first, second }) }
    }
  }

  found
}

spec fn is_wanted_pair(is_wanted: [Bool], pair: Pair) -> Bool {
  pair.first < pair.second < is_wanted.size and is_wanted[pair.first] and is_wanted[pair.second]
}

pub fn speaker_pairs(items: [Item]) -> List<Pair> {
  claim every pair: Pair { result.has(pair) == are_speakers(items, pair) }

  pairs(items.map(item => item.kind is :speaker))
}

fn crossed_lines(items: [Item], lines: [Pair], camera: Point, other: Point) -> List<Pair> {
  proved require every pair: Pair { lines.has(pair) == are_speakers(items, pair) }
  claim every pair: Pair {
    result.has(pair)
      == (are_speakers(items, pair)
        and swaps_sides(items[pair.first].at, items[pair.second].at, camera, other))
  }

  lines.filter(line => crosses_line(items[line.first].at, items[line.second].at, camera, other))
}

pub fn all(items: [Item], taken: [Shot]) -> List<Cut> {
  proved require every shot in taken { shots.is_each_once(shot.subjects) }
  proved require shots.is_one_per_camera(items, taken)
  claim judges_each_pair_once(items, result)
  claim every cut in result { names_crossed_lines(items, cut) }
  claim every cut in result { names_reversals(items, taken, cut) }
  claim every cut in result { names_jumps(items, taken, cut) }
  claim every cut in result { has_no_false_tick(items, taken, cut) }

  lines = speaker_pairs(items)
  pairs(items.map(item => item.kind is :camera(_))).map(cameras => {
    crossed = crossed_lines(items, lines, items[cameras.first].at, items[cameras.second].at)
    if not crossed.is_empty() {
      return Cut { cameras, crossed, reversed: Reversals {}, jumped: [] }
    }

    (shot, other) = (shot_by(taken, cameras.first), shot_by(taken, cameras.second))
    reversed = reversals.between(items, shot, other)
    jumped = jumps.between(items, shot, other, reversed)
    Cut { cameras, crossed, reversed, jumped }
  })
}

// Every two cameras have a cut, and no two cuts are for the same cameras.
pub spec fn judges_each_pair_once(items: [Item], judged: [Cut]) -> Bool {
  judged.all_distinct(cut => cut.cameras) and every pair: Pair {
    if are_cameras(items, pair) {
      any cut in judged { cut.cameras == pair }
    }
  }
}

// A cut is between two cameras, and names exactly the speakers whose sides it would swap. Its mark
// is ✗ exactly if it names any, as `wording.verdict` claims.
pub spec fn names_crossed_lines(items: [Item], cut: Cut) -> Bool {
  are_cameras(items, cut.cameras) and every pair: Pair {
    cut.crossed.has(pair)
      == (are_speakers(items, pair)
        and swaps_sides(
          items[pair.first].at,
          items[pair.second].at,
          items[cut.cameras.first].at,
          items[cut.cameras.second].at,
        ))
  }
}

// A cut that crosses no line names exactly the speakers whom a mirror reverses between its shots,
// and apart from them, exactly those whose gaze flips.
pub spec fn names_reversals(items: [Item], taken: [Shot], cut: Cut) -> Bool {
  every shot in taken {
    every other in taken {
      if shot.camera == cut.cameras.first and other.camera == cut.cameras.second {
        every speaker: Size {
          cut.reversed.mirrored.has(speaker)
              == (cut.crossed.is_empty() and reversals.is_reversed(items, shot, other, speaker))
            and cut.reversed.flipped.has(speaker)
              == (cut.crossed.is_empty()
                and reversals.gaze_flips(items, shot, other, speaker)
                and not reversals.is_reversed(items, shot, other, speaker))
        }
      }
    }
  }
}

// A cut that crosses no line names a jump for exactly the speakers who have one, unless it has
// already named them.
pub spec fn names_jumps(items: [Item], taken: [Shot], cut: Cut) -> Bool {
  every shot in taken {
    every other in taken {
      if shot.camera == cut.cameras.first and other.camera == cut.cameras.second {
        every speaker: Size {
          jumps.names(cut.jumped, speaker)
            == (cut.crossed.is_empty()
              and jumps.is_jump_cut(items, shot, other, speaker)
              and not cut.reversed.mirrored.has(speaker)
              and not cut.reversed.flipped.has(speaker))
        }
      }
    }
  }
}

// The harm: two shots are said to cut together, though a mirror reverses a speaker between them, or
// they list a speaker as looking opposite ways, for any reason, or they're a jump cut.
pub spec fn has_no_false_tick(items: [Item], taken: [Shot], cut: Cut) -> Bool {
  opaque
  every shot in taken {
    every other in taken {
      if cut.cameras.first == shot.camera
          and cut.cameras.second == other.camera
          and not cut.is_flagged() {
        every speaker: Size {
          not reversals.is_reversed(items, shot, other, speaker)
            and not reversals.looks_opposite_ways(items, shot, other, speaker)
            and not jumps.is_jump_cut(items, shot, other, speaker)
        }
      }
    }
  }
}

fn shot_by(taken: [Shot], camera: Size) -> read Shot {
  taken.first_where(shot => shot.camera == camera) else panic("every camera has a shot")
}

// A speaker can be turned round between two shots whose cameras cross no line: by a mirror, or just
// by facing between the cameras.
import ./plan { Item }
import ./shots { Shot }

// A speaker whom both shots list, with their place among the subjects of each.
data Match { speaker: Size, here: Size, there: Size, is_mirrored: Bool }

// The speakers whom a mirror reverses, and the others whose gaze flips. Each list is in the order
// in which they were added.
pub data Reversals { mirrored: List<Size> = [], flipped: List<Size> = [] }

pub fn Reversals.is_empty(self) -> Bool { @mirrored.is_empty() and @flipped.is_empty() }

pub fn Reversals.has(self, speaker: Size) -> Bool {
  @mirrored.has(speaker) or @flipped.has(speaker)
}

pub fn between(items: [Item], shot: Shot, other: Shot) -> Reversals {
  proved require shots.is_each_once(shot.subjects) and shots.is_each_once(other.subjects)
  claim every speaker: Size {
    result.mirrored.has(speaker) == is_reversed(items, shot, other, speaker)
  }

  claim every speaker: Size {
    result.flipped.has(speaker)
      == (gaze_flips(items, shot, other, speaker) and not is_reversed(items, shot, other, speaker))
  }

  claim every speaker: Size {
    if looks_opposite_ways(items, shot, other, speaker) { not result.is_empty() }
  }

  claim every i in 1..result.mirrored.size { result.mirrored[i - 1] < result.mirrored[i] }
  claim every i in 1..result.flipped.size { result.flipped[i - 1] < result.flipped[i] }

  shared = matches(items, shot, other)
  var mirrored = List<Size>(), flipped = List<Size>()
  for at, found in shared {
    invariant every speaker: Size {
      mirrored.has(speaker) == any done in shared[..at] {
        done.speaker == speaker
          and (turns_round(items, shot, other, done.here, done.there)
            or changes_sides(items, shot, other, done.here, done.there))
      }
    }

    invariant every speaker: Size {
      flipped.has(speaker) == any done in shared[..at] {
        done.speaker == speaker
          and not done.is_mirrored
          and are_opposite(items, shot, other, done.here, done.there)
          and not changes_sides(items, shot, other, done.here, done.there)
      }
    }

    // Matches come in the order of their speakers. Without this, the proof needs a long search.
    invariant every i in 1..flipped.size { flipped[i - 1] < flipped[i] }

    if shared.any(partner => found.is_swapped_with(partner)) {
      mirrored.push(found.speaker)
    } else if looks_both_ways(items, shot, other, found) {
      if found.is_mirrored { mirrored.push(found.speaker) } else { flipped.push(found.speaker) }
    }
  }

  Reversals { mirrored, flipped }
}

fn matches(items: [Item], shot: Shot, other: Shot) -> List<Match> {
  proved require shots.is_each_once(shot.subjects) and shots.is_each_once(other.subjects)
  claim every found in result {
    is_same_speaker(items, shot, other, found.here, found.there)
      and found.speaker == shot.subjects[found.here].item
      and found.is_mirrored == is_mirrored(shot, other, found.here, found.there)
  }

  claim every here: Size, there: Size {
    if is_same_speaker(items, shot, other, here, there) {
      any found in result { found.here == here and found.there == there }
    }
  }

  claim every i in 0..result.size {
    every j in 0..i { result[j].speaker < result[i].speaker }
  }

  var shared = List<Match>()
  for speaker, item in items {
    if item.kind is not :speaker { continue }
    here = shot.subjects.find_where(seen => seen.item == speaker) else continue
    there = other.subjects.find_where(seen => seen.item == speaker) else continue
    in_mirror = shot.subjects[here].mirror is not none or other.subjects[there].mirror is not none
    shared.push(Match { speaker, here, there, is_mirrored: in_mirror })
  }

  shared
}

fn looks_both_ways(items: [Item], shot: Shot, other: Shot, found: Match) -> Bool {
  gaze = shot.gaze(items, shot.subjects[found.here])
  other_gaze = other.gaze(items, other.subjects[found.there])
  gaze is :left and other_gaze is :right or gaze is :right and other_gaze is :left
}

fn Match.is_swapped_with(self, partner: Match) -> Bool {
  (@is_mirrored or partner.is_mirrored) and (@here < partner.here) != (@there < partner.there)
}

// The harm: a speaker looks left in one shot and right in the other, however they're seen.
pub spec fn looks_opposite_ways(items: [Item], shot: Shot, other: Shot, speaker: Size) -> Bool {
  items.get(speaker)?.kind == :speaker and any seen in shot.subjects {
    any again in other.subjects {
      seen.item == speaker
        and again.item == speaker
        and (shot.gaze(items, seen), other.gaze(items, again)) is (:left, :right) | (:right, :left)
    }
  }
}

// Both shots list the speaker in direct view, looking left in one and right in the other.
pub spec fn gaze_flips(items: [Item], shot: Shot, other: Shot, speaker: Size) -> Bool {
  any here in 0..shot.subjects.size {
    any there in 0..other.subjects.size {
      is_same_speaker(items, shot, other, here, there)
        and shot.subjects[here].item == speaker
        and not is_mirrored(shot, other, here, there)
        and are_opposite(items, shot, other, here, there)
    }
  }
}

// The harm: between two shots, a mirror changes the way that a speaker looks, or which side of
// another speaker they're on.
pub spec fn is_reversed(items: [Item], shot: Shot, other: Shot, speaker: Size) -> Bool {
  any here in 0..shot.subjects.size {
    any there in 0..other.subjects.size {
      is_same_speaker(items, shot, other, here, there)
        and shot.subjects[here].item == speaker
        and (turns_round(items, shot, other, here, there)
          or changes_sides(items, shot, other, here, there))
    }
  }
}

// In each of these, `here` is a place among one shot's subjects, and `there` among the other's.
spec fn is_same_speaker(items: [Item], shot: Shot, other: Shot, here: Size, there: Size) -> Bool {
  here < shot.subjects.size
    and there < other.subjects.size
    and shot.subjects[here].item == other.subjects[there].item
    and items.get(shot.subjects[here].item)?.kind == :speaker
}

spec fn is_mirrored(shot: Shot, other: Shot, here: Size, there: Size) -> Bool {
  shot.subjects.get(here)?.mirror is not none or other.subjects.get(there)?.mirror is not none
}

spec fn turns_round(items: [Item], shot: Shot, other: Shot, here: Size, there: Size) -> Bool {
  is_mirrored(shot, other, here, there) and are_opposite(items, shot, other, here, there)
}

spec fn are_opposite(items: [Item], shot: Shot, other: Shot, here: Size, there: Size) -> Bool {
  gazes = (shot.gaze(items, shot.subjects[here]), other.gaze(items, other.subjects[there]))
  gazes is (:left, :right) | (:right, :left)
}

spec fn changes_sides(items: [Item], shot: Shot, other: Shot, here: Size, there: Size) -> Bool {
  any partner_here in 0..shot.subjects.size {
    any partner_there in 0..other.subjects.size {
      is_same_speaker(items, shot, other, partner_here, partner_there)
        and (here < partner_here and partner_there < there
          or partner_here < here and there < partner_there)
        and (is_mirrored(shot, other, here, there)
          or is_mirrored(shot, other, partner_here, partner_there))
    }
  }
}

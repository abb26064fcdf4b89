// A mirror can turn a speaker round between two shots, wherever the cameras stand.
import ./plan { Item }
import ./shots { Gaze, Shot }

// The harm: between two shots, a mirror changes the way that a speaker looks, or which side of
// another speaker they're on.
pub spec fn is_reversed(items: [Item], shot: Shot, other: Shot, speaker: Size) -> Bool {
  any here in 0..shot.subjects.size {
    any there in 0..other.subjects.size {
      is_same_speaker(items, shot, other, here, there)
        and shot.subjects[here].item == speaker
        and (turns_round(items, shot, other, here, there)
          or changes_sides(items, shot, other, here, there))
    }
  }
}

// In each of these, `here` is a place among one shot's subjects, and `there` among the other's.
spec fn is_same_speaker(items: [Item], shot: Shot, other: Shot, here: Size, there: Size) -> Bool {
  here < shot.subjects.size
    and there < other.subjects.size
    and shot.subjects[here].item == other.subjects[there].item
    and items.get(shot.subjects[here].item)?.kind == :speaker
}

spec fn is_mirrored(shot: Shot, other: Shot, here: Size, there: Size) -> Bool {
  shot.subjects.get(here)?.mirror is not none or other.subjects.get(there)?.mirror is not none
}

spec fn turns_round(items: [Item], shot: Shot, other: Shot, here: Size, there: Size) -> Bool {
  is_mirrored(shot, other, here, there)
    and (shot.gaze(items, shot.subjects[here]), other.gaze(items, other.subjects[there]))
      is (:left, :right) | (:right, :left)
}

spec fn changes_sides(items: [Item], shot: Shot, other: Shot, here: Size, there: Size) -> Bool {
  any partner_here in 0..shot.subjects.size {
    any partner_there in 0..other.subjects.size {
      is_same_speaker(items, shot, other, partner_here, partner_there)
        and (here < partner_here and partner_there < there
          or partner_here < here and there < partner_there)
        and (is_mirrored(shot, other, here, there)
          or is_mirrored(shot, other, partner_here, partner_there))
    }
  }
}

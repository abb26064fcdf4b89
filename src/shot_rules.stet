// The words in which the claims about shots are stated.
part of shots

// Every camera has exactly one shot, which is taken with its lens and sensor, and nothing else has
// any.
pub spec fn is_one_per_camera(items: [Item], taken: [Shot]) -> Bool {
  (every shot in taken { items.get(shot.camera)?.kind == :camera(shot.optics) })
    and (every index in 0..items.size {
      if items[index].kind is :camera(_) {
        any shot in taken { shot.camera == index }
      }
    })
    and every i in 0..taken.size {
      every j in 0..i { taken[j].camera < taken[i].camera }
    }
}

// The pieces fill the picture, and each has exactly what the camera sees along its middle.
spec fn is_true_picture(items: [Item], shapes: Scene, shot: Shot) -> Bool {
  opaque
  camera = items.get(shot.camera) else return false
  fill_frame(shot.pieces.map(piece => piece.span)) and every piece in shot.pieces {
    is_true_piece(
      shapes,
      shot.camera,
      camera.at,
      Framing.new(camera.at, camera.heading, shot.optics).aim(piece.span),
      piece,
    )
  }
}

// The spans run from one edge of the picture to the other, with no gap and no overlap.
spec fn fill_frame(spans: [Span]) -> Bool {
  spans.size > 0
    and spans[0].left == 0
    and spans[spans.size - 1].right == frame_width
    and (every span in spans { span.left < span.right })
    and every i in 1..spans.size { spans[i - 1].right == spans[i].left }
}

spec fn is_true_piece(shapes: Scene, camera: Size, eye: Point, aim: Aim, piece: Piece) -> Bool {
  opaque
  (every item: Size {
    piece.direct.has(item) == (item != camera and rays.sees(shapes, eye, aim, item))
  })
    and any end: Barrier? {
      rays.sight_ends_on(shapes, eye, aim, end)
        and piece.backdrop == end?.surface
        and rays.is_true_reflection(shapes, eye, aim, end, piece.reflection)
    }
}

// Nothing that's listed as in direct view is wholly behind a wall.
spec fn hides_what_walls_hide(items: [Item], shapes: Scene, shot: Shot) -> Bool {
  shot.camera < items.size and every seen in shot.subjects + shot.equipment {
    if seen.mirror is none { rays.is_exposed(shapes, items[shot.camera].at, seen.item) }
  }
}

spec fn is_in_piece(piece: Piece, item: Size, mirror: Size?) -> Bool {
  if mirror is none {
    piece.direct.has(item)
  } else {
    piece.reflection is some(image) and mirror == image.mirror and image.items.has(item)
  }
}

spec fn is_pictured(pieces: [Piece], item: Size, mirror: Size?) -> Bool {
  any piece in pieces { is_in_piece(piece, item, mirror) }
}

spec fn is_listed(found: [Sighting], item: Size, mirror: Size?) -> Bool {
  any seen in found { seen.item == item and seen.mirror == mirror }
}

// Nobody who's in the picture is left out.
spec fn has_everyone(items: [Item], pieces: [Piece], found: [Sighting]) -> Bool {
  every index in 0..items.size {
    every mirror: Size? {
      if items[index].kind is :speaker | :bystander and is_pictured(pieces, index, mirror) {
        any seen in found { seen.item == index }
      }
    }
  }
}

// Equipment is listed for each way that it shows, with the mirror if there is one.
spec fn has_all_equipment(items: [Item], pieces: [Piece], found: [Sighting]) -> Bool {
  every index in 0..items.size {
    every mirror: Size? {
      if items[index].kind is :camera(_) | :lamp | :stand and is_pictured(pieces, index, mirror) {
        is_listed(found, index, mirror)
      }
    }
  }
}

// The sighting runs from the first piece that shows it to the last.
spec fn is_in_place(pieces: [Piece], seen: Sighting) -> Bool {
  extent(pieces, seen.item, seen.mirror) == seen.span
}

spec fn extent(pieces: [Piece], item: Size, mirror: Size?) -> Span? {
  piece = pieces.last() else return none
  before = extent(pieces[..pieces.size - 1], item, mirror)
  if is_in_piece(piece, item, mirror) { joined(before, piece.span) } else { before }
}

spec fn joined(before: Span?, next: Span) -> Span {
  Span { left: before?.left else next.left, right: next.right }
}

// Only people are subjects, and none is listed in a mirror if they're also seen directly.
spec fn are_true_subjects(items: [Item], pieces: [Piece], found: [Sighting]) -> Bool {
  every seen in found {
    items.get(seen.item)?.kind is some(:speaker | :bystander)
      and is_in_place(pieces, seen)
      and (seen.mirror is none or not is_pictured(pieces, seen.item, none))
  }
}

// Only equipment is listed, and no mirror is blamed for something that it doesn't show.
spec fn is_true_equipment(items: [Item], pieces: [Piece], found: [Sighting]) -> Bool {
  every seen in found {
    items.get(seen.item)?.kind is some(:camera(_) | :lamp | :stand) and is_in_place(pieces, seen)
  }
}

pub spec fn is_each_once(found: [Sighting]) -> Bool {
  every i in 0..found.size {
    every j in 0..i { found[j].item != found[i].item }
  }
}

// By the middle of what shows of each.
spec fn is_left_to_right(found: [Sighting]) -> Bool {
  every i in 1..found.size {
    found[i - 1].span.left + found[i - 1].span.right <= found[i].span.left + found[i].span.right
  }
}

spec fn listed_span(found: [Sighting], item: Size, mirror: Size?) -> Span? {
  found.first_where(seen => seen.item == item and seen.mirror == mirror)?.span
}

spec fn has_no_repeats(found: [Sighting]) -> Bool {
  every i in 0..found.size {
    every j in 0..i {
      found[j].item != found[i].item or found[j].mirror != found[i].mirror
    }
  }
}

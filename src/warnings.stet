// A shot's warnings, which say what its lists leave unexplained.
import ./covering
import ./plan { Item }
import ./poking { Poking }
import ./scene { Scene }
import ./shots { Shot }
import ./wording

// Returns them all, in the order in which the screen and the cards give them.
pub fn about(items: [Item], shapes: Scene, pokes: Poking, shot: Shot) -> List<Text> {
  about_poking_mirrors(items, pokes)
    + about_covering(items, shapes, shot)
    + about_poking_bodies(items, pokes, shot)
    + about_reflections(items, shot)
}

// Every shot has these, since any might show more in such a mirror once it's clear of the wall.
fn about_poking_mirrors(items: [Item], pokes: Poking) -> List<Text> {
  pokes.mirrors.map(mirror => "{items[mirror].name} pokes through a wall.")
}

fn about_covering(items: [Item], shapes: Scene, shot: Shot) -> List<Text> {
  shot.subjects.filter_map(subject => {
    near = wording.name_as_seen(items, try covering.blocker(items, shapes, shot, subject))
    "{near} is in front of {wording.name_as_seen(items, subject.glimpse())}."
  })
}

fn about_poking_bodies(items: [Item], pokes: Poking, shot: Shot) -> List<Text> {
  shown = shot.subjects + shot.equipment
  pokes.bodies
    .filter(poke => poke.item == shot.camera or shown.any(seen => seen.item == poke.item))
    .map(poke => "{items[poke.item].name} pokes through {items[poke.barrier].name}.")
}

fn about_reflections(items: [Item], shot: Shot) -> List<Text> {
  shot.subjects.filter_map(seen => {
    if seen.mirror is not none { return none }
    mirrors = shot.mirrors_showing(seen.item)
    if mirrors.is_empty() { return none }
    "{items[seen.item].name} also shows in {wording.names(items, mirrors)}."
  })
}

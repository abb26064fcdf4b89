// Everything that's worked out from a plan.
import ./cuts { Cut }
import ./plan { Plan }
import ./poking { Poking }
import ./scene { Scene }
import ./shots { Shot }
import ./warnings

pub type Review {
  pub readonly layout: Plan,
  pub readonly shots: List<Shot>,
  pub readonly cuts: List<Cut>,
  shapes: Scene,
  pokes: Poking,
}

pub fn Review.of(layout: Plan) -> Review {
  claim result.layout == layout and result.shots == shots.all(layout)
  claim shots.is_one_per_camera(layout.items, result.shots)
  claim cuts.judges_each_pair_once(layout.items, result.cuts)
  claim every cut in result.cuts { cuts.names_crossed_lines(layout.items, cut) }
  claim every cut in result.cuts { cuts.names_reversals(layout.items, result.shots, cut) }
  claim every cut in result.cuts { cuts.names_jumps(layout.items, result.shots, cut) }

  // Cuts are in the order of their verdicts, so a tick never pushes a flag off the screen.
  claim every i in 1..result.cuts.size {
    Int(result.cuts[i - 1].verdict()) <= Int(result.cuts[i].verdict())
  }

  claim every cut in result.cuts { cuts.has_no_false_tick(layout.items, result.shots, cut) }

  (taken, shapes) = (shots.all(layout), Scene.of(layout))
  Review {
    layout,
    cuts: cuts.all(layout.items, taken).sorted_by(cut => Int(cut.verdict())),
    shots: taken,
    pokes: Poking.of(layout, shapes),
    shapes,
  }
}

pub fn Review.warnings_for(self, shot: Shot) -> List<Text> {
  warnings.about(@layout.items, @shapes, @pokes, shot)
}

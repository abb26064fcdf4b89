// Everything that's worked out from a plan.
import ./cuts { Cut }
import ./plan { Plan }
import ./shots { Shot }

pub type Review {
  pub readonly layout: Plan,
  pub readonly shots: List<Shot>,
  pub readonly cuts: List<Cut>,
}

// Flagged cuts come first.
pub fn Review.of(layout: Plan) -> Review {
  Review {
    layout,
    shots: shots.all(layout),
    cuts: cuts.all(layout.items).sorted_by(cut => not cut.is_flagged()),
  }
}

// Searches one plot: in batches if it can, and otherwise a proposal at a time.
import ./batches
import ./fit { Shape }
import ./grid { Grid }
import ./leads { Lead }
import ./proposal { Anchor }
import ./shortlist { Shortlist }

pub data Harvest {
  leads: List<Lead> = [],
  floor: F32 = -1.0,  // No ring that was left out of the leads scores higher.
  circles_counted: Int = 0,
}

// This may leave out all but the best `room` leads, and any ring of under `min_holes` holes.
pub fn of_plot(
  grid: Grid,
  anchors: [Anchor],
  shape: Shape,
  min_holes: Int,
  seed: u64,
  room: Int,
) -> Harvest {
  if not batches.suit(anchors, shape) { return one_by_one(grid, anchors, shape, seed) }

  var found = Shortlist(room)
  circles_counted = batches.search(grid, anchors, shape, min_holes, seed, edit found)
  (best, floor) = found.finish()
  Harvest { leads: best, floor, circles_counted }
}

fn one_by_one(grid: Grid, anchors: [Anchor], shape: Shape, seed: u64) -> Harvest {
  var harvest = Harvest {}
  for anchor in anchors {
    (circles, circles_counted) = proposal.try_each(grid, anchor, shape, seed)
    harvest.circles_counted += circles_counted
    for step, circle in circles {
      harvest.leads.push(Lead {
        circle,
        turn: anchor.first_turn + u64(step),
        ceiling: F32.infinity(),
      })
    }
  }

  harvest
}

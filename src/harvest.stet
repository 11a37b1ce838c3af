// Searches one plot: in batches if it can, and otherwise a proposal at a time.
import ./batches
import ./leads { Lead }
import ./proposal { Anchor }
import ./setup { Setup }
import ./shortlist { Shortlist }

pub data Harvest {
  leads: List<Lead>,
  floor: F32,  // No ring that was left out of the leads scores higher.
  circles_counted: Int,
}

// No ring was left out, since no score is below zero.
pub spec fn Harvest.is_full(self) -> Bool { F64(@floor) < 0.0 }

// This may leave out all but the best `room` leads, and any ring of under `min_holes` holes.
pub fn of_plot(setup: Setup, anchors: [Anchor], room: Int) -> Harvest {
  claim every lead in result.leads { setup.shape.allows(lead.circle) }
  claim terminates
  claim if room == Int.max_value() { result.is_full() }

  var found = Shortlist(setup.shape, room), circles_counted = 0
  if batches.suit(setup, anchors) {
    circles_counted = batches.search(setup, anchors, edit found)
  } else {
    // These leads get no ceilings, so they're all kept until they're rated.
    found = Shortlist(setup.shape, Int.max_value())
    circles_counted = one_by_one(setup, anchors, edit found)
  }

  (best, floor) = found.finish()
  Harvest { leads: best, floor, circles_counted }
}

// Returns how many proposals weren't given up.
fn one_by_one(setup: Setup, anchors: [Anchor], edit found: Shortlist) -> Int {
  proved require found.shape == setup.shape

  var circles_counted = 0
  for anchor in anchors {
    (circles, counted) = proposal.try_each(setup, anchor)
    circles_counted += counted
    for step, circle in circles {
      found.add(Lead { circle, turn: anchor.first_turn + u64(step), ceiling: F32.infinity() })
    }
  }

  circles_counted
}

// Searches one plot: in batches if it can, and otherwise a proposal at a time. The answer is the
// same.
import ./fit { Shape }
import ./geometry { Point, map_edge }
import ./grid { Area, Grid }
import ./ground { Ground }
import ./leads { Lead, Turn }
import ./proposal { Anchor }
import ./proposer
import ./rows { lanes, max_apart }

// Setting up the batches takes about as long as this many proposals would without them.
const fewest_for_batches = 100

pub data Harvest { leads: List<Lead> = [], circles_counted: Int = 0 }

pub fn of_plot(grid: Grid, anchors: [Anchor], shape: Shape, seed: u64) -> Harvest {
  if anchors.sum(anchor => anchor.proposals) < fewest_for_batches {
    return one_by_one(grid, anchors, shape, seed)
  }

  var area = Area.at(anchors[0].position)
  for anchor in anchors { area = area.with_point(anchor.position) }
  if suits_batches(area, shape) {
    in_batches(grid, anchors, area, shape, seed)
  } else {
    one_by_one(grid, anchors, shape, seed)
  }
}

// Batches keep offsets in 16 bits, and don't look out for a center that's off the map.
fn suits_batches(area: Area, shape: Shape) -> Bool {
  reach = proposal.reach(shape)
  farthest = max(max(-area.west, area.east), max(-area.south, area.north))
  reach < max_apart and farthest + 2 * reach <= map_edge
}

fn one_by_one(grid: Grid, anchors: [Anchor], shape: Shape, seed: u64) -> Harvest {
  var harvest = Harvest {}
  for anchor in anchors {
    (circles, circles_counted) = proposal.try_each(grid, anchor, shape, seed)
    harvest.circles_counted += circles_counted
    for step, circle in circles {
      harvest.leads.push(Lead { circle, turn: Turn { anchor: anchor.index, step } })
    }
  }

  harvest
}

fn in_batches(grid: Grid, anchors: [Anchor], area: Area, shape: Shape, seed: u64) -> Harvest {
  corner = Point { x: area.west, y: area.south }
  ground = Ground(grid, corner, area.widened(proposal.reach(shape)))
  var harvest = Harvest {}
  proposer.each_batch(ground, anchors, shape, seed, batch => {
    patch = proposal.patch_for(grid, batch.anchor.position, shape)
    for i in 0..batch.size {
      circle = batch.circles[i / lanes].circle(i % lanes, corner)
      count = patch.count_on_rim(circle, shape.tolerance)
      if proposal.is_promising(count, circle.radius, batch.holes_nearby, shape) {
        turn = Turn { anchor: batch.anchor.index, step: harvest.leads.size }
        harvest.leads.push(Lead { circle: proposal.refine(circle, patch, shape), turn })
      }
    }

    harvest.circles_counted += batch.size
  })

  harvest
}

// Searches one plot: in batches if it can, and otherwise a proposal at a time. The answer is the
// same.
import masks
import ./atlas { Atlas, no_rims }
import ./ceiling
import ./crowding { Crowding }
import ./fit { Shape }
import ./geometry { Point, map_edge }
import ./grid { Area, Grid }
import ./ground { Ground, Local }
import ./leads { Lead, Turn }
import ./proposal { Anchor }
import ./proposer { Batch, most_rows }
import ./rating { free_holes }
import ./refitter { Refitter, capacity }
import ./rows { lanes, max_apart, push_chosen }

// Setting up the batches takes about as long as this many proposals would without them.
const fewest_for_batches = 100

pub data Harvest { leads: List<Lead> = [], circles_counted: Int = 0 }

pub fn of_plot(grid: Grid, anchors: [Anchor], shape: Shape, seed: u64) -> Harvest {
  if anchors.sum(anchor => anchor.proposals) < fewest_for_batches {
    return one_by_one(grid, anchors, shape, seed)
  }

  var area = Area.at(anchors[0].position)
  for anchor in anchors { area = area.with_point(anchor.position) }
  if suits_batches(area, shape) {
    in_batches(grid, anchors, area, shape, seed)
  } else {
    one_by_one(grid, anchors, shape, seed)
  }
}

// Batches keep offsets in 16 bits, and don't look out for a center that's off the map.
fn suits_batches(area: Area, shape: Shape) -> Bool {
  reach = proposal.reach(shape)
  farthest = max(max(-area.west, area.east), max(-area.south, area.north))
  reach < max_apart and farthest + 2 * reach <= map_edge
}

fn one_by_one(grid: Grid, anchors: [Anchor], shape: Shape, seed: u64) -> Harvest {
  var harvest = Harvest {}
  for anchor in anchors {
    (circles, circles_counted) = proposal.try_each(grid, anchor, shape, seed)
    harvest.circles_counted += circles_counted
    for step, circle in circles {
      turn = Turn { anchor: anchor.index, step }
      harvest.leads.push(Lead { circle, turn, ceiling: F32.infinity() })
    }
  }

  harvest
}

fn in_batches(grid: Grid, anchors: [Anchor], area: Area, shape: Shape, seed: u64) -> Harvest {
  centers = area.widened(proposal.reach(shape) / 2 + 1)
  corner = Point { x: centers.west, y: centers.south }
  (width, height) = (Local(centers.east - corner.x), Local(centers.north - corner.y))
  ground = Ground(grid, corner, centers.widened(atlas.margin(shape)))
  proposals = anchors.sum(anchor => anchor.proposals)
  cell_size = atlas.best_cell_size(ground, width, height, shape, proposals)
  windows = Atlas(ground, width, height, shape, cell_size)

  crowds = Crowding(grid, centers, 2 * shape.max_radius)

  var harvest = Harvest {}, refits = Refitter(ground, shape), turns = List<Turn>(), step = 0
  var rims = [no_rims; most_rows]
  var counts = [[i32(0); lanes]; most_rows]
  var chosen = [u32(0); most_rows * lanes]
  proposer.each_batch(ground, anchors, shape, seed, batch => {
    harvest.circles_counted += batch.size
    windows.count(batch.circles, edit rims[..batch.circles.size], edit counts[..batch.circles.size])
    found = find_promising(batch, counts, shape, edit chosen)
    anchor = ground.local(batch.anchor.position)
    for i in chosen[..found] {
      refits.add(batch.circles[Int(i) / lanes], Int(i) % lanes, anchor)
      turns.push(Turn { anchor: batch.anchor.index, step })
      step += 1
      if turns.size == capacity {
        harvest.settle(edit refits, edit turns, ground, windows, crowds, shape)
      }
    }
  })

  harvest.settle(edit refits, edit turns, ground, windows, crowds, shape)
  harvest
}

simd fn Harvest.settle(
  edit self,
  edit refits: Refitter,
  edit turns: List<Turn>,
  ground: Ground,
  windows: Atlas,
  crowds: Crowding,
  shape: Shape,
) {
  refits.settle(ground, windows)
  for at in 0..turns.size by lanes {
    circles = refits.settled[at / lanes]
    (rims, covered) = (windows.rims(circles), windows.covers(circles))
    for lane in 0..min(lanes, turns.size - at) {
      highest = if (covered >> lane) & 1 == 1 {
        ceiling.of_circle(
          windows,
          crowds,
          circles,
          rims,
          lane,
          i32(shape.tolerance),
          free_holes + 1,
        )
      } else {
        F32.infinity()
      }

      if highest >= 0.0 {
        @leads.push(Lead {
          circle: circles.circle(lane, ground.corner),
          turn: turns[at + lane],
          ceiling: highest,
        })
      }
    }
  }

  turns.clear()
}

// Writes the position in the batch of each promising circle, and returns their number.
simd fn find_promising(
  batch: Batch,
  counts: [[i32; lanes]],
  shape: Shape,
  edit chosen: [u32],
) -> Size {
  // This expects a little less clutter than there is, so that rounding can't lose a circle.
  per_radius = F32(0.9999 * proposal.clutter_on_rim(1, batch.holes_nearby, shape))
  var size: Size = 0, positions = [u32(0); lanes]
  for k in 0..lanes { positions[k] = u32(k) }
  for row, circles in batch.circles {
    likely = masks.bitmask_x16(k => {
      expected = per_radius * F32(circles.radii[k])
      excess = F32(counts[row][k] -% free_holes) - expected
      excess * excess.abs() > 4.0 * expected
    })

    push_chosen(positions, likely, edit chosen[size..])
    size += likely.count_ones()
    for k in 0..lanes { positions[k] +%= lanes }
  }

  var kept: Size = 0
  for i in 0..size {
    position = Int(chosen[i])
    (row, lane) = (position / lanes, position % lanes)
    is_kept = proposal.is_promising(
      counts[row][lane],
      batch.circles[row].radii[lane],
      batch.holes_nearby,
      shape,
    )
    chosen[kept] = chosen[i]
    kept += Int(is_kept & (position < batch.size))
  }

  kept
}

// Searches a plot in batches. Each proposal is drawn and counted. A promising one is refitted, and
// goes on the shortlist if its ceiling is high enough.
import masks
import ./atlas { Atlas, no_rims }
import ./ceiling
import ./crowding { Crowding }
import ./fit { Shape }
import ./geometry { Point, map_edge }
import ./grid { Area, Grid }
import ./ground { Ground, Local }
import ./leads { Lead, Turn }
import ./proposal { Anchor }
import ./proposer { Batch, most_rows }
import ./rating { free_holes }
import ./refitter { Refitter, capacity }
import ./rows { lanes, max_apart, push_chosen }
import ./shortlist { Shortlist }

// Setting up takes about as long as this many proposals would take one by one.
const fewest_proposals = 100

// The same circle is often found again soon, so a plot remembers 2^this of those that it rejected.
const memory_bits = 14

// Batches keep offsets in 16 bits, and don't look out for a center that's off the map.
pub fn suit(anchors: [Anchor], shape: Shape) -> Bool {
  reach = proposal.reach(shape)
  reach < max_apart
    and anchors.sum(anchor => anchor.proposals) >= fewest_proposals
    and anchors.all(
      anchor => max(anchor.position.x.abs(), anchor.position.y.abs()) + 2 * reach <= map_edge
    )
}

type Plot {
  shape: Shape,
  min_holes: Int,
  ground: Ground,
  windows: Atlas,
  crowds: Crowding,
  refits: Refitter,
  turns: List<Turn> = [],  // one for each circle in `refits`
  rejected: List<u64> = List.filled(1 << memory_bits, 0),
}

// Returns how many proposals weren't given up.
pub fn search(
  grid: Grid,
  anchors: [Anchor],
  shape: Shape,
  min_holes: Int,
  seed: u64,
  edit found: Shortlist,
) -> Int {
  require suit(anchors, shape)

  var plot = Plot(grid, anchors, shape, min_holes), circles_counted = 0, step = 0
  var rims = [no_rims; most_rows]
  var counts = [[i32(0); lanes]; most_rows]
  var chosen = [u32(0); most_rows * lanes]
  ground = copy plot.ground
  proposer.each_batch(ground, anchors, shape, seed, batch => {
    circles_counted += batch.size
    plot.windows.count(
      batch.circles,
      edit rims[..batch.circles.size],
      edit counts[..batch.circles.size],
    )
    promising = find_promising(batch, counts, shape, edit chosen)
    anchor = ground.local(batch.anchor.position)
    for i in chosen[..promising] {
      plot.refits.add(batch.circles[Int(i) / lanes], Int(i) % lanes, anchor)
      plot.turns.push(Turn { anchor: batch.anchor.index, step })
      step += 1
      if plot.turns.size == capacity { plot.follow_up(grid, edit found) }
    }
  })

  plot.follow_up(grid, edit found)
  circles_counted
}

fn Plot.new(grid: Grid, anchors: [Anchor], shape: Shape, min_holes: Int) -> Plot {
  var area = Area.at(anchors[0].position)
  for anchor in anchors { area = area.with_point(anchor.position) }

  // This has every proposal's center, and room for nearly all of them to be refitted.
  centers = area.widened(proposal.reach(shape) / 2 + shape.tolerance + 1)
  corner = Point { x: centers.west, y: centers.south }
  (width, height) = (Local(centers.east - corner.x), Local(centers.north - corner.y))
  ground = Ground(grid, corner, centers.widened(atlas.margin(shape)))
  cell_size =
    atlas.best_cell_size(ground, width, height, shape, anchors.sum(anchor => anchor.proposals))
  Plot {
    shape,
    min_holes: max(min_holes, free_holes + 1),
    windows: Atlas(ground, width, height, shape, cell_size),
    crowds: Crowding(grid, centers, 2 * shape.max_radius),
    refits: Refitter(ground, shape),
    ground,
  }
}

// Writes the position in the batch of each promising circle, and returns their number.
simd fn find_promising(
  batch: Batch,
  counts: [[i32; lanes]],
  shape: Shape,
  edit chosen: [u32],
) -> Size {
  // This expects a little less clutter than there is, so that rounding can't lose a circle.
  per_radius = F32(0.9999 * proposal.clutter_on_rim(1, batch.holes_nearby, shape))
  var size: Size = 0, positions = [u32(0); lanes]
  for k in 0..lanes { positions[k] = u32(k) }
  for row, circles in batch.circles {
    likely = masks.bitmask_x16(k => {
      expected = per_radius * F32(circles.radii[k])
      excess = F32(counts[row][k] -% free_holes) - expected
      excess * excess.abs() > 4.0 * expected
    })

    push_chosen(positions, likely, edit chosen[size..])
    size += likely.count_ones()
    for k in 0..lanes { positions[k] +%= lanes }
  }

  var kept: Size = 0
  for i in 0..size {
    position = Int(chosen[i])
    (row, lane) = (position / lanes, position % lanes)
    is_kept = proposal.is_promising(
      counts[row][lane],
      batch.circles[row].radii[lane],
      batch.holes_nearby,
      shape,
    )
    chosen[kept] = chosen[i]
    kept += Int(is_kept & (position < batch.size))
  }

  kept
}

// Refits the promising circles that have been saved up, and offers them to the shortlist.
simd fn Plot.follow_up(edit self, grid: Grid, edit found: Shortlist) {
  @refits.settle(@ground, @windows)
  for at in 0..@turns.size by lanes {
    circles = @refits.settled[at / lanes]
    (rims, covered) = (@windows.rims(circles), @windows.covers(circles))
    for lane in 0..min(lanes, @turns.size - at) {
      // Each number takes under 21 bits, and the radius isn't 0.
      key = u64.wrap(
        (Int(circles.xs[lane]) << 42) + (Int(circles.ys[lane]) << 21) + circles.radii[lane]
      )
      slot = Int((key *% 0x9e37_79b9_7f4a_7c15) >> (64 - memory_bits))
      if @rejected[slot] == key { continue }

      highest = if (covered >> lane) & 1 == 1 {
        ceiling.of_circle(@windows, @crowds, circles, rims, lane, i32(@shape.tolerance), @min_holes)
      } else {
        ceiling.by_rating(grid, circles.circle(lane, @ground.corner), @shape.tolerance)
      }

      if highest <= found.floor {
        @rejected[slot] = key
      } else {
        found.add(Lead {
          circle: circles.circle(lane, @ground.corner),
          turn: @turns[at + lane],
          ceiling: highest,
        })
      }
    }
  }

  @turns.clear()
}

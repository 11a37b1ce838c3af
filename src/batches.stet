// Searches a plot in batches. Each proposal is drawn and counted. A promising one is refitted, and
// goes on the shortlist if its ceiling is high enough.
import masks
import ./atlas { Atlas, Rims }
import ./ceiling { Ceilings }
import ./crowding { Crowding }
import ./dig { Dig }
import ./fit { Shape }
import ./geometry { Point, map_edge, surroundings_in_radii }
import ./grid { Area, Grid }
import ./ground { Ground }
import ./leads { Lead }
import ./lone
import ./picker
import ./proposal { Anchor }
import ./proposer { Batch }
import ./rating { free_holes }
import ./refitter { Refitter }
import ./rows { Local, Selection, Short, each_lane, first_lanes, lanes, max_apart, most_rows }
import ./setup { Setup }
import ./shortlist { Shortlist }
import ./triples { Circles, no_circles }

// Setting up takes about as long as this many proposals would take one by one.
const fewest_proposals = 100

// Batches keep offsets in 16 bits, and don't look out for a center that's off the map.
pub fn suit(setup: Setup, anchors: [Anchor]) -> Bool {
  reach = proposal.reach(setup.shape)
  reach < max_apart
    and setup.grid.points.size + lanes <= picker.most_holes
    and anchors.sum(anchor => anchor.proposals) >= fewest_proposals
    and anchors.all(
      anchor => max(anchor.position.x.abs(), anchor.position.y.abs()) + 2 * reach <= map_edge
    )
}

// What happens to a plot's promising circles.
type FollowUp {
  refits: Refitter,
  ceilings: Ceilings,
  circles: [Circles; refitter.most_rows] = [no_circles; refitter.most_rows],
  rims: [Rims; refitter.most_rows] = [Rims {}; refitter.most_rows],
}

// Returns how many proposals weren't given up.
pub fn search(setup: Setup, anchors: [Anchor], edit found: Shortlist) -> Int {
  require suit(setup, anchors)
  proved require found.shape == setup.shape
  claim terminates

  (grid, shape, min_holes) = (setup.grid, setup.shape, setup.min_holes)
  centers = area_of_centers(anchors, shape)
  corner = Point { x: centers.west, y: centers.south }
  (width, height) = (Local(centers.east - corner.x), Local(centers.north - corner.y))
  ground = Ground(grid, corner, centers.widened(atlas.margin(shape)))
  if ground.size < 3 { return 0 }

  proposals = anchors.sum(anchor => anchor.proposals)
  cell_size = atlas.best_cell_size(ground, width, height, shape, proposals)
  windows = Atlas(ground, width, height, shape, cell_size)
  crowds = Crowding(grid, centers, surroundings_in_radii * shape.max_radius)
  var follow_up = FollowUp {
    refits: Refitter(ground, shape, proposals),
    ceilings: Ceilings(crowds, Short(shape.tolerance), min_holes),
  }

  var rims = [Rims {}; most_rows]
  var counts = [[u32(0); lanes]; most_rows]
  var chosen = Selection()
  var circles_counted = 0
  proposer.each_batch(ground, anchors, shape, setup.seed, batch => {
    circles_counted += batch.size
    used = batch.circles.size
    windows.count(batch.circles, edit counts[..used], edit rims[..used], edit chosen)
    find_promising(batch, counts[..used], shape, grid.given, corner, edit chosen)
    anchor = ground.local(batch.anchor.position)
    chosen.each((row, lane) => {
      turn = batch.first_turn + u64(row * lanes + lane)
      follow_up.refits.add(batch.circles[row], lane, anchor, turn)
      if follow_up.refits.moving.size == refitter.capacity {
        follow_up.run(setup, ground, windows, edit found)
      }
    })
  })

  follow_up.run(setup, ground, windows, edit found)
  circles_counted
}

// This has every proposal's center, and room for nearly all of them to be refitted.
fn area_of_centers(anchors: [Anchor], shape: Shape) -> Area {
  var area = Area.at(anchors[0].position)
  for anchor in anchors { area = area.with_point(anchor.position) }
  area.widened(proposal.reach(shape) / 2 + shape.tolerance + 1)
}

// Chooses the circles that `proposal.is_promising` would. A caller has to prove that the counts are
// the plain ones, of the whole site.
simd fn find_promising(
  batch: Batch,
  counts: [[u32; lanes]],
  shape: Shape,
  _site: ProofOnly<List<Point>>,
  _corner: Point,
  edit chosen: Selection,
) {
  proved require triples.are_plain_counts(counts, batch.circles, _corner, _site, shape.tolerance)

  per_radius = F32(proposal.clutter_on_rim(1, batch.holes_nearby, shape))
  chosen.clear()
  for row, circles in batch.circles {
    var in_patch = [F32(0); lanes], in_clearing = [F32(0); lanes]
    for k in 0..lanes {
      in_patch[k] = per_radius * F32(circles.radii[k])
      in_clearing[k] = batch.clearing.quick_clutter(circles.radii[k], shape.tolerance)
    }

    // A little less and a little more clutter than there is allow for rounding.
    likely = first_lanes(circles.size) & stand_out(counts[row], in_patch, in_clearing, 0.999_99)
    var promising = likely & stand_out(counts[row], in_patch, in_clearing, 1.000_01)
    each_lane(likely & ~promising, lane => {
      is_promising = proposal.is_promising(
        counts[row][lane],
        circles.radii[lane],
        batch.holes_nearby,
        batch.clearing,
        shape,
      )
      promising |= u16(is_promising) << lane
    })

    chosen.add_row(promising)
  }
}

// The test of `proposal.is_promising`, with both sides squared.
inline fn stand_out(
  counts: [u32; lanes],
  in_patch: [F32; lanes],
  in_clearing: [F32; lanes],
  scale: F32,
) -> u16 {
  masks.bitmask_x16(k => {
    stands_out(counts[k], scale * in_patch[k], F32(proposal.patch_deviations))
      | stands_out(counts[k], scale * in_clearing[k], F32(proposal.clearing_deviations))
  })
}

inline fn stands_out(count: u32, expected: F32, deviations: F32) -> Bool {
  excess = F32(count) - F32(free_holes) - expected
  excess * excess.abs() > deviations * deviations * expected
}

// Refits the promising circles that have been saved up, and offers them to the shortlist.
fn FollowUp.run(edit self, setup: Setup, ground: Ground, windows: Atlas, edit found: Shortlist) {
  proved require found.shape == @refits.shape == setup.shape

  @refits.settle(ground, windows)
  @offer(setup, ground, windows, true, edit found)
  @offer(setup, ground, windows, false, edit found)
  @refits.clear()
}

simd fn FollowUp.offer(
  edit self,
  setup: Setup,
  ground: Ground,
  windows: Atlas,
  are_still: Bool,
  edit found: Shortlist,
) {
  proved require found.shape == @refits.shape == setup.shape

  (grid, dig) = (setup.grid, setup.site.dig)
  queue = if are_still { @refits.still } else { @refits.moving }
  used = queue.write_rows(edit @circles)
  windows.prepare(@circles[..used], edit @rims[..used])
  for row, circles in @circles[..used] {
    in_use = first_lanes(circles.size)
    var highest = @ceilings.of_row(windows, circles, @rims[row])
    each_lane(in_use & ~@rims[row].covered, lane => {
      highest[lane] =
        ceiling.by_rating(grid, dig, circles.circle(lane, ground.corner), setup.shape.tolerance)
    })

    // Measuring the dig is slow, so it waits until a ceiling is high enough to matter.
    each_lane(@rims[row].covered & masks.bitmask_x16(k => highest[k] > found.floor), lane => {
      weight = dig.clutter_weight(circles.circle(lane, ground.corner))
      if weight > 1.0 {
        highest[lane] = @ceilings.weighted(lane, circles.radii[lane], weight)
      }
    })

    // A circle that's part of a lone ring gives way to that ring.
    var left = in_use
    each_lane(in_use & (@ceilings.parts_of_rings() | ~@rims[row].covered), lane => {
      whole = lone.second_look(setup, circles.circle(lane, ground.corner)) else return
      left &= ~(u16(1) << lane)
      its_ceiling = ceiling.by_rating(grid, dig, whole, setup.shape.tolerance)
      found.add(Lead { circle: whole, turn: @refits.turn(queue, row, lane), ceiling: its_ceiling })
    })

    too_low = masks.bitmask_x16(k => highest[k] <= found.floor)
    if are_still { @refits.reject(circles, left & too_low) }
    each_lane(left & ~too_low, lane => {
      turn = @refits.turn(queue, row, lane)
      found.add(Lead { circle: circles.circle(lane, ground.corner), turn, ceiling: highest[lane] })
    })
  }
}

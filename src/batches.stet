// Searches a plot in batches. Each proposal is drawn and counted. A promising one is refitted, and
// goes on the shortlist if its ceiling is high enough.
import masks
import ./atlas { Atlas, Rims }
import ./fit { Shape }
import ./follow_up { FollowUp }
import ./geometry { Point, map_edge }
import ./grid { Area }
import ./ground { Ground }
import ./picker
import ./proposal { Anchor }
import ./proposer { Batch }
import ./rating { free_holes }
import ./rows { Local, Selection, each_lane, first_lanes, lanes, max_apart, most_rows }
import ./setup { Setup }
import ./shortlist { Shortlist }
import ./triples

// Setting up takes about as long as this many proposals would take one by one.
const fewest_proposals = 100

// Batches keep offsets in 16 bits, and don't look out for a center that's off the map.
pub fn suit(setup: Setup, anchors: [Anchor]) -> Bool {
  reach = proposal.reach(setup.shape)
  reach < max_apart
    and setup.grid.points.size + lanes <= picker.most_holes
    and anchors.sum(anchor => anchor.proposals) >= fewest_proposals
    and anchors.all(
      anchor => max(anchor.position.x.abs(), anchor.position.y.abs()) + 2 * reach <= map_edge
    )
}

// Returns how many proposals weren't given up.
pub fn search(setup: Setup, anchors: [Anchor], edit found: Shortlist) -> Int {
  require suit(setup, anchors)
  proved require found.shape == setup.shape
  claim terminates

  (grid, shape) = (setup.grid, setup.shape)
  centers = area_of_centers(anchors, shape)
  corner = Point { x: centers.west, y: centers.south }
  (width, height) = (Local(centers.east - corner.x), Local(centers.north - corner.y))
  ground = Ground(grid, corner, centers.widened(atlas.margin(shape)))
  if ground.size < 3 { return 0 }

  proposals = anchors.sum(anchor => anchor.proposals)
  cell_size = atlas.best_cell_size(ground, width, height, shape, proposals)
  windows = Atlas(ground, width, height, shape, cell_size)
  var follow_up = FollowUp(setup, ground, windows, centers, proposals)

  var rims = [Rims {}; most_rows]
  var counts = [[u32(0); lanes]; most_rows]
  var chosen = Selection()
  var circles_counted = 0
  proposer.each_batch(ground, anchors, shape, setup.seed, batch => {
    circles_counted += batch.size
    used = batch.circles.size
    windows.count(batch.circles, edit counts[..used], edit rims[..used], edit chosen)
    find_promising(batch, counts[..used], shape, grid.given, corner, edit chosen)
    anchor = ground.local(batch.anchor.position)
    chosen.each((row, lane) => {
      turn = batch.first_turn + u64(row * lanes + lane)
      follow_up.add(batch.circles[row], lane, anchor, turn, edit found)
    })
  })

  follow_up.run(edit found)
  circles_counted
}

// This has every proposal's center, and room for nearly all of them to be refitted.
fn area_of_centers(anchors: [Anchor], shape: Shape) -> Area {
  var area = Area.at(anchors[0].position)
  for anchor in anchors { area = area.with_point(anchor.position) }
  area.widened(proposal.reach(shape) / 2 + shape.tolerance + 1)
}

// Chooses the circles that `proposal.is_promising` would. A caller has to prove that the counts are
// the plain ones, of the whole site.
simd fn find_promising(
  batch: Batch,
  counts: [[u32; lanes]],
  shape: Shape,
  _site: ProofOnly<List<Point>>,
  _corner: Point,
  edit chosen: Selection,
) {
  proved require triples.are_plain_counts(counts, batch.circles, _corner, _site, shape.tolerance)

  per_radius = F32(proposal.clutter_on_rim(1, batch.holes_nearby, shape))
  chosen.clear()
  for row, circles in batch.circles {
    var in_patch = [F32(0); lanes], in_clearing = [F32(0); lanes]
    for k in 0..lanes {
      in_patch[k] = per_radius * F32(circles.radii[k])
      in_clearing[k] = batch.clearing.quick_clutter(circles.radii[k], shape.tolerance)
    }

    // A little less and a little more clutter than there is allow for rounding.
    likely = first_lanes(circles.size) & stand_out(counts[row], in_patch, in_clearing, 0.999_99)
    var promising = likely & stand_out(counts[row], in_patch, in_clearing, 1.000_01)
    each_lane(likely & ~promising, lane => {
      is_promising = proposal.is_promising(
        counts[row][lane],
        circles.radii[lane],
        batch.holes_nearby,
        batch.clearing,
        shape,
      )
      promising |= u16(is_promising) << lane
    })

    chosen.add_row(promising)
  }
}

// The test of `proposal.is_promising`, with both sides squared.
inline fn stand_out(
  counts: [u32; lanes],
  in_patch: [F32; lanes],
  in_clearing: [F32; lanes],
  scale: F32,
) -> u16 {
  masks.bitmask_x16(k => {
    stands_out(counts[k], scale * in_patch[k], F32(proposal.patch_deviations))
      | stands_out(counts[k], scale * in_clearing[k], F32(proposal.clearing_deviations))
  })
}

inline fn stands_out(count: u32, expected: F32, deviations: F32) -> Bool {
  excess = F32(count) - F32(free_holes) - expected
  excess * excess.abs() > deviations * deviations * expected
}

// The holes around one spot, laid out so that vector code can test sixteen of them at a time.
part proofs/patch

import ./geometry {
  Circle, Point, Tolerance, holes_on_rim, is_in_square, is_within, lies_on_rim, triangle_inequality,
}
import ./grid { Grid, Reach }
import ./lists { count_in_step }
import ./rows { lanes }

// A coordinate, measured from the patch's origin so that it fits a 32-bit lane.
type Offset = i32 where -2_000_000 <= it <= 2_000_000

data Block { xs: [Offset; lanes], ys: [Offset; lanes] }

// The last block's spare lanes hold this offset, which is far outside any patch and any rim.
const nowhere = 2_000_000

// The largest difference along an axis for which dx² + dy² fits a u32. Every rim is smaller, so a
// hole that's farther off can be treated as being this far, and is still outside the rim.
const far = 46_340

type RimRadius = Int where 0 <= it < far

pub type Patch {
  pub readonly site: ProofOnly<List<Point>>,
  pub readonly origin: Point,
  pub readonly points: List<Point>,
  pub readonly reach: Reach,
  blocks: List<Block>,
}
  claim is_permutation(@points, @site.filter(point => is_within(point, @origin, @reach)))
  claim are_packed(@blocks, @points, @origin)

pub fn Patch.around(grid: Grid, origin: Point, reach: Reach) -> Patch {
  claim result.site == grid.given and result.origin == origin and result.reach == reach

  Patch.of(grid.points_within(origin, reach), grid.given, origin, reach)
}

// `points` are those of the site that are within reach of the origin.
pub fn Patch.of(
  take points: List<Point>,
  site: ProofOnly<List<Point>>,
  origin: Point,
  reach: Reach,
) -> Patch {
  proved require is_permutation(points, site.filter(point => is_within(point, origin, reach)))
  claim result.site == site and result.origin == origin and result.reach == reach

  blocks = pack(points, origin)
  Patch { site, origin, points, reach, blocks }
}

fn pack(points: [Point], origin: Point) -> List<Block> {
  claim are_packed(result, points, origin)

  empty = Block { xs: [nowhere; lanes], ys: [nowhere; lanes] }
  var blocks = List.filled(points.size.ceil_div(lanes), empty)
  for index, point in points {
    edit block = blocks[index / lanes]
    block.xs[index % lanes] = Offset(point.x - origin.x)
    block.ys[index % lanes] = Offset(point.y - origin.y)
  }

  blocks
}

// Whether the whole rim is inside the patch, so that no other hole of the site can be on it.
pub fn Patch.covers(self, circle: Circle, tolerance: Tolerance) -> Bool {
  room = @reach - circle.radius - tolerance
  room >= 0 and @origin.squared_distance(circle.center) <= room * room
}

// Returns how many of the site's holes lie on the circle's rim.
pub fn Patch.count_on_rim(self, circle: Circle, tolerance: Tolerance) -> Int {
  require @covers(circle, tolerance)
  claim result == holes_on_rim(@site, circle, tolerance)

  proof has_whole_rim(self, circle, tolerance)
  proof blocks_count_points(@blocks, @points, @origin, circle, tolerance)
  count_between(
    @blocks,
    Offset(circle.center.x - @origin.x),
    Offset(circle.center.y - @origin.y),
    max(circle.radius - tolerance, 0),
    circle.radius + tolerance,
  )
}

spec fn is_between(dx: Int, dy: Int, inner: Int, outer: Int) -> Bool {
  inner * inner <= dx * dx + dy * dy <= outer * outer
}

spec fn holes_between(block: Block, x: Int, y: Int, inner: Int, outer: Int) -> Int {
  range_list(0, lanes).count(k => is_between(block.xs[k] - x, block.ys[k] - y, inner, outer))
}

// Counts the holes whose distance from (x, y) is from `inner` to `outer`.
simd fn count_between(
  blocks: [Block],
  x: Offset,
  y: Offset,
  inner: RimRadius,
  outer: RimRadius,
) -> Int {
  require blocks.size < 1 << 32  // So no lane's count can wrap.
  claim result == blocks.sum(block => holes_between(block, x, y, inner, outer))

  var counts = [u32(0); lanes]
  for at, block in blocks {
    invariant every k in 0..lanes { counts[k] <= at }
    invariant counts.sum() == blocks[..at].sum(done => holes_between(done, x, y, inner, outer))

    for k in 0..lanes {
      counts[k] +%= u32(lane_is_between(block.xs[k] - x, block.ys[k] - y, inner, outer))
    }
  }

  var total = 0
  for k in 0..lanes { total += counts[k] }
  total
}

inline fn lane_is_between(dx: i32, dy: i32, inner: RimRadius, outer: RimRadius) -> Bool {
  claim result == is_between(dx, dy, inner, outer)

  across = min(u32(dx.abs()), far)
  along = min(u32(dy.abs()), far)
  squared = across * across + along * along
  (u32(inner * inner) <= squared) & (squared <= u32(outer * outer))
}

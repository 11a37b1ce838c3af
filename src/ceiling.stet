// A ceiling is a number that a circle's score can't be above. It's far quicker to find than the
// score, and shows that nearly every circle is too poor to be listed.
import masks
import ./atlas { Atlas, Rims, squared_distances }
import ./crowding { Crowding }
import ./geometry { Circle, Tolerance }
import ./grid { Grid }
import ./rating { band_quarters, free_holes, sectors }
import ./rows { Pair, greater, is_between, lanes, lesser, x_of, y_of }
import ./triples { Circles }

// A score falls as the mean number of chance holes in a sector rises. So this has the scores for
// means that are 3% apart, and a lookup rounds the mean down. The bits of a float, without their
// last 18, count in just such steps.
const dropped_bits = 18
const first_step = Int(F32(1e-6).bits() >> dropped_bits)
const last_step = Int(F32(8.0).bits() >> dropped_bits)
const steps = last_step - first_step + 1

// This has a row for each number of filled sectors. Too few of them are no evidence.
const scores: List<F32> = List.filled_by((sectors + 1) * steps, index => {
  (filled, step) = (index / steps, first_step + index % steps)
  mean = F64(F32.from_bits(u32(step << dropped_bits)))
  if filled <= free_holes { F32(-1.0) } else { F32(rating.score_of_filling(filled, mean) + 0.001) }
})

// Returns the ceiling of one circle that the atlas covers. It's below zero if `rating.rate` would
// give no ring, or one of under `min_holes` holes.
pub inline fn of_circle(
  atlas: Atlas,
  crowding: Crowding,
  circles: Circles,
  rims: Rims,
  lane: Int,
  tolerance: i32,
  min_holes: Int,
) -> F32 {
  (center, radius) = (rims.centers[lane], circles.radii[lane])
  var occupied = [[u32(0); lanes]; 3], count = 0
  atlas.each_row(rims, lane, holes => {
    squared = squared_distances(holes, center)
    bits = sector_bits(holes, center)
    count +%= masks
      .bitmask_x16(k => is_between(squared[k], radius -% tolerance, radius +% tolerance))
      .count_ones()
    for band in 0..3 {
      width = (tolerance *% i32(band_quarters[band])) >> 2
      for k in 0..lanes {
        occupied[band][k] |= if is_between(squared[k], radius -% width, radius +% width) {
          bits[k]
        } else {
          0
        }
      }
    }
  })

  if count < min_holes { return -1.0 }

  around = max(crowding.at_least(circles.xs[lane], circles.ys[lane], 2 * radius), count)
  per_width = 0.9999 / F32(sectors) * F32(around) / F32(radius)
  var best: F32 = -1.0
  for band in 0..3 {
    var any: u32 = 0
    for k in 0..lanes { any |= occupied[band][k] }
    mean = per_width * (F32((tolerance *% i32(band_quarters[band])) >> 2) + 0.5)
    step = min(Int(mean.bits() >> dropped_bits), last_step) - first_step
    best = greater(best, scores[any.count_ones() * steps + step])
  }

  best
}

// Finds a ceiling the slow way, which works for any circle.
pub fn by_rating(grid: Grid, circle: Circle, tolerance: Tolerance) -> F32 {
  ring = rating.rate(grid, circle, tolerance) else return -1.0
  F32(ring.score + 0.001)
}

// Sets the bit of each hole's sector, or of two sectors if the hole is too near their edge to tell.
inline fn sector_bits(holes: [Pair; lanes], center: Pair) -> [u32; lanes] {
  var bits = [u32(0); lanes]
  for k in 0..lanes {
    (x, y) = (F32(x_of(holes[k]) -% x_of(center)), F32(y_of(holes[k]) -% y_of(center)))

    // An eighth of the rim has three sectors. This curve rises through 1, 2 and 3 where the slope
    // is that of 15, 30 and 45 degrees.
    slope = lesser(x.abs(), y.abs()) / greater(x.abs(), y.abs())
    in_eighth = slope * slope.mul_add(-0.3169873, -0.5980762).mul_add(slope, 3.9150635)
    in_quarter = if x.abs() > y.abs() { 6.0 - in_eighth } else { in_eighth }
    in_half = if y < 0.0 { 12.0 - in_quarter } else { in_quarter }
    bearing = if x < 0.0 { 24.0 - in_half } else { in_half }
    before = (bearing - 2e-5).to_int_clamped(0, sectors - 1)
    after = (bearing + 2e-5).to_int_clamped(0, sectors - 1)
    bits[k] = (u32(1) << before) | (u32(1) << after)
  }

  bits
}

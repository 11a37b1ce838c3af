// A ceiling is a number that a circle's score can't be above. It's far quicker to find than the
// score, and shows that nearly every circle is too poor to be listed.
import masks { Lane16 }
import ./atlas { Atlas, Rims }
import ./crowding { Crowding }
import ./dig { Dig }
import ./geometry { Circle, Tolerance }
import ./grid { Grid }
import ./lone
import ./rating { band_quarters, free_holes, sectors }
import ./rows {
  Pair, Short, difference, each_lane, floats_of, greater, is_in_span, lanes, lesser, reduce_each,
  squared_distance,
}
import ./triples { Circles }

// A score falls as the mean number of chance holes in a sector rises. So this has the scores for
// means that are 3% apart, and a lookup rounds the mean down. The bits of a float, without their
// last 18, count in just such steps.
const dropped_bits = 18
const first_step = F32(1e-6).bits() >> dropped_bits
const last_step = F32(8.0).bits() >> dropped_bits
const steps = last_step - first_step + 1

// This has a row for each number of filled sectors. Too few of them are no evidence.
const scores: List<F32> = List.filled_by((sectors + 1) * Int(steps), index => {
  (filled, step) = (index / steps, first_step + index % steps)
  mean = F64(F32.from_bits(u32(step << dropped_bits)))
  if filled <= free_holes { F32(-1.0) } else { F32(rating.score_of_filling(filled, mean) + 0.001) }
})

const bands = 3
type Occupied = [[u32; lanes]; bands]

pub type Ceilings {
  crowding: Crowding,
  tolerance: Short,
  min_holes: Int,
  inners: Occupied = [[0; lanes]; bands],  // each band's squared distances, as in Rims
  spans: Occupied = [[0; lanes]; bands],
  // Each rim's sectors are spread over a row.
  partial: [Occupied; lanes] = [[[0; lanes]; bands]; lanes],
  counts: [u32; lanes] = [0; lanes],
  around: [u16; lanes] = [0; lanes],
  entries: Occupied = [[0; lanes]; bands],  // where to look in `scores`
}

pub fn Ceilings.new(take crowding: Crowding, tolerance: Short, min_holes: Int) -> Ceilings {
  Ceilings { crowding, tolerance, min_holes: max(min_holes, free_holes + 1) }
}

// Returns the ceiling of each circle that the atlas covers. It's below zero if `rating.rate` would
// give no ring, or one of under `min_holes` holes. It counts each hole once, as on open ground.
pub simd fn Ceilings.of_row(edit self, atlas: Atlas, circles: Circles, rims: Rims) -> [F32; lanes] {
  filled = @filled_sectors(atlas, circles, rims)
  @crowding.at_least(circles, edit @around)
  var ceilings = [F32(-1.0); lanes]
  for band in 0..bands {
    width = @width(band)
    for k in 0..lanes {
      step = step_of(least_mean(max(u32(@around[k]), @counts[k]), width, circles.radii[k]))
      evidence = if Int(@counts[k]) < @min_holes { 0 } else { u32(filled[band][k].count_ones()) }
      @entries[band][k] = evidence * steps + step
    }
  }

  for k in 0..circles.size {
    for band in 0..bands {
      ceilings[k] = greater(ceilings[k], scores[Int(@entries[band][k])])
    }
  }

  ceilings
}

// Returns a closer ceiling for one of the last row's circles, given its `Dig.clutter_weight`.
// Without this, nearly every circle on a small dig would have to be rated.
pub fn Ceilings.weighted(self, lane: Lane16, radius: Short, weight: F64) -> F32 {
  off_rim = F64(max(Int(@around[lane]) - @counts[lane], 0))
  clutter = @counts[lane] + u32((weight * off_rim).to_int() else panic("a weight is at most 4"))
  var highest = F32(-1.0)
  for band in 0..bands {
    evidence = @entries[band][lane] / steps
    step = step_of(least_mean(clutter, @width(band), radius))
    highest = greater(highest, scores[Int(evidence * steps + step)])
  }

  highest
}

// Returns a bit for each of the last row's circles that may be part of a lone ring.
pub inline fn Ceilings.parts_of_rings(self) -> u16 {
  masks.bitmask_x16(k => lone.may_be_part(@counts[k], @around[k], @min_holes))
}

// Returns a little under the mean that `rating.rate` finds for a band, with this many holes around.
inline fn least_mean(holes: u32, width: Short, radius: Short) -> F32 {
  claim if radius >= 1 and holes >= 1 {
    0.0 < F64(result) <= F64(holes) * (F64(width) + 0.5) / F64(radius) / F64(sectors)
  }

  per_hole = 0.9999 / F32(sectors) * (F32(width) + 0.5)
  per_hole * F32(holes) / F32(radius)
}

inline fn step_of(mean: F32) -> u32 {
  (mean.bits() >> dropped_bits).clamp(first_step, last_step) - first_step
}

inline fn Ceilings.width(self, band: Int) -> Short { Short(@tolerance * band_quarters[band] / 4) }

// Returns a bit for each sector that may have a hole, in each band of each rim. It also sets
// `counts`.
inline fn Ceilings.filled_sectors(
  edit self,
  atlas: Atlas,
  circles: Circles,
  rims: Rims,
) -> Occupied {
  for band in 0..bands {
    width = @width(band)
    for k in 0..lanes {
      @inners[band][k] = u32((circles.radii[k] - width) * (circles.radii[k] - width))
      @spans[band][k] = u32(4 * circles.radii[k] * width)
    }
  }

  for lane in 0..rims.size {
    var occupied = [[u32(0); lanes]; bands], count = 0
    atlas.each_usual_row(rims, lane, holes => {
      count += @add_row(edit occupied, rims, lane, holes)
    })

    (@partial[lane], @counts[lane]) = (occupied, u32(count))
  }

  each_lane(rims.long_windows(), lane => {
    var occupied = @partial[lane], count = Int(@counts[lane])
    atlas.each_extra_row(rims, lane, holes => {
      count += @add_row(edit occupied, rims, lane, holes)
    })

    (@partial[lane], @counts[lane]) = (occupied, u32(count))
  })

  var filled = [[u32(0); lanes]; bands]
  for band in 0..bands {
    filled[band] = reduce_each(lane => @partial[lane][band], (a, b) => a | b)
  }

  filled
}

// Returns how many of the holes are on the rim.
inline fn Ceilings.add_row(
  self,
  edit occupied: Occupied,
  rims: Rims,
  lane: Lane16,
  holes: [Pair; lanes],
) -> Int {
  bits = sector_bits(holes, rims.centers[lane])
  for band in 0..bands {
    for k in 0..lanes {
      squared = squared_distance(holes[k], rims.centers[lane])
      occupied[band][k] |= if is_in_span(squared, @inners[band][lane], @spans[band][lane]) {
        bits[k]
      } else {
        0
      }
    }
  }

  rims.count_in(lane, holes)
}

// Finds a ceiling the slow way, which works for any circle.
pub fn by_rating(grid: Grid, dig: Dig, circle: Circle, tolerance: Tolerance) -> F32 {
  ring = rating.rate(grid, dig, circle, tolerance) else return -1.0
  F32(ring.score + 0.001)
}

// Sets the bit of each hole's sector, or of two sectors if the hole is too near their edge to tell.
inline fn sector_bits(holes: [Pair; lanes], center: Pair) -> [u32; lanes] {
  var offsets = [Pair(0); lanes], bits = [u32(0); lanes]
  for k in 0..lanes { offsets[k] = difference(holes[k], center) }
  for k in 0..lanes {
    (x, y) = floats_of(offsets[k])

    // An eighth of the rim has three sectors. This curve rises through 1, 2 and 3 where the slope
    // is that of 15, 30 and 45 degrees.
    slope = lesser(x.abs(), y.abs()) / greater(x.abs(), y.abs())
    in_eighth = slope * slope.mul_add(-0.3169873, -0.5980762).mul_add(slope, 3.9150635)
    in_quarter = if x.abs() > y.abs() { 6.0 - in_eighth } else { in_eighth }
    in_half = if y < 0.0 { 12.0 - in_quarter } else { in_quarter }
    bearing = if x < 0.0 { 24.0 - in_half } else { in_half }
    before = (bearing - 2e-5).to_int_clamped(0, sectors - 1)
    after = (bearing + 2e-5).to_int_clamped(0, sectors - 1)
    bits[k] = (u32(1) << before) | (u32(1) << after)
  }

  bits
}

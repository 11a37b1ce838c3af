// Does what `Shape.best_fit` does with the holes on a rim, for a row of circles at once.
//
// The best fit is close to the circle that it starts from, so 32-bit floats find the difference to
// a small fraction of a millimeter. That nearly always settles how it rounds. Each fit comes with a
// bound on its error, and is marked as unsure if the bound leaves any doubt.
import masks { Lane16 }
import ./atlas { Atlas, Rims, usual_window }
import ./fit { Shape }
import ./geometry { Point }
import ./rows {
  Pair, Short, difference, each_lane, floats_of, greater, lanes, to_radius, squared_distance,
  sum_each, to_local,
}
import ./triples { Circles }

type Floats = [F32; lanes]

// Sums over a rim's holes. x and y are measured from the center, and e is x² + y² - radius².
data Sums { x: Floats, y: Floats, e: Floats, xx: Floats, xy: Floats, xe: Floats, ye: Floats }

const zeros = [F32(0); lanes]
const no_sums = Sums { x: zeros, y: zeros, e: zeros, xx: zeros, xy: zeros, xe: zeros, ye: zeros }

pub type Moments {
  partial: [Sums; lanes] = [no_sums; lanes],  // Each rim's sums are still spread over a row.
  counts: [u32; lanes] = [0; lanes],
  squared_radii: [i32; lanes] = [0; lanes],
}

pub fn Moments.new() -> Moments { Moments {} }

// Adds up the holes on each rim.
pub inline fn Moments.add_up(edit self, atlas: Atlas, circles: Circles, rims: Rims) {
  for k in 0..lanes { @squared_radii[k] = circles.radii[k] * circles.radii[k] }
  for lane in 0..rims.size {
    var sums = no_sums, count = 0
    atlas.each_usual_row(rims, lane, holes => { count += @add_row(edit sums, rims, lane, holes) })
    (@partial[lane], @counts[lane]) = (sums, u32(count))
  }

  each_lane(rims.long_windows(), lane => {
    var sums = @partial[lane], count = Int(@counts[lane])
    atlas.each_extra_row(rims, lane, holes => { count += @add_row(edit sums, rims, lane, holes) })
    (@partial[lane], @counts[lane]) = (sums, u32(count))
  })
}

// Adds up one of those rims again, with only the holes that are within `reach` of `anchor`.
pub inline fn Moments.limit(
  edit self,
  atlas: Atlas,
  rims: Rims,
  lane: Lane16,
  anchor: Pair,
  reach: u16,
) {
  var sums = no_sums, count = 0
  atlas.each_row(rims, lane, holes => {
    // A rim never has its own center on it.
    var near = [Pair(0); lanes]
    for k in 0..lanes {
      is_near = squared_distance(holes[k], anchor) <= u32(reach) * u32(reach)
      near[k] = if is_near { holes[k] } else { rims.centers[lane] }
    }

    count += @add_row(edit sums, rims, lane, near)
  })

  (@partial[lane], @counts[lane]) = (sums, u32(count))
}

// Returns how many of the holes are on the rim.
inline fn Moments.add_row(
  self,
  edit sums: Sums,
  rims: Rims,
  lane: Lane16,
  holes: [Pair; lanes],
) -> Int {
  var offsets = [Pair(0); lanes], excesses = [i32(0); lanes]
  for k in 0..lanes {
    is_on_rim = rims.has(lane, holes[k])

    // This may wrap for a spare lane, which is never on the rim.
    excess = i32.wrap(squared_distance(holes[k], rims.centers[lane])) -% @squared_radii[lane]
    offsets[k] = if is_on_rim { difference(holes[k], rims.centers[lane]) } else { 0 }
    excesses[k] = if is_on_rim { excess } else { 0 }
  }

  for k in 0..lanes {
    (x, y) = floats_of(offsets[k])
    e = F32(excesses[k])
    sums.x[k] += x
    sums.y[k] += y
    sums.e[k] += e
    sums.xx[k] = x.mul_add(x, sums.xx[k])
    sums.xy[k] = x.mul_add(y, sums.xy[k])
    sums.xe[k] = x.mul_add(e, sums.xe[k])
    sums.ye[k] = y.mul_add(e, sums.ye[k])
  }

  rims.count_in(lane, holes)
}

// The relative error of one rounding, with a fifth to spare for errors in the bound itself.
const rounding: F32 = 7.2e-8

inline fn Moments.sums(self) -> Sums {
  Sums {
    x: sum_each(i => @partial[i].x),
    y: sum_each(i => @partial[i].y),
    e: sum_each(i => @partial[i].e),
    xx: sum_each(i => @partial[i].xx),
    xy: sum_each(i => @partial[i].xy),
    xe: sum_each(i => @partial[i].xe),
    ye: sum_each(i => @partial[i].ye),
  }
}

// How a best fit differs from its circle. If `inverse` is above zero, each of dx and dy is right to
// within `error`, and dr to within twice that.
data Shift { dx: F32, dy: F32, dr: F32, error: F32, inverse: F32 }

inline fn Moments.shift(
  self,
  sums: Sums,
  rims: Rims,
  k: Lane16,
  radius: F32,
  tolerance: F32,
) -> Shift {
  share = 1.0 / F32(@counts[k])
  (mean_x, mean_y, mean_e) = (sums.x[k] * share, sums.y[k] * share, sums.e[k] * share)
  uu = sums.xx[k] * share - mean_x * mean_x
  uv = sums.xy[k] * share - mean_x * mean_y
  vv = (radius * radius + mean_e - sums.xx[k] * share) - mean_y * mean_y
  ue = sums.xe[k] * share - mean_x * mean_e
  ve = sums.ye[k] * share - mean_y * mean_e

  // The center moves by (dx, dy), and the radius grows by dr.
  inverse = 1.0 / (uu * vv - uv * uv)
  dx = 0.5 * (vv * ue - uv * ve) * inverse
  dy = 0.5 * (uu * ve - uv * ue) * inverse
  growth = mean_e + dx * (dx - 2.0 * mean_x) + dy * (dy - 2.0 * mean_y)
  dr = growth / (radius + (radius * radius + growth).sqrt())

  // A mean has been rounded once for each row, and up to eight times more. Its terms are limited
  // by `outer` and `largest_e`. Solving the equations magnifies their errors by at most the trace
  // over the determinant. The radius takes the center's error, and as much again of its own.
  outer = radius + tolerance
  largest_e = outer * (2.0 * tolerance + 1.0)
  in_moments = largest_e * (0.5 * outer + mean_x.abs() + mean_y.abs()) + 0.5 * outer * mean_e.abs()
  in_spread = 6.0 * outer * outer * (dx.abs() + dy.abs())
  rows = greater(F32(rims.ends[k] - rims.starts[k]) / F32(lanes) + 1.0, F32(usual_window / lanes))
  error = rounding * (rows + 8.0) * (uu + vv) * inverse * (in_moments + in_spread)
  Shift { dx, dy, dr, error, inverse }
}

// Returns the best fits, and a bit for each that's surely the one that `best_fit` would give.
pub inline fn Moments.fit(
  self,
  circles: Circles,
  rims: Rims,
  shape: Shape,
  corner: Point,
) -> (Circles, u16) {
  claim result.0.are_of(shape)

  sums = @sums()
  (tolerance, limit) = (F32(shape.tolerance), triples.surely_below_half(corner))
  (smallest, largest) = (Short(shape.min_radius), Short(shape.max_radius))
  var fitted = circles, is_sure = [u32(0); lanes]
  for k in 0..lanes {
    invariant every lane in 0..k { smallest <= fitted.radii[lane] <= largest }

    radius = F32(circles.radii[k])
    Shift { dx, dy, dr, error, inverse } = @shift(sums, rims, k, radius, tolerance)
    (whole_x, whole_y, whole_r) = (dx.round_half_even(), dy.round_half_even(), dr.round_half_even())
    off_whole =
      greater(greater((dx - whole_x).abs(), (dy - whole_y).abs()), (dr - whole_r).abs() + error)
    new_radius = radius + whole_r
    is_sure[k] = u32(
      (inverse > 0.0)
        & (0.0 < error)
        & (error < 0.01)
        & (off_whole + error < limit)
        & (F32(smallest) - tolerance <= new_radius)
        & (new_radius <= F32(largest) + tolerance)
    )

    fitted.xs[k] = to_local(F32(circles.xs[k]) + whole_x)
    fitted.ys[k] = to_local(F32(circles.ys[k]) + whole_y)
    fitted.radii[k] = to_radius(new_radius, smallest, largest)
  }

  (fitted, masks.bitmask_x16(k => is_sure[k] != 0))
}

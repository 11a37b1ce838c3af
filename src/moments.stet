// Does what `Shape.best_fit` does with the holes on a rim, for a row of circles at once.
//
// The best fit is close to the circle that it starts from, so 32-bit floats find the difference to
// a small fraction of a millimeter. That nearly always settles how it rounds. Each fit comes with a
// bound on its error, and is marked as unsure if the bound leaves any doubt.
import masks
import ./atlas { Atlas, Rims, squared_distances }
import ./fit { Shape }
import ./rows { Pair, greater, lanes, sum_each, x_of, y_of }
import ./triples { Circles }

type Floats = [F32; lanes]

// Sums over a rim's holes. x and y are measured from the center, and e is x² + y² - radius².
data Sums { x: Floats, y: Floats, e: Floats, xx: Floats, xy: Floats, xe: Floats, ye: Floats }

const zeros = [F32(0); lanes]
const no_sums = Sums { x: zeros, y: zeros, e: zeros, xx: zeros, xy: zeros, xe: zeros, ye: zeros }

pub type Moments {
  partial: [Sums; lanes] = [no_sums; lanes],  // Each rim's sums are still spread over a row.
  counts: [i32; lanes] = [0; lanes],
  depths: [i32; lanes] = [0; lanes],  // how many rows went into them
}

pub fn Moments.new() -> Moments { Moments {} }

// Adds up the holes on one rim. `hide` may replace a row's squared distances, to leave holes out.
pub inline fn Moments.add_up(
  edit self,
  atlas: Atlas,
  rims: Rims,
  lane: Int,
  squared_radius: i32,
  hide: fn([Pair; lanes], edit [u32; lanes]),
) {
  (center, inner, span) = (rims.centers[lane], rims.inners[lane], rims.spans[lane])
  var sums = no_sums, count = 0, depth = 0
  atlas.each_row(rims, lane, holes => {
    var squared = squared_distances(holes, center)
    hide(holes, edit squared)
    count +%= masks.bitmask_x16(k => squared[k] -% inner <= span).count_ones()
    depth +%= 1
    for k in 0..lanes {
      is_on_rim = squared[k] -% inner <= span
      x = if is_on_rim { F32(x_of(holes[k]) -% x_of(center)) } else { 0.0 }
      y = if is_on_rim { F32(y_of(holes[k]) -% y_of(center)) } else { 0.0 }
      e = if is_on_rim { F32(i32.wrap(squared[k]) -% squared_radius) } else { 0.0 }
      sums.x[k] += x
      sums.y[k] += y
      sums.e[k] += e
      sums.xx[k] = x.mul_add(x, sums.xx[k])
      sums.xy[k] = x.mul_add(y, sums.xy[k])
      sums.xe[k] = x.mul_add(e, sums.xe[k])
      sums.ye[k] = y.mul_add(e, sums.ye[k])
    }
  })

  @partial[lane] = sums
  @counts[lane] = i32.wrap(count)
  @depths[lane] = i32.wrap(depth)
}

// The relative error of one rounding, with a fifth to spare for errors in the bound itself.
const rounding: F32 = 7.2e-8

// `best_fit` adds a center to a coordinate, and a 64-bit float keeps this fraction of that sum.
const map_rounding: F32 = 2.3e-16

// Returns the best fits, and a bit for each that's surely the one that `best_fit` would give.
// `farthest` is the largest coordinate on the map that a center could have.
pub inline fn Moments.fit(self, circles: Circles, shape: Shape, farthest: F32) -> (Circles, u16) {
  sums = Sums {
    x: sum_each(i => @partial[i].x),
    y: sum_each(i => @partial[i].y),
    e: sum_each(i => @partial[i].e),
    xx: sum_each(i => @partial[i].xx),
    xy: sum_each(i => @partial[i].xy),
    xe: sum_each(i => @partial[i].xe),
    ye: sum_each(i => @partial[i].ye),
  }

  tolerance = F32(shape.tolerance)
  (smallest, largest) = (i32(shape.min_radius), i32(shape.max_radius))
  var fitted = circles, is_sure = [u32(0); lanes]
  for k in 0..lanes {
    radius = F32(circles.radii[k])
    share = 1.0 / F32(@counts[k])
    (mean_x, mean_y, mean_e) = (sums.x[k] * share, sums.y[k] * share, sums.e[k] * share)
    uu = sums.xx[k] * share - mean_x * mean_x
    uv = sums.xy[k] * share - mean_x * mean_y
    vv = (radius * radius + mean_e - sums.xx[k] * share) - mean_y * mean_y
    ue = sums.xe[k] * share - mean_x * mean_e
    ve = sums.ye[k] * share - mean_y * mean_e

    // The center moves by (dx, dy), and the radius grows by dr.
    inverse = 1.0 / (uu * vv - uv * uv)
    dx = 0.5 * (vv * ue - uv * ve) * inverse
    dy = 0.5 * (uu * ve - uv * ue) * inverse
    growth = mean_e + dx * (dx - 2.0 * mean_x) + dy * (dy - 2.0 * mean_y)
    dr = growth / (radius + (radius * radius + growth).sqrt())

    // A mean has been rounded once for each row, and up to eight times more. Its terms are limited
    // by `outer` and `largest_e`. Solving the equations magnifies their errors by at most the trace
    // over the determinant. The radius takes the center's error, and as much again of its own.
    outer = radius + tolerance
    largest_e = outer * (2.0 * tolerance + 1.0)
    in_moments = largest_e * (0.5 * outer + mean_x.abs() + mean_y.abs())
    in_spread = 6.0 * outer * outer * (dx.abs() + dy.abs())
    magnified = rounding * F32(@depths[k] +% 8) * (uu + vv) * inverse * (in_moments + in_spread)
    error = magnified + map_rounding * farthest

    (whole_x, whole_y, whole_r) = (dx.round_half_even(), dy.round_half_even(), dr.round_half_even())
    off_whole =
      greater(greater((dx - whole_x).abs(), (dy - whole_y).abs()), (dr - whole_r).abs() + error)
    new_radius = circles.radii[k] +% whole(whole_r)
    is_sure[k] = u32(
      (inverse > 0.0)
        & (0.0 < magnified)
        & (magnified < 0.01)
        & (off_whole + error < 0.499_999)
        & (smallest - i32(shape.tolerance) <= new_radius)
        & (new_radius <= largest + i32(shape.tolerance))
    )

    fitted.xs[k] +%= whole(whole_x)
    fitted.ys[k] +%= whole(whole_y)
    fitted.radii[k] = max(min(new_radius, largest), smallest)
  }

  (fitted, masks.bitmask_x16(k => is_sure[k] != 0))
}

// A fit that's sure is never anywhere near these limits.
inline fn whole(number: F32) -> i32 { i32(number.to_int_clamped(-1_000_000, 1_000_000)) }

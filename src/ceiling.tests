import math { tau }
import random
import ./fit { Shape }
import ./geometry { Point }
import ./grid { Area }
import ./ground { Ground }
import ./helpers {
  any_small_shape, nearest_point, point_toward, ring_of, usual_shape, whole_map, zero,
}
import ./rows { pair, x_of, y_of }
import ./triples { no_circles }

// Returns the ceiling on open ground, and the one for the dig.
fn ceilings_of(grid: Grid, dig: Dig, radius: Int, shape: Shape, min_holes: Int) -> (F64, F64) {
  ground = Ground(grid, zero, Area.at(zero).widened(2 * shape.max_radius))
  windows = Atlas(ground, 0, 0, shape, shape.max_radius / 8 + 1)
  circles = Circles { ..no_circles, size: 1, radii: [i32(radius); lanes] }
  crowds = Crowding(grid, Area.at(zero), 2 * shape.max_radius)
  var ceilings = Ceilings(crowds, Short(shape.tolerance), min_holes), rims = [Rims {}]
  windows.prepare([circles], edit rims)
  open = ceilings.of_row(windows, circles, rims[0])[0]
  (open, ceilings.weighted(0, Short(radius), dig.clutter_weight(Circle { center: zero, radius })))
}

test "no ring scores above its ceiling" (seed: u64) {
  var rng = random.new(seed)
  shape = any_small_shape(edit rng)
  radius = rng.between(shape.min_radius, shape.max_radius)

  // Many holes are on the edge of a band or a sector.
  farthest = rng.between(1, 3) * radius
  points = List.filled_by(rng.between(1, 120), _ => {
    in_band = radius + shape.tolerance * rng.between(-4, 4) / 4
    distance = F64(if rng.chance(0.5) { in_band } else { rng.below(farthest) })
    angle = tau * if rng.chance(0.5) { rng.float() } else { F64(rng.below(sectors)) / F64(sectors) }
    point_toward(zero, angle, distance)
  })

  grid = Grid(points, shape.max_radius)
  dig = if rng.chance(0.3) { whole_map() } else { Dig(points) }
  ring = rating.rate(grid, dig, Circle { center: zero, radius }, shape.tolerance) else return
  (open, weighted) = ceilings_of(grid, dig, radius, shape, ring.count)
  expect ring.score <= open and ring.score <= weighted
  expect ceilings_of(grid, dig, radius, shape, ring.count + 1) == (-1.0, -1.0)
}

test "a ceiling is close to the score" {
  rim = Circle { center: zero, radius: 5000 }
  points = ring_of(14, rim) + ring_of(100, Circle { ..rim, radius: 7000 })
  (grid, dig) = (Grid(points, 7500), each(whole_map(), Dig(points)))
  score = rating.rate(grid, dig, rim, 150)?.score else panic("it's a ring")
  expect score <= ceilings_of(grid, dig, 5000, usual_shape, 6).1 < score + 0.2
}

test "a hole's bits include its sector, on both sides of every edge" {
  angle = F64(each(0..sectors)) * tau / F64(sectors)
  for distance in 1..16_382 by 97 {
    Point { x, y } = point_toward(zero, angle, F64(distance))
    var holes = [Pair(0); lanes]
    for k in 0..lanes { holes[k] = pair(i32(x + k % 4 - 2), i32(y + k / 4 - 2)) }
    for k, bits in sector_bits(holes, 0) {
      if holes[k] == 0 { continue }
      expect (bits >> rating.sector_of(zero, Point { x: x_of(holes[k]), y: y_of(holes[k]) })) & 1
        == 1
    }
  }
}

// Only such holes can be put in the wrong sector by rounding, and this tries every one of them.
test "so they do for the nearest holes to each edge, at every distance that a batch allows" {
  set_time_limit(120s)
  angle = F64(each(0..sectors)) * tau / F64(sectors)
  longer = max(angle.sin().abs(), angle.cos().abs())
  (east, north) = (angle.sin() / longer, angle.cos() / longer)
  var holes = [Pair(0); lanes]
  for start in 2..16_384 by 4 {
    for k in 0..lanes {
      Point { x, y } = nearest_point(F64(start + k / 4) * east, F64(start + k / 4) * north)
      aside = i32(k % 4 - 1)
      holes[k] = if north.abs() > east.abs() {
        pair(i32(x) + aside, i32(y))
      } else {
        pair(i32(x), i32(y) + aside)
      }
    }

    for k, bits in sector_bits(holes, 0) {
      sector = rating.sector_of(zero, Point { x: x_of(holes[k]), y: y_of(holes[k]) })
      expect (bits >> sector) & 1 == 1
    }
  }
}

fn looked_up(filled: Int, mean: F32) -> F64 { scores[filled * steps + step_of(mean)] }

test "the table is above the score all through each step, and for fewer sectors too" {
  filled = each(free_holes + 1..sectors + 1)
  for step in first_step..last_step + 64 {
    for part in [0, 1, 1 << 17, (1 << 18) - 1] {
      mean = F32.from_bits(u32((Int(step) << dropped_bits) + part))
      expect rating.score_of_filling(filled, mean) <= looked_up(filled, mean)
      expect looked_up(filled - 1, mean) <= looked_up(filled, mean) + 1e-9
    }
  }
}

test "the table goes down to the emptiest ground that a ring can be on" {
  mean = least_mean(free_holes + 1, 0, 16_383)
  expect rating.score_of_filling(sectors, mean) <= looked_up(sectors, mean)
}

test "a ceiling that's found by rating is just above the score" {
  rim = Circle { center: zero, radius: 5000 }
  grid = Grid(ring_of(each(4..30), rim), 7500)
  score = rating.rate(grid, whole_map(), rim, 150)?.score else panic("it's a ring")
  expect score <= F64(by_rating(grid, whole_map(), rim, 150)) < score + 0.01
  expect by_rating(grid, whole_map(), Circle { ..rim, radius: 3000 }, 150) < 0.0
}

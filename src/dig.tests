import math { pi }
import random
import ./geometry { Coordinate, map_edge }
import ./helpers { at, ring_of }

fn square(half: Coordinate) -> Dig {
  Dig([at(half, half), at(0, 0), at(-half, half), at(0, half), at(-half, -half), at(half, -half)])
}

test "a disc is whole inside a dig, half on its edge and a quarter on its corner" {
  half = each(30_000, map_edge - 5000)
  (center, part) =
    each((at(0, 0), 1.0), (at(half, 7), 0.5), (at(-half, half), 0.25), (at(half + 5000, 0), 0.0))
  expect square(half).area_within(center, 5000).is_near(part * pi * 25e6, 10.0)
}

test "holes that are on one line enclose no ground" {
  step = each(0, 700)
  dig = Dig(List.filled_by(each(0..5), i => at(step * i, 2 * step * i)))
  expect dig.area_within(at(each(0, 100), 0), 5000) == 0.0
  expect dig.clutter_weight(Circle { center: at(0, 0), radius: 5000 }) == 1.0
}

test "a hole counts as one in the open, as four in a tiny dig, and never as less than one" {
  rim = Circle { center: at(0, 0), radius: 5000 }
  expect square(10_000).clutter_weight(rim) == 1.0
  expect square(5000).clutter_weight(rim).is_near(pi, 1e-9)
  expect square(3000).clutter_weight(rim).is_near(4.0, 1e-9)
  expect square(30_000).clutter_weight(Circle { ..rim, center: at(33_000, 0) }) == 1.0
}

test "a round palisade encloses the lens that two circles share" {
  dig = Dig(ring_of(1500, Circle { center: at(0, 0), radius: 30_000 }))
  (x, y) = each((0, 1), (3, 4), (-30, 0), (-18, -24), (20, -48), (0, 59), (48, 36))
  half_angle = (F64(x * x + y * y).sqrt() / 60.0).acos()
  lens = 9e8 * (2.0 * half_angle - (2.0 * half_angle).sin())
  expect dig.area_within(at(1000 * x, 1000 * y), 30_000).is_near(lens, 1e5)
}

// Adds up thin strips. Each runs between the farthest places where any two holes' line crosses it.
fn area_by_strips(holes: [(F64, F64)], reach: F64) -> F64 {
  strips = 1000
  width = 2.0 * reach / F64(strips)
  var area = 0.0
  for strip in 0..strips {
    x = (F64(strip) + 0.5) * width - reach
    var south = F64.infinity(), north = -F64.infinity()
    for (ax, ay) in holes {
      for (bx, by) in holes {
        if not ax < x <= bx { continue }

        y = ay + (by - ay) * (x - ax) / (bx - ax)
        (south, north) = (min(south, y), max(north, y))
      }
    }

    half_chord = (reach * reach - x * x).sqrt()
    area += width * max(min(north, half_chord) - max(south, -half_chord), 0.0)
  }

  area
}

// On a lattice, holes repeat and line up, and the center is often on an edge or a corner.
test "the area in reach is that of the holes' outline, strip by strip" (seed: u64) {
  var rng = random.new(seed)
  (step, places) = rng.choice([(1, 10_000), (3000, 2)]) else panic("there are choices")
  far = rng.choice([0, 999_000_000_000]) else panic("there are choices")
  spots = List.filled_by(rng.between(2, 12), _ => {
    at(far + step * rng.between(-places, places), step * rng.between(-places, places) - far)
  })

  (center, holes, reach) = (spots[0], spots[1..], rng.between(1, 20_000))
  offsets = holes.map(hole => (F64(hole.x - center.x), F64(hole.y - center.y)))
  expect Dig(holes)
    .area_within(center, reach)
    .is_near(area_by_strips(offsets, F64(reach)), 0.004 * F64(reach).powi(2))
}

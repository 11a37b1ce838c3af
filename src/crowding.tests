import math { tau }
import random
import ./geometry { Point }
import ./helpers { point_toward, zero }

fn at_least(grid: Grid, centers: Area, largest: Int, x: Int, y: Int, radius: Int) -> Int {
  var crowding = Crowding(grid, centers, largest), counts = [u16(0); lanes]
  crowding.at_least(
    Circles { size: 1, xs: [i32(x); lanes], ys: [i32(y); lanes], radii: [i32(radius / 2); lanes] },
    edit counts,
  )
  counts[0]
}

test "holes just outside a disc are never counted" (seed: u64) {
  var rng = random.new(seed)
  largest = rng.between(2, rng.choice([100, 32_764]) else 2)
  (x, y, radius) = (rng.between(0, largest), rng.between(0, largest), rng.between(1, largest))
  center = Point { x: 451_000_000 + x, y: y - 77 }
  var points = List.filled_by(600, i => point_toward(center, F64(i) * tau / 600.0, F64(radius + 1)))
  points.push(center)
  centers = Area { west: 451_000_000, east: 451_000_000 + largest, south: -77, north: largest - 77 }
  expect at_least(Grid(points, largest), centers, largest, x, y, radius) <= 1
}

test "most of the holes inside a disc are counted" {
  points = List.filled_by(3600, i => Point { x: i % 60 * 499 - 15_000, y: i / 60 * 499 - 15_000 })
  center = zero
  grid = Grid(points, 7500)
  inside = grid.points_within(center, 12_000).size
  expect inside * 8 / 10 <= at_least(grid, Area.at(center), 15_000, 0, 0, 12_000) <= inside
}

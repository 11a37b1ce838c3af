import random
import ./geometry { Radius }
import ./helpers { plain_count, point_toward, zero }

fn count(take points: List<Point>, circle: Circle, tolerance: Tolerance) -> Int {
  Patch.around(Grid(points, 200_000), circle.center, 1_000_000).count_on_rim(circle, tolerance)
}

test "every lane is counted, and no spare one" {
  size = each(0..50)
  points = List.filled(size, Point { x: 3000, y: -4000 })
  expect count(points, Circle { center: zero, radius: 5000 }, 0) == size
  expect count(points, Circle { center: zero, radius: 10 }, 10) == 0
}

test "a distant hole doesn't wrap around onto the rim" {
  // In 32 bits, the square of 65,536 is 0.
  points: List<Point> = [Point { x: 65_536, y: 5000 }, Point { x: -5000, y: -65_536 }]
  expect count(points, Circle { center: zero, radius: 5000 }, 150) == 0
}

test "the largest rim is exact" {
  points = [45_000, 45_001, 46_340, 46_341, 35_000, 34_999].map(x => Point { x, y: 0 })
  expect count(points, Circle { center: zero, radius: 40_000 }, 5000) == 2
}

test "a patch covers only the rims that lie wholly inside it" {
  patch = Patch.around(Grid([], 1000), zero, 10_150)
  expect patch.covers(Circle { center: Point { x: 3000, y: 4000 }, radius: 5000 }, 150)
  expect not patch.covers(Circle { center: Point { x: 3000, y: 4001 }, radius: 5000 }, 150)
  expect not patch.covers(Circle { center: zero, radius: 20_000 }, 150)
}

test "the vector count is the plain one, with holes crowding both edges of the rim" (
  seed: u32,
  size: u8,
  radius: Radius,
  tolerance: Tolerance,
) {
  var rng = random.new(seed)
  center = Point { x: rng.between(-1 << 39, 1 << 39), y: rng.between(-1 << 39, 1 << 39) }
  var points = List<Point>()
  for _ in 0..size {
    distance = F64(match rng.below(3) {
      0 => radius - tolerance
      1 => radius + tolerance
      else => rng.below(4 * (radius + tolerance))
    })

    points.push(point_toward(center, rng.float() * 7.0, distance))
  }

  // The patch is centered on the rim, as it is in a search, and is only just large enough.
  origin = Point { x: center.x + radius, y: center.y }
  patch = Patch.around(Grid(points, radius + tolerance), origin, 2 * radius + tolerance)
  circle = Circle { center, radius }
  expect patch.count_on_rim(circle, tolerance) == plain_count(points, circle, tolerance)
}

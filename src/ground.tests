import random
import ./rows { x_of, y_of }

test "the holes that are gathered are the grid's, in its order" (
  seed: u64,
  size: u8,
  reach: PairReach,
) {
  var rng = random.new(seed)
  center = Point { x: rng.between(-1 << 39, 1 << 39), y: rng.between(-1 << 39, 1 << 39) }

  // Many holes are just at the reach, or would be within it if their offsets wrapped around.
  distances = [0, 1, reach / 2, reach, reach + 1, 32_768, 65_536]
  points = List.filled_by(size, _ => Point {
    x: center.x + distances[rng.below(7)] * rng.between(-1, 1),
    y: center.y + distances[rng.below(7)] * rng.between(-1, 1),
  })

  grid = Grid(points, rng.between(1000, 20_000))
  ground = Ground(grid, center, Area.at(center).widened(70_000))
  var offsets = List.filled(ground.size + lanes, Pair(0))
  found = ground.gather(0, 0, 0, reach, edit offsets)
  expect offsets[..found].map(p => Point { x: center.x + x_of(p), y: center.y + y_of(p) })
    == grid.points_within(center, reach)
}

// The stretches of a house's rim that have no posts, as they're seen from its center.
import ./geometry { Point }

// Angles are in billionths of a degree, which is fine enough to tell any two holes' apart.
const per_degree = 1_000_000_000
const full_turn = 360 * per_degree

// Two neighboring posts leave a gap if they're farther apart than this.
const widest_bay = 72 * per_degree

type Direction = Int where 0 <= it < full_turn

// The rule itself: the point is strictly between two neighboring posts that are over 72 degrees
// apart. So any turn that starts at a post, passes the point and ends at a post is that wide.
pub spec fn is_in_gap(point: Point, center: Point, posts: [Point]) -> Bool {
  point != center and every before in posts, after in posts {
    clockwise(direction(center, before), direction(center, point))
      + clockwise(direction(center, point), direction(center, after))
      > widest_bay
  }
}

spec fn clockwise(from: Int, to: Int) -> Int {
  if from <= to { to - from } else { to - from + full_turn }
}

// The offset is put in its lowest terms, so that points in line get exactly the same direction.
fn direction(center: Point, point: Point) -> Direction {
  (east, north) = (point.x - center.x, point.y - center.y)
  divisor = max(east.gcd(north), 1)
  degrees = F64(east / divisor).atan2(F64(north / divisor)).to_degrees()
  (degrees * F64(per_degree)).to_int_clamped(-full_turn, full_turn).floor_mod(full_turn)
}

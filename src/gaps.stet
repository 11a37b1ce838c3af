// The stretches of a house's rim that have no posts, as they're seen from its center.
import ./geometry { Point }

// Angles are in billionths of a degree, which is fine enough to tell any two holes' apart.
const per_degree = 1_000_000_000
const full_turn = 360 * per_degree

// Two neighboring posts leave a gap if they're farther apart than this.
const widest_bay = 72 * per_degree

type Direction = Int where 0 <= it < full_turn

// The rule itself: the point is strictly between two neighboring posts that are over 72 degrees
// apart. So any turn that starts at a post, passes the point and ends at a post is that wide.
pub spec fn is_in_gap(point: Point, center: Point, posts: [Point]) -> Bool {
  point != center and every before in posts, after in posts {
    clockwise(direction(center, before), direction(center, point))
        + clockwise(direction(center, point), direction(center, after))
      > widest_bay
  }
}

spec fn clockwise(from: Int, to: Int) -> Int {
  if from <= to { to - from } else { to - from + full_turn }
}

// The offset is put in its lowest terms, so that points in line get exactly the same direction.
fn direction(center: Point, point: Point) -> Direction {
  (east, north) = (point.x - center.x, point.y - center.y)
  divisor = max(east.gcd(north), 1)
  degrees = F64(east / divisor).atan2(F64(north / divisor)).to_degrees()
  (degrees * F64(per_degree)).to_int_clamped(-full_turn, full_turn).floor_mod(full_turn)
}

// The directions of a house's posts, in order.
pub type Gaps { center: Point, directions: List<Direction> }
  claim @directions.is_sorted()

Gaps is Equal

pub spec fn Gaps.are_of(self, center: Point, posts: [Point]) -> Bool {
  @center == center
    and (every post in posts { @directions.has(direction(center, post)) })
    and every each in @directions {
      any post in posts { direction(center, post) == each }
    }
}

pub fn Gaps.new(center: Point, posts: [Point]) -> Gaps {
  claim result.are_of(center, posts)

  Gaps { center, directions: posts.map(post => direction(center, post)).sorted() }
}

pub fn Gaps.has(self, point: Point) -> Bool {
  claim every center: Point, posts: List<Point> {
    if @are_of(center, posts) { result == is_in_gap(point, center, posts) }
  }

  if point == @center { return false }
  if @directions.is_empty() { return true }

  (size, toward) = (@directions.size, direction(@center, point))
  next = @directions.partition_point(each => each <= toward)
  before: Int = if next > 0 { @directions[next - 1] } else { @directions[size - 1] - full_turn }
  after: Int = if next < size { @directions[next] } else { @directions[0] + full_turn }
  prove every each in @directions { clockwise(each, toward) >= toward - before }
  prove every each in @directions {
    before == toward or clockwise(toward, each) >= after - toward
  }

  before < toward and after - before > widest_bay
}

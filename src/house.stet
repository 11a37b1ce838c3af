// Turns the rings that a search found into a ranked list of distinct houses.
import ./geometry { Circle, Tolerance, lies_on_rim }
import ./grid { Grid }
import ./rating { Ring, bearing }
import ./site { Hole }

pub type House {
  pub readonly ring: Ring,
  pub readonly tolerance: Tolerance,
  pub readonly holes: List<Hole>,  // clockwise from north
}
  // Every hole listed for a house really lies within the tolerance of its rim.
  claim every hole in @holes { lies_on_rim(hole.position, @ring.circle, @tolerance) }

// Makes a house of those holes that lie on the ring's rim.
fn House.new(ring: Ring, tolerance: Tolerance, nearby: [Hole]) -> House {
  claim result.ring.circle == ring.circle and result.tolerance == tolerance
  claim every hole in nearby {
    if lies_on_rim(hole.position, ring.circle, tolerance) { result.holes.has(hole) }
  }

  var holes = nearby.filter(hole => ring.circle.has_on_rim(hole.position, tolerance))
  holes.sort_by(hole => bearing(ring.circle.center, hole.position))
  House { ring, tolerance, holes }
}

// Returns the best `limit` houses, best first. A ring that repeats a better one is left out.
// `grid` has the positions of `holes`, in the same order.
pub fn choose(
  take rings: List<Ring>,
  holes: [Hole],
  grid: Grid,
  tolerance: Tolerance,
  limit: Int,
) -> List<House> {
  require limit >= 0
  claim result.size <= limit
  claim every house in result { house.tolerance == tolerance }

  rings.sort_with((a, b) => a.beats(b))
  var houses = List<House>(), explained = Set<Text>()
  for ring in rings {
    if houses.size == limit { break }
    if houses.any(house => is_same_rim(house.ring.circle, ring.circle, tolerance)) { continue }

    indexes = grid.indexes_within(ring.circle.center, ring.circle.radius + tolerance)
    house = House(ring, tolerance, indexes.map(index => holes[index]))
    if house.is_mostly(explained) { continue }

    for hole in house.holes { explained.add(hole.id) }
    houses.push(house)
  }

  houses
}

// Whether at least half of the house's holes are among these. Houses that were rebuilt across one
// another share only the few holes where their rims cross.
fn House.is_mostly(self, ids: Set<Text>) -> Bool {
  2 * @holes.count(hole => ids.has(hole.id)) >= @holes.size
}

// Whether two rims, each widened by the tolerance, overlap all the way around.
fn is_same_rim(a: Circle, b: Circle, tolerance: Tolerance) -> Bool {
  slack = 2 * tolerance - (a.radius - b.radius).abs()
  slack >= 0 and a.center.squared_distance(b.center) <= slack * slack
}

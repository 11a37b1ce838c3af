// Turns the rings that a search found into a ranked list of distinct houses.
import ./geometry { Circle, Tolerance, lies_on_rim }
import ./grid { Grid }
import ./rating { Ring, bearing }
import ./site { Hole, Site }

pub type House {
  pub readonly ring: Ring,
  pub readonly tolerance: Tolerance,
  pub readonly holes: List<Hole>,  // clockwise from north
}
  // Every hole listed for a house really lies within the tolerance of its rim.
  claim every hole in @holes { lies_on_rim(hole.position, @ring.circle, @tolerance) }

// Makes a house of those holes that lie on the ring's rim.
fn House.new(ring: Ring, tolerance: Tolerance, nearby: [Hole]) -> House {
  claim identical(result.ring, ring) and result.tolerance == tolerance
  claim every hole in nearby {
    if lies_on_rim(hole.position, ring.circle, tolerance) { result.holes.has(hole) }
  }

  var holes = nearby.filter(hole => ring.circle.has_on_rim(hole.position, tolerance))
  holes.sort_by(hole => bearing(ring.circle.center, hole.position))
  House { ring, tolerance, holes }
}

// Returns the best `limit` houses, best first. A ring that repeats a better one is left out.
// `grid` is of the site's positions.
pub fn choose(
  take rings: List<Ring>,
  site: Site,
  grid: Grid,
  tolerance: Tolerance,
  limit: Int,
) -> List<House> {
  require limit >= 0
  claim result.size <= limit
  claim every house in result { house.tolerance == tolerance }
  claim every house in result {
    any ring in rings { identical(ring, house.ring) }
  }

  rings.sort_with((a, b) => a.beats(b))
  var houses = List<House>(), explained = Set<Size>()
  for ring in rings {
    if houses.size == limit { break }
    if houses.any(house => is_same_rim(house.ring.circle, ring.circle, tolerance)) { continue }

    var support = grid.indexes_within(ring.circle.center, ring.circle.radius + tolerance)
    support.retain(index => ring.circle.has_on_rim(site.positions[index], tolerance))
    if is_mostly(support, explained) { continue }

    explained.extend(support)
    houses.push(House(ring, tolerance, support.map(index => site.hole(index))))
  }

  houses
}

// Whether at least half of a ring's holes are among those of better houses. Houses that were
// rebuilt across one another share only the few holes where their rims cross.
fn is_mostly(support: [Size], explained: Set<Size>) -> Bool {
  2 * support.count(index => explained.has(index)) >= support.size
}

// Whether two rims, each widened by the tolerance, overlap all the way around.
fn is_same_rim(a: Circle, b: Circle, tolerance: Tolerance) -> Bool {
  slack = 2 * tolerance - (a.radius - b.radius).abs()
  slack >= 0 and a.center.squared_distance(b.center) <= slack * slack
}

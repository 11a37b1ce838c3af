// Turns the rings that a search found into a ranked list of distinct houses.
part proofs/house

import ./geometry { Circle, Point, Tolerance, holes_on_rim, is_within, lies_on_rim }
import ./grid { Grid }
import ./lists { filter_by_index, filter_twice }
import ./rating { Ring, bearing }
import ./site { Hole, Site }

pub type House {
  pub readonly ring: Ring,
  pub readonly tolerance: Tolerance,
  pub readonly holes: List<Hole>,    // clockwise from north
  pub readonly indexes: List<Size>,  // where each of them is in the site
}
  // Every hole listed for a house really lies within the tolerance of its rim.
  claim every hole in @holes { lies_on_rim(hole.position, @ring.circle, @tolerance) }

// The house lists each hole of the site that's on its rim just once, with that hole's own id and
// position, and lists nothing else.
pub spec fn House.lists_its_rim(self, site: Site) -> Bool {
  is_permutation(@indexes, indexes_on_rim(site.positions, @ring.circle, @tolerance))
    and @holes.size == @indexes.size
    and (every k, index in @indexes { site.has_at(index, @holes[k]) })
    and @holes.size == holes_on_rim(site.positions, @ring.circle, @tolerance)
}

pub spec fn indexes_on_rim(holes: [Point], circle: Circle, tolerance: Int) -> [Int] {
  range_list(0, holes.size).filter(index => lies_on_rim(holes[index], circle, tolerance))
}

fn House.new(ring: Ring, tolerance: Tolerance, site: Site, take support: List<Size>) -> House {
  proved require is_permutation(support, indexes_on_rim(site.positions, ring.circle, tolerance))
  claim identical(result.ring, ring) and result.tolerance == tolerance
  claim result.lists_its_rim(site)

  support.sort_by(index => bearing(ring.circle.center, site.positions[index]))
  proof one_index_for_each(site.positions, ring.circle, tolerance)
  prove every index in support {
    index < site.size() and lies_on_rim(site.positions[index], ring.circle, tolerance)
  }

  House { ring, tolerance, holes: support.map(index => site.hole(index)), indexes: support }
}

// Returns the index of each hole on the rim.
fn support_of(circle: Circle, tolerance: Tolerance, site: Site, grid: Grid) -> List<Size> {
  proved require grid.given == site.positions
  claim is_permutation(result, indexes_on_rim(site.positions, circle, tolerance))

  reach = circle.radius + tolerance
  var support = grid.indexes_within(circle.center, reach)
  proof rim_is_within_reach(support, site.positions, circle, tolerance)
  support.retain(index => circle.has_on_rim(site.positions[index], tolerance))
  support
}

// Returns the best `limit` houses, best first. A ring that repeats a better one is left out.
pub fn choose(
  take rings: List<Ring>,
  site: Site,
  grid: Grid,
  tolerance: Tolerance,
  limit: Int,
) -> List<House> {
  require limit >= 0
  proved require grid.given == site.positions
  claim result.size <= limit
  claim every house in result { house.tolerance == tolerance and house.lists_its_rim(site) }
  claim every house in result {
    any ring in rings { identical(ring, house.ring) }
  }

  rings.sort_with((a, b) => a.beats(b))
  var houses = List<House>(), explained = Set<Size>()
  for ring in rings {
    if houses.size == limit { break }
    if houses.any(house => is_same_rim(house.ring.circle, ring.circle, tolerance)) { continue }

    support = support_of(ring.circle, tolerance, site, grid)
    if is_mostly(support, explained) { continue }

    explained.extend(support)
    houses.push(House(ring, tolerance, site, support))
  }

  houses
}

// Whether at least half of a ring's holes are among those of better houses. Houses that were
// rebuilt across one another share only the few holes where their rims cross.
fn is_mostly(support: [Size], explained: Set<Size>) -> Bool {
  2 * support.count(index => explained.has(index)) >= support.size
}

// Whether two rims, each widened by the tolerance, overlap all the way around.
fn is_same_rim(a: Circle, b: Circle, tolerance: Tolerance) -> Bool {
  slack = 2 * tolerance - (a.radius - b.radius).abs()
  slack >= 0 and a.center.squared_distance(b.center) <= slack * slack
}

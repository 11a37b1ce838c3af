// The rule on when a ring only repeats better houses. The specs come first, and then the code.
import ./geometry { Circle, Tolerance, is_within }
import ./grid { Grid }
import ./house { House }
import ./kinds { Kind }
import ./lists { count_of_permutation }
import ./rating { Ring }
import ./rim_holes { fitting_on_rim, others_on_rim, split_rim }
import ./site { Site }

// The rim runs alongside one of theirs all the way around, or at least half of its holes are theirs
// or stand in their gaps.
pub spec fn is_repeat(ring: Ring, houses: [House], site: Site, tolerance: Int) -> Bool {
  own = fitting_on_rim(site, ring.circle, ring.kind, tolerance)
  (any house in houses { is_same_building_spec(house.ring, ring, tolerance) })
    or is_mostly_explained_spec(own, ring, site, houses)
}

// A house with another recorded text may stand on the same spot.
pub spec fn is_same_building_spec(a: Ring, b: Ring, tolerance: Int) -> Bool {
  is_same_rim_spec(a.circle, b.circle, tolerance) and not have_different_texts(a.kind, b.kind)
}

pub spec fn is_same_rim_spec(a: Circle, b: Circle, tolerance: Int) -> Bool {
  slack = 2 * tolerance - (a.radius - b.radius).abs()
  slack >= 0 and is_within(a.center, b.center, slack)
}

pub spec fn have_different_texts(a: Kind, b: Kind) -> Bool {
  a.text is some(first) and b.text is some(second) and first != second
}

pub spec fn is_mostly_explained_spec(own: [Int], ring: Ring, site: Site, houses: [House]) -> Bool {
  2 * own.count(index => is_explained(index, ring, houses, site)) >= own.size
}

// The hole supports one of the houses, or stands in a gap of a close one.
pub spec fn is_explained(index: Int, ring: Ring, houses: [House], site: Site) -> Bool {
  is_housed(index, houses) or any house in houses {
    is_close_spec(ring, house.ring) and house.has_gap_at(site.position_at(index))
  }
}

pub spec fn is_housed(index: Int, houses: [House]) -> Bool {
  any house in houses {
    any own in house.indexes { own == index }
  }
}

// The distance between the centers, plus the difference in radius, is at most a third of the better
// ring's radius.
pub spec fn is_close_spec(ring: Ring, better: Ring) -> Bool {
  (a, b) = (ring.circle, better.circle)
  (dx, dy) = (3 * (a.center.x - b.center.x), 3 * (a.center.y - b.center.y))
  slack = b.radius - 3 * (a.radius - b.radius).abs()
  slack >= 0
    and dx * dx + dy * dy <= slack * slack
    and not have_different_texts(ring.kind, better.kind)
}

// Returns what `split_rim` does, unless the ring repeats the houses. `housed` has the holes that
// support them.
pub fn rim_if_new(
  ring: Ring,
  tolerance: Tolerance,
  site: Site,
  grid: Grid,
  houses: [House],
  housed: Set<Size>,
) -> (List<Size>, List<Size>)? {
  spec own = fitting_on_rim(site, ring.circle, ring.kind, tolerance)
  proved require grid.given == site.positions
  proved require every index: Size { housed.has(index) == is_housed(index, houses) }
  claim (result is none) == is_repeat(ring, houses, site, tolerance)
  claim if result is some(rim) {
    is_permutation(rim.0, own)
      and is_permutation(rim.1, others_on_rim(site, ring.circle, ring.kind, tolerance))
  }

  if houses.any(house => is_same_building(house.ring, ring, tolerance)) { return none }

  (support, others) = split_rim(ring, tolerance, site, grid)

  // The rule counts the same holes, in another order.
  proof count_of_permutation(support, own, index => is_explained(index, ring, houses, site))
  if is_mostly_explained(support, ring, site, houses, housed) { none } else { (support, others) }
}

// Houses were rebuilt on the same spot, so two with different recorded texts can share a rim.
fn is_same_building(a: Ring, b: Ring, tolerance: Tolerance) -> Bool {
  claim result == is_same_building_spec(a, b, tolerance)

  is_same_rim(a.circle, b.circle, tolerance) and a.kind.may_share_text(b.kind)
}

// Whether at least half of a ring's holes are among those of better houses, or in the gaps of close
// ones. Houses that were rebuilt across one another share only the few holes where their rims
// cross, and each has posts all around.
fn is_mostly_explained(
  support: [Size],
  ring: Ring,
  site: Site,
  houses: [House],
  housed: Set<Size>,
) -> Bool {
  proved require every index: Size { housed.has(index) == is_housed(index, houses) }
  proved require every index in support { index < site.size() }
  claim result == is_mostly_explained_spec(support, ring, site, houses)

  prove support.count(index => housed.has(index))
    <= support.count(index => is_explained(index, ring, houses, site))

  // This settles nearly every ring, and saves looking through the houses.
  if 2 * support.count(index => housed.has(index)) >= support.size { return true }

  close = houses.filter(house => is_close(ring, house.ring))
  prove every index in support {
    (housed.has(index) or close.any(house => house.gaps.has(site.positions[index])))
      == is_explained(index, ring, houses, site)
  }

  taken = support.count(index => {
    housed.has(index) or close.any(house => house.gaps.has(site.positions[index]))
  })

  2 * taken >= support.size
}

fn is_close(ring: Ring, better: Ring) -> Bool {
  claim result == is_close_spec(ring, better)

  slack = better.circle.radius - 3 * (ring.circle.radius - better.circle.radius).abs()
  slack >= 0
    and 9 * ring.circle.center.squared_distance(better.circle.center) <= slack * slack
    and ring.kind.may_share_text(better.kind)
}

// Whether two rims, each widened by the tolerance, overlap all the way around.
fn is_same_rim(a: Circle, b: Circle, tolerance: Tolerance) -> Bool {
  claim result == is_same_rim_spec(a, b, tolerance)

  slack = 2 * tolerance - (a.radius - b.radius).abs()
  slack >= 0 and a.center.squared_distance(b.center) <= slack * slack
}

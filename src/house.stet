// Turns the rings that a search found into a ranked list of distinct houses.
part proofs/house

import ./fit { Shape }
import ./gaps { Gaps, is_in_gap }
import ./geometry { Circle, Point, Tolerance, holes_on_rim, is_within, lies_on_rim }
import ./grid { Grid }
import ./kinds { Kind }
import ./lists { count_of_permutation, filter_twice }
import ./rating { Ring, bearing }
import ./rim_holes {
  fitting_on_rim, indexes_on_rim_spec, one_index_for_each, others_on_rim, split_rim,
}
import ./site { Hole, Site }

pub type House {
  pub readonly ring: Ring,
  pub readonly tolerance: Tolerance,
  pub readonly holes: List<Hole>,    // those on its rim that fit, clockwise from north
  pub readonly indexes: List<Size>,  // where each of them is in the site
  pub readonly others: List<Hole>,   // those that don't fit, in the same way
  pub readonly other_indexes: List<Size>,
  gaps: Gaps,
}
  // Every hole listed for a house really lies within the tolerance of its rim.
  claim every hole in @holes { lies_on_rim(hole.position, @ring.circle, @tolerance) }
  claim every hole in @others { lies_on_rim(hole.position, @ring.circle, @tolerance) }

  claim @gaps.are_of(@ring.circle.center, @holes.map(hole => hole.position))

House is Equal

// The house lists each hole of the site that's on its rim just once, with that hole's own id and
// position, and lists nothing else. Those that fit are its own, and the rest are the others.
pub spec fn House.lists_its_rim(self, site: Site) -> Bool {
  is_permutation(@indexes, fitting_on_rim(site, @ring.circle, @ring.kind, @tolerance))
    and is_permutation(@other_indexes, others_on_rim(site, @ring.circle, @ring.kind, @tolerance))
    and are_holes_at(@holes, @indexes, site)
    and are_holes_at(@others, @other_indexes, site)
    and @holes.size == holes_on_rim(site.positions_for(@ring.kind), @ring.circle, @tolerance)
}

// No two of its holes have different recorded texts, or numbers that are over the spread apart.
pub spec fn House.holds_together(self, site: Site) -> Bool {
  every i in @indexes, j in @indexes {
    (first, second) = (site.traits_at(i), site.traits_at(j))
    (first.text is none or second.text is none or first.text == second.text)
      and if first.number is some(a) and second.number is some(b) {
        a - b <= site.grouping.spread
      } else {
        true
      }
  }
}

pub spec fn are_holes_at(holes: [Hole], indexes: [Size], site: Site) -> Bool {
  holes.size == indexes.size and every k, index in indexes { site.has_at(index, holes[k]) }
}

// No house is listed after one that's less likely.
pub spec fn are_ranked(houses: [House]) -> Bool {
  every j in 0..houses.size {
    every i in 0..j { houses[i].ring.is_as_likely_as(houses[j].ring) }
  }
}

// No house repeats those before it.
pub spec fn are_distinct(houses: [House], site: Site) -> Bool {
  every rank, house in houses {
    not repeats(house.ring, houses[..rank], site, house.tolerance)
  }
}

// The rim runs alongside one of theirs all the way around, or at least half of its holes are theirs
// or stand in their gaps. A house with another recorded text may stand on the same spot.
pub spec fn repeats(ring: Ring, houses: [House], site: Site, tolerance: Int) -> Bool {
  own = fitting_on_rim(site, ring.circle, ring.kind, tolerance)
  (any house in houses {
    run_alongside(house.ring.circle, ring.circle, tolerance)
      and not have_different_texts(house.ring.kind, ring.kind)
  }) or 2 * own.count(index => is_explained(index, ring, houses, site)) >= own.size
}

pub spec fn is_explained(index: Int, ring: Ring, houses: [House], site: Site) -> Bool {
  is_in_a_house(index, houses) or any house in houses {
    lies_close_to(ring, house.ring) and house.has_gap_at(site.position_at(index))
  }
}

// The distance between the centers, plus the difference in radius, is at most a third of the better
// ring's radius.
pub spec fn lies_close_to(ring: Ring, better: Ring) -> Bool {
  (a, b) = (ring.circle, better.circle)
  (dx, dy) = (3 * (a.center.x - b.center.x), 3 * (a.center.y - b.center.y))
  slack = b.radius - 3 * (a.radius - b.radius).abs()
  slack >= 0
    and dx * dx + dy * dy <= slack * slack
    and not have_different_texts(ring.kind, better.kind)
}

pub spec fn House.has_gap_at(self, point: Point) -> Bool {
  is_in_gap(point, @ring.circle.center, @holes.map(hole => hole.position))
}

pub spec fn have_different_texts(a: Kind, b: Kind) -> Bool {
  a.text is some(first) and b.text is some(second) and first != second
}

pub spec fn run_alongside(a: Circle, b: Circle, tolerance: Int) -> Bool {
  slack = 2 * tolerance - (a.radius - b.radius).abs()
  slack >= 0 and is_within(a.center, b.center, slack)
}

pub spec fn is_in_a_house(index: Int, houses: [House]) -> Bool {
  any house in houses {
    any own in house.indexes { own == index }
  }
}

// Some leading houses are each at least as likely as the ring, and they fill the list or the ring
// repeats them. A ring that's listed repeats itself.
pub spec fn account_for(
  houses: [House],
  ring: Ring,
  site: Site,
  tolerance: Int,
  limit: Int,
) -> Bool {
  any size in 0..houses.size + 1 { lead_ring(houses[..size], ring, site, tolerance, limit) }
}

pub spec fn lead_ring(houses: [House], ring: Ring, site: Site, tolerance: Int, limit: Int) -> Bool {
  opaque

  (every house in houses { house.ring.is_as_likely_as(ring) })
    and (houses.size == limit or repeats(ring, houses, site, tolerance))
}

// Two houses of a list never share half of the later one's holes, and only have the same circle if
// their texts differ.
pub proof fn none_is_listed_twice(houses: [House], site: Site, first: Size, second: Size) {
  require are_distinct(houses, site), first < second < houses.size
  require houses[second].lists_its_rim(site)
  claim houses[first].ring.circle != houses[second].ring.circle
    or have_different_texts(houses[first].ring.kind, houses[second].ring.kind)
  claim 2 * houses[second].indexes.count(index => houses[first].indexes.has(index))
    < houses[second].holes.size

  (house, earlier, other) = (houses[second], houses[..second], houses[first])
  prove not repeats(house.ring, earlier, site, house.tolerance)
  prove not run_alongside(other.ring.circle, house.ring.circle, house.tolerance)
    or have_different_texts(other.ring.kind, house.ring.kind)
  count_of_permutation(
    house.indexes,
    fitting_on_rim(site, house.ring.circle, house.ring.kind, house.tolerance),
    index => is_explained(index, house.ring, earlier, site),
  )
  prove house.indexes.count(index => other.indexes.has(index))
    <= house.indexes.count(index => is_explained(index, house.ring, earlier, site))
}

// No house has holes that couldn't have stood together.
pub proof fn holes_belong_together(house: House, site: Site) {
  require house.lists_its_rim(site)
  claim house.holds_together(site)
}

// Between them, a house's two lists have each hole on its rim once, and no other.
pub proof fn rim_is_listed_once(house: House, site: Site) {
  require house.lists_its_rim(site)
  claim is_permutation(
    house.indexes + house.other_indexes,
    indexes_on_rim_spec(site.positions, house.ring.circle, house.tolerance),
  )
}

fn House.new(
  ring: Ring,
  tolerance: Tolerance,
  site: Site,
  take support: List<Size>,
  take others: List<Size>,
) -> House {
  proved require is_permutation(support, fitting_on_rim(site, ring.circle, ring.kind, tolerance))
  proved require is_permutation(others, others_on_rim(site, ring.circle, ring.kind, tolerance))
  claim identical(result.ring, ring) and result.tolerance == tolerance
  claim result.lists_its_rim(site) and is_permutation(result.indexes, support)

  support.sort_by(index => bearing(ring.circle.center, site.positions[index]))
  others.sort_by(index => bearing(ring.circle.center, site.positions[index]))
  proof one_index_for_each(site, ring.circle, ring.kind, tolerance)
  prove every index in support {
    index < site.size() and lies_on_rim(site.positions[index], ring.circle, tolerance)
  }

  holes = support.map(index => site.hole(index))
  House {
    ring,
    tolerance,
    gaps: Gaps(ring.circle.center, holes.map(hole => hole.position)),
    holes,
    indexes: support,
    others: others.map(index => site.hole(index)),
    other_indexes: others,
  }
}

// Returns the best `limit` houses, best first. A ring that repeats a better one is left out.
pub fn choose(
  take rings: List<Ring>,
  site: Site,
  grid: Grid,
  tolerance: Tolerance,
  limit: Int,
) -> List<House> {
  require limit >= 0
  proved require grid.given == site.positions
  claim terminates
  claim result.size <= limit
  claim every house in result { house.tolerance == tolerance and house.lists_its_rim(site) }
  claim every house in result {
    any ring in rings { identical(ring, house.ring) }
  }

  // The likeliest comes first, and none is listed twice.
  claim are_ranked(result) and are_distinct(result, site)

  // No ring is left out without a reason.
  claim every ring in rings { account_for(result, ring, site, tolerance, limit) }

  sort_best_first(edit rings)
  var houses = List<House>(), explained = Set<Size>()
  for done, ring in rings {
    // The houses so far are a right answer for the rings so far.
    invariant houses.size <= limit and are_ranked(houses) and are_distinct(houses, site)
    invariant every house in houses {
      any i in 0..done { identical(rings[i], house.ring) }
    }

    invariant every index: Size { explained.has(index) == is_in_a_house(index, houses) }
    invariant every i in 0..done { account_for(houses, rings[i], site, tolerance, limit) }

    prove every house in houses {
      every i in done..rings.size { house.ring.is_as_likely_as(rings[i]) }
    }

    if houses.size == limit {
      prove every i in done..rings.size {
        account_for(houses, rings[i], site, tolerance, limit)
      } by {
        all_lead_ring(houses, rings[i], site, tolerance, limit)
      }

      break
    }

    (support, others) = rim_if_new(ring, tolerance, site, grid, houses, explained) else {
      proof all_lead_ring(houses, ring, site, tolerance, limit)
      continue
    }

    explained.extend(support)
    house = House(ring, tolerance, site, support, others)
    proof one_more_house(houses, house, rings[..done], site, limit)
    houses.push(house)
  }

  houses
}

fn sort_best_first(edit rings: List<Ring>) {
  claim is_permutation(rings, old rings)
  claim every j in 0..rings.size {
    every i in 0..j { rings[i].is_as_likely_as(rings[j]) }
  }

  rings.sort_with((a, b) => a.beats(b))
}

// Returns what `split_rim` does, unless the ring repeats the houses.
fn rim_if_new(
  ring: Ring,
  tolerance: Tolerance,
  site: Site,
  grid: Grid,
  houses: [House],
  explained: Set<Size>,
) -> (List<Size>, List<Size>)? {
  spec own = fitting_on_rim(site, ring.circle, ring.kind, tolerance)
  proved require grid.given == site.positions
  proved require every index: Size { explained.has(index) == is_in_a_house(index, houses) }
  claim (result is none) == repeats(ring, houses, site, tolerance)
  claim if result is some(rim) {
    is_permutation(rim.0, own)
      and is_permutation(rim.1, others_on_rim(site, ring.circle, ring.kind, tolerance))
  }

  if houses.any(house => is_same_building(house.ring, ring, tolerance)) { return none }

  (support, others) = split_rim(ring, tolerance, site, grid)
  proof count_of_permutation(support, own, index => is_explained(index, ring, houses, site))
  if is_mostly_explained(support, ring, site, houses, explained) { none } else { (support, others) }
}

// Houses were rebuilt on the same spot, so two with different recorded texts can share a rim.
fn is_same_building(a: Ring, b: Ring, tolerance: Tolerance) -> Bool {
  claim result
    == (run_alongside(a.circle, b.circle, tolerance) and not have_different_texts(a.kind, b.kind))

  is_same_rim(a.circle, b.circle, tolerance) and a.kind.may_share_text(b.kind)
}

// Whether at least half of a ring's holes are among those of better houses, or in the gaps of close
// ones. Houses that were rebuilt across one another share only the few holes where their rims
// cross, and each has posts all around.
fn is_mostly_explained(
  support: [Size],
  ring: Ring,
  site: Site,
  houses: [House],
  explained: Set<Size>,
) -> Bool {
  proved require every index: Size { explained.has(index) == is_in_a_house(index, houses) }
  proved require every index in support { index < site.size() }
  claim result
    == (2 * support.count(index => is_explained(index, ring, houses, site)) >= support.size)

  prove support.count(index => explained.has(index))
    <= support.count(index => is_explained(index, ring, houses, site))

  // This settles nearly every ring, and saves looking through the houses.
  if 2 * support.count(index => explained.has(index)) >= support.size { return true }

  close = houses.filter(house => is_close(ring, house.ring))
  prove every index in support {
    (explained.has(index) or close.any(house => house.gaps.has(site.positions[index])))
      == is_explained(index, ring, houses, site)
  }

  taken = support.count(index => {
    explained.has(index) or close.any(house => house.gaps.has(site.positions[index]))
  })

  2 * taken >= support.size
}

fn is_close(ring: Ring, better: Ring) -> Bool {
  claim result == lies_close_to(ring, better)

  slack = better.circle.radius - 3 * (ring.circle.radius - better.circle.radius).abs()
  slack >= 0
    and 9 * ring.circle.center.squared_distance(better.circle.center) <= slack * slack
    and ring.kind.may_share_text(better.kind)
}

// Whether two rims, each widened by the tolerance, overlap all the way around.
fn is_same_rim(a: Circle, b: Circle, tolerance: Tolerance) -> Bool {
  claim result == run_alongside(a, b, tolerance)

  slack = 2 * tolerance - (a.radius - b.radius).abs()
  slack >= 0 and a.center.squared_distance(b.center) <= slack * slack
}

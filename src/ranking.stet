// Turns the rings that a search found into a ranked list of distinct houses.
part proofs/ranking

import ./geometry { Tolerance }
import ./grid { Grid }
import ./house { House }
import ./lists { count_of_permutation }
import ./rating { Ring }
import ./repeats { have_different_texts, is_explained, is_housed, is_repeat, rim_if_new }
import ./rim_holes { fitting_on_rim }
import ./site { Site }

// No house is listed after one that's less likely.
pub spec fn are_ranked(houses: [House]) -> Bool {
  every j in 0..houses.size {
    every i in 0..j { houses[i].ring.is_as_likely_as(houses[j].ring) }
  }
}

// No house repeats those before it.
pub spec fn are_distinct(houses: [House], site: Site) -> Bool {
  every rank, house in houses {
    not is_repeat(house.ring, houses[..rank], site, house.tolerance)
  }
}

// Some leading houses are each at least as likely as the ring, and they fill the list or the ring
// repeats them. A ring that's listed repeats itself.
pub spec fn account_for(
  houses: [House],
  ring: Ring,
  site: Site,
  tolerance: Int,
  limit: Int,
) -> Bool {
  any size in 0..houses.size + 1 { lead_ring(houses[..size], ring, site, tolerance, limit) }
}

pub spec fn lead_ring(houses: [House], ring: Ring, site: Site, tolerance: Int, limit: Int) -> Bool {
  opaque

  (every house in houses { house.ring.is_as_likely_as(ring) })
    and (houses.size == limit or is_repeat(ring, houses, site, tolerance))
}

// Two houses of a list never share half of the later one's holes, and only have the same circle if
// their texts differ.
pub proof fn none_is_listed_twice(houses: [House], site: Site, first: Size, second: Size) {
  require are_distinct(houses, site), first < second < houses.size
  require houses[second].lists_its_rim(site)
  claim houses[first].ring.circle != houses[second].ring.circle
    or have_different_texts(houses[first].ring.kind, houses[second].ring.kind)
  claim 2 * houses[second].indexes.count(index => houses[first].indexes.has(index))
    < houses[second].holes.size

  (house, earlier, other) = (houses[second], houses[..second], houses[first])
  prove not is_repeat(house.ring, earlier, site, house.tolerance)
  count_of_permutation(
    house.indexes,
    fitting_on_rim(site, house.ring.circle, house.ring.kind, house.tolerance),
    index => is_explained(index, house.ring, earlier, site),
  )
  prove house.indexes.count(index => other.indexes.has(index))
    <= house.indexes.count(index => is_explained(index, house.ring, earlier, site))
}

// Returns the best `limit` houses, best first. A ring that repeats a better one is left out.
pub fn choose(
  take rings: List<Ring>,
  site: Site,
  grid: Grid,
  tolerance: Tolerance,
  limit: Int,
) -> List<House> {
  require limit >= 0
  proved require grid.given == site.positions
  claim terminates
  claim result.size <= limit
  claim every house in result { house.tolerance == tolerance and house.lists_its_rim(site) }
  claim every house in result {
    any ring in rings { identical(ring, house.ring) }
  }

  // The likeliest comes first, and none is listed twice.
  claim are_ranked(result) and are_distinct(result, site)

  // No ring is left out without a reason.
  claim every ring in rings { account_for(result, ring, site, tolerance, limit) }

  sort_best_first(edit rings)
  var houses = List<House>(), housed = Set<Size>()
  for done, ring in rings {
    // The houses so far are a right answer for the rings so far.
    invariant houses.size <= limit and are_ranked(houses) and are_distinct(houses, site)
    invariant every house in houses {
      any i in 0..done { identical(rings[i], house.ring) }
    }

    invariant every index: Size { housed.has(index) == is_housed(index, houses) }
    invariant every i in 0..done { account_for(houses, rings[i], site, tolerance, limit) }

    prove every house in houses {
      every i in done..rings.size { house.ring.is_as_likely_as(rings[i]) }
    }

    if houses.size == limit {
      prove every i in done..rings.size {
        account_for(houses, rings[i], site, tolerance, limit)
      } by {
        all_lead_ring(houses, rings[i], site, tolerance, limit)
      }

      break
    }

    (support, others) = rim_if_new(ring, tolerance, site, grid, houses, housed) else {
      proof all_lead_ring(houses, ring, site, tolerance, limit)
      continue
    }

    housed.extend(support)
    house = House(ring, tolerance, site, support, others)
    proof one_more_house(houses, house, rings[..done], site, limit)
    houses.push(house)
  }

  houses
}

fn sort_best_first(edit rings: List<Ring>) {
  claim is_permutation(rings, old rings)
  claim every j in 0..rings.size {
    every i in 0..j { rings[i].is_as_likely_as(rings[j]) }
  }

  rings.sort_with((a, b) => a.beats(b))
}

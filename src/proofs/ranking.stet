part of ranking

proof fn all_lead_ring(houses: [House], ring: Ring, site: Site, tolerance: Int, limit: Int) {
  require every house in houses { house.ring.is_as_likely_as(ring) }
  require houses.size == limit or is_repeat(ring, houses, site, tolerance)
  claim account_for(houses, ring, site, tolerance, limit)
}

proof fn one_more_house(houses: [House], house: House, rings: [Ring], site: Site, limit: Int) {
  spec more = houses + [house]
  spec tolerance = house.tolerance

  require are_ranked(houses), every other in houses { other.ring.is_as_likely_as(house.ring) }
  require are_distinct(houses, site), not is_repeat(house.ring, houses, site, tolerance)
  require every ring in rings { account_for(houses, ring, site, tolerance, limit) }

  claim are_ranked(more) and are_distinct(more, site)
  claim account_for(more, house.ring, site, tolerance, limit)
  claim every ring in rings { account_for(more, ring, site, tolerance, limit) }
}

// A full list of houses that all score above a bar accounts for any ring that doesn't.
pub proof fn full_list_leads(houses: [House], bar: F64, site: Site, tolerance: Int, limit: Int) {
  require every house in houses { house.ring.score > bar }
  claim every ring: Ring {
    if houses.size == limit and ring.score <= bar {
      account_for(houses, ring, site, tolerance, limit)
    }
  } by {
    all_lead_ring(houses, ring, site, tolerance, limit)
  }
}

part of house

pub proof fn one_index_for_each(site: Site, circle: Circle, kind: Kind, tolerance: Int) {
  claim fitting_on_rim(site, circle, kind, tolerance).size
    == holes_on_rim(site.positions_for(kind), circle, tolerance)

  kind_first_or_last(site, kind, point => lies_on_rim(point, circle, tolerance))
  filter_is(site.positions_for(kind), point => lies_on_rim(point, circle, tolerance))
}

proof fn rim_is_within_reach(near: [Size], holes: [Point], circle: Circle, tolerance: Tolerance) {
  spec all = range_list(0, holes.size)
  spec reach = circle.radius + tolerance

  require is_permutation(near, all.filter(index => is_within(holes[index], circle.center, reach)))

  claim every index in near { index < holes.size }
  claim is_permutation(
    near.filter(index => lies_on_rim(holes[index], circle, tolerance)),
    indexes_on_rim(holes, circle, tolerance),
  )

  prove every index in near { index < holes.size }
  filter_twice(
    all,
    index => holes.get(index) is some(hole) and is_within(hole, circle.center, reach),
    index => holes.get(index) is some(hole) and lies_on_rim(hole, circle, tolerance),
  )
  permutation_filter(
    near,
    all.filter(index => is_within(holes[index], circle.center, reach)),
    index => holes.get(index) is some(hole) and lies_on_rim(hole, circle, tolerance),
  )
}

proof fn rim_has_own_positions(
  rim: [Size],
  site: Site,
  circle: Circle,
  kind: Kind,
  tolerance: Int,
) {
  require is_permutation(rim, indexes_on_rim(site.positions, circle, tolerance))

  claim every index in rim { index < site.size() }
  claim is_permutation(
    rim.filter(index => site.fits_at(index, kind)).map(index => site.position_at(index)),
    site.positions_for(kind).filter(point => lies_on_rim(point, circle, tolerance)),
  )

  kind_first_or_last(site, kind, point => lies_on_rim(point, circle, tolerance))
  permutation_map(
    rim.filter(index => site.fits_at(index, kind)),
    fitting_on_rim(site, circle, kind, tolerance),
    index => site.position_at(index),
  )
}

proof fn all_lead_ring(houses: [House], ring: Ring, site: Site, tolerance: Int, limit: Int) {
  require every house in houses { house.ring.is_as_likely_as(ring) }
  require houses.size == limit or repeats(ring, houses, site, tolerance)
  claim account_for(houses, ring, site, tolerance, limit)
}

proof fn one_more_house(houses: [House], house: House, rings: [Ring], site: Site, limit: Int) {
  spec more = houses + [house]
  spec tolerance = house.tolerance

  require are_ranked(houses), every other in houses { other.ring.is_as_likely_as(house.ring) }
  require are_distinct(houses, site), not repeats(house.ring, houses, site, tolerance)
  require every ring in rings { account_for(houses, ring, site, tolerance, limit) }

  claim are_ranked(more) and are_distinct(more, site)
  claim account_for(more, house.ring, site, tolerance, limit)
  claim every ring in rings { account_for(more, ring, site, tolerance, limit) }
}

// A full list of houses that all score above a bar accounts for any ring that doesn't.
pub proof fn full_list_leads(houses: [House], bar: F64, site: Site, tolerance: Int, limit: Int) {
  require every house in houses { house.ring.score > bar }
  claim every ring: Ring {
    if houses.size == limit and ring.score <= bar {
      account_for(houses, ring, site, tolerance, limit)
    }
  } by {
    all_lead_ring(houses, ring, site, tolerance, limit)
  }
}

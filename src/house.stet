// A ring that's listed, with the holes on its rim.
import ./gaps { Gaps, is_in_gap }
import ./geometry { Point, Tolerance, holes_on_rim, lies_on_rim }
import ./rating { Ring, bearing }
import ./rim_holes { fitting_on_rim, indexes_on_rim_spec, one_index_for_each, others_on_rim }
import ./site { Hole, Site }

pub type House {
  pub readonly ring: Ring,
  pub readonly tolerance: Tolerance,
  pub readonly holes: List<Hole>,    // those on its rim that fit, clockwise from north
  pub readonly indexes: List<Size>,  // where each of them is in the site
  pub readonly others: List<Hole>,   // those that don't fit, in the same way
  pub readonly other_indexes: List<Size>,
  pub readonly gaps: Gaps,
}
  // Every hole listed for a house really lies within the tolerance of its rim.
  claim every hole in @holes { lies_on_rim(hole.position, @ring.circle, @tolerance) }
  claim every hole in @others { lies_on_rim(hole.position, @ring.circle, @tolerance) }

  claim @gaps.are_of(@ring.circle.center, @holes.map(hole => hole.position))

House is Equal

// The house lists each hole of the site that's on its rim just once, with that hole's own id and
// position, and lists nothing else. Those that fit are its own, and the rest are the others.
pub spec fn House.lists_its_rim(self, site: Site) -> Bool {
  is_permutation(@indexes, fitting_on_rim(site, @ring.circle, @ring.kind, @tolerance))
    and is_permutation(@other_indexes, others_on_rim(site, @ring.circle, @ring.kind, @tolerance))
    and are_holes_at(@holes, @indexes, site)
    and are_holes_at(@others, @other_indexes, site)
    and @holes.size == holes_on_rim(site.positions_for(@ring.kind), @ring.circle, @tolerance)
}

// No two of its holes have different recorded texts, or numbers that are over the spread apart.
pub spec fn House.holds_together(self, site: Site) -> Bool {
  every i in @indexes, j in @indexes {
    (first, second) = (site.traits_at(i), site.traits_at(j))
    (first.text is none or second.text is none or first.text == second.text)
      and if first.number is some(a) and second.number is some(b) {
        a - b <= site.grouping.spread
      } else {
        true
      }
  }
}

pub spec fn House.has_gap_at(self, point: Point) -> Bool {
  is_in_gap(point, @ring.circle.center, @holes.map(hole => hole.position))
}

pub spec fn are_holes_at(holes: [Hole], indexes: [Size], site: Site) -> Bool {
  holes.size == indexes.size and every k, index in indexes { site.has_at(index, holes[k]) }
}

// No house has holes that couldn't have stood together.
pub proof fn holes_belong_together(house: House, site: Site) {
  require house.lists_its_rim(site)
  claim house.holds_together(site)
}

// Between them, a house's two lists have each hole on its rim once, and no other.
pub proof fn rim_is_listed_once(house: House, site: Site) {
  require house.lists_its_rim(site)
  claim is_permutation(
    house.indexes + house.other_indexes,
    indexes_on_rim_spec(site.positions, house.ring.circle, house.tolerance),
  )
}

pub fn House.new(
  ring: Ring,
  tolerance: Tolerance,
  site: Site,
  take support: List<Size>,
  take others: List<Size>,
) -> House {
  proved require is_permutation(support, fitting_on_rim(site, ring.circle, ring.kind, tolerance))
  proved require is_permutation(others, others_on_rim(site, ring.circle, ring.kind, tolerance))
  claim identical(result.ring, ring) and result.tolerance == tolerance
  claim result.lists_its_rim(site) and is_permutation(result.indexes, support)

  support.sort_by(index => bearing(ring.circle.center, site.positions[index]))
  others.sort_by(index => bearing(ring.circle.center, site.positions[index]))
  proof one_index_for_each(site, ring.circle, ring.kind, tolerance)
  prove every index in support {
    index < site.size() and lies_on_rim(site.positions[index], ring.circle, tolerance)
  }

  holes = support.map(index => site.hole(index))
  House {
    ring,
    tolerance,
    gaps: Gaps(ring.circle.center, holes.map(hole => hole.position)),
    holes,
    indexes: support,
    others: others.map(index => site.hole(index)),
    other_indexes: others,
  }
}

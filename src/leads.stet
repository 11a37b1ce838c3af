// A lead is a circle that a proposal settled on. This rates the leads, and picks the houses.
import parallel
import ./fit { Shape }
import ./geometry { Circle }
import ./grid { Grid }
import ./house { House }
import ./rating
import ./site { Site }

// When a lead would be found if the holes took turns as the anchor, in the order of the file. Rings
// that tie are listed in this order, however the work was really divided.
pub type Turn = u64

// The circle's score is no higher than `ceiling`.
pub data Lead { circle: Circle, turn: Turn, ceiling: F32 }

pub spec fn are_of(leads: [[Lead]], shape: Shape) -> Bool {
  every part in leads {
    every lead in part { shape.allows(lead.circle) }
  }
}

spec fn has_lead_to(leads: [[Lead]], circle: Circle) -> Bool {
  any part in leads {
    any lead in part { lead.circle == circle }
  }
}

// The first attempt rates this many leads for each house that's wanted.
const leads_per_house = 64

// Returns the best `top` houses of at least `min_holes` holes. They're the ones that rating every
// lead would give, but the leads are rated from the highest ceiling down, until the rest can't
// matter.
pub fn best_houses(
  leads: [[Lead]],
  site: Site,
  grid: Grid,
  shape: Shape,
  min_holes: Int,
  top: Int,
) -> List<House> {
  proved require are_of(leads, shape) and grid.given == site.positions
  claim every house in result {
    house.tolerance == shape.tolerance and house.lists_its_rim(site)
  }

  claim every house in result { house.holes.size == house.ring.count >= min_holes }
  claim every house in result { shape.allows(house.ring.circle) }
  claim result.size <= top and house.are_ranked(result) and house.are_distinct(result, site)

  tolerance = shape.tolerance

  // The bits of floats that aren't negative are in the same order as the floats.
  var ceilings = List<u32>()
  for part in leads {
    for lead in part { ceilings.push(lead.ceiling.bits()) }
  }

  ceilings.sort()
  var wanted = leads_per_house * min(top, ceilings.size)
  loop {
    bar = if wanted < ceilings.size {
      F32.from_bits(ceilings[ceilings.size - 1 - wanted])
    } else {
      -1.0
    }

    // A ring that's above every ceiling that's left has its final place in the order.
    var rings = parallel
      .map(circles_above(leads, bar), circle => rating.rate(grid, circle, tolerance))
      .filter_map(ring => ring)
    rings.retain(ring => ring.count >= min_holes and ring.score > F64(bar))
    houses = house.choose(rings, site, grid, tolerance, top)
    if houses.size == top or wanted >= ceilings.size { return houses }
    wanted *= 3
  }
}

// Returns each circle once, in the order of its first turn.
fn circles_above(leads: [[Lead]], bar: F32) -> List<Circle> {
  claim every circle in result { has_lead_to(leads, circle) }

  var first_turns = Map<Circle, Turn>()
  for part in leads {
    invariant every circle, _ in first_turns { has_lead_to(leads, circle) }

    for lead in part {
      invariant every circle, _ in first_turns { has_lead_to(leads, circle) }

      if lead.ceiling <= bar { continue }

      edit first = first_turns.get_or_insert(lead.circle, lead.turn)
      first = min(first, lead.turn)
    }
  }

  first_turns.entry_list().sorted_by(entry => entry.value).map(entry => entry.key)
}

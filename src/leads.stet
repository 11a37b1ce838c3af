// A lead is a circle that a proposal settled on. This rates the leads, and picks the houses.
import parallel
import ./geometry { Circle, Tolerance }
import ./grid { Grid }
import ./house { House }
import ./rating { Ring }
import ./site { Site }

// When a lead would be found if the holes took turns as the anchor, in the order of the file. Rings
// that tie are listed in this order, however the work was really divided.
pub type Turn = u64

// The circle's score is no higher than `ceiling`.
pub data Lead { circle: Circle, turn: Turn, ceiling: F32 }

// The first attempt rates this many leads for each house that's wanted.
const leads_per_house = 64

// Returns the best `top` houses of at least `min_holes` holes. They're the ones that rating every
// lead would give, but the leads are rated from the highest ceiling down, until the rest can't
// matter.
pub fn best_houses(
  leads: [[Lead]],
  site: Site,
  grid: Grid,
  tolerance: Tolerance,
  min_holes: Int,
  top: Int,
) -> List<House> {
  claim every house in result { house.tolerance == tolerance }

  // The bits of floats that aren't negative are in the same order as the floats.
  var ceilings = List<u32>()
  for part in leads {
    for lead in part { ceilings.push(lead.ceiling.bits()) }
  }

  ceilings.sort()
  var rated = Map<Circle, Ring?>(), wanted = leads_per_house * min(top, ceilings.size)
  loop {
    bar = if wanted < ceilings.size {
      F32.from_bits(ceilings[ceilings.size - 1 - wanted])
    } else {
      -1.0
    }

    var best = leads.flat_map(part => part.filter(lead => lead.ceiling > bar))
    best.sort_by(lead => lead.turn)
    circles = Set.of(best.map(lead => lead.circle)).keys()
    fresh = circles.filter(circle => not rated.has(circle))
    for i, ring in parallel.map(fresh, circle => rating.rate(grid, circle, tolerance)) {
      rated[fresh[i]] = ring
    }

    // A ring that's above every ceiling that's left has its final place in the order.
    var rings = circles.filter_map(circle => rated.get(circle) else none)
    rings.retain(ring => ring.count >= min_holes and ring.score > F64(bar))
    houses = house.choose(rings, site, grid, tolerance, top)
    if houses.size == top or wanted >= ceilings.size { return houses }
    wanted *= 3
  }
}

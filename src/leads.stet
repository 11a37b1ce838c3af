// A lead is a circle that a proposal settled on. This rates the leads, and picks the houses.
import parallel
import ./geometry { Circle, Tolerance }
import ./grid { Grid }
import ./house { House }
import ./rating { Ring }
import ./site { Site }

// When a lead would be found if the holes took turns as the anchor, in the order of the file. Rings
// that tie are listed in this order, however the work was really divided.
pub type Turn = u64

// The circle's score is no higher than `ceiling`.
pub data Lead { circle: Circle, turn: Turn, ceiling: F32 }

// The first attempt rates this many leads for each house that's wanted.
const leads_per_house = 64

// Returns the best `top` houses of at least `min_holes` holes. They're the ones that rating every
// lead would give, but the leads are rated from the highest ceiling down, until the rest can't
// matter.
pub fn best_houses(
  take leads: List<Lead>,
  site: Site,
  grid: Grid,
  tolerance: Tolerance,
  min_holes: Int,
  top: Int,
) -> List<House> {
  claim every house in result { house.tolerance == tolerance }

  leads.sort_by_int(lead => -Int(lead.ceiling.bits()))
  var rated = Map<Circle, Ring?>(), end = min(leads.size, leads_per_house * min(top, leads.size))
  loop {
    var best = copy leads[..end]
    best.sort_by(lead => lead.turn)
    circles = Set.of(best.map(lead => lead.circle)).keys()
    fresh = circles.filter(circle => not rated.has(circle))
    for i, ring in parallel.map(fresh, circle => rating.rate(grid, circle, tolerance)) {
      rated[fresh[i]] = ring
    }

    // A ring that's above every ceiling that's left has its final place in the order.
    bar = F64(leads.get(end)?.ceiling else -1.0)
    rings = circles
      .filter_map(circle => rated.get(circle) else none)
      .filter(ring => ring.count >= min_holes and ring.score > bar)
    houses = house.choose(rings, site, grid, tolerance, top)
    if houses.size == top or end == leads.size { return houses }
    end = min(4 * end, leads.size)
  }
}

// A lead is a circle that a proposal settled on. This rates the leads, and picks the houses.
import parallel
import ./geometry { Circle, Tolerance }
import ./grid { Grid }
import ./house { House }
import ./rating
import ./site { Hole }

// When a lead would be found if the holes took turns as the anchor, in the order of the file. Rings
// that tie are listed in this order, however the work was really divided.
pub data Turn { anchor: Size, step: Int }

Turn is Ordered

pub data Lead { circle: Circle, turn: Turn }

// Returns the best `top` houses of at least `min_holes` holes.
pub fn best_houses(
  take leads: List<Lead>,
  holes: [Hole],
  grid: Grid,
  tolerance: Tolerance,
  min_holes: Int,
  top: Int,
) -> List<House> {
  claim every house in result { house.tolerance == tolerance }

  leads.sort_by(lead => lead.turn)
  circles = Set.of(leads.map(lead => lead.circle)).keys()
  rated = parallel.map(circles, circle => rating.rate(grid, circle, tolerance))
  rings = rated.filter_map(ring => ring).filter(ring => ring.count >= min_holes)
  house.choose(rings, holes, grid, tolerance, top)
}

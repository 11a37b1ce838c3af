// The search for houses whose holes belong together, under --same or --alike.
import ./geometry { Circle, Point, Tolerance, holes_on_rim, is_within }
import ./grid { Grid, Reach }
import ./house { has_its_own_kind }
import ./kinds { Kind }
import ./rating { Ring }
import ./site { Site }

// Returns the holes that fit, and are at most `reach` from `center`, in grid order.
fn fitting_near(site: Site, grid: Grid, kind: Kind, center: Point, reach: Reach) -> List<Point> {
  proved require grid.given == site.positions
  claim is_permutation(
    result,
    site.positions_for(kind).filter(point => is_within(point, center, reach)),
  )

  near = grid.indexes_within(center, reach)
  near.filter(index => site.fits(index, kind)).map(index => site.positions[index])
}

// Rates the house that has the rim's holes of this kind, unless it has under `min_holes`.
fn rate(
  site: Site,
  grid: Grid,
  circle: Circle,
  sought: Kind,
  tolerance: Tolerance,
  min_holes: Int,
) -> Ring? {
  proved require grid.given == site.positions
  claim if result is some(ring) {
    ring.circle == circle
      and ring.count == holes_on_rim(site.positions_for(ring.kind), circle, tolerance)
      and ring.count >= min_holes
      and has_its_own_kind(ring, site, tolerance)
  }

  spread = site.grouping.spread
  rim = house.rim_of(circle, tolerance, site, grid).map(index => site.traits(index))
  kind = sought.settled_on(rim, spread)
  if rim.count(hole => kind.fits(hole, spread)) < min_holes { return none }

  // A score only depends on the holes within twice the radius.
  ground = Grid(fitting_near(site, grid, kind, circle.center, 2 * circle.radius), grid.cell_size)
  Ring { ..try rating.rate(ground, circle, tolerance), kind }
}

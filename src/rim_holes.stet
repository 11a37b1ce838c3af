// Finds the site's holes that are on a rim.
part proofs/rim_holes

import ./geometry { Circle, Point, Tolerance, holes_on_rim, is_within, lies_on_rim }
import ./grid { Grid }
import ./kinds { Kind }
import ./lists { filter_twice }
import ./rating { Ring }
import ./site { Site, kind_first_or_last }

pub spec fn indexes_on_rim_spec(holes: [Point], circle: Circle, tolerance: Int) -> [Int] {
  range_list(0, holes.size).filter(index => lies_on_rim(holes[index], circle, tolerance))
}

// Returns the index of each hole on the rim.
pub fn indexes_on_rim(circle: Circle, tolerance: Tolerance, site: Site, grid: Grid) -> List<Size> {
  proved require grid.given == site.positions
  claim is_permutation(result, indexes_on_rim_spec(site.positions, circle, tolerance))

  reach = circle.radius + tolerance
  var support = grid.indexes_within(circle.center, reach)
  proof rim_is_within_reach(support, site.positions, circle, tolerance)
  support.retain(index => circle.has_on_rim(site.positions[index], tolerance))
  support
}

pub spec fn fitting_on_rim(site: Site, circle: Circle, kind: Kind, tolerance: Int) -> [Int] {
  indexes_on_rim_spec(site.positions, circle, tolerance).filter(index => site.fits_at(index, kind))
}

pub spec fn others_on_rim(site: Site, circle: Circle, kind: Kind, tolerance: Int) -> [Int] {
  indexes_on_rim_spec(site.positions, circle, tolerance)
    .filter(index => not site.fits_at(index, kind))
}

// Returns the index of each hole on the rim that fits, and of each that doesn't.
pub fn split_rim(
  ring: Ring,
  tolerance: Tolerance,
  site: Site,
  grid: Grid,
) -> (List<Size>, List<Size>) {
  proved require grid.given == site.positions
  claim is_permutation(result.0, fitting_on_rim(site, ring.circle, ring.kind, tolerance))
  claim is_permutation(result.1, others_on_rim(site, ring.circle, ring.kind, tolerance))

  var rim = indexes_on_rim(ring.circle, tolerance, site, grid)
  others = rim.filter(index => not site.fits(index, ring.kind))
  rim.retain(index => site.fits(index, ring.kind))
  (rim, others)
}

// What every step of one search works from.
import ./fit { Shape }
import ./geometry { Circle, Point, is_within }
import ./grid { Grid, Reach }
import ./kinds { Kind }
import ./site { Site, all_fit_without_traits, kind_first_or_last }

pub type Setup {
  pub readonly site: read Site,
  pub readonly grid: Grid,
  pub readonly shape: Shape,  // Any allowance for rounded positions is already off its tolerance.
  pub readonly min_holes: Int,
  pub readonly seed: u64,
}
  claim @grid.given == @site.positions

pub fn Setup.new(site: Site, shape: Shape, min_holes: Int, seed: u64) -> Setup {
  claim identical(result.site, site) and result.shape == shape and result.min_holes == min_holes

  Setup { site, grid: Grid(site.positions, shape.max_radius), shape, min_holes, seed }
}

// Returns the holes that fit, and are at most `reach` from `center`, in grid order.
pub fn Setup.fitting_near(self, kind: Kind, center: Point, reach: Reach) -> List<Point> {
  claim is_permutation(
    result,
    @site.positions_for(kind).filter(point => is_within(point, center, reach)),
  )

  if not @site.has_traits() {
    proof all_fit_without_traits(@site, kind)
    return @grid.points_within(center, reach)
  }

  near = @grid.indexes_within(center, reach)
  proof near_holes_of_kind(near, @site, kind, center, reach)
  fitting = near.filter(index => @site.fits(index, kind))
  prove fitting == near.filter(index => @site.fits_at(index, kind))
  points = fitting.map(index => @site.positions[index])
  prove points == fitting.map(index => @site.position_at(index))
  points
}

pub fn Setup.fitting_in_surroundings(self, kind: Kind, circle: Circle) -> List<Point> {
  @fitting_near(kind, circle.center, circle.surroundings_radius())
}

proof fn near_holes_of_kind(near: [Size], site: Site, kind: Kind, center: Point, reach: Reach) {
  spec holes = site.positions
  spec within = range_list(0, holes.size).filter(index => is_within(holes[index], center, reach))

  require is_permutation(near, within)

  claim every index in near { index < holes.size }
  claim is_permutation(
    near.filter(index => site.fits_at(index, kind)).map(index => site.position_at(index)),
    site.positions_for(kind).filter(point => is_within(point, center, reach)),
  )

  kind_first_or_last(site, kind, point => is_within(point, center, reach))
  permutation_map(
    near.filter(index => site.fits_at(index, kind)),
    within.filter(index => site.fits_at(index, kind)),
    index => site.position_at(index),
  )
}

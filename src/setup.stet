// What every step of one search works from.
import ./fit { Shape }
import ./grid { Grid }
import ./site { Site }

pub type Setup {
  pub readonly site: read Site,
  pub readonly grid: Grid,
  pub readonly shape: Shape,  // Any allowance for rounded positions is already off its tolerance.
  pub readonly min_holes: Int,
  pub readonly seed: u64,
}
  claim @grid.given == @site.positions

pub fn Setup.new(site: Site, shape: Shape, min_holes: Int, seed: u64) -> Setup {
  claim identical(result.site, site) and result.shape == shape and result.min_holes == min_holes

  Setup { site, grid: Grid(site.positions, shape.max_radius), shape, min_holes, seed }
}

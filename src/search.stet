// The search: propose circles through random triples of nearby holes, and keep the promising ones.
import parallel
import random
import ./fit { Shape }
import ./geometry { Circle, Point }
import ./grid { Grid }
import ./house { House }
import ./patch { Patch }
import ./rating { Ring, free_holes }
import ./site { Site }

// A proposal is given up after this many triples that are too straight or of the wrong size.
const max_draws = 64

// Refitting could swing between two circles forever, so it stops after this many rounds.
const max_refits = 6

pub type Count = Int where it >= 1

pub data Settings { shape: Shape, min_holes: Int, proposals: Count, top: Count, seed: u64 }
  where shape.tolerance >= 1

pub data Findings {
  houses: List<House>,
  circles_counted: Int,  // the proposals that weren't given up
}

data Harvest { rings: List<Ring> = [], circles_counted: Int = 0 }

pub fn search(site: Site, settings: Settings) -> Findings {
  claim every house in result.houses {
    house.tolerance == settings.shape.tolerance - Int(site.is_rounded)
  }

  // Rounding a position to the millimeter moves it by up to 0.71 mm. Taking a millimeter off the
  // tolerance keeps each listed hole within the user's tolerance, as it was written in the file.
  shape = Shape { ..settings.shape, tolerance: settings.shape.tolerance - Int(site.is_rounded) }
  grid = Grid(site.holes.map(hole => hole.position), shape.max_radius)

  // Each hole anchors its share of the proposals, with a random stream of its own, so the answer
  // doesn't depend on how the work is split among the cores.
  shares = share_out(settings.proposals, site.holes.size, settings.seed)
  harvests = parallel.filled_by(shares.size, anchor => {
    var rng = random.stream(settings.seed, anchor + 1)
    search_around(grid, site.holes[anchor].position, shares[anchor], shape, edit rng)
  })

  rings =
    harvests.flat_map(harvest => harvest.rings.filter(ring => ring.count >= settings.min_holes))
  Findings {
    houses: house.choose(rings, site.holes, grid, shape.tolerance, settings.top),
    circles_counted: harvests.sum(harvest => harvest.circles_counted),
  }
}

// Splits the proposals evenly among the holes. Those that are left over go to random holes.
fn share_out(proposals: Int, holes: Size, seed: u64) -> List<Int> {
  var shares = List.filled_by(holes, index => proposals / holes + Int(index < proposals % holes))
  var rng = random.stream(seed, 0)
  rng.shuffle(edit shares)
  shares
}

fn search_around(
  grid: Grid,
  anchor: Point,
  proposals: Int,
  shape: Shape,
  edit rng: random.Rng,
) -> Harvest {
  var harvest = Harvest {}
  if proposals == 0 { return harvest }

  patch = patch_for(grid, anchor, shape)
  var promising = Set<Circle>()
  for _ in 0..proposals {
    circle = propose(patch, shape, edit rng) else continue
    count = patch.count_on_rim(circle, shape.tolerance)
    harvest.circles_counted += 1
    if is_promising(count, circle, patch, shape) { promising.add(circle) }
  }

  refined = Set.of(promising.map(circle => refine(circle, patch, shape)))
  harvest.rings = refined.filter_map(circle => rating.rate(grid, circle, shape.tolerance))
  harvest
}

// The patch holds the whole rim of any circle that's proposed through the anchor. Such a center is
// at most a radius and a tolerance from the anchor, and two millimeters more after rounding.
fn patch_for(grid: Grid, anchor: Point, shape: Shape) -> Patch {
  Patch.around(grid, anchor, 2 * (shape.max_radius + shape.tolerance) + 2)
}

// Draws a circle through the patch's origin and two more of its holes.
fn propose(patch: Patch, shape: Shape, edit rng: random.Rng) -> Circle? {
  size = patch.points.size
  if size < 3 { return none }
  for _ in 0..max_draws {
    (second, third) = (patch.points[rng.below(size)], patch.points[rng.below(size)])
    if shape.circle_through(patch.origin, second, third) is some(circle) { return circle }
  }

  none
}

// Three holes place a circle only roughly. This fits it to all the holes on its rim, which may
// bring more of them within the tolerance, and goes on until it settles. The fit is taken even if
// it loses a hole: holding on to strays put the centers of planted rings half as far off again.
fn refine(proposal: Circle, patch: Patch, shape: Shape) -> Circle {
  var circle = proposal
  for _ in 0..max_refits {
    support = patch.points.filter(point => circle.has_on_rim(point, shape.tolerance))
    fitted = shape.best_fit(support) else break
    if fitted == circle { break }
    circle = fitted
  }

  circle
}

// Refitting and scoring a circle cost far more than counting its holes. So they're kept for a count
// that's two standard deviations above what the patch's clutter would put on a rim of that size.
fn is_promising(count: Int, circle: Circle, patch: Patch, shape: Shape) -> Bool {
  rim_area = 4.0 * F64(circle.radius) * (F64(shape.tolerance) + 0.5)  // Both areas leave out pi.
  expected = F64(patch.points.size - free_holes) * rim_area / F64(patch.reach).powi(2)
  F64(count - free_holes) > expected + 2.0 * expected.sqrt()
}

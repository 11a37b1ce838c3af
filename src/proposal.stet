// What happens to one proposal: it's drawn, its holes are counted, and it may be refitted.
import random
import ./clearing { Clearing }
import ./fit { Shape }
import ./geometry { Circle, Point, Radius, holes_on_rim }
import ./grid { Grid }
import ./leads { Turn }
import ./lone
import ./patch { Patch }
import ./rating { free_holes }
import ./setup { Setup }

// A proposal is given up after this many triples that are too straight or of the wrong size.
// Batches keep a bit for each of them in a u64.
pub const max_draws = 64

// Refitting could swing between two circles forever, so it stops after this many rounds. A circle
// that hasn't settled by then isn't listed.
pub const max_refits = 6

// A number of proposals.
pub type Share = Int where it >= 0

// A hole that proposals are drawn through. Each has a random stream of its own, so the answer
// doesn't depend on how the work is split among the cores.
pub data Anchor { index: Size, position: Point, proposals: Share, first_turn: Turn }

pub fn Anchor.stream(self, seed: u64) -> random.Rng { random.stream(seed, @index + 1) }

// Makes an anchor's proposals one by one. Returns the circles that the promising ones settle on, or
// the lone rings that those are part of, and how many proposals weren't given up.
pub fn try_each(setup: Setup, anchor: Anchor) -> (List<Circle>, Int) {
  claim every circle in result.0 { setup.shape.allows(circle) }

  var rng = anchor.stream(setup.seed)
  (patch, tolerance) = (patch_for(setup.grid, anchor.position, setup.shape), setup.shape.tolerance)
  (settled, circles_counted) = try_in(patch, anchor.proposals, setup.shape, edit rng)
  circles = settled.map(circle => {
    // On crowded ground, this saves gathering the holes around nearly every circle.
    has_enough =
      patch.covers(circle, tolerance) and patch.count_on_rim(circle, tolerance) >= setup.min_holes
    if has_enough { circle } else { lone.second_look(setup, circle) else circle }
  })

  (circles, circles_counted)
}

// Returns the circles that the promising proposals settle on, and how many weren't given up, for
// the anchor that's at the patch's origin.
pub fn try_in(
  patch: Patch,
  proposals: Int,
  shape: Shape,
  edit rng: random.Rng,
) -> (List<Circle>, Int) {
  claim every circle in result.0 { shape.allows(circle) }

  clearing = Clearing(shape, squared => {
    patch.points.count(point => patch.origin.squared_distance(point) <= squared)
  })

  var promising = Set<Circle>(), circles_counted = 0
  for _ in 0..proposals {
    circle = propose(patch, shape, edit rng) else continue
    count = patch.count_on_rim(circle, shape.tolerance)
    note_count(count, patch.site, circle, shape.tolerance)
    circles_counted += 1
    if is_promising(count, circle.radius, patch.points.size, clearing, shape) {
      promising.add(circle)
    }
  }

  (Set.of(promising.map(circle => refine(circle, patch.points, shape))).keys(), circles_counted)
}

// This does nothing, but a caller has to prove that its count is the plain one, of the whole site.
inline fn note_count(_count: Int, _site: ProofOnly<List<Point>>, _circle: Circle, _tolerance: Int) {
  proved require _count == holes_on_rim(_site, _circle, _tolerance)
}

// The patch holds the whole rim of any circle that's proposed through the anchor. Such a center is
// at most a radius and a tolerance from the anchor, and two millimeters more after rounding.
pub fn reach(shape: Shape) -> Int { 2 * (shape.max_radius + shape.tolerance) + 2 }

fn patch_for(grid: Grid, anchor: Point, shape: Shape) -> Patch {
  claim result.site == grid.given

  Patch.around(grid, anchor, reach(shape))
}

// Draws a circle through the patch's origin and two more of its holes.
fn propose(patch: Patch, shape: Shape, edit rng: random.Rng) -> Circle? {
  claim if result is some(circle) { shape.allows(circle) }

  size = patch.points.size
  if size < 3 { return none }
  for _ in 0..max_draws {
    (second, third) = (patch.points[rng.below(size)], patch.points[rng.below(size)])
    if shape.circle_through(patch.origin, second, third) is some(circle) { return circle }
  }

  none
}

// Three holes place a circle only roughly. This fits it to all the holes on its rim, which may
// bring more of them within the tolerance, and goes on until it settles. The fit is taken even if
// it loses a hole: holding on to strays put the centers of planted rings half as far off again.
pub fn refine(proposal: Circle, nearby: [Point], shape: Shape) -> Circle {
  claim if shape.allows(proposal) { shape.allows(result) }

  var circle = proposal
  for _ in 0..max_refits {
    support = nearby.filter(point => circle.has_on_rim(point, shape.tolerance))
    fitted = shape.best_fit(support) else break
    if fitted == circle { break }
    circle = fitted
  }

  circle
}

// How many standard deviations a count has to be above the clutter. A clearing has few holes to go
// by, so it asks for more.
pub const patch_deviations = 2.0
pub const clearing_deviations = 3.0

// Refitting and scoring a circle cost far more than counting its holes. So they're kept for a count
// that stands out from the clutter of the patch, or from that of the anchor's clearing. By the
// patch alone, a palisade would hide the house inside it.
pub fn is_promising(
  count: Int,
  radius: Radius,
  holes_nearby: Size,
  clearing: Clearing,
  shape: Shape,
) -> Bool {
  stands_out(count, clutter_on_rim(radius, holes_nearby, shape), patch_deviations)
    or stands_out(count, clearing.clutter_on_rim(radius, shape.tolerance), clearing_deviations)
}

fn stands_out(count: Int, expected: F64, deviations: F64) -> Bool {
  F64(count - free_holes) > expected + deviations * expected.sqrt()
}

pub fn clutter_on_rim(radius: Int, holes_nearby: Size, shape: Shape) -> F64 {
  rim_area = 4.0 * F64(radius) * (F64(shape.tolerance) + 0.5)  // Both areas leave out pi.
  F64(holes_nearby - free_holes) * rim_area / F64(reach(shape)).powi(2)
}

// A second look at a circle that has too few holes, where there's little else around it.
//
// If a small ring's posts stand a little in and out, each circle through three of them can settle
// on just four or five. The rest are beyond the tolerance, so no refit sees them.
import ./fit { Shape }
import ./geometry { Circle, Point }
import ./kinds { Kind }
import ./setup { Setup }

// The most holes that such a circle may have missed.
const most_missed = 2

// Whether a circle gets a second look. `holes_around` is how many are in its surroundings.
// Counting too few of them can only turn a no into a yes.
pub inline fn may_be_part(on_rim: Int, holes_around: Int, min_holes: Int) -> Bool {
  (on_rim < min_holes) & (holes_around <= on_rim + most_missed)
}

// Returns the lone ring that the circle is only a part of, if there is one.
pub fn second_look(setup: Setup, circle: Circle, kind: Kind = Kind {}) -> Circle? {
  claim if result is some(whole) { setup.shape.allows(whole) }

  whole_ring(circle, setup.fitting_in_surroundings(kind, circle), setup.shape, setup.min_holes)
}

// Returns the fit of all the holes around the circle, if it gets a second look and they make a
// house.
fn whole_ring(circle: Circle, around: [Point], shape: Shape, min_holes: Int) -> Circle? {
  on_rim = around.count(point => circle.has_on_rim(point, shape.tolerance))
  if around.size < min_holes or not may_be_part(on_rim, around.size, min_holes) { return none }

  whole = try shape.best_fit(around)
  if around.all(point => whole.has_on_rim(point, shape.tolerance)) { whole } else { none }
}

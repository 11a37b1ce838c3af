// What a ring has to be, to be listed as a house.
part proofs/sound

import ./fit { Shape }
import ./geometry { Circle, Point, lies_on_rim }
import ./kinds { Kind }
import ./rating { Ring }
import ./rim_holes { fitting_on_rim, indexes_on_rim_spec }
import ./site { Site, kind_first_or_last }

// The ring's text is that of one of its own holes, and its band starts at the number of one.
pub spec fn has_its_own_kind(ring: Ring, site: Site, tolerance: Int) -> Bool {
  own = fitting_on_rim(site, ring.circle, ring.kind, tolerance)
  (ring.kind.text is none or any index in own { site.traits_at(index).text == ring.kind.text })
    and (ring.kind.least is none
      or any index in own { site.traits_at(index).number == ring.kind.least })
}

// The circle is what `best_fit` gives for just the holes on its rim that fit. They may be taken in
// any order, which can only matter to a number that's all but halfway between two millimeters.
pub spec fn is_its_own_fit_spec(circle: Circle, kind: Kind, site: Site, shape: Shape) -> Bool {
  own = site.positions_for(kind).filter(point => lies_on_rim(point, circle, shape.tolerance))
  any holes: List<Point> {
    is_permutation(holes, own) and shape.best_fit(holes) is some(fitted) and fitted == circle
  }
}

// Whether refitting the circle to its own holes would leave it where it is. `rim` is from
// `indexes_on_rim`, which has them in the same order as a refit does, so that the two round alike.
pub fn is_its_own_fit(circle: Circle, kind: Kind, rim: [Size], shape: Shape, site: Site) -> Bool {
  proved require is_permutation(rim, indexes_on_rim_spec(site.positions, circle, shape.tolerance))
  claim if result { is_its_own_fit_spec(circle, kind, site, shape) }

  proof rim_has_own_positions(rim, site, circle, kind, shape.tolerance)
  fitting = rim.filter(index => site.fits(index, kind))
  prove fitting == rim.filter(index => site.fits_at(index, kind))
  support = fitting.map(index => site.positions[index])
  prove support == fitting.map(index => site.position_at(index))
  shape.best_fit(support) == circle
}

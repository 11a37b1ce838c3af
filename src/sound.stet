// What a ring has to be, to be listed as a house.
part proofs/sound

import ./fit { Shape }
import ./geometry { Circle, Point, Tolerance, holes_on_rim, is_within, lies_on_rim }
import ./grid { Grid }
import ./house { House }
import ./kinds { Kind }
import ./lists { count_of_filter }
import ./ranking { are_distinct, are_ranked }
import ./rating { Ring }
import ./rim_holes { fitting_on_rim, indexes_on_rim_spec }
import ./setup { Setup }
import ./site { Site, all_fit_without_traits, kind_first_or_last }

// There are at most `top` houses, best first, with none listed twice. Each is a sound ring, and
// lists the holes on its rim.
pub spec fn is_sound_list(houses: [House], setup: Setup, top: Int) -> Bool {
  houses.size <= top
    and are_ranked(houses)
    and are_distinct(houses, setup.site)
    and every house in houses {
      is_sound(house.ring, setup)
        and house.tolerance == setup.shape.tolerance
        and house.lists_its_rim(setup.site)
    }
}

// The ring may be listed.
pub spec fn is_sound(ring: Ring, setup: Setup) -> Bool {
  is_true_of_site(ring, setup) and ring.count >= setup.min_holes
}

// The ring has a house's size, and its count, its kind and its circle all come from its own holes.
pub spec fn is_true_of_site(ring: Ring, setup: Setup) -> Bool {
  (site, shape) = (setup.site, setup.shape)
  shape.min_radius <= ring.circle.radius <= shape.max_radius
    and ring.count == holes_on_rim(site.positions_for(ring.kind), ring.circle, shape.tolerance)
    and has_its_own_kind(ring.circle, ring.kind, site, shape.tolerance)
    and is_its_own_fit_spec(ring.circle, ring.kind, site, shape)
}

// The kind's text is that of one of the circle's own holes, and its band starts at the number of
// one.
pub spec fn has_its_own_kind(circle: Circle, kind: Kind, site: Site, tolerance: Int) -> Bool {
  own = fitting_on_rim(site, circle, kind, tolerance)
  (kind.text is none or any index in own { site.traits_at(index).text == kind.text })
    and (kind.least is none or any index in own { site.traits_at(index).number == kind.least })
}

// The circle is what `best_fit` gives for just the holes on its rim that fit. They may be taken in
// any order, which can only matter to a number that's all but halfway between two millimeters.
pub spec fn is_its_own_fit_spec(circle: Circle, kind: Kind, site: Site, shape: Shape) -> Bool {
  own = site.positions_for(kind).filter(point => lies_on_rim(point, circle, shape.tolerance))
  any holes: List<Point> {
    is_permutation(holes, own) and shape.best_fit(holes) is some(fitted) and fitted == circle
  }
}

// Whether refitting the circle to its own holes would leave it where it is. `rim` is from
// `indexes_on_rim`, which has them in the same order as a refit does, so that the two round alike.
fn is_its_own_fit(circle: Circle, kind: Kind, rim: [Size], shape: Shape, site: Site) -> Bool {
  proved require is_permutation(rim, indexes_on_rim_spec(site.positions, circle, shape.tolerance))
  claim if result { is_its_own_fit_spec(circle, kind, site, shape) }

  proof rim_has_own_positions(rim, site, circle, kind, shape.tolerance)
  fitting = rim.filter(index => site.fits(index, kind))
  prove fitting == rim.filter(index => site.fits_at(index, kind))
  support = fitting.map(index => site.positions[index])
  prove support == fitting.map(index => site.position_at(index))
  shape.best_fit(support) == circle
}

// Rates the circle by the holes that fit this kind. Returns none if it's no evidence of a house, or
// if refitting left it unsettled. `rim` is from `indexes_on_rim`.
pub fn rate_if_fitted(setup: Setup, circle: Circle, kind: Kind, rim: [Size]) -> Ring? {
  spec tolerance = setup.shape.tolerance
  proved require setup.shape.allows(circle)
  proved require has_its_own_kind(circle, kind, setup.site, tolerance)
  proved require is_permutation(rim, indexes_on_rim_spec(setup.site.positions, circle, tolerance))
  claim if result is some(ring) {
    ring.circle == circle and ring.kind == kind and is_true_of_site(ring, setup)
  }

  (site, shape) = (setup.site, setup.shape)
  if not is_its_own_fit(circle, kind, rim, shape, site) { return none }

  if not site.has_traits() {
    // Every hole fits, so the whole site's grid will do.
    proof all_fit_without_traits(site, kind)
    return Ring { ..try rating.rate(setup.grid, site.dig, circle, shape.tolerance), kind }
  }

  // Apart from the dig's outline, a score only depends on the holes in the circle's surroundings.
  around = setup.fitting_in_surroundings(kind, circle)
  proof surroundings_have_whole_rim(around, site.positions_for(kind), circle, tolerance)
  ring = try rating.rate(Grid(around, setup.grid.cell_size), site.dig, circle, shape.tolerance)
  Ring { ..ring, kind }
}

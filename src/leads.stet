// A lead is a circle that a proposal settled on. This rates the leads, and picks the houses.
import parallel
import ./fit { Shape }
import ./geometry { Circle }
import ./house { House }
import ./kinds { Kind }
import ./ranking
import ./rating { Ring }
import ./rim_holes
import ./setup { Setup }
import ./sound { is_sound, is_sound_list, is_true_of_site }

// When a lead would be found if the holes took turns as the anchor, in the order of the file. Rings
// that tie are listed in this order, however the work was really divided.
pub type Turn = u64

// The circle's score is no higher than `ceiling`.
pub data Lead { circle: Circle, turn: Turn, ceiling: F32 } where ceiling >= -1.0

pub spec fn are_of(leads: [[Lead]], shape: Shape) -> Bool {
  every part in leads {
    every lead in part { shape.allows(lead.circle) }
  }
}

spec fn has_lead_to(leads: [[Lead]], circle: Circle) -> Bool {
  any part in leads {
    any lead in part { lead.circle == circle }
  }
}

// The first attempt rates this many leads for each house that's wanted.
const first_rated_per_house = 64

// Returns the best `top` houses of at least `min_holes` holes. They're the ones that rating every
// lead would give, but the leads are rated from the highest ceiling down, until the rest can't
// matter.
pub fn best_houses(setup: Setup, leads: [[Lead]], top: Int) -> List<House> {
  proved require are_of(leads, setup.shape) and not setup.site.has_traits()
  claim is_sound_list(result, setup, top)

  // A ring can only be lost if its ceiling was too low.
  claim every part in leads {
    every lead in part {
      if rate_lead(setup, lead.circle) returns some(ring) {
        if ring.count >= setup.min_holes and ring.score <= F64(lead.ceiling) {
          ranking.account_for(result, ring, setup.site, setup.shape.tolerance, top)
        }
      }
    }
  }

  tolerance = setup.shape.tolerance

  // The bits of floats that aren't negative are in the same order as the floats.
  var ceilings = List<u32>()
  for part in leads {
    for lead in part { ceilings.push(lead.ceiling.bits()) }
  }

  ceilings.sort()
  var wanted = first_rated_per_house * min(top, ceilings.size)
  loop {
    bar = if wanted < ceilings.size {
      F64(F32.from_bits(ceilings[ceilings.size - 1 - wanted]))
    } else {
      -1.0
    }

    // A ring that's above every ceiling that's left has its final place in the order.
    rings = rings_above(setup, leads, bar)
    houses = ranking.choose(rings, setup.site, setup.grid, tolerance, top)
    if houses.size == top or wanted >= ceilings.size {
      proof ranking.full_list_leads(houses, bar, setup.site, tolerance, top)
      return houses
    }

    wanted *= 3
  }
}

// Returns the rings of at least `min_holes` holes that score above the bar.
fn rings_above(setup: Setup, leads: [[Lead]], bar: F64) -> List<Ring> {
  proved require are_of(leads, setup.shape)
  claim every ring in result {
    has_lead_to(leads, ring.circle) and is_sound(ring, setup) and ring.score > bar
  }

  claim every part in leads {
    every lead in part {
      if rate_lead(setup, lead.circle) returns some(ring) {
        if ring.count >= setup.min_holes and bar < ring.score <= F64(lead.ceiling) {
          any kept in result { identical(kept, ring) }
        }
      }
    }
  }

  firsts = first_leads_above(leads, bar)
  rated = parallel.map(firsts, lead => rate_lead(setup, lead.circle))
  var rings = List<Ring>()
  for done, lead in firsts {
    invariant every i in 0..done {
      if rated[i] is some(ring) and ring.count >= setup.min_holes and ring.score > bar {
        any kept in rings { identical(kept, ring) }
      }
    }

    ring = rated[done] else continue
    if ring.score > F64(lead.ceiling) { panic("no ring scores above its ceiling") }
    if ring.count >= setup.min_holes and ring.score > bar { rings.push(ring) }
  }

  prove every first in firsts {
    if rate_lead(setup, first.circle) returns some(ring) {
      if ring.count >= setup.min_holes and ring.score > bar {
        any kept in rings { identical(kept, ring) }
      }
    }
  }

  rings
}

// Returns none if the circle is no evidence of a house, or if refitting left it unsettled.
fn rate_lead(setup: Setup, circle: Circle) -> Ring? {
  proved require setup.shape.allows(circle)
  claim if result is some(ring) {
    ring.circle == circle and ring.kind == Kind {} and is_true_of_site(ring, setup)
  }

  rim = rim_holes.indexes_on_rim(circle, setup.shape.tolerance, setup.site, setup.grid)
  sound.rate_if_fitted(setup, circle, Kind {}, rim)
}

// Returns the first lead to each circle, in the order of their turns.
fn first_leads_above(leads: [[Lead]], bar: F64) -> List<Lead> {
  claim every first in result { has_lead_to(leads, first.circle) }
  claim every part in leads {
    every lead in part {
      F64(lead.ceiling) <= bar or any first in result { first.circle == lead.circle }
    }
  }

  var firsts = Map<Circle, Lead>()
  for done, part in leads {
    invariant every circle, first in firsts {
      first.circle == circle and has_lead_to(leads, circle)
    }

    for at, lead in part {
      invariant every i in 0..done { are_among(leads[i], bar, firsts) }
      invariant are_among(part[..at], bar, firsts)

      if F64(lead.ceiling) <= bar { continue }

      edit first = firsts.get_or_insert(lead.circle, lead)
      if lead.turn < first.turn { first = lead }
    }
  }

  firsts.values().sorted_by(lead => lead.turn)
}

spec fn are_among(leads: [Lead], bar: F64, firsts: Map<Circle, Lead>) -> Bool {
  every lead in leads { F64(lead.ceiling) <= bar or firsts.has(lead.circle) }
}

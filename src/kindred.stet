// The search for houses whose holes belong together, under --same or --alike.
//
// A hole anchors proposals as if the site had only the holes of its own kind, which has its text
// and a band that starts at its number. So every house is sought among just the holes that fit it,
// by the one with its least number, or by any with its text if none has a number.
part proofs/kindred

import random
import ./geometry { Circle, Point, holes_on_rim }
import ./kinds { Kind, TextId, Traits, is_of_kind }
import ./lists { count_in_step, count_of_permutation }
import ./lone
import ./patch { Patch }
import ./proposal
import ./rating { Ring }
import ./rim_holes { fitting_on_rim, indexes_on_rim_spec, one_index_for_each }
import ./setup { Setup }
import ./site { Site }
import ./sound { is_sound }

// Returns the kinds of house that a hole looks for. Each has a triple of holes nearby to draw.
pub fn kinds_to_seek(setup: Setup, anchor: Size) -> List<Kind> {
  site = setup.site
  (traits, spread) = (site.traits(anchor), site.grouping.spread)
  own = Kind { text: traits.text, least: traits.number }
  nearby = setup.grid.indexes_within(site.positions[anchor], proposal.reach(setup.shape))
  fitting = nearby.count(index => site.fits(index, own))
  var kinds: List<Kind> = if fitting >= 3 { [own] } else { [] }

  // A hole with a number and no text could have the least number of a house with any text.
  if traits.text is none and traits.number is not none {
    var with_text = Map<TextId, Int>()
    for index in nearby {
      hole = site.traits(index)
      if hole.text is some(text) and own.fits_number(hole, spread) { with_text.increment(text) }
    }

    for text, more in with_text {
      if fitting + more >= 3 { kinds.push(Kind { ..own, text }) }
    }
  }

  kinds
}

pub data Catch { rings: List<Ring> = [], circles_counted: Int = 0 }

// Makes a hole's proposals, which are split evenly among the kinds that it seeks.
pub fn try_anchor(setup: Setup, anchor: Size, proposals: Int) -> Catch {
  claim terminates
  claim every ring in result.rings { is_sound(ring, setup) }

  (site, shape) = (setup.site, setup.shape)
  var found = Catch {}, rng = random.stream(setup.seed, anchor + 1)
  (origin, kinds) = (site.positions[anchor], kinds_to_seek(setup, anchor))
  for turn, kind in kinds.first_items(proposals) {
    share = proposals / kinds.size + Int(turn < proposals % kinds.size)
    patch = patch_of_kind(setup, kind, origin)
    (circles, counted) = proposal.try_in(patch, share, shape, edit rng)
    found.circles_counted += counted
    for circle in circles {
      if rate_whole(setup, circle, kind) is some(ring) { found.rings.push(ring) }

      // These holes may be just the deeper posts of a house, or those with an unrecorded cell.
      rim = rim_holes.indexes_on_rim(circle, shape.tolerance, site, setup.grid)
        .map(index => site.traits(index))
      wider = kind.widened_on(rim, site.grouping.spread) else continue
      nearby = setup.fitting_near(wider, origin, proposal.reach(shape))
      refitted = proposal.refine(circle, nearby, shape)
      if rate_whole(setup, refitted, wider) is some(ring) { found.rings.push(ring) }
    }
  }

  found
}

// A count in this patch is that of all the site's holes that fit.
fn patch_of_kind(setup: Setup, kind: Kind, origin: Point) -> Patch {
  claim result.site == setup.site.positions_for(kind)

  reach = proposal.reach(setup.shape)
  points = setup.fitting_near(kind, origin, reach)
  Patch.of(points, proof_only(setup.site.positions_for(kind)), origin, reach)
}

// Rates the circle, or if that's no house, the lone ring that it's part of.
fn rate_whole(setup: Setup, circle: Circle, kind: Kind) -> Ring? {
  proved require setup.shape.allows(circle)
  claim if result is some(ring) { is_sound(ring, setup) }

  if rate_as(setup, circle, kind) is some(ring) { return ring }

  rate_as(setup, try lone.second_look(setup, circle, kind), kind)
}

// Rates the house that has the rim's holes of this kind, unless it has under `min_holes` or the
// circle isn't their fit.
fn rate_as(setup: Setup, circle: Circle, sought: Kind) -> Ring? {
  proved require setup.shape.allows(circle)
  claim if result is some(ring) { ring.circle == circle and is_sound(ring, setup) }

  (site, tolerance, spread) = (setup.site, setup.shape.tolerance, setup.site.grouping.spread)
  on_rim = rim_holes.indexes_on_rim(circle, tolerance, site, setup.grid)
  rim = on_rim.map(index => site.traits(index))
  kind = sought.settled_on(rim, spread)
  if kind.count_in(rim, spread) < setup.min_holes { return none }

  proof rim_has_own_holes(on_rim, rim, site, circle, kind, tolerance)
  sound.rate_if_fitted(setup, circle, kind, on_rim)
}

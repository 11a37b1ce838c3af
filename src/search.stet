// The search: propose circles through random triples of nearby holes, and keep the promising ones.
import parallel
import random
import ./fit { Shape }
import ./grid { Grid }
import ./harvest
import ./house { House, holes_belong_together }
import ./kindred
import ./leads
import ./plots
import ./proposal { Anchor }
import ./ranking { are_distinct, are_ranked }
import ./setup { Setup }
import ./site { Site }
import ./sound { has_its_own_kind, is_its_own_fit_spec, is_sound, is_sound_list }

// The plots' shortlists have room for about this many leads for each house that's wanted.
const room_per_house = 128

pub type Count = Int where it >= 1

pub data Settings { shape: Shape, min_holes: Int, proposals: Count, top: Count, seed: u64 }
  where shape.tolerance >= 1

pub data Findings {
  houses: List<House>,
  circles_counted: Int,  // the proposals that weren't given up
}

// This can't read a clock or any other source of chance, so the seed decides the list.
pub fn search(site: Site, settings: Settings) -> Findings uses nothing {
  // This is worked out apart from `shape_for`, so that it checks it.
  claim every house in result.houses {
    house.tolerance == settings.shape.tolerance - Int(site.is_rounded)
  }

  // A house lists every hole of the site that's on its rim, once, and has enough of them.
  claim every house in result.houses {
    house.lists_its_rim(site) and house.holes.size == house.ring.count >= settings.min_holes
  }

  // The likeliest house comes first, and none is listed twice.
  claim are_ranked(result.houses) and are_distinct(result.houses, site)
  claim result.houses.size <= settings.top

  // Every house is within the range of sizes.
  claim every house in result.houses {
    settings.shape.min_radius <= house.ring.circle.radius <= settings.shape.max_radius
  }

  // A house's circle is the least-squares fit of the holes that support it.
  claim every house in result.houses {
    is_its_own_fit_spec(house.ring.circle, house.ring.kind, site, shape_for(site, settings))
  }

  // No house has holes that couldn't have stood together.
  claim every house in result.houses { house.holds_together(site) } by {
    holes_belong_together(house, site)
  }

  // A house takes its text and the start of its band from its own holes.
  claim every house in result.houses {
    has_its_own_kind(house.ring.circle, house.ring.kind, site, house.tolerance)
  }

  setup = setup_for(site, settings)
  if site.has_traits() {
    return search_by_kind(setup, settings.proposals, settings.top)
  }

  room = room_per_house * (min(settings.top, site.size()) + 10)
  search_with_room(setup, settings.proposals, settings.top, room)
}

fn setup_for(site: Site, settings: Settings) -> Setup {
  Setup(site, shape_for(site, settings), settings.min_holes, settings.seed)
}

// Rounding a position to the millimeter moves it by up to 0.71 mm. Taking a millimeter off the
// tolerance keeps each listed hole within the user's tolerance, as it was written in the file.
fn shape_for(site: Site, settings: Settings) -> Shape {
  Shape { ..settings.shape, tolerance: settings.shape.tolerance - Int(site.is_rounded) }
}

// The holes that have any kind to seek share the proposals, and every ring that they find is rated.
fn search_by_kind(setup: Setup, proposals: Count, top: Count) -> Findings {
  claim is_sound_list(result.houses, setup, top)

  anchors = parallel.filter(setup.grid.indexes.sorted(), index => {
    not kindred.kinds_to_seek(setup, index).is_empty()
  })

  shares = share_out(proposals, anchors.size, setup.seed)
  catches = parallel.filled_by(anchors.size, i => {
    kindred.try_anchor(setup, anchors[i], shares.of_hole(i))
  })

  rings = catches.flat_map(each => each.rings)
  prove every ring in rings { is_sound(ring, setup) }
  Findings {
    houses: ranking.choose(rings, setup.site, setup.grid, setup.shape.tolerance, top),
    circles_counted: catches.sum(each => each.circles_counted),
  }
}

// `room` is how many leads to keep at first. It doesn't change the answer.
fn search_with_room(setup: Setup, proposals: Count, top: Count, room: Int) -> Findings {
  proved require not setup.site.has_traits()
  claim is_sound_list(result.houses, setup, top)

  (site, grid) = (setup.site, setup.grid)
  shares = share_out(proposals, site.size(), setup.seed)
  all_plots = plots.divide(grid)
  var harvests = parallel.map(all_plots, plot => {
    // A small plot may have a house in it too, so each has some room besides its share.
    its_room = room / 100 + Int(i128(room) * plot.size / site.size())
    harvest.of_plot(setup, anchors_of(plot, grid, shares), its_room)
  })

  // These are the plots that haven't been searched again in full.
  var trimmed: List<Size> = List.filled_by(harvests.size, i => i)
  loop {
    invariant every each in harvests { each.leads.all(lead => setup.shape.allows(lead.circle)) }
    invariant every i, each in harvests { each.is_full() or trimmed.has(i) }
    decreases trimmed.size

    found = harvests.map(each => each.leads[..])
    houses = leads.best_houses(setup, found, top)
    lowest = if houses.size == top { houses[houses.size - 1].ring.score } else { 0.0 }
    before = trimmed.size
    spec were_trimmed = trimmed
    trimmed.retain(i => F64(harvests[i].floor) < lowest)
    prove every i in were_trimmed { trimmed.has(i) or not F64(harvests[i].floor) < lowest }
    prove every k, other in harvests {
      other.is_full() or trimmed.has(k) or not F64(other.floor) < lowest
    }

    if trimmed.size == before {
      // No plot left out a lead whose ceiling reaches the last house's score.
      prove every each in harvests { F64(each.floor) < lowest }
      return Findings { houses, circles_counted: harvests.sum(each => each.circles_counted) }
    }

    // Some plot may have left out a ring that belongs in the list. It's searched again in full.
    harvests.parallel_each((i, edit each) => {
      invariant every other in harvests { other.leads.all(lead => setup.shape.allows(lead.circle)) }
      invariant every k, other in harvests {
        other.is_full() or trimmed.has(k) or (k >= i and not F64(other.floor) < lowest)
      }

      if F64(each.floor) < lowest { return }
      each = harvest.of_plot(setup, anchors_of(all_plots[i], grid, shares), Int.max_value())
    })
  }
}

// How many proposals each hole anchors.
data Shares { even: Int, has_extra: List<Bool> }

fn Shares.of_hole(self, index: Size) -> Int { @even + Int(@has_extra[index]) }

// Splits the proposals evenly among the holes. Those that are left over go to random holes.
fn share_out(proposals: Int, holes: Size, seed: u64) -> Shares {
  if holes == 0 { return Shares { even: 0, has_extra: [] } }

  left_over = proposals % holes
  var has_extra = List.filled_by(holes, index => index < left_over)
  var rng = random.stream(seed, 0)
  rng.shuffle(edit has_extra)
  Shares { even: proposals / holes, has_extra }
}

// Returns the plot's holes that have any proposals.
fn anchors_of(plot: [Size], grid: Grid, shares: Shares) -> List<Anchor> {
  var anchors = plot.map(place => {
    index = grid.indexes[place]
    Anchor {
      index,
      position: grid.points[place],
      proposals: shares.of_hole(index),
      first_turn: u64(index) * (u64(shares.even) + 1),
    }
  })

  anchors.retain(anchor => anchor.proposals > 0)
  anchors
}

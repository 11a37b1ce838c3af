import ./clearing { Clearing }
import ./geometry { Circle }
import ./helpers { map_corners, ring_of, site_of, usual_shape, whole_map, zero }
import ./plain

test "a count on either side of the threshold is promising just when it plainly is" {
  // The patch sets the threshold in the first four, and the clearing in the others.
  (holes_nearby, holes_beside) =
    each((4, 4), (100, 100), (1000, 1000), (30_000, 30_000), (1000, 1), (30_000, 200))
  clearing = Clearing(usual_shape, _ => holes_beside)
  anchor = Anchor { index: 0, position: zero, proposals: 1, first_turn: 0 }
  grid = Grid([], 7500)
  var chosen = Selection()
  var circles = Circles { ..no_circles, size: lanes }
  var counts = [u32(0); lanes]
  for start in usual_shape.min_radius..usual_shape.max_radius by lanes / 2 {
    for k in 0..lanes {
      circles.radii[k] = i32(start + k / 2)
      far = proposal.clutter_on_rim(circles.radii[k], holes_nearby, usual_shape)
      near = clearing.clutter_on_rim(circles.radii[k], usual_shape.tolerance)
      threshold = min(far + 2.0 * far.sqrt(), near + 3.0 * near.sqrt()).floor().to_int()
        else panic("it's small")
      counts[k] = u32(free_holes + threshold + k % 2)
    }

    batch = Batch { anchor, first_turn: 0, holes_nearby, clearing, size: lanes, circles: [circles] }
    find_promising(batch, [counts], usual_shape, grid.given, zero, edit chosen)
    for k in 0..lanes {
      expect ((chosen.chosen[0] >> k) & 1 == 1) == plain.is_promising(
        counts[k],
        circles.circle(k, zero),
        holes_nearby,
        holes_beside,
        usual_shape,
      )
    }
  }
}

// Follows up one ring, with an atlas whose centers reach a meter from zero.
fn leads_to(rim: Circle, take found: Shortlist) -> List<Lead> {
  posts = ring_of(14, rim)
  site = site_of(posts + map_corners)
  setup = Setup(site, usual_shape, 6, 1)
  grid = setup.grid
  centers = Area { west: 0, east: 1000, south: 0, north: 1000 }
  ground = Ground(grid, zero, centers.widened(30_000))
  var follow_up = FollowUp {
    refits: Refitter(ground, usual_shape, 100),
    ceilings: Ceilings(Crowding(grid, centers, 15_000), 150, 6),
  }

  var circles = no_circles
  circles.set(0, rim, zero)
  follow_up.refits.add(circles, 0, ground.local(posts[0]), 0)
  follow_up.run(setup, ground, Atlas(ground, 1000, 1000, usual_shape, 300), edit found)
  found.finish().0
}

test "a circle that has drifted off the atlas still gets a ceiling above its score" {
  rim = Circle { center: Point { x: each(500, 1001, -1, 12_000), y: 500 }, radius: 5000 }
  score =
    plain.rate(ring_of(14, rim), whole_map(), rim, usual_shape)?.score else panic("it's a ring")
  [lead] = leads_to(rim, Shortlist(usual_shape, 10)) else panic("there's one ring")
  expect lead.circle == rim and score <= F64(lead.ceiling)
}

test "a circle is offered to the shortlist if its ceiling is at all above the floor" {
  rim = Circle { center: Point { x: 500, y: 500 }, radius: 5000 }
  highest = leads_to(rim, Shortlist(usual_shape, 10))[0].ceiling

  // Two leads that tie can't both fit, so their ceiling becomes the floor.
  var found = Shortlist(usual_shape, 1)
  for radius in 3000..3003 {
    found.add(Lead { circle: Circle { ..rim, radius }, turn: 1, ceiling: highest - 0.0001 })
  }

  expect found.floor == highest - 0.0001
  expect leads_to(rim, found).map(lead => lead.circle) == [rim]
}

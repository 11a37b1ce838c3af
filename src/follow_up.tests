import ./geometry { Point }
import ./helpers { map_corners, ring_of, site_of, usual_shape, whole_map, zero }
import ./plain

// Follows up one ring, with an atlas whose centers reach a meter from zero.
fn leads_to(rim: Circle, take found: Shortlist) -> List<Lead> {
  posts = ring_of(14, rim)
  site = site_of(posts + map_corners)
  setup = Setup(site, usual_shape, 6, 1)
  centers = Area { west: 0, east: 1000, south: 0, north: 1000 }
  ground = Ground(setup.grid, zero, centers.widened(30_000))
  windows = Atlas(ground, 1000, 1000, usual_shape, 300)
  var follow_up = FollowUp(setup, ground, windows, centers, 100), circles = no_circles
  circles.set(0, rim, zero)
  follow_up.add(circles, 0, ground.local(posts[0]), 0, edit found)
  follow_up.run(edit found)
  found.finish().0
}

test "a circle that has drifted off the atlas still gets a ceiling above its score" {
  rim = Circle { center: Point { x: each(500, 1001, -1, 12_000), y: 500 }, radius: 5000 }
  score =
    plain.rate(ring_of(14, rim), whole_map(), rim, usual_shape)?.score else panic("it's a ring")
  [lead] = leads_to(rim, Shortlist(usual_shape, 10)) else panic("there's one ring")
  expect lead.circle == rim and score <= F64(lead.ceiling)
}

test "a circle is offered to the shortlist if its ceiling is at all above the floor" {
  rim = Circle { center: Point { x: 500, y: 500 }, radius: 5000 }
  highest = leads_to(rim, Shortlist(usual_shape, 10))[0].ceiling

  // Two leads that tie can't both fit, so their ceiling becomes the floor.
  var found = Shortlist(usual_shape, 1)
  for radius in 3000..3003 {
    found.add(Lead { circle: Circle { ..rim, radius }, turn: 1, ceiling: highest - 0.0001 })
  }

  expect found.floor == highest - 0.0001
  expect leads_to(rim, found).map(lead => lead.circle) == [rim]
}

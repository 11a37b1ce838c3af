import ./geometry { Circle, Point }
import ./helpers { Dug, circle_at, dug, grouped_site, ring_of, site_of, whole_map }
import ./kinds { Kind }
import ./rating

fn houses_among(points: [Point], circles: [Circle], limit: Size = 10) -> List<House> {
  grid = Grid(copy points, 10_000)
  rings = circles.map(each => rating.rate(grid, whole_map(), each, 150) else panic("it's a ring"))
  choose(rings, site_of(points), grid, 150, limit)
}

fn chosen(points: [Point], circles: [Circle], limit: Size = 10) -> List<Circle> {
  houses_among(points, circles, limit).map(house => house.ring.circle)
}

test "a house lists the holes on its rim, clockwise from north" {
  rim = circle_at(0, 5000)
  points = ring_of(5, rim).reversed() + ring_of(3, circle_at(0, 4840))
  expect houses_among(points, [rim])[0].holes.map(hole => hole.id).join(" ") == "4 3 2 1 0"
}

test "the best houses come first, up to the limit" {
  (weak, fair, strong) = (circle_at(0, 5000), circle_at(50_000, 5000), circle_at(100_000, 5000))
  points = ring_of(6, weak) + ring_of(9, fair) + ring_of(14, strong)
  expect chosen(points, [fair, weak, strong]) == [strong, fair, weak]
  expect chosen(points, [fair, weak, strong], 2) == [strong, fair]
}

test "near duplicates merge into the one that fits best" {
  rim = circle_at(0, 5000)
  copies = [circle_at(40, 5000), rim, circle_at(-90, 5000), circle_at(0, 5100), rim]
  expect chosen(ring_of(12, rim), copies) == [rim]
}

test "a circle that borrows an arc of a better house is left out" {
  (rim, borrower) = (circle_at(0, 5000), circle_at(500, 4500))
  expect chosen(ring_of(20, rim), [borrower, rim]) == [rim]
}

test "rims that overlap all around are one house, even with different holes" {
  (inner, outer) = (circle_at(0, 5000), circle_at(0, 5300))
  expect chosen(ring_of(12, inner) + ring_of(9, outer), [outer, inner]) == [inner]
}

test "a rebuilt house and a double ring are kept apart" {
  first = circle_at(0, 5000)
  second = each(circle_at(2000, 5000), circle_at(0, 5301))
  expect chosen(ring_of(16, first) + ring_of(9, second), [second, first]) == [first, second]
}

// Chooses among rings that are given best first.
fn houses_of_kinds(holes: [Dug], rings: [(Circle, Kind)]) -> List<House> {
  site = grouped_site(holes)
  rated = List.filled_by(rings.size, i => {
    Ring { circle: rings[i].0, kind: rings[i].1, count: 0, score: F64(100 - i), misfit: 0.0 }
  })

  choose(rated, site, Grid(site.positions, 10_000), 150, 10)
}

test "the holes on a rim that don't fit are listed apart, clockwise from north" {
  posts = ring_of(6, circle_at(0, 5000)).reversed()
  holes = dug(posts[..2], "a", "0.3")
    + dug(posts[2..3], "b", "0.3")
    + dug(posts[3..4], "a", "0.401")
    + dug(posts[4..])
    + dug(ring_of(3, circle_at(0, 4840)), "b")
  house = houses_of_kinds(holes, [(circle_at(0, 5000), Kind { text: 0, least: 300 })])[0]
  expect house.holes.map(hole => hole.id) == ["5", "4", "1", "0"]
  expect house.others.map(hole => hole.id) == ["3", "2"]
}

test "two houses share a rim only if both have a recorded text, and those differ" {
  (first, second, listed) = each(("a", "b", 2), ("a", "a", 1), ("a", "", 1), ("", "a", 1))
  rim = circle_at(0, 5000)
  holes = dug(ring_of(9, rim), first, "0.2") + dug(ring_of(7, rim), second, "0.6")
  site = grouped_site(holes)
  early = Kind { text: site.traits(0).text, least: 200 }
  late = Kind { text: site.traits(9).text, least: 600 }
  expect houses_of_kinds(holes, [(rim, early), (rim, late)]).size == listed
}

test "a house with another text is still left out if half of its own holes are taken" {
  (shared_posts, listed) = each((3, 2), (4, 1))
  rim = circle_at(0, 5000)
  holes = dug(ring_of(9, rim), "a") + dug(ring_of(4, rim), "b") + dug(ring_of(shared_posts, rim))
  expect houses_of_kinds(holes, [(rim, Kind { text: 0 }), (rim, Kind { text: 1 })]).size == listed
}

// A house with posts on its east side, and then a ring with posts on its west side.
fn two_halves(second: Circle, phases: (Str, Str)) -> List<House> {
  first = circle_at(0, 6000)
  holes = dug(ring_of(16, first)[..8], phases.0) + dug(ring_of(16, second)[9..], phases.1)
  site = grouped_site(holes)
  kinds = [0, 8].map(index => Kind { text: site.traits(index).text })
  houses_of_kinds(holes, [(first, kinds[0]), (second, kinds[1])])
}

test "a ring in a house's gap is left out if it's within a third of that house's radius" {
  (x, radius) = each((-2000, 6000), (0, 4000), (0, 8000), (-1200, 5200))
  expect two_halves(circle_at(x, radius), ("", "")).size == 1
  expect two_halves(circle_at(x - 1, radius), ("", "")).size == 2
}

test "houses with different recorded texts are never close" {
  (first, second, listed) = each(("a", "b", 2), ("a", "a", 1), ("a", "", 1), ("", "a", 1))
  expect two_halves(circle_at(-1000, 6000), (first, second)).size == listed
}

test "a hole counts once toward the half, whether it's in a gap, in a house or both" {
  (in_gap, listed) = each((2, 3), (3, 2))
  (first, beside, second) = (circle_at(0, 6000), circle_at(-10_000, 5000), circle_at(0, 5000))
  posts = ring_of(24, second)

  // The house beside it has the second's westernmost post, which is in the first one's gap.
  holes = dug(ring_of(24, first)[..13] + posts[1..4] + posts[18..18 + in_gap])
  rings = [first, beside, second].map(each => (each, Kind {}))
  expect houses_of_kinds(holes, rings).size == listed
}

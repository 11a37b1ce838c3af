import math { tau }
import ./geometry { Circle, Point }
import ./helpers {
  Dug, dug, exact_fit, grouped_site, is_plainly_on_rim, nearest_point, plain_count, point_toward,
  ring_of, site_of, usual_shape, zero,
}
import ./kinds { Kind }
import ./plain
import ./rating
import ./sample
import ./site { Grouping }

const usual = Settings { shape: usual_shape, min_holes: 6, proposals: 2000, top: 10, seed: 1 }

const rim = Circle { center: Point { x: 451_000_000, y: 6_123_456_000 }, radius: 5000 }

fn is_close(a: Circle, b: Circle, margin: Int) -> Bool {
  a.center.squared_distance(b.center) <= margin * margin and (a.radius - b.radius).abs() <= margin
}

test "a lone ring is found once, with all of its posts" {
  findings = search(site_of(ring_of(11, rim)), usual)
  expect findings.circles_counted == 2000
  expect findings.houses.size == 1 and findings.houses[0].holes.size == 11
  expect is_close(findings.houses[0].ring.circle, rim, 0)
}

test "a ring of scattered posts is reported at its best fit, and not as wide as it could be" {
  inner = ring_of(12, Circle { ..rim, radius: 4940 })
  outer = ring_of(12, Circle { ..rim, radius: 5060 })
  posts = List.filled_by(12, index => if index % 2 == 0 { inner[index] } else { outer[index] })
  houses = search(site_of(posts), usual).houses
  expect houses.size == 1 and houses[0].holes.size == 12
  expect is_close(houses[0].ring.circle, rim, 1)
}

// Most posts are as far in or out as they may be, and many rings are at an end of the range.
test "a lone ring of evenly spaced posts within 9 cm of one rim is found" (seed: u64) {
  set_time_limit(120s)
  var rng = random.new(seed)
  for size in [6, 6, 6, 6, 7, rng.between(8, 40)] {
    radius = rng.choice([2500, 7500, rng.between(2500, 7500)]) else panic("there are choices")
    start = rng.float() * tau
    posts = List.filled_by(size, index => {
      angle = start + tau * F64(index) / F64(size)
      stray = rng.choice([-89, -89, 89, 89, rng.between(-89, 89)]) else panic("there are choices")
      point_toward(zero, angle, F64(radius + stray))
    })

    // The fit's radius can be moved into the range, and off a post. No house of five is listed.
    fit = usual_shape.best_fit(posts) else panic("it's a house's size")
    if fit.radius is 2500 | 7500 and plain_count(posts, fit, 150) < 6 { continue }

    site = if rng.chance(0.5) { site_of(posts) } else { grouped_site(dug(posts, "a", "0.3")) }
    expect not search(site, usual).houses.is_empty()
  }
}

test "six posts are no house if moving their radius into the range takes it off one of them" {
  (inner, outer) =
    (ring_of(6, Circle { ..rim, radius: 2410 }), ring_of(6, Circle { ..rim, radius: 2590 }))
  site = site_of([inner[0], outer[1], inner[2], inner[3], inner[4], outer[5]])
  expect search(site, usual).houses.is_empty()
  wider = Settings { ..usual, shape: Shape { ..usual_shape, min_radius: 2490 } }
  expect search(site, wider).houses.map(house => house.holes.size) == [6]
}

test "a ring of too few holes, or of the wrong size, isn't listed" {
  expect search(site_of(ring_of(6, rim)), usual).houses.size == 1
  expect search(site_of(ring_of(5, rim)), usual).houses.is_empty()
  wrong_size = Circle { ..rim, radius: each(2000, 8000) }
  expect search(site_of(ring_of(12, wrong_size)), usual).houses.is_empty()
}

test "a site with no triangle in it has no circle" {
  size = each(0, 1, 2, 30)
  step = each(0, 400)
  findings = search(site_of(List.filled_by(size, i => Point { x: i * step, y: 0 })), usual)
  expect findings.houses.is_empty() and findings.circles_counted == 0
}

test "planted rings outrank the clutter" {
  // Seed 2 plants two rings half a meter apart, like a house and its rebuilding.
  made = sample.make(200, 3, 50_000, each(1, 2, 3))
  houses = search(Site.of(made.holes), Settings { ..usual, proposals: 20_000 }).houses
  for ring in made.rings {
    expect houses[..3].any(house => is_close(house.ring.circle, ring, 100))
  }
}

test "a fence and a cluster of pits don't outrank a house" {
  fence = List.filled_by(80, i => Point { x: rim.center.x + 9000, y: rim.center.y + 250 * i })
  pits = ring_of(20, Circle { center: Point { ..rim.center, x: rim.center.x - 9000 }, radius: 200 })
  houses = search(site_of(ring_of(9, rim) + fence + pits), usual).houses
  expect is_close(houses[0].ring.circle, rim, 1)
}

test "every proposal is shared out, and evenly" (proposals: u16, holes: u8, seed: u64) {
  dealt = share_out(proposals, Int(holes) + 1, seed)
  shares = List.filled_by(Int(holes) + 1, index => dealt.of_hole(index))
  expect shares.sum() == proposals
  expect shares.all(share => (share - shares[0]).abs() <= 1)
}

type UsersShape = Shape where it.tolerance >= 1

test "the rules hold for any shape of house" (shape: UsersShape, seed: u64) {
  var rng = random.new(seed)
  width = 3 * shape.max_radius
  clutter = List.filled_by(30, _ => Point { x: rng.below(width), y: rng.below(width) })
  site = site_of(clutter + ring_of(9, Circle { center: clutter[0], radius: shape.max_radius }))
  settings = Settings { shape, min_holes: 4, proposals: 150, top: 5, seed }
  houses = search(site, settings).houses
  expect search(site, settings).houses == houses

  holes = List.filled_by(site.size(), index => site.hole(index))
  for rank, house in houses {
    circle = house.ring.circle
    on_rim = holes.filter(hole => is_plainly_on_rim(hole.position, circle, shape.tolerance))
    expect house.holes.map(hole => hole.id).sorted() == on_rim.map(hole => hole.id).sorted()
    expect house.ring.count == on_rim.size
    expect shape.min_radius <= circle.radius <= shape.max_radius
    for better in houses[..rank] {
      expect better.ring.score >= house.ring.score
      expect 2 * house.holes.count(hole => better.holes.has(hole)) < house.holes.size
    }
  }
}

// Makes up a site of a few houses' width. Some are on a lattice, where circles tie, holes repeat
// and centers fall on half millimeters, and some are far from zero or in a corner of the map.
fn any_site(shape: Shape, edit rng: random.Rng) -> Site {
  width = rng.between(1, 6) * shape.max_radius
  step = if rng.chance(0.3) { max(width / rng.between(4, 12), 1) } else { 1 }
  west = rng.choice([0, -width / 2, 451_000_000, -999_000_000_000, 1_000_000_000_000 - width])
    else panic("there are choices")
  points = List.filled_by(rng.between(3, 70), _ => {
    Point { x: west + rng.below(width).round_down(step), y: -rng.below(width).round_down(step) }
  })

  site_of(points, rng.chance(0.2))
}

// Mostly the sizes of real houses, but also the smallest and the largest that are allowed.
fn any_shape(edit rng: random.Rng) -> Shape {
  max_radius = rng.between(2, rng.choice([30, 8000, 8000, 16_500, 40_000]) else 2)
  min_radius = rng.between(2, max_radius)
  widest = if rng.chance(0.2) { min_radius - 1 } else { min_radius / 10 }
  Shape { min_radius, max_radius, tolerance: rng.between(1, widest.clamp(1, 5000)) }
}

test "the search gives the plain search's answers" (seed: u64) {
  set_time_limit(120s)
  var rng = random.new(seed)
  shape = any_shape(edit rng)
  site = any_site(shape, edit rng)
  settings = Settings {
    shape,
    min_holes: rng.between(4, 7),
    proposals: rng.between(1, 1500),
    top: rng.between(1, 12),
    seed,
  }

  expected = plain.search(site, settings)
  expect search(site, settings) == expected
  setup = setup_for(site, settings)
  expect search_with_room(setup, settings.proposals, settings.top, rng.below(30)) == expected
}

test "the search gives the plain search's answers among small, rough rings" (seed: u64) {
  set_time_limit(120s)
  var rng = random.new(seed), points = List<Point>()
  for i in 0..4 {
    center = Point { x: 20_000 * i, y: rng.below(9000) }
    for post in ring_of(rng.between(5, 8), Circle { center, radius: rng.between(2400, 7600) }) {
      points.push(Point { x: post.x + rng.between(-140, 140), y: post.y + rng.between(-140, 140) })
    }
  }

  settings = Settings { ..usual, min_holes: rng.between(5, 7), proposals: each(150, 3000), seed }
  (site, grouped) = (site_of(points), with_any_traits(points, edit rng))
  expect search(site, settings) == plain.search(site, settings)
  expect search(grouped, settings) == plain.search_by_kind(grouped, settings)
}

test "the search gives the plain search's answers on a crowded site" {
  set_time_limit(120s)
  site = Site.of(sample.make(400, 3, 26_000, 1).holes)
  settings = Settings { ..usual, proposals: 20_000, top: each(3, 1000) }
  expect search(site, settings) == plain.search(site, settings)
}

// The clutter is a lattice, so that it's equally thick everywhere. It keeps clear of the rim.
test "a house scores about the same wherever the dig around it stops" (seed: u64) {
  set_time_limit(120s)
  var rng = random.new(seed)
  lattice = List.filled_by(43 * 43, i => (500 * (i % 43 - 21), 500 * (i / 43 - 21)))
  var strays = lattice.map(((x, y)) => Point { x: rim.center.x + x, y: rim.center.y + y })
  strays.retain(point => not is_plainly_on_rim(point, rim, 150))
  posts = ring_of(24, rim)
  uncut = score_of_rim(posts + strays)

  // Each side of the dig is a straight line that passes outside the house.
  for _ in 0..rng.between(1, 8) {
    (angle, distance) = (rng.float() * tau, F64(rng.between(5500, 8000)))
    strays.retain(point => {
      F64(point.x - rim.center.x) * angle.sin() + F64(point.y - rim.center.y) * angle.cos()
        <= distance
    })
  }

  expect score_of_rim(posts + strays).is_near(uncut, 0.5)
}

fn score_of_rim(points: [Point]) -> F64 {
  rating.rate(Grid(points, 7500), site_of(points).dig, rim, 150)?.score else panic("it's a ring")
}

// Twenty-four posts at even angles, each up to `scatter` in or out from an oval with these half
// widths.
fn any_oval(east: Int, north: Int, scatter: Int, edit rng: random.Rng) -> List<Point> {
  start = rng.float()
  List.filled_by(24, index => {
    (angle, stray) = (start + tau * F64(index) / 24.0, rng.between(-scatter, scatter))
    nearest_point(F64(east + stray) * angle.sin(), F64(north + stray) * angle.cos())
  })
}

// These two know nothing of how a repeat is told. Not every oval will do, since the better circle
// can have posts all around and still leave enough for another.
test "one ring is one house, if it's a little oval or deeper on one side" (seed: u64) {
  set_time_limit(120s)
  var rng = random.new(seed)
  (radius, bulge, deep) = (rng.between(4000, 7000), rng.between(200, 240), rng.between(8, 12))
  round = any_oval(radius, radius, 50, edit rng)
  site = each(
    site_of(any_oval(radius + bulge, radius - bulge, 0, edit rng)),
    grouped_site(dug(round[..deep], "", "0.6") + dug(round[deep..], "", "0.2")),
  )

  expect search(site, usual).houses.size == 1
}

test "a ring that's just too large is one house at most" (seed: u64) {
  set_time_limit(120s)
  var rng = random.new(seed)
  radius = each(7700, rng.between(7500, 8000))
  expect search(site_of(any_oval(radius, radius, 50, edit rng)), usual).houses.size <= 1
}

test "houses that tie are listed in the order that they were found" {
  second = Circle { ..rim, center: Point { ..rim.center, x: rim.center.x + 150_000 } }
  (first_posts, second_posts) = (ring_of(9, rim), ring_of(9, second))
  site = site_of(each(first_posts + second_posts, second_posts + first_posts))
  houses = search(site, usual).houses
  expect houses.size == 2 and not houses[0].ring.beats(houses[1].ring)
  expect houses[0].holes[0].id == "0"
}

test "a house inside a palisade comes first" {
  hut = Circle { ..rim, radius: 4000 }
  site = site_of(ring_of(8, hut) + ring_of(250, Circle { ..rim, radius: 10_000 }))
  houses = search(site, Settings { ..usual, proposals: 500_000 }).houses
  expect is_close(houses[0].ring.circle, hut, 1)
}

// Gives the points a few phases and depths, of which some are unrecorded, and names one column or
// both.
fn with_any_traits(points: [Point], edit rng: random.Rng) -> Site {
  (phases, depths) = (rng.between(1, 3), rng.between(1, 12))
  (no_phase, no_depth) = (rng.float().powi(2), rng.float().powi(2))
  holes = points.map(position => Dug {
    position,
    phase: if rng.chance(no_phase) { "" } else { "p{rng.below(phases)}" },
    depth: if rng.chance(no_depth) { "?" } else { "{rng.below(depths) - 3}e-3" },
  })

  spread = rng.choice([0, 1, 3, 6, Int.max_value()]) else panic("there are choices")
  grouped_site(holes, match rng.below(4) {
    0 => Grouping { same: "phase" }
    1 => Grouping { alike: "depth", spread }
    else => Grouping { same: "phase", alike: "depth", spread }
  })
}

test "the search by kind gives the plain search's answers, and keeps the rules" (seed: u64) {
  set_time_limit(120s)
  var rng = random.new(seed)
  shape = any_shape(edit rng)
  site = with_any_traits(any_site(shape, edit rng).positions, edit rng)
  settings = Settings {
    shape,
    min_holes: rng.between(4, 6),
    proposals: rng.between(1, 800),
    top: rng.between(1, 12),
    seed,
  }

  findings = search(site, settings)
  expect findings == plain.search_by_kind(site, settings)
  expect findings.circles_counted <= settings.proposals
  for house in findings.houses {
    (circle, own) = (house.ring.circle, house.indexes.map(index => site.traits(index)))
    numbers = own.filter_map(hole => hole.number)
    expect Set.of(own.filter_map(hole => hole.text)).size <= 1
    expect (numbers.max() else 0) - (numbers.min() else 0) <= site.grouping.spread
    expect house.indexes.sorted() == plain.own_holes(site, circle, plain.kind_of(own), shape)
    expect (house.indexes + house.other_indexes).sorted() == plain.all_of(site)
      .filter(i => is_plainly_on_rim(site.positions[i], circle, shape.tolerance))
  }
}

// The claim goes by `best_fit`, and this works the fit out for itself. Crowded ground keeps a
// circle moving for longest.
test "a house's circle is the fit of the holes that are listed for it" (seed: u64) {
  set_time_limit(120s)
  var rng = random.new(seed)
  shape = if rng.chance(0.5) { usual_shape } else { any_shape(edit rng) }
  width = 2 * shape.max_radius
  points = List.filled_by(rng.between(40, 300), _ => {
    Point { x: rng.below(width), y: rng.below(width) }
  })

  site = each(site_of(points), with_any_traits(points, edit rng))
  for house in search(site, Settings {
    shape,
    min_holes: 4,
    proposals: 800,
    top: 30,
    seed,
  }).houses {
    (center, radius) = (house.ring.circle.center, F64(house.ring.circle.radius))
    (x, y, fitted) = exact_fit(house.holes.map(hole => {
      Point { x: hole.position.x - center.x, y: hole.position.y - center.y }
    }))

    in_range = fitted.clamp(F64(shape.min_radius), F64(shape.max_radius))
    expect x.is_near(0.0, 0.501) and y.is_near(0.0, 0.501) and in_range.is_near(radius, 0.501)
    expect fitted.is_near(radius, F64(shape.tolerance) + 0.501)
  }
}

// This tries every kind on the one circle, and knows nothing of which ones the search seeks.
test "a lone rim's first house is the best of every kind that it could have" (seed: u64) {
  set_time_limit(120s)
  var rng = random.new(seed)
  site = with_any_traits(ring_of(rng.between(6, 14), rim), edit rng)
  traits = plain.all_of(site).map(index => site.traits(index))
  var best = 0.0
  for first in traits {
    for second in traits {
      kind = Kind { text: first.text, least: second.number }
      ring = plain.rate_as(site, rim, kind, usual_shape) else continue
      if ring.count >= usual.min_holes { best = max(best, ring.score) }
    }
  }

  houses = search(site, Settings { ..usual, proposals: 600 }).houses
  expect (houses.first()?.ring.score else 0.0).is_near(best, 0.01)
}

test "a house is found though no hole has both of its cells recorded" {
  posts = ring_of(6, rim)
  site = grouped_site(dug(posts[..3], "a", "") + dug(posts[3..], "", "0.3"))
  expect search(site, usual).houses.map(house => house.holes.size) == [6]
}

test "columns that tell no holes apart change nothing" {
  points = sample.make(200, 3, 30_000, 1).holes.map(hole => hole.position)
  grouped = search(grouped_site(dug(points, each("", "a"), each("", "0.3"))), usual)
  expect grouped.houses.map(house => (house.ring.circle, house.ring.score, house.holes))
    == search(site_of(points), usual).houses
      .map(house => (house.ring.circle, house.ring.score, house.holes))
}

test "a house isn't hidden by a crowd of holes that don't fit it" {
  (phase, depth) = each(("b", "0.3"), ("a", "0.401"), ("a", "0.1"))
  crowd =
    ring_of(150, Circle { ..rim, radius: 4400 }) + ring_of(150, Circle { ..rim, radius: 5600 })
  site = grouped_site(dug(ring_of(7, rim), "a", "0.3") + dug(crowd, phase, depth))
  expect search(site, usual).houses.any(house => house.indexes.sorted() == [0, 1, 2, 3, 4, 5, 6])
}

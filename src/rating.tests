import ./helpers { ring_of, whole_map, zero }

const rim = Circle { center: zero, radius: 5000 }

fn rated(take points: List<Point>) -> Ring? { rate(Grid(points, 10_000), whole_map(), rim, 150) }
fn score_of(take points: List<Point>) -> F64 { rated(points)?.score else panic("it's a ring") }

test "the chance of filling sectors is a binomial tail" {
  even_odds = 2.0.ln()
  expect chance_of_filling(3, 4, even_odds).is_near(5.0 / 16.0, 1e-12)
  expect chance_of_filling(0, 21, 0.3).is_near(1.0, 1e-12)
}

test "a lone ring of four scores what it does by hand" {
  // Any of the 21 other sectors may hold the fourth post, and the tightest band is 75 mm.
  mean = 4.0 * 75.5 / 5000.0 / 24.0
  expect score_of(ring_of(4, rim)).is_near(-(1.0 - (-21.0 * mean).exp()).log10(), 1e-9)
}

test "more posts score higher" {
  posts = each(4..24)
  expect score_of(ring_of(posts + 1, rim)) > score_of(ring_of(posts, rim))
}

test "a tight ring scores higher than one that needs all of the tolerance" {
  loose = ring_of(12, Circle { ..rim, radius: 5140 })
  fair = ring_of(12, Circle { ..rim, radius: 5100 })
  expect score_of(loose) < score_of(fair) < score_of(ring_of(12, rim))
}

test "the same ring scores lower on crowded ground" {
  clutter = ring_of(40, Circle { center: zero, radius: 8000 })
  expect score_of(ring_of(12, rim) + clutter) < score_of(ring_of(12, rim))
}

test "in a tiny dig, a stray counts as four holes, and a post still as one" {
  posts = ring_of(12, Circle { ..rim, radius: 4990 })
  ring = rate(Grid(posts + [zero], 10_000), Dig(posts), rim, 150) else panic("it's a ring")
  expect ring.score.is_near(score_of(posts + List.filled(4, zero)), 1e-9)
}

test "many holes in one short arc count for less than a few all around" {
  arc = ring_of(120, rim)
  expect rated(copy arc[..15]) is none
  expect score_of(copy arc[..30]) < score_of(ring_of(8, rim))
}

test "ground that's solid with holes scores nothing" {
  expect score_of(ring_of(30, rim) + List.filled(60_000, zero)) == 0.0
}

test "bearings run clockwise from north" {
  expect [(0, 9), (9, 0), (0, -9), (-9, 0)].map(((x, y)) => bearing(zero, Point { x, y }))
    == [0.0, 0.25, 0.5, 0.75]
  expect sector_of(zero, Point { x: -1, y: 45_000 }) == 23
}

test "a tie in score goes to the higher count, and then to the closer fit" {
  ring = Ring { circle: rim, count: 9, score: 5.0, misfit: 30.0 }
  expect Ring { ..ring, score: 5.1, count: 8, misfit: 40.0 }.beats(ring)
  expect Ring { ..ring, count: 10, misfit: 40.0 }.beats(ring)
  expect Ring { ..ring, misfit: 20.0 }.beats(ring)
  expect not ring.beats(ring)
}

import ./helpers { ring_of, usual_shape, zero }

const rim = Circle { center: zero, radius: 5000 }

// This has the first four of six posts on its rim, and misses the other two by 20 cm.
const part = Circle { center: zero, radius: 5100 }

fn posts() -> List<Point> {
  (outer, inner) = (ring_of(6, part), ring_of(6, Circle { ..rim, radius: 4900 }))
  [outer[0], outer[1], outer[3], outer[4], inner[2], inner[5]]
}

test "a circle with too few holes gives way to the fit of all those around it" {
  expect whole_ring(part, posts(), usual_shape, each(5, 6)) == usual_shape.best_fit(posts())
}

test "a circle stays if it's a house already, or if the holes around it wouldn't be one" {
  expect whole_ring(part, posts(), usual_shape, each(4, 7)) is none
  expect whole_ring(part, posts()[..5] + [rim.center], usual_shape, 6) is none
}

import ./helpers { at, is_plainly_on_rim, ring_of, usual_shape }

fn radius_found(radius: Radius) -> Radius? {
  usual_shape.circle_through(at(radius, 0), at(0, radius), at(-radius, 0))?.radius
}

test "three points give their circle, even far out on a national grid" {
  (x, y) = each((0, 0), (451_000_001, 6_123_456_789))
  expect usual_shape.circle_through(at(x + 3000, y + 4000), at(x - 5000, y), at(x + 4000, y - 3000))
    == Circle { center: at(x, y), radius: 5000 }
}

test "a radius just outside the range is moved into it, and any other is rejected" {
  expect radius_found(2349) is none
  expect radius_found(2350) == 2500
  expect radius_found(7650) == 7500
  expect radius_found(7651) is none
}

test "straight, nearly straight and repeated points give no circle" {
  expect usual_shape.circle_through(at(0, 0), at(1000, 1000), at(3000, 3000)) is none
  expect usual_shape.circle_through(at(0, 0), at(0, 0), at(5000, 0)) is none
  expect usual_shape.circle_through(at(7, 7), at(7, 7), at(7, 7)) is none
  expect usual_shape.circle_through(at(-1000, 0), at(0, 150), at(1000, 0)) is none
  expect usual_shape.circle_through(at(-1000, 0), at(0, 151), at(1000, 0)) is not none
}

test "a center that's off the map gives no circle" {
  edge = 1_000_000_000_000
  expect usual_shape.circle_through(at(edge, 4000), at(edge - 2000, 0), at(edge, -4000)) is none
}

type Near = Int where -8 <= it <= 8

test "a circle passes by the points that it was drawn through" (places: [(Near, Near); 3]) {
  points = places.map(place => at(place.0 * 997, place.1 * 991))
  circle = usual_shape.circle_through(points[0], points[1], points[2]) else return
  is_moved = circle.radius == 2500 or circle.radius == 7500
  expect points.all(point => is_plainly_on_rim(point, circle, if is_moved { 152 } else { 2 }))
}

test "the best fit recovers a circle from any part of it" {
  circle = Circle { center: at(451_000_001, -6_123_456_789), radius: 6000 }
  fitted =
    usual_shape.best_fit(ring_of(12, circle)[..each(5..=12)]) else panic("they're on a circle")
  expect fitted.center.squared_distance(circle.center) <= 2 and (fitted.radius - 6000).abs() <= 1
}

test "points in a line, in one place or on too large a circle have no best fit" {
  expect usual_shape.best_fit(List.filled_by(each(0..6), i => at(700 * i, 300 * i))) is none
  expect usual_shape.best_fit(List.filled(5, at(1, 2))) is none
  expect usual_shape.best_fit(ring_of(9, Circle { center: at(0, 0), radius: 7700 })) is none
}

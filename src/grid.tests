import ./helpers { zero }

// Small numbers put many points on the edges of cells, and exactly at the reach.
type Near = Int where -12 <= it <= 12
type Short = Int where 1 <= it <= 13

test "a lookup finds just the points that a scan of them all does, in grid order" (
  places: List<(Near, Near)>,
  x: Near,
  y: Near,
  reach: Short,
  cell_size: Short,
) {
  grid = Grid(places.map(place => Point { x: place.0, y: place.1 }), cell_size)
  var expected = List<Size>()
  for index, place in places {
    if (place.0 - x).pow(2) + (place.1 - y).pow(2) <= reach.pow(2) { expected.push(index) }
  }

  expected.sort_by(i => (places[i].0.floor_div(cell_size), places[i].1.floor_div(cell_size)))
  expect grid.indexes_within(Point { x, y }, reach) == expected
}

test "an area's points include those on its edges" (places: List<(Near, Near)>, sides: [Near; 4]) {
  grid = Grid(places.map(place => Point { x: place.0, y: place.1 }), 5)
  (west, east, south, north) = (sides[0], sides[1], sides[2], sides[3])
  expect grid.points_in(Area { west, east, south, north })
    == grid.points.filter(point => west <= point.x <= east and south <= point.y <= north)
}

test "a lookup works in the corner of the map" {
  corner = Point { x: -1_000_000_000_000, y: 1_000_000_000_000 }
  expect Grid([zero, corner], 7000).points_within(corner, 20_000) == [corner]
}

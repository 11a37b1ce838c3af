import ./geometry { Point }

type Near = Int where -40 <= it <= 40

test "every hole is in just one plot, and no plot is wide" (places: List<(Near, Near)>) {
  grid = Grid(places.map(place => Point { x: place.0, y: place.1 }), 3)
  plots = divide(grid)
  expect plots.flatten().sorted() == List.filled_by(places.size, place => Size(place))
  for plot in plots {
    first = grid.points[plot[0]]
    for place in plot {
      expect (grid.points[place].x - first.x).abs() < 18
        and (grid.points[place].y - first.y).abs() < 18
    }
  }
}

test "holes in one spot are shared among plots that get smaller" {
  sizes = divide(Grid(List.filled(1000, Point { x: 5, y: 5 }), 3)).map(plot => plot.size)
  expect sizes[0] == 100 and sizes.reversed().is_sorted()
}

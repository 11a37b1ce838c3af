part of grid

spec fn cell_of(coordinate: Int, cell_size: CellSize) -> Int { coordinate.floor_div(cell_size) }

spec fn Grid.column_at(self, place: Int) -> Int {
  require 0 <= place < @points.size

  cell_of(@points[place].x, @cell_size)
}

spec fn may_precede(a: Point, b: Point, cell_size: CellSize) -> Bool {
  (column, other_column) = (cell_of(a.x, cell_size), cell_of(b.x, cell_size))
  column < other_column
    or (column == other_column and cell_of(a.y, cell_size) <= cell_of(b.y, cell_size))
}

spec fn is_in_grid_order(points: [Point], cell_size: CellSize) -> Bool {
  every j in 0..points.size {
    every i in 0..j { may_precede(points[i], points[j], cell_size) }
  }
}

// Each entry has just its column's points, and the first `done` points are the ones with entries.
spec fn are_columns_of(columns: Columns, points: [Point], cell_size: CellSize, done: Int) -> Bool {
  (every i, point in points { columns.has(cell_of(point.x, cell_size)) == (i < done) })
    and every column, run in columns {
      run.0 <= run.1 <= points.size and every i, point in points {
        (cell_of(point.x, cell_size) == column) == (run.0 <= i < run.1)
      }
    }
}

proof fn are_before_edge(points: [Point], cell: Int, cell_size: CellSize) {
  claim every point in points {
    (point.x < cell * cell_size) == (cell_of(point.x, cell_size) < cell)
  }

  claim every point in points {
    (point.y < cell * cell_size) == (cell_of(point.y, cell_size) < cell)
  }
}

proof fn reordering_keeps_points(given: [Point], indexes: [Size], points: [Point]) {
  require is_permutation(indexes, range_list(0, given.size)), points.size == indexes.size
  require every place, index in indexes { given.get(index) == points[place] }
  claim is_permutation(points, given)

  other = Point { x: 0, y: 0 }
  prove points == indexes.map(index => given.get(index) else other)
  prove given == range_list(0, given.size).map(index => given.get(index) else other)
}

proof fn places_give_indexes(grid: Grid, test: fn(Point) -> Bool) {
  spec size = grid.points.size
  claim is_permutation(
    range_list(0, size).filter(place => test(grid.points[place])).map(place => grid.indexes[place]),
    range_list(0, grid.given.size).filter(index => test(grid.given[index])),
  )

  filter_by_index(grid.indexes, index => grid.given.get(index) is some(point) and test(point))
  permutation_filter(
    grid.indexes,
    range_list(0, grid.given.size),
    index => grid.given.get(index) is some(point) and test(point),
  )
  prove range_list(0, size).filter(place => test(grid.points[place])) == range_list(0, size)
    .filter(place => grid.given.get(grid.indexes[place]) is some(point) and test(point))
  prove range_list(0, grid.given.size).filter(index => test(grid.given[index]))
    == range_list(0, grid.given.size)
      .filter(index => grid.given.get(index) is some(point) and test(point))
}

// A test that only passes inside the area needs no other places than those near it.
pub proof fn near_places_suffice(grid: Grid, places: [Size], area: Area, test: fn(Point) -> Bool) {
  spec points = grid.points

  require grid.are_places_for(places, area),
    every point in points { not test(point) or area.has(point) }

  claim places.filter(place => test(points[place]))
    == range_list(0, points.size).filter(place => test(points[place]))
  claim places.count(place => test(points[place])) == grid.given.count(test)

  passing = places.filter(place => test(points[place]))
  rising_is_filter(passing, points.size, place => 0 <= place < points.size and test(points[place]))
  filter_by_index(points, test)
}

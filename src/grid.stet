// An index of a site's points by square cells, so that a search needn't look at distant ones.
//
// The points are kept in grid order: by column of cells, then by row, and then as they were given.
// Lookups return them in that order, and a seed's triples depend on it.
part proofs/grid

import ./geometry { Point, is_within }
import ./lists { filter_by_index, is_rising, rising_is_filter }

pub type CellSize = Int where it >= 1

// The farthest that a lookup may reach: a kilometer, which is far beyond any house.
pub type Reach = Int where 0 <= it <= 1_000_000

// A rectangle that includes its edges.
pub data Area { west: Int, east: Int, south: Int, north: Int }

pub fn Area.at(point: Point) -> Area {
  Area { west: point.x, east: point.x, south: point.y, north: point.y }
}

pub fn Area.with_point(self, point: Point) -> Area {
  Area {
    west: min(@west, point.x),
    east: max(@east, point.x),
    south: min(@south, point.y),
    north: max(@north, point.y),
  }
}

pub fn Area.has(self, point: Point) -> Bool {
  @west <= point.x <= @east and @south <= point.y <= @north
}

pub fn Area.widened(self, margin: Int) -> Area {
  Area {
    west: @west - margin,
    east: @east + margin,
    south: @south - margin,
    north: @north + margin,
  }
}

pub type Grid {
  pub readonly given: ProofOnly<List<Point>>,
  pub readonly points: List<Point>,  // in grid order
  pub readonly indexes: List<Size>,  // where each of them was in the list that was given
  pub readonly cell_size: CellSize,
  columns: Columns,
}
  // The grid has each point that it was given just once, and knows where it came from.
  claim is_permutation(@points, @given)
  claim is_permutation(@indexes, range_list(0, @given.size))
  claim @indexes.size == @points.size
  claim every place, index in @indexes { @given.get(index) == @points[place] }
  claim is_in_grid_order(@points, @cell_size)
  claim are_columns_of(@columns, @points, @cell_size, @points.size)

// Where each column's points start and end.
type Columns = Map<Int, (Size, Size)>

pub fn Grid.new(given: [Point], cell_size: CellSize) -> Grid {
  claim result.given == given and result.cell_size == cell_size
  claim terminates

  indexes = grid_order(given, cell_size)
  points = indexes.map(index => given[index])
  proof reordering_keeps_points(given, indexes, points)
  columns = find_columns(points, cell_size)
  Grid { given: proof_only(given), points, indexes, cell_size, columns }
}

fn grid_order(given: [Point], cell_size: CellSize) -> List<Size> {
  claim is_permutation(result, range_list(0, given.size))
  claim every index in result { index < given.size }
  claim every j in 0..result.size {
    every i in 0..j { may_precede(given[result[i]], given[result[j]], cell_size) }
  }

  var indexes: List<Size> = List.filled_by(given.size, index => index)
  prove indexes == range_list(0, given.size)
  indexes.sort_by_int(index => given[index].y.floor_div(cell_size))
  indexes.sort_by_int(index => given[index].x.floor_div(cell_size))
  indexes
}

fn find_columns(points: [Point], cell_size: CellSize) -> Columns {
  proved require is_in_grid_order(points, cell_size)
  claim are_columns_of(result, points, cell_size, points.size)

  var columns = Map<Int, (Size, Size)>(), start: Size = 0
  while start < points.size {
    invariant start <= points.size and are_columns_of(columns, points, cell_size, start)
    decreases points.size - start

    column = points[start].x.floor_div(cell_size)
    proof are_before_edge(points, column + 1, cell_size)
    end = start + points[start..].partition_point(point => point.x < (column + 1) * cell_size)
    prove every i in 0..points.size {
      (cell_of(points[i].x, cell_size) == column) == (start <= i < end)
    }

    columns[column] = (start, end)
    start = end
  }

  columns
}

// Returns the place in `points` of each point whose cell touches the area, once and in order.
pub fn Grid.places_near(self, area: Area) -> List<Size> {
  claim @are_places_for(result, area)

  var found = List<Size>()
  for column in area.west.floor_div(@cell_size)..area.east.floor_div(@cell_size) + 1 {
    invariant is_rising(found)
    invariant every place in 0..@points.size {
      if area.has(@points[place]) and @column_at(place) < column { found.has(place) }
    }

    (first, end) = @run_in(column, area)
    found.reserve(end - first)
    for next in first..end {
      invariant is_rising(found)
      invariant every place in found {
        place < @points.size and (@column_at(place) < column or first <= place < next)
      }

      invariant every place in 0..@points.size {
        if area.has(@points[place]) and (@column_at(place) < column or first <= place < next) {
          found.has(place)
        }
      }

      found.push(next)
    }
  }

  found
}

// The places are in order, and include that of each point in the area.
pub spec fn Grid.are_places_for(self, places: [Size], area: Area) -> Bool {
  is_rising(places)
    and (every place in places { place < @points.size })
    and every place, point in @points { not area.has(point) or places.has(place) }
}

// Returns the place of each point that passes the test, which no point outside the area may pass.
inline fn Grid.places_where(self, area: Area, test: fn(Point) -> Bool) -> List<Size> {
  proved require every point in @points { not test(point) or area.has(point) }
  claim result == range_list(0, @points.size).filter(place => test(@points[place]))

  var places = @places_near(area)
  proof near_places_suffice(self, places, area, test)
  places.retain(place => test(@points[place]))
  places
}

// Returns a range of places in one column, which has all of that column's points in the area.
fn Grid.run_in(self, column: Int, area: Area) -> (Size, Size) {
  claim result.0 <= result.1 <= @points.size
  claim every place in result.0..result.1 { @column_at(place) == column }
  claim every place in 0..@points.size {
    if @column_at(place) == column and area.has(@points[place]) { result.0 <= place < result.1 }
  }

  (start, end) = @columns.get(column) else return (0, 0)
  first = start + count_below(@points[start..end], area.south.floor_div(@cell_size), @cell_size)
  last = first + count_below(@points[first..end], area.north.floor_div(@cell_size) + 1, @cell_size)

  (first, last)
}

// Returns how many of a column's points are south of a row of cells.
inline fn count_below(points: [Point], row: Int, cell_size: CellSize) -> Size {
  proved require every j in 0..points.size {
    every i in 0..j {
      cell_of(points[i].y, cell_size) <= cell_of(points[j].y, cell_size)
    }
  }

  claim result <= points.size
  claim every i, point in points { (cell_of(point.y, cell_size) < row) == (i < result) }

  proof are_before_edge(points, row, cell_size)
  count = points.partition_point(point => point.y < row * cell_size)
  prove if count < points.size { cell_of(points[count].y, cell_size) >= row }
  count
}

// Returns each point that's in the area, once and in grid order.
pub fn Grid.points_in(self, area: Area) -> List<Point> {
  claim result == @points.filter(point => area.has(point))

  proof filter_by_index(@points, point => area.has(point))
  @places_where(area, point => area.has(point)).map(place => @points[place])
}

fn Grid.places_within(self, center: Point, reach: Reach) -> List<Size> {
  claim result
    == range_list(0, @points.size).filter(place => is_within(@points[place], center, reach))

  square = Area.at(center).widened(reach)

  @places_where(square, point => center.squared_distance(point) <= reach * reach)
}

// Returns the given index of each point that's at most `reach` from `center`.
pub fn Grid.indexes_within(self, center: Point, reach: Reach) -> List<Size> {
  claim is_permutation(
    result,
    range_list(0, @given.size).filter(index => is_within(@given[index], center, reach)),
  )

  proof places_give_indexes(self, point => is_within(point, center, reach))
  @places_within(center, reach).map(place => @indexes[place])
}

pub fn Grid.points_within(self, center: Point, reach: Reach) -> List<Point> {
  claim result == @points.filter(point => is_within(point, center, reach))

  proof filter_by_index(@points, point => is_within(point, center, reach))
  @places_within(center, reach).map(place => @points[place])
}

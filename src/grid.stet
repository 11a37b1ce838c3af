// An index of a site's points by square cells, so that a search needn't look at distant ones.
//
// The points are kept in grid order: by column of cells, then by row, and then as they were given.
// Lookups return them in that order, and a seed's triples depend on it.
import ./geometry { Point }

pub type CellSize = Int where it >= 1

// The farthest that a lookup may reach: a kilometer, which is far beyond any house.
pub type Reach = Int where 0 <= it <= 1_000_000

// A rectangle that includes its edges.
pub data Area { west: Int, east: Int, south: Int, north: Int }

pub fn Area.at(point: Point) -> Area {
  Area { west: point.x, east: point.x, south: point.y, north: point.y }
}

pub fn Area.with_point(self, point: Point) -> Area {
  Area {
    west: min(@west, point.x),
    east: max(@east, point.x),
    south: min(@south, point.y),
    north: max(@north, point.y),
  }
}

pub fn Area.has(self, point: Point) -> Bool {
  @west <= point.x <= @east and @south <= point.y <= @north
}

pub fn Area.widened(self, margin: Int) -> Area {
  Area {
    west: @west - margin,
    east: @east + margin,
    south: @south - margin,
    north: @north + margin,
  }
}

pub type Grid {
  pub readonly points: List<Point>,  // in grid order
  pub readonly indexes: List<Size>,  // where each of them was in the list that was given
  pub readonly cell_size: CellSize,
  columns: Map<Int, (Size, Size)>,  // where each column's points start and end
}

pub fn Grid.new(given: [Point], cell_size: CellSize) -> Grid {
  var indexes: List<Size> = List.filled_by(given.size, index => index)
  indexes.sort_by_int(index => given[index].y.floor_div(cell_size))
  indexes.sort_by_int(index => given[index].x.floor_div(cell_size))
  points = indexes.map(index => given[index])

  var columns = Map<Int, (Size, Size)>(), start: Size = 0
  while start < points.size {
    column = points[start].x.floor_div(cell_size)
    end = start + points[start..].partition_point(point => point.x < (column + 1) * cell_size)
    columns[column] = (start, end)
    start = end
  }

  Grid { points, indexes, cell_size, columns }
}

// Visits the place in `points` of each point whose cell touches the area.
pub inline fn Grid.each_near(self, area: Area, visit: fn(Size)) {
  bottom = @cell_of(area.south) * @cell_size
  top = (@cell_of(area.north) + 1) * @cell_size
  for column in @cell_of(area.west)..=@cell_of(area.east) {
    (start, end) = @columns.get(column) else continue
    first = start + @points[start..end].partition_point(point => point.y < bottom)
    for place in first..end {
      if @points[place].y >= top { break }
      visit(place)
    }
  }
}

inline fn Grid.each_within(self, center: Point, reach: Reach, visit: fn(Size)) {
  @each_near(Area.at(center).widened(reach), place => {
    if center.squared_distance(@points[place]) <= reach * reach { visit(place) }
  })
}

// Returns the given index of each point that's at most `reach` from `center`.
pub fn Grid.indexes_within(self, center: Point, reach: Reach) -> List<Size> {
  var found = List<Size>()
  @each_within(center, reach, place => found.push(@indexes[place]))
  found
}

pub fn Grid.points_within(self, center: Point, reach: Reach) -> List<Point> {
  var found = List<Point>()
  @each_within(center, reach, place => found.push(@points[place]))
  found
}

fn Grid.cell_of(self, coordinate: Int) -> Int { coordinate.floor_div(@cell_size) }

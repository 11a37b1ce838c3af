// An index of a site's points by square cells, so that a search needn't look at distant ones.
import ./geometry { Point }

pub type CellSize = Int where it >= 1

// The farthest that a lookup may reach: a kilometer, which is far beyond any house.
pub type Reach = Int where 0 <= it <= 1_000_000

pub type Grid {
  pub readonly points: List<Point>,
  cell_size: CellSize,
  cells: Map<(Int, Int), List<Size>>,
}

pub fn Grid.new(take points: List<Point>, cell_size: CellSize) -> Grid {
  var cells = Map<(Int, Int), List<Size>>()
  for index, point in points {
    cell = (point.x.floor_div(cell_size), point.y.floor_div(cell_size))
    cells.get_or_insert(cell, []).push(index)
  }

  Grid { points, cell_size, cells }
}

// Returns the index of each point that's at most `reach` from `center`.
pub fn Grid.indexes_within(self, center: Point, reach: Reach) -> List<Size> {
  var found = List<Size>()
  for column in @cell_of(center.x - reach)..=@cell_of(center.x + reach) {
    for row in @cell_of(center.y - reach)..=@cell_of(center.y + reach) {
      indexes = @cells.get((column, row)) else continue
      for index in indexes {
        if center.squared_distance(@points[index]) <= reach * reach { found.push(index) }
      }
    }
  }

  found
}

pub fn Grid.points_within(self, center: Point, reach: Reach) -> List<Point> {
  @indexes_within(center, reach).map(index => @points[index])
}

fn Grid.cell_of(self, coordinate: Int) -> Int { coordinate.floor_div(@cell_size) }

// The holes in and around a plot, measured from its corner so that they fit 32-bit lanes.
import masks
import ./geometry { Point }
import ./grid { Area, CellSize, Grid }
import ./rows {
  Local, Pair, dot, first_lanes, is_in_span, lanes, max_apart, pair, push_chosen, row_at,
}

// A distance that's short enough for a pair to hold.
pub type PairReach = i32 where 0 <= it < max_apart

pub type Ground {
  pub readonly site: ProofOnly<List<Point>>,
  pub readonly area: ProofOnly<Area>,
  pub readonly points: ProofOnly<List<Point>>,
  pub readonly corner: Point,
  pub readonly size: Size,
  pub readonly xs: List<Local>,  // in grid order, with a spare row at the end
  pub readonly ys: List<Local>,
  columns: Cells,
  rows: Cells,
  starts: List<Size>,  // where each cell's holes start, and where the last one's end
}
  // It has each of the site's holes that's in the area just once, at its true offset.
  claim is_permutation(@points, @site.filter(point => @area.has(point)))
  claim @points.size == @size and @size <= @xs.size and @size <= @ys.size
  claim every i, point in @points {
    @xs[i] == point.x - @corner.x and @ys[i] == point.y - @corner.y
  }

// The grid's cells along one side of the ground.
data Cells { start: Int, size: CellSize, count: Size }

// `origin` is the corner's coordinate, and the ground runs from `low` to `high`.
fn Cells.new(origin: Int, low: Int, high: Int, size: CellSize) -> Cells {
  first = low.floor_div(size)
  Cells { start: first * size - origin, size, count: high.floor_div(size) - first + 1 }
}

// Returns the cell that has a coordinate, or the nearest one.
inline fn Cells.at(self, local: Int) -> Int { min(max(local - @start, 0) / @size, @count - 1) }

// Takes in the holes that are in the area.
pub fn Ground.new(grid: Grid, corner: Point, area: Area) -> Ground {
  claim result.site == grid.given and result.corner == corner and result.area == area

  columns = Cells(corner.x, area.west, area.east, grid.cell_size)
  rows = Cells(corner.y, area.south, area.north, grid.cell_size)
  var xs = List<Local>(), ys = List<Local>(), starts = List<Size>()
  points = grid.points_in(area)
  for done, point in points {
    invariant xs.size == done and ys.size == done

    (x, y) = (Local(point.x - corner.x), Local(point.y - corner.y))
    starts.grow_to(columns.at(x) * rows.count + rows.at(y) + 1, xs.size)
    xs.push(x)
    ys.push(y)
  }

  size = xs.size
  starts.grow_to(columns.count * rows.count + 1, size)
  xs.grow_by(lanes, 0)
  ys.grow_by(lanes, 0)
  Ground {
    site: grid.given,
    area: proof_only(area),
    points: proof_only(points),
    corner,
    size,
    xs,
    ys,
    columns,
    rows,
    starts,
  }
}

pub fn Ground.local(self, point: Point) -> (Local, Local) {
  (Local(point.x - @corner.x), Local(point.y - @corner.y))
}

pub fn Ground.point(self, x: Local, y: Local) -> Point {
  Point { x: @corner.x + x, y: @corner.y + y }
}

// Returns the holes per square millimeter, as if they were spread over at least `side` each way.
pub fn Ground.density(self, side: Int) -> F64 {
  F64(@size) / F64(max(spread(@xs[..@size]), side)) / F64(max(spread(@ys[..@size]), side))
}

fn spread(coordinates: [Local]) -> Int { (coordinates.max() else 0) - (coordinates.min() else 0) }

// Writes the offset of each hole that's from `inner` to `outer` away from (x, y), in grid order,
// and returns their number. `offsets` needs room for a row more than that.
pub simd fn Ground.gather(
  self,
  x: Local,
  y: Local,
  inner: PairReach,
  outer: PairReach,
  edit offsets: [Pair],
) -> Size {
  require inner <= outer

  (low, high) = (u32(inner * inner), u32(outer * outer))
  (south, north) = (@rows.at(y - outer), @rows.at(y + outer))
  var size: Size = 0
  for column in @columns.at(x - outer)..=@columns.at(x + outer) {
    end = @starts[column * @rows.count + north + 1]
    for at in @starts[column * @rows.count + south]..end by lanes {
      (xs, ys) = (row_at(@xs, at), row_at(@ys, at))
      var row = [Pair(0); lanes]
      for k in 0..lanes {
        // A hole that's too far for a pair stays out of reach.
        row[k] = pair((xs[k] - x).clamp(-32_768, max_apart), (ys[k] - y).clamp(-32_768, max_apart))
      }

      within = first_lanes(min(end - at, lanes))
        & masks.bitmask_x16(k => is_in_span(u32.wrap(dot(row[k], row[k])), low, high - low))
      push_chosen(row, within, edit offsets[size..])
      size += within.count_ones()
    }
  }

  size
}

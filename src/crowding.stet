// Says quickly how many holes a disc has at least, from a table of running totals.
import masks { Lane16 }
import ./geometry { surroundings_in_radii }
import ./grid { Area, Grid }
import ./rows { lanes }
import ./triples { Circles }

// A plot is four times the largest radius across, and its table has 16 cells for each.
type Side = Int where 0 <= it < 1000

pub type Crowding {
  margin: F32,  // how far the table starts west and south of the corner
  cell_size: F32,
  columns: Side,
  rows: Side,
  sides: [[u32; lanes]; 4 * steps] = [[0; lanes]; 4 * steps],

  // How many holes are southwest of each corner of a cell. These wrap around, which can only make a
  // count too low.
  totals: List<u16>,
}

// Covers the discs of up to `largest` in radius whose centers are in the area.
pub fn Crowding.new(grid: Grid, centers: Area, largest: Int) -> Crowding {
  area = centers.widened(largest)
  cell_size = largest / 32 + 1
  columns = (area.east - area.west) / cell_size + 1
  rows = (area.north - area.south) / cell_size + 1
  stride = rows + 1
  var totals = List.filled((columns + 1) * stride, u16(0))
  for point in grid.points_in(area) {
    (column, row) =
      (u32(point.x - area.west) / u32(cell_size), u32(point.y - area.south) / u32(cell_size))
    totals[(Int(column) + 1) * stride + row + 1] +%= 1
  }

  for column in 1..=columns {
    add_up(
      totals[(column - 1) * stride..column * stride],
      edit totals[column * stride..(column + 1) * stride],
    )
  }

  Crowding { margin: F32(largest), cell_size: F32(cell_size), columns, rows, totals }
}

fn add_up(before: [u16], edit column: [u16]) {
  require before.size == column.size

  var running: u16 = 0
  for row, edit total in column {
    running +%= total
    total = before[row] +% running
  }
}

// Four rectangles with their corners on a circle cover 88% of it. These are their half widths for a
// radius of 1, and in the other order, their half heights.
const steps = 4
const extents: [F32; steps] = [0.9326, 0.7948, 0.6067, 0.3606]

// For each circle, counts some of the holes in its surroundings. Its center is measured from the
// southwest corner of the centers' area, and the count is junk if it's outside that.
pub inline fn Crowding.at_least(edit self, circles: Circles, edit counts: [u16; lanes]) {
  for step in 0..steps {
    var wests = [u32(0); lanes]
    var easts = [u32(0); lanes]
    var souths = [u32(0); lanes]
    var norths = [u32(0); lanes]
    for k in 0..lanes {
      // A small disc gets no rectangles, since one might have no whole cell across it.
      radius = F32(surroundings_in_radii * circles.radii[k])
      is_large = radius >= 4.0 * @cell_size
      (west, east) = @cells_within(F32(circles.xs[k]), extents[step] * radius, @columns)
      (south, north) = @cells_within(F32(circles.ys[k]), extents[steps - 1 - step] * radius, @rows)
      easts[k] = east * u32(@rows + 1)
      wests[k] = if is_large { west * u32(@rows + 1) } else { easts[k] }
      (souths[k], norths[k]) = (south, north)
    }

    (@sides[4 * step], @sides[4 * step + 1]) = (wests, easts)
    (@sides[4 * step + 2], @sides[4 * step + 3]) = (souths, norths)
  }

  for k, edit count in counts[..circles.size] {
    // Each rectangle adds what's north and south of the one before it.
    count = 0
    for step in 0..steps {
      count +%= @in_rectangle(k, step, step)
      if step > 0 { count -%= @in_rectangle(k, step, step - 1) }
    }
  }
}

// Returns the range of whole cells that are within `extent` of `center`, and in the table.
inline fn Crowding.cells_within(self, center: F32, extent: F32, cells: Side) -> (u32, u32) {
  cells_per_unit = 1.0 / @cell_size
  first = (center + @margin - extent).mul_add(cells_per_unit, 1.001)  // 0.001 allows for rounding.
  end = (center + @margin + extent).mul_add(cells_per_unit, -0.001)
  (u32(first.to_int_clamped(0, cells)), u32(end.to_int_clamped(0, cells)))
}

// Counts the holes in a rectangle that has one step's width and another's height.
inline fn Crowding.in_rectangle(self, lane: Lane16, wide_as: Int, tall_as: Int) -> u16 {
  (west, east) = (Int(@sides[4 * wide_as][lane]), Int(@sides[4 * wide_as + 1][lane]))
  (south, north) = (Int(@sides[4 * tall_as + 2][lane]), Int(@sides[4 * tall_as + 3][lane]))
  @totals[east + north] -% @totals[west + north] -% @totals[east + south] +% @totals[west + south]
}

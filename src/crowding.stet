// Says quickly how many holes a disc has at least, from a table of running totals.
import ./grid { Area, Grid }
import ./rows { lanes }

pub type Crowding {
  margin: i32,  // how far the table starts west and south of the corner
  cell_size: i32,
  rows: i32,

  // How many holes are southwest of each corner of a cell. These wrap around, which can only make a
  // count too low.
  totals: List<u16>,
}

// Covers the discs of up to `largest` in radius whose centers are in the area.
pub fn Crowding.new(grid: Grid, centers: Area, largest: Int) -> Crowding {
  area = centers.widened(largest)
  cell_size = largest / 32 + 1
  columns = (area.east - area.west) / cell_size + 1
  rows = (area.north - area.south) / cell_size + 1
  stride = rows + 1
  var totals = List.filled((columns + 1) * stride, u16(0))
  grid.each_near(area, place => {
    point = grid.points[place]
    if area.has(point) {
      (column, row) =
        (u32(point.x - area.west) / u32(cell_size), u32(point.y - area.south) / u32(cell_size))
      totals[(Int(column) + 1) * stride + row + 1] +%= 1
    }
  })

  for column in 1..=columns {
    add_up(
      totals[(column - 1) * stride..column * stride],
      edit totals[column * stride..(column + 1) * stride],
    )
  }

  Crowding { margin: i32(largest), cell_size: i32(cell_size), rows: i32(rows), totals }
}

fn add_up(before: [u16], edit column: [u16]) {
  require before.size == column.size

  var running: u16 = 0
  for row, edit total in column {
    running +%= total
    total = before[row] +% running
  }
}

// Four rectangles with their corners on a circle cover 88% of it. These are their western, eastern,
// southern and northern edges for a radius of 1, from the widest to the tallest.
const steps = 4

const edges: [F32; lanes] = [
  -0.9326, -0.7948, -0.6067, -0.3606,
  0.9326, 0.7948, 0.6067, 0.3606,
  -0.3606, -0.6067, -0.7948, -0.9326,
  0.3606, 0.6067, 0.7948, 0.9326,
]

// (x, y) is measured from the southwest corner of the centers' area, and is inside it.
pub inline fn Crowding.at_least(self, x: i32, y: i32, radius: i32) -> Int {
  if radius < 4 * @cell_size { return 0 }  // A rectangle might have no whole cell across it.

  // Each edge moves inward to the side of a cell, with a little to spare for rounding.
  cells_per_unit = 1.0 / F32(@cell_size)
  var sides = [i32(0); lanes]
  for k in 0..lanes {
    center = F32((if k < 2 * steps { x } else { y }) +% @margin)
    inward: F32 = if edges[k] < 0.0 { 1.001 } else { -0.001 }
    side = i32(
      ((center + edges[k] * F32(radius)) * cells_per_unit + inward).to_int_clamped(0, 1_000_000)
    )
    sides[k] = side *% (if k < 2 * steps { @rows +% 1 } else { 1 })
  }

  // Each rectangle adds what's north and south of the one before it.
  var count: u16 = 0
  for step in 0..steps {
    (west, east) = (Int(sides[step]), Int(sides[steps + step]))
    count +%= @between(west, east, sides[3 * steps + step])
      -% @between(west, east, sides[2 * steps + step])
    if step > 0 {
      count -%= @between(west, east, sides[3 * steps + step - 1])
        -% @between(west, east, sides[2 * steps + step - 1])
    }
  }

  count
}

// The holes between two columns and south of a row.
inline fn Crowding.between(self, west: Int, east: Int, row: Int) -> u16 {
  @totals[east + row] -% @totals[west + row]
}

// Divides a site's holes into plots. A plot is one core's job, and is compact, so that its holes
// can share what's worked out about the ground around them.
import ./grid { Grid }

// A plot lies within a square of this many of the grid's cells on a side.
const cells_per_side = 4

// A plot has at most this fraction of the holes that are left. So the last plots are small, and the
// cores finish together.
const parts_left = 10

// It isn't worth cutting a plot smaller than this, unless the site would have too few to share out.
const fewest_holes = 16

// Returns each plot's holes, as places in the grid's points.
pub fn divide(grid: Grid) -> List<List<Size>> {
  claim terminates

  points = grid.points
  side = cells_per_side * grid.cell_size
  fewest = (points.size / parts_left).clamp(1, fewest_holes)
  var plots = List<List<Size>>(), start: Size = 0
  while start < points.size {
    decreases points.size - start

    east = (points[start].x.floor_div(side) + 1) * side
    width = points[start..].partition_point(point => point.x < east)
    prove width > 0
    var strip: List<Size> = List.filled_by(width, i => start + i)
    strip.sort_by_int(place => points[place].y.floor_div(side))

    var rest = strip[..]
    while rest.first() is some(first) {
      decreases rest.size

      north = (points[first].y.floor_div(side) + 1) * side
      most = max((points.size - start) / parts_left, fewest)
      size = rest.first_items(most).partition_point(place => points[place].y < north)
      plots.push(copy rest[..size])
      rest = rest[size..]
      start += size
    }
  }

  plots
}

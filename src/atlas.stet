// Finds the few dozen holes that could be on a rim, out of the hundreds that are near it.
//
// The ground is cut into small cells. Each lists the holes around it by their distance from its
// middle. If a circle's center is d from the middle, the holes on its rim are within d and the
// tolerance of a radius from there, so they're all in one short window of the list.
import masks
import math { pi }
import ./fit { Shape }
import ./ground { Ground, Local }
import ./rows { Pair, greater, is_between, lanes, lesser, pair, row_at, x_of, y_of }
import ./triples { Circles }

// A list is only sorted into this many bins, which cover equal areas.
const bins = 31

// A window has at least this many holes, so that the usual one takes no branch.
pub const usual_window = 2 * lanes

// In a larger cell, a listed hole could be too far from a center for a pair.
pub type CellSize = Int where 1 <= it <= 11_000

// The cells cover the centers from the ground's corner to `width` east and `height` north of it.
pub type Atlas {
  pub readonly width: Local,
  pub readonly height: Local,
  layout: Layout,
  holes: List<Pair>,  // each cell's list, and then a window's worth of spare lanes
  starts: List<u32>,  // where each cell's bins start in `holes`, and where its last one ends
}

data Layout {
  cell_size: i32,
  cells_per_column: i32,
  tolerance: i32,
  nearest: i32,  // the distances from a cell's middle that it lists
  farthest: i32,
  bins_per_area: F32,
}

// The ground has to have every hole that's within `margin` of the centers.
pub fn margin(shape: Shape) -> Int { shape.max_radius + shape.tolerance }

pub fn Atlas.new(
  ground: Ground,
  width: Local,
  height: Local,
  shape: Shape,
  cell_size: CellSize,
) -> Atlas {
  (columns, cells_per_column) = ((width + 1) / cell_size + 1, (height + 1) / cell_size + 1)
  slack = 71 * cell_size / 100 + 4  // A cell's centers are within this of its middle.
  nearest = max(shape.min_radius - shape.tolerance - slack, 0)
  farthest = shape.max_radius + shape.tolerance + slack
  layout = Layout {
    cell_size: i32(cell_size),
    cells_per_column: i32(cells_per_column),
    tolerance: i32(shape.tolerance),
    nearest: i32(nearest),
    farthest: i32(farthest),
    bins_per_area: F32(bins) / F32(farthest * farthest - nearest * nearest),
  }

  var atlas = Atlas { width, height, layout, holes: [], starts: [] }
  atlas.starts.reserve_exact(columns * cells_per_column * (bins + 1))
  var by_y = List.filled_by(ground.size, i => (ground.xs[i], ground.ys[i]))
  by_y.sort_by_int(hole => hole.1)
  for column in 0..columns {
    x = layout.middle(i32(column))
    atlas.add_column(x, by_y.filter(hole => (hole.0 - x).abs() <= farthest))
  }

  atlas
}

inline fn Layout.middle(self, cell: i32) -> i32 { cell *% @cell_size +% (@cell_size >> 1) }

// A greater distance never has a lower bin, which is all that the windows rely on.
inline fn Layout.bin(self, squared_distance: F32) -> i32 {
  beyond = squared_distance - F32(@nearest * @nearest)
  i32((beyond * @bins_per_area).to_int_clamped(0, bins - 1))
}

// Lists the cells whose middles are at `x`. The strip has the holes on either side, from south to
// north.
simd fn Atlas.add_column(edit self, x: i32, strip: [(Local, Local)]) {
  layout = @layout
  var pairs = strip.map(hole => pair(hole.0, hole.1))
  pairs.grow_by(lanes, 0)
  var hole_bins = List.filled(pairs.size, u8(0)), south: Size = 0, north: Size = 0
  for cell in 0..layout.cells_per_column {
    y = layout.middle(cell)
    while north < strip.size and strip[north].1 <= y + layout.farthest { north += 1 }
    while south < north and strip[south].1 < y - layout.farthest { south += 1 }

    // A hole that the cell doesn't list goes in an extra bin.
    for at in south..north by lanes {
      squared = squared_distances(row_at(pairs, at), pair(x, y))
      var row = [u8(0); lanes]
      for k in 0..lanes {
        is_listed = is_between(squared[k], layout.nearest, layout.farthest)
        row[k] = u8.wrap(if is_listed { layout.bin(F32(i32.wrap(squared[k]))) } else { bins })
      }

      hole_bins[at..at + lanes].copy_from(row)
    }

    @add_cell(pairs[south..north], hole_bins[south..north], pair(x + 32_768, y))
  }
}

// Sorts a cell's holes into their bins. `spare` is outside any rim whose center is in the cell.
inline fn Atlas.add_cell(edit self, pairs: [Pair], hole_bins: [u8], spare: Pair) {
  require hole_bins.size == pairs.size

  var next = [u32(0); bins + 1], total = u32(@holes.size)
  for bin in hole_bins { next[Int(bin & bins)] +%= 1 }
  for edit start in next { (start, total) = (total, total +% start) }
  @starts.extend(next)

  end = Int(next[bins])
  @holes.grow_to(@holes.size + pairs.size + usual_window, 0)
  edit holes = @holes[..]
  for i, bin in hole_bins {
    edit place = next[Int(bin & bins)]
    holes[Int(place)] = pairs[i]
    place +%= 1
  }

  holes[end..end + usual_window].fill(spare)
  @holes.truncate(end + usual_window)
}

pub inline fn squared_distances(holes: [Pair; lanes], center: Pair) -> [u32; lanes] {
  var squared = [u32(0); lanes]
  for k in 0..lanes {
    (dx, dy) = (i32(x_of(holes[k]) -% x_of(center)), i32(y_of(holes[k]) -% y_of(center)))
    squared[k] = u32.wrap(dx * dx +% dy * dy)
  }

  squared
}

// A row of circles, made ready to test holes against.
pub data Rims {
  centers: [Pair; lanes],
  // A hole is on the rim if its squared distance is this, or up to `spans` more.
  inners: [u32; lanes],
  spans: [u32; lanes],
  first_bins: [u32; lanes],
  end_bins: [u32; lanes],
}

pub const no_rims = Rims {
  centers: [0; lanes],
  inners: [0; lanes],
  spans: [0; lanes],
  first_bins: [0; lanes],
  end_bins: [0; lanes],
}

// Returns a bit for each circle whose center is in one of the cells.
pub inline fn Atlas.covers(self, circles: Circles) -> u16 {
  masks.bitmask_x16(k => {
    (u32.wrap(circles.xs[k]) <= u32.wrap(@width)) & (u32.wrap(circles.ys[k]) <= u32.wrap(@height))
  })
}

// The circles have to be of the atlas's shape. A lane is junk if the atlas doesn't cover it.
pub inline fn Atlas.rims(self, circles: Circles) -> Rims {
  layout = @layout
  cells_per_unit = 1.0 / F32(layout.cell_size)
  var rims = no_rims
  for k in 0..lanes {
    (x, y, radius) = (circles.xs[k], circles.ys[k], circles.radii[k])
    (inner, outer) = (radius -% layout.tolerance, radius +% layout.tolerance)
    rims.centers[k] = pair(x, y)
    rims.inners[k] = u32.wrap(inner *% inner)
    rims.spans[k] = u32.wrap(radius *% (4 * layout.tolerance))

    column = i32((F32(x) * cells_per_unit).to_int_clamped(0, 1_000_000))
    row = i32((F32(y) * cells_per_unit).to_int_clamped(0, 1_000_000))
    (dx, dy) = (F32(x -% layout.middle(column)).abs(), F32(y -% layout.middle(row)).abs())

    // This is at least the center's distance from the middle, with a millimeter for rounding.
    off_middle = greater(dx, dy) + 0.4143 * lesser(dx, dy) + 1.0
    cell = (column *% layout.cells_per_column +% row) *% (bins + 1)
    rims.first_bins[k] = u32.wrap(cell +% layout.bin(greater(F32(inner) - off_middle, 0.0).powi(2)))
    rims.end_bins[k] = u32.wrap(cell +% layout.bin((F32(outer) + off_middle).powi(2)) +% 1)
  }

  rims
}

// Visits rows of holes that include each hole on a rim just once.
pub inline fn Atlas.each_row(self, rims: Rims, lane: Int, visit: fn([Pair; lanes])) {
  (start, end) = (Int(@starts[Int(rims.first_bins[lane])]), Int(@starts[Int(rims.end_bins[lane])]))
  window = @holes[start..start + usual_window]
  visit(row_at(window, 0))
  visit(row_at(window, lanes))
  var at = start + usual_window
  while at < end {
    visit(row_at(@holes, at))
    at += lanes
  }
}

// Counts the holes on each rim, sixteen holes at a time.
pub simd fn Atlas.count(self, circles: [Circles], edit rims: [Rims], edit counts: [[i32; lanes]]) {
  require rims.size == circles.size, counts.size == circles.size

  for i, row in circles { rims[i] = @rims(row) }
  for i, row in rims {
    for lane in 0..lanes {
      var count = 0
      @each_row(row, lane, holes => {
        squared = squared_distances(holes, row.centers[lane])
        count +%= masks
          .bitmask_x16(k => squared[k] -% row.inners[lane] <= row.spans[lane])
          .count_ones()
      })

      counts[i][lane] = i32.wrap(count)
    }
  }
}

// If windows have this many holes on average, few are longer than the usual one.
const fitting_window = 19.0

// This was measured. It weighs the time to list a hole against the time to test one.
const listing_cost = 45.0

// About this many holes fit in a core's cache.
const most_listed = 400_000.0

// Chooses a cell size, which only affects the speed. Smaller cells have shorter windows, but take
// longer to list and more memory.
pub fn best_cell_size(
  ground: Ground,
  width: Local,
  height: Local,
  shape: Shape,
  proposals: Int,
) -> CellSize {
  (radius, tolerance) = (F64(shape.max_radius), F64(shape.tolerance))
  density = ground.density(2 * shape.max_radius)
  area = F64(width) * F64(height)
  listed = min(density * pi * (1.1 * radius + tolerance).powi(2), F64(ground.size))
    + F64(usual_window + bins)

  // A window has about this many holes for each millimeter of the tolerance, or two and a half of
  // the cell.
  per_width = density * 4.0 * pi * 0.8 * radius
  fitting = 2.5 * (fitting_window / per_width - tolerance)
  balanced = (listing_cost * area * listed / (F64(proposals) * per_width)).cbrt()
  affordable = (area * listed / most_listed).sqrt()
  max(fitting, max(balanced, affordable)).to_int_clamped(1, 11_000)
}

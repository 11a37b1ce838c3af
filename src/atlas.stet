// Finds the few dozen holes that could be on a rim, out of the hundreds that are near it.
//
// The ground is cut into small cells. Each lists the holes around it by their distance from its
// middle. If a circle's center is d from the middle, the holes on its rim are within d and the
// tolerance of a radius from there, so they're all in one short window of the list.
import masks { Lane16 }
import math { pi }
import ./fit { Shape }
import ./ground { Ground, Reach }
import ./rows {
  Local, Pair, RowSize, Selection, Short, first_lanes, greater, is_in_span, lanes, lesser, pair,
  row_at, squared_distance,
}
import ./triples { Circles }

// A list is only sorted into this many bins, which cover equal areas.
const bins = 31

// The extra bin is for the holes that a cell doesn't list.
type Bin = u8 where it <= bins

// At least this many holes are tested for any window, so that the usual one takes no branch.
pub const usual_window = 2 * lanes

// In a larger cell, a listed hole could be too far from a center for a pair.
pub type CellSize = Int where 1 <= it <= 11_000

// A float can number this many cells exactly.
const most_cells = 1 << 23

// The cells cover the centers from the ground's corner to `width` east and `height` north of it.
pub type Atlas {
  width: Local,
  height: Local,
  layout: Layout,
  holes: List<Pair>,  // each cell's list, and then a window's worth of spare lanes
  starts: List<u32>,  // where each cell's bins start in `holes`, and where its last one ends
}

data Layout {
  cell_size: CellSize,
  columns: Size,
  cells_per_column: Size,
  tolerance: Short,
  nearest: Reach,  // the distances from a cell's middle that it lists
  farthest: Reach,
  bins_per_area: F32,
}

// The ground has to have every hole that's within `margin` of the centers.
pub fn margin(shape: Shape) -> Int { shape.max_radius + shape.tolerance }

pub fn Atlas.new(
  ground: Ground,
  width: Local,
  height: Local,
  shape: Shape,
  cell_size: CellSize,
) -> Atlas {
  (columns, cells_per_column) = ((width + 1) / cell_size + 1, (height + 1) / cell_size + 1)
  if columns * cells_per_column > most_cells { panic("the cells are too small for the plot") }
  slack = 71 * cell_size / 100 + 4  // A cell's centers are within this of its middle.
  nearest = max(shape.min_radius - shape.tolerance - slack, 0)
  farthest = shape.max_radius + shape.tolerance + slack
  layout = Layout {
    cell_size,
    columns,
    cells_per_column,
    tolerance: i32(shape.tolerance),
    nearest: i32(nearest),
    farthest: i32(farthest),
    bins_per_area: F32(bins) / F32(farthest * farthest - nearest * nearest),
  }

  var atlas = Atlas { width, height, layout, holes: [], starts: [] }

  // Each plot asks for the same room, so it can reuse the last one's. What's unused takes no
  // memory.
  atlas.holes.reserve_exact(most_listed)
  atlas.starts.reserve_exact(most_listed / 2)
  var by_y = List.filled_by(ground.size, i => (ground.xs[i], ground.ys[i]))
  by_y.sort_by_int(hole => hole.1)
  for column in 0..columns {
    x = layout.middle(column)
    atlas.add_column(x, by_y.filter(hole => (hole.0 - x).abs() <= farthest))
  }

  atlas
}

inline fn Layout.middle(self, cell: Int) -> Local { Local(cell * @cell_size + @cell_size / 2) }

// A greater distance never has a lower bin, which is all that the windows rely on.
inline fn Layout.bin(self, squared: F32) -> Int {
  squared.mul_add(@bins_per_area, -F32(@nearest * @nearest) * @bins_per_area)
    .to_int_clamped(0, bins - 1)
}

// Lists the cells whose middles are at `x`. The strip has the holes on either side, from south to
// north.
simd fn Atlas.add_column(edit self, x: Local, strip: [(Local, Local)]) {
  layout = @layout
  (low, high) = (u32(layout.nearest * layout.nearest), u32(layout.farthest * layout.farthest))
  var pairs = strip.map(hole => pair(hole.0, hole.1))
  pairs.grow_by(lanes, 0)
  var hole_bins = List.filled(pairs.size, Bin(0)), south: Size = 0, north: Size = 0
  for cell in 0..layout.cells_per_column {
    y = layout.middle(cell)
    while north < strip.size and strip[north].1 <= y + layout.farthest { north += 1 }
    while south < north and strip[south].1 < y - layout.farthest { south += 1 }

    for at in south..north by lanes {
      holes = row_at(pairs, at)
      var row = [Bin(0); lanes]
      for k in 0..lanes {
        squared = squared_distance(holes[k], pair(x, y))
        row[k] =
          u8(if is_in_span(squared, low, high - low) { layout.bin(F32(squared)) } else { bins })
      }

      hole_bins[at..at + lanes].copy_from(row)
    }

    @add_cell(pairs[south..north], hole_bins[south..north], pair(x + 32_768, y))
  }
}

// Sorts a cell's holes into their bins. `spare` is outside any rim whose center is in the cell.
inline fn Atlas.add_cell(edit self, pairs: [Pair], hole_bins: [Bin], spare: Pair) {
  require hole_bins.size == pairs.size

  var next = [u32(0); bins + 1], total = u32(@holes.size)
  for bin in hole_bins { next[Int(bin)] += 1 }
  for edit start in next { (start, total) = (total, total + start) }
  @starts.extend(next)

  end = Int(next[bins])
  @holes.grow_to(@holes.size + pairs.size + usual_window, 0)
  edit holes = @holes[..]
  for i, bin in hole_bins {
    edit place = next[Int(bin)]
    holes[Int(place)] = pairs[i]
    place += 1
  }

  holes[end..end + usual_window].fill(spare)
  @holes.truncate(end + usual_window)
}

// A row of circles, made ready to test holes against.
pub data Rims {
  centers: [Pair; lanes] = [0; lanes],
  inners: [u32; lanes] = [0; lanes],  // A rim's squared distances are from this to `spans` more.
  spans: [u32; lanes] = [0; lanes],
  starts: [u32; lanes] = [0; lanes],  // the windows
  ends: [u32; lanes] = [0; lanes],
  size: RowSize = 0,
  covered: u16 = 0,  // a bit for each center that's in one of the cells
}

pub inline fn Rims.has(self, lane: Lane16, hole: Pair) -> Bool {
  is_in_span(squared_distance(hole, @centers[lane]), @inners[lane], @spans[lane])
}

pub inline fn Rims.count_in(self, lane: Lane16, holes: [Pair; lanes]) -> Int {
  masks.bitmask_x16(k => @has(lane, holes[k])).count_ones()
}

// Returns a bit for each window that's longer than the usual one.
pub inline fn Rims.long_windows(self) -> u16 {
  first_lanes(@size) & masks.bitmask_x16(k => not is_in_span(@ends[k], @starts[k], usual_window))
}

// The circles have to be of the atlas's shape. One that it doesn't cover gets some other's window.
pub fn Atlas.prepare(self, circles: [Circles], edit rims: [Rims]) {
  @find_bins(circles, edit rims)
  look_up_windows(@starts, edit rims)
}

simd fn Atlas.find_bins(self, circles: [Circles], edit rims: [Rims]) {
  require rims.size == circles.size

  layout = @layout
  (cell_size, half_cell) = (F32(layout.cell_size), F32(layout.cell_size / 2))
  last_cell = u32(layout.columns * layout.cells_per_column - 1)
  for i, drawn in circles {
    var ready = Rims { size: drawn.size, covered: @covers(drawn) }
    for k in 0..lanes {
      radius = drawn.radii[k]
      inner = radius - layout.tolerance
      ready.centers[k] = pair(drawn.xs[k], drawn.ys[k])
      ready.inners[k] = u32(inner * inner)
      ready.spans[k] = u32(radius * (4 * layout.tolerance))

      (x, y) = (F32(drawn.xs[k]), F32(drawn.ys[k]))
      (column, row) = ((x * (1.0 / cell_size)).floor(), (y * (1.0 / cell_size)).floor())
      dx = column.mul_add(cell_size, half_cell - x).abs()
      dy = row.mul_add(cell_size, half_cell - y).abs()
      cell = min(
        u32(column.mul_add(F32(layout.cells_per_column), row).to_int_clamped(0, most_cells)),
        last_cell,
      )

      // The first two terms are at least the center's distance from the middle, and a millimeter
      // allows for rounding.
      slack = lesser(dx, dy).mul_add(0.4143, greater(dx, dy)) + F32(layout.tolerance + 1)
      first_bin = layout.bin(greater(F32(radius) - slack, 0.0).powi(2))
      last_bin = layout.bin((F32(radius) + slack).powi(2))
      ready.starts[k] = cell * (bins + 1) + u32(first_bin)
      ready.ends[k] = cell * (bins + 1) + u32(last_bin) + 1
    }

    rims[i] = ready
  }
}

inline fn Atlas.covers(self, circles: Circles) -> u16 {
  across = masks.bitmask_x16(k => (0 <= circles.xs[k]) & (circles.xs[k] <= @width))
  along = masks.bitmask_x16(k => (0 <= circles.ys[k]) & (circles.ys[k] <= @height))
  first_lanes(circles.size) & across & along
}

// Replaces each rim's bins with the window that they span. This is quicker outside a `simd fn`.
fn look_up_windows(starts: [u32], edit rims: [Rims]) {
  for edit ready in rims {
    for k in 0..ready.size {
      ready.starts[k] = starts[Int(ready.starts[k])]
      ready.ends[k] = starts[Int(ready.ends[k])]
    }
  }
}

// These two visit rows of holes that, between them, have each hole on a rim just once. The second
// is only for a long window.
pub inline fn Atlas.each_usual_row(self, rims: Rims, lane: Lane16, visit: fn([Pair; lanes])) {
  start = Int(rims.starts[lane])
  window = @holes[start..start + usual_window]
  visit(row_at(window, 0))
  visit(row_at(window, lanes))
}

pub inline fn Atlas.each_extra_row(self, rims: Rims, lane: Lane16, visit: fn([Pair; lanes])) {
  var rest = @holes[Int(rims.starts[lane]) + usual_window..]
  beyond = @holes.size - Int(rims.ends[lane])
  loop {
    visit(row_at(rest, 0))
    rest = rest[lanes..]
    if rest.size <= beyond { break }
  }
}

// This visits the same holes in one loop, for a case that's too rare to need the speed.
pub inline fn Atlas.each_row(self, rims: Rims, lane: Lane16, visit: fn([Pair; lanes])) {
  for at in Int(rims.starts[lane])..Int(rims.ends[lane]) by lanes { visit(row_at(@holes, at)) }
}

// Counts the holes on each rim, sixteen holes at a time.
pub simd fn Atlas.count(self, rims: [Rims], edit counts: [[u32; lanes]], edit scratch: Selection) {
  require counts.size == rims.size

  scratch.clear()
  for i, ready in rims {
    if ready.covered != first_lanes(ready.size) {
      panic("the atlas covers each rim that's counted")
    }

    edit row = counts[i]
    for lane in 0..ready.size {
      var count = 0
      @each_usual_row(ready, lane, holes => { count += ready.count_in(lane, holes) })
      row[lane] = u32(count)
    }

    scratch.add_row(ready.long_windows())
  }

  // The long windows are finished afterward, since a branch for them would be hard to predict.
  scratch.each((i, lane) => {
    ready = rims[i]
    edit count = counts[i][lane]
    @each_extra_row(ready, lane, holes => { count += u32(ready.count_in(lane, holes)) })
  })
}

// If windows have this many holes on average, few are longer than the usual one.
const fitting_window = 19.0

// This was measured. It weighs the time to list a hole against the time to test one.
const listing_cost = 45.0

// About this many holes fit in a core's cache.
const most_listed = 400_000

// Chooses a cell size, which only affects the speed. Smaller cells have shorter windows, but take
// longer to list and more memory.
pub fn best_cell_size(
  ground: Ground,
  width: Local,
  height: Local,
  shape: Shape,
  proposals: Int,
) -> CellSize {
  (radius, tolerance) = (F64(shape.max_radius), F64(shape.tolerance))
  density = ground.density(2 * shape.max_radius)
  area = F64(width) * F64(height)
  listed = min(density * pi * (1.1 * radius + tolerance).powi(2), F64(ground.size))
    + F64(usual_window + bins)

  // A window has about this many holes for each millimeter of tolerance. A center is two fifths of
  // a cell from the middle on average, which widens the window in the same way.
  per_width = density * 4.0 * pi * 0.8 * radius
  fitting = 2.5 * (fitting_window / per_width - tolerance)
  balanced = (listing_cost * area * listed / (F64(proposals) * per_width)).cbrt()
  affordable = (area * listed / F64(most_listed)).sqrt()
  max(fitting, max(balanced, affordable)).to_int_clamped(1, 11_000)
}

// Finds the few dozen holes that could be on a rim, out of the hundreds that are near it.
//
// The ground is cut into small cells. Each lists the holes around it by their distance from its
// middle. If a circle's center is d from the middle, the holes on its rim are within d and the
// tolerance of a radius from there, so they're all in one short window of the list.
part proofs/listing, proofs/windows, proofs/counting

import masks { Lane16 }
import math { pi }
import ./fit { Shape }
import ./geometry { Point, holes_around, is_in_square, is_on_rim, triangle_inequality }
import ./lists { count_in_step, count_of_filter, filter_is_run, filter_twice }
import ./ground { Ground, PairReach }
import ./rows {
  Local, Pair, RowSize, Selection, Short, differences_wrap, first_lanes, is_in_span, lanes,
  max_apart, most_rows, pair, pairs_are_exact, row_at, squared_distance, x_of, y_of,
}
import ./triples { Circles }

// A list is only sorted into this many bins, which cover equal areas.
const bins = 31

// The extra bin is for the holes that a cell doesn't list.
type Bin = u8 where it <= bins

// At least this many holes are tested for any window, so that the usual one takes no branch.
pub const usual_window = 2 * lanes

// In a larger cell, a listed hole could be too far from a center for a pair.
pub type AtlasCellSize = Int where 1 <= it <= 11_000

// The places of this many cells' bins fit in 32 bits.
const most_cells = 1 << 23

// How far a center is from its cell's middle. It's only this far if the atlas doesn't cover it.
const most_off_middle = 1 << 20
type OffMiddle = i32 where 0 <= it <= most_off_middle

// A position that's measured from the ground's corner.
type Spot = (Local, Local)

// The cells cover the centers from the ground's corner to `width` east and `height` north of it.
pub type Atlas {
  pub readonly site: ProofOnly<List<Point>>,
  pub readonly corner: ProofOnly<Point>,
  pub readonly shape: ProofOnly<Shape>,
  spots: ProofOnly<List<Spot>>,    // the ground's holes
  middles: ProofOnly<List<Spot>>,  // those of the cells that have been listed
  width: Local,
  height: Local,
  layout: Layout,
  holes: List<Pair>,  // each cell's list, and then a window's worth of spare lanes
  starts: List<u32>,  // where each cell's bins start in `holes`, and where its last one ends
}
  claim @layout.is_for(@shape, @width, @height)
  claim have_whole_rims(@spots, @site, @corner, @shape, @width, @height)
  claim are_listed(@holes, @starts, @middles, @spots, @layout)

data Layout {
  cell_size: AtlasCellSize,
  columns: Size,
  cells_per_column: Size,
  tolerance: Short,
  nearest: PairReach,  // the distances from a cell's middle that it lists
  farthest: PairReach,
  bins_per_area: F32,
  bin_at_middle: F32,  // It's below zero, since the first bin starts at `nearest`.
} where 0.0 < bins_per_area <= 100.0, -1e12 <= bin_at_middle <= 0.0

// The ground has to have every hole that's within `margin` of the centers.
pub fn margin(shape: Shape) -> Int { shape.max_radius + shape.tolerance }

pub fn Atlas.new(
  ground: Ground,
  width: Local,
  height: Local,
  shape: Shape,
  cell_size: AtlasCellSize,
) -> Atlas {
  require margin(shape) <= max_apart / 2
  proved require has_margin(ground, width, height, shape)
  claim result.site == ground.site and result.corner == ground.corner and result.shape == shape

  layout = Layout.new(width, height, shape, cell_size)
  by_y = from_south_to_north(ground)
  proof ground_has_whole_rims(ground, by_y, shape, width, height)
  var atlas = Atlas {
    site: ground.site,
    corner: proof_only(ground.corner),
    shape: proof_only(shape),
    spots: proof_only(by_y),
    middles: proof_only([]),
    width,
    height,
    layout,
    holes: [],
    starts: [],
  }

  // Each plot asks for the same room, so it can reuse the last one's. What's unused takes no
  // memory.
  atlas.holes.reserve_exact(most_listed)
  atlas.starts.reserve_exact(most_listed / 2)
  for column in 0..layout.columns { atlas.add_column(column, by_y) }

  atlas
}

fn from_south_to_north(ground: Ground) -> List<Spot> {
  claim is_permutation(result, spots_of(ground)) and runs_north(result)

  var spots = List.filled_by(ground.size, i => (ground.xs[i], ground.ys[i]))
  spots.sort_by_int(spot => spot.1)
  spots
}

fn Layout.new(width: Local, height: Local, shape: Shape, cell_size: AtlasCellSize) -> Layout {
  require margin(shape) <= max_apart / 2
  claim result.is_for(shape, width, height)

  (columns, cells_per_column) = ((width + 1) / cell_size + 1, (height + 1) / cell_size + 1)
  if columns * cells_per_column > most_cells { panic("the cells are too small for the plot") }
  slack = 71 * cell_size / 100 + 4  // A cell's centers are within this of its middle.
  nearest = max(shape.min_radius - shape.tolerance - slack, 0)
  farthest = shape.max_radius + shape.tolerance + slack
  bins_per_area = F32(bins) / F32(farthest * farthest - nearest * nearest)
  Layout {
    cell_size,
    columns,
    cells_per_column,
    tolerance: i32(shape.tolerance),
    nearest: i32(nearest),
    farthest: i32(farthest),
    bins_per_area,
    bin_at_middle: -F32(nearest * nearest) * bins_per_area,
  }
}

inline fn Layout.middle(self, cell: Int) -> Local { Local(cell * @cell_size + @cell_size / 2) }

// A greater distance never has a lower bin, which is all that the windows rely on.
inline fn Layout.bin(self, squared: i32) -> Int {
  F32(squared).mul_add(@bins_per_area, @bin_at_middle).to_int_clamped(0, bins - 1)
}

inline fn Layout.bin_of(self, hole: Pair, middle: Pair) -> Bin {
  (low, high) = (u32(@nearest * @nearest), u32(@farthest * @farthest))
  squared = squared_distance(hole, middle)
  u8(if is_in_span(squared, low, high -% low) { @bin(i32.wrap(squared)) } else { bins })
}

// Lists the cells of the next column.
simd fn Atlas.add_column(edit self, column: Size, by_y: [Spot]) {
  proved require by_y == @spots and runs_north(by_y)
  proved require @middles.size == column * @layout.cells_per_column
  claim @middles.size == old @middles.size + @layout.cells_per_column

  layout = @layout
  x = layout.middle(column)
  strip = by_y.filter(hole => (hole.0 - x).abs() <= layout.farthest)
  prove runs_north(strip)
  var pairs = strip.map(hole => pair(hole.0, hole.1))
  pairs.grow_by(lanes, 0)
  var hole_bins = List.filled(pairs.size, Bin(0)), south: Size = 0, north: Size = 0
  for cell in 0..layout.cells_per_column {
    invariant @middles.size == column * layout.cells_per_column + cell

    // The run from `south` to `north` only has to move northward.
    invariant every i in 0..north { strip[i].1 <= layout.middle_at(cell) + layout.farthest }
    invariant every i in 0..south { strip[i].1 < layout.middle_at(cell) - layout.farthest }

    y = layout.middle(cell)
    while north < strip.size and strip[north].1 <= y + layout.farthest {
      invariant every i in 0..north { strip[i].1 <= y + layout.farthest }

      north += 1
    }

    while south < north and strip[south].1 < y - layout.farthest { south += 1 }

    layout.find_each_bin(pairs, south, north, pair(x, y), edit hole_bins)
    proof run_is_square(by_y, strip, pairs, south, north, layout, (x, y))
    proof cell_has_middle(layout, column, cell)
    @add_cell(pairs[south..north], hole_bins[south..north], (x, y))
  }
}

// Sets the bins of the holes from `start` to `end`, and of up to a row more.
inline fn Layout.find_each_bin(
  self,
  pairs: [Pair],
  start: Size,
  end: Size,
  middle: Pair,
  edit hole_bins: [Bin],
) {
  proved require end <= pairs.size and hole_bins.size == pairs.size
  claim every i in start..end { hole_bins[i] == bin_for(self, pairs[i], middle) }

  for at in start..end by lanes {
    invariant every i in start..min(at, end) { hole_bins[i] == bin_for(self, pairs[i], middle) }

    holes = row_at(pairs, at)
    var row = [Bin(0); lanes]
    for k in 0..lanes { row[k] = @bin_of(holes[k], middle) }

    hole_bins[at..at + lanes].copy_from(row)
  }
}

inline fn Atlas.add_cell(edit self, pairs: [Pair], hole_bins: [Bin], middle: Spot) {
  require hole_bins.size == pairs.size
  proved require pairs == pairs_near(@spots, @layout, middle)
  proved require every i, hole in pairs {
    hole_bins[i] == bin_for(@layout, hole, pair(middle.0, middle.1))
  }

  proved require @layout.middle_of(@middles.size) == middle
  claim @middles.size == old @middles.size + 1

  spec before = @holes
  starts = sort_into_bins(pairs, hole_bins, spare_for(middle), edit @holes)
  proof bins_are_a_listing(@holes, starts, pairs, hole_bins, @layout, middle)
  proof one_more_is_listed(before, @holes, @starts, starts, @middles, middle, @spots, @layout)
  @starts.extend(starts)
  @middles = proof_only(@middles + [middle])
}

// This is outside any rim whose center is in the cell.
inline fn spare_for(middle: Spot) -> Pair { pair(middle.0 + 32_768, middle.1) }

// Adds each bin's holes to `listed`, and then a window of spare lanes in place of the extra bin.
// Returns where each bin starts.
inline fn sort_into_bins(
  pairs: [Pair],
  hole_bins: [Bin],
  spare: Pair,
  edit listed: List<Pair>,
) -> [u32; bins + 1] {
  require hole_bins.size == pairs.size
  claim (old listed).is_prefix_of(listed)
  claim has_spares(listed, result[bins], spare)
  claim every bin in 0..bins {
    result[bin] <= result[bin + 1] <= result[bins]
      and listed[result[bin]..result[bin + 1]] == in_bin(pairs, hole_bins, bin)
  }

  starts = bin_starts(hole_bins, u32(listed.size))
  end = Int(starts[bins])
  listed.grow_to(listed.size + pairs.size + usual_window, 0)
  scatter(pairs, hole_bins, starts, edit listed)
  listed[end..end + usual_window].fill(spare)
  listed.truncate(end + usual_window)
  starts
}

inline fn bin_starts(hole_bins: [Bin], first: u32) -> [u32; bins + 1] {
  claim result[0] == first and result[bins] <= first + hole_bins.size
  claim have_room(result, hole_bins)

  var starts = [u32(0); bins + 1], total = first
  for done, bin in hole_bins {
    invariant every b in 0..bins + 1 { starts[b] == bin_size(hole_bins[..done], b) }

    starts[Int(bin)] += 1
  }

  for bin in 0..bins + 1 {
    invariant total == first + hole_bins.count(other => other < bin)
    invariant every b in 0..bin { starts[b] == first + hole_bins.count(other => other < b) }

    proof bins_add_up(hole_bins, bin)
    (starts[bin], total) = (total, total + starts[bin])
  }

  starts
}

inline fn scatter(pairs: [Pair], hole_bins: [Bin], starts: [u32; bins + 1], edit listed: [Pair]) {
  require hole_bins.size == pairs.size
  proved require have_room(starts, hole_bins) and starts[bins] <= listed.size
  claim every i in 0..starts[0] { listed[i] == (old listed)[i] }
  claim every bin in 0..bins {
    listed[starts[bin]..starts[bin + 1]] == in_bin(pairs, hole_bins, bin)
  }

  var next = copy starts
  for done, bin in hole_bins {
    invariant every b in 0..bins + 1 { next[b] == starts[b] + bin_size(hole_bins[..done], b) }
    invariant every b in 0..bins { next[b] <= starts[b + 1] }
    invariant every i in 0..starts[0] { listed[i] == (old listed)[i] }
    invariant every b in 0..bins {
      listed[starts[b]..next[b]] == in_bin(pairs[..done], hole_bins[..done], b)
    }

    prove every b in 0..bins { bin_size(hole_bins[..done + 1], b) <= bin_size(hole_bins, b) }
    edit place = next[Int(bin)]
    listed[Int(place)] = pairs[done]
    place += 1
  }
}

// A row of circles, made ready to test holes against.
pub data Rims {
  centers: [Pair; lanes] = [0; lanes],
  inners: [u32; lanes] = [0; lanes],  // A rim's squared distances are from this to `spans` more.
  spans: [u32; lanes] = [0; lanes],
  starts: [u32; lanes] = [0; lanes],  // the windows
  ends: [u32; lanes] = [0; lanes],
  size: RowSize = 0,
  covered: u16 = 0,  // a bit for each center that's in one of the cells
}

pub inline fn Rims.has(self, lane: Lane16, hole: Pair) -> Bool {
  is_in_span(squared_distance(hole, @centers[lane]), @inners[lane], @spans[lane])
}

pub inline fn Rims.count_in(self, lane: Lane16, holes: [Pair; lanes]) -> Int {
  claim result == hits(holes, @rim(lane))

  on_rim = masks.bitmask_x16(k => @has(lane, holes[k]))
  proof bits_count_hits(on_rim, holes, @rim(lane))
  on_rim.count_ones()
}

// Returns a bit for each window that's longer than the usual one.
pub inline fn Rims.long_windows(self) -> u16 {
  claim every k in 0..lanes {
    has_bit(result, k) == (k < @size and not is_in_span(@ends[k], @starts[k], usual_window))
  }

  first_lanes(@size) & masks.bitmask_x16(k => not is_in_span(@ends[k], @starts[k], usual_window))
}

// The circles have to be of the atlas's shape. One that it doesn't cover gets some other's window.
pub fn Atlas.prepare(self, circles: [Circles], edit rims: [Rims]) {
  claim rims.size == circles.size
  claim every i, drawn in circles { @are_windows(rims[i], drawn) }

  @find_bins(circles, edit rims)
  spec aimed = rims
  look_up_windows(@starts, edit rims)
  prove every i, drawn in circles { @are_windows(rims[i], drawn) } by {
    bins_give_windows(self, drawn, aimed[i], rims[i])
  }
}

simd fn Atlas.find_bins(self, circles: [Circles], edit rims: [Rims]) {
  require rims.size == circles.size
  claim every i, drawn in circles { @are_aimed(rims[i], drawn) }

  for i, drawn in circles { rims[i] = @aim(drawn) }
}

// Returns the circles' rims, with places in `starts` where their windows will go.
inline fn Atlas.aim(self, drawn: Circles) -> Rims {
  claim @are_aimed(result, drawn)

  layout = @layout
  var ready = Rims { size: drawn.size, covered: @covers(drawn) }
  for k in 0..lanes {
    radius = drawn.radii[k]
    inner = radius - layout.tolerance
    ready.centers[k] = pair(drawn.xs[k], drawn.ys[k])
    ready.inners[k] = u32(inner * inner)
    ready.spans[k] = u32(radius * (4 * layout.tolerance))
    (ready.starts[k], ready.ends[k]) = layout.bins_of(drawn.xs[k], drawn.ys[k], radius)
  }

  ready
}

// Returns the places in `starts` of a rim's first bin, and of the one after its last.
inline fn Layout.bins_of(self, x: Local, y: Local, radius: Short) -> (u32, u32) {
  claim are_bins_of(self, x, y, radius, result.0, result.1)

  ((column, dx), (row, dy)) = (@locate(x), @locate(y))
  last_cell = u32(min(@columns * @cells_per_column, most_cells) - 1)
  cell = min(column *% u32(@cells_per_column) +% row, last_cell)
  slack = at_least_length(dx, dy) + @tolerance
  (near, far) = (max(radius - slack, 0), min(radius + slack, max_apart))
  (cell * (bins + 1) + u32(@bin(near * near)), cell * (bins + 1) + u32(@bin(far * far)) + 1)
}

// Returns a coordinate's column or row of cells, and how far it is from the middle of that. Either
// cell may be chosen at an edge, and the answer is junk if the coordinate is negative.
inline fn Layout.locate(self, coordinate: Local) -> (u32, OffMiddle) {
  claim if coordinate >= 0 { is_located(self, coordinate, result.0, result.1) }

  cell = i32((F32(coordinate) * (1.0 / F32(@cell_size))).to_int_clamped(0, 2_000_000))
  prove if coordinate >= 0 {
    cell * @cell_size <= coordinate <= cell * @cell_size + @cell_size
  }

  offset = coordinate -% cell *% i32(@cell_size) -% i32(@cell_size / 2)
  (u32(cell), i32(min(offset.abs(), most_off_middle)))
}

// This is within 9% of the length of (dx, dy), and never under it. 425 / 1024 is just over √2 - 1.
inline fn at_least_length(dx: OffMiddle, dy: OffMiddle) -> i32 {
  max(dx, dy) + ((425 * min(dx, dy)) >> 10) + 1
}

inline fn Atlas.covers(self, circles: Circles) -> u16 {
  claim every k in 0..lanes { has_bit(result, k) == @covers_lane(circles, k) }

  across = masks.bitmask_x16(k => (0 <= circles.xs[k]) & (circles.xs[k] <= @width))
  along = masks.bitmask_x16(k => (0 <= circles.ys[k]) & (circles.ys[k] <= @height))
  first_lanes(circles.size) & across & along
}

// Replaces each rim's bins with the window that they span. This is quicker outside a `simd fn`.
fn look_up_windows(starts: [u32], edit rims: [Rims]) {
  claim every i, ready in rims { is_looked_up(ready, (old rims)[i], starts, ready.size) }

  for i, edit ready in rims {
    for k in 0..ready.size {
      invariant is_looked_up(ready, (old rims)[i], starts, k)

      ready.starts[k] = starts[Int(ready.starts[k])]
      ready.ends[k] = starts[Int(ready.ends[k])]
    }
  }
}

// These two visit rows of holes that, between them, have each hole on a rim just once. The second
// is only for a long window.
pub inline fn Atlas.each_usual_row(self, rims: Rims, lane: Lane16, visit: fn([Pair; lanes])) {
  start = Int(rims.starts[lane])
  window = @holes[start..start + usual_window]
  visit(row_at(window, 0))
  visit(row_at(window, lanes))
}

pub inline fn Atlas.each_extra_row(self, rims: Rims, lane: Lane16, visit: fn([Pair; lanes])) {
  var rest = @holes[Int(rims.starts[lane]) + usual_window..]
  beyond = @holes.size - Int(rims.ends[lane])
  loop {
    visit(row_at(rest, 0))
    rest = rest[lanes..]
    if rest.size <= beyond { break }
  }
}

// This visits the same holes in one loop, for a case that's too rare to need the speed.
pub inline fn Atlas.each_row(self, rims: Rims, lane: Lane16, visit: fn([Pair; lanes])) {
  for at in Int(rims.starts[lane])..Int(rims.ends[lane]) by lanes { visit(row_at(@holes, at)) }
}

// Counts the holes on each circle's rim, sixteen holes at a time. `rims` and `scratch` are only
// room to work in.
pub fn Atlas.count(
  self,
  circles: [Circles],
  edit counts: [[u32; lanes]],
  edit rims: [Rims],
  edit scratch: Selection,
) {
  proved require every drawn in circles { drawn.are_of(@shape) }

  // Each count is what testing every hole of the site, one by one, would give.
  claim triples.are_plain_counts(counts, circles, @corner, @site, @shape.tolerance)

  @prepare(circles, edit rims)
  @count_windows(rims, edit counts, edit scratch)
}

simd fn Atlas.count_windows(
  self,
  rims: [Rims],
  edit counts: [[u32; lanes]],
  edit scratch: Selection,
) {
  require counts.size == rims.size
  claim every i, ready in rims { are_counted(@holes, ready, counts[i]) }

  scratch.clear()
  for i, ready in rims {
    invariant scratch.rows == i and i <= most_rows
    invariant every done in 0..i {
      are_begun(@holes, rims[done], counts[done], scratch.chosen[done])
    }

    if ready.covered != first_lanes(ready.size) {
      panic("the atlas covers each rim that's counted")
    }

    @count_usual_rows(ready, edit counts[i])
    scratch.add_row(ready.long_windows())
  }

  // The long windows are finished afterward, since a branch for them would be hard to predict.
  spec begun = counts
  scratch.list()
  positions = scratch.listed()
  for done, position in positions {
    invariant every i in 0..rims.size, k in 0..lanes {
      if positions[..done].has(u16(lanes * i + k)) {
        is_finished(@holes, rims[i], k, begun[i][k], counts[i][k])
      } else {
        counts[i][k] == begun[i][k]
      }
    }

    (row, lane) = (Int(position) / lanes, Int(position) % lanes)
    counts[row][lane] += u32(@count_extra_rows(rims[row], lane))
  }

  prove every i, ready in rims { are_counted(@holes, ready, counts[i]) } by {
    prove every k in 0..lanes {
      positions.has(u16(lanes * i + k)) == has_bit(scratch.chosen[i], k)
    }

    both_passes_count(@holes, ready, begun[i], scratch.chosen[i], counts[i])
  }
}

inline fn Atlas.count_usual_rows(self, rims: Rims, edit counts: [u32; lanes]) {
  claim every k in 0..rims.size { is_begun(@holes, rims, k, counts[k]) }

  for lane in 0..rims.size {
    var count = 0
    @each_usual_row(rims, lane, holes => { count += rims.count_in(lane, holes) })
    prove is_begun(@holes, rims, lane, count) by {
      start = Int(rims.starts[lane])
      hits_add_up(@holes, start, start + lanes, start + usual_window, rims.rim(lane))
    }

    counts[lane] = u32(count)
  }
}

// Counts in the rows that `each_extra_row` would visit.
inline fn Atlas.count_extra_rows(self, rims: Rims, lane: Lane16) -> Int {
  claim is_rest(@holes, rims, lane, result)

  var at = Int(rims.starts[lane]) + usual_window, count = 0
  spec start = at
  loop {
    invariant start <= at and (at == start or at < rims.ends[lane])
    invariant if at == start {
      count == 0
    } else {
      at <= @holes.size and count == hits(@holes[start..at], rims.rim(lane))
    }

    count += rims.count_in(lane, row_at(@holes, at))
    proof hits_add_up(@holes, start, at, at + lanes, rims.rim(lane))
    at += lanes
    if at >= rims.ends[lane] { break }
  }

  proof overrun_adds_nothing(@holes, rims, lane, at)
  count
}

// If windows have this many holes on average, few are longer than the usual one.
const fitting_window = 19.0

// This was measured. It weighs the time to list a hole against the time to test one.
const listing_cost = 45.0

// About this many holes fit in a core's cache.
const most_listed = 400_000

// Chooses a cell size, which only affects the speed. Smaller cells have shorter windows, but take
// longer to list and more memory.
pub fn best_cell_size(
  ground: Ground,
  width: Local,
  height: Local,
  shape: Shape,
  proposals: Int,
) -> AtlasCellSize {
  (radius, tolerance) = (F64(shape.max_radius), F64(shape.tolerance))
  density = ground.density(2 * shape.max_radius)
  area = F64(width) * F64(height)
  listed = min(density * pi * (1.1 * radius + tolerance).powi(2), F64(ground.size))
    + F64(usual_window + bins)

  // A window has about this many holes for each millimeter of tolerance. A center is two fifths of
  // a cell from the middle on average, which widens the window in the same way.
  per_width = density * 4.0 * pi * 0.8 * radius
  fitting = 2.5 * (fitting_window / per_width - tolerance)
  balanced = (listing_cost * area * listed / (F64(proposals) * per_width)).cbrt()
  affordable = (area * listed / F64(most_listed)).sqrt()
  max(fitting, max(balanced, affordable)).to_int_clamped(1, 11_000)
}

// Why a rim's window has every hole that's on the rim, and what follows it has none.
part of atlas

// What the vector code tests a hole against.
spec data Rim { center: Pair, inner: u32, span: u32 }

spec fn Rims.rim(self, lane: Lane16) -> Rim {
  Rim { center: @centers[lane], inner: @inners[lane], span: @spans[lane] }
}

spec fn is_hit(hole: Pair, rim: Rim) -> Bool {
  opaque

  is_in_span(squared_distance(hole, rim.center), rim.inner, rim.span)
}

spec fn hits(holes: [Pair], rim: Rim) -> Int { holes.count(hole => is_hit(hole, rim)) }

spec fn Rim.is_of(self, x: Local, y: Local, radius: Int, tolerance: Int) -> Bool {
  @center == pair(x, y)
    and @inner == (radius - tolerance) * (radius - tolerance)
    and @span == radius * (4 * tolerance)
}

// The window has `total` hits, and a count may run past its end.
spec fn is_window(holes: [Pair], start: Int, end: Int, rim: Rim, total: Int) -> Bool {
  0 <= start <= end <= holes.size - usual_window
    and hits(holes[start..end], rim) == total
    and every i in end..end + usual_window { not is_hit(holes[i], rim) }
}

spec fn Atlas.covers_lane(self, circles: Circles, lane: Lane16) -> Bool {
  lane < circles.size and 0 <= circles.xs[lane] <= @width and 0 <= circles.ys[lane] <= @height
}

spec fn Atlas.are_windows(self, rims: Rims, circles: Circles) -> Bool {
  opaque

  rims.size == circles.size and every k in 0..lanes {
    if has_bit(rims.covered, k) and @shape.min_radius <= circles.radii[k] <= @shape.max_radius {
      is_window(
        @holes,
        rims.starts[k],
        rims.ends[k],
        rims.rim(k),
        circles.plain_count(k, @corner, @site, @shape.tolerance),
      )
    }
  }
}

spec fn is_located(layout: Layout, coordinate: Int, cell: Int, distance: Int) -> Bool {
  0 <= cell
    and cell * layout.cell_size <= coordinate
    and distance == (coordinate - layout.middle_at(cell)).abs()
    and 2 * distance <= layout.cell_size + 1
}

// The bins from `start` to `end` are in one cell, and span the rim's distances from its middle.
spec fn spans_rim(layout: Layout, x: Int, y: Int, radius: Short, start: Int, end: Int) -> Bool {
  cell = start / (bins + 1)
  (dx, dy) = ((x - layout.middle_of(cell).0).abs(), (y - layout.middle_of(cell).1).abs())
  if 2 * max(dx, dy) > layout.cell_size + 1 { return false }

  slack = at_least_length(i32(dx), i32(dy)) + layout.tolerance
  (near, far) = (max(radius - slack, 0), min(radius + slack, max_apart))
  start == cell * (bins + 1) + bin_at(layout, near * near)
    and end == cell * (bins + 1) + bin_at(layout, far * far) + 1
}

spec fn are_bins_of(layout: Layout, x: Int, y: Int, radius: Short, start: Int, end: Int) -> Bool {
  opaque

  if 0 <= x < layout.columns * layout.cell_size
      and 0 <= y < layout.cells_per_column * layout.cell_size
      and layout.columns * layout.cells_per_column <= most_cells {
    spans_rim(layout, x, y, radius, start, end)
  } else {
    true
  }
}

spec fn is_aimed(layout: Layout, rims: Rims, circles: Circles, k: Lane16) -> Bool {
  (x, y, radius) = (circles.xs[k], circles.ys[k], circles.radii[k])
  rims.rim(k).is_of(x, y, radius, layout.tolerance)
    and are_bins_of(layout, x, y, radius, rims.starts[k], rims.ends[k])
}

spec fn Atlas.are_aimed(self, rims: Rims, circles: Circles) -> Bool {
  opaque

  rims.size == circles.size and every k in 0..lanes {
    has_bit(rims.covered, k) == @covers_lane(circles, k) and is_aimed(@layout, rims, circles, k)
  }
}

// The first `done` lanes have been looked up, and nothing else has changed.
spec fn is_looked_up(rims: Rims, before: Rims, starts: [u32], done: Int) -> Bool {
  rims == Rims { ..before, starts: rims.starts, ends: rims.ends } and every k in 0..lanes {
    if k < done {
      starts.get(before.starts[k]) == rims.starts[k] and starts.get(before.ends[k]) == rims.ends[k]
    } else {
      before.starts[k] == rims.starts[k] and before.ends[k] == rims.ends[k]
    }
  }
}

spec fn bin_at(layout: Layout, squared: Int) -> Int {
  opaque

  claim 0 <= result < bins

  layout.bin(i32.wrap(squared))
}

proof fn bins_rise(layout: Layout, a: i32, b: i32) {
  require 0 <= a <= b
  claim bin_at(layout, a) <= bin_at(layout, b)

  rounding_keeps_order(a, b, layout.bins_per_area, layout.bin_at_middle)
}

proof fn rounding_keeps_order(a: i32, b: i32, scale: F32, offset: F32) {
  require 0 <= a <= b, 0.0 < scale <= 100.0, -1e12 <= offset <= 0.0
  claim F32(a).mul_add(scale, offset).to_int_clamped(0, bins - 1)
    <= F32(b).mul_add(scale, offset).to_int_clamped(0, bins - 1)
}

proof fn length_is_enough(dx: OffMiddle, dy: OffMiddle) {
  spec length = Int(at_least_length(dx, dy))
  claim length >= 0 and dx * dx + dy * dy <= length * length

  // What's added to the longer side is at least 425 / 1024 of the shorter.
  (long, short) = (Int(max(dx, dy)), Int(min(dx, dy)))
  more = length - long
  product_grows(425 * short, 425 * short, 1024 * more, 1024 * more)
}

// Seen from a point that's within `aside` of its center, a rim is only that much wider.
proof fn rim_from_aside(dx: Int, dy: Int, radius: Int, tolerance: Int, x: Int, y: Int, aside: Int) {
  spec near = max(radius - tolerance - aside, 0)
  spec far = radius + tolerance + aside

  require 0 <= tolerance <= radius, is_on_rim(dx, dy, radius, tolerance)
  require aside >= 0, x * x + y * y <= aside * aside

  claim near * near <= (dx + x) * (dx + x) + (dy + y) * (dy + y) <= far * far

  triangle_inequality(dx, dy, radius + tolerance, x, y, aside)
  if (dx + x) * (dx + x) + (dy + y) * (dy + y) < near * near {
    triangle_inequality(dx + x, dy + y, near, -x, -y, aside)
  }
}

// A circle of the layout's shape, whose center is in the cell that has this middle.
spec data Placed { x: Local, y: Local, radius: Short, middle: Spot, rim: Rim }

spec fn Placed.fits(self, layout: Layout) -> Bool {
  slack = 71 * layout.cell_size / 100 + 4
  2 * (@x - @middle.0).abs() <= layout.cell_size + 1
    and 2 * (@y - @middle.1).abs() <= layout.cell_size + 1
    and layout.tolerance < @radius
    and layout.nearest <= max(@radius - layout.tolerance - slack, 0)
    and @radius + layout.tolerance + slack <= layout.farthest <= max_apart / 2 + slack
    and @rim.is_of(@x, @y, @radius, layout.tolerance)
}

spec fn Placed.slack(self, layout: Layout) -> Int {
  require @fits(layout)

  at_least_length(i32((@x - @middle.0).abs()), i32((@y - @middle.1).abs())) + layout.tolerance
}

spec fn Placed.first_bin(self, layout: Layout) -> Int {
  require @fits(layout)

  near = max(@radius - @slack(layout), 0)
  bin_at(layout, near * near)
}

spec fn Placed.last_bin(self, layout: Layout) -> Int {
  require @fits(layout)

  far = min(@radius + @slack(layout), max_apart)
  bin_at(layout, far * far)
}

proof fn hit_is_on_rim(layout: Layout, circle: Placed, spot: Spot) {
  require circle.fits(layout), is_near(spot, layout, circle.middle)
  claim is_hit(pair(spot.0, spot.1), circle.rim)
    == is_on_rim(spot.0 - circle.x, spot.1 - circle.y, circle.radius, layout.tolerance)

  pairs_are_exact(spot.0, spot.1, circle.x, circle.y)
}

proof fn spare_is_no_hit(layout: Layout, circle: Placed) {
  require circle.fits(layout)
  claim not is_hit(spare_for(circle.middle), circle.rim)

  (spare, center) = (spare_for(circle.middle), circle.rim.center)
  (dx, dy) = (Int(x_of(spare) -% x_of(center)), Int(y_of(spare) -% y_of(center)))
  outer = circle.radius + layout.tolerance
  differences_wrap(circle.middle.0 + 32_768, circle.middle.1, circle.x, circle.y)
  is_in_square(dx, dy, outer)
}

proof fn rim_is_in_bins(layout: Layout, circle: Placed, spot: Spot) {
  require circle.fits(layout)
  require is_on_rim(spot.0 - circle.x, spot.1 - circle.y, circle.radius, layout.tolerance)
  claim is_near(spot, layout, circle.middle)
  claim circle.first_bin(layout)
    <= bin_for(layout, pair(spot.0, spot.1), pair(circle.middle.0, circle.middle.1))
    <= circle.last_bin(layout)

  (dx, dy) = (spot.0 - circle.x, spot.1 - circle.y)
  (x, y) = (circle.x - circle.middle.0, circle.y - circle.middle.1)
  (radius, tolerance) = (circle.radius, layout.tolerance)
  squared = (dx + x) * (dx + x) + (dy + y) * (dy + y)

  // The cell lists the hole.
  most = 71 * layout.cell_size / 100 + 4
  corner_is_near(x, y, layout.cell_size)
  rim_from_aside(dx, dy, radius, tolerance, x, y, most)
  (low, high) = (max(radius - tolerance - most, 0), radius + tolerance + most)
  product_grows(high, high, layout.farthest, layout.farthest)
  is_in_square(dx + x, dy + y, layout.farthest)
  listed_in_its_bin(layout, spot, circle.middle, squared)

  // Its bin is in the window.
  length_is_enough(i32(x.abs()), i32(y.abs()))
  rim_from_aside(dx, dy, radius, tolerance, x, y, circle.slack(layout) - tolerance)
  (near, far) =
    (max(radius - circle.slack(layout), 0), min(radius + circle.slack(layout), max_apart))
  prove near * near <= squared <= far * far
  bins_rise(layout, i32(near * near), i32(squared))
  bins_rise(layout, i32(squared), i32(far * far))
}

proof fn corner_is_near(x: Int, y: Int, cell_size: AtlasCellSize) {
  spec most = 71 * cell_size / 100 + 4

  require 2 * x.abs() <= cell_size + 1, 2 * y.abs() <= cell_size + 1

  claim x * x + y * y <= most * most

  // 1.42 is over √2, so each square is under half of the limit.
  product_grows(142 * x.abs(), 142 * x.abs(), 100 * most, 100 * most)

  // The same goes for y.
  product_grows(142 * y.abs(), 142 * y.abs(), 100 * most, 100 * most)
}

proof fn listed_in_its_bin(layout: Layout, spot: Spot, middle: Spot, squared: Int) {
  spec dx = spot.0 - middle.0
  spec dy = spot.1 - middle.1

  require is_near(spot, layout, middle), squared == dx * dx + dy * dy
  require layout.nearest * layout.nearest <= squared <= layout.farthest * layout.farthest

  claim bin_for(layout, pair(spot.0, spot.1), pair(middle.0, middle.1)) == bin_at(layout, squared)

  pairs_are_exact(spot.0, spot.1, middle.0, middle.1)
}

// A run of bins has the hits of just those holes whose bins they are.
proof fn hits_of_bins(
  holes: [Pair],
  starts: [u32],
  pairs: [Pair],
  layout: Layout,
  middle: Spot,
  rim: Rim,
  first: Int,
  end: Int,
) {
  spec center = pair(middle.0, middle.1)

  require is_listing(holes, starts, pairs, layout, middle), 0 <= first <= end <= bins
  decreases end

  claim starts.size == bins + 1 and starts[first] <= starts[end] <= holes.size
  claim hits(holes[starts[first]..starts[end]], rim)
    == pairs.count(hole => first <= bin_for(layout, hole, center) < end and is_hit(hole, rim))

  if first == end { return }
  hits_of_bins(holes, starts, pairs, layout, middle, rim, first, end - 1)
  prove holes[starts[first]..starts[end]]
    == holes[starts[first]..starts[end - 1]] + holes[starts[end - 1]..starts[end]]
}

proof fn near_pairs_have_rim(spots: [Spot], layout: Layout, circle: Placed) {
  spec pairs = pairs_near(spots, layout, circle.middle)
  spec center = pair(circle.middle.0, circle.middle.1)

  require circle.fits(layout)

  claim hits(pairs, circle.rim)
    == spots_on_rim(spots, circle.x, circle.y, circle.radius, layout.tolerance)
  claim every hole in pairs {
    if is_hit(hole, circle.rim) {
      circle.first_bin(layout) <= bin_for(layout, hole, center) <= circle.last_bin(layout)
    }
  }

  (x, y, radius, tolerance) = (circle.x, circle.y, circle.radius, layout.tolerance)
  near = spots.filter(spot => is_near(spot, layout, circle.middle))
  unfold pairs_near(spots, layout, circle.middle)
  prove every spot in near {
    is_hit(pair(spot.0, spot.1), circle.rim) == is_on_rim(spot.0 - x, spot.1 - y, radius, tolerance)
  } by {
    hit_is_on_rim(layout, circle, spot)
  }

  prove every spot in spots {
    if is_on_rim(spot.0 - x, spot.1 - y, radius, tolerance) {
      is_near(spot, layout, circle.middle)
        and circle.first_bin(layout)
          <= bin_for(layout, pair(spot.0, spot.1), center)
          <= circle.last_bin(layout)
    }
  } by {
    rim_is_in_bins(layout, circle, spot)
  }

  count_of_filter(
    spots,
    spot => is_near(spot, layout, circle.middle),
    spot => is_on_rim(spot.0 - x, spot.1 - y, radius, tolerance),
  )
  count_in_step(
    pairs,
    hole => is_hit(hole, circle.rim),
    near,
    spot => is_on_rim(spot.0 - x, spot.1 - y, radius, tolerance),
  )
}

proof fn bins_are_in_order(layout: Layout, circle: Placed) {
  require circle.fits(layout)
  claim 0 <= circle.first_bin(layout) <= circle.last_bin(layout) < bins

  slack = circle.slack(layout)
  (near, far) = (max(circle.radius - slack, 0), min(circle.radius + slack, max_apart))
  bins_rise(layout, i32(near * near), i32(far * far))
}

// The bins from `first` to `end` make a window, if every hit is in one of them.
proof fn bins_are_window(
  holes: [Pair],
  starts: [u32],
  pairs: [Pair],
  layout: Layout,
  middle: Spot,
  rim: Rim,
  first: Int,
  end: Int,
) {
  spec center = pair(middle.0, middle.1)

  require is_listing(holes, starts, pairs, layout, middle), 0 <= first <= end <= bins
  require every hole in pairs {
    not is_hit(hole, rim) or first <= bin_for(layout, hole, center) < end
  }

  require not is_hit(spare_for(middle), rim)

  claim starts.size == bins + 1
    and is_window(holes, starts[first], starts[end], rim, hits(pairs, rim))

  hits_of_bins(holes, starts, pairs, layout, middle, rim, first, end)
  hits_of_bins(holes, starts, pairs, layout, middle, rim, end, bins)
  count_range(holes[starts[end]..starts[bins]], hole => is_hit(hole, rim))
}

proof fn lane_has_window(
  atlas: Atlas,
  x: Local,
  y: Local,
  radius: Short,
  rim: Rim,
  start: Size,
  end: Size,
) {
  spec layout = atlas.layout

  require 0 <= x <= atlas.width, 0 <= y <= atlas.height
  require atlas.shape.min_radius <= radius <= atlas.shape.max_radius
  require rim.is_of(x, y, radius, layout.tolerance), are_bins_of(layout, x, y, radius, start, end)
  require start < atlas.starts.size, end < atlas.starts.size

  claim is_window(
    atlas.holes,
    atlas.starts[start],
    atlas.starts[end],
    rim,
    holes_around(atlas.site, atlas.corner.x + x, atlas.corner.y + y, radius, atlas.shape.tolerance),
  )

  prove spans_rim(layout, x, y, radius, start, end)
  cell = start / (bins + 1)
  circle = Placed { x, y, radius, middle: atlas.middles[cell], rim }
  (first, last) = (circle.first_bin(layout), circle.last_bin(layout))
  prove start == cell * (bins + 1) + first and end == cell * (bins + 1) + last + 1
  bins_are_in_order(layout, circle)
  near_pairs_have_rim(atlas.spots, layout, circle)
  spare_is_no_hit(layout, circle)
  pairs = pairs_near(atlas.spots, layout, circle.middle)
  bins_are_window(
    atlas.holes,
    starts_of(atlas.starts, cell),
    pairs,
    layout,
    circle.middle,
    rim,
    first,
    last + 1,
  )
}

proof fn bins_give_windows(atlas: Atlas, circles: Circles, aimed: Rims, rims: Rims) {
  require atlas.are_aimed(aimed, circles), is_looked_up(rims, aimed, atlas.starts, rims.size)
  claim atlas.are_windows(rims, circles)

  prove every k in 0..lanes {
    if has_bit(rims.covered, k)
        and atlas.shape.min_radius <= circles.radii[k] <= atlas.shape.max_radius {
      is_window(
        atlas.holes,
        rims.starts[k],
        rims.ends[k],
        rims.rim(k),
        circles.plain_count(k, atlas.corner, atlas.site, atlas.shape.tolerance),
      )
    }
  } by {
    lane_has_window(
      atlas,
      circles.xs[k],
      circles.ys[k],
      circles.radii[k],
      rims.rim(k),
      aimed.starts[k],
      aimed.ends[k],
    )
  }
}

proof fn bits_count_hits(mask: u16, holes: [Pair; lanes], rim: Rim) {
  require every k in 0..lanes { has_bit(mask, k) == is_hit(holes[k], rim) }
  claim mask.count_ones() == hits(holes, rim)

  count_in_step(range_list(0, lanes), k => has_bit(mask, k), holes, hole => is_hit(hole, rim))
}

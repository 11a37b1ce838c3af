// What an atlas lists, and why no hole is dropped or repeated on the way.
part of atlas

spec fn Layout.is_for(self, shape: Shape, width: Int, height: Int) -> Bool {
  slack = 71 * @cell_size / 100 + 4
  shape.max_radius + shape.tolerance <= max_apart / 2
    and @tolerance == shape.tolerance
    and @nearest == max(shape.min_radius - shape.tolerance - slack, 0)
    and @farthest == shape.max_radius + shape.tolerance + slack
    and @columns == (width + 1) / @cell_size + 1
    and @cells_per_column == (height + 1) / @cell_size + 1
    and @columns * @cells_per_column <= most_cells
}

spec fn Layout.middle_at(self, cell: Int) -> Int { cell * @cell_size + @cell_size / 2 }

// The cells are numbered column by column.
spec fn Layout.middle_of(self, cell: Int) -> (Int, Int) {
  opaque

  per_column = max(@cells_per_column, 1)
  (@middle_at(cell / per_column), @middle_at(cell % per_column))
}

proof fn cell_has_middle(layout: Layout, column: Int, row: Int) {
  require 0 <= column, 0 <= row < layout.cells_per_column
  claim layout.middle_of(column * layout.cells_per_column + row)
    == (layout.middle_at(column), layout.middle_at(row))
}

// The ground reaches far enough beyond the centers to have all of their rims.
spec fn has_margin(ground: Ground, width: Int, height: Int, shape: Shape) -> Bool {
  (area, corner, outer) = (ground.area, ground.corner, shape.max_radius + shape.tolerance)
  area.west <= corner.x - outer
    and corner.x + width + outer <= area.east
    and area.south <= corner.y - outer
    and corner.y + height + outer <= area.north
}

spec fn spots_of(ground: Ground) -> [Spot] {
  range_list(0, ground.size).map(i => (ground.xs[i], ground.ys[i]))
}

spec fn runs_north(spots: [Spot]) -> Bool {
  every j in 0..spots.size {
    every i in 0..j { spots[i].1 <= spots[j].1 }
  }
}

spec fn spots_on_rim(spots: [Spot], x: Int, y: Int, radius: Int, tolerance: Int) -> Int {
  spots.count(spot => is_on_rim(spot.0 - x, spot.1 - y, radius, tolerance))
}

// Each rim that the atlas covers has as many of the spots as of the site's holes.
spec fn have_whole_rims(
  spots: [Spot],
  site: [Point],
  corner: Point,
  shape: Shape,
  width: Int,
  height: Int,
) -> Bool {
  opaque

  every x in 0..width + 1, y in 0..height + 1, radius in 0..shape.max_radius + 1 {
    spots_on_rim(spots, x, y, radius, shape.tolerance)
      == holes_around(site, corner.x + x, corner.y + y, radius, shape.tolerance)
  }
}

proof fn ground_has_whole_rims(
  ground: Ground,
  spots: [Spot],
  shape: Shape,
  width: Int,
  height: Int,
) {
  require has_margin(ground, width, height, shape), is_permutation(spots, spots_of(ground))
  claim have_whole_rims(spots, ground.site, ground.corner, shape, width, height)

  prove every x in 0..width + 1, y in 0..height + 1, radius in 0..shape.max_radius + 1 {
    spots_on_rim(spots, x, y, radius, shape.tolerance) == holes_around(
      ground.site,
      ground.corner.x + x,
      ground.corner.y + y,
      radius,
      shape.tolerance,
    )
  } by {
    ground_has_whole_rim(ground, spots, x, y, radius, shape.tolerance)
  }
}

proof fn ground_has_whole_rim(
  ground: Ground,
  spots: [Spot],
  x: Int,
  y: Int,
  radius: Size,
  tolerance: Size,
) {
  spec east = ground.corner.x + x
  spec north = ground.corner.y + y
  spec outer = radius + tolerance

  require is_permutation(spots, spots_of(ground))
  require ground.area.west <= east - outer, east + outer <= ground.area.east
  require ground.area.south <= north - outer, north + outer <= ground.area.north

  claim spots_on_rim(spots, x, y, radius, tolerance)
    == holes_around(ground.site, east, north, radius, tolerance)

  prove every hole in ground.site {
    ground.area.has(hole) or not is_on_rim(hole.x - east, hole.y - north, radius, tolerance)
  } by {
    is_in_square(hole.x - east, hole.y - north, outer)
  }

  count_of_filter(
    ground.site,
    hole => ground.area.has(hole),
    hole => is_on_rim(hole.x - east, hole.y - north, radius, tolerance),
  )
  count_in_step(
    ground.points,
    hole => is_on_rim(hole.x - east, hole.y - north, radius, tolerance),
    spots_of(ground),
    spot => is_on_rim(spot.0 - x, spot.1 - y, radius, tolerance),
  )
}

spec fn is_near(spot: Spot, layout: Layout, middle: Spot) -> Bool {
  (spot.0 - middle.0).abs() <= layout.farthest and (spot.1 - middle.1).abs() <= layout.farthest
}

// The holes in the square around a cell's middle.
spec fn pairs_near(spots: [Spot], layout: Layout, middle: Spot) -> [Pair] {
  opaque

  spots.filter(spot => is_near(spot, layout, middle)).map(spot => pair(spot.0, spot.1))
}

proof fn run_is_square(
  spots: [Spot],
  strip: [Spot],
  pairs: [Pair],
  south: Int,
  north: Int,
  layout: Layout,
  middle: Spot,
) {
  require strip == spots.filter(spot => (spot.0 - middle.0).abs() <= layout.farthest)
  require 0 <= south <= north <= strip.size <= pairs.size
  require every i, spot in strip {
    pairs[i] == pair(spot.0, spot.1)
      and ((spot.1 - middle.1).abs() <= layout.farthest) == (south <= i < north)
  }

  claim pairs[south..north] == pairs_near(spots, layout, middle)

  filter_twice(
    spots,
    spot => (spot.0 - middle.0).abs() <= layout.farthest,
    spot => is_near(spot, layout, middle),
  )
  filter_is_run(strip, south, north, spot => is_near(spot, layout, middle))
}

spec fn bin_for(layout: Layout, hole: Pair, middle: Pair) -> Int {
  opaque

  layout.bin_of(hole, middle)
}

spec fn bin_size(hole_bins: [Bin], bin: Int) -> Int { hole_bins.count(other => other == bin) }

proof fn bins_add_up(hole_bins: [Bin], bin: Int) {
  claim hole_bins.count(other => other < bin + 1)
    == hole_bins.count(other => other < bin) + bin_size(hole_bins, bin)
}

// Each bin starts where the one before it will end.
spec fn have_room(starts: [u32; bins + 1], hole_bins: [Bin]) -> Bool {
  (every bin in 0..bins { starts[bin + 1] == starts[bin] + bin_size(hole_bins, bin) })
    and every j in 0..bins + 1 {
      every i in 0..j { starts[i] <= starts[j] }
    }
}

spec fn in_bin(pairs: [Pair], hole_bins: [Bin], bin: Int) -> [Pair] {
  require hole_bins.size == pairs.size
  claim result.size == bin_size(hole_bins, bin)

  if pairs.size == 0 { return [] }
  last = pairs.size - 1
  before = in_bin(pairs[..last], hole_bins[..last], bin)
  if hole_bins[last] == bin { before + [pairs[last]] } else { before }
}

proof fn in_bin_is_filter(pairs: [Pair], hole_bins: [Bin], bin: Int, layout: Layout, middle: Pair) {
  require hole_bins.size == pairs.size
  require every i, hole in pairs { hole_bins[i] == bin_for(layout, hole, middle) }
  claim in_bin(pairs, hole_bins, bin) == pairs.filter(hole => bin_for(layout, hole, middle) == bin)

  if pairs.size == 0 { return }
  in_bin_is_filter(pairs[..pairs.size - 1], hole_bins[..pairs.size - 1], bin, layout, middle)
}

spec fn has_spares(holes: [Pair], start: Int, spare: Pair) -> Bool {
  0 <= start <= holes.size - usual_window
    and every i in start..start + usual_window { holes[i] == spare }
}

// `starts` are those of one cell's bins, which have just the right ones of `pairs`.
spec fn is_listing(
  holes: [Pair],
  starts: [u32],
  pairs: [Pair],
  layout: Layout,
  middle: Spot,
) -> Bool {
  opaque

  starts.size == bins + 1
    and has_spares(holes, starts[bins], spare_for(middle))
    and every bin in 0..bins {
      starts[bin] <= starts[bin + 1] <= starts[bins]
        and holes[starts[bin]..starts[bin + 1]]
          == pairs.filter(hole => bin_for(layout, hole, pair(middle.0, middle.1)) == bin)
    }
}

proof fn bins_are_a_listing(
  holes: [Pair],
  starts: [u32; bins + 1],
  pairs: [Pair],
  hole_bins: [Bin],
  layout: Layout,
  middle: Spot,
) {
  spec center = pair(middle.0, middle.1)

  require hole_bins.size == pairs.size, has_spares(holes, starts[bins], spare_for(middle))
  require every i, hole in pairs { hole_bins[i] == bin_for(layout, hole, center) }
  require every bin in 0..bins {
    starts[bin] <= starts[bin + 1] <= starts[bins]
      and holes[starts[bin]..starts[bin + 1]] == in_bin(pairs, hole_bins, bin)
  }

  claim is_listing(holes, starts, pairs, layout, middle)

  prove every bin in 0..bins {
    in_bin(pairs, hole_bins, bin) == pairs.filter(hole => bin_for(layout, hole, center) == bin)
  } by {
    in_bin_is_filter(pairs, hole_bins, bin, layout, center)
  }
}

spec fn starts_of(starts: [u32], cell: Int) -> [u32] {
  require 0 <= cell, (bins + 1) * (cell + 1) <= starts.size

  starts[(bins + 1) * cell..(bins + 1) * (cell + 1)]
}

spec fn are_listed(
  holes: [Pair],
  starts: [u32],
  middles: [Spot],
  spots: [Spot],
  layout: Layout,
) -> Bool {
  opaque

  starts.size == (bins + 1) * middles.size and every cell, middle in middles {
    layout.middle_of(cell) == middle
      and is_listing(
        holes,
        starts_of(starts, cell),
        pairs_near(spots, layout, middle),
        layout,
        middle,
      )
  }
}

proof fn one_more_is_listed(
  before: [Pair],
  holes: [Pair],
  starts: [u32],
  more: [u32; bins + 1],
  middles: [Spot],
  middle: Spot,
  spots: [Spot],
  layout: Layout,
) {
  require are_listed(before, starts, middles, spots, layout), before.is_prefix_of(holes)
  require layout.middle_of(middles.size) == middle
  require is_listing(holes, more, pairs_near(spots, layout, middle), layout, middle)
  claim are_listed(holes, starts + more, middles + [middle], spots, layout)

  unfold are_listed(before, starts, middles, spots, layout)
}

part of patch

// The lanes have the points' offsets in order, and the rest of them are spare.
spec fn are_packed(blocks: [Block], points: [Point], origin: Point) -> Bool {
  points.size <= lanes * blocks.size and every row, block in blocks {
    every k in 0..lanes {
      if lanes * row + k < points.size {
        block.xs[k] == points[lanes * row + k].x - origin.x
          and block.ys[k] == points[lanes * row + k].y - origin.y
      } else {
        block.xs[k] == nowhere
      }
    }
  }
}

proof fn has_whole_rim(patch: Patch, circle: Circle, tolerance: Tolerance) {
  require patch.covers(circle, tolerance)
  claim holes_on_rim(patch.points, circle, tolerance) == holes_on_rim(patch.site, circle, tolerance)
  claim (circle.center.x - patch.origin.x).abs() <= patch.reach

  (center, origin, outer) = (circle.center, patch.origin, circle.radius + tolerance)
  prove every point in patch.site {
    if lies_on_rim(point, circle, tolerance) { is_within(point, origin, patch.reach) }
  } by {
    triangle_inequality(
      point.x - center.x,
      point.y - center.y,
      outer,
      center.x - origin.x,
      center.y - origin.y,
      patch.reach - outer,
    )
  }
}

proof fn blocks_count_points(
  blocks: [Block],
  points: [Point],
  origin: Point,
  circle: Circle,
  tolerance: Tolerance,
) {
  spec x = circle.center.x - origin.x
  spec y = circle.center.y - origin.y
  spec inner = max(circle.radius - tolerance, 0)
  spec outer = circle.radius + tolerance

  require are_packed(blocks, points, origin), x.abs() <= 1_000_000
  decreases blocks.size

  claim blocks.sum(block => holes_between(block, x, y, inner, outer))
    == holes_on_rim(points, circle, tolerance)

  if blocks.size == 0 { return }
  last = blocks[blocks.size - 1]
  start = min(lanes * (blocks.size - 1), points.size)
  used = points.size - start
  blocks_count_points(blocks[..blocks.size - 1], points[..start], origin, circle, tolerance)
  count_in_step(
    range_list(0, used),
    k => 0 <= k < lanes and is_between(last.xs[k] - x, last.ys[k] - y, inner, outer),
    points[start..],
    point => lies_on_rim(point, circle, tolerance),
  )
  prove every k in used..lanes { not is_between(last.xs[k] - x, last.ys[k] - y, inner, outer) } by {
    is_in_square(last.xs[k] - x, last.ys[k] - y, outer)
  }

  range_list_join(0, used, lanes)
  prove holes_between(last, x, y, inner, outer) == holes_on_rim(points[start..], circle, tolerance)
}

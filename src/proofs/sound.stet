part of sound

proof fn rim_has_own_positions(
  rim: [Size],
  site: Site,
  circle: Circle,
  kind: Kind,
  tolerance: Int,
) {
  require is_permutation(rim, indexes_on_rim_spec(site.positions, circle, tolerance))

  claim every index in rim { index < site.size() }
  claim is_permutation(
    rim.filter(index => site.fits_at(index, kind)).map(index => site.position_at(index)),
    site.positions_for(kind).filter(point => lies_on_rim(point, circle, tolerance)),
  )

  kind_first_or_last(site, kind, point => lies_on_rim(point, circle, tolerance))
  permutation_map(
    rim.filter(index => site.fits_at(index, kind)),
    fitting_on_rim(site, circle, kind, tolerance),
    index => site.position_at(index),
  )
}

proof fn surroundings_have_whole_rim(
  around: [Point],
  holes: [Point],
  circle: Circle,
  tolerance: Tolerance,
) {
  spec reach = circle.surroundings_radius()

  require tolerance < circle.radius
  require is_permutation(around, holes.filter(point => is_within(point, circle.center, reach)))

  claim holes_on_rim(around, circle, tolerance) == holes_on_rim(holes, circle, tolerance)

  count_of_filter(
    holes,
    point => is_within(point, circle.center, reach),
    point => lies_on_rim(point, circle, tolerance),
  )
}

part of kindred

// What's true of the traits that fit is true of the ring's own holes.
proof fn rim_has_own_holes(
  indexes: [Size],
  rim: [Traits],
  site: Site,
  circle: Circle,
  kind: Kind,
  tolerance: Int,
) {
  spec spread = site.grouping.spread

  require is_permutation(indexes, indexes_on_rim_spec(site.positions, circle, tolerance))
  require rim.size == indexes.size, every k, index in indexes { rim[k] == site.traits_at(index) }

  claim rim.count(hole => is_of_kind(hole, kind, spread))
    == holes_on_rim(site.positions_for(kind), circle, tolerance)
  claim every hole in rim {
    if is_of_kind(hole, kind, spread) {
      any index in fitting_on_rim(site, circle, kind, tolerance) { site.traits_at(index) == hole }
    }
  }

  one_index_for_each(site, circle, kind, tolerance)
  count_of_permutation(
    indexes,
    indexes_on_rim_spec(site.positions, circle, tolerance),
    index => site.fits_at(index, kind),
  )
  count_in_step(
    rim,
    hole => is_of_kind(hole, kind, spread),
    indexes,
    index => site.fits_at(index, kind),
  )
}

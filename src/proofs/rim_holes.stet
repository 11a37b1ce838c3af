part of rim_holes

pub proof fn one_index_for_each(site: Site, circle: Circle, kind: Kind, tolerance: Int) {
  claim fitting_on_rim(site, circle, kind, tolerance).size
    == holes_on_rim(site.positions_for(kind), circle, tolerance)

  kind_first_or_last(site, kind, point => lies_on_rim(point, circle, tolerance))
  filter_is(site.positions_for(kind), point => lies_on_rim(point, circle, tolerance))
}

proof fn rim_is_within_reach(near: [Size], holes: [Point], circle: Circle, tolerance: Tolerance) {
  spec all = range_list(0, holes.size)
  spec reach = circle.radius + tolerance

  require is_permutation(near, all.filter(index => is_within(holes[index], circle.center, reach)))

  claim every index in near { index < holes.size }
  claim is_permutation(
    near.filter(index => lies_on_rim(holes[index], circle, tolerance)),
    indexes_on_rim_spec(holes, circle, tolerance),
  )

  prove every index in near { index < holes.size }
  filter_twice(
    all,
    index => holes.get(index) is some(hole) and is_within(hole, circle.center, reach),
    index => holes.get(index) is some(hole) and lies_on_rim(hole, circle, tolerance),
  )
  permutation_filter(
    near,
    all.filter(index => is_within(holes[index], circle.center, reach)),
    index => holes.get(index) is some(hole) and lies_on_rim(hole, circle, tolerance),
  )
}

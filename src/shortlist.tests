import ./helpers { zero }

type Few = Int where 1 <= it <= 12

test "it keeps the first lead to each circle above its floor, and no more than it has room for" (
  finds: List<(Few, u8)>,
  room: Few,
) {
  offered = finds.map(((radius, turn)) => Lead {
    circle: Circle { center: zero, radius },
    turn,
    ceiling: F32(radius / 2),
  })

  var shortlist = Shortlist(Shape { min_radius: 1, max_radius: 12, tolerance: 0 }, room)
  for lead in offered { shortlist.add(lead) }
  (kept, floor) = shortlist.finish()

  first = offered.filter(
    lead => offered.all(other => other.circle != lead.circle or lead.turn <= other.turn)
  )
  var expected = first.filter(lead => lead.ceiling > floor).sorted_by(lead => lead.circle.radius)
  expected.dedup()
  expect kept.sorted_by(lead => lead.circle.radius) == expected
  expect kept.size <= room
  if floor >= 0.0 {
    expect Set.of(offered.filter(lead => lead.ceiling >= floor).map(lead => lead.circle)).size
      > room
  }
}

import ./dig { Dig }
import ./helpers { Dug, dug, grouped_site, ring_of, usual_shape, zero }
import ./plain

const rim = Circle { center: zero, radius: 5000 }

fn rated(holes: [Dug], sought: Kind, min_holes: Int = 6) -> Ring? {
  site = grouped_site(holes)
  rate_as(Setup(site, usual_shape, min_holes, 1), rim, sought)
}

test "a ring is scored as if the site had only the holes that fit it" {
  (posts, clutter) = (ring_of(9, rim), ring_of(30, Circle { ..rim, radius: 10_000 }))
  strangers =
    ring_of(7, Circle { ..rim, radius: 5100 }) + ring_of(50, Circle { ..rim, radius: 900 })
  holes = dug(posts, "a", "0.3")
    + dug(clutter)
    + each(dug(strangers, "b", "0.3"), dug(strangers, "a", "0.299"), dug(strangers, "", "0.401"))
  kind = Kind { text: 0, least: 300 }
  alone = plain.rate(posts + clutter, Dig(clutter), rim, usual_shape) else panic("it's a ring")
  expect rated(holes, kind) == Ring { ..alone, kind }
}

test "a ring is scored for its own kind, and not the one that was sought" {
  holes = dug(ring_of(9, rim), "", "0.35") + dug([zero], "a", "0.3")
  alone =
    plain.rate(ring_of(9, rim), Dig(ring_of(9, rim)), rim, usual_shape) else panic("it's a ring")
  expect rated(holes, Kind { text: 0, least: 300 }) == Ring { ..alone, kind: Kind { least: 350 } }
}

test "only the holes that fit count toward the fewest that make a house" {
  holes = dug(ring_of(6, rim), "a") + dug(ring_of(9, rim), "b")
  expect rated(holes, Kind { text: 0 }, 6)?.count == 6
  expect rated(holes, Kind { text: 0 }, 7) is none
}

test "a hole seeks its own kind, and with a number and no text, each nearby text too" {
  posts = ring_of(9, rim)
  site = grouped_site(
    dug(posts[..3], "a", "0.3")
      + dug(posts[3..5], "b", "0.35")
      + dug(posts[5..8], "c", "0.401")
      + dug(posts[8..], "", "0.3")
  )
  setup = Setup(site, usual_shape, 6, 1)
  expect kinds_to_seek(setup, 0) == [Kind { text: 0, least: 300 }]
  expect kinds_to_seek(setup, 3).is_empty()
  expect Set.of(kinds_to_seek(setup, 8))
    == Set.of([Kind { text: 0, least: 300 }, Kind { text: 1, least: 300 }])
}

test "a hole that's found part of a house goes on to find the rest" {
  (phase, depth) = each(("a", "0.3"), ("", "0.3"), ("a", ""), ("", ""))
  posts = ring_of(10, rim)
  site = grouped_site(dug(posts[..5], phase, depth) + dug(posts[5..], "a", "0.25"))
  found = try_anchor(Setup(site, usual_shape, 6, 1), 0, 20)
  expect found.rings.any(ring => ring.count == 10 and ring.kind == Kind { text: 0, least: 250 })
}

import ./geometry { Point }
import ./helpers { ring_of, site_of, usual_shape, zero }

test "the best ring is found behind any number of poor ones that have higher ceilings" {
  decoys = each(0, 63, 64, 65, 400)
  best = Circle { center: zero, radius: 5000 }
  poor = Circle { center: Point { x: 50_000, y: 0 }, radius: 5000 }
  points = ring_of(14, best) + ring_of(7, poor)
  site = site_of(points)
  leads = List.filled_by(decoys, i => Lead {
    circle: Circle { ..poor, center: Point { x: 50_000 + i % 20, y: i / 20 } },
    turn: u64(i),
    ceiling: 100.0 + F32(i),
  })

  last = [Lead { circle: best, turn: 1000, ceiling: 50.0 }]
  houses = best_houses(Setup(site, usual_shape, 6, 1), [leads[..], last[..]], 1)
  expect houses.map(house => house.ring.circle) == [best]
}

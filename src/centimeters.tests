import ./geometry { map_edge }
import ./helpers { circle_at, ring_of, site_of, usual_shape }
import ./ranking
import ./rating

expect [10_123, 5000, 5025, -20_455, -4, 9995].map(length => round(length))
  == [10_120, 5000, 5030, -20_460, 0, 10_000]

expect round(map_edge) == map_edge and round(5 - map_edge) == -map_edge

expect round_circle(circle_at(0, 4)) is none
expect round_circle(circle_at(-5, 5)) == circle_at(-10, 10)

// Rounds a house of nine posts, on a site that has one more hole, at (stray_x, 0).
fn rounded_house(rim: Circle, stray_x: Coordinate, shape: Shape = usual_shape) -> Circle? {
  points = ring_of(9, rim) + [Point { x: stray_x, y: 0 }]
  excavation = site_of(points)
  grid = Grid(points, shape.max_radius)
  ring = rating.rate(grid, excavation.dig, rim, shape.tolerance) else panic("it's a ring")
  houses = ranking.choose([ring], excavation, grid, shape.tolerance, 1)
  circle_for(houses[0], shape, excavation, grid)
}

test "rounding may not leave a listed hole beyond the tolerance" {
  expect rounded_house(circle_at(4, 5004), stray_x: 5150) == circle_at(0, 5000)
  expect rounded_house(circle_at(4, 5004), stray_x: each(5151, 5158)) is none
  expect rounded_house(circle_at(4, 5004), stray_x: 5159) == circle_at(0, 5000)
}

test "rounding may not bring an unlisted hole onto the rim" {
  expect rounded_house(circle_at(4, 5004), stray_x: 4849) == circle_at(0, 5000)
  expect rounded_house(circle_at(4, 5004), stray_x: each(4850, 4857)) is none
  expect rounded_house(circle_at(4, 5004), stray_x: 4858) == circle_at(0, 5000)
}

test "rounding may not take the radius out of the range" {
  expect rounded_house(circle_at(0, 5005), 0, Shape { ..usual_shape, max_radius: 5010 })
    == circle_at(0, 5010)
  expect rounded_house(circle_at(0, 5005), 0, Shape { ..usual_shape, max_radius: 5009 }) is none
  expect rounded_house(circle_at(0, 5004), 0, Shape { ..usual_shape, min_radius: 5000 })
    == circle_at(0, 5000)
  expect rounded_house(circle_at(0, 5004), 0, Shape { ..usual_shape, min_radius: 5001 }) is none
}

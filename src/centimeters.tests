import ./geometry { map_edge }
import ./helpers { dug, grouped_site, ring_of }
import ./rating
import ./site { Grouping }

expect [10_123, 5000, 5025, -20_455, -4, 9995].map(length => round(length))
  == [10_120, 5000, 5030, -20_460, 0, 10_000]

expect round(map_edge) == map_edge and round(5 - map_edge) == -map_edge

fn circle(x: Coordinate, radius: Radius) -> Circle { Circle { center: Point { x, y: 0 }, radius } }

expect round_circle(circle(0, 4)) is none
expect round_circle(circle(-5, 5)) == circle(-10, 10)

const usual = Shape { min_radius: 2500, max_radius: 7500, tolerance: 150 }

// Rounds a house of nine posts, on a site that has one more hole, at (stray_x, 0).
fn rounded_house(rim: Circle, stray_x: Coordinate, shape: Shape = usual) -> Circle? {
  points = ring_of(9, rim) + [Point { x: stray_x, y: 0 }]
  excavation = grouped_site(dug(points), Grouping {})
  grid = Grid(points, shape.max_radius)
  ring = rating.rate(grid, excavation.dig, rim, shape.tolerance) else panic("it's a ring")
  houses = house.choose([ring], excavation, grid, shape.tolerance, 1)
  circle_for(houses[0], shape, excavation, grid)
}

test "rounding may not leave a listed hole beyond the tolerance" {
  expect rounded_house(circle(4, 5004), stray_x: 5150) == circle(0, 5000)
  expect rounded_house(circle(4, 5004), stray_x: each(5151, 5158)) is none
  expect rounded_house(circle(4, 5004), stray_x: 5159) == circle(0, 5000)
}

test "rounding may not bring an unlisted hole onto the rim" {
  expect rounded_house(circle(4, 5004), stray_x: 4849) == circle(0, 5000)
  expect rounded_house(circle(4, 5004), stray_x: each(4850, 4857)) is none
  expect rounded_house(circle(4, 5004), stray_x: 4858) == circle(0, 5000)
}

test "rounding may not take the radius out of the range" {
  expect rounded_house(circle(0, 5005), 0, Shape { ..usual, max_radius: 5010 }) == circle(0, 5010)
  expect rounded_house(circle(0, 5005), 0, Shape { ..usual, max_radius: 5009 }) is none
  expect rounded_house(circle(0, 5004), 0, Shape { ..usual, min_radius: 5000 }) == circle(0, 5000)
  expect rounded_house(circle(0, 5004), 0, Shape { ..usual, min_radius: 5001 }) is none
}

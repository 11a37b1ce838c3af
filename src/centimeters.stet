// Rounds a house's circle to the centimeter, where that leaves the report true of it.
import ./fit { Shape }
import ./geometry { Circle, Coordinate, Point, Radius, lies_on_rim }
import ./grid { Grid }
import ./house { House, indexes_on_rim, rim_of }
import ./site { Site }

// Rounds millimeters to a multiple of ten.
fn round(length: Coordinate) -> Coordinate {
  // It's the nearest one, and halves go away from zero.
  claim result % 10 == 0 and (result - length).abs() <= 5
  claim if (result - length).abs() == 5 { result.abs() > length.abs() }

  (length + 5 * length.sign()) / 10 * 10
}

// Returns none if the radius rounds to zero.
fn round_circle(circle: Circle) -> Circle? {
  claim (result is none) == (circle.radius < 5)
  claim if result is some(rounded) {
    rounded.center.x == round(circle.center.x)
      and rounded.center.y == round(circle.center.y)
      and rounded.radius == round(circle.radius)
  }

  center = Point { x: round(circle.center.x), y: round(circle.center.y) }
  Circle { center, radius: try Radius.of(round(circle.radius)) }
}

// Returns the house's circle rounded, unless that takes its radius out of the range, or moves its
// rim onto or off any hole.
pub fn circle_for(house: House, shape: Shape, site: Site, grid: Grid) -> Circle? {
  proved require grid.given == site.positions and house.lists_its_rim(site)

  claim result is none or result == round_circle(house.ring.circle)
  claim if round_circle(house.ring.circle) is some(circle) {
    (result is not none)
      == (shape.min_radius <= circle.radius <= shape.max_radius
        and is_permutation(
          house.indexes + house.other_indexes,
          indexes_on_rim(site.positions, circle, house.tolerance),
        ))
  }

  // Nobody who draws the rounded circle finds a listed hole beyond the tolerance.
  claim if result is some(circle) {
    (every hole in house.holes { lies_on_rim(hole.position, circle, house.tolerance) })
      and every hole in house.others { lies_on_rim(hole.position, circle, house.tolerance) }
  }

  rounded = try round_circle(house.ring.circle)
  listed = house.indexes + house.other_indexes
  rim = rim_of(rounded, house.tolerance, site, grid)
  if shape.allows(rounded) and rim.sorted() == listed.sorted() { rounded } else { none }
}

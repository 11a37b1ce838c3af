// Rounds a house's circle to the centimeter, where that leaves the report true of it.
import ./fit { Shape }
import ./geometry { Circle, Coordinate, Point, Radius, lies_on_rim }
import ./grid { Grid }
import ./house { House, are_holes_at }
import ./rim_holes { indexes_on_rim, indexes_on_rim_spec }
import ./site { Site }

// Rounds millimeters to a multiple of ten.
fn round(length: Coordinate) -> Coordinate {
  // It's the nearest one, and halves go away from zero.
  claim result % 10 == 0 and (result - length).abs() <= 5
  claim if (result - length).abs() == 5 { result.abs() > length.abs() }

  (length + 5 * length.sign()) / 10 * 10
}

// Returns none if the radius rounds to zero.
fn round_circle(circle: Circle) -> Circle? {
  claim (result is none) == (circle.radius < 5)
  claim if result is some(rounded) {
    rounded.center.x == round(circle.center.x)
      and rounded.center.y == round(circle.center.y)
      and rounded.radius == round(circle.radius)
  }

  center = Point { x: round(circle.center.x), y: round(circle.center.y) }
  Circle { center, radius: try Radius.of(round(circle.radius)) }
}

// Returns the house's circle rounded, unless that takes its radius out of the range, or moves its
// rim onto or off any hole.
pub fn circle_for(house: House, shape: Shape, site: Site, grid: Grid) -> Circle? {
  proved require grid.given == site.positions and house.lists_its_rim(site)

  claim result is none or result == round_circle(house.ring.circle)
  claim if round_circle(house.ring.circle) is some(circle) {
    (result is not none)
      == (shape.min_radius <= circle.radius <= shape.max_radius
        and is_permutation(
          house.indexes + house.other_indexes,
          indexes_on_rim_spec(site.positions, circle, house.tolerance),
        ))
  }

  // Nobody who draws the rounded circle finds a listed hole beyond the tolerance.
  claim if result is some(circle) {
    (every hole in house.holes { lies_on_rim(hole.position, circle, house.tolerance) })
      and every hole in house.others { lies_on_rim(hole.position, circle, house.tolerance) }
  }

  rounded = try round_circle(house.ring.circle)
  listed = house.indexes + house.other_indexes
  rim = indexes_on_rim(rounded, house.tolerance, site, grid)
  spec on_rim = indexes_on_rim_spec(site.positions, rounded, house.tolerance)
  prove is_permutation(listed, rim) == is_permutation(listed, on_rim) by {
    permutation_transitive(listed, rim, on_rim)
    permutation_transitive(listed, on_rim, rim)
  }

  if not shape.allows(rounded) or not are_same_holes(listed, rim) { return none }

  proof listed_holes_lie_on(rounded, house, site)
  rounded
}

fn are_same_holes(first: [Size], second: [Size]) -> Bool {
  claim result == is_permutation(first, second)

  (a, b) = (first.sorted(), second.sorted())
  a == b
}

proof fn listed_holes_lie_on(circle: Circle, house: House, site: Site) {
  spec listed = house.indexes + house.other_indexes

  require are_holes_at(house.holes, house.indexes, site)
  require are_holes_at(house.others, house.other_indexes, site)
  require is_permutation(listed, indexes_on_rim_spec(site.positions, circle, house.tolerance))

  claim every hole in house.holes { lies_on_rim(hole.position, circle, house.tolerance) }
  claim every hole in house.others { lies_on_rim(hole.position, circle, house.tolerance) }

  spec rim = indexes_on_rim_spec(site.positions, circle, house.tolerance)
  prove every index in house.indexes { listed.has(index) and rim.has(index) }
  prove every index in house.other_indexes { listed.has(index) and rim.has(index) }
}

// How hard it is to explain a ring as chance.
//
// A bare count would favor large circles, crowded ground, fence lines and clusters of pits. So the
// rim is cut into sectors, and the score is the improbability that as many of them would hold a
// hole if the holes in the circle's surroundings were scattered at random.
import math { tau }
import ./dig { Dig }
import ./geometry { Circle, Point, Tolerance, holes_on_rim, lies_on_rim }
import ./grid { Area, Grid, near_places_suffice }
import ./kinds { Kind }

pub const sectors = 24

// A ring is scored in bands that are these many quarters of the tolerance, and gets its best score.
// A tight ring is better evidence than one that needs all of the tolerance. Without this, a circle
// halfway between two rebuildings of a house can outscore both of them.
pub const band_quarters = [4, 3, 2]

// Any three holes lie on some circle, so they're no evidence for it.
pub const free_holes = 3

pub data Ring {
  circle: Circle,
  kind: Kind = Kind {},  // Only the holes that fit this count, here and as clutter.
  count: Int,            // how many holes lie on the rim
  score: F64,            // 6 means that about one circle in a million would do as well by chance
  misfit: F64,           // the root mean square of those holes' distances from the rim
} where score >= 0.0, misfit >= 0.0  // So neither is a NaN, which would upset the order.

// Returns none if the rim's holes fill too few sectors to be any evidence.
pub fn rate(grid: Grid, dig: Dig, circle: Circle, tolerance: Tolerance) -> Ring? {
  require tolerance < circle.radius
  claim terminates
  claim if result is some(ring) {
    ring.circle == circle
      and ring.kind == Kind {}
      and ring.count == holes_on_rim(grid.given, circle, tolerance)
  }

  (center, radius, outermost) = (circle.center, circle.radius, circle.surroundings_radius())
  var holes_around = 0, count = 0, squared_errors = 0.0, occupied = [u32(0); 3]
  places = grid.places_near(Area.at(center).widened(outermost))
  proof square_has_whole_rim(grid, places, circle, tolerance)
  for place in places {
    point = grid.points[place]
    squared = (point.x - center.x).pow(2) + (point.y - center.y).pow(2)
    holes_around += Int(squared <= outermost.pow(2))

    // One test of both edges is quicker than two, since the answer is nearly always no.
    is_off_rim = (squared - radius * radius - tolerance * tolerance).abs() > 2 * radius * tolerance
    prove is_off_rim == not lies_on_rim(point, circle, tolerance)
    if is_off_rim { continue }

    count += 1
    squared_errors += (F64(squared).sqrt() - F64(radius)).powi(2)
    sector = u32(1) << sector_of(circle.center, point)
    for band, quarters in band_quarters {
      if circle.has_on_rim(point, tolerance * quarters / 4) { occupied[band] |= sector }
    }
  }

  if occupied[0].count_ones() <= free_holes { return none }

  clutter = F64(count) + dig.clutter_weight(circle) * F64(holes_around - count)
  var score = 0.0
  for band, quarters in band_quarters {
    filled = occupied[band].count_ones()
    if filled <= free_holes { break }

    // The band's area is width / radius of the surroundings'. Positions are whole millimeters, so
    // even a band with no width covers half a millimeter on each side.
    expected = clutter * (F64(tolerance * quarters / 4) + 0.5) / F64(circle.radius)
    score = max(score, score_of_filling(filled, expected / F64(sectors)))
  }

  Ring { circle, count, score, misfit: (squared_errors / F64(count)).sqrt() }
}

proof fn square_has_whole_rim(grid: Grid, places: [Size], circle: Circle, tolerance: Tolerance) {
  spec square = Area.at(circle.center).widened(circle.surroundings_radius())

  require tolerance < circle.radius, grid.are_places_for(places, square)

  claim places.count(place => lies_on_rim(grid.points[place], circle, tolerance))
    == holes_on_rim(grid.given, circle, tolerance)

  near_places_suffice(grid, places, square, point => lies_on_rim(point, circle, tolerance))
}

// The score for filling this many sectors, if chance would put `mean` holes in each.
pub fn score_of_filling(filled: Int, mean: F64) -> F64 {
  chance = chance_of_filling(filled - free_holes, sectors - free_holes, mean)
  if chance < 1.0 { -chance.log10() } else { 0.0 }  // Rounding can take the sum past 1.
}

pub spec fn Ring.is_as_likely_as(self, other: Ring) -> Bool {
  @score > other.score
    or (@score == other.score and @count > other.count)
    or (@score == other.score and @count == other.count and @misfit <= other.misfit)
}

// The order of the report: by score, then by count, and then by how closely the holes fit.
pub fn Ring.beats(self, other: Ring) -> Bool {
  claim result == not other.is_as_likely_as(self)

  if @score != other.score { return @score > other.score }
  if @count != other.count { return @count > other.count }
  @misfit < other.misfit
}

// Returns the direction of a point as a fraction of a turn, clockwise from north (+y).
pub fn bearing(center: Point, point: Point) -> F64 {
  turns = F64(point.x - center.x).atan2(F64(point.y - center.y)) / tau
  if turns < 0.0 { turns + 1.0 } else { turns }
}

pub fn sector_of(center: Point, point: Point) -> Int {
  (bearing(center, point) * F64(sectors)).to_int(0, sectors - 1)
    else panic("a bearing is less than a turn")
}

// The chance that at least `wanted` of `total` sectors hold a hole, if each holds `mean` on
// average.
fn chance_of_filling(wanted: Int, total: Int, mean: F64) -> F64 {
  empty = (-mean).exp()
  full = 1.0 - empty
  var chance = 0.0, ways = 1.0
  for filled in reverse wanted..total + 1 {
    chance += ways * full.powi(filled) * empty.powi(total - filled)
    ways *= F64(filled) / F64(total - filled + 1)
  }

  chance
}
